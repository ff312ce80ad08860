// Giving up and claiming. A try that's refused leaves the game going, so its reply mustn't tell
// anything.
part of secrecy

pub fn giving_up_keeps_secrets(
  a: State,
  b: State,
  viewer: User,
  now: Now,
  id: Text,
) -> ProofOnly<Bool> fails nothing {
  claim result

  first = changed(a, (edit db) => moves.give_up(viewer, edit db, now, id))
  second = changed(b, (edit db) => moves.give_up(viewer, edit db, now, id))
  proof_only(not agree_on_game(a, b, viewer, id, now) or end_alike(first, second, viewer, id, now))
}

pub fn claiming_keeps_secrets(
  a: State,
  b: State,
  viewer: User,
  now: Now,
  id: Text,
) -> ProofOnly<Bool> fails nothing {
  claim result

  first = changed(a, (edit db) => moves.claim_win(viewer, edit db, now, id))
  second = changed(b, (edit db) => moves.claim_win(viewer, edit db, now, id))
  prove if agree_on_game(a, b, viewer, id, now) and (first, second) is not (:ok(_), :ok(_)) {
    identical(first, second)
  }

  proof_only(not agree_on_game(a, b, viewer, id, now) or end_alike(first, second, viewer, id, now))
}
