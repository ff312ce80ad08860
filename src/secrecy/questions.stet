// Asking about a word, taking it back and refusing it tell the weaver's rival nothing of it, even
// if that rival is a host. Allowing it is in weaves.stet.
part of secrecy

// The rival may ask a different host about a different word in each store.
pub fn asking_keeps_secrets(
  a: State,
  b: State,
  viewer: User,
  asker: User,
  tx: Tx,
  id: Text,
  moves_seen: Int,
  lane: Lane,
  typed: (Text, Text),
  host_id: (Text, Text),
) -> ProofOnly<Bool> fails nothing {
  claim result

  first = try_ask(a, asker, tx, id, moves_seen, lane, typed.0, host_id.0)
  second = try_ask(b, asker, tx, id, moves_seen, lane, typed.1, host_id.1)
  is_listed_alike = agree_on_word(a, b, typed.0)
  spec applies = agree_on_game(a, b, viewer, id, tx.now)
    and (asker.id != viewer.id
      or (typed.0 == typed.1 and host_id.0 == host_id.1 and is_listed_alike))
  proof if (first, second) is (:ok(x), :ok(y)) {
    questions_keep_stores_alike(a, b, x, y, viewer, tx.now, id)
    prove if applies { agree_on_game(x, y, viewer, id, tx.now) }
  }

  prove if applies and asker.id == viewer.id and (first, second) is not (:ok(_), :ok(_)) {
    identical(first, second)
  }

  proof_only(not applies or stay_alike(first, second, asker.id, viewer, id, tx.now))
}

fn try_ask(
  db: State,
  asker: User,
  tx: Tx,
  id: Text,
  moves_seen: Int,
  lane: Lane,
  typed: Text,
  host_id: Text,
) -> Answer<State> {
  claim if result is :ok(after) {
    (question_in(after, id), side_in(db, asker, id), words.parse(typed))
        is (some(question), some(side), some(word))
      and identical(question, Question {
        side,
        lane,
        word,
        asked: tx.now,
        host_id,
        first_asked: first_question(db, id),
      })
      and identical(after, State { ..db, questions: after.questions })
  }

  changed_in(db, tx, (edit after, edit own_tx) => {
    rulings.ask(asker, edit after, edit own_tx, id, moves_seen, lane, typed, host_id)
  })
}

// The rival may take back a different word in each store.
pub fn taking_back_keeps_secrets(
  a: State,
  b: State,
  viewer: User,
  asker: User,
  now: Now,
  id: Text,
  word: (Text, Text),
) -> ProofOnly<Bool> fails nothing {
  claim result

  first = changed(a, (edit db) => rulings.take_back(asker, edit db, now, id, word.0))
  second = changed(b, (edit db) => rulings.take_back(asker, edit db, now, id, word.1))
  spec applies =
    agree_on_game(a, b, viewer, id, now) and (asker.id != viewer.id or word.0 == word.1)
  proof if (first, second) is (:ok(x), :ok(y)) {
    questions_keep_stores_alike(a, b, x, y, viewer, now, id)
  }

  prove if applies and asker.id == viewer.id and (first, second) is not (:ok(_), :ok(_)) {
    identical(first, second)
  }

  proof_only(not applies or stay_alike(first, second, asker.id, viewer, id, now))
}

// `x` and `y` are `a` and `b` after a change to their questions alone.
proof fn questions_keep_stores_alike(
  a: State,
  b: State,
  x: State,
  y: State,
  viewer: User,
  now: Now,
  id: Str,
) {
  require identical(x, State { ..a, questions: x.questions })
    and identical(y, State { ..b, questions: y.questions })
  claim if agree_on_game(a, b, viewer, id, now)
      and (side_in(a, viewer, id) is not some(side) or agree_on_question(x, y, side, id, now)) {
    agree_on_game(x, y, viewer, id, now)
  }
}

// The rival may be given a different reason in each store.
pub fn refusing_keeps_secrets(
  a: State,
  b: State,
  viewer: User,
  host: Staff,
  tx: Tx,
  id: Text,
  word: (Text, Text),
  reason: (Reason, Reason),
) -> ProofOnly<Bool> fails nothing {
  claim result

  first = changed_in(
    a,
    tx,
    (edit db, edit own_tx) => rulings.refuse(host, edit db, edit own_tx, id, word.0, reason.0),
  )
  second = changed_in(
    b,
    tx,
    (edit db, edit own_tx) => rulings.refuse(host, edit db, edit own_tx, id, word.1, reason.1),
  )
  spec applies = agree_on_game(a, b, viewer, id, tx.now)
    and side_in(a, viewer, id) is some(side)
    and (own_question(a, id, side) is none or reason.0 == reason.1)
  proof_only(not applies or stay_alike(first, second, tx.user_id, viewer, id, tx.now))
}
