// Proofs that two stores which look alike to a player still do after a move, so that the proofs
// about screens apply all through a game. Nothing here is ever called.
part of secrecy

// A move's reply says only that it was saved, or why it wasn't.
type Change<E> = saved(State) | refused(E)

fn changed<E>(db: State, mutation: fn(edit State) fails E) -> Change<E> {
  var after = copy db
  mutation(edit after) catch refusal { return :refused(refusal) }
  :saved(after)
}

spec fn end_alike<E>(first: Change<E>, second: Change<E>, viewer: User, id: Str) -> Bool {
  match (first, second) {
    (:saved(a), :saved(b)) => agree_on_game(a, b, viewer, id)
    else => identical(first, second)
  }
}

// ## Guesses

// The guesser is the viewer or their rival. Unless the guess is right in just one of the stores,
// they get the same reply, and the viewer still can't tell the stores apart. So a wrong guess tells
// only that it's wrong, and a right one uncovers no other word's letters.
pub fn guessing_keeps_secrets(
  a: State,
  b: State,
  viewer: User,
  guesser: User,
  now: Now,
  id: Text,
  moves_seen: Int,
  lane: Lane,
  typed: Text,
) -> ProofOnly<Bool> fails nothing {
  claim result

  first = changed(a, (edit db) => moves.guess(guesser, edit db, now, id, moves_seen, lane, typed))
  second = changed(b, (edit db) => moves.guess(guesser, edit db, now, id, moves_seen, lane, typed))
  spec applies = side_in(a, viewer, id) is not none
    and agree_on_game(a, b, viewer, id)
    and is_right(a, guesser, id, lane, typed) == is_right(b, guesser, id, lane, typed)

  proof if applies
      and (first, second) is (:saved(x), :saved(y))
      and (duel_in(a, id), duel_in(b, id)) is (some(duel_a), some(duel_b))
      and (side_in(a, viewer, id), side_in(a, guesser, id)) is (some(viewers), some(side))
      and words.parse(typed) is some(word) {
    prove identical(duel_in(x, id), after_guess(duel_a, side, lane, word))
    prove identical(duel_in(y, id), after_guess(duel_b, side, lane, word))
    guesses_keep_duels_alike(duel_a, duel_b, viewers, side, lane, word)
    prove agree_on_game(x, y, viewer, id)
  }

  prove if applies and (first, second) is not (:saved(_), :saved(_)) { identical(first, second) }
  proof_only(not applies or end_alike(first, second, viewer, id))
}

spec fn is_right(db: State, guesser: User, id: Str, lane: Lane, typed: Str) -> Bool {
  (some(side), some(duel)) = (side_in(db, guesser, id), duel_in(db, id)) else return false
  duel.sock.thread(side.other(), lane) is some(thread) and words.parse(typed) == thread.word
}

fn after_guess(duel: Duel, side: Side, lane: Lane, word: Word) -> Duel? {
  var after = copy duel
  after.guess(side, lane, word) catch _ { return none }
  after
}

proof fn guesses_keep_duels_alike(
  a: Duel,
  b: Duel,
  viewer: Side,
  side: Side,
  lane: Lane,
  word: Word,
) {
  require differ_only_in_secrets(a, b, viewer)
  require (a.sock.thread(side.other(), lane)?.word == word)
    == (b.sock.thread(side.other(), lane)?.word == word)
  claim if after_guess(a, side, lane, word) is some(x)
      and after_guess(b, side, lane, word) is some(y) {
    differ_only_in_secrets(x, y, viewer)
  }

  x = after_guess(a, side, lane, word) else return
  y = after_guess(b, side, lane, word) else return
  prove a.sock.worth(side.other(), lane) == b.sock.worth(side.other(), lane)
  prove identical(x.moves, y.moves)
  prove every at: Lane {
    identical(x.sock.thread(viewer, at), y.sock.thread(viewer, at))
  }

  prove every at: Lane { look_alike(x.sock, y.sock, viewer.other(), at) }
  prove every player: Side {
    game_rules.can_move(x, player) == game_rules.can_move(y, player)
  }

  prove goes_on_from(a.turn, x) and goes_on_from(b.turn, y)
}

// After a move, the turn and the ending depend only on who can still move.
spec fn goes_on_from(mover: Side, duel: Duel) -> Bool {
  if game_rules.can_move(duel, mover.other()) {
    return duel.turn == mover.other() and duel.ending is none
  }

  duel.turn == mover
    and if game_rules.can_move(duel, mover) {
      duel.ending is none
    } else {
      duel.ending is some(:played_out)
    }
}
