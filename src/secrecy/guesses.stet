// Guessing a word.
part of secrecy

// The guesser is the viewer or their rival. Unless the guess is right in just one of the stores, or
// earns a different count in each, they get the same reply, and the viewer still can't tell the
// stores apart. So a miss tells only that it's wrong and, with clues, its count, and a right guess
// uncovers no other word's letters.
pub fn guessing_keeps_secrets(
  a: State,
  b: State,
  viewer: User,
  guesser: User,
  now: Now,
  id: Text,
  moves_seen: Int,
  lane: Lane,
  typed: Text,
) -> ProofOnly<Bool> fails nothing {
  claim result

  first = try_guess(a, guesser, now, id, moves_seen, lane, typed)
  second = try_guess(b, guesser, now, id, moves_seen, lane, typed)
  is_listed_alike = agree_on_word(a, b, typed)
  spec applies = side_in(a, viewer, id) is not none
    and agree_on_game(a, b, viewer, id, now)
    and is_listed_alike
    and is_right(a, guesser, id, lane, typed) == is_right(b, guesser, id, lane, typed)
    and count_earned(a, guesser, id, lane, typed) == count_earned(b, guesser, id, lane, typed)

  proof guesses_meet_the_same_checks(a, b, viewer, guesser, now, id, lane)
  prove if applies { (first is :ok(_)) == (second is :ok(_)) }
  prove if applies and (first, second) is not (:ok(_), :ok(_)) { identical(first, second) }
  proof if applies
      and (first, second) is (:ok(x), :ok(y))
      and (duel_in(a, id), duel_in(b, id)) is (some(duel_a), some(duel_b))
      and (side_in(a, viewer, id), side_in(a, guesser, id)) is (some(viewers), some(side))
      and words.parse(typed) is some(word) {
    prove identical(duel_in(x, id), after_guess(duel_a, side, lane, word))
    prove identical(duel_in(y, id), after_guess(duel_b, side, lane, word))
    guesses_keep_duels_alike(duel_a, duel_b, viewers, side, lane, word)
    prove agree_on_game(x, y, viewer, id, now)
  }

  proof_only(not applies or end_alike(first, second, viewer, id, now))
}

fn try_guess(
  db: State,
  user: User,
  now: Now,
  id: Text,
  moves_seen: Int,
  lane: Lane,
  typed: Text,
) -> Answer<State> {
  claim if result is :ok(after) {
    (duel_in(db, id), side_in(db, user, id), words.parse(typed))
        is (some(duel), some(side), some(word))
      and identical(duel_in(after, id), after_guess(duel, side, lane, word))
  }

  changed(db, (edit after) => moves.guess(user, edit after, now, id, moves_seen, lane, typed))
}

spec fn is_right(db: State, guesser: User, id: Str, lane: Lane, typed: Str) -> Bool {
  (some(side), some(duel)) = (side_in(db, guesser, id), duel_in(db, id)) else return false
  duel.sock.thread(side.other(), lane) is some(thread) and words.parse(typed) == thread.word
}

// In a plain game a guess earns no count, so the proof above holds however near it was.
spec fn count_earned(db: State, guesser: User, id: Str, lane: Lane, typed: Str) -> Int? {
  (side, duel) = (try side_in(db, guesser, id), try duel_in(db, id))
  if duel.kind is :plain { return none }
  sock.right_letters(duel.sock, side.other(), lane, try words.parse(typed))
}

// A refusal is the same even if the guess is right in just one of the stores, or nearer in one.
pub fn refused_guesses_keep_secrets(
  a: State,
  b: State,
  viewer: User,
  now: Now,
  id: Text,
  moves_seen: Int,
  lane: Lane,
  typed: Text,
) -> ProofOnly<Bool> fails nothing {
  claim result

  first = changed(a, (edit db) => moves.guess(viewer, edit db, now, id, moves_seen, lane, typed))
  second = changed(b, (edit db) => moves.guess(viewer, edit db, now, id, moves_seen, lane, typed))
  proof guesses_meet_the_same_checks(a, b, viewer, viewer, now, id, lane)
  is_listed_alike = agree_on_word(a, b, typed)
  spec applies = agree_on_game(a, b, viewer, id, now) and is_listed_alike
  prove if applies { (first is :ok(_)) == (second is :ok(_)) }
  spec is_refused = (first, second) is not (:ok(_), :ok(_))
  proof_only(not (is_refused and applies) or identical(first, second))
}

// All that a guess is refused for is the same in both stores.
proof fn guesses_meet_the_same_checks(
  a: State,
  b: State,
  viewer: User,
  guesser: User,
  now: Now,
  id: Str,
  lane: Lane,
) {
  claim if side_in(a, viewer, id) is not none
      and agree_on_game(a, b, viewer, id, now)
      and (duel_in(a, id), duel_in(b, id), side_in(a, guesser, id))
        is (some(x), some(y), some(side)) {
    x.must_catch_up(side) == y.must_catch_up(side)
      and x.guesses_left(side) == y.guesses_left(side)
      and look_alike(x.sock, y.sock, side.other(), lane)
      and every place: Lane {
        x.sock.shows(side.other(), lane, place) == y.sock.shows(side.other(), lane, place)
      }
  }
}

proof fn guesses_keep_duels_alike(
  a: Duel,
  b: Duel,
  viewer: Side,
  side: Side,
  lane: Lane,
  word: Word,
) {
  require differ_only_in_secrets(a, b, viewer)
  require (a.sock.thread(side.other(), lane)?.word == word)
    == (b.sock.thread(side.other(), lane)?.word == word)
  require a.kind is :plain
    or sock.right_letters(a.sock, side.other(), lane, word)
      == sock.right_letters(b.sock, side.other(), lane, word)
  claim if after_guess(a, side, lane, word) is some(x)
      and after_guess(b, side, lane, word) is some(y) {
    differ_only_in_secrets(x, y, viewer)
  }

  x = after_guess(a, side, lane, word) else return
  y = after_guess(b, side, lane, word) else return
  prove a.sock.worth(side.other(), lane) == b.sock.worth(side.other(), lane)
  prove identical(
    a.sock.clue(side.other(), lane, word).counted,
    b.sock.clue(side.other(), lane, word).counted,
  )
  prove if a.kind is :clues {
    identical(a.sock.clue(side.other(), lane, word), b.sock.clue(side.other(), lane, word))
  }

  prove identical(x.moves, y.moves)
  prove every at: Lane {
    identical(x.sock.thread(viewer, at), y.sock.thread(viewer, at))
  }

  prove every at: Lane { look_alike(x.sock, y.sock, viewer.other(), at) }
  prove every player: Side { rules.can_move(x, player) == rules.can_move(y, player) }

  prove rules.goes_on_from(a.turn, x) and rules.goes_on_from(b.turn, y)
}
