// Proofs that two stores which look alike to a player still do after a move, so that the proofs
// about screens apply all through a game. Nothing here is ever called.
part of secrecy

// A move's reply says only that it was saved, or why it wasn't.
type Change = saved(State) | refused(CallError) | failed(error.Error)

fn changed(db: State, mutation: fn(edit State) fails CallError | error.Error) -> Change {
  var after = copy db
  mutation(edit after) catch problem {
    return match problem {
      CallError(refusal) => :refused(refusal)
      error.Error(failure) => :failed(failure)
    }
  }

  :saved(after)
}

spec fn end_alike(first: Change, second: Change, viewer: User, id: Str, now: Now) -> Bool {
  match (first, second) {
    (:saved(a), :saved(b)) => agree_on_game(a, b, viewer, id, now)
    else => identical(first, second)
  }
}

// ## Guesses

// The guesser is the viewer or their rival. Unless the guess is right in just one of the stores, or
// earns a different count in each, they get the same reply, and the viewer still can't tell the
// stores apart. So a miss tells only that it's wrong and, with clues, its count, and a right guess
// uncovers no other word's letters.
pub fn guessing_keeps_secrets(
  a: State,
  b: State,
  viewer: User,
  guesser: User,
  now: Now,
  id: Text,
  moves_seen: Int,
  lane: Lane,
  typed: Text,
) -> ProofOnly<Bool> fails nothing {
  claim result

  first = try_guess(a, guesser, now, id, moves_seen, lane, typed)
  second = try_guess(b, guesser, now, id, moves_seen, lane, typed)
  is_listed_alike = agree_on_word(a, b, typed)
  spec applies = side_in(a, viewer, id) is not none
    and agree_on_game(a, b, viewer, id, now)
    and is_listed_alike
    and is_right(a, guesser, id, lane, typed) == is_right(b, guesser, id, lane, typed)
    and count_earned(a, guesser, id, lane, typed) == count_earned(b, guesser, id, lane, typed)

  proof guesses_meet_the_same_checks(a, b, viewer, guesser, now, id, lane)
  prove if applies { (first is :saved(_)) == (second is :saved(_)) }
  prove if applies and (first, second) is not (:saved(_), :saved(_)) { identical(first, second) }
  proof if applies
      and (first, second) is (:saved(x), :saved(y))
      and (duel_in(a, id), duel_in(b, id)) is (some(duel_a), some(duel_b))
      and (side_in(a, viewer, id), side_in(a, guesser, id)) is (some(viewers), some(side))
      and words.parse(typed) is some(word) {
    prove identical(duel_in(x, id), after_guess(duel_a, side, lane, word))
    prove identical(duel_in(y, id), after_guess(duel_b, side, lane, word))
    guesses_keep_duels_alike(duel_a, duel_b, viewers, side, lane, word)
    prove agree_on_game(x, y, viewer, id, now)
  }

  proof_only(not applies or end_alike(first, second, viewer, id, now))
}

fn try_guess(
  db: State,
  user: User,
  now: Now,
  id: Text,
  moves_seen: Int,
  lane: Lane,
  typed: Text,
) -> Change {
  claim if result is :saved(after) {
    (duel_in(db, id), side_in(db, user, id), words.parse(typed))
        is (some(duel), some(side), some(word))
      and identical(duel_in(after, id), after_guess(duel, side, lane, word))
  }

  changed(db, (edit after) => moves.guess(user, edit after, now, id, moves_seen, lane, typed))
}

spec fn is_right(db: State, guesser: User, id: Str, lane: Lane, typed: Str) -> Bool {
  (some(side), some(duel)) = (side_in(db, guesser, id), duel_in(db, id)) else return false
  duel.sock.thread(side.other(), lane) is some(thread) and words.parse(typed) == thread.word
}

// In a plain game a guess earns no count, so the proof above holds however near it was.
spec fn count_earned(db: State, guesser: User, id: Str, lane: Lane, typed: Str) -> Int? {
  (side, duel) = (try side_in(db, guesser, id), try duel_in(db, id))
  if duel.kind is :plain { return none }
  sock.right_letters(duel.sock, side.other(), lane, try words.parse(typed))
}

// A refusal is the same even if the guess is right in just one of the stores, or nearer in one.
pub fn refused_guesses_keep_secrets(
  a: State,
  b: State,
  viewer: User,
  now: Now,
  id: Text,
  moves_seen: Int,
  lane: Lane,
  typed: Text,
) -> ProofOnly<Bool> fails nothing {
  claim result

  first = changed(a, (edit db) => moves.guess(viewer, edit db, now, id, moves_seen, lane, typed))
  second = changed(b, (edit db) => moves.guess(viewer, edit db, now, id, moves_seen, lane, typed))
  proof guesses_meet_the_same_checks(a, b, viewer, viewer, now, id, lane)
  is_listed_alike = agree_on_word(a, b, typed)
  spec applies = agree_on_game(a, b, viewer, id, now) and is_listed_alike
  prove if applies { (first is :saved(_)) == (second is :saved(_)) }
  spec is_refused = (first, second) is not (:saved(_), :saved(_))
  proof_only(not (is_refused and applies) or identical(first, second))
}

// All that a guess is refused for is the same in both stores.
proof fn guesses_meet_the_same_checks(
  a: State,
  b: State,
  viewer: User,
  guesser: User,
  now: Now,
  id: Str,
  lane: Lane,
) {
  claim if side_in(a, viewer, id) is not none
      and agree_on_game(a, b, viewer, id, now)
      and (duel_in(a, id), duel_in(b, id), side_in(a, guesser, id))
        is (some(x), some(y), some(side)) {
    x.must_catch_up(side) == y.must_catch_up(side)
      and x.guesses_left(side) == y.guesses_left(side)
      and look_alike(x.sock, y.sock, side.other(), lane)
      and every place: Lane {
        x.sock.shows(side.other(), lane, place) == y.sock.shows(side.other(), lane, place)
      }
  }
}

// This and `after_weave` take any word, since the list decides only whether a move is accepted.
fn after_guess(duel: Duel, side: Side, lane: Lane, word: Word) -> Duel? {
  var after = copy duel
  after.guess(side, lane, word, has_joined: true) catch _ { return none }
  after
}

proof fn guesses_keep_duels_alike(
  a: Duel,
  b: Duel,
  viewer: Side,
  side: Side,
  lane: Lane,
  word: Word,
) {
  require differ_only_in_secrets(a, b, viewer)
  require (a.sock.thread(side.other(), lane)?.word == word)
    == (b.sock.thread(side.other(), lane)?.word == word)
  require a.kind is :plain
    or sock.right_letters(a.sock, side.other(), lane, word)
      == sock.right_letters(b.sock, side.other(), lane, word)
  claim if after_guess(a, side, lane, word) is some(x)
      and after_guess(b, side, lane, word) is some(y) {
    differ_only_in_secrets(x, y, viewer)
  }

  x = after_guess(a, side, lane, word) else return
  y = after_guess(b, side, lane, word) else return
  prove a.sock.worth(side.other(), lane) == b.sock.worth(side.other(), lane)
  prove identical(
    a.sock.clue(side.other(), lane, word).counted,
    b.sock.clue(side.other(), lane, word).counted,
  )
  prove if a.kind is :clues {
    identical(a.sock.clue(side.other(), lane, word), b.sock.clue(side.other(), lane, word))
  }

  prove identical(x.moves, y.moves)
  prove every at: Lane {
    identical(x.sock.thread(viewer, at), y.sock.thread(viewer, at))
  }

  prove every at: Lane { look_alike(x.sock, y.sock, viewer.other(), at) }
  prove every player: Side { rules.can_move(x, player) == rules.can_move(y, player) }

  prove rules.goes_on_from(a.turn, x) and rules.goes_on_from(b.turn, y)
}

// ## Weaves

// The rival may weave a different word in each store. The viewer learns only the letters that then
// show on the sock, and gets the same reply to a weave of their own.
pub fn weaving_keeps_secrets(
  a: State,
  b: State,
  viewer: User,
  weaver: User,
  now: Now,
  id: Text,
  moves_seen: Int,
  lane: Lane,
  typed: (Text, Text),
) -> ProofOnly<Bool> fails nothing {
  claim result

  first = try_weave(a, weaver, now, id, moves_seen, lane, typed.0)
  second = try_weave(b, weaver, now, id, moves_seen, lane, typed.1)
  is_own = weaver.id == viewer.id
  is_listed_alike = agree_on_word(a, b, typed.0)
  spec applies = agree_on_game(a, b, viewer, id, now)
    and (not is_own or (typed.0 == typed.1 and is_listed_alike))
  (:saved(x), :saved(y)) =
    (first, second) else return proof_only(not (applies and is_own) or identical(first, second))

  proof if (words.parse(typed.0), words.parse(typed.1)) is (some(one), some(other)) {
    weaves_keep_stores_alike(a, b, x, y, viewer, now, id, lane, one, other, false)
  }

  proof_only(not (applies and show_the_same(x, y, id)) or agree_on_game(x, y, viewer, id, now))
}

fn try_weave(
  db: State,
  user: User,
  now: Now,
  id: Text,
  moves_seen: Int,
  lane: Lane,
  typed: Text,
) -> Change {
  claim if result is :saved(after) {
    words.parse(typed) is some(word)
      and is_weave(db, after, now, id, lane, word, false)
      and side_in(db, user, id) == duel_in(db, id)?.turn
  }

  changed(db, (edit after) => moves.weave(user, edit after, now, id, moves_seen, lane, typed))
}

spec fn is_weave(
  before: State,
  after: State,
  now: Now,
  id: Str,
  lane: Lane,
  word: Word,
  is_marked: Bool,
) -> Bool {
  (some(was), some(game)) = (before.games.row(id), after.games.row(id)) else return false
  duel = contents(was.duel)
  identical(after_weave(duel, duel.turn, lane, word, is_marked), some(contents(game.duel)))
    and (game.across_id, game.down_id, game.turn_began) == (was.across_id, was.down_id, now)
    and identical(after.names, before.names)
    and identical(after.challenges, before.challenges)
    and after.questions.row(id) is none
}

proof fn weaves_keep_stores_alike(
  a: State,
  b: State,
  x: State,
  y: State,
  viewer: User,
  now: Now,
  id: Str,
  lane: Lane,
  one: Word,
  other: Word,
  is_marked: Bool,
) {
  claim if agree_on_game(a, b, viewer, id, now)
      and is_weave(a, x, now, id, lane, one, is_marked)
      and is_weave(b, y, now, id, lane, other, is_marked)
      and (side_in(a, viewer, id) != duel_in(a, id)?.turn or one == other)
      and show_the_same(x, y, id) {
    agree_on_game(x, y, viewer, id, now)
  }

  (some(first), some(second), some(side)) =
    (duel_in(a, id), duel_in(b, id), side_in(a, viewer, id)) else return
  if agree_on_game(a, b, viewer, id, now) and (side != first.turn or one == other) {
    weaves_keep_duels_alike(first, second, side, first.turn, lane, one, other, is_marked)
  }
}

spec fn show_the_same(a: State, b: State, id: Str) -> Bool {
  (duel_in(a, id), duel_in(b, id)) is (some(first), some(second))
    and show_the_same_letters(first.sock, second.sock)
}

spec fn show_the_same_letters(a: Sock, b: Sock) -> Bool {
  every side: Side {
    every lane: Lane {
      if (a.thread(side, lane), b.thread(side, lane)) is (some(first), some(second)) {
        every place: Lane {
          if sock.is_on_show(a, side, lane, place) { first.word[place] == second.word[place] }
        }
      }
    }
  }
}

fn after_weave(duel: Duel, side: Side, lane: Lane, word: Word, is_marked: Bool) -> Duel? {
  var after = copy duel
  after.weave(side, lane, word, is_marked, has_joined: true) catch _ { return none }
  after
}

proof fn weaves_keep_duels_alike(
  a: Duel,
  b: Duel,
  viewer: Side,
  side: Side,
  lane: Lane,
  word_a: Word,
  word_b: Word,
  is_marked: Bool,
) {
  require differ_only_in_secrets(a, b, viewer) and (side != viewer or word_a == word_b)
  claim if after_weave(a, side, lane, word_a, is_marked) is some(x)
      and after_weave(b, side, lane, word_b, is_marked) is some(y)
      and show_the_same_letters(x.sock, y.sock) {
    differ_only_in_secrets(x, y, viewer)
  }

  x = after_weave(a, side, lane, word_a, is_marked) else return
  y = after_weave(b, side, lane, word_b, is_marked) else return
  if not show_the_same_letters(x.sock, y.sock) { return }
  prove identical(x.moves, y.moves)
  prove every at: Lane {
    identical(x.sock.thread(viewer, at), y.sock.thread(viewer, at))
  }

  prove every at: Lane { look_alike(x.sock, y.sock, viewer.other(), at) }
  prove every player: Side { rules.can_move(x, player) == rules.can_move(y, player) }

  prove rules.goes_on_from(a.turn, x) and rules.goes_on_from(b.turn, y)
}

// ## Endings
// A try that's refused leaves the game going, so its reply mustn't tell anything.

pub fn giving_up_keeps_secrets(
  a: State,
  b: State,
  viewer: User,
  now: Now,
  id: Text,
) -> ProofOnly<Bool> fails nothing {
  claim result

  first = changed(a, (edit db) => moves.give_up(viewer, edit db, now, id))
  second = changed(b, (edit db) => moves.give_up(viewer, edit db, now, id))
  proof_only(not agree_on_game(a, b, viewer, id, now) or end_alike(first, second, viewer, id, now))
}

// Whichever player is shown a deadline, a claim by the one who is waiting succeeds from just then.
pub fn game_screen_shows_the_true_deadline(
  db: State,
  viewer: User,
  claimer: User,
  now: Now,
  later: Now,
  id: Text,
) -> ProofOnly<Bool> fails nothing {
  claim result

  :replied(:begun(game)) =
    outcome(() => games.one(viewer, db, now, id)) else return proof_only(true)
  claimed = changed(db, (edit after) => moves.claim_win(claimer, edit after, later, id))
  spec is_waiting =
    game.board.ending is none and side_in(db, claimer, id) == game.board.turn.other()
  proof_only((claimed is :saved(_)) == (is_waiting and later >= game.deadline))
}

pub fn claiming_keeps_secrets(
  a: State,
  b: State,
  viewer: User,
  now: Now,
  id: Text,
) -> ProofOnly<Bool> fails nothing {
  claim result

  first = changed(a, (edit db) => moves.claim_win(viewer, edit db, now, id))
  second = changed(b, (edit db) => moves.claim_win(viewer, edit db, now, id))
  prove if agree_on_game(a, b, viewer, id, now) and (first, second) is not (:saved(_), :saved(_)) {
    identical(first, second)
  }

  proof_only(not agree_on_game(a, b, viewer, id, now) or end_alike(first, second, viewer, id, now))
}
