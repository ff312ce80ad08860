// Weaving a word, from the list or by a host's ruling.
part of secrecy

// The rival may weave a different word in each store. The viewer learns only the letters that then
// show on the sock, and gets the same reply to a weave of their own.
pub fn weaving_keeps_secrets(
  a: State,
  b: State,
  viewer: User,
  weaver: User,
  now: Now,
  id: Text,
  moves_seen: Int,
  lane: Lane,
  typed: (Text, Text),
) -> ProofOnly<Bool> fails nothing {
  claim result

  first = try_weave(a, weaver, now, id, moves_seen, lane, typed.0)
  second = try_weave(b, weaver, now, id, moves_seen, lane, typed.1)
  is_own = weaver.id == viewer.id
  is_listed_alike = agree_on_word(a, b, typed.0)
  spec applies = agree_on_game(a, b, viewer, id, now)
    and (not is_own or (typed.0 == typed.1 and is_listed_alike))
  (:ok(x), :ok(y)) =
    (first, second) else return proof_only(not (applies and is_own) or identical(first, second))

  proof if (words.parse(typed.0), words.parse(typed.1)) is (some(one), some(other)) {
    weaves_keep_stores_alike(a, b, x, y, viewer, now, id, lane, one, other, false)
  }

  proof_only(not (applies and show_the_same(x, y, id)) or agree_on_game(x, y, viewer, id, now))
}

fn try_weave(
  db: State,
  user: User,
  now: Now,
  id: Text,
  moves_seen: Int,
  lane: Lane,
  typed: Text,
) -> Answer<State> {
  claim if result is :ok(after) {
    words.parse(typed) is some(word)
      and is_weave(db, after, now, id, lane, word, false)
      and side_in(db, user, id) == duel_in(db, id)?.turn
  }

  changed(db, (edit after) => moves.weave(user, edit after, now, id, moves_seen, lane, typed))
}

// As with any weave, the viewer learns which lane the word went into, and the letters that show.
// The call may name any word and any time in each store, or no time, as an older page's does.
pub fn allowing_keeps_secrets(
  a: State,
  b: State,
  viewer: User,
  host: Staff,
  tx: Tx,
  id: Text,
  word: (Text, Text),
  asked: (Moment?, Moment?),
) -> ProofOnly<Bool> fails nothing {
  claim result

  first = try_allow(a, host, tx, id, word.0, asked.0)
  second = try_allow(b, host, tx, id, word.1, asked.1)
  spec applies = agree_on_game(a, b, viewer, id, tx.now) and side_in(a, viewer, id) is not none
  (:ok(x), :ok(y)) = (first, second)
    else return proof_only(not applies or stay_alike(first, second, tx.user_id, viewer, id, tx.now))

  spec same_lane =
    (question_in(a, id), question_in(b, id)) is (some(one), some(other)) and one.lane == other.lane
  proof if (question_in(a, id), question_in(b, id)) is (some(one), some(other)) {
    weaves_keep_stores_alike(a, b, x, y, viewer, tx.now, id, one.lane, one.word, other.word, true)
  }

  proof_only(
    not (applies and same_lane and show_the_same(x, y, id))
      or agree_on_game(x, y, viewer, id, tx.now)
  )
}

fn try_allow(
  db: State,
  host: Staff,
  tx: Tx,
  id: Text,
  word: Text,
  asked: Moment?,
) -> Answer<State> {
  claim if result is :ok(after) {
    question_in(db, id) is some(question)
      and is_weave(db, after, tx.now, id, question.lane, question.word, true)
      and duel_in(db, id)?.turn == question.side
  }

  changed_in(
    db,
    tx,
    (edit after, edit own_tx) => rulings.allow(host, edit after, edit own_tx, id, word, asked),
  )
}

// ## What any weave does

spec fn is_weave(
  before: State,
  after: State,
  now: Now,
  id: Str,
  lane: Lane,
  word: Word,
  is_marked: Bool,
) -> Bool {
  (some(was), some(game)) = (before.games.row(id), after.games.row(id)) else return false
  duel = contents(was.duel)
  identical(after_weave(duel, duel.turn, lane, word, is_marked), some(contents(game.duel)))
    and (game.across_id, game.down_id, game.turn_began) == (was.across_id, was.down_id, now)
    and identical(after.names, before.names)
    and identical(after.challenges, before.challenges)
    and after.questions.row(id) is none
}

proof fn weaves_keep_stores_alike(
  a: State,
  b: State,
  x: State,
  y: State,
  viewer: User,
  now: Now,
  id: Str,
  lane: Lane,
  one: Word,
  other: Word,
  is_marked: Bool,
) {
  claim if agree_on_game(a, b, viewer, id, now)
      and is_weave(a, x, now, id, lane, one, is_marked)
      and is_weave(b, y, now, id, lane, other, is_marked)
      and (side_in(a, viewer, id) != duel_in(a, id)?.turn or one == other)
      and show_the_same(x, y, id) {
    agree_on_game(x, y, viewer, id, now)
  }

  (some(first), some(second), some(side)) =
    (duel_in(a, id), duel_in(b, id), side_in(a, viewer, id)) else return
  if agree_on_game(a, b, viewer, id, now) and (side != first.turn or one == other) {
    weaves_keep_duels_alike(first, second, side, first.turn, lane, one, other, is_marked)
  }
}

spec fn show_the_same(a: State, b: State, id: Str) -> Bool {
  (duel_in(a, id), duel_in(b, id)) is (some(first), some(second))
    and show_the_same_letters(first.sock, second.sock)
}

spec fn show_the_same_letters(a: Sock, b: Sock) -> Bool {
  every side: Side {
    every lane: Lane {
      if (a.thread(side, lane), b.thread(side, lane)) is (some(first), some(second)) {
        every place: Lane {
          if sock.is_on_show(a, side, lane, place) { first.word[place] == second.word[place] }
        }
      }
    }
  }
}

proof fn weaves_keep_duels_alike(
  a: Duel,
  b: Duel,
  viewer: Side,
  side: Side,
  lane: Lane,
  word_a: Word,
  word_b: Word,
  is_marked: Bool,
) {
  require differ_only_in_secrets(a, b, viewer) and (side != viewer or word_a == word_b)
  claim if after_weave(a, side, lane, word_a, is_marked) is some(x)
      and after_weave(b, side, lane, word_b, is_marked) is some(y)
      and show_the_same_letters(x.sock, y.sock) {
    differ_only_in_secrets(x, y, viewer)
  }

  x = after_weave(a, side, lane, word_a, is_marked) else return
  y = after_weave(b, side, lane, word_b, is_marked) else return
  if not show_the_same_letters(x.sock, y.sock) { return }
  prove identical(x.moves, y.moves)
  prove every at: Lane {
    identical(x.sock.thread(viewer, at), y.sock.thread(viewer, at))
  }

  prove every at: Lane { look_alike(x.sock, y.sock, viewer.other(), at) }
  prove every player: Side { rules.can_move(x, player) == rules.can_move(y, player) }

  prove rules.goes_on_from(a.turn, x) and rules.goes_on_from(b.turn, y)
}
