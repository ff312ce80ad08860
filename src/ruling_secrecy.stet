// Proofs that asking about an unlisted word, and ruling on it, tell the weaver's rival nothing of
// it, even if that rival is a host. Nothing here is ever called.
part of secrecy

// A caller's reply only has to be the same in both stores if they're the viewer.
spec fn stay_alike(
  first: Change,
  second: Change,
  caller_id: Str,
  viewer: User,
  id: Str,
  now: Now,
) -> Bool {
  if caller_id == viewer.id or (first, second) is (:saved(_), :saved(_)) {
    end_alike(first, second, viewer, id, now)
  } else {
    true
  }
}

// The rival may ask a different host about a different word in each store.
pub fn asking_keeps_secrets(
  a: State,
  b: State,
  viewer: User,
  asker: User,
  tx: Tx,
  id: Text,
  moves_seen: Int,
  lane: Lane,
  typed: (Text, Text),
  host_id: (Text, Text),
) -> ProofOnly<Bool> fails nothing {
  claim result

  first = try_ask(a, asker, tx, id, moves_seen, lane, typed.0, host_id.0)
  second = try_ask(b, asker, tx, id, moves_seen, lane, typed.1, host_id.1)
  is_listed_alike = agree_on_word(a, b, typed.0)
  spec applies = agree_on_game(a, b, viewer, id, tx.now)
    and (asker.id != viewer.id
      or (typed.0 == typed.1 and host_id.0 == host_id.1 and is_listed_alike))
  proof if (first, second) is (:saved(x), :saved(y)) {
    questions_keep_stores_alike(a, b, x, y, viewer, tx.now, id)
    prove if applies { agree_on_game(x, y, viewer, id, tx.now) }
  }

  prove if applies and asker.id == viewer.id and (first, second) is not (:saved(_), :saved(_)) {
    identical(first, second)
  }

  proof_only(not applies or stay_alike(first, second, asker.id, viewer, id, tx.now))
}

fn try_ask(
  db: State,
  asker: User,
  tx: Tx,
  id: Text,
  moves_seen: Int,
  lane: Lane,
  typed: Text,
  host_id: Text,
) -> Change {
  claim if result is :saved(after) {
    (question_in(after, id), side_in(db, asker, id), words.parse(typed))
        is (some(question), some(side), some(word))
      and identical(question, Question {
        side,
        lane,
        word,
        asked: tx.now,
        host_id,
        first_asked: first_question(db, id),
      })
      and identical(after, State { ..db, questions: after.questions })
  }

  changed_in(db, tx, (edit after, edit own_tx) => {
    rulings.ask(asker, edit after, edit own_tx, id, moves_seen, lane, typed, host_id)
  })
}

// The rival may take back a different word in each store.
pub fn taking_back_keeps_secrets(
  a: State,
  b: State,
  viewer: User,
  asker: User,
  now: Now,
  id: Text,
  word: (Text, Text),
) -> ProofOnly<Bool> fails nothing {
  claim result

  first = changed(a, (edit db) => rulings.take_back(asker, edit db, now, id, word.0))
  second = changed(b, (edit db) => rulings.take_back(asker, edit db, now, id, word.1))
  spec applies =
    agree_on_game(a, b, viewer, id, now) and (asker.id != viewer.id or word.0 == word.1)
  proof if (first, second) is (:saved(x), :saved(y)) {
    questions_keep_stores_alike(a, b, x, y, viewer, now, id)
  }

  prove if applies and asker.id == viewer.id and (first, second) is not (:saved(_), :saved(_)) {
    identical(first, second)
  }

  proof_only(not applies or stay_alike(first, second, asker.id, viewer, id, now))
}

// `x` and `y` are `a` and `b` after a change to their questions alone.
proof fn questions_keep_stores_alike(
  a: State,
  b: State,
  x: State,
  y: State,
  viewer: User,
  now: Now,
  id: Str,
) {
  require identical(x, State { ..a, questions: x.questions })
    and identical(y, State { ..b, questions: y.questions })
  claim if agree_on_game(a, b, viewer, id, now)
      and (side_in(a, viewer, id) is not some(side) or agree_on_question(x, y, side, id, now)) {
    agree_on_game(x, y, viewer, id, now)
  }
}

// The rival may be given a different reason in each store.
pub fn refusing_keeps_secrets(
  a: State,
  b: State,
  viewer: User,
  host: Staff,
  tx: Tx,
  id: Text,
  word: (Text, Text),
  reason: (Reason, Reason),
) -> ProofOnly<Bool> fails nothing {
  claim result

  first = changed_in(
    a,
    tx,
    (edit db, edit own_tx) => rulings.refuse(host, edit db, edit own_tx, id, word.0, reason.0),
  )
  second = changed_in(
    b,
    tx,
    (edit db, edit own_tx) => rulings.refuse(host, edit db, edit own_tx, id, word.1, reason.1),
  )
  spec applies = agree_on_game(a, b, viewer, id, tx.now)
    and side_in(a, viewer, id) is some(side)
    and (own_question(a, id, side) is none or reason.0 == reason.1)
  proof_only(not applies or stay_alike(first, second, tx.user_id, viewer, id, tx.now))
}

// As with any weave, the viewer learns which lane the word went into, and the letters that show.
pub fn allowing_keeps_secrets(
  a: State,
  b: State,
  viewer: User,
  host: Staff,
  tx: Tx,
  id: Text,
  word: (Text, Text),
) -> ProofOnly<Bool> fails nothing {
  claim result

  (first, second) = (try_allow(a, host, tx, id, word.0), try_allow(b, host, tx, id, word.1))
  spec applies = agree_on_game(a, b, viewer, id, tx.now) and side_in(a, viewer, id) is not none
  (:saved(x), :saved(y)) = (first, second)
    else return proof_only(not applies or stay_alike(first, second, tx.user_id, viewer, id, tx.now))

  spec same_lane =
    (question_in(a, id), question_in(b, id)) is (some(one), some(other)) and one.lane == other.lane
  proof if (question_in(a, id), question_in(b, id)) is (some(one), some(other)) {
    weaves_keep_stores_alike(a, b, x, y, viewer, tx.now, id, one.lane, one.word, other.word, true)
  }

  proof_only(
    not (applies and same_lane and show_the_same(x, y, id))
      or agree_on_game(x, y, viewer, id, tx.now)
  )
}

fn try_allow(db: State, host: Staff, tx: Tx, id: Text, word: Text) -> Change {
  claim if result is :saved(after) {
    question_in(db, id) is some(question)
      and is_weave(db, after, tx.now, id, question.lane, question.word, true)
      and duel_in(db, id)?.turn == question.side
  }

  changed_in(
    db,
    tx,
    (edit after, edit own_tx) => rulings.allow(host, edit after, edit own_tx, id, word),
  )
}

spec fn question_in(db: State, id: Str) -> Question? { contents(try db.questions.row(id)) }

fn changed_in(
  db: State,
  tx: Tx,
  mutation: fn(edit State, edit Tx) fails CallError | error.Error,
) -> Change {
  changed(db, (edit after) => {
    var own_tx = copy tx

    // allow(lost-edit): each store's change has to start from the same transaction.
    mutation(edit after, edit own_tx)
  })
}
