// Proofs that a player learns nothing about a rival's hidden letters. Nothing here is ever called.
// The proofs are in the parts, and this file has what they share.
//
// Most take two stores that differ only in secrets, and make the same call on both. For a query,
// they show that the player gets the same answer. For a mutation, they also show that the stores
// still look alike, so that the proofs about screens apply all through a game.
//
// A claim can't call a mutation, or catch a refusal to compare it. So such a proof is a function
// that makes the calls and returns whether the secret was kept, and its `claim result` says that it
// always is. That answer is a `ProofOnly<Bool>` because it uses `identical` and spec functions,
// which running code can't. Each has to be `pub`, or it wouldn't be proved.
part secrecy/screens, secrecy/guesses, secrecy/weaves, secrecy/questions, secrecy/endings
part secrecy/word_list

import calls { CallError }
import error
import server/backend { Now, Staff, Tx, User }
import ../share/grid { Lane, Side, lanes }
import ../share/words { Word }
import ./access { Seat }
import ./board
import ./duel { Duel }
import ./games
import ./indexes
import ./moves
import ./questions { Question, Reason }
import ./rules
import ./rulings
import ./sock { Sock }
import ./state { State, contents }

// ## What may differ

spec fn differ_only_in_secrets(a: Duel, b: Duel, viewer: Side) -> Bool {
  (a.length, a.kind, a.turn, a.ending) == (b.length, b.kind, b.turn, b.ending)
    and identical(a.moves, b.moves)
    and every lane: Lane {
      identical(a.sock.thread(viewer, lane), b.sock.thread(viewer, lane))
        and look_alike(a.sock, b.sock, viewer.other(), lane)
    }
}

// Until a word is guessed, any letter of it that isn't on show may differ.
spec fn look_alike(a: Sock, b: Sock, owner: Side, lane: Lane) -> Bool {
  first = a.thread(owner, lane) else return b.thread(owner, lane) is none
  second = b.thread(owner, lane) else return false
  identical(first.misses, second.misses)
    and (first.payout, first.is_marked) == (second.payout, second.is_marked)
    and every place: Lane {
      if first.payout is not none or sock.is_on_show(a, owner, lane, place) {
        first.word[place] == second.word[place]
      }
    }
}

// Whether two stores agree on all that the user may know of this game, which is nothing if they
// aren't in it. Any other game may differ.
spec fn agree_on_game(a: State, b: State, user: User, id: Str, now: Now) -> Bool {
  if not identical(a.names, b.names) or not identical(a.challenges, b.challenges) { return false }
  viewer = side_in(a, user, id) else return side_in(b, user, id) is none
  (some(first), some(second)) = (a.games.row(id), b.games.row(id)) else return false
  (first.across_id, first.down_id, first.turn_began)
      == (second.across_id, second.down_id, second.turn_began)
    and differ_only_in_secrets(contents(first.duel), contents(second.duel), viewer)
    and agree_on_question(a, b, viewer, id, now)
}

// A rival's word may have been refused, taken back or left unruled, and the viewer can't tell
// which.
spec fn agree_on_question(a: State, b: State, viewer: Side, id: Str, now: Now) -> Bool {
  identical(own_question(a, id, viewer), own_question(b, id, viewer))
    and is_with_host(a, id, now) == is_with_host(b, id, now)
    and first_question(a, id) == first_question(b, id)
}

// Any game can add to the list, so the proofs about a reply take it that the word that was typed
// has joined in both stores or in neither. By `the_list_keeps_secrets`, no secret can decide that.
fn agree_on_word(a: State, b: State, typed: Str) -> Bool {
  words.parse(typed) is not some(word) or a.has_joined(word) == b.has_joined(word)
}

// ## Reading a store
// These don't use access.stet, or a mistake there would change the claims with the code.

spec fn side_in(db: State, user: User, id: Str) -> Side? {
  game = try db.games.row(id)
  if game.across_id == user.id { :across } else if game.down_id == user.id { :down } else { none }
}

spec fn duel_in(db: State, id: Str) -> Duel? { contents((try db.games.row(id)).duel) }

spec fn question_in(db: State, id: Str) -> Question? { contents(try db.questions.row(id)) }

// A game's players see every letter once it's over.
spec fn is_uncovered(db: State, user: User, id: Str) -> Bool {
  side_in(db, user, id) is not none and duel_in(db, id) is some(duel) and duel.ending is not none
}

spec fn own_question(db: State, id: Str, viewer: Side) -> Question? {
  question = contents(try db.questions.row(id))
  if question.side == viewer { question } else { none }
}

spec fn is_with_host(db: State, id: Str, now: Now) -> Bool {
  question = question_in(db, id) else return false
  question.refusal is none and not question.is_taken_back and now < question.asked + 72h
}

// Both players can tell this from the deadline.
spec fn first_question(db: State, id: Str) -> Moment? {
  question = try question_in(db, id)
  question.first_asked else question.asked
}

// ## Making a call

// How a call ended. A refusal is compared like any other answer, since it could give a secret away.
type Answer<T> = ok(T) | refused(CallError) | failed(error.Error)

fn answer_to<T>(call: fn() -> T fails CallError | error.Error) -> Answer<T> {
  reply = call() catch problem {
    return match problem {
      CallError(refusal) => :refused(refusal)
      error.Error(failure) => :failed(failure)
    }
  }

  :ok(reply)
}

// A mutation's reply says only that it was saved, so this answers with the store that it leaves.
fn changed(db: State, mutation: fn(edit State) fails CallError | error.Error) -> Answer<State> {
  answer_to(() => {
    var after = copy db
    mutation(edit after)
    after
  })
}

// The same, for a mutation that takes a Tx.
fn changed_in(
  db: State,
  tx: Tx,
  mutation: fn(edit State, edit Tx) fails CallError | error.Error,
) -> Answer<State> {
  changed(db, (edit after) => {
    var own_tx = copy tx

    // allow(lost-edit): each store's change has to start from the same transaction.
    mutation(edit after, edit own_tx)
  })
}

spec fn end_alike(
  first: Answer<State>,
  second: Answer<State>,
  viewer: User,
  id: Str,
  now: Now,
) -> Bool {
  match (first, second) {
    (:ok(a), :ok(b)) => agree_on_game(a, b, viewer, id, now)
    else => identical(first, second)
  }
}

// A caller's reply only has to be the same in both stores if they're the viewer.
spec fn stay_alike(
  first: Answer<State>,
  second: Answer<State>,
  caller_id: Str,
  viewer: User,
  id: Str,
  now: Now,
) -> Bool {
  if caller_id == viewer.id or (first, second) is (:ok(_), :ok(_)) {
    end_alike(first, second, viewer, id, now)
  } else {
    true
  }
}

// ## A duel after a move

// These take any word, since the list decides only whether a move is accepted.
fn after_guess(duel: Duel, side: Side, lane: Lane, word: Word) -> Duel? {
  var after = copy duel
  after.guess(side, lane, word, has_joined: true) catch _ { return none }
  after
}

fn after_weave(duel: Duel, side: Side, lane: Lane, word: Word, is_marked: Bool) -> Duel? {
  var after = copy duel
  after.weave(side, lane, word, is_marked, has_joined: true) catch _ { return none }
  after
}
