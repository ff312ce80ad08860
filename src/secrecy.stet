// Proofs that a player learns nothing about a rival's hidden letters. Nothing here is ever called.
//
// Each takes two duels or two stores that differ only in secrets, and shows that the player gets
// the same answer from both.
part list_secrecy
part move_secrecy
part ruling_secrecy

import calls { CallError }
import error
import server/backend { Now, Staff, Tx, User }
import ../share/grid { Lane, Side, lanes }
import ../share/words { Word }
import ./access { Seat }
import ./board
import ./duel { Duel }
import ./games
import ./indexes
import ./moves
import ./questions { Question, Reason }
import ./rules
import ./rulings
import ./sock { Sock }
import ./state { State, contents }

spec fn differ_only_in_secrets(a: Duel, b: Duel, viewer: Side) -> Bool {
  (a.length, a.kind, a.turn, a.ending) == (b.length, b.kind, b.turn, b.ending)
    and identical(a.moves, b.moves)
    and every lane: Lane {
      identical(a.sock.thread(viewer, lane), b.sock.thread(viewer, lane))
        and look_alike(a.sock, b.sock, viewer.other(), lane)
    }
}

// Until a word is guessed, any letter of it that isn't on show may differ.
spec fn look_alike(a: Sock, b: Sock, owner: Side, lane: Lane) -> Bool {
  first = a.thread(owner, lane) else return b.thread(owner, lane) is none
  second = b.thread(owner, lane) else return false
  identical(first.misses, second.misses)
    and (first.payout, first.is_marked) == (second.payout, second.is_marked)
    and every place: Lane {
      if first.payout is not none or sock.is_on_show(a, owner, lane, place) {
        first.word[place] == second.word[place]
      }
    }
}

proof fn threads_keep_secrets(a: Duel, b: Duel, viewer: Side, owner: Side, lane: Lane) {
  require differ_only_in_secrets(a, b, viewer) and not a.is_over()
  claim identical(
    board.visible_thread(a, viewer, owner, lane),
    board.visible_thread(b, viewer, owner, lane),
  )

  prove every place: Lane {
    a.sock.shows(owner, lane, place) == b.sock.shows(owner, lane, place)
  }
}

proof fn hands_keep_secrets(a: Duel, b: Duel, viewer: Side, owner: Side) {
  require differ_only_in_secrets(a, b, viewer) and not a.is_over()
  claim identical(board.hand(a, viewer, owner), board.hand(b, viewer, owner))

  prove every lane: Lane {
    identical(
      board.visible_thread(a, viewer, owner, lane),
      board.visible_thread(b, viewer, owner, lane),
    )
  } by {
    threads_keep_secrets(a, b, viewer, owner, lane)
  }
}

pub proof fn boards_keep_secrets(a: Duel, b: Duel, viewer: Side) {
  require differ_only_in_secrets(a, b, viewer) and not a.is_over()
  claim identical(board.seen_by(viewer, a), board.seen_by(viewer, b))

  hands_keep_secrets(a, b, viewer, viewer)
  hands_keep_secrets(a, b, viewer, viewer.other())
}

// A refused move is free, so one that depended on a hidden letter would give it away.
pub fn refusals_keep_secrets(
  a: Duel,
  b: Duel,
  side: Side,
  lane: Lane,
  word: Word,
  has_joined: Bool,
) -> ProofOnly<Bool> fails nothing {
  claim result

  guesses = (
    outcome(() => a.check_guess(side, lane, word, has_joined)),
    outcome(() => b.check_guess(side, lane, word, has_joined)),
  )
  weaves =
    (outcome(() => a.check_weave(side, lane, word)), outcome(() => b.check_weave(side, lane, word)))
  proof_only(
    not differ_only_in_secrets(a, b, side)
      or (identical(guesses.0, guesses.1) and identical(weaves.0, weaves.1))
  )
}

// ## What the server sends

// Whether two stores agree on all that the user may know of this game, which is nothing if they
// aren't in it. Any other game may differ.
spec fn agree_on_game(a: State, b: State, user: User, id: Str, now: Now) -> Bool {
  if not identical(a.names, b.names) or not identical(a.challenges, b.challenges) { return false }
  viewer = side_in(a, user, id) else return side_in(b, user, id) is none
  (some(first), some(second)) = (a.games.row(id), b.games.row(id)) else return false
  (first.across_id, first.down_id, first.turn_began)
      == (second.across_id, second.down_id, second.turn_began)
    and differ_only_in_secrets(contents(first.duel), contents(second.duel), viewer)
    and agree_on_question(a, b, viewer, id, now)
}

// A rival's word may have been refused, taken back or left unruled, and the viewer can't tell
// which.
spec fn agree_on_question(a: State, b: State, viewer: Side, id: Str, now: Now) -> Bool {
  identical(own_question(a, id, viewer), own_question(b, id, viewer))
    and is_with_host(a, id, now) == is_with_host(b, id, now)
    and first_question(a, id) == first_question(b, id)
}

// These don't use access.stet, or a mistake there would change the claims with the code.
spec fn side_in(db: State, user: User, id: Str) -> Side? {
  game = try db.games.row(id)
  if game.across_id == user.id { :across } else if game.down_id == user.id { :down } else { none }
}

spec fn duel_in(db: State, id: Str) -> Duel? { contents((try db.games.row(id)).duel) }

// A game's players see every letter once it's over.
spec fn is_uncovered(db: State, user: User, id: Str) -> Bool {
  side_in(db, user, id) is not none and duel_in(db, id) is some(duel) and duel.ending is not none
}

spec fn own_question(db: State, id: Str, viewer: Side) -> Question? {
  question = contents(try db.questions.row(id))
  if question.side == viewer { question } else { none }
}

spec fn is_with_host(db: State, id: Str, now: Now) -> Bool {
  question = question_in(db, id) else return false
  question.refusal is none and not question.is_taken_back and now < question.asked + 72h
}

// Both players can tell this from the deadline.
spec fn first_question(db: State, id: Str) -> Moment? {
  question = try question_in(db, id)
  question.first_asked else question.asked
}

// The rival may have asked about a different word in each store, and been given a different reason.
pub fn game_screen_keeps_secrets(
  a: State,
  b: State,
  user: User,
  now: Now,
  id: Text,
) -> ProofOnly<Bool> fails nothing {
  claim result

  first = outcome(() => games.one(user, a, now, id))
  second = outcome(() => games.one(user, b, now, id))
  spec is_secret = agree_on_game(a, b, user, id, now) and not is_uncovered(a, user, id)
  proof if is_secret
      and (side_in(a, user, id), duel_in(a, id), duel_in(b, id))
        is (some(viewer), some(x), some(y)) {
    boards_keep_secrets(x, y, viewer)
  }

  proof_only(not is_secret or identical(first, second))
}

// A screen with no letters would keep secrets too. This says exactly which a player is sent, and
// that each side has its own score, and that the kind and the clues are the ones that were saved.
pub fn game_screen_shows_the_rest(
  db: State,
  user: User,
  now: Now,
  id: Text,
  owner: Side,
  lane: Lane,
  place: Lane,
) -> ProofOnly<Bool> fails nothing {
  claim result

  if db.challenges.has(id) { return proof_only(true) }
  :replied(:begun(game)) = outcome(() => games.one(user, db, now, id))
    else return proof_only(side_in(db, user, id) is none)

  hand = if game.board.mine.side == owner { game.board.mine } else { game.board.theirs }
  sent = hand.threads[lane].map(thread => thread.stitches[place])
  proof_only(
    (side_in(db, user, id), duel_in(db, id)) is (some(viewer), some(duel))
      and sent == stitch_for(viewer, duel, owner, lane, place)
      and game.board.mine.side == viewer
      and hand.score == duel.sock.score(owner)
      and game.board.kind == duel.kind
      and identical(game.board.moves, duel.moves)
  )
}

spec fn stitch_for(
  viewer: Side,
  duel: Duel,
  owner: Side,
  lane: Lane,
  place: Lane,
) -> board.Stitch? {
  thread = try duel.sock.thread(owner, lane)
  is_showing = sock.is_on_show(duel.sock, owner, lane, place)
  is_hidden = not is_showing and owner != viewer and thread.payout is none and duel.ending is none
  board.Stitch { letter: if is_hidden { none } else { Char(thread.word[place]) }, is_showing }
}

// One row of the first screen's list. Which rows it has, and their order, are only tested.
pub fn listed_game_keeps_secrets(
  a: State,
  b: State,
  user: User,
  now: Now,
  id: Text,
) -> ProofOnly<Bool> fails nothing {
  claim result

  seats =
    (outcome(() => access.seat(a, user, id, now)), outcome(() => access.seat(b, user, id, now)))
  spec applies = agree_on_game(a, b, user, id, now)
  (:replied(first), :replied(second)) =
    seats else return proof_only(not applies or identical(seats.0, seats.1))

  proof if applies { rows_keep_secrets(a, b, first, second) }
  proof_only(not applies or identical(games.listed(a, first), games.listed(b, second)))
}

proof fn rows_keep_secrets(a: State, b: State, first: Seat, second: Seat) {
  require identical(a.names, b.names)
    and differ_only_in_secrets(first.duel, second.duel, first.side)
  require (first.game_id, first.side, first.is_with_host)
    == (second.game_id, second.side, second.is_with_host)
  require first.rival_id() == second.rival_id() and first.game.turn_began == second.game.turn_began
  claim identical(games.listed(a, first), games.listed(b, second))

  (x, y) = (games.listed(a, first), games.listed(b, second))
  prove every side: Side { first.duel.sock.score(side) == second.duel.sock.score(side) }
  prove every lane: Lane {
    first.duel.sock.is_woven(:across, lane) == second.duel.sock.is_woven(:across, lane)
  }

  prove every lane: Lane {
    first.duel.sock.is_woven(:down, lane) == second.duel.sock.is_woven(:down, lane)
  }

  prove identical(x.rows, y.rows)
  prove identical(x.columns, y.columns)
  prove x.status == y.status
}

type Outcome<T, E> = replied(T) | refused(E)

fn outcome<T, E>(call: fn() -> T fails E) -> Outcome<T, E> {
  :replied(call() catch refusal { return :refused(refusal) })
}
