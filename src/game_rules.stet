// How a saved game may change. `State.rules` tests these on every change, whichever mutation made
// it.
import ../share/grid { Lane, Side, lanes }
import ../share/words { Word }
import ./duel { Deed, Duel, Move }
import ./sock { Sock, Thread }
import ./state { Doubt, State }

fn in_every_lane(holds: fn(Side, Lane) -> Bool) -> Bool {
  lanes.all(lane => holds(:across, lane) and holds(:down, lane))
}

pub fn keeps_words(before: Sock, after: Sock) -> Bool {
  in_every_lane((side, lane) => {
    thread = before.thread(side, lane) else return true
    after.thread(side, lane)?.word == thread.word
  })
}

pub fn pays_once(before: Sock, after: Sock) -> Bool {
  in_every_lane((side, lane) => {
    paid = before.payout(side, lane) else return true
    after.payout(side, lane) == paid
  })
}

pub fn pays_for_hidden_letters(before: Sock, after: Sock) -> Bool {
  in_every_lane((side, lane) => {
    paid = after.payout(side, lane) else return true
    before.payout(side, lane) is not none or paid == before.worth(side, lane)
  })
}

// A player weaves only listed words, into their own lanes, and scores only for themselves. They do
// either only in their turn.
pub fn is_played_by(db: State, player: Side, before: Duel, after: Duel) -> Bool {
  if before.turn != player { return after.sock == before.sock }

  in_every_lane((side, lane) => {
    if side != player { return new_word(before.sock, after.sock, side, lane) is none }
    if new_word(before.sock, after.sock, side, lane) is some(word) and not db.is_listed(word) {
      return false
    }

    after.sock.payout(side, lane) == before.sock.payout(side, lane)
  })
}

// A host weaves just the word that's waiting, in its player's turn, and scores for nobody.
pub fn weaves_only(doubt: Doubt, before: Duel, after: Duel) -> Bool {
  if doubt.refusal is not none { return false }
  if new_word(before.sock, after.sock, doubt.side, doubt.lane) is none { return false }

  before.turn == doubt.side and in_every_lane((side, lane) => {
    if after.sock.payout(side, lane) != before.sock.payout(side, lane) { return false }
    word = new_word(before.sock, after.sock, side, lane) else return true
    side == doubt.side and lane == doubt.lane and word == doubt.word
  })
}

fn new_word(before: Sock, after: Sock, side: Side, lane: Lane) -> Word? {
  if before.is_woven(side, lane) { none } else { after.thread(side, lane)?.word }
}

// ## The word list

// A word joins the list by its mark, so a word has one just if a host wove it.
pub fn marks_only_rulings(is_by_host: Bool, before: Sock, after: Sock) -> Bool {
  in_every_lane((side, lane) => {
    thread = after.thread(side, lane) else return true
    thread.was_doubtful == (before.thread(side, lane)?.was_doubtful else is_by_host)
  })
}

pub fn keeps_the_list(before: Duel, after: Duel) -> Bool {
  in_every_lane((side, lane) => {
    word = before.word_for_list(side, lane) else return true
    after.word_for_list(side, lane) == word
  })
}

// ## One move at a time

// The sock changes only by a move that's added to the history, and only as that move says.
pub fn makes_one_move_at_most(before: Duel, after: Duel) -> Bool {
  move =
    new_move(before, after) else return after.moves == before.moves and after.sock == before.sock

  if after.moves != before.moves + [move] or move.side != before.turn { return false }
  owner = if move.deed is :wove { move.side } else { move.side.other() }
  in_every_lane((side, lane) => {
    (was, now) = (before.sock.thread(side, lane), after.sock.thread(side, lane))
    if side == owner and lane == move.lane { explains(move.deed, was, now) } else { now == was }
  })
}

fn new_move(before: Duel, after: Duel) -> Move? { after.moves.get(before.moves.size) }

fn explains(deed: Deed, before: Thread?, after: Thread?) -> Bool {
  now = after else return false
  was = before else return deed is :wove and now.misses.is_empty() and now.payout is none
  was.payout is none and match deed {
    :wove => false
    :missed(word) => word != was.word and now == Thread { ..was, misses: was.misses + [word] }
    :scored(word, points) => word == was.word and now == Thread { ..was, payout: points }
  }
}

// ## Games with clues

// A miss in a game with clues is told the truth, and no other move is told anything.
pub fn gives_a_true_clue(before: Duel, after: Duel) -> Bool {
  move = new_move(before, after) else return true
  (:clues, :missed(word)) = (before.kind, move.deed) else return move.clue is none
  before.sock.is_woven(move.side.other(), move.lane)
    and move.clue == before.sock.clue(move.side.other(), move.lane, word)
}

pub fn keeps_pace(before: Duel, after: Duel) -> Bool {
  move = new_move(before, after) else return true
  if before.kind is :plain or move.deed is :wove { return true }
  empty_lanes(before.sock, move.side) <= empty_lanes(before.sock, move.side.other())
}

// This doesn't use the sock's own count, so that a mistake in that breaks the rule.
fn empty_lanes(sock: Sock, side: Side) -> Int {
  lanes.count(lane => sock.thread(side, lane) is none)
}

// A clue is given only for a listed word, or for a guess at a word that has a host's mark.
pub fn allows_no_fishing(db: State, before: Duel, after: Duel) -> Bool {
  move = new_move(before, after) else return true
  (:clues, :missed(word)) = (before.kind, move.deed) else return true
  db.is_listed(word) or before.sock.thread(move.side.other(), move.lane)?.was_doubtful == true
}

// ## Turns and endings

// Only a move passes the turn. It goes to the rival unless they're stuck, and if both players are,
// the game is over.
pub fn passes_the_turn(before: Duel, after: Duel) -> Bool {
  if new_move(before, after) is none { return after.turn == before.turn }
  if can_move(after, before.turn.other()) { return after.turn == before.turn.other() }
  after.turn == before.turn and (can_move(after, before.turn) or after.is_over())
}

pub fn keeps_to_the_guesses(before: Duel, after: Duel) -> Bool {
  if after.length != before.length { return false }
  move = new_move(before, after) else return true
  move.deed is :wove or guesses_made(before, move.side) < before.length.guesses
}

// The end of a game uncovers every letter. `player` is none for someone who isn't in the game, and
// `waited` is how long the turn has lasted.
pub fn ends_fairly(player: Side?, waited: Duration, before: Duel, after: Duel) -> Bool {
  if before.is_over() { return true }

  has_moved = new_move(before, after) is not none
  match after.ending else return true {
    :played_out => has_moved and not can_move(after, :across) and not can_move(after, :down)
    :gave_up(loser) => not has_moved and player == loser
    :abandoned(loser) => {
      not has_moved and loser == before.turn and player == loser.other() and waited >= 168h
    }
  }
}

// After a move, the turn and the ending depend only on who can still move.
pub spec fn goes_on_from(mover: Side, duel: Duel) -> Bool {
  if can_move(duel, mover.other()) { return duel.turn == mover.other() and duel.ending is none }

  duel.turn == mover
    and if can_move(duel, mover) { duel.ending is none } else { duel.ending is some(:played_out) }
}

// These two don't use the duel's own reckoning, so that a mistake in it breaks a rule.
pub fn can_move(duel: Duel, side: Side) -> Bool {
  has_a_guess = guesses_made(duel, side) < duel.length.guesses
  lanes.any(lane => {
    duel.sock.thread(side, lane) is none
      or (has_a_guess and duel.sock.thread(side.other(), lane) is some(it) and it.payout is none)
  })
}

fn guesses_made(duel: Duel, side: Side) -> Int {
  duel.moves.count(move => move.side == side and move.deed is :missed(_) | :scored(_, _))
}
