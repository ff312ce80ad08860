// One move at a time, turn about, and within the guesses that were agreed.
part of rules

pub fn check_turns(before: State, after: State, edit tx: Tx) {
  single_moves = all_duels(before, after, makes_one_move_at_most)
  kept_single_moves = tx.keeps_rule("a change makes one move, and records it", single_moves)
  proved require kept_single_moves

  take_turns = all_duels(before, after, passes_the_turn)
  kept_turns = tx.keeps_rule("the turn passes with each move", take_turns)
  proved require kept_turns

  within_guesses = all_duels(before, after, keeps_to_the_guesses)
  kept_guesses = tx.keeps_rule("nobody gets more guesses than were agreed", within_guesses)
  proved require kept_guesses
}

// The sock changes only by a move that's added to the history, and only as that move says.
fn makes_one_move_at_most(before: Duel, after: Duel) -> Bool {
  move =
    new_move(before, after) else return after.moves == before.moves and after.sock == before.sock

  if after.moves != before.moves + [move] or move.side != before.turn { return false }
  owner = if move.deed is :wove { move.side } else { move.side.other() }
  in_every_lane((side, lane) => {
    (old_thread, new_thread) = (before.sock.thread(side, lane), after.sock.thread(side, lane))
    if side == owner and lane == move.lane {
      explains(move.deed, old_thread, new_thread)
    } else {
      new_thread == old_thread
    }
  })
}

fn explains(deed: Deed, old_thread: Thread?, new_thread: Thread?) -> Bool {
  after = new_thread else return false
  before = old_thread else return deed is :wove and after.misses.is_empty() and after.payout is none
  before.payout is none and match deed {
    :wove => false
    :missed(word) => word != before.word
      and after == Thread { ..before, misses: before.misses + [word] }
    :scored(word, points) => word == before.word and after == Thread { ..before, payout: points }
  }
}

// Only a move passes the turn. It goes to the rival unless they're stuck, and if both players are,
// the game is over.
fn passes_the_turn(before: Duel, after: Duel) -> Bool {
  if new_move(before, after) is none { return after.turn == before.turn }
  if can_move(after, before.turn.other()) { return after.turn == before.turn.other() }
  after.turn == before.turn and (can_move(after, before.turn) or after.is_over())
}

pub fn keeps_to_the_guesses(before: Duel, after: Duel) -> Bool {
  if after.length != before.length { return false }
  move = new_move(before, after) else return true
  move.deed is :wove or guesses_made(before, move.side) < before.length.guesses
}

// After a move, the turn and the ending depend only on who can still move.
pub spec fn goes_on_from(mover: Side, duel: Duel) -> Bool {
  if can_move(duel, mover.other()) { return duel.turn == mover.other() and duel.ending is none }

  duel.turn == mover
    and if can_move(duel, mover) { duel.ending is none } else { duel.ending is some(:played_out) }
}

// These two don't use the duel's own reckoning, so that a mistake in it breaks a rule.
pub fn can_move(duel: Duel, side: Side) -> Bool {
  has_a_guess = guesses_made(duel, side) < duel.length.guesses
  lanes.any(lane => {
    duel.sock.thread(side, lane) is none
      or (has_a_guess and duel.sock.thread(side.other(), lane) is some(it) and it.payout is none)
  })
}

fn guesses_made(duel: Duel, side: Side) -> Int {
  duel.moves.count(move => move.side == side and move.deed is :missed(_) | :scored(_, _))
}
