// How long a turn and a question may take. The rules, the proofs and the tests spell these out
// again, so that a slip here is caught. So do the messages that a player reads.

// After this, the player who is waiting may claim the game.
pub const time_to_move: Duration = 24h * 7

// After this, a word comes back unruled.
pub const time_to_rule: Duration = 72h

// A later question needs this much of its turn, so that its weaver has a day if it goes unruled.
pub const time_to_ask_again: Duration = time_to_rule + 24h
