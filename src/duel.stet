// One game's turns, guesses and ending. It knows the players only by their sides.
import calls
import server/store
import ../share/grid { Lane, Side, lanes }
import ../share/kind { Kind }
import ../share/length { Length }
import ../share/words { Word }
import ./rules
import ./sock { Clue, Points, Sock }

// Both players see every move, so a weave doesn't record its word.
pub type Deed = wove | missed(word: Word) | scored(word: Word, points: Points)

// A miss in a game with clues has a `clue`. It's saved as it was given, since later crossings would
// change it.
pub data Move { side: Side, lane: Lane, deed: Deed, clue: Clue? = none }

pub type Ending = played_out | gave_up(loser: Side) | abandoned(loser: Side)

pub type Outcome = won | drawn | lost

pub type Duel {
  pub readonly length: Length,
  pub readonly sock: Sock = Sock(),
  pub readonly turn: Side = :across,
  pub readonly moves: List<Move> = [],
  pub readonly ending: Ending? = none,
  pub readonly kind: Kind = :plain,
}

pub Duel is store.Row

pub fn Duel.new(length: Length, kind: Kind = :plain) -> Duel { Duel { length, kind } }

pub fn Duel.is_over(self) -> Bool { @ending is not none }

pub fn Duel.guesses_left(self, side: Side) -> Int {
  @length.guesses - @moves.count(move => move.side == side and move.deed is not :wove)
}

// Otherwise a player could guess at five-point words while offering none.
pub fn Duel.must_catch_up(self, side: Side) -> Bool {
  @kind is :clues and @sock.words_woven(side) < @sock.words_woven(side.other())
}

// This is none for a draw, and for a game that isn't over.
pub fn Duel.winner(self) -> Side? {
  match try @ending {
    :gave_up(loser) | :abandoned(loser) => loser.other()
    :played_out if @sock.score(:across) > @sock.score(:down) => :across
    :played_out if @sock.score(:down) > @sock.score(:across) => :down
    :played_out => none
  }
}

// This is none until the game is over.
pub fn Duel.outcome_for(self, side: Side) -> Outcome? {
  if not @is_over() { return none }
  winner = @winner() else return :drawn
  if winner == side { :won } else { :lost }
}

// The word that this lane adds to the word list, which is one that a host has allowed. Every member
// can read the list, so the word has to wait until it's no secret.
pub fn Duel.word_for_list(self, side: Side, lane: Lane) -> Word? {
  thread = try @sock.thread(side, lane)
  is_uncovered = thread.payout is not none or @is_over()
  if thread.is_marked and is_uncovered { thread.word } else { none }
}

// ## Moves
// A duel knows only the common words. `has_joined` says that a word has joined the list since.

pub fn Duel.check_weave(self, side: Side, lane: Lane, word: Word) {
  @check_turn(side)
  if @sock.is_woven(side, lane) { fail calls.invalid("You've already woven a word there.") }
  if lanes.any(other => @sock.thread(side, other)?.word == word) {
    fail calls.invalid("You've already used that word in this sock.")
  }
}

// `is_marked` is for a word that's woven by a host's ruling.
pub fn Duel.weave(
  edit self,
  side: Side,
  lane: Lane,
  word: Word,
  is_marked: Bool = false,
  has_joined: Bool = false,
) {
  @check_weave(side, lane, word)
  if not is_marked and not has_joined and not words.is_common(word) {
    fail calls.invalid("That isn't in the word list, so a host has to allow it.")
  }

  @sock.weave(side, lane, word, is_marked)
  @end_turn(Move { side, lane, deed: :wove })
}

// A refusal is free, so it may rest only on what the guesser can already see.
pub fn Duel.check_guess(self, side: Side, lane: Lane, word: Word, has_joined: Bool = false) {
  @check_turn(side)
  if @guesses_left(side) <= 0 { fail calls.invalid("You have no guesses left.") }
  if @must_catch_up(side) {
    fail calls.invalid("You've woven fewer words than your rival, so catch up before you guess.")
  }

  owner = side.other()
  thread = @sock.thread(owner, lane) else fail calls.invalid("No word has been woven there yet.")
  if thread.payout is not none { fail calls.invalid("You've already guessed that word.") }
  if thread.misses.has(word) { fail calls.invalid("You've already tried that there.") }
  if lanes.any(place => @sock.shows(owner, lane, place) and word[place] != thread.word[place]) {
    fail calls.invalid("That doesn't fit the letters that are showing.")
  }

  // Both players know which words a host has allowed.
  if @kind is :clues and not thread.is_marked and not has_joined and not words.is_common(word) {
    fail calls.invalid("That isn't in the word list, so it can't be guessed in a game with clues.")
  }
}

// `side` guesses the word in one of the rival's lanes.
pub fn Duel.guess(edit self, side: Side, lane: Lane, word: Word, has_joined: Bool = false) {
  claim if succeeds { @moves.size == (old @moves).size + 1 }
  claim if succeeds { rules.keeps_pace(old self, self) }
  claim if succeeds { rules.keeps_to_the_guesses(old self, self) }

  @check_guess(side, lane, word, has_joined)
  clue = if @kind is :clues { some(@sock.clue(side.other(), lane, word)) } else { none }
  move = match @sock.guess(side.other(), lane, word) {
    some(points) => Move { side, lane, deed: :scored(word, points) }
    none => Move { side, lane, deed: :missed(word), clue }
  }

  @end_turn(move)
}

pub fn Duel.give_up(edit self, side: Side) {
  @check_not_over()
  @ending = :gave_up(side)
}

// The player whose turn it is has stayed away too long.
pub fn Duel.abandon(edit self) {
  @check_not_over()
  @ending = :abandoned(@turn)
}

fn Duel.check_not_over(self) {
  if @is_over() { fail calls.invalid("This game is over.") }
}

fn Duel.check_turn(self, side: Side) {
  @check_not_over()
  if side != @turn { fail calls.invalid("It isn't your turn.") }
}

fn Duel.end_turn(edit self, take move: Move) {
  claim if not old @is_over() { rules.goes_on_from(old @turn, self) }

  @moves.push(move)
  if @has_a_move(@turn.other()) {
    @turn = @turn.other()
  } else if not @has_a_move(@turn) {
    @ending = :played_out
  }
}

fn Duel.has_a_move(self, side: Side) -> Bool {
  can_weave = lanes.any(lane => not @sock.is_woven(side, lane))
  has_a_target = lanes.any(lane => @sock.is_unguessed(side.other(), lane))
  can_weave or (has_a_target and @guesses_left(side) > 0)
}
