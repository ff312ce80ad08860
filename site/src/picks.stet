// Which lanes a player can pick, and which are picked. A lane is picked to play it, by weaving or
// guessing there, or else to study its clues. A player who is behind can have one of each.
import ../../share/grid { lanes }
import ../../src/games { OpenGame }
import ./spots { Spot, woven_spots }

// What a screen remembers of its player's clicks. The game may have moved on since them.
pub type Picks { to_play: Spot?, to_study: StudyPick? = none }

// `moves_seen` is the number of moves that had been made when the word was picked.
data StudyPick { word: Spot, moves_seen: Int }

// What those clicks come to, in the game as it is now.
pub data Selection { playable: List<Spot>, playing: Spot?, studiable: List<Spot>, studying: Spot? }

pub fn Selection.pickable(self) -> List<Spot> { @playable + @studiable }

// A game opens on the word that its player was working on.
pub fn Picks.new(game: OpenGame) -> Picks { Picks { to_play: last_clued(game) } }

pub fn Picks.pick(edit self, game: OpenGame, spot: Spot) {
  if spot.side == game.board.theirs.side {
    @to_study = StudyPick { word: spot, moves_seen: game.board.moves.size }
  }

  // Studying a word mustn't move the lane that's about to be woven.
  playable = playable_spots(game)
  if playable.is_empty() or playable.has(spot) { @to_play = spot }
}

pub fn Picks.selection(self, game: OpenGame) -> Selection {
  playable = playable_spots(game)
  studiable = studiable_spots(game, playable)
  Selection {
    playable,
    playing: @lane_to_play(playable),
    studiable,
    studying: if studiable.is_empty() { none } else { @word_to_study(game) },
  }
}

// ## Playing

// The player's own empty lanes, and then the words that they can guess.
fn playable_spots(game: OpenGame) -> List<Spot> {
  (mine, theirs) = (game.board.mine, game.board.theirs)
  if game.board.ending is not none or game.board.turn != mine.side or game.is_with_host {
    return []
  }

  empty = lanes.filter(lane => mine.threads[lane] is none)
  may_guess = mine.guesses_left > 0 and not mine.must_catch_up
  guessable = lanes.filter(
    lane => may_guess and theirs.threads[lane] is some(thread) and thread.payout is none
  )
  empty.map(lane => Spot { side: mine.side, lane })
    + guessable.map(lane => Spot { side: theirs.side, lane })
}

// A pick lasts from turn to turn, so that a player can keep working on one word.
fn Picks.lane_to_play(self, playable: [Spot]) -> Spot? {
  if @to_play is some(spot) and playable.has(spot) { spot } else { playable.first() }
}

// ## Studying

// While a guess is offered, its form has the clues, so there's nothing to study apart from it.
fn studiable_spots(game: OpenGame, playable: [Spot]) -> List<Spot> {
  theirs = game.board.theirs
  if game.board.kind is :plain or playable.any(spot => spot.side == theirs.side) { return [] }
  woven_spots(theirs)
}

// A pick lasts until the player's next guess, so that a new clue is always shown.
fn Picks.word_to_study(self, game: OpenGame) -> Spot? {
  if @to_study is some(pick) and not has_guessed_since(game, pick.moves_seen) { return pick.word }
  last_clued(game)
}

fn has_guessed_since(game: OpenGame, moves_seen: Int) -> Bool {
  side = game.board.mine.side
  last_guess =
    game.board.moves.find_last_where(move => move.side == side and move.deed is not :wove)
  last_guess is some(position) and position >= moves_seen
}

// The word that the player's newest clue is about.
fn last_clued(game: OpenGame) -> Spot? {
  side = game.board.mine.side
  miss = try game.board.moves.last_where(move => move.side == side and move.clue is not none)
  Spot { side: side.other(), lane: miss.lane }
}
