// A game's moves, in words.
import ../../share/grid { lane_name }
import ../../src/duel { Move }
import ../../src/games { OpenGame }
import ../../src/sock { Clue }

pub view History(game: OpenGame) {
  if game.board.moves.is_empty() { return }

  <details>
    <summary>"Every move ({game.board.moves.size})"</summary>
    <ol class="history" reversed>
      for i, move in reverse game.board.moves key i { <li>{describe(game, move)}</li> }
    </ol>
  </details>
}

pub fn describe(game: OpenGame, move: Move) -> Text {
  who: Str = if move.side == game.board.mine.side { "You" } else { game.rival }
  target = lane_name(move.side.other(), move.lane)
  match move.deed {
    :wove => "{who} wove {lane_name(move.side, move.lane)}."
    :missed(word) if move.clue is some(clue) =>
      "{who} tried {word} on {target}, and got {tally(clue)}."
    :missed(word) => "{who} tried {word} on {target}, and missed."
    :scored(word, points) => "{who} guessed {word} in {target}, for {points} points!"
  }
}

pub fn tally(clue: Clue) -> Text { "{clue.right} of {clue.counted.size}" }
