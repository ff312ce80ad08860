// One game: the sock, the scores, both sides' words, and whatever the player can do next.
import ../../src/board { Hand }
import ../../src/games { OpenGame }
import ../../src/word_list
import ./challenge_views { ChallengePage }
import ./clue_sheet { StudySheet }
import ./ending { EndingPanel, WaysOut, verdict }
import ./history { History }
import ./layout { Shell }
import ./picks { Picks }
import ./sock_picture { SockPicture, crossings }
import ./spots { woven_spots }
import ./turn_panel { TurnPanel }
import ./word_rack { Legend, WordRack }

view GameScreen(id: Text) at "/games/{id}" in Shell {
  live stage = await Server.games.one(id)
  live joined = await Server.word_list.joined()

  match @stage {
    :offered(challenge) => <ChallengePage challenge={challenge}/>
    :begun(game) => <Game game={game} joined={@joined}/>
  }
}

// `joined` are the words that have joined the word list.
view Game(game: OpenGame, joined: [Text]) {
  live mine = game.board.mine
  live theirs = game.board.theirs
  live to_move = if game.board.ending is none { some(game.board.turn) } else { none }
  var picks = Picks(game)
  live selection = @picks.selection(game)

  <title>
    "{if @to_move == @mine.side { "Your turn with" } else { "Darning with" }} {game.rival}"
  </title>
  <h1 class="sr-only">"Your game with {game.rival}"</h1>
  <div class="game">
    <div class="scores">
      <p class="summary">
        <strong class="whose-turn">{whose_turn(game)}</strong>
        <span class="badge kind">{game.board.kind.title}</span>
      </p>
      <Score name="You" hand={@mine} is_to_move={@to_move == @mine.side}/>
      <Score name={game.rival} hand={@theirs} is_to_move={@to_move == @theirs.side}/>
    </div>
    <div class="picture">
      <SockPicture
        woven={woven_spots(@mine) + woven_spots(@theirs)}
        showing={crossings(@mine) + crossings(@theirs)}
        choices={@selection.pickable()}
        chosen={@selection.playing else @selection.studying}
        on.choose={@picks.pick(game, value)}
      />
    </div>
    <div class="stack play">
      <div class="racks">
        <WordRack
          title="Your words"
          prompt="Pick a lane to weave"
          hand={@mine}
          choices={@selection.playable}
          chosen={@selection.playing}
          on.choose={@picks.pick(game, value)}
        />
        <WordRack
          title="{game.rival}'s words"
          prompt={
            if @selection.studiable.is_empty() {
              "Pick a word to guess"
            } else {
              "Pick a word to study"
            }
          }
          hand={@theirs}
          choices={@selection.pickable()}
          chosen={@selection.studying else @selection.playing}
          on.choose={@picks.pick(game, value)}
        />
      </div>
      <Legend hands={[@mine, @theirs]}/>
      if game.board.ending is none {
        <TurnPanel game={game} joined={joined} selection={@selection}/>
        <WaysOut game={game}/>
      } else {
        <EndingPanel game={game}/>
        if @selection.studying is some(word) {
          <div class="card"><StudySheet game={game} lane={word.lane}/></div>
        }
      }
      <History game={game}/>
    </div>
  </div>
}

fn whose_turn(game: OpenGame) -> Text {
  if game.board.ending is not none { return verdict(game) }
  turn = if game.board.turn == game.board.mine.side { "Your turn" } else { "{game.rival}'s turn" }
  if game.is_with_host { "{turn}, but a word is with the host" } else { turn }
}

view Score(name: Str, hand: Hand, is_to_move: Bool) {
  <div class="score {hand.side.name}" class.to-move={is_to_move}>
    <span class="points">{hand.score}</span>
    <div>
      <strong>{name}</strong>
      <small>
        <span class="wide-only">"{hand.side.name} · "</span>
        "{hand.guesses_left.with_noun("guess", "guesses")} left"
      </small>
    </div>
  </div>
}
