// One game: the sock, the scores, both sides' words, and whatever the player can do next.
import ../../src/board { Hand }
import ../../src/games { OpenGame }
import ./layout { Shell }
import ./sock_picture { SockPicture, crossings, woven_spots }
import ./word_rack { Legend, WordRack }

view GameScreen(id: Text) at "/games/{id}" in Shell {
  live stage = await Server.games.one(id)

  if @stage is :begun(game) { <Game game={game}/> }
}

view Game(game: OpenGame) {
  live mine = game.board.mine
  live theirs = game.board.theirs
  live to_move = if game.board.ending is none { some(game.board.turn) } else { none }

  <title>"{if @to_move == @mine.side { "Your turn with" } else { "Darning with" }} {game.rival}"</title>
  <h1 class="sr-only">"Your game with {game.rival}"</h1>
  <div class="game">
    <div class="scores">
      <Score name="You" hand={@mine} is_to_move={@to_move == @mine.side}/>
      <Score name={game.rival} hand={@theirs} is_to_move={@to_move == @theirs.side}/>
    </div>
    <div class="picture">
      <SockPicture woven={woven_spots(@mine) + woven_spots(@theirs)} showing={crossings(@mine) + crossings(@theirs)}/>
    </div>
    <div class="stack play">
      <div class="racks">
        <WordRack title="Your words" hand={@mine}/>
        <WordRack title="{game.rival}'s words" hand={@theirs}/>
      </div>
      <Legend/>
    </div>
  </div>
}

view Score(name: Str, hand: Hand, is_to_move: Bool) {
  <div class="score {hand.side.name}" class.to-move={is_to_move}>
    <span class="points">{hand.score}</span>
    <div>
      <strong>{name}</strong>
      <small>"{hand.side.name} · {hand.guesses_left.with_noun("guess", "guesses")} left"</small>
    </div>
  </div>
}
