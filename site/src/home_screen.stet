// The first screen has a member's games and challenges.
import ../../src/challenges
import ../../src/games
import ./challenge_form { ChallengeDialog }
import ./challenge_views { ChallengeRow }
import ./game_list { GameList }
import ./layout { Shell }

view HomeScreen() at "/" in Shell {
  live offers = await Server.challenges.waiting()
  live basket = await Server.games.mine()
  var is_challenging = false

  <header>
    <h1>"Your mending basket"</h1>
    <button class="primary" on.click={@is_challenging = true}>"New game"</button>
  </header>
  if @is_challenging { <ChallengeDialog on.close={@is_challenging = false}/> }

  <GameList title="Your turn" listed={@basket.under_way.filter(game => game.status is :my_turn)}/>
  if not @offers.is_empty() {
    <section>
      <h2>"Challenges"</h2>
      <ul class="list challenges">
        for offer in @offers { <ChallengeRow challenge={offer}/> }
      </ul>
    </section>
  }
  <GameList title="Waiting" listed={@basket.under_way.filter(game => game.status is not :my_turn)}/>
  if @basket.under_way.is_empty() and @offers.is_empty() {
    <p class="empty">"There's nothing to mend. Start a new game with a friend."</p>
  }
  <GameList title="Recently finished" listed={@basket.finished}/>
}
