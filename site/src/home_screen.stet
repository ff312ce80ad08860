// The first screen has a member's games and challenges.
import ../../src/challenges
import ./challenge_form { ChallengeDialog }
import ./challenge_views { ChallengeRow }
import ./layout { Shell }

view HomeScreen() at "/" in Shell {
  live offers = await Server.challenges.waiting()
  var is_challenging = false

  <header>
    <h1>"Your mending basket"</h1>
    <button class="primary" on.click={@is_challenging = true}>"New game"</button>
  </header>
  if @is_challenging { <ChallengeDialog on.close={@is_challenging = false}/> }

  if not @offers.is_empty() {
    <section>
      <h2>"Challenges"</h2>
      <ul class="list challenges">
        for offer in @offers { <ChallengeRow challenge={offer}/> }
      </ul>
    </section>
  }
}
