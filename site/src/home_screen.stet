// The first screen has a member's games and challenges.
import ./layout { Shell }

view HomeScreen() at "/" in Shell {
  <header><h1>"Your mending basket"</h1></header>
}
