// The page. Each screen is a view with an address, and is served only if its file is imported here.
import calls { CallError }
import site
import widgets/dialog
import ../../src/rulings
import ./layout { Layout }
import ./account_screen
import ./game_screen
import ./home_screen
import ./how_to_play { Welcome }
import ./people_screen
import ./reset_screens
import ./rulings_screen
import ./standings_screen

// An allowed word is woven and joins the list for good, so no screen allows one without asking.
claim before Server.rulings.allow() { dialog.confirm returned true }

const config = site.Config {}

// This takes a screen's place if there's no such address, or if a query that the screen awaits is
// refused.
view ErrorPage(error: CallError) at else in Layout {
  <main class="flow">
    // If a session has just ended, the layout is already offering a sign-in.
    if error.kind is :signed_out and not Server.session_ended {
      <Welcome/>
    } else {
      <h1>{error.message}</h1>
      <a href="/">"Go to your games"</a>
    }
  </main>
}
