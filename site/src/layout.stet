// What the screens share.
import avatar { Avatar }
import icons { Icon }
import router
import widgets/dialog
import widgets/toasts
import ../../src/account
import ../../src/rulings
import ./sign_in { SignInAgain }

// Goes around every screen.
pub view Layout(children: view()) {
  <title>"Darning with Words"</title>
  if Server.session_ended { <SignInAgain/> }

  // An invisible screen keeps its typing and its scroll position.
  <div class.signed-out={Server.session_ended}>children()</div>
  <dialog.ConfirmDialog/>
  <toasts.ToastList/>

  // The last title wins, and the screen's may be private.
  if Server.session_ended { <title>"Sign in again"</title> }
}

// Goes around a short screen that needs no account.
pub view PlainLayout(children: view()) in Layout {
  <main class="flow narrow">children()</main>
}

// Goes around the screens that need an account.
pub view Shell(children: view()) in Layout {
  live name = await Server.account.my_name()
  live is_host = await Server.account.is_host()

  task live { await Server.follow_changes() }

  <div class="shell">
    <header>
      <a class="brand" href="/"><Icon name={icons.spool}/>"Darning with Words"</a>
      <nav>
        <a href="/" aria-current={if is_in("games") { "page" }}>
          <Icon name={icons.grid_3x3}/>"Games"
        </a>
        <a href="/standings" aria-current={if is_in("standings") { "page" }}>
          <Icon name={icons.trophy}/>"Standings"
        </a>
        <a href="/how-to-play" aria-current={if is_in("how-to-play") { "page" }}>
          <Icon name={icons.book_open}/>"How to play"
        </a>
        if @is_host { <HostLinks/> }
      </nav>
      <div class="row">
        <a href="/account" aria-label="Your account" title="Your account"><Avatar name={@name}/></a>
        <button class="ghost small" on.click={Server.sign_out("/")}>"Sign out"</button>
      </div>
    </header>
    <main class="flow">children()</main>
  </div>
}

view HostLinks() {
  live questions = Server.rulings.waiting()
  live waiting = @questions?.size else 0

  <a href="/rulings" aria-current={if is_in("rulings") { "page" }}>
    <Icon name={icons.gavel}/>"Rulings"
    if @waiting > 0 { <span class="badge warning">{@waiting}</span> }
  </a>
  <a href="/people" aria-current={if is_in("people") { "page" }}>
    <Icon name={icons.users}/>"People"
  </a>
}

fn is_in(section: Str) -> Bool { (router.segments().first() else "games") == section }

// An input and its label. If what's typed is refused, Stet puts the reason after the label, inside
// the div.
pub view Field(label: Str, ...input) {<div><label>{label} <input .../></label></div>}
