// A challenge that's waiting, as a row in a list and as a screen of its own.
import avatar { Avatar }
import browser
import router
import widgets/relative_time { RelativeTime }
import widgets/toasts
import ../../src/challenges { ListedChallenge }
import ./sock_picture { SockPicture }

pub view ChallengeRow(challenge: ListedChallenge) {
  <li>
    <Avatar name={challenge.rival else "?"}/>
    <div>
      <a href="/games/{challenge.id}">{headline(challenge)}</a>
      <small>"{terms(challenge)} · " <RelativeTime at={challenge.sent} is_past={true}/></small>
    </div>
    <Answers challenge={challenge}/>
  </li>
}

pub view ChallengePage(challenge: ListedChallenge) {
  <title>{headline(challenge)}</title>
  <div class="hero">
    <SockPicture woven={[]} showing={[]}/>
    <div class="stack">
      <h1>{headline(challenge)}</h1>
      <p>{terms(challenge)}</p>
      if challenge.relation is :sent {
        <p class="muted">
          "The game starts here as soon as it's accepted. You can send your friend the link to this page."
        </p>
      }
      <div class="row">
        if challenge.relation is :sent {
          <button class="primary" on.click={await copy_link()}>"Copy the link"</button>
        }
        <Answers challenge={challenge}/>
      </div>
    </div>
  </div>
}

view Answers(challenge: ListedChallenge) {
  if challenge.relation is not :sent {
    <button
      class="primary"
      on.click={
        await Server.challenges.accept(challenge.id, challenge.kind)
        router.push("/games/{challenge.id}")
      }
    >
      "Accept"
    </button>
  }
  if challenge.relation is not :open {
    <button
      on.click={
        await Server.challenges.call_off(challenge.id)
        router.replace("/")
      }
    >
      if challenge.relation is :sent { "Call it off" } else { "Decline" }
    </button>
  }
}

fn copy_link() {
  if await Clipboard.write("{browser.window.origin}{router.url}") {
    toasts.show("The link has been copied.", kind: :success)
  } else {
    toasts.show("Your browser won't allow that, so copy it from the address bar.", kind: :warning)
  }
}

fn headline(challenge: ListedChallenge) -> Text {
  rival = challenge.rival else "anyone"
  match challenge.relation {
    :sent => "Waiting for {rival} to accept"
    :received => "{rival} has challenged you"
    :open => "{rival} will play anyone"
  }
}

fn terms(challenge: ListedChallenge) -> Text {
  "{challenge.kind.title} · You weave {challenge.my_side.name} · {challenge.length.guesses} guesses each"
}
