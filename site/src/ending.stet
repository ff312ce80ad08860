// How a game ended, and the ways to end one early.
import locale
import router
import widgets/dialog
import ../../src/board { Hand }
import ../../src/challenges
import ../../src/games { OpenGame }
import ../../src/moves
import ./challenge_views { ChallengeRow }
import ./letters { spell }

pub view EndingPanel(game: OpenGame) {
  live offers = Server.challenges.waiting()
  live rematch = (@offers else []).first_where(
    offer => offer.relation is not :open and offer.rival_id == game.rival_id
  )

  <div class="card stack ending">
    <h2>{verdict(game)}</h2>
    <p>"{explanation(game)} Every word is uncovered now."</p>
    <Allowed whose="your" hand={game.board.mine}/>
    <Allowed whose="{game.rival}'s" hand={game.board.theirs}/>
    if @rematch is some(offer) {
      <ul class="list"><ChallengeRow challenge={offer}/></ul>
    } else {
      <div>
        <button
          class="primary"
          on.click={
            id = await Server.challenges.send(
              game.rival_id, game.board.theirs.side, game.board.length, game.board.kind,
            )
            router.push("/games/{id}")
          }
        >
          "Swap sides and play again"
        </button>
      </div>
    }
  </div>
}

// The words of one side that were woven by a ruling.
view Allowed(whose: Str, hand: Hand) {
  marked = hand.threads.filter_map(thread => if thread?.is_marked == true { thread } else { none })

  if marked.is_empty() { return }

  spelled = marked.map(thread => spell(thread.stitches, ""))

  <p class="muted allowed">"A host allowed {whose} {spelled.join(", ")}."</p>
}

pub view WaysOut(game: OpenGame) {
  <div class="row">
    if game.may_claim_win {
      <small class="muted">
        "{game.rival} had until {locale.date_time(game.deadline)} to move."
      </small>
      <button class="small" on.click={await Server.moves.claim_win(game.id)}>
        "Claim the win"
      </button>
    } else if game.board.turn == game.board.mine.side {
      <small class="muted">
        "If you haven't moved by {locale.date_time(game.deadline)}, {game.rival} can claim the win."
      </small>
    } else {
      <small class="muted">
        "If {game.rival} hasn't moved by {locale.date_time(game.deadline)}, you can claim the win."
      </small>
    }
    <button
      class="ghost small end"
      on.click={
        detail = "{game.rival} will win, and every word will be uncovered."
        if await dialog.confirm(
          "Give up this game?",
          detail,
          accept: "Yes, give up",
          decline: "Keep playing",
          is_destructive: true,
        ) {
          await Server.moves.give_up(game.id)
        }
      }
    >
      "Give up"
    </button>
  </div>
}

pub fn verdict(game: OpenGame) -> Text {
  winner = game.board.winner else return "It's a draw"
  if winner == game.board.mine.side { "You won!" } else { "{game.rival} won" }
}

fn explanation(game: OpenGame) -> Text {
  loser: Str = if game.board.winner == game.board.mine.side { game.rival } else { "You" }
  match game.board.ending {
    some(:gave_up(_)) => "{loser} gave up."
    some(:abandoned(_)) => "{loser} didn't move for seven days."
    else => "The sock is mended, and there are no moves left."
  }
}
