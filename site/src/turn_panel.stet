// What's happening in a game that's under way, and what the player can do about it.
import locale
import ../../share/grid { lanes }
import ../../src/games { OpenGame }
import ../../src/rulings
import ./clue_sheet { StudySheet }
import ./history { describe }
import ./host_choice { HostChoice }
import ./move_forms { GuessForm, WeaveForm }
import ./picks { Selection }
import ./spots { Spot }

pub view TurnPanel(game: OpenGame, joined: [Text], selection: Selection) {
  <div class="card stack turn">
    <p class="news" role="status">{news(game)}</p>
    if game.question is some(question) {
      match question.fate {
        :refused(reason) => <p class="alert warning">
          "The host refused {question.word}. {reason}"
        </p>
        :unruled => <p class="alert warning">"The host didn't rule on {question.word} in time."</p>
        :waiting | :taken_back => {}
      }
    }
    if game.board.mine.must_catch_up and game.board.mine.guesses_left > 0 {
      <p class="pace">
        "You've woven fewer words than {game.rival}, so you can't guess until you've caught up."
      </p>
    }
    if selection.playing is some(spot) {
      <MoveForm game={game} joined={joined} spot={spot} key={game.board.moves.size}/>
    } else if game.question is some(question) {
      <h2>"{question.word} is with {question.host else "the hosts"}"</h2>
      <p class="muted">
        "It will be woven as soon as {question.host else "a host"} allows it. {game.rival} can't see it."
      </p>
      <p class="muted">
        "If there's no ruling by {locale.date_time(question.comes_back)}, it comes back to you, and it's still your turn."
      </p>
      <div>
        <button on.click={await Server.rulings.take_back(game.id, question.word)}>
          "Take it back"
        </button>
      </div>
    } else if game.is_with_host {
      <h2>"{game.rival} has asked the host about a word"</h2>
    } else {
      <h2>"Waiting for {game.rival}"</h2>
    }
    if selection.studying is some(word) { <StudySheet game={game} lane={word.lane}/> }
  </div>
}

// Each lane gets a new form, so that its field takes the focus. What's typed or chosen outlasts
// those.
view MoveForm(game: OpenGame, joined: [Text], spot: Spot) {
  var word = ""
  var host_choice = HostChoice.none_offered
  var guesses: List<Text> = lanes.map(_ => "")

  if spot.side == game.board.mine.side {
    <WeaveForm
      game={game}
      joined={joined}
      lane={spot.lane}
      typed={edit @word}
      host_choice={edit @host_choice}
      key={spot.lane}
    />
  } else if game.board.theirs.threads[spot.lane] is some(thread) {
    // allow(old-index): each lane keeps its place in the list.
    <GuessForm
      game={game}
      joined={joined}
      lane={spot.lane}
      thread={thread}
      typed={edit @guesses[spot.lane]}
      key={spot.lane}
    />
  }
}

fn news(game: OpenGame) -> Text {
  last = game.board.moves.last() else return "A fresh hole to mend. Across goes first."
  said = describe(game, last)
  if game.board.turn != game.board.mine.side or game.is_with_host { return said }
  if last.side == game.board.turn {
    "{said} {game.rival} has no move, so go again."
  } else {
    "{said} Your turn."
  }
}
