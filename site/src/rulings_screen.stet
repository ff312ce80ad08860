// A host's queue of questions.
import widgets/dialog
import widgets/relative_time { RelativeTime }
import ../../src/rulings { QueuedQuestion }
import ./layout { Shell }

view RulingsScreen() at "/rulings" in Shell {
  live questions = await Server.rulings.waiting()

  <title>"Doubtful words"</title>
  <header>
    <hgroup>
      <h1>"Doubtful words"</h1>
      <p>
        "Allow a real word that's spelled right, and keep it to yourself. You only see the words that players choose to ask you about, and each goes back to them after 72 hours."
      </p>
      <p>
        "A word that you allow joins the word list for good, for everyone, once it's been guessed or its game is over."
      </p>
    </hgroup>
  </header>
  if @questions.is_empty() {
    <p class="empty">"No words are waiting for you."</p>
  }
  <ul class="list" tabindex="-1">
    for question in @questions key (question.game_id, question.word) {
      <QuestionRow question={question}/>
    }
  </ul>
}

view QuestionRow(question: QueuedQuestion) {
  live word = question.word
  var is_refusing = false

  <li>
    <div>
      <strong class="doubtful-word">{@word}</strong>
      <small>"{question.asker} asked " <RelativeTime at={question.asked} is_past={true}/></small>
    </div>
    if @is_refusing {
      <form class="row" on.submit={await Server.rulings.refuse(question.game_id, @word, form)}>
        <div>
          <input
            name="reason"
            aria-label="Reason"
            placeholder="Reason (optional)"
            autofocus
            data-never-store=""
          />
        </div>
        <button class="danger">"Refuse it"</button>
        <button type="button" class="ghost" on.click={@is_refusing = false}>"Cancel"</button>
      </form>
    } else {
      <button aria-label="Refuse {@word}" on.click={@is_refusing = true}>"Refuse"</button>
      <button class="primary" aria-label="Allow {@word}" on.click={await allow(question)}>
        "Allow"
      </button>
    }
  </li>
}

// This has its own copy of the question, since the row may show another by the time of the answer.
fn allow(take question: QueuedQuestion) {
  if await dialog.confirm(
    "Allow {question.word}?",
    "It will be woven now, and will join the word list for good once it's been guessed or its game is over.",
    accept: "Yes, allow it",
    is_destructive: true,
  ) {
    await Server.rulings.allow(question.game_id, question.word, question.asked)
  }
}
