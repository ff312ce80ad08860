// The dialog in which a member offers a game.
import router
import text_search
import widgets/combobox
import widgets/dialog
import ../../share/length { Length }
import ../../src/challenges

pub view ChallengeDialog(on.close) {
  <dialog.Dialog aria-label="Start a game" on.close={on.close()}>
    <h2>"Start a game"</h2>
    <form
      on.submit={
        id = await Server.challenges.send(form)
        router.push("/games/{id}")
      }
    >
      <RivalPicker/>
      <label>
        "Kind of game"
        <select name="kind" value="clues">
          <option value="clues">"With clues: a miss says how near"</option>
          <option value="plain">"Plain: a miss is just a miss"</option>
        </select>
      </label>
      <label>
        "Your side"
        <select name="side" value="down">
          <option value="down">"Down: go second, and hide one more letter"</option>
          <option value="across">"Across: go first"</option>
        </select>
      </label>
      <label>
        "Length"
        <select name="length" value="crew">
          for choice in Length.all {
            <option value={choice.name}>"{choice.title}: {choice.guesses} guesses each"</option>
          }
        </select>
      </label>
      <footer>
        <button type="button" on.click={on.close()}>"Cancel"</button>
        <button class="primary">"Send the challenge"</button>
      </footer>
    </form>
  </dialog.Dialog>
}

view RivalPicker() {
  var search = ""
  live rivals = Server.challenges.rivals()
  live options = @rivals.map(
    everyone => everyone
      .filter(rival => text_search.contains(rival.name, @search))
      .map(rival => combobox.Option { value: rival.id, label: rival.name })
  )

  <div class="rival">
    <label for="rival">"Rival"</label>
    <combobox.SearchableSelect
      id="rival"
      name="rival_id"
      placeholder="Anyone"
      options={@options}
      on.search={@search = value}
    />
    <small class="muted">
      "Leave this blank to play whoever accepts first, such as a friend who hasn't joined yet."
    </small>
  </div>
}
