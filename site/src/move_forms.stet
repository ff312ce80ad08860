// The forms in which a player weaves a word, and guesses one.
import ../../share/grid { Lane, lane_name, lanes, lies_on_top }
import ../../share/words
import ../../src/board { Stitch, VisibleThread }
import ../../src/games { OpenGame }
import ../../src/moves
import ../../src/rulings
import ./clue_sheet { ClueSheet, may_be_unlisted }
import ./host_choice { HostChoice }

pub view WeaveForm(
  game: OpenGame,
  joined: [Text],
  lane: Lane,
  edit typed: Text,
  edit host_choice: HostChoice,
) {
  live side = game.board.mine.side
  live pattern =
    lanes.map(place => Stitch { letter: none, is_showing: lies_on_top(@side, lane, place) })

  <form
    class="move {@side.name}"
    on.submit={
      if is_unlisted(@typed, joined) {
        // allow(unchecked-edit): the form's only named field is the host, and replaces nothing.
        await Server.rulings.ask(game.id, game.board.moves.size, lane, @typed, form)
      } else {
        await Server.moves.weave(game.id, game.board.moves.size, lane, @typed)
      }
    }
  >
    <h2>"Weave a word into {lane_name(@side, lane)}"</h2>
    <div class="row">
      <WordField label="Your word" typed={edit @typed} pattern={@pattern}/>
      if not is_unlisted(@typed, joined) { <button class="primary">"Weave"</button> }
    </div>
    <p class="hint" role="status">
      if is_unlisted(@typed, joined) {
        "That isn't in the word list, so a host has to allow it."
      } else {
        "Solid squares lie on top, and show once {game.rival} crosses them."
      }
    </p>
    if is_unlisted(@typed, joined) {
      <HostPicker game_id={game.id} host_choice={edit @host_choice}/>
      <div><button class="primary">"Ask the host"</button></div>
    }
  </form>
}

view HostPicker(game_id: Text, edit host_choice: HostChoice) {
  live offered = Server.rulings.hosts(game_id)
  live choice = @offered.map(hosts => @host_choice.among(hosts))

  task remember {
    restart on @offered

    if @choice is some(choice) { @host_choice = choice }
  }

  (some(hosts), some(current)) = (@offered, @choice) else return

  if current is :lost(host) {
    <p class="alert warning" role="alert">"{host.name} can't be asked any more."</p>
  }
  if current is :only(host) {
    <input type="hidden" name="host_id" value={host.id}/>
    <p class="hint">"It will go to {host.name}, and nobody else will see it."</p>
  } else if hosts.is_empty() {
    <input type="hidden" name="host_id" value=""/>
    <p class="hint">"There's no host outside this game to ask, so choose a word from the list."</p>
  } else {
    <div>
      <label>
        "Host to ask"
        <select
          name="host_id"
          required
          value={current.host_id() else ""}
          on.change={
            picked = hosts.first_where(host => host.id == value)
            @host_choice = if picked is some(host) { :chosen(host) } else { :unmade }
          }
          data-never-store=""
        >
          <option value="">"Choose a host"</option>
          for host in hosts { <option value={host.id}>{host.name}</option> }
        </select>
      </label>
    </div>
  }
}

pub view GuessForm(
  game: OpenGame,
  joined: [Text],
  lane: Lane,
  thread: VisibleThread,
  edit typed: Text,
) {
  live side = game.board.theirs.side

  // When one of these joins the list, a new form drops the refusal that said it wasn't there.
  var sent_unlisted: List<Text> = []

  <form
    class="move {@side.name}"
    key={@sent_unlisted.count(word => not is_unlisted(word, joined))}
    on.submit={
      if is_unlisted(@typed, joined) { @sent_unlisted.push(@typed) }
      await Server.moves.guess(game.id, game.board.moves.size, lane, @typed)
    }
  >
    // These come first, so that the newest stay beside the rest of the form however many there are.
    if game.board.kind is :clues and not thread.misses.is_empty() {
      <ClueSheet game={game} lane={lane}/>
    }
    <h2>"Guess {lane_name(@side, lane)} for {thread.worth} points"</h2>
    <div class="row">
      <WordField label="Your guess" typed={edit @typed} pattern={thread.stitches}/>
      <button class="primary">"Guess"</button>
    </div>
    <p class="hint" role="status">
      if thread.is_marked {
        {may_be_unlisted}
      } else if is_unlisted(@typed, joined) {
        "Check your spelling. That isn't in the word list, and this word is."
      } else {
        "Type the whole word, with the letters that show."
      }
    </p>
    if game.board.kind is :plain and not thread.misses.is_empty() {
      <p class="hint">"Already tried: {thread.misses.join(", ")}"</p>
    }
  </form>
}

fn is_unlisted(typed: Str, joined: [Text]) -> Bool {
  words.parse(typed) is some(word) and not words.is_common(word) and not joined.has(word)
}

// An ordinary field lies unseen over the five tiles, so that keyboards and screen readers work as
// usual. It's never stored, since two rivals may share a device.
view WordField(label: Str, edit typed: Text, pattern: [Stitch]) {
  live letters = @typed.upper_ascii().chars.list()

  // On a phone, taking the focus would scroll the sock out of sight.
  var is_beside_sock = Window.matches_media("(min-width: 56rem)")

  <div>
    <label class="word-field">
      <input
        aria-label={label}
        value={edit @typed}
        maxlength="5"
        autofocus={@is_beside_sock}
        autocomplete="off"
        autocapitalize="characters"
        spellcheck="false"
        data-never-store=""
      />
      for place, stitch in pattern key place {
        <span
          class="slot"
          class.on-top={stitch.is_showing}
          class.blank={place >= @letters.size}
          class.next={place == min(@letters.size, 4)}
          aria-hidden="true"
        >
          "{@letters.get(place) else (stitch.letter else ' ')}"
        </span>
      }
    </label>
  </div>
}
