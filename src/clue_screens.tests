// What the game's screen shows of a game with clues.
import test_tabs { BrowserTab, css }
import server/scenarios { anonymous, becomes_true }
import ../share/grid { lanes }
import ../share/words { Word }
import ./main { play }
import ./people { the_admin }
import ./players { Player, after_a_ruling, after_the_opening, new_game, weave_everything }

with scenarios

// Each miss on the screen, with its clue, and in lower case wherever a letter isn't boxed.
fn sheet(tab: BrowserTab) -> List<Text> {
  List.filled_by(tab.count(css(".miss")), i => {
    line = "li:nth-child({i + 1}) > .miss"
    letters = lanes.map(place => {
      cell = "{line} > .cell:nth-child({place + 1})"
      letter = tab.texts(css(cell))[0]
      if tab.count(css("{cell}.counted")) == 1 { letter } else { letter.lower_ascii() }
    })

    "{letters.join("")} {tab.texts(css("{line} strong"))[0]}"
  })
}

test "both players read a clue with its guess, and among the moves after the end" with test_tabs {
  play(() => {
    (ann, bo) = after_the_opening()
    ann.guess(0, "BARNS")
    (anns, bos) = (ann.open_game(), bo.open_game())
    expect anns.is_visible("You tried BARNS on column 1, and got 4 of 5.")
    expect bos.is_visible("ann tried BARNS on column 1, and got 4 of 5. Your turn.")

    bo.give_up()
    expect becomes_true(5s, () => bos.is_visible("ann won"))
    bos.click("Every move (3)")
    expect bos.texts(css(".history li"))[0] == "ann tried BARNS on column 1, and got 4 of 5."
  })
}

test "a guess that isn't in the list is refused with the reason" with test_tabs {
  play(() => {
    (ann, _) = after_the_opening()
    tab = ann.open_game()
    tab.click("column 1, ? ? ? ? ?, worth 5")
    tab.type("Your guess", "aaaaa")
    tab.click("Guess")
    expect tab.is_visible(
      "That isn't in the word list, so it can't be guessed in a game with clues."
    )
    expect tab.is_visible("across · 10 guesses left")
  })
}

test "a player who is behind is offered no guess, and is told why" with test_tabs {
  play(() => {
    (ann, bo) = after_the_opening()
    tab = ann.open_game()
    tab.click("column 1, ? ? ? ? ?, worth 5")
    expect tab.count(css(".pace")) == 0
    ann.guess(0, "SANDS")
    bo.weave(1, "HEELS")
    why = "You've woven fewer words than bo, so you can't guess until you've caught up."
    expect becomes_true(5s, () => tab.is_visible(why))
    expect not tab.is_visible("Your guess") and not tab.is_visible("Pick a word to guess")

    tab.type("Your word", "wooly")
    tab.click("Weave")
    bo.guess(0, "SLEEP")
    expect becomes_true(5s, () => tab.is_visible("Guess column 1 for 4 points"))
    expect not tab.is_visible(why)
  })
}

// ## The form for a guess

test "the form shows which places each clue counted when it was given" with test_tabs {
  play(() => {
    (ann, bo) = after_the_opening()
    ann.guess(0, "SANDS")
    bo.weave(1, "HEELS")
    ann.weave(1, "WOOLY")
    bo.guess(0, "SLEEP")
    ann.guess(0, "BARNS")
    bo.guess(0, "STEEP")

    tab = ann.open_game()
    tab.click("column 1, ? A ? ? ?, worth 4")
    expect sheet(tab) == ["SANDS 2 of 5", "BaRNS 3 of 4"]
    expect tab.texts(css(".target .cell")).join("") == "?A???"
    expect tab.texts(css(".slot")).join("").trim() == "A"
    expect tab.name_of(css("li:last-child > .miss"))
      == "BARNS, 3 of 4, counting B in place 1, R in place 3, N in place 4, S in place 5"

    tab.click("column 2, H ? ? ? ?, worth 4")
    expect sheet(tab).is_empty()
  })
}

// Every word is woven, and column 1 shows ?A?N?. Ann misses it with each of these in turn, and Bo
// misses row 1 in between. It's then his turn.
fn after_misses(words: [Word]) -> (Player, Player) {
  (ann, bo) = new_game(:clues)
  weave_everything(ann, bo)
  bos_misses: [Word] = ["SLEEP", "STEEP", "SWEEP", "SWEPT"]
  for i, word in words {
    if i > 0 { bo.guess(0, bos_misses[i - 1]) }
    ann.guess(0, word)
  }

  (ann, bo)
}

test "the form lists a word's misses oldest first, and a repeat costs nothing" with test_tabs {
  play(() => {
    (ann, bo) = after_misses(["FAINT", "PAINS", "BARNS"])
    bo.guess(0, "SWEEP")
    tab = ann.open_game()
    expect sheet(tab) == ["FaInT 0 of 3", "PaInS 1 of 3", "BaRnS 2 of 3"]
    tab.type("Your guess", "barns")
    tab.click("Guess")
    expect tab.is_visible("You've already tried that there.")
    expect tab.is_visible("across · 7 guesses left")
    tab.type("Your guess", "darns")
    tab.click("Guess")
    expect tab.texts(css(".points")) == ["3", "0"]
  })
}

// The top bar and the nav cover the rest of a phone's screen.
fn room_between_bars(tab: BrowserTab) -> (F64, F64) {
  bar = tab.bounding_box(css(".shell > header"))
  (bar.y + bar.height, tab.bounding_box(css(".shell nav")).y)
}

const misses_at_sheep: List<Word> = [
  "STABS", "STACK", "STAFF", "STAGE", "STAGS", "STAID", "STAIN", "STAIR", "STAKE", "STALE", "STALK",
  "STALL", "STAMP", "STAND", "STANK", "STARE", "STARK", "STARS", "START", "STASH", "STATE", "STAVE",
  "STAYS", "STEAD",
]

// Ann has missed CAULK 24 times, and has one guess left. It's her turn.
fn after_24_misses() -> Player {
  (ann, bo) = after_a_ruling(the_admin(), :knee)
  for miss in misses_at_sheep {
    ann.guess(0, miss)
    bo.guess(0, miss)
  }

  ann
}

test "on a phone, the form fits with the last five of 24 clues, lined up with the word"
    with test_tabs {
  set_time_limit(2m)
  play(() => {
    tab = after_24_misses().open_game(:phone)
    tab.click("column 1, ? ? ? ? ?, worth 5, allowed by a host")
    expect tab.count(css(".miss")) == 24 and not tab.overflows_horizontally(css(".turn"))
    (form, fifth_last) = (tab.bounding_box(css(".move")), tab.bounding_boxes(css(".miss"))[19])
    (top, bottom) = room_between_bars(tab)
    expect form.y + form.height - fifth_last.y <= bottom - top

    columns = tab.bounding_boxes(css(".slot")).map(box => box.x)
    for line in [".target", "li:last-child > .miss"] {
      expect tab.bounding_boxes(css("{line} .cell")).map(box => box.x) == columns
    }
  })
}

// ## Studying

test "on a phone, the newest clue is in sight as soon as it's given" with test_tabs {
  set_time_limit(2m)
  play(() => {
    tab = after_24_misses().open_game(:phone)
    tab.type("Your guess", "chalk")
    tab.click("Guess")
    expect tab.is_visible("Waiting for bo") and tab.texts(css(".miss strong"))[24] == "3 of 5"
    (newest, (top, bottom)) = (tab.bounding_boxes(css(".miss"))[24], room_between_bars(tab))
    expect top <= newest.y and newest.y + newest.height <= bottom
  })
}

test "a player studies any word while they wait, and goes on to guess it" with test_tabs {
  play(() => {
    (ann, bo) = after_misses(["FAINT", "PAINS", "BARNS"])
    tab = ann.open_game()
    expect tab.is_visible("Waiting for bo") and not tab.is_visible("Your guess")
    expect sheet(tab) == ["FaInT 0 of 3", "PaInS 1 of 3", "BaRnS 2 of 3"]
    tab.click("column 3, ? P ? O ?, worth 3")
    expect tab.is_visible("You have no clues for this word.") and sheet(tab).is_empty()

    bo.guess(0, "SWEEP")
    expect becomes_true(5s, () => tab.is_visible("Guess column 3 for 3 points"))
    tab.type("Your guess", "spoon")
    tab.click("Guess")
    expect sheet(tab) == ["SpOoN 2 of 3"]
    tab.click(css("[data-spot=down-0]"))
    expect sheet(tab).size == 3

    bo.give_up()
    expect becomes_true(5s, () => tab.is_visible("You won!"))
    tab.click("column 3, S P O O L, worth 3")
    expect sheet(tab) == ["SpOoN 2 of 3"]
  })
}

test "a new clue is shown, though the player last looked at a word that they'd found"
    with test_tabs {
  play(() => {
    (ann, bo) = after_misses(["BARNS", "DARNS"])
    bo.guess(0, "STEEP")
    ann.guess(1, "HEELS")
    tab = ann.open_game()
    tab.click("column 1, D A R N S, guessed for 3")
    expect sheet(tab) == ["BaRnS 2 of 3"]
    bo.guess(0, "SWEEP")
    expect becomes_true(5s, () => tab.is_visible("Guess column 3 for 3 points"))
    tab.type("Your guess", "spoon")
    tab.click("Guess")
    expect sheet(tab) == ["SpOoN 2 of 3"]
  })
}

test "a player who is behind can study, and keeps the lane and the word that they're weaving"
    with test_tabs {
  play(() => {
    (ann, bo) = after_the_opening()
    ann.guess(0, "SANDS")
    bo.weave(1, "HEELS")
    tab = ann.open_game()
    expect sheet(tab) == ["SANDS 2 of 5"]
    tab.click("row 4, empty")
    tab.type("Your word", "knits")
    tab.click("column 2, H ? ? ? ?, worth 4")
    expect tab.is_visible("Clues for column 2") and not tab.is_visible("Your guess")
    tab.click("Weave")
    expect tab.is_visible("You wove row 4.")
  })
}

test "a plain game has nothing to study" with test_tabs {
  play(() => {
    (ann, bo) = new_game(:plain)
    ann.weave(0, "SHEEP")
    bo.guess(0, "SLEEP")
    tab = bo.open_game()
    expect tab.is_disabled("row 1, ? ? ? ? ?, worth 5") and tab.count(css(".clue-sheet")) == 0
  })
}

test "How to play has an example, with the clues that a real game gives" with test_tabs {
  play(() => {
    (ann, _) = after_misses(["FAINT", "PAINS", "BARNS"])
    (real, rules) = (ann.open_game(), each(ann.client, anonymous()).open_tab("/how-to-play"))
    expect sheet(rules) == sheet(real) and rules.texts(css(".target")) == real.texts(css(".target"))
    expect rules.is_visible("No fishing") and rules.is_visible("Keep pace")
  })
}
