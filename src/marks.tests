// What the game's screen shows of a word that was woven by a host's ruling.
import test_tabs { BrowserTab, css }
import server/scenarios { becomes_true, wait }
import ../share/grid { Side, lane_name }
import ../share/kind { Kind }
import ../share/words { Word }
import ./main { play }
import ./people { invited, the_admin }
import ./players { Player, game_between, new_game, play_earlier_game }

with scenarios

const meaning = "Allowed by a host"
const warning = "A host allowed this word, so it may not be in the word list."

// Hal has allowed Ann's CAULK for row 1, and it's Bo's turn.
fn after_caulk(kind: Kind) -> (Player, Player) {
  (ann, bo) = new_game(kind)
  ann.weave_by_ruling(0, "CAULK", invited("hal", :host))
  (ann, bo)
}

// The lanes that have a mark, as a screen reader reads them.
fn marked(tab: BrowserTab) -> List<Text> {
  var found = List<Text>()
  for side in ["across", "down"] {
    for number in 1..=5 {
      lane = ".rack.{side} .lane:nth-of-type({number})"
      if tab.is_visible(css("{lane} .mark")) { found.push(tab.name_of(css(lane))) }
    }
  }

  found
}

test "both players see a host's mark, and whoever studies the word is warned" with test_tabs {
  kind: Kind = each(:clues, :plain)
  play(() => {
    (ann, bo) = after_caulk(kind)
    (anns, bos) = (ann.open_game(), bo.open_game())
    expect marked(anns) == ["row 1, C A U L K, worth 5, allowed by a host"]
    expect marked(bos) == ["row 1, ? ? ? ? ?, worth 5, allowed by a host"]
    expect anns.is_visible(meaning) and bos.is_visible(meaning)

    bos.click("row 1, ? ? ? ? ?, worth 5, allowed by a host")
    expect bos.is_visible(warning)
    expect not bos.has_text(css("main"), "hal")
    expect ["CAULK", "\"C\"", "\"A\"", "\"U\"", "\"L\"", "\"K\""].all(
      secret => not bos.received_text().contains(secret)
    )

    bo.weave(0, "DARNS")
    expect becomes_true(
      5s,
      () => bos.is_visible("Waiting for ann") and anns.is_visible("Your turn"),
    )
    expect marked(anns) == ["row 1, C A U L K, worth 4, allowed by a host"]
    expect marked(bos) == ["row 1, C ? ? ? ?, worth 4, allowed by a host"]
  })
}

test "on a phone, the mark fits between its word and the lane's end" with test_tabs {
  play(() => {
    (_, bo) = after_caulk(each(:clues, :plain))
    tab = bo.open_game(:phone)
    row = ".rack.across .lane:nth-of-type(1)"
    (lane, mark) = (tab.bounding_box(css(row)), tab.bounding_box(css("{row} .mark")))
    expect mark.width >= 12.0 and mark.x + mark.width <= lane.x + lane.width
    expect lane.y <= mark.y and mark.y + mark.height <= lane.y + lane.height
    expect not tab.bounding_boxes(css("{row} .tile, {row} .worth")).any(box => box.overlaps(mark))
    expect not tab.overflows_horizontally(css("html"))
  })
}

test "a finished game names the words that were woven by a ruling, and no others" with test_tabs {
  play(() => {
    hal = invited("hal", :host)
    (ann, bo) = play_earlier_game(hal)
    expect ann.open_game().texts(css(".allowed")) == ["A host allowed bo's CAULK."]
    expect bo.open_game().texts(css(".allowed")) == ["A host allowed your CAULK."]

    (cy, _) = game_between(invited("cy"), invited("di"), :clues)
    cy.weave(0, "CAULK")
    cy.give_up()
    expect cy.open_game().count(css(".allowed")) == 0
  })
}

// ## At every point of a game

// Checks a screen against the names of the lanes that were woven by a ruling, and of those whose
// words are still hidden.
fn check_marks(tab: BrowserTab, ruled: [Text], hidden: [Text]) {
  expect marked(tab).map(label => Text(label.cut(',').0)).sorted() == ruled.sorted()
  expect tab.is_visible(meaning) == not ruled.is_empty()
  for side in Side.all {
    for lane in 0..2 {
      (name, button) =
        (lane_name(side, lane), css(".rack.{side.name} .lane:nth-of-type({lane + 1})"))
      expect tab.name_of(button).ends_with("allowed by a host") == ruled.has(name)
      if tab.is_enabled(button) and not tab.name_of(button).ends_with("empty") {
        tab.click(button)
        expect tab.count(css("p", text: warning)) == (if hidden.has(name) { 1 } else { 0 })
      }
    }
  }
}

test "after every move, just the words that a host allowed have a mark, on both screens"
    with test_tabs {
  set_time_limit(2m)
  kind: Kind = each(:clues, :plain)
  words: List<Word> = [each("CAULK", "SHEEP"), each("STEEK", "DARNS"), "WOOLY", "QZXJK"]
  play(() => {
    ((ann, bo), host) = (new_game(kind), the_admin())
    (anns, bos) = (ann.open_game(), bo.open_game())
    var ruled = List<Text>()
    for turn, word in words {
      (player, side, lane) = if turn % 2 == 0 {
        (ann, Side.across, turn / 2)
      } else {
        (bo, Side.down, turn / 2)
      }

      if word is "CAULK" | "STEEK" | "QZXJK" {
        player.weave_by_ruling(lane, word, host)
        ruled.push(lane_name(side, lane))
      } else {
        player.weave(lane, word)
      }

      wait(5s)
      for tab in [anns, bos] { check_marks(tab, ruled, ruled) }
    }

    ann.guess(1, "QZXJK")
    wait(5s)
    for tab in [anns, bos] {
      check_marks(tab, ruled, ruled.filter(name => name != "column 2"))
    }

    bo.give_up()
    wait(5s)
    for tab in [anns, bos] { check_marks(tab, ruled, []) }
    expect anns.is_visible("A host allowed this word, and it has joined the word list.")
      == (kind is :clues)
  })
}
