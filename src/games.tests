// The game's screen, read back and compared with answers that were worked out by hand.
import test_tabs { BrowserTab, css }
import server/scenarios { becomes_true }
import ../share/grid { lanes }
import ./main { play }
import ./players { new_game, weave_everything }

with scenarios

// The letters that are drawn on the sock, row by row.
fn drawn(tab: BrowserTab) -> List<Text> {
  lanes.map(row => {
    lanes
      .map(column => Text(tab.texts(css("[data-square='{row}-{column}']")).first() else "."))
      .join("")
  })
}

test "both players see the same sock, with a letter only where two threads cross" with test_tabs {
  play(() => {
    (ann, bo) = new_game()
    (anns, bos) = (ann.open_game(), bo.open_game())
    expect drawn(anns) == [".....", ".....", ".....", ".....", "....."]

    ann.weave(0, "SHEEP")
    bo.weave(2, "DARNS")
    ann.weave(3, "PATCH")
    for tab in [anns, bos] {
      expect becomes_true(5s, () => drawn(tab) == ["..E..", ".....", ".....", "..N..", "....."])
      expect tab.count(css(".across > .yarn")) == 2 and tab.count(css(".down > .yarn")) == 1
    }
  })
}

test "a full sock shows the top letters, the scores, and what each word is worth" with test_tabs {
  play(() => {
    (ann, bo) = new_game()
    weave_everything(ann, bo)
    ann.guess(0, "DARNS")
    bo.guess(2, "PATCH")
    ann.guess(1, "HEEDS")

    tab = bo.open_game()
    expect drawn(tab) == ["SHEWP", "AOPLL", "PETAH", "NNOTT", "TSIEE"]
    expect tab.texts(css(".points")) == ["2", "3"]
    expect tab.texts(css(".score small")) == ["down · 9 guesses left", "across · 8 guesses left"]
    expect tab.texts(css(".to-move strong")) == ["You"] and tab.title() == "Your turn with ann"
    expect tab.texts(css(".rack.across .tile")).join("") == "S?E?P?O?L?PATCH?N?T?T?I?E"
    expect tab.texts(css(".rack.down .tile")).join("") == "DARNSHEELSSPOOLWEAVECLOTH"
    expect tab.texts(css(".rack.down .showing")).join("") == "ANHESPOWAELT"
    expect tab.texts(css(".rack.across .worth")) == ["2 pts", "3 pts", "✓ 2", "3 pts", "2 pts"]
    expect tab.texts(css(".rack.down .worth")) == ["✓ 3", "2 pts", "3 pts", "2 pts", "3 pts"]
  })
}
