// Picking a lane on the sock, where every square belongs to two of them.
import test_tabs { BrowserTab, css }
import server/scenarios
import ../share/grid { Lane, lanes }
import ./main { play }
import ./players { Player, after_the_opening, spelled }

with scenarios

type Device = desktop | phone

fn open_on(device: Device, player: Player) -> BrowserTab {
  tab = player.open_game()
  if device is :phone {
    tab.resize(390, 800)
    tab.reload()
  }

  tab
}

// The middle of a square, in the drawing's coordinates.
fn square(row: Lane, column: Lane) -> (F64, F64) { (F64(206 + 62 * column), F64(181 + 62 * row)) }

fn touch(tab: BrowserTab, device: Device, point: (F64, F64)) {
  if device is :phone {
    tab.finger_down(css(".sock"), point.0, point.1)
    tab.finger_up()
  } else {
    tab.point_at(css(".sock"), point.0, point.1)
    tab.pointer_down()
    tab.pointer_up()
  }
}

fn heading(tab: BrowserTab) -> Text { tab.texts(css(".move > h2")).join("") }

// Ann's game then opens on guessing column 1.
fn after_two_misses() -> Player {
  (ann, bo) = after_the_opening()
  ann.guess(0, "BARNS")
  bo.guess(0, "SLEEP")
  ann
}

test "a guess is still a guess after a click on its column" with test_tabs {
  device: Device = each(:desktop, :phone)
  play(() => {
    ann = after_two_misses()
    tab = open_on(device, ann)
    for row in lanes {
      touch(tab, device, square(row, 0))
      expect heading(tab) == "Guess column 1 for 5 points"
    }

    // Beside the sock, the field has the keyboard from the start.
    if device is :phone { tab.focus("Your guess") }
    for key in ["d", "a", "r", "n", "s", "enter"] { tab.press(key) }
    expect tab.texts(css(".points")) == ["5", "0"]
    expect spelled(ann.game().board.mine) == ["SHEEP", "", "", "", ""]
  })
}

test "a picked row keeps its word where a column crosses it, and that column can still be picked"
    with test_tabs {
  play(() => {
    tab = after_the_opening().0.open_game()
    tab.click("row 4, empty")
    tab.type("Your word", "wooly")
    touch(tab, :desktop, square(3, 0))
    expect heading(tab) == "Weave a word into row 4" and tab.value("Your word") == "wooly"
    touch(tab, :desktop, square(2, 0))
    expect heading(tab) == "Guess column 1 for 5 points"
  })
}
