// Picking a lane on the sock, where every square belongs to two of them.
import test_tabs { BrowserTab, css }
import server/scenarios
import ../share/grid { Lane, Side, lane_name, lanes }
import ./main { play }
import ./people { Device }
import ./players { Player, after_the_opening, new_game, spelled }

with scenarios

// The middle of a square, in the drawing's coordinates.
fn square(row: Lane, column: Lane) -> (F64, F64) { (F64(206 + 62 * column), F64(181 + 62 * row)) }

fn touch(tab: BrowserTab, device: Device, point: (F64, F64)) {
  if device is :phone {
    tab.finger_down(css(".sock"), point.0, point.1)
    tab.finger_up()
  } else {
    tab.point_at(css(".sock"), point.0, point.1)
    tab.pointer_down()
    tab.pointer_up()
  }
}

fn heading(tab: BrowserTab) -> Text { tab.texts(css(".move > h2")).join("") }

// Ann's game then opens on guessing column 1.
fn after_two_misses() -> Player {
  (ann, bo) = after_the_opening()
  ann.guess(0, "BARNS")
  bo.guess(0, "SLEEP")
  ann
}

test "a guess is still a guess after a click on its column" with test_tabs {
  device: Device = each(:desktop, :phone)
  play(() => {
    ann = after_two_misses()
    tab = ann.open_game(device)
    for row in lanes {
      touch(tab, device, square(row, 0))
      expect heading(tab) == "Guess column 1 for 5 points"
    }

    // Beside the sock, the field has the keyboard from the start.
    if device is :phone { tab.focus("Your guess") }
    for key in ["d", "a", "r", "n", "s", "enter"] { tab.press(key) }
    expect tab.texts(css(".points")) == ["5", "0"]
    expect spelled(ann.game().board.mine) == ["SHEEP", "", "", "", ""]
  })
}

test "a picked row keeps its word where a column crosses it, and that column can still be picked"
    with test_tabs {
  play(() => {
    (ann, _) = after_the_opening()
    tab = ann.open_game()
    tab.click("row 4, empty")
    tab.type("Your word", "wooly")
    touch(tab, :desktop, square(3, 0))
    expect heading(tab) == "Weave a word into row 4" and tab.value("Your word") == "wooly"
    touch(tab, :desktop, square(2, 0))
    expect heading(tab) == "Guess column 1 for 5 points"
  })
}

// ## Every square, with every pick

// The lanes that each player has woven below. They can guess those, and weave the others.
const woven: List<Lane> = [0, 3]

fn player_with_both_moves(side: Side) -> Player {
  (ann, bo) = new_game(:plain)
  ann.weave(0, "SHEEP")
  bo.weave(0, "DARNS")
  ann.weave(3, "KNITS")
  bo.weave(3, "WEAVE")
  if side is :across { return ann }
  ann.guess(0, "BARNS")
  bo
}

fn is_for(tab: BrowserTab, side: Side, lane: Lane) -> Bool {
  heading(tab).contains(lane_name(side, lane))
}

test "a square keeps the pick if it's on that lane, and else picks a word to guess before a lane"
    with test_tabs {
  set_time_limit(2m)
  (device, mine): (Device, Side) = (each(:desktop, :phone), each(:across, :down))
  (side, lane) = each((mine, 1), (mine.other(), 3))
  play(() => {
    tab = player_with_both_moves(mine).open_game(device)
    (button, field) = (css(".rack.{side.name} .lane:nth-of-type({lane + 1})"), css(".move input"))
    tab.click(button)
    tab.type(field, "wooly")
    for my_lane in lanes {
      for their_lane in lanes {
        (x, y) = if mine is :across {
          square(my_lane, their_lane)
        } else {
          square(their_lane, my_lane)
        }

        if lane == (if side == mine { my_lane } else { their_lane }) {
          for offset in [-29.0, 0.0, 29.0] {
            touch(tab, device, (x + offset, y + offset))
            expect is_for(tab, side, lane) and tab.value(field) == "wooly"
          }
        } else if woven.has(their_lane) or not woven.has(my_lane) {
          touch(tab, device, (x, y))
          expect if woven.has(their_lane) {
            is_for(tab, mine.other(), their_lane)
          } else {
            is_for(tab, mine, my_lane)
          }

          tab.click(button)
        }
      }
    }
  })
}
