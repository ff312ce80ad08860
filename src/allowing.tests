// A host's confirming of a word, while their queue changes.
import test_tabs { BrowserTab, css }
import server/scenarios { wait }
import ./main { play }
import ./people { Account, Device, invited, the_admin }
import ./players { Player, game_between, new_game, queue_of, spelled }
import ./rulings

with scenarios

// A confirmation closes by itself once the page hears that its word has left the queue.
const too_late = "This page changed before you could answer “Allow CAULK?”"

// Ann has asked Hal about CAULK, and then Cy has asked him about QZXJK.
fn queue_of_two() -> (Account, Player, Player) {
  hal = invited("hal", :host)
  ((ann, _), (cy, _)) = (new_game(:clues), game_between(invited("cy"), invited("di"), :clues))
  ann.ask(0, "CAULK", "hal")
  wait(1s)
  cy.ask(0, "QZXJK", "hal")
  (hal, ann, cy)
}

fn middle_of(tab: BrowserTab, target: Str) -> (F64, F64) {
  box = tab.bounding_box(target)
  (box.x + box.width / 2.0, box.y + box.height / 2.0)
}

// Presses whatever is at this point of the window.
fn press_at(tab: BrowserTab, point: (F64, F64)) {
  page = tab.bounding_box(css("html"))
  tab.point_at(css("html"), point.0 - page.x, point.1 - page.y)
  tab.pointer_down()
  tab.pointer_up()
}

test "allowing asks first, and a second press on the same spot allows nothing more" with test_tabs {
  (device, button) = (each(Device.desktop, Device.phone), each("Allow CAULK", "Yes, allow it"))
  play(() => {
    (hal, ann, cy) = queue_of_two()
    tab = hal.open_tab("/rulings", device)
    var spot = middle_of(tab, "Allow CAULK")
    tab.click("Allow CAULK")
    expect queue_of(hal) == ["CAULK", "QZXJK"]
    expect tab.has_text(css("dialog"), "Allow CAULK?") and tab.has_text(css("dialog"), "for good")
    tab.click("Cancel")
    expect queue_of(hal) == ["CAULK", "QZXJK"]

    tab.click("Allow CAULK")
    if button == "Yes, allow it" { spot = middle_of(tab, button) }
    tab.click("Yes, allow it")
    wait(700ms)
    press_at(tab, spot)
    wait(5s)
    expect ann.moves_seen() == 1 and cy.moves_seen() == 0 and queue_of(hal) == ["QZXJK"]
  })
}

test "a ruling doesn't pass to a word that has been swapped in" {
  play(() => {
    (ann, _) = new_game()
    ann.ask(0, "NALBS")
    ann.take_back("NALBS")
    ann.ask(0, "QZXJK")
    expect the_admin().send(Server.rulings.allow(ann.game_id, "NALBS")) fails e
      and e.message.contains("taken back")
  })
}

test "a ruling has to name its question's time, which is of no use to a host in that game" {
  play(() => {
    ((ann, hal), admin) = (game_between(invited("ann"), invited("hal", :host), :clues), the_admin())
    ann.ask(0, "CAULK")
    asked = admin.send(Server.rulings.waiting())[0].asked
    tries: [(Account, Str, Moment)] = [
      (hal.account(), "CAULK", asked),
      (hal.account(), "ADIEU", asked),
      (hal.account(), "CAULK", asked + 1s),
      (admin, "CAULK", asked + 1s),
    ]
    for (host, word, time) in tries {
      expect host.send(Server.rulings.allow(ann.game_id, word, time)) fails e
        and e.message
          == "That word isn't waiting for you. It may have been taken back, or ruled on."
    }

    expect ann.moves_seen() == 0
    admin.send(Server.rulings.allow(ann.game_id, "CAULK", asked))
    expect spelled(ann.game().board.mine)[0] == "CAULK"
  })
}

test "confirming a word that has been taken back weaves nothing" with test_tabs {
  play(() => {
    (hal, ann, cy) = queue_of_two()
    tab = hal.open_tab("/rulings")
    tab.click("Allow CAULK")
    ann.take_back("CAULK")
    answer = each("Yes, allow it", "Cancel", "none")
    if answer != "none" { tab.click(answer) }
    wait(5s)
    expect not tab.is_visible("Yes, allow it") and tab.is_visible(too_late) == (answer == "none")
    expect ann.moves_seen() == 0 and cy.moves_seen() == 0 and queue_of(hal) == ["QZXJK"]
  })
}

// ## Whatever happens to the queue

type Meanwhile =
  | nothing
  | another_is_asked
  | other_is_taken_back
  | taken_back
  | swapped
  | asked_again
  | same_word_in_other_game
  | refused_elsewhere
  | given_up

test "a confirmation weaves the question that it was opened for, if that still waits, and no other"
    with test_tabs {
  set_time_limit(2m)
  meanwhile = Meanwhile.all[each(0..Meanwhile.all.size)]
  (is_heard, confirms) = each((true, true), (false, true), (true, false))
  play(() => {
    (hal, ann, cy) = queue_of_two()
    (eve, _) = game_between(invited("eve"), invited("flo"))
    tab = hal.open_tab("/rulings")
    tab.click("Allow CAULK")
    expect queue_of(hal) == ["CAULK", "QZXJK"]

    if meanwhile is :taken_back | :swapped | :asked_again | :same_word_in_other_game {
      ann.take_back("CAULK")
    }

    match meanwhile {
      :nothing | :taken_back => {}
      :another_is_asked => eve.ask(0, "STEEK", "hal")
      :other_is_taken_back => cy.take_back("QZXJK")
      :swapped => ann.ask(0, "STEEK", "hal")
      :asked_again => ann.ask(each(0, 1), "CAULK", "hal")
      :same_word_in_other_game => eve.ask(0, "CAULK", "hal")
      :refused_elsewhere => hal.send(Server.rulings.refuse(ann.game_id, "CAULK", ""))
      :given_up => ann.give_up()
    }

    if is_heard { wait(5s) }
    before = queue_of(hal)
    still_waits = meanwhile is :nothing | :another_is_asked | :other_is_taken_back
    if is_heard and not still_waits and meanwhile is not :asked_again {
      expect tab.is_visible(too_late) and not tab.is_visible("Yes, allow it")
    } else if confirms {
      tab.click("Yes, allow it")
    } else {
      tab.press("escape")
    }

    wait(5s)
    is_woven = confirms and still_waits
    expect (ann.moves_seen() == 1) == is_woven and cy.moves_seen() == 0 and eve.moves_seen() == 0
    expect queue_of(hal) == (if is_woven { before[1..] } else { before[..] })
  })
}
