// A press is about what its screen showed. These hold one up until that's gone.
import test_tabs
import server/scenarios { wait }
import ./main { play }
import ./people { the_admin }
import ./players { new_game }
import ./rulings

with scenarios

// What Ann does meanwhile, from another device.
type Meanwhile = nothing_more | asks_again | is_refused

test "a press that comes after its turn or its word has gone changes nothing" with test_tabs {
  set_time_limit(2m)
  button = each("Weave", "Guess", "Ask the host", "Take it back", "Yes, allow it", "Refuse it")
  is_ruling = button is "Yes, allow it" | "Refuse it"
  is_about_a_word = is_ruling or button == "Take it back"
  turn_passes = not is_about_a_word or each(false, true)
  meanwhile: Meanwhile = each(:nothing_more, :asks_again, :is_refused)

  play(() => {
    ((ann, bo), host) = (new_game(), the_admin())
    ann.weave(0, "SHEEP")
    bo.weave(0, "DARNS")
    if is_about_a_word { ann.ask(1, "STEEK") }

    tab = if is_ruling { host.open_tab("/rulings") } else { ann.open_game() }
    match button {
      "Weave" => tab.type("Your word", "wooly")
      "Ask the host" => tab.type("Your word", "steek")
      "Guess" => {
        tab.click("column 1, ? ? ? ? ?, worth 5")
        tab.type("Your guess", "darns")
      }
      "Yes, allow it" => tab.click("Allow STEEK")
      "Refuse it" => tab.click("Refuse STEEK")
      else => {}
    }

    tab.set_network(:late_request(5s))
    tab.click(button)

    if is_about_a_word { ann.take_back("STEEK") }
    if turn_passes {
      ann.weave(2, "PATCH")
      bo.weave(1, "HEELS")
    }

    if meanwhile is not :nothing_more { ann.ask(1, "NALBS") }
    if meanwhile is :is_refused {
      host.send(Server.rulings.refuse(ann.game_id, "NALBS", "No."))
    }

    before = ann.game()
    wait(20s)
    expect ann.game() == before
  })
}

test "taking a word back too late leaves the next one with the host" with test_tabs {
  play(() => {
    (ann, bo) = new_game()
    ann.ask(0, "STEEK")
    phone = ann.open_game()
    phone.set_network(:late_request(5s))
    phone.click("Take it back")

    the_admin().send(Server.rulings.allow(ann.game_id, "STEEK"))
    bo.weave(0, "DARNS")
    ann.ask(1, "NALBS")
    wait(20s)
    expect ann.game().question?.word == "NALBS"
  })
}
