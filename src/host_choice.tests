// Whom a doubtful word goes to, when the hosts change under the open form.
import test_tabs { BrowserTab, css }
import server/scenarios { wait }
import ./account { signed_in }
import ./main { play }
import ./people { id_of, invited }
import ./players { new_game, queue_of }

with scenarios

fn says_is_gone(tab: BrowserTab, host: Str) -> Bool {
  tab.has_text(css(".move"), "{host} can't be asked any more")
}

test "when the chosen host is demoted, the word waits for another choice" with test_tabs {
  play(() => {
    ((ann, bo), admin, (_, hal_id)) = (new_game(:clues), signed_in("admin"), invited("hal", :host))
    anns = ann.open_game()
    anns.type("Your word", "caulk")
    anns.type("Host to ask", hal_id)
    admin.send(Server.people.set_role(hal_id, :member))

    // With no wait, she presses before her page has heard.
    wait(each(5s, 0s))
    for _ in 0..2 {
      anns.click("Ask the host")
      wait(5s)
      expect queue_of(admin).is_empty() and not bo.game().is_with_host
      expect says_is_gone(anns, "hal") and anns.value("Your word") == "caulk"
    }

    anns.type("Host to ask", id_of(admin, "admin"))
    expect not says_is_gone(anns, "hal")
    anns.click("Ask the host")
    expect queue_of(admin) == ["CAULK"]
  })
}

test "a host who was demoted before the form offered them needs no choice" with test_tabs {
  play(() => {
    ((ann, _), admin, (_, hal_id)) = (new_game(:clues), signed_in("admin"), invited("hal", :host))
    admin.send(Server.people.set_role(hal_id, :member))
    anns = ann.open_game()
    anns.type("Your word", "caulk")
    expect anns.is_visible("It will go to Admin, and nobody else will see it.")
    anns.click("Ask the host")
    expect queue_of(admin) == ["CAULK"]
  })
}
