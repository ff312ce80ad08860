// Whom a player may ask about a word, and who then gets it.
import test_tabs { BrowserTab, css }
import server/scenarios { becomes_true, wait }
import ../share/kind { Kind }
import ./main { play }
import ./people { id_of, invited, the_admin }
import ./players { after_the_opening, game_between, new_game, queue_of, spelled }
import ./rulings

with scenarios

test "an admin can't read their rival's word by making a second account a host" {
  play(() => {
    (admin, bo) = game_between(invited("ann", :admin), invited("bo"))
    (hal, ivy, cy) = (invited("hal", :host), invited("ivy", :host), invited("cy"))
    admin.weave(0, "SHEEP")
    bo.ask(0, "CAULK", "hal")
    admin.client.send(Server.people.set_role(cy.id, :host))
    expect queue_of(hal) == ["CAULK"]

    not_yours = "That word isn't waiting for you. It may have been taken back, or ruled on."
    for other in [cy, ivy, admin.account(), the_admin()] {
      expect queue_of(other).is_empty()
      for word in ["CAULK", "ADIEU"] {
        for ruling in [
          Server.rulings.allow(bo.game_id, word),
          Server.rulings.refuse(bo.game_id, word, ""),
        ] {
          expect other.send(ruling) fails e and e.kind is :not_found and e.message == not_yours
        }
      }
    }

    hal.send(Server.rulings.allow(bo.game_id, "CAULK"))
    expect spelled(bo.game().board.mine)[0] == "CAULK"
  })
}

test "a player can ask only a host from outside the game who can sign in" {
  play(() => {
    ((ann, bo), admin) =
      (game_between(invited("ann", each(:member, :host)), invited("bo", :host)), the_admin())
    (_, ivy, cy) = (invited("hal", :host), invited("ivy", :host), invited("cy"))
    admin.send(Server.people.set_disabled(ivy.id, true))
    admin.send(Server.people.invite("jo", "jo@example.com", :host))
    expect ann.hosts().map(host => host.name) == ["Admin", "hal"]
    expect not ann.client.post_call(Server.rulings.hosts(ann.game_id)).contains("@")
    expect cy.send(Server.rulings.hosts(ann.game_id)) fails e and e.kind is :not_found

    before = ann.game()
    wait(50h)
    for host_id in [bo.id, ivy.id, ann.id, cy.id, id_of(admin.client, "jo"), ""] {
      expect ann.client.send(Server.rulings.ask(ann.game_id, 0, 0, "CAULK", host_id)) fails e
        and e.message == "You can only ask a host from outside this game who can sign in."
    }

    expect ann.game() == before
    wait(10h)
    ann.ask(0, "CAULK", "hal")
    expect 60h <= ann.game().deadline - before.deadline < 60h + 1m
  })
}

test "a word passes to nobody when its host is demoted or disabled" {
  play(() => {
    ((ann, _), admin) = (new_game(), the_admin())
    (hal, ivy) = (invited("hal", :host), invited("ivy", :host))
    ann.ask(0, "CAULK", "hal")
    admin.send(
      each(Server.people.set_role(hal.id, :member), Server.people.set_disabled(hal.id, true))
    )
    expect queue_of(admin).is_empty() and queue_of(ivy).is_empty()
    expect queue_of(hal) fails _
    for host in [hal, ivy, admin] {
      expect host.send(Server.rulings.allow(ann.game_id, "CAULK")) fails _
    }

    ann.take_back("CAULK")
    ann.weave(0, "SHEEP")
  })
}

test "a word waits for its demoted host, who can allow it once they're restored" with test_tabs {
  play(() => {
    ((ann, bo), hal, admin) = (after_the_opening(), invited("hal", :host), the_admin())
    ann.ask(1, "CAULK", "hal")
    admin.send(Server.people.set_role(hal.id, :member))
    anns = ann.open_game()
    expect anns.is_visible("CAULK is with hal") and queue_of(admin).is_empty()
    anns.close()

    wait(24h)
    admin.send(Server.people.set_role(hal.id, :host))
    expect queue_of(hal) == ["CAULK"]
    hal.send(Server.rulings.allow(ann.game_id, "CAULK"))
    expect ann.open_game().is_visible("row 2, C A U L K, worth 5, allowed by a host")
    expect spelled(bo.game().board.theirs)[1] == "....." and bo.game().board.turn is :down
  })
}

// ## The form

test "a player chooses among the hosts, and is told who has their word" with test_tabs {
  play(() => {
    ((ann, bo), hal) = (new_game(), invited("hal", :host))
    anns = ann.open_game()
    anns.type("Your word", "sheep")
    expect not anns.is_visible("Host to ask")
    anns.type("Your word", "caulk")
    expect anns.texts(css("option")) == ["Choose a host", "Admin", "hal"]
    anns.click("Ask the host")
    expect ann.game().question is none

    anns.type("Host to ask", hal.id)
    anns.click("row 2, empty")
    anns.click("Ask the host")
    expect anns.is_visible("CAULK is with hal") and not bo.open_game().has_text(css("main"), "hal")
    expect queue_of(hal) == ["CAULK"] and queue_of(the_admin()).is_empty()
  })
}

test "the host is chosen before the button that sends the question" with test_tabs {
  play(() => {
    ((ann, _), _) = (new_game(), invited("hal", :host))
    anns = ann.open_game(:phone)
    anns.type("Your word", "caulk")
    expect anns.bounding_box("Host to ask").y < anns.bounding_box("Ask the host").y
    anns.press("tab")
    expect anns.is_focused("Host to ask")
    anns.press("tab")
    expect anns.is_focused("Ask the host")
  })
}

test "with one host to ask, the form names them and needs no extra step" with test_tabs {
  (kind, has_former_host) = each((Kind.plain, false), (Kind.clues, true))
  play(() => {
    ((ann, _), admin) = (new_game(kind), the_admin())

    // A host who was demoted before the form offered them doesn't count.
    if has_former_host {
      admin.send(Server.people.set_role(invited("hal", :host).id, :member))
    }

    anns = ann.open_game()
    anns.type("Your word", "caulk")
    expect anns.is_visible("It will go to Admin, and nobody else will see it.")
    expect not anns.is_visible("Host to ask")
    if each(true, false) { anns.press_in("Your word", "enter") } else { anns.click("Ask the host") }
    expect anns.is_visible("CAULK is with Admin") and queue_of(admin) == ["CAULK"]
  })
}

test "a word isn't sent before the form has named its host" with test_tabs {
  play(() => {
    (ann, _) = new_game()
    anns = ann.open_game()
    anns.set_network(:late_request(3s), only: "/_calls/rulings/hosts")
    anns.type("Your word", "caulk")
    expect not anns.has_text(css(".move"), "Admin")
    anns.press_in("Your word", "enter")
    wait(10s)
    expect anns.has_text(css(".move"), "It will go to Admin") and ann.game().question is none
  })
}

test "nobody is left waiting when every host is playing or disabled" with test_tabs {
  play(() => {
    admin = the_admin()
    admin.send(Server.people.set_disabled(invited("hal", :host).id, true))
    (ann, _) = game_between(invited("ann"), admin)
    anns = ann.open_game()
    anns.type("Your word", "nalbs")
    expect anns.has_text(css(".move"), "no host outside this game")
    anns.click("Ask the host")
    expect anns.has_text(css(".move"), "You can only ask a host from outside this game")
  })
}

test "after a refusal the form is for the same lane, with no word and no host" with test_tabs {
  play(() => {
    ((ann, _), hal) = (new_game(:clues), invited("hal", :host))
    anns = ann.open_game()
    anns.click("row 4, empty")
    anns.type("Your word", "caulk")
    anns.type("Host to ask", hal.id)
    anns.click("Ask the host")
    hal.send(Server.rulings.refuse(ann.game_id, "CAULK", "No."))
    expect becomes_true(5s, () => anns.is_visible("The host refused CAULK. No."))
    expect anns.is_visible("Weave a word into row 4") and anns.value("Your word") == ""

    anns.type("Your word", "adieu")
    expect anns.value("Host to ask") == ""
    anns.click("Ask the host")
    expect queue_of(hal).is_empty() and queue_of(the_admin()).is_empty()
  })
}

// ## When the hosts change under an open form

fn says_is_gone(tab: BrowserTab, host: Str) -> Bool {
  tab.has_text(css(".move"), "{host} can't be asked any more")
}

test "when the chosen host is demoted, the word waits for another choice" with test_tabs {
  play(() => {
    ((ann, bo), admin, hal) = (new_game(:clues), the_admin(), invited("hal", :host))
    anns = ann.open_game()
    anns.type("Your word", "caulk")
    anns.type("Host to ask", hal.id)
    admin.send(Server.people.set_role(hal.id, :member))

    // With no wait, she presses before her page has heard.
    wait(each(5s, 0s))
    for _ in 0..2 {
      anns.click("Ask the host")
      wait(5s)
      expect queue_of(admin).is_empty() and not bo.game().is_with_host
      expect says_is_gone(anns, "hal") and anns.value("Your word") == "caulk"
    }

    anns.type("Host to ask", admin.id)
    expect not says_is_gone(anns, "hal")
    anns.click("Ask the host")
    expect queue_of(admin) == ["CAULK"]
  })
}

test "when the hosts change under an open form, a word goes only to the one that it shows"
    with test_tabs {
  play(() => {
    ((ann, _), admin) = (new_game(), the_admin())
    (hal, ivy) = (invited("hal", :host), invited("ivy", :admin))
    anns = ann.open_game()
    anns.type("Your word", "caulk")
    anns.type("Host to ask", hal.id)
    admin.send(Server.people.set_role(hal.id, :member))
    wait(5s)
    anns.click("Ask the host")
    expect anns.value("Host to ask") == "" and ann.game().question is none

    ivy.send(Server.people.set_role(admin.id, :member))
    wait(5s)
    anns.click("Ask the host")
    expect anns.texts(css("option")) == ["Choose a host", "ivy"] and ann.game().question is none
    anns.type("Host to ask", ivy.id)
    anns.click("Ask the host")
    expect queue_of(ivy) == ["CAULK"]
  })
}

// ## Any changes, in any order

type HostName = hal | ivy

// `toggle` makes a member a host, or a host a member.
type Step = toggle(HostName) | choose(HostName)

const all_steps: List<Step> = [:toggle(:hal), :toggle(:ivy), :choose(:hal)]

test "a word goes to the host who was chosen or the only one offered, and else to nobody"
    with test_tabs {
  set_time_limit(2m)
  first_hosts = HostName.all[..each(0..=2)]
  steps = [each(0..3), each(0..3), each(0..3)].map(i => all_steps[i])
  play(() => {
    // The admin is her rival, and so is never offered.
    admin = the_admin()
    (ann, _) = game_between(invited("ann"), admin)
    ids = HostName.all.map(
      host => invited(host.name, if first_hosts.has(host) { :host } else { :member }).id
    )

    anns = ann.open_game()
    anns.type("Your word", "caulk")
    var hosts: List<HostName> = first_hosts, offered = Set.of(first_hosts)
    var due = if first_hosts is [only] { some(only) } else { none }, is_chosen = false
    for i, step in steps {
      match step {
        :toggle(host) if hosts.has(host) => {
          admin.send(Server.people.set_role(ids[Int(host)], :member))
          hosts.retain(other => other != host)
          wait(5s)
          if due == host {
            (due, is_chosen) = (none, false)
            expect says_is_gone(anns, host.name)
          }
        }
        :toggle(host) => {
          admin.send(Server.people.set_role(ids[Int(host)], :host))
          hosts.push(host)
          if offered.add(host) and not is_chosen {
            due = if offered.size == 1 { host } else { none }
          }

          wait(5s)
          expect not says_is_gone(anns, host.name)
        }
        :choose(host) => if hosts.has(host) and due != host {
          anns.type("Host to ask", ids[Int(host)])
          (due, is_chosen) = (host, true)
        }
      }

      // Neither another lane nor another word makes the form forget.
      expect anns.value("Your word") == "caulk"
      anns.click("row {i + 2}, empty")
      for word in ["sheep", "caulk"] { anns.type("Your word", word) }
      if due is none or i == steps.size - 1 { anns.click("Ask the host") }
      if due is none { expect ann.game().question is none }
    }

    expect ann.game().question?.host == due.map(host => Text(host.name))
  })
}
