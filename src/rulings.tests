import tasks
import test_tabs { css }
import server/scenarios { becomes_true, wait }
import ./main { play }
import ./people { id_of, invited, the_admin }
import ./players { game_between, new_game, queue_of, spelled }

with scenarios

test "a word that the host allows is woven, and ends the turn" {
  play(() => {
    ((ann, bo), host) = (new_game(), the_admin())
    ann.ask(1, "NALBS")
    expect bo.game().is_with_host and bo.game().doubt is none
    expect host.send(Server.rulings.waiting()).map(it => "{it.word} from {it.asker}")
      == ["NALBS from ann"]

    host.send(Server.rulings.allow(ann.game_id, "NALBS"))
    expect spelled(ann.game().board.mine)[1] == "NALBS"
      and spelled(bo.game().board.theirs)[1] == "....."
    expect bo.game().board.turn is :down and not bo.game().is_with_host
    expect host.send(Server.rulings.waiting()).is_empty()
  })
}

test "after a refusal it's still the weaver's turn, and only they are told why" {
  play(() => {
    ((ann, bo), host) = (new_game(), the_admin())
    ann.ask(0, "PARIS")
    host.send(Server.rulings.refuse(ann.game_id, "PARIS", "It's a name."))
    expect ann.take_back("PARIS") fails e and e.message.contains("no longer with the host")
    expect ann.game().doubt is some(doubt) and doubt.fate == :refused("It's a name.")
    expect bo.game().doubt is none and not bo.game().is_with_host
    expect host.send(Server.rulings.allow(ann.game_id, "PARIS")) fails e and e.kind is :not_found
    ann.weave(0, "SHEEP")
    expect ann.game().doubt is none
  })
}

test "a player can only ask in their turn, and then has to wait or take the word back" {
  play(() => {
    (ann, bo) = new_game()
    expect bo.ask(0, "NALBS") fails e and e.message == "It isn't your turn."
    expect ann.ask(0, "SHEEP") fails e and e.message.contains("just weave it")
    ann.ask(0, "NALBS")
    expect ann.weave(1, "SHEEP") fails e and e.message.contains("with the host")
    expect ann.ask(1, "PARIS") fails e and e.message.contains("with the host")
    expect bo.take_back("NALBS") fails e and e.kind is :invalid
    ann.take_back("NALBS")
    ann.weave(1, "SHEEP")
  })
}

test "a ruling doesn't pass to a word that has been swapped in" {
  play(() => {
    (ann, _) = new_game()
    ann.ask(0, "NALBS")
    ann.take_back("NALBS")
    ann.ask(0, "QZXJK")
    expect the_admin().send(Server.rulings.allow(ann.game_id, "NALBS")) fails e
      and e.message.contains("taken back")
  })
}

test "a member can't rule, and a host can't see or rule on words in their own game" {
  play(() => {
    ((ann, bo), cy) = (game_between(invited("ann", :host), invited("bo", :admin)), invited("cy"))
    ann.ask(0, "NALBS")
    (allowing, refusing) =
      (Server.rulings.allow(ann.game_id, "NALBS"), Server.rulings.refuse(ann.game_id, "NALBS", ""))
    expect cy.send(Server.rulings.waiting()) fails e and e.kind is :forbidden
    expect cy.send(allowing) fails e and e.kind is :forbidden
    expect cy.send(refusing) fails e and e.kind is :forbidden
    for player in [ann, bo] {
      expect player.client.send(Server.rulings.waiting()).is_empty()
      expect player.client.send(allowing) fails e and e.kind is :not_found
      expect player.client.send(refusing) fails e and e.kind is :not_found
    }
  })
}

test "when a host rules both ways at the same moment, one ruling stands" {
  play(() => {
    (ann, _) = new_game()
    devices = [the_admin(), the_admin()]
    ann.ask(0, "NALBS")
    verdicts = [
      Server.rulings.allow(ann.game_id, "NALBS"),
      Server.rulings.refuse(ann.game_id, "NALBS", ""),
    ]
    replies =
      simulate(only: [], () => tasks.map_index(2, i => devices[i].client.post_call(verdicts[i])))
    expect replies.count(reply => reply.status() == 200) == 1
    expect (ann.moves_seen() == 1) == (replies[0].status() == 200)
  })
}

// ## Choosing a host

test "an admin can't read their rival's word by making a second account a host" {
  play(() => {
    (admin, bo) = game_between(invited("ann", :admin), invited("bo"))
    (hal, ivy, cy) = (invited("hal", :host), invited("ivy", :host), invited("cy"))
    admin.weave(0, "SHEEP")
    bo.ask(0, "CAULK", "hal")
    admin.client.send(Server.people.set_role(cy.id, :host))
    expect queue_of(hal) == ["CAULK"]

    not_yours = "That word isn't waiting for you. It may have been taken back, or ruled on."
    for other in [cy, ivy, admin.account(), the_admin()] {
      expect queue_of(other).is_empty()
      for word in ["CAULK", "ADIEU"] {
        for ruling in [
          Server.rulings.allow(bo.game_id, word),
          Server.rulings.refuse(bo.game_id, word, ""),
        ] {
          expect other.send(ruling) fails e and e.kind is :not_found and e.message == not_yours
        }
      }
    }

    hal.send(Server.rulings.allow(bo.game_id, "CAULK"))
    expect spelled(bo.game().board.mine)[0] == "CAULK"
  })
}

test "a player can ask only a host from outside the game who can sign in" {
  play(() => {
    ((ann, bo), admin) =
      (game_between(invited("ann", each(:member, :host)), invited("bo", :host)), the_admin())
    (_, ivy, cy) = (invited("hal", :host), invited("ivy", :host), invited("cy"))
    admin.send(Server.people.set_disabled(ivy.id, true))
    admin.send(Server.people.invite("jo", "jo@example.com", :host))
    expect ann.hosts().map(host => host.name) == ["Admin", "hal"]
    expect not ann.client.post_call(Server.rulings.hosts(ann.game_id)).contains("@")
    expect cy.send(Server.rulings.hosts(ann.game_id)) fails e and e.kind is :not_found

    before = ann.game()
    wait(50h)
    for host_id in [bo.id, ivy.id, ann.id, cy.id, id_of(admin.client, "jo"), ""] {
      expect ann.client.send(Server.rulings.ask(ann.game_id, 0, 0, "CAULK", host_id)) fails e
        and e.message == "You can only ask a host from outside this game who can sign in."
    }

    expect ann.game() == before
    wait(10h)
    ann.ask(0, "CAULK", "hal")
    expect 60h <= ann.game().deadline - before.deadline < 60h + 1m
  })
}

test "a word passes to nobody when its host is demoted or disabled" {
  play(() => {
    ((ann, _), admin) = (new_game(), the_admin())
    (hal, ivy) = (invited("hal", :host), invited("ivy", :host))
    ann.ask(0, "CAULK", "hal")
    admin.send(
      each(Server.people.set_role(hal.id, :member), Server.people.set_disabled(hal.id, true))
    )
    expect queue_of(admin).is_empty() and queue_of(ivy).is_empty()
    expect queue_of(hal) fails _
    for host in [hal, ivy, admin] {
      expect host.send(Server.rulings.allow(ann.game_id, "CAULK")) fails _
    }

    ann.take_back("CAULK")
    ann.weave(0, "SHEEP")
  })
}

// ## Through the page

test "a player chooses among the hosts, and is told who has their word" with test_tabs {
  play(() => {
    ((ann, bo), hal) = (new_game(), invited("hal", :host))
    anns = ann.open_game()
    anns.type("Your word", "sheep")
    expect not anns.is_visible("Host to ask")
    anns.type("Your word", "caulk")
    expect anns.texts(css("option")) == ["Choose a host", "Admin", "hal"]
    anns.click("Ask the host")
    expect ann.game().doubt is none

    anns.type("Host to ask", hal.id)
    anns.click("row 2, empty")
    anns.click("Ask the host")
    expect anns.is_visible("CAULK is with hal") and not bo.open_game().has_text(css("main"), "hal")
    expect queue_of(hal) == ["CAULK"] and queue_of(the_admin()).is_empty()
  })
}

test "the host is chosen before the button that sends the question" with test_tabs {
  play(() => {
    ((ann, _), _) = (new_game(), invited("hal", :host))
    anns = ann.open_game(:phone)
    anns.type("Your word", "caulk")
    expect anns.bounding_box("Host to ask").y < anns.bounding_box("Ask the host").y
    anns.press("tab")
    expect anns.is_focused("Host to ask")
    anns.press("tab")
    expect anns.is_focused("Ask the host")
  })
}

test "with one host to ask, the form names them and needs no extra step" with test_tabs {
  play(() => {
    (ann, _) = new_game()
    anns = ann.open_game()
    anns.type("Your word", "caulk")
    expect anns.is_visible("It will go to Admin, and nobody else will see it.")
    expect not anns.is_visible("Host to ask")
    anns.press_in("Your word", "enter")
    expect anns.is_visible("CAULK is with Admin")
  })
}

test "when the hosts change under an open form, a word goes only to the one that it shows"
    with test_tabs {
  play(() => {
    ((ann, _), admin) = (new_game(), the_admin())
    (hal, ivy) = (invited("hal", :host), invited("ivy", :admin))
    anns = ann.open_game()
    anns.type("Your word", "caulk")
    anns.type("Host to ask", hal.id)
    admin.send(Server.people.set_role(hal.id, :member))
    wait(5s)
    anns.click("Ask the host")
    expect anns.value("Host to ask") == "" and ann.game().doubt is none

    ivy.send(Server.people.set_role(admin.id, :member))
    wait(5s)
    anns.click("Ask the host")
    expect anns.texts(css("option")) == ["Choose a host", "ivy"] and ann.game().doubt is none
    anns.type("Host to ask", ivy.id)
    anns.click("Ask the host")
    expect queue_of(ivy) == ["CAULK"]
  })
}

test "a word isn't sent before the form has named its host" with test_tabs {
  play(() => {
    (ann, _) = new_game()
    anns = ann.open_game()
    anns.set_network(:late_request(3s), only: "/_calls/rulings/hosts")
    anns.type("Your word", "caulk")
    expect not anns.has_text(css(".move"), "Admin")
    anns.press_in("Your word", "enter")
    wait(10s)
    expect anns.has_text(css(".move"), "It will go to Admin") and ann.game().doubt is none
  })
}

test "nobody is left waiting when every host is playing or disabled" with test_tabs {
  play(() => {
    admin = the_admin()
    admin.send(Server.people.set_disabled(invited("hal", :host).id, true))
    (ann, _) = game_between(invited("ann"), admin)
    anns = ann.open_game()
    anns.type("Your word", "nalbs")
    expect anns.has_text(css(".move"), "no host outside this game")
    anns.click("Ask the host")
    expect anns.has_text(css(".move"), "You can only ask a host from outside this game")
  })
}

test "a host refuses one word and allows the next, and each screen follows" with test_tabs {
  play(() => {
    (ann, bo) = new_game()
    (anns, bos, hosts) = (ann.open_game(), bo.open_game(), the_admin().open_tab("/rulings"))
    expect hosts.is_visible("No words are waiting for you.") and not anns.is_visible("Rulings")

    anns.type("Your word", "paris")
    anns.click("Ask the host")
    expect anns.is_visible("PARIS is with Admin") and anns.is_disabled("row 2, empty")
    expect becomes_true(5s, () => bos.is_visible("ann has asked the host about a word"))
    expect becomes_true(5s, () => hosts.texts(css("nav .badge")) == ["1"])
    hosts.click("Refuse PARIS")
    hosts.type("Reason", "It's a name.")
    hosts.click("Refuse it")
    expect becomes_true(5s, () => anns.is_visible("The host refused PARIS. It's a name."))

    anns.type("Your word", "steak")
    expect anns.is_visible("Weave")
    anns.type("Your word", "steek")
    anns.click("Ask the host")
    expect becomes_true(5s, () => hosts.is_visible("STEEK"))
    hosts.click("Allow STEEK")
    hosts.click("Yes, allow it")
    expect becomes_true(5s, () => bos.is_visible("ann wove row 1. Your turn."))
    bos.click("row 1, ? ? ? ? ?, worth 5, allowed by a host")
    expect bos.has_text(css(".move"), "A host allowed this word")
  })
}

test "a player takes a word back, and a host needn't give a reason" with test_tabs {
  play(() => {
    (ann, _) = new_game()
    ann.ask(0, "STEEK")
    anns = ann.open_game()
    anns.click("Take it back")
    expect anns.is_visible("Weave a word into row 1")

    ann.ask(0, "QZXJK")
    hosts = the_admin().open_tab("/rulings")
    expect hosts.texts(css(".doubtful-word")) == ["QZXJK"]
    hosts.click("Refuse QZXJK")
    hosts.click("Refuse it")
    expect becomes_true(5s, () => anns.is_visible("The host refused QZXJK."))
  })
}

test "taking a word back too late leaves the next one with the host" with test_tabs {
  play(() => {
    (ann, bo) = new_game()
    ann.ask(0, "STEEK")
    phone = ann.open_game()
    phone.set_network(:late_request(5s))
    phone.click("Take it back")

    the_admin().send(Server.rulings.allow(ann.game_id, "STEEK"))
    bo.weave(0, "DARNS")
    ann.ask(1, "NALBS")
    wait(20s)
    expect ann.game().doubt?.word == "NALBS"
  })
}

test "the word that has waited longest comes first" with test_tabs {
  play(() => {
    ((ann, _), (cy, _)) = (new_game(), game_between(invited("cy"), invited("di")))
    cy.ask(0, "STEEK")
    ann.ask(0, "NALBS")
    hosts = the_admin().open_tab("/rulings")
    expect hosts.texts(css(".doubtful-word")) == ["STEEK", "NALBS"]
    expect hosts.texts(css("nav .badge")) == ["2"]
  })
}
