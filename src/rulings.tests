// Asking a host about a word, and their ruling on it. Whom to ask is in host_choice.tests.
import tasks
import test_tabs { css }
import server/scenarios { becomes_true }
import ./main { play }
import ./people { invited, the_admin }
import ./players { game_between, new_game, spelled }

with scenarios

test "a word that the host allows is woven, and ends the turn" {
  play(() => {
    ((ann, bo), host) = (new_game(), the_admin())
    ann.ask(1, "NALBS")
    expect bo.game().is_with_host and bo.game().question is none
    expect host.send(Server.rulings.waiting()).map(it => "{it.word} from {it.asker}")
      == ["NALBS from ann"]

    host.send(Server.rulings.allow(ann.game_id, "NALBS"))
    expect spelled(ann.game().board.mine)[1] == "NALBS"
      and spelled(bo.game().board.theirs)[1] == "....."
    expect bo.game().board.turn is :down and not bo.game().is_with_host
    expect host.send(Server.rulings.waiting()).is_empty()
  })
}

test "after a refusal it's still the weaver's turn, and only they are told why" {
  play(() => {
    ((ann, bo), host) = (new_game(), the_admin())
    ann.ask(0, "PARIS")
    host.send(Server.rulings.refuse(ann.game_id, "PARIS", "It's a name."))
    expect ann.take_back("PARIS") fails e and e.message.contains("no longer with the host")
    expect ann.game().question is some(question) and question.fate == :refused("It's a name.")
    expect bo.game().question is none and not bo.game().is_with_host
    expect host.send(Server.rulings.allow(ann.game_id, "PARIS")) fails e and e.kind is :not_found
    ann.weave(0, "SHEEP")
    expect ann.game().question is none
  })
}

test "a player can only ask in their turn, and then has to wait or take the word back" {
  play(() => {
    (ann, bo) = new_game()
    expect bo.ask(0, "NALBS") fails e and e.message == "It isn't your turn."
    expect ann.ask(0, "SHEEP") fails e and e.message.contains("just weave it")
    ann.ask(0, "NALBS")
    expect ann.weave(1, "SHEEP") fails e and e.message.contains("with the host")
    expect ann.ask(1, "PARIS") fails e and e.message.contains("with the host")
    expect bo.take_back("NALBS") fails e and e.kind is :invalid
    ann.take_back("NALBS")
    ann.weave(1, "SHEEP")
  })
}

test "a member can't rule, and a host can't see or rule on words in their own game" {
  play(() => {
    ((ann, bo), cy) = (game_between(invited("ann", :host), invited("bo", :admin)), invited("cy"))
    ann.ask(0, "NALBS")
    (allowing, refusing) =
      (Server.rulings.allow(ann.game_id, "NALBS"), Server.rulings.refuse(ann.game_id, "NALBS", ""))
    expect cy.send(Server.rulings.waiting()) fails e and e.kind is :forbidden
    expect cy.send(allowing) fails e and e.kind is :forbidden
    expect cy.send(refusing) fails e and e.kind is :forbidden
    for player in [ann, bo] {
      expect player.client.send(Server.rulings.waiting()).is_empty()
      expect player.client.send(allowing) fails e and e.kind is :not_found
      expect player.client.send(refusing) fails e and e.kind is :not_found
    }
  })
}

test "when a host rules both ways at the same moment, one ruling stands" {
  play(() => {
    (ann, _) = new_game()
    devices = [the_admin(), the_admin()]
    ann.ask(0, "NALBS")
    verdicts = [
      Server.rulings.allow(ann.game_id, "NALBS"),
      Server.rulings.refuse(ann.game_id, "NALBS", ""),
    ]
    replies =
      simulate(only: [], () => tasks.map_index(2, i => devices[i].client.post_call(verdicts[i])))
    expect replies.count(reply => reply.status() == 200) == 1
    expect (ann.moves_seen() == 1) == (replies[0].status() == 200)
  })
}

// ## Through the page

test "a host refuses one word and allows the next, and each screen follows" with test_tabs {
  play(() => {
    (ann, bo) = new_game()
    (anns, bos, hosts) = (ann.open_game(), bo.open_game(), the_admin().open_tab("/rulings"))
    expect hosts.is_visible("No words are waiting for you.") and not anns.is_visible("Rulings")

    anns.type("Your word", "paris")
    anns.click("Ask the host")
    expect anns.is_visible("PARIS is with Admin") and anns.is_disabled("row 2, empty")
    expect becomes_true(5s, () => bos.is_visible("ann has asked the host about a word"))
    expect becomes_true(5s, () => hosts.texts(css("nav .badge")) == ["1"])
    hosts.click("Refuse PARIS")
    hosts.type("Reason", "It's a name.")
    hosts.click("Refuse it")
    expect becomes_true(5s, () => anns.is_visible("The host refused PARIS. It's a name."))

    anns.type("Your word", "steak")
    expect anns.is_visible("Weave")
    anns.type("Your word", "steek")
    anns.click("Ask the host")
    expect becomes_true(5s, () => hosts.is_visible("STEEK"))
    hosts.click("Allow STEEK")
    hosts.click("Yes, allow it")
    expect becomes_true(5s, () => bos.is_visible("ann wove row 1. Your turn."))
    bos.click("row 1, ? ? ? ? ?, worth 5, allowed by a host")
    expect bos.has_text(css(".move"), "A host allowed this word")
  })
}

test "a player takes a word back, and a host needn't give a reason" with test_tabs {
  play(() => {
    (ann, _) = new_game()
    ann.ask(0, "STEEK")
    anns = ann.open_game()
    anns.click("Take it back")
    expect anns.is_visible("Weave a word into row 1")

    ann.ask(0, "QZXJK")
    hosts = the_admin().open_tab("/rulings")
    expect hosts.texts(css(".doubtful-word")) == ["QZXJK"]
    hosts.click("Refuse QZXJK")
    hosts.click("Refuse it")
    expect becomes_true(5s, () => anns.is_visible("The host refused QZXJK."))
  })
}

test "the word that has waited longest comes first" with test_tabs {
  play(() => {
    ((ann, _), (cy, _)) = (new_game(), game_between(invited("cy"), invited("di")))
    cy.ask(0, "STEEK")
    ann.ask(0, "NALBS")
    hosts = the_admin().open_tab("/rulings")
    expect hosts.texts(css(".doubtful-word")) == ["STEEK", "NALBS"]
    expect hosts.texts(css("nav .badge")) == ["2"]
  })
}
