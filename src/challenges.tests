import tasks
import test_tabs { css, open_tab }
import server/scenarios { anonymous, becomes_true }
import ./account { join_by_form, signed_in }
import ./games
import ./main { play }
import ./people { invited }
import ./players { many_games, new_game }

test "a challenge goes to another member, and only one can wait between two people" with scenarios {
  play(() => {
    (ann, bo) = (invited("ann"), invited("bo"))
    expect ann.send(Server.challenges.send(ann.id, :across, :crew)) fails e
      and e.message == "You can't challenge yourself."
    expect ann.send(Server.challenges.send("nobody", :across, :crew)) fails e
      and e.message == "That person isn't a member."
    expect anonymous().send(Server.challenges.send(bo.id, :across, :crew)) fails e
      and e.kind is :signed_out

    _ = ann.send(Server.challenges.send(bo.id, :across, :crew))
    expect ann.send(Server.challenges.send(bo.id, :down, :knee)) fails e
      and e.message.contains("already sent")
    expect bo.send(Server.challenges.send(ann.id, :down, :crew)) fails e
      and e.message.contains("already challenged you")
  })
}

test "each member can have one challenge that's open to anyone" with scenarios {
  play(() => {
    (ann, bo) = (invited("ann"), invited("bo"))
    _ = ann.send(Server.challenges.send(none, :across, :crew))
    _ = bo.send(Server.challenges.send(none, :across, :crew))
    expect ann.send(Server.challenges.send(none, :down, :crew)) fails e
      and e.message.contains("already sent")
  })
}

test "a member's list has their own and the open challenges, once each and newest first"
    with scenarios {
  play(() => {
    (ann, bo, cy) = (invited("ann"), invited("bo"), invited("cy"))
    anyone: Text? = none
    offers = [
      (ann, some(bo.id)),
      (bo, anyone),
      (cy, some(ann.id)),
      (ann, anyone),
      (bo, some(cy.id)),
    ]
    ids = offers.map(((from, to)) => from.send(Server.challenges.send(to, :across, :crew)))
    expect ann.send(Server.challenges.waiting()).map(it => it.id) == ids[..4].reversed()
  })
}

test "only the person who was challenged can accept" with scenarios {
  play(() => {
    (ann, bo, cy) = (invited("ann"), invited("bo"), invited("cy"))
    id = ann.send(Server.challenges.send(bo.id, :across, :crew))
    expect ann.send(Server.challenges.accept(id)) fails e and e.kind is :forbidden
    expect cy.send(Server.challenges.accept(id)) fails e and e.kind is :not_found
    expect cy.send(Server.challenges.call_off(id)) fails e and e.kind is :not_found
    bo.send(Server.challenges.accept(id))
  })
}

test "a challenge that has been called off can't be accepted" with scenarios {
  play(() => {
    (ann, bo) = (invited("ann"), invited("bo"))
    id = ann.send(Server.challenges.send(none, :across, :crew))
    expect bo.send(Server.challenges.call_off(id)) fails e and e.kind is :forbidden
    ann.send(Server.challenges.call_off(id))
    expect bo.send(Server.challenges.accept(id)) fails e and e.message.contains("called off")
  })
}

test "when three people reach for an open challenge at once, one gets it" with scenarios {
  play(() => {
    id = invited("ann").send(Server.challenges.send(none, :across, :crew))
    takers = ["bo", "cy", "di"].map(name => invited(name))
    replies = simulate(
      only: [],
      () => tasks.map_index(3, i => takers[i].client.post_call(Server.challenges.accept(id))),
    )
    expect replies.map(reply => Int(reply.status())).sorted() == [200, 404, 404]
  })
}

test "someone who has been disabled can't be challenged, and their challenges go" with scenarios {
  play(() => {
    (ann, bo, cy) = (invited("ann"), invited("bo"), invited("cy"))
    _ = ann.send(Server.challenges.send(bo.id, :across, :crew))
    for member in [bo, cy] {
      _ = member.send(Server.challenges.send(none, :across, :crew))
    }

    signed_in("admin").send(Server.people.set_disabled(bo.id, true))

    expect ann.send(Server.challenges.waiting()).filter_map(it => it.rival) == ["cy"]
    expect ann.send(Server.challenges.rivals()).map(it => it.name) == ["Admin", "cy"]
    expect ann.send(Server.challenges.send(bo.id, :across, :crew)) fails e
      and e.message == "That person isn't a member."
  })
}

test "a member can have 100 games under way, and has to finish one to begin another"
    with scenarios {
  play(() => {
    (ann, bo, cy) = (invited("ann"), invited("bo"), invited("cy"))
    began = many_games(100, ann, bo)
    (from, to, start_of_refusal) = each((cy, ann, "You have 100"), (ann, cy, "They have too many"))
    accepting = Server.challenges.accept(from.send(Server.challenges.send(to.id, :down, :crew)))
    expect to.send(accepting) fails e and e.message.starts_with(start_of_refusal)

    began[0].weave(0, "SHEEP")
    began[1].give_up()
    to.send(accepting)
  })
}

// ## Through the page

test "a member challenges a friend, who accepts and begins" with scenarios, test_tabs {
  play(() => {
    (anns, bos) = (invited("ann").open_tab("/"), invited("bo").open_tab("/"))
    anns.click("New game")
    anns.type("Rival", "b")
    anns.click(css("[role=option]", text: "bo"))
    anns.type("Length", "knee")
    anns.click("Send the challenge")
    expect anns.is_visible("Waiting for bo to accept")
    expect anns.is_visible("With clues · You weave down · 25 guesses each")
    expect invited("cy").open_tab("/").count(css(".challenges li")) == 0

    expect becomes_true(5s, () => bos.is_visible("ann has challenged you"))
    expect bos.has_text(css(".challenges"), "You weave across · 25 guesses each")
    bos.click("Accept")
    expect bos.is_visible("Weave a word into row 1") and bos.is_visible("across · 25 guesses left")
    expect becomes_true(5s, () => anns.is_visible("Waiting for bo"))
  })
}

test "a newcomer follows an open challenge's link, joins and accepts" with scenarios, test_tabs {
  play(() => {
    anns = invited("ann").open_tab("/")
    anns.click("New game")
    anns.click("Send the challenge")
    anns.click("Copy the link")
    expect anns.is_visible("The link has been copied.")

    bos = open_tab(anns.address())
    join_by_form(bos, "bo")
    expect bos.is_visible("ann will play anyone") and not bos.is_visible("Decline")
    bos.click("Accept")
    expect bos.is_visible("Weave a word into row 1")
  })
}

test "a declined challenge is gone from both screens" with scenarios, test_tabs {
  play(() => {
    (ann, bo) = (invited("ann"), invited("bo"))
    address = "/games/{ann.send(Server.challenges.send(bo.id, :across, :crew))}"
    (anns, bos) = (ann.open_tab(address), bo.open_tab(address))
    bos.click("Decline")
    expect bos.address() == "/" and bos.count(css(".challenges li")) == 0
    expect becomes_true(5s, () => anns.has_text(css("body"), "It may have been called off"))
  })
}

// ## The kind of game

test "the challenge, the game and the list say which kind the challenger chose"
    with scenarios, test_tabs {
  (chosen, title) = each(("clues", "With clues"), ("plain", "Plain"))
  play(() => {
    (anns, bos) = (invited("ann").open_tab("/"), invited("bo").open_tab("/"))
    anns.click("New game")
    expect anns.value("Kind of game") == "clues"
    anns.type("Kind of game", chosen)
    anns.click("Send the challenge")
    expect anns.is_visible("{title} · You weave down · 15 guesses each")

    expect becomes_true(5s, () => bos.has_text(css(".challenges"), "{title} · You weave across"))
    bos.click("Accept")
    expect bos.is_visible("Weave a word into row 1") and bos.texts(css(".kind")) == [title]
    anns.visit("/")
    expect anns.texts(css(".game-card .kind")) == [title]
  })
}

test "a rematch keeps the kind, and swaps the sides" with scenarios, test_tabs {
  kind = each(Kind.clues, Kind.plain)
  play(() => {
    (ann, bo) = new_game(kind)
    ann.give_up()
    (anns, bos) = (ann.open_game(), bo.open_game())
    bos.click("Swap sides and play again")
    expect becomes_true(5s, () => anns.has_text(css(".ending"), "{kind.title} · You weave down"))
    anns.click("Accept")
    expect anns.is_visible("Waiting for bo") and anns.texts(css(".kind")) == [kind.title]
  })
}

// A page from before there were clues sends no kind with either call.
test "a challenge that doesn't say is plain, and nobody accepts a kind that they weren't shown"
    with scenarios {
  play(() => {
    (ann, bo) = (invited("ann"), invited("bo"))
    id = ann.send(Server.challenges.send(none, :across, :crew))
    expect bo.send(Server.challenges.accept(id, :clues)) fails e and e.message.contains("Reload")
    bo.send(Server.challenges.accept(id))
    expect bo.send(Server.games.mine()).under_way.map(it => it.kind) == [Kind.plain]

    with_clues = ann.send(Server.challenges.send(none, :across, :crew, :clues))
    expect bo.send(Server.challenges.accept(with_clues)) fails e and e.message.contains("Reload")
    bo.send(Server.challenges.accept(with_clues, :clues))
  })
}
