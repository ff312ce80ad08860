// A turn's seven days, and claiming a game after them.
import tasks
import test_tabs { css }
import server/scenarios { checkpoint, wait }
import ./games
import ./main { play }
import ./moves
import ./people { Account, invited, the_admin }
import ./players { Player, new_game, queue_of, standings_for }
import ./rulings

with scenarios

fn claims(player: Player) -> Bool {
  player.client.send(Server.moves.claim_win(player.game_id)) catch e {
    expect e.message.contains("seven days")
    return false
  }

  player.game().board.winner == player.game().board.mine.side
}

test "a game can be claimed seven days after its last move, by the player who is waiting" {
  play(() => {
    (ann, bo) = new_game()
    claiming = Server.moves.claim_win(ann.game_id)
    wait(48h)
    ann.weave(0, "SHEEP")
    wait(167h)
    expect not ann.game().may_claim_win
    expect ann.client.send(claiming) fails e and e.message.contains("seven days")

    wait(1h)
    expect bo.client.send(claiming) fails e and e.message.contains("seven days")
    ann.client.send(claiming)
    expect bo.game().board.ending is some(:abandoned(:down)) and not ann.game().may_claim_win
  })
}

test "a late move still counts if the game hasn't been claimed" {
  play(() => {
    (ann, bo) = new_game()
    wait(200h)
    expect bo.game().may_claim_win
    ann.weave(0, "SHEEP")
    expect bo.client.send(Server.moves.claim_win(bo.game_id)) fails e and e.kind is :invalid
  })
}

test "when a late guess meets a claim, only one of them counts" {
  play(() => {
    (ann, bo) = new_game()
    ann.weave(0, "SHEEP")
    wait(168h)
    clients = [bo.client, ann.client]
    sent = [Server.moves.guess(bo.game_id, 1, 0, "SHEEP"), Server.moves.claim_win(ann.game_id)]
    replies = simulate(only: [], () => tasks.map_index(2, i => clients[i].post_call(sent[i])))
    expect replies.map(reply => Int(reply.status())).sorted() == [200, 400]

    board = bo.game().board
    if replies[0].status() == 200 {
      expect board.ending is none and board.mine.score == 5
    } else {
      expect board.ending is some(:abandoned(:down)) and board.mine.score == 0
    }
  })
}

test "one player is shown the deadline, and the other can claim the win after it" with test_tabs {
  play(() => {
    (ann, bo) = new_game()
    wait(169h)
    (anns, bos) = (ann.open_game(), bo.open_game())
    expect anns.has_text(css("main"), "Mar 8, 2027") and not anns.is_visible("Claim the win")
    bos.click("Claim the win")
    expect bos.is_visible("You won!")
      and bos.has_text(css(".ending"), "ann didn't move for seven days.")
  })
}

test "a disabled player's game is claimed after the usual seven days" with test_tabs {
  play(() => {
    ((ann, bo), hal) = (new_game(:clues), invited("hal", :host))
    ann.weave(0, "SHEEP")
    hal.send(Server.people.set_disabled(bo.id, true))
    wait(167h)
    expect not claims(ann)
    wait(1h)
    expect claims(ann)

    anns = ann.open_game()
    expect anns.is_visible("You won!")
    expect anns.has_text(css(".ending"), "bo didn't move for seven days.")
    expect standings_for(ann)
      == ["ann: 1 won, 0 drawn, 0 lost, 0 points", "bo: 0 won, 0 drawn, 1 lost, 0 points"]
  })
}

// ## Asking a host
// Hours count from the start of Ann's turn.

data Scene { ann: Player, bo: Player, hal: Account, hours: Hours }

fn new_scene() -> Scene {
  (hal, (ann, bo)) = (invited("hal", :host), new_game())
  Scene { ann, bo, hal, hours: Hours { start: ann.game().deadline - 168h } }
}

// Each call takes a few milliseconds, so a scene only tells whole hours.
data Hours { start: Moment }

fn Hours.of(self, moment: Moment) -> Int { (moment - @start).ms() / 3_600_000 }

fn Hours.wait_until(self, hour: Int, early_by: Duration = 0s) {
  now = Moment.epoch() + Duration.from_ms(checkpoint().at)
  wait(1h * (hour - @of(now)) - early_by)
}

test "a player doesn't lose to a claim while a slow host has their word" {
  play(() => {
    Scene { ann, bo, hal, hours } = new_scene()
    hours.wait_until(100)
    ann.ask(0, "CAULK", "hal")
    hours.wait_until(171)
    expect queue_of(hal) == ["CAULK"] and not claims(bo)

    hours.wait_until(172)
    expect queue_of(hal).is_empty()
    for ruling in [
      Server.rulings.allow(ann.game_id, "CAULK"),
      Server.rulings.refuse(ann.game_id, "CAULK", ""),
    ] {
      expect hal.send(ruling) fails e and e.kind is :not_found
    }

    expect ann.game().question?.fate is some(:unruled)
    expect ann.client.send(Server.games.mine()).under_way[0].status is :my_turn
    expect bo.client.send(Server.games.mine()).under_way[0].status is :their_turn
    expect bo.game().question is none and not bo.game().is_with_host
    hours.wait_until(267)
    expect not claims(bo)
    hours.wait_until(268)
    expect claims(bo) and ann.game().question is none
    expect not bo.client.post_call(Server.games.one(bo.game_id)).contains("CAULK")
  })
}

test "a later question doesn't move the deadline, and needs 96 hours" {
  play(() => {
    ivy = invited("ivy", :host)
    Scene { ann, bo, hours, .. } = new_scene()
    hours.wait_until(10)
    ann.ask(0, "CAULK", "hal")
    hours.wait_until(11)
    ann.take_back("CAULK")
    expect hours.of(ann.game().deadline) == 178

    hours.wait_until(82, early_by: 1s)
    ann.ask(0, "ADIEU", "ivy")
    ivy.send(Server.rulings.refuse(ann.game_id, "ADIEU", ""))
    wait(1h + 1s)
    expect ann.ask(0, "ABATE", "hal") fails e and e.message.contains("too late to ask again")
    expect hours.of(ann.game().deadline) == 178
    if each(true, false) { return ann.weave(0, "SHEEP") }

    hours.wait_until(178)
    expect claims(bo)
  })
}

test "each turn's first question restarts its seven days, even if they had run out" {
  play(() => {
    Scene { ann, bo, hal, hours } = new_scene()
    hours.wait_until(168)
    expect bo.game().may_claim_win
    hours.wait_until(200)
    ann.ask(0, "CAULK", "hal")
    expect hours.of(ann.game().deadline) == 368 and not bo.game().may_claim_win
    hours.wait_until(271)
    hal.send(Server.rulings.allow(ann.game_id, "CAULK"))
    expect hours.of(bo.game().deadline) == 439
    hours.wait_until(280)
    bo.weave(0, "DARNS")
    hours.wait_until(300)
    ann.ask(1, "ADIEU", "hal")
    expect hours.of(ann.game().deadline) == 468
  })
}

test "a word comes back after 72 hours from a host who has been demoted" {
  play(() => {
    Scene { ann, hal, hours, .. } = new_scene()
    ann.ask(0, "CAULK", "hal")
    hours.wait_until(1)
    the_admin().send(Server.people.set_role(hal.id, :member))
    hours.wait_until(71)
    expect ann.game().question?.fate is some(:waiting)
    hours.wait_until(72)
    expect ann.game().question?.fate is some(:unruled)
    ann.weave(0, "SHEEP")
  })
}

test "both players are shown the deadline, and open screens follow a word that comes back"
    with test_tabs {
  play(() => {
    Scene { ann, bo, hal, hours } = new_scene()
    hours.wait_until(48)
    ann.ask(0, "CAULK", "hal")
    hours.wait_until(120, early_by: 1m)
    (anns, bos) = (ann.open_game(), bo.open_game())
    (basket, hals) = (ann.client.open_tab("/"), hal.open_tab("/rulings"))
    expect anns.has_text(css("main"), "If you haven't moved by Mar 10, 2027")
    expect bos.has_text(css("main"), "If ann hasn't moved by Mar 10, 2027")
    expect anns.has_text(css("main"), "If there's no ruling by Mar 6, 2027")
    expect not anns.has_text(css("main"), "doesn't count as a move")
    expect hals.is_visible("CAULK") and basket.texts(css(".badge")) == ["With the host"]

    wait(65s)
    expect anns.is_visible("The host didn't rule on CAULK in time.")
    expect hals.is_visible("No words are waiting for you.")
    expect basket.texts(css(".badge")) == ["Your turn"]
    expect bos.is_visible("Waiting for ann") and not bos.has_text(css("main"), "in time")

    anns.type("Your word", "adieu")
    anns.type("Host to ask", ann.host_id("hal"))
    anns.click("Ask the host")
    expect anns.has_text(css(".move"), "less than 96 hours of your turn are left")

    // An open tab asks every two seconds, which is too often for a wait of days.
    for tab in [anns, bos, basket, hals] { tab.close() }
    wait(96h)
    expect bo.open_game().has_text(css("main"), "ann had until Mar 10, 2027")
  })
}
