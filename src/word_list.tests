// Words that join the word list, on the server and on the screens.
import tasks
import test_tabs { css }
import server/scenarios { anonymous, becomes_true, kill, start, wait }
import ../share/grid { Lane }
import ../share/kind { Kind }
import ../share/words { Word }
import ./main { play }
import ./moves
import ./people { invited, the_admin }
import ./players {
  Player, after_a_ruling, game_between, new_game, play_earlier_game, queue_of, spelled,
}
import ./rulings

with scenarios

const needs_a_host = "That isn't in the word list, so a host has to allow it."
const no_fishing = "That isn't in the word list, so it can't be guessed in a game with clues."

fn cy_and_di(kind: Kind = :clues) -> (Player, Player) {
  game_between(invited("cy"), invited("di"), kind)
}

// Whether the rival's word in the first lane has a host's mark.
fn sees_a_mark(player: Player) -> Bool {
  (player.game().board.theirs.threads[0] else never).is_marked
}

test "an allowed word is woven with no ruling or mark, and guessed like any listed word" {
  play(() => {
    hal = invited("hal", :host)
    _ = play_earlier_game(hal)
    (cy, di) = cy_and_di()
    cy.weave(0, "CAULK")
    expect queue_of(hal).is_empty() and not sees_a_mark(di)

    di.weave(0, "DARNS")
    cy.guess(0, "BARNS")
    expect di.guess(0, "CAAAA") fails e and e.message == no_fishing
    expect di.game().board.mine.guesses_left == 10
    di.guess(0, "CAULK")
    expect di.game().board.mine.score == 4
  })
}

test "a word stays in the list after its host has gone, and keeps its mark in its own game" {
  play(() => {
    (hal, admin) = (invited("hal", :host), the_admin())
    (ann, bo) = play_earlier_game(hal)
    admin.send(
      each(Server.people.set_role(hal.id, :member), Server.people.set_disabled(hal.id, true))
    )
    kill()
    start([])

    (again, _) = game_between(ann.account(), bo.account(), :plain)
    expect again.ask(0, "CAULK") fails e and e.message.starts_with("That's in the word list")
    again.weave(0, "CAULK")
    expect sees_a_mark(ann)
  })
}

test "a word that was refused, taken back or left unruled doesn't join" {
  play(() => {
    ((ann, bo), hal) = (new_game(:clues), invited("hal", :host))
    ann.ask(0, "ADIEU", "hal")
    hal.send(Server.rulings.refuse(ann.game_id, "ADIEU", ""))
    ann.ask(0, "EMOJI", "hal")
    ann.take_back("EMOJI")
    ann.ask(0, "ABATE", "hal")
    wait(72h)
    expect ann.game().question?.fate == :unruled
    ann.give_up()

    (again, _) = game_between(ann.account(), bo.account(), :clues)
    expect again.weave(0, "ADIEU") fails e and e.message == needs_a_host
    expect again.weave(0, "EMOJI") fails e and e.message == needs_a_host
    expect again.weave(0, "ABATE") fails e and e.message == needs_a_host
  })
}

test "a question stays with its host when its word joins, and ends in any of the usual ways" {
  play(() => {
    ((cy, di), hal) = (cy_and_di(), invited("hal", :host))
    cy.ask(0, "CAULK", "hal")
    asked = cy.game()
    wait(1h)
    _ = play_earlier_game(hal)
    expect queue_of(hal) == ["CAULK"] and cy.game() == asked

    fate = each("taken back", "refused", "allowed")
    match fate {
      "taken back" => cy.take_back("CAULK")
      "refused" => hal.send(Server.rulings.refuse(cy.game_id, "CAULK", ""))
      else => hal.send(Server.rulings.allow(cy.game_id, "CAULK"))
    }

    if fate != "allowed" { cy.weave(0, "CAULK") }
    expect spelled(cy.game().board.mine)[0] == "CAULK" and sees_a_mark(di) == (fate == "allowed")
  })
}

test "an allowed word joins when it's guessed or its game ends, and not while it's hidden" {
  play(() => {
    ((cy, _), (ann, bo)) = (cy_and_di(:plain), after_a_ruling(invited("hal", :host)))
    ann.guess(0, "CHALK")
    bo.guess(0, "SHEEP")
    expect cy.weave(0, "CAULK") fails e and e.message == needs_a_host

    match each("guessed", "given up", "claimed") {
      "guessed" => ann.guess(0, "CAULK")
      "given up" => ann.give_up()
      else => {
        wait(168h)
        bo.client.send(Server.moves.claim_win(bo.game_id))
      }
    }

    cy.weave(0, "CAULK")
  })
}

test "a word that's hidden in two games joins when one ends, and stays hidden in the other" {
  play(() => {
    (bo, hal) = (invited("bo"), invited("hal", :host))
    (ann, bo_with_ann) = game_between(invited("ann"), bo, :clues)
    (cy, bo_with_cy) = game_between(invited("cy"), bo, :clues)
    for (across, down) in [(ann, bo_with_ann), (cy, bo_with_cy)] {
      across.weave(0, "SHEEP")
      down.weave_by_ruling(0, "CAULK", hal)
    }

    expect ann.client.send(Server.word_list.joined()).is_empty()
    cy.give_up()
    expect ann.client.send(Server.word_list.joined()) == ["CAULK"]
    expect sees_a_mark(ann) and spelled(ann.game().board.theirs)[0] == "....."
    ann.guess(0, "CAULK")
    expect ann.game().board.mine.score == 5
  })
}

test "a guess at a marked word still needn't be listed, once that word has joined" {
  play(() => {
    ((cy, di), hal) = (cy_and_di(), invited("hal", :host))
    cy.weave_by_ruling(0, "CAULK", hal)
    di.weave(0, "DARNS")
    cy.guess(0, "BARNS")
    _ = play_earlier_game(hal)
    di.guess(0, "CAAAA")
    expect sees_a_mark(di) and di.game().board.moves[3].clue?.right == 1

    // A guess doesn't join the list, though it was accepted.
    cy.give_up()
    (again, _) = game_between(cy.account(), di.account())
    expect again.weave(0, "CAAAA") fails e and e.message == needs_a_host
  })
}

test "when a word joins just as it's asked about and woven, at most one of those is saved" {
  play(() => {
    ((cy, di), hal) = (cy_and_di(), invited("hal", :host))
    (ann, _) = after_a_ruling(hal)
    sent = [
      (ann.client, Server.moves.guess(ann.game_id, 2, 0, "CAULK")),
      (cy.client, Server.rulings.ask(cy.game_id, 0, 0, "CAULK", hal.id)),
      (cy.client, Server.moves.weave(cy.game_id, 0, 0, "CAULK")),
    ]
    replies = simulate(only: [], () => tasks.map_index(3, i => sent[i].0.post_call(sent[i].1)))
    statuses = replies.map(reply => Int(reply.status()))
    expect statuses is [200, 200, 400] | [200, 400, 200] | [200, 400, 400]
    expect (queue_of(hal) == ["CAULK"]) == (statuses[1] == 200)

    if statuses[1] == 200 { cy.take_back("CAULK") }
    if statuses[2] != 200 { cy.weave(0, "CAULK") }
    expect spelled(cy.game().board.mine)[0] == "CAULK" and not sees_a_mark(di)
  })
}

test "each word that has joined is sent once, in order, whichever side wove it" {
  play(() => {
    ((cy, di), hal) = (cy_and_di(), invited("hal", :host))
    turns: [(Player, Lane, Word)] = [
      (cy, 4, "EMOJI"),
      (di, 2, "EMOJI"),
      (cy, 1, "CAULK"),
      (di, 3, "ADIEU"),
    ]
    for (player, lane, word) in turns { player.weave_by_ruling(lane, word, hal) }

    expect cy.client.send(Server.word_list.joined()).is_empty()
    _ = play_earlier_game(hal)
    expect cy.client.send(Server.word_list.joined()) == ["CAULK"]
    cy.guess(2, "EMOJI")
    expect cy.client.send(Server.word_list.joined()) == ["CAULK", "EMOJI"]
    cy.give_up()
    expect cy.client.send(Server.word_list.joined()) == ["ADIEU", "CAULK", "EMOJI"]
  })
}

// ## Through the page

const check_spelling = "Check your spelling. That isn't in the word list, and this word is."

test "the form for a weave offers no host for a word that has joined" with test_tabs {
  play(() => {
    ((cy, di), hal) = (cy_and_di(), invited("hal", :host))
    is_open_before = each(false, true)
    if not is_open_before { _ = play_earlier_game(hal) }
    cys = cy.open_game()
    cys.type("Your word", "caulk")
    if is_open_before {
      expect cys.texts(css(".move button")) == ["Ask the host"]
      _ = play_earlier_game(hal)
      wait(5s)
    }

    expect cys.texts(css(".move button")) == ["Weave"] and not cys.is_visible("Host to ask")
    cys.click("Weave")
    expect cys.is_visible("You wove row 1.") and queue_of(hal).is_empty()

    di.weave(0, "DARNS")
    cy.guess(0, "BARNS")
    dis = di.open_game()
    dis.click("row 1, C ? ? ? ?, worth 4")
    expect not dis.has_text(css("main"), "host")
  })
}

test "the form for a guess stops warning about a word when it joins, with no reload"
    with test_tabs {
  play(() => {
    (cy, di) = cy_and_di()
    cy.weave(0, "CHALK")
    di.weave(0, "DARNS")
    cy.guess(0, "BARNS")
    dis = di.open_game()
    dis.click("row 1, C ? ? ? ?, worth 4")
    dis.type("Your guess", "caulk")
    dis.click("Guess")
    expect dis.is_visible(no_fishing) and dis.is_visible(check_spelling)

    _ = play_earlier_game(invited("hal", :host))
    expect becomes_true(5s, () => not dis.is_visible(check_spelling))
    expect not dis.has_text(css("main"), "word list") and dis.value("Your guess") == "caulk"
    dis.click("Guess")
    expect dis.is_visible("You tried CAULK on row 1, and got 2 of 4.")
    expect dis.is_visible("down · 9 guesses left")
  })
}

test "the host's screen and How to play say that an allowed word joins for good" with test_tabs {
  play(() => {
    admin = the_admin()
    for tab in [
      admin.open_tab("/rulings"),
      admin.open_tab("/how-to-play"),
      anonymous().open_tab("/"),
    ] {
      expect tab.has_text(
        css("main"),
        "for good, for everyone, once it's been guessed or its game is over.",
      )
    }
  })
}
