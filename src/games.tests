// The game's screen, read back and compared with answers that were worked out by hand.
import test_tabs { BrowserTab, css }
import server/scenarios { becomes_true, wait }
import ../share/grid { lanes }
import ./main { play }
import ./people { invited }
import ./players {
  across_words, after_the_opening, down_words, game_between, many_games, new_game, standings_for,
  weave_everything,
}
import ./rulings

with scenarios

// The letters that are drawn on the sock, row by row.
fn drawn(tab: BrowserTab) -> List<Text> {
  lanes.map(row => {
    lanes
      .map(column => Text(tab.texts(css("[data-square='{row}-{column}']")).first() else "."))
      .join("")
  })
}

test "both players see the same sock, with a letter only where two threads cross" with test_tabs {
  play(() => {
    (ann, bo) = new_game()
    (anns, bos) = (ann.open_game(), bo.open_game())
    expect drawn(anns) == [".....", ".....", ".....", ".....", "....."]

    ann.weave(0, "SHEEP")
    bo.weave(2, "DARNS")
    ann.weave(3, "PATCH")
    for tab in [anns, bos] {
      expect becomes_true(5s, () => drawn(tab) == ["..E..", ".....", ".....", "..N..", "....."])
      expect tab.count(css(".across > .yarn")) == 2 and tab.count(css(".down > .yarn")) == 1
    }
  })
}

test "a full sock shows the top letters, the scores, and what each word is worth" with test_tabs {
  play(() => {
    (ann, bo) = new_game()
    weave_everything(ann, bo)
    ann.guess(0, "DARNS")
    bo.guess(2, "PATCH")
    ann.guess(1, "HEEDS")

    tab = bo.open_game()
    expect drawn(tab) == ["SHEWP", "AOPLL", "PETAH", "NNOTT", "TSIEE"]
    expect tab.texts(css(".points")) == ["2", "3"]
    expect tab.texts(css(".score small")) == ["down · 9 guesses left", "across · 8 guesses left"]
    expect tab.texts(css(".to-move strong")) == ["You"] and tab.title() == "Your turn with ann"
    expect tab.texts(css(".rack.across .tile")).join("") == "S?E?P?O?L?PATCH?N?T?T?I?E"
    expect tab.texts(css(".rack.down .tile")).join("") == "DARNSHEELSSPOOLWEAVECLOTH"
    expect tab.texts(css(".rack.down .showing")).join("") == "ANHESPOWAELT"
    expect tab.texts(css(".rack.across .worth")) == ["2 pts", "3 pts", "✓ 2", "3 pts", "2 pts"]
    expect tab.texts(css(".rack.down .worth")) == ["✓ 3", "2 pts", "3 pts", "2 pts", "3 pts"]
  })
}

test "two friends weave and guess from their screens" with test_tabs {
  play(() => {
    (ann, bo) = new_game()
    (anns, bos) = (ann.open_game(), bo.open_game())
    expect bos.is_visible("Waiting for ann") and bos.is_disabled("column 1, empty")
    anns.click("row 3, empty")
    anns.type("Your word", "patch")
    expect anns.texts(css(".slot.on-top")) == ["P", "T", "H"]
    anns.click("Weave")

    expect becomes_true(5s, () => bos.is_visible("ann wove row 3. Your turn."))
    bos.click(css("[data-spot=down-4]"))
    bos.type("Your word", "cloth")
    bos.click("Weave")

    expect becomes_true(5s, () => anns.is_visible("Weave a word into row 1"))
    anns.click("column 5, ? ? ? ? ?, worth 5")
    anns.type("Your guess", "socks")
    anns.click("Guess")

    expect becomes_true(5s, () => bos.is_enabled("row 3, ? ? ? ? H, worth 4"))
    bos.click("row 3, ? ? ? ? H, worth 4")
    expect bos.is_visible("Guess row 3 for 4 points")
    bos.type("Your guess", "patch")
    bos.click("Guess")
    expect bos.texts(css(".points")) == ["4", "0"]

    expect becomes_true(5s, () => anns.is_visible("Already tried: SOCKS"))
    expect anns.value("Your guess") == ""
    anns.click("Every move (4)")
    expect anns.texts(css(".history li")) == [
      "bo guessed PATCH in row 3, for 4 points!",
      "You tried SOCKS on column 5, and missed.",
      "bo wove column 5.",
      "You wove row 3.",
    ]
  })
}

test "a mistake is explained, keeps what was typed and costs no guess" with test_tabs {
  play(() => {
    (ann, bo) = new_game()
    weave_everything(ann, bo)
    tab = ann.open_game()
    tab.type("Your guess", "dar")
    tab.click("Guess")
    expect tab.is_visible("Use five letters, from A to Z.")
    tab.type("Your guess", "dranz")
    expect tab.has_text(css(".move"), "Check your spelling.")
    tab.click("Guess")
    expect tab.is_visible("That doesn't fit the letters that are showing.")
    expect tab.value("Your guess") == "dranz" and tab.is_visible("across · 10 guesses left")
  })
}

test "a player can type their word first, and then pick its lane" with test_tabs {
  play(() => {
    (ann, _) = new_game()
    tab = ann.open_game()
    tab.type("Your word", "sheep")
    tab.click("row 3, empty")
    expect tab.value("Your word") == "sheep"
    tab.click("Weave")
    expect tab.is_visible("row 3, S H E E P, worth 5")
  })
}

// Both players see a guess, so a word to weave mustn't turn up as one.
test "typing lasts for the turn, and stays with the weave or the guess that it was for"
    with test_tabs {
  set_time_limit(2m)
  spots = [
    "row 3, empty",
    "row 4, empty",
    "column 1, ? A ? ? ?, worth 4",
    "column 2, H ? ? ? ?, worth 4",
  ]
  picks = [each(0..4), each(0..4), 0, 1, 2, 3]
  play(() => {
    (ann, bo) = new_game()
    for lane in 0..2 {
      ann.weave(lane, across_words[lane])
      bo.weave(lane, down_words[lane])
    }

    tab = ann.open_game()
    var typed = Map<Text, Text>()
    for i, pick in picks {
      spot = spots[pick]
      (field, purpose) = if pick < 2 { ("Your word", "weave") } else { ("Your guess", spot) }
      tab.click(spot)
      expect tab.value(field) == (typed.get(purpose) else "")
      word = ["hands", "heels", "holes", "hooks", "hoops", "horns"][i]
      tab.type(field, word)
      typed[purpose] = word
    }

    tab.click("Guess")
    bo.weave(2, "SPOOL")
    expect becomes_true(5s, () => tab.is_visible("Already tried: HORNS"))
    expect tab.value("Your guess") == "" and not tab.screen().contains("hooks")
    tab.click("row 3, empty")
    expect tab.value("Your word") == ""
  })
}

test "a guess counts once, whatever the network does" with test_tabs {
  play(() => {
    (ann, bo) = new_game()
    weave_everything(ann, bo)
    tab = ann.open_game()
    tab.type("Your guess", "darns")
    tab.set_network(each(:lost_request(1), :lost_reply(1), :repeat(5s)))
    tab.click("Guess")
    wait(45s)
    expect tab.texts(css(".points")) == ["3", "0"] and tab.is_visible("across · 9 guesses left")
  })
}

test "a game is played to its end, and the rematch swaps the sides" with test_tabs {
  play(() => {
    (ann, bo) = new_game()
    weave_everything(ann, bo)
    for lane in lanes {
      ann.guess(lane, down_words[lane])
      bo.guess(lane, across_words[lane])
    }

    (anns, bos) = (ann.open_game(), bo.open_game())
    expect anns.texts(css(".ending h2")) == ["You won!"]
      and anns.texts(css(".points")) == ["13", "12"]
    expect bos.is_visible("ann won") and not bos.is_visible("Give up")

    bos.click("Swap sides and play again")
    expect becomes_true(5s, () => anns.is_visible("bo has challenged you"))
    anns.click("Accept")
    expect becomes_true(5s, () => bos.is_visible("Weave a word into row 1"))
    expect anns.texts(css(".score small")) == ["down · 10 guesses left", "across · 10 guesses left"]
  })
}

test "giving up asks first, and then uncovers the rival's words" with test_tabs {
  play(() => {
    (ann, bo) = new_game()
    ann.weave(0, "SHEEP")
    tab = bo.open_game()
    tab.click("Give up")
    tab.click("Keep playing")
    expect tab.is_visible("row 1, ? ? ? ? ?, worth 5")
    tab.click("Give up")
    tab.click("Yes, give up")
    expect tab.is_visible("ann won") and tab.has_text(css(".ending"), "You gave up.")
    expect tab.is_visible("row 1, S H E E P, worth 5")
  })
}

test "the first screen sorts a member's own games by whose turn it is" with test_tabs {
  play(() => {
    (ann, bo, cy, di) = (invited("ann"), invited("bo"), invited("cy"), invited("di"))
    expect ann.open_tab("/").has_text(css(".empty"), "nothing to mend")

    (ann_with_bo, bo_with_ann) = game_between(ann, bo)
    ann_with_bo.weave(0, "SHEEP")
    bo_with_ann.guess(0, "SHEEP")
    (ann_with_cy, _) = game_between(ann, cy)
    ann_with_cy.ask(0, "STEEK")
    _ = game_between(di, ann)
    _ = game_between(bo, cy)
    ((_, di_with_ann), (ann_with_cy_again, _)) = (game_between(ann, di), game_between(ann, cy))
    di_with_ann.give_up()
    ann_with_cy_again.give_up()

    tab = ann.open_tab("/")
    expect tab.texts(css("[aria-label='Your turn'] strong")) == ["bo"]
    expect tab.texts(css("[aria-label='Your turn'] .tally")) == ["0 to 5"]
    expect tab.count(css("rect.across")) == 1 and tab.count(css("rect.down")) == 0
    expect tab.texts(css("[aria-label='Waiting'] strong")) == ["di", "cy"]
    expect tab.texts(css("[aria-label='Recently finished'] strong")) == ["cy", "di"]
    expect tab.texts(css(".badge")) == ["Your turn", "Their turn", "With the host", "Lost", "Won"]
    expect bo.open_tab("/").texts(css("[aria-label='Waiting'] .tally")) == ["5 to 0"]
  })
}

test "a player is told when they go again, and isn't offered a guess that they don't have"
    with test_tabs {
  play(() => {
    (ann, bo) = new_game()
    misses = down_words + ["SOCKS", "BOOTS", "SHOES", "LACES", "SOLES"]
    for round, miss in misses {
      if round < 5 { ann.weave(round, across_words[round]) }
      bo.guess(0, miss)
    }

    tab = bo.open_game()
    expect tab.is_visible("You tried SOLES on row 1, and missed. ann has no move, so go again.")
    expect tab.is_visible("down · 0 guesses left") and tab.is_disabled("row 1, ? ? ? ? ?, worth 5")
    expect bo.guess(0, "SHEEP") fails e and e.message == "You have no guesses left."
  })
}

test "the list has every game under way, and the 30 that finished last" {
  play(() => {
    (ann, bo) = (invited("ann"), invited("bo"))
    began = many_games(33, ann, bo)
    for player in reverse began[1..] {
      wait(1m)
      player.give_up()
    }

    basket = ann.send(Server.games.mine())
    expect basket.under_way.map(it => it.id) == [began[0].game_id]
    expect basket.finished.map(it => it.id) == began[1..31].map(it => it.game_id)
  })
}

test "a question leaves a game's place and time in the list alone, and a ruling moves it" {
  play(() => {
    (ann, hal) = (invited("ann"), invited("hal", :host))
    (ann_with_bo, _) = game_between(ann, invited("bo"), :clues)
    wait(1h)
    _ = game_between(ann, invited("cy"), :clues)
    times = ann.send(Server.games.mine()).under_way.map(it => it.last_move)

    wait(1h)
    ann_with_bo.ask(0, "CAULK", "hal")
    listed_games = ann.send(Server.games.mine()).under_way
    expect listed_games.map(it => it.rival) == ["cy", "bo"]
    expect listed_games.map(it => it.last_move) == times

    hal.send(Server.rulings.allow(ann_with_bo.game_id, "CAULK"))
    expect ann.send(Server.games.mine()).under_way.map(it => it.rival) == ["bo", "cy"]
  })
}

test "a game that has left the list still opens by its link, and counts in the standings"
    with test_tabs {
  play(() => {
    (ann, bo) = after_the_opening()
    ann.guess(0, "DARNS")
    bo.give_up()
    later_ids = List.filled_by(30, _ => {
      wait(1m)
      (ann_again, _) = game_between(ann.account(), bo.account())
      ann_again.give_up()
      ann_again.game_id
    })

    expect ann.client.send(Server.games.mine()).finished.map(it => it.id) == later_ids.reversed()
    bos = bo.open_game()
    expect bos.is_visible("ann won") and bos.is_visible("row 1, S H E E P, worth 4")
    expect standings_for(ann)
      == ["ann: 1 won, 0 drawn, 30 lost, 5 points", "bo: 30 won, 0 drawn, 1 lost, 0 points"]
  })
}

// Whether these words can be read on a phone without scrolling.
fn says_at_the_top(tab: BrowserTab, words: Str) -> Bool {
  line = tab.bounding_box(css(".whose-turn", text: words))
  0.0 < line.y and line.y + line.height < tab.bounding_box(css(".shell nav")).y
}

test "on a phone, the first screenful says whose turn it is" with test_tabs {
  play(() => {
    (ann, bo) = new_game(each(:plain, :clues))
    (anns, bos) = (ann.open_game(:phone), bo.open_game(:phone))
    expect says_at_the_top(anns, "Your turn") and says_at_the_top(bos, "ann's turn")

    ann.weave(0, "SHEEP")
    bo.ask(0, "CAULK")
    expect becomes_true(5s, () => anns.is_visible("bo's turn, but a word is with the host"))
    ann.give_up()
    expect becomes_true(5s, () => bos.texts(css(".whose-turn")) == ["You won!"])
  })
}

test "on a phone, a finished game's first screenful says who won" with test_tabs {
  play(() => {
    (ann, bo) = after_the_opening()
    ann.guess(0, "DARNS")
    bo.give_up()
    expect says_at_the_top(ann.open_game(:phone), "You won!")
    expect says_at_the_top(bo.open_game(:phone), "ann won")
  })
}
