// What the game's screen shows of a game with clues.
import test_tabs { css }
import server/scenarios { becomes_true }
import ./main { play }
import ./players { after_the_opening }

with scenarios

test "both players read a clue with its guess, and among the moves after the end" with test_tabs {
  play(() => {
    (ann, bo) = after_the_opening()
    ann.guess(0, "BARNS")
    (anns, bos) = (ann.open_game(), bo.open_game())
    expect anns.is_visible("You tried BARNS on column 1, and got 4 of 5.")
    expect bos.is_visible("ann tried BARNS on column 1, and got 4 of 5. Your turn.")

    bo.give_up()
    expect becomes_true(5s, () => bos.is_visible("ann won"))
    bos.click("Every move (3)")
    expect bos.texts(css(".history li"))[0] == "ann tried BARNS on column 1, and got 4 of 5."
  })
}

test "a guess that isn't in the list is refused with the reason" with test_tabs {
  play(() => {
    tab = after_the_opening().0.open_game()
    tab.click("column 1, ? ? ? ? ?, worth 5")
    tab.type("Your guess", "aaaaa")
    tab.click("Guess")
    expect tab.is_visible(
      "That isn't in the word list, so it can't be guessed in a game with clues."
    )
    expect tab.is_visible("across · 10 guesses left")
  })
}

test "a player who is behind is offered no guess, and is told why" with test_tabs {
  play(() => {
    (ann, bo) = after_the_opening()
    tab = ann.open_game()
    tab.click("column 1, ? ? ? ? ?, worth 5")
    expect tab.count(css(".pace")) == 0
    ann.guess(0, "SANDS")
    bo.weave(1, "HEELS")
    why = "You've woven fewer words than bo, so you can't guess until you've caught up."
    expect becomes_true(5s, () => tab.is_visible(why))
    expect not tab.is_visible("Your guess") and not tab.is_visible("Pick a word to guess")

    tab.type("Your word", "wooly")
    tab.click("Weave")
    bo.guess(0, "SLEEP")
    expect becomes_true(5s, () => tab.is_visible("Guess column 1 for 4 points"))
    expect not tab.is_visible(why)
  })
}
