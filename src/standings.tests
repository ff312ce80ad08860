import test_tabs { css }
import server/scenarios
import ../share/grid { lanes }
import ./main { play }
import ./people { invited }
import ./players { Player, across_words, down_words, game_between }

// Both end on 13. Down makes up for Across's extra letter by guessing row 1 before crossing its P.
fn play_to_a_draw(across: Player, down: Player) {
  for lane in 0..4 {
    across.weave(lane, across_words[lane])
    down.weave(lane, down_words[lane])
  }

  across.weave(4, across_words[4])
  for lane in lanes {
    if lane == 1 { down.weave(4, down_words[4]) } else { down.guess(lane, across_words[lane]) }
    across.guess(lane, down_words[lane])
  }

  down.guess(1, across_words[1])
}

test "the standings add up finished games, in order of wins and then points"
    with scenarios, test_tabs {
  play(() => {
    (ann, bo, cy) = (invited("ann"), invited("bo"), invited("cy"))
    expect ann.open_tab("/standings").is_visible("Nobody has finished a sock yet.")

    (across, down) = game_between(ann, bo)
    play_to_a_draw(across, down)
    expect across.open_game().texts(css(".whose-turn, .ending h2"))
      == ["It's a draw", "It's a draw"]

    // Bo scores 5 in each of two games with Cy. He gives one up, and the other isn't over.
    for gives_up in [true, false] {
      (weaver, guesser) = game_between(cy, bo)
      weaver.weave(0, "SHEEP")
      guesser.guess(0, "SHEEP")
      if gives_up { guesser.give_up() }
    }

    cells = ann.open_tab("/standings").texts(css("tbody td, tbody th"))
    expect cells.join(" ") == "cy 1 0 0 0 bo 0 1 1 18 ann 0 1 0 13"
  })
}
