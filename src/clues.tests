// Games with clues, as the server plays them.
import tasks
import server/scenarios { kill, start }
import ../share/grid { lanes }
import ./main { play }
import ./moves
import ./people { invited }
import ./players { Player, after_the_opening, new_game, spelled }

with scenarios

// Each miss that a player is sent, with its clue and a dot for each place that wasn't counted.
fn misses(player: Player) -> List<Text> {
  player.game().board.moves.filter_map(move => {
    :missed(word) = move.deed else return none
    clue = move.clue else return Text(word)
    counted = lanes.map(place => if clue.counted.has(place) { "#" } else { "." }).join("")
    "{word} {clue.right} of {clue.counted.size} {counted}"
  })
}

test "both players are sent a miss's clue, which costs only the guess" {
  play(() => {
    (ann, bo) = after_the_opening()
    ann.guess(0, "BARNS")
    bo.guess(0, "SPEED")
    expect spelled(ann.game().board.theirs)[0] == "....."
      and spelled(bo.game().board.theirs)[0] == "S...."

    ann.guess(0, "DARNS")
    bo.guess(0, "SHEEP")
    for (player, score) in [(ann, 5), (bo, 4)] {
      expect misses(player) == ["BARNS 4 of 5 #####", "SPEED 2 of 4 .####"]
      expect player.game().board.mine.score == score and player.game().board.mine.guesses_left == 8
    }
  })
}

test "a clue stays as it was given, through later crossings, a restart and the game's end" {
  play(() => {
    (ann, bo) = after_the_opening()
    ann.guess(0, "SANDS")
    bo.weave(1, "HEELS")
    ann.weave(1, "WOOLY")
    bo.guess(0, "SLEEP")
    ann.guess(0, "BARNS")
    given: List<Text> = ["SANDS 2 of 5 #####", "SLEEP 3 of 4 .####", "BARNS 3 of 4 #.###"]
    expect misses(ann) == given and misses(bo) == given
    kill()
    start([])
    expect misses(ann) == given and misses(bo) == given
    bo.give_up()
    expect misses(ann) == given and misses(bo) == given
  })
}

test "a miss in a plain game has no clue, even after the game ends" {
  play(() => {
    (ann, bo) = new_game(:plain)
    ann.weave(0, "SHEEP")
    bo.guess(0, "AAAAA")
    expect misses(bo) == ["AAAAA"] and bo.game().board.mine.guesses_left == 9
    ann.give_up()
    expect misses(bo) == ["AAAAA"]
  })
}

test "three guesses that are sent at once get one clue, for one guess" {
  play(() => {
    (ann, _) = after_the_opening()
    sent = ["BARNS", "SANDS", "FAINT"].map(word => Server.moves.guess(ann.game_id, 2, 0, word))
    replies = simulate(only: [], () => tasks.map_index(3, i => ann.client.post_call(sent[i])))
    expect replies.map(reply => Int(reply.status())).sorted() == [200, 400, 400]
    expect misses(ann).size == 1 and ann.game().board.mine.guesses_left == 9
  })
}

// ## Refusals

const catch_up = "You've woven fewer words than your rival, so catch up before you guess."

test "a guess that isn't in the list is refused, costs nothing and is seen by nobody" {
  play(() => {
    (ann, bo) = after_the_opening()
    before = (ann.game(), bo.game())
    expect ann.guess(0, "AAAAA") fails e and e.message.starts_with("That isn't in the word list")
    expect ann.guess(0, "CAULK") fails e and e.message.starts_with("That isn't in the word list")
    expect (ann.game(), bo.game()) == before
    expect ann.game().board.turn is :across and ann.game().board.mine.guesses_left == 10
  })
}

test "a player who is behind gets the same refusal for a right guess and a wrong one" {
  play(() => {
    (ann, bo) = after_the_opening()
    ann.guess(0, "SANDS")
    bo.weave(1, "HEELS")
    before = (ann.game(), bo.game())
    expect ann.guess(0, "DARNS") fails e and e.message == catch_up
    expect ann.guess(0, "BARNS") fails e and e.message == catch_up
    expect (ann.game(), bo.game()) == before
    expect ann.game().board.turn is :across and ann.game().board.mine.guesses_left == 9
    ann.give_up()
  })
}

test "a doubtful word counts once it's woven, and a guess at it needn't be in the list" {
  play(() => {
    ((ann, bo), hal) = (new_game(:clues), invited("hal", :host))
    ann.weave(0, "SHEEP")
    bo.ask(0, "CAULK", "hal")
    bo.take_back("CAULK")
    expect bo.guess(0, "SHEEP") fails e and e.message == catch_up

    bo.weave_by_ruling(0, "CAULK", hal)
    ann.guess(0, "AAAAA")
    expect bo.guess(0, "SEEEE") fails e and e.message.contains("word list")
    bo.guess(0, "SHEEP")
    ann.guess(0, "CAULK")
    expect misses(ann) == ["AAAAA 1 of 5 #####"]
    expect ann.game().board.mine.score == 5 and bo.game().board.mine.score == 4
  })
}
