import tasks
import server/scenarios { anonymous, kill, start }
import ./main { play }
import ./people { invited, the_admin }
import ./players { new_game, spelled }
import ./games
import ./rulings

with scenarios

test "a player is sent their own words, and a rival's covered letters only once they've guessed them" {
  play(() => {
    (ann, bo) = new_game()
    ann.weave(0, "SHEEP")
    expect spelled(bo.game().board.theirs) == [".....", "", "", "", ""]

    bo.weave(2, "DARNS")
    ann.weave(3, "PATCH")
    expect spelled(ann.game().board.mine) == ["SHEEP", "", "", "PATCH", ""]
    expect spelled(ann.game().board.theirs) == ["", "", "...N.", "", ""]
    expect spelled(bo.game().board.theirs) == ["..E..", "", "", ".....", ""]

    bo.guess(0, "SHEEP")
    expect spelled(bo.game().board.theirs) == ["SHEEP", "", "", ".....", ""]
    expect spelled(ann.game().board.theirs) == ["", "", "...N.", "", ""]
    expect bo.game().board.mine.score == 4 and bo.game().board.theirs.score == 0
  })
}

test "a word that isn't in the list can be guessed, but not woven" {
  play(() => {
    (ann, bo) = new_game()
    expect ann.weave(0, "QZXJK") fails e and e.message.contains("isn't in the word list")
    ann.weave(0, "SHEEP")
    bo.guess(0, "QZXJK")
  })
}

test "a word has to be five letters, in either case" {
  play(() => {
    (ann, _) = new_game()
    expect ann.client.send(Server.moves.weave(ann.game_id, 0, 0, "sock")) fails e
      and e.message == "Use five letters, from A to Z."
    ann.client.send(Server.moves.weave(ann.game_id, 0, 0, "Socks"))
    expect spelled(ann.game().board.mine)[0] == "SOCKS"
  })
}

test "nobody moves out of turn, and nobody else can open the game or move in it" {
  play(() => {
    (ann, bo) = new_game()
    expect bo.weave(0, "DARNS") fails e and e.message == "It isn't your turn."
    ann.weave(0, "SHEEP")

    id = ann.game_id
    expect anonymous().send(Server.games.one(id)) fails e and e.kind is :signed_out
    for stranger in [invited("cy"), the_admin()] {
      expect stranger.send(Server.games.one(id)) fails e and e.kind is :not_found
      expect stranger.send(Server.moves.weave(id, 1, 0, "DARNS")) fails e and e.kind is :not_found
      expect stranger.send(Server.moves.guess(id, 1, 0, "SHEEP")) fails e and e.kind is :not_found
      expect stranger.send(Server.moves.give_up(id)) fails e and e.kind is :not_found
    }
  })
}

test "a move from a screen that has missed a turn is refused" {
  play(() => {
    (ann, bo) = new_game()
    ann.weave(0, "SHEEP")
    bo.weave(0, "DARNS")
    expect ann.client.send(Server.moves.weave(ann.game_id, 0, 1, "PATCH")) fails e
      and e.message.contains("has moved on")
  })
}

test "a right guess that's sent from three devices at once pays once" {
  play(() => {
    (ann, bo) = new_game()
    ann.weave(0, "SHEEP")
    guessing = Server.moves.guess(bo.game_id, 1, 0, "SHEEP")
    replies = simulate(only: [], () => tasks.map_index(3, _ => bo.client.post_call(guessing)))
    expect replies.count(reply => reply.status() == 200) == 1
    expect bo.game().board.mine.score == 5 and bo.game().board.mine.guesses_left == 9
  })
}

test "a guess counts once through crashes, disk failures and a restart" {
  play(() => {
    (ann, bo) = new_game()
    ann.weave(0, "SHEEP")
    guessing = Server.moves.guess(bo.game_id, 1, 0, "SHEEP")
    same_call = bo.client.with_header("idempotency-key", "first-guess")
    _ = simulate(() => same_call.post_call(guessing))
    same_call.send(guessing)
    kill()
    start([])
    expect bo.game().board.mine.score == 5 and bo.game().board.mine.guesses_left == 9
    ann.weave(1, "PATCH")
  })
}

test "giving up ends the game, uncovers every word and takes back a doubtful one" {
  play(() => {
    (ann, bo) = new_game()
    ann.weave(0, "SHEEP")
    bo.ask(0, "STEEK")
    ann.client.send(Server.moves.give_up(ann.game_id))
    expect bo.game().board.winner is some(:down) and spelled(bo.game().board.theirs)[0] == "SHEEP"
    expect bo.guess(0, "SHEEP") fails e and e.message == "This game is over."
    expect the_admin().send(Server.rulings.waiting()).is_empty()
  })
}
