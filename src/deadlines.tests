// How asking a host bears on a turn's seven days. Hours count from the start of Ann's turn.
import server/scenarios { wait }
import ./main { play }
import ./moves
import ./players { new_game }

with scenarios

test "a player doesn't lose to a claim while a slow host has their word" {
  play(() => {
    (ann, bo) = new_game()
    wait(100h)
    ann.ask(0, "CAULK")
    wait(71h)
    expect bo.client.send(Server.moves.claim_win(bo.game_id)) fails e and e.kind is :invalid
  })
}
