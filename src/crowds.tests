// What a screen costs on a server that has a long past.
import tasks
import server/backend { fake_user }
import server/private_rows { Private }
import ./duel { Duel }
import ./games
import ./standings
import ./state { Game, State }

// Bo has scored 5 in each game, and then given it up.
fn after_games(count: Int) -> State {
  var db = State {}, duel = Duel(:ankle)
  duel.weave(:across, 0, "SHEEP")
  duel.guess(:down, 0, "SHEEP")
  duel.give_up(:down)
  for name in ["ann", "bo", "cy"] { db.names.put(name, name) }
  for i in 0..count {
    (id, turn_began) = ("{i}", Moment.epoch() + 1m * i)
    db.games.put(id, Game { across_id: "ann", down_id: "bo", turn_began, duel: Private(id, duel) })
  }

  db
}

const small_request = tasks.Limits { memory: 1 << 20 }

test "the standings take little memory, however many games have been played" {
  db = after_games(20_000)
  everyone = tasks.isolated(limits: small_request, () => standings.all(fake_user("cy"), db))
  expect everyone.map(it => "{it.name} {it.won} {it.drawn} {it.lost} {it.points}")
    == ["ann 20000 0 0 0", "bo 0 0 20000 100000"]
}

test "the first screen takes little memory, however many games its member has finished" {
  db = after_games(20_000)
  basket =
    tasks.isolated(limits: small_request, () => games.mine(fake_user("ann"), db, Moment.epoch()))
  expect basket.finished.map(it => it.id) == List.filled_by(30, i => "{19_999 - i}")
}
