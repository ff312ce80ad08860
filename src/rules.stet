// The rules that every change to the saved data has to pass. Each part has one subject's rules, and
// then the functions that they call. `State.rules` runs them, and rules.tests breaks each on
// purpose.
//
// A `guard_rule` is checked on every change. A `keeps_rule` is too, and the `proved require` after
// it has it proved of every route.
//
// The rules check the rest of the server, so they repeat some of its counts and its time limits on
// purpose. If they shared those, one slip would change both.
part rules/names, rules/challenges, rules/hosts, rules/words, rules/turns, rules/clues
part rules/endings

import server/saved_state { Tx }
import ../share/grid { Lane, Side, lanes }
import ../share/words { Word }
import ./duel { Deed, Duel, Move }
import ./name_looks
import ./questions { Question }
import ./roles { Role }
import ./sock { Sock, Thread }
import ./state { Game, State, contents, max_games_under_way }

// Tests each duel that a change has touched, as it was and as it is. A new one is compared with an
// empty sock.
fn all_duels(before: State, after: State, holds: fn(Duel, Duel) -> Bool) -> Bool {
  after.games.all_changes(before.games, (_, old_game, new_game) => {
    new_duel = contents(new_game?.duel else return false)
    game = old_game else return holds(Duel(new_duel.length, new_duel.kind), new_duel)
    holds(contents(game.duel), new_duel)
  })
}

fn in_every_lane(holds: fn(Side, Lane) -> Bool) -> Bool {
  lanes.all(lane => holds(:across, lane) and holds(:down, lane))
}

fn new_move(before: Duel, after: Duel) -> Move? { after.moves.get(before.moves.size) }

fn clock_restarted(db: State, id: Str) -> Moment? {
  contents(try db.questions.get(id)).clock_restarted()
}
