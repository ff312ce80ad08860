// Everyone's record, from the games that are over.
import fields
import server/backend { User }
import server/store
import ./account
import ./duel { Outcome }
import ./state { State }

pub data Standing { id: Text, name: Text, won: Int, drawn: Int, lost: Int, points: Int }

pub Standing is fields.Fields

export query all(_user: User, db: State) -> List<Standing> {
  claim never uses store.Table.all except [account.member_ids]

  everyone = account.member_ids(db).map(id => standing_of(db, id))
  everyone.filter(it => it.won + it.drawn + it.lost > 0)
}

fn standing_of(db: State, id: Str) -> Standing {
  Standing {
    id,
    name: account.name_of(db, id),
    won: count_games(db, id, :won),
    drawn: count_games(db, id, :drawn),
    lost: count_games(db, id, :lost),
    points: Outcome.all.sum(outcome => Int(db.games.sum_by(it => it.outcome, (id, Int(outcome))))),
  }
}

fn count_games(db: State, id: Str, outcome: Outcome) -> Int {
  db.games.count_by(it => it.outcome, (id, Int(outcome)))
}
