// Everyone's record, from the games that are over.
import fields
import server/backend { User }
import server/store
import ./access
import ./account
import ./state { State }

pub data Standing {
  id: Text,
  name: Text,
  won: Int = 0,
  drawn: Int = 0,
  lost: Int = 0,
  points: Int = 0,
}

pub Standing is fields.Fields

export query all(_user: User, db: State) -> List<Standing> {
  claim never uses store.Table.all

  var by_player = Map<Text, Standing>()
  for final in access.final_scores(db) {
    id = final.player_id
    edit standing = by_player.get_or_insert(id, Standing { id, name: account.name_of(db, id) })
    standing.points += final.points
    match final.outcome {
      :won => standing.won += 1
      :drawn => standing.drawn += 1
      :lost => standing.lost += 1
    }
  }

  by_player.values()
}
