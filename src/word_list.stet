// The part of the word list that isn't built into the page.
import server/backend { User }
import server/private_rows
import server/store
import ./state { State }

// They come in alphabetical order, with nothing to say which games they came from.
export query joined(_user: User, db: State) -> List<Text> {
  claim never uses store.Table.all
  claim never uses private_rows.read_as

  Set.of(db.games.all_by(it => it.joined).map(row => row.walk_key())).keys()
}
