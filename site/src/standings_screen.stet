// Who has won the most.
import extra/data_table { column }
import ../../src/standings
import ./layout { Shell }

view StandingsScreen() at "/standings" in Shell {
  live everyone = await Server.standings.all()
  live columns = [
    column("name", "Darner"), column("won", "Won"), column("drawn", "Drawn"),
    column("lost", "Lost"), column("points", "Points"),
  ]
  live ranking = data_table.table(
    @everyone,
    standing => standing.id,
    @columns,
    default_sort: "-won,-points",
    is_paged: false,
  )

  <title>"Standings"</title>
  <header>
    <hgroup><h1>"Standings"</h1><p>"Finished games only, by wins and then by points."</p></hgroup>
  </header>
  if @everyone.is_empty() {
    <p class="empty">"Nobody has finished a sock yet."</p>
  } else {
    <data_table.Table table={@ranking} label="Standings" style.max-height="70dvh"/>
  }
}
