// A member's games, as cards.
import widgets/relative_time { RelativeTime }
import ../../share/grid
import ../../src/games { ListedGame }

pub view GameList(title: Str, listed: [ListedGame]) {
  if listed.is_empty() { return }

  <section aria-label={title}>
    <h2>{title}</h2>
    <div class="cards">
      for game in listed { <GameCard game={game}/> }
    </div>
  </section>
}

view GameCard(game: ListedGame) {
  <a class="card game-card" href="/games/{game.id}">
    <Patch game={game}/>
    <div>
      <strong>{game.rival}</strong>
      <span class="tally">"{game.my_score} to {game.their_score}"</span>
      <small class="muted">
        <span class="kind">{game.kind.title}</span>
        " · "
        <RelativeTime at={game.last_move} is_past={true}/>
      </small>
    </div>
    match game.status {
      :my_turn => <span class="badge primary">"Your turn"</span>
      :their_turn => <span class="badge">"Their turn"</span>
      :with_host => <span class="badge warning">"With the host"</span>
      :over(:won) => <span class="badge success">"Won"</span>
      :over(:lost) => <span class="badge">"Lost"</span>
      :over(:drawn) => <span class="badge">"Drawn"</span>
    }
  </a>
}

// A thumbnail of how far the mending has got.
view Patch(game: ListedGame) {
  <svg viewBox="0 0 60 60" aria-hidden="true">
    <rect x="4" y="4" width="52" height="52" rx="8" fill="#2e2622"/>
    for lane in game.rows {
      <rect class="across" y={7 + lane * 10} width="60" height="6" rx="3"/>
    }
    for lane in game.columns {
      <rect class="down" x={7 + lane * 10} width="6" height="60" rx="3"/>
      for row in game.rows if grid.lies_on_top(:across, row, lane) {
        <rect class="across over" x={6 + lane * 10} y={7 + row * 10} width="8" height="6"/>
      }
    }
  </svg>
}
