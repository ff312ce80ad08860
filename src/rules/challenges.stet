// How a challenge is sent, and becomes a game.
part of rules

pub fn check_challenges(before: State, after: State, edit tx: Tx) {
  State { challenges, games, .. } = after

  is_own_offer = challenges.all_changes(
    before.challenges,
    (_, _, offer) => offer is none or offer?.from_id == tx.user_id,
  )
  kept_own_offer = tx.keeps_rule("nobody can send a challenge for someone else", is_own_offer)
  proved require kept_own_offer

  were_agreed = games.all_changes(
    before.games,
    (id, _, new_game) => new_game is some(game) and is_agreed(before, id, game, tx.user_id),
  )
  kept_agreed = tx.keeps_rule("a game is between two people who agreed to it", were_agreed)
  proved require kept_agreed

  // An address shows its challenge if it has one, which would hide the game from its players.
  are_replaced = games.all_changes(
    before.games,
    (id, old_game, _) => old_game is not none or not challenges.has(id),
  )
  kept_replaced = tx.keeps_rule("a game replaces its challenge", are_replaced)
  proved require kept_replaced

  hide_no_game =
    challenges.all_changes(before.challenges, (id, _, offer) => offer is none or not games.has(id))
  tx.guard_rule("a challenge never takes a game's address", hide_no_game)

  within_limit = games.all_new_values(
    before.games,
    game => [game.across_id, game.down_id],
    players => players.all(id => after.games_under_way(id) <= max_games_under_way),
  )
  tx.guard_rule("no game begins for someone who has too many", within_limit)
}

// A new game is between its challenger and the user who accepts, on the terms that were offered.
// Its players never change.
fn is_agreed(before: State, id: Str, game: Game, user_id: Str) -> Bool {
  if before.games.get(id) is some(previous) {
    return game.across_id == previous.across_id and game.down_id == previous.down_id
  }

  before.challenges.get(id) is some(offer)
    and game.player(offer.side) == offer.from_id
    and game.player(offer.side.other()) == user_id
    and (offer.to_id is none or offer.to_id == user_id)
    and contents(game.duel).length == offer.length
    and contents(game.duel).kind == offer.kind
}
