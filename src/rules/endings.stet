// How a game ends, and the clock that lets one be claimed.
part of rules

pub fn check_endings(before: State, after: State, edit tx: Tx) {
  stay_over =
    all_duels(before, after, (old_duel, new_duel) => not old_duel.is_over() or old_duel == new_duel)
  kept_over = tx.keeps_rule("a finished game never changes", stay_over)
  proved require kept_over

  end_fairly = after.games.all_changes(before.games, (id, old_game, new_game) => {
    is_fair_ending(old_game, new_game, clock_restarted(before, id), tx.user_id, tx.now)
  })

  kept_fair_ending = tx.keeps_rule("a game ends only in one of the three fair ways", end_fairly)
  proved require kept_fair_ending

  keep_time = after.games.all_changes(
    before.games,
    (_, old_game, new_game) => keeps_time(old_game, new_game, tx.now),
  )
  kept_time = tx.keeps_rule("the seven days run from the last move", keep_time)
  proved require kept_time
}

fn is_fair_ending(
  old_game: Game?,
  new_game: Game?,
  restarted: Moment?,
  user_id: Str,
  now: Moment,
) -> Bool {
  (some(before), some(after)) = (old_game, new_game) else return true
  waited = now - (restarted else before.turn_began)
  ends_fairly(before.side_of(user_id), waited, contents(before.duel), contents(after.duel))
}

// The end of a game uncovers every letter. `player` is none for someone who isn't in the game, and
// `waited` is how long the turn has lasted.
fn ends_fairly(player: Side?, waited: Duration, before: Duel, after: Duel) -> Bool {
  if before.is_over() { return true }

  has_moved = new_move(before, after) is not none
  match after.ending else return true {
    :played_out => has_moved and not can_move(after, :across) and not can_move(after, :down)
    :gave_up(loser) => not has_moved and player == loser
    :abandoned(loser) => {
      not has_moved and loser == before.turn and player == loser.other() and waited >= 168h
    }
  }
}

// Without this, one change could backdate the rival's turn, and the next could claim the game.
fn keeps_time(old_game: Game?, new_game: Game?, now: Moment) -> Bool {
  after = new_game else return true
  if old_game is some(before) and contents(before.duel) == contents(after.duel) {
    return after.turn_began == before.turn_began
  }

  after.turn_began == now
}
