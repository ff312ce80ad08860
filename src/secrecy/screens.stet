// What a player is sent of a game.
part of secrecy

// ## The game's screen

// The rival may have asked about a different word in each store, and been given a different reason.
pub fn game_screen_keeps_secrets(
  a: State,
  b: State,
  user: User,
  now: Now,
  id: Text,
) -> ProofOnly<Bool> fails nothing {
  claim result

  first = answer_to(() => games.one(user, a, now, id))
  second = answer_to(() => games.one(user, b, now, id))
  spec is_secret = agree_on_game(a, b, user, id, now) and not is_uncovered(a, user, id)
  proof if is_secret
      and (side_in(a, user, id), duel_in(a, id), duel_in(b, id))
        is (some(viewer), some(x), some(y)) {
    boards_keep_secrets(x, y, viewer)
  }

  proof_only(not is_secret or identical(first, second))
}

// A screen with no letters would keep secrets too. This says exactly which a player is sent, and
// that each side has its own score, and that the kind and the clues are the ones that were saved.
pub fn game_screen_shows_the_rest(
  db: State,
  user: User,
  now: Now,
  id: Text,
  owner: Side,
  lane: Lane,
  place: Lane,
) -> ProofOnly<Bool> fails nothing {
  claim result

  if db.challenges.has(id) { return proof_only(true) }
  :ok(:begun(game)) = answer_to(() => games.one(user, db, now, id))
    else return proof_only(side_in(db, user, id) is none)

  hand = if game.board.mine.side == owner { game.board.mine } else { game.board.theirs }
  sent = hand.threads[lane].map(thread => thread.stitches[place])
  proof_only(
    (side_in(db, user, id), duel_in(db, id)) is (some(viewer), some(duel))
      and sent == stitch_for(viewer, duel, owner, lane, place)
      and game.board.mine.side == viewer
      and hand.score == duel.sock.score(owner)
      and game.board.kind == duel.kind
      and identical(game.board.moves, duel.moves)
  )
}

spec fn stitch_for(
  viewer: Side,
  duel: Duel,
  owner: Side,
  lane: Lane,
  place: Lane,
) -> board.Stitch? {
  thread = try duel.sock.thread(owner, lane)
  is_showing = sock.is_on_show(duel.sock, owner, lane, place)
  is_hidden = not is_showing and owner != viewer and thread.payout is none and duel.ending is none
  board.Stitch { letter: if is_hidden { none } else { Char(thread.word[place]) }, is_showing }
}

// Whichever player is shown a deadline, a claim by the one who is waiting succeeds from just then.
pub fn game_screen_shows_the_true_deadline(
  db: State,
  viewer: User,
  claimer: User,
  now: Now,
  later: Now,
  id: Text,
) -> ProofOnly<Bool> fails nothing {
  claim result

  :ok(:begun(game)) = answer_to(() => games.one(viewer, db, now, id)) else return proof_only(true)
  claimed = changed(db, (edit after) => moves.claim_win(claimer, edit after, later, id))
  spec is_waiting =
    game.board.ending is none and side_in(db, claimer, id) == game.board.turn.other()
  proof_only((claimed is :ok(_)) == (is_waiting and later >= game.deadline))
}

// ## The board

pub proof fn boards_keep_secrets(a: Duel, b: Duel, viewer: Side) {
  require differ_only_in_secrets(a, b, viewer) and not a.is_over()
  claim identical(board.seen_by(viewer, a), board.seen_by(viewer, b))

  hands_keep_secrets(a, b, viewer, viewer)
  hands_keep_secrets(a, b, viewer, viewer.other())
}

proof fn hands_keep_secrets(a: Duel, b: Duel, viewer: Side, owner: Side) {
  require differ_only_in_secrets(a, b, viewer) and not a.is_over()
  claim identical(board.hand(a, viewer, owner), board.hand(b, viewer, owner))

  prove every lane: Lane {
    identical(
      board.visible_thread(a, viewer, owner, lane),
      board.visible_thread(b, viewer, owner, lane),
    )
  } by {
    threads_keep_secrets(a, b, viewer, owner, lane)
  }
}

proof fn threads_keep_secrets(a: Duel, b: Duel, viewer: Side, owner: Side, lane: Lane) {
  require differ_only_in_secrets(a, b, viewer) and not a.is_over()
  claim identical(
    board.visible_thread(a, viewer, owner, lane),
    board.visible_thread(b, viewer, owner, lane),
  )

  prove every place: Lane {
    a.sock.shows(owner, lane, place) == b.sock.shows(owner, lane, place)
  }
}

// ## The list of games

// One row of the first screen's list. Which rows it has, and their order, are only tested.
pub fn listed_game_keeps_secrets(
  a: State,
  b: State,
  user: User,
  now: Now,
  id: Text,
) -> ProofOnly<Bool> fails nothing {
  claim result

  seats =
    (answer_to(() => access.seat(a, user, id, now)), answer_to(() => access.seat(b, user, id, now)))
  spec applies = agree_on_game(a, b, user, id, now)
  (:ok(first), :ok(second)) =
    seats else return proof_only(not applies or identical(seats.0, seats.1))

  proof if applies { rows_keep_secrets(a, b, first, second) }
  proof_only(not applies or identical(games.listed(a, first), games.listed(b, second)))
}

proof fn rows_keep_secrets(a: State, b: State, first: Seat, second: Seat) {
  require identical(a.names, b.names)
    and differ_only_in_secrets(first.duel, second.duel, first.side)
  require (first.game_id, first.side, first.is_with_host)
    == (second.game_id, second.side, second.is_with_host)
  require first.rival_id() == second.rival_id() and first.game.turn_began == second.game.turn_began
  claim identical(games.listed(a, first), games.listed(b, second))

  (x, y) = (games.listed(a, first), games.listed(b, second))
  prove every side: Side { first.duel.sock.score(side) == second.duel.sock.score(side) }
  prove every lane: Lane {
    first.duel.sock.is_woven(:across, lane) == second.duel.sock.is_woven(:across, lane)
  }

  prove every lane: Lane {
    first.duel.sock.is_woven(:down, lane) == second.duel.sock.is_woven(:down, lane)
  }

  prove identical(x.rows, y.rows)
  prove identical(x.columns, y.columns)
  prove x.status == y.status
}
