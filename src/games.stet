// What a player is shown of their games.
import server/backend { User }
import ./access { Seat }
import ./account
import ./board { Board }
import ./challenges { ListedChallenge }
import ./state { State }

pub data OpenGame { id: Text, rival_id: Text, rival: Text, board: Board, turn_began: Moment }

// A game's address shows its challenge until that's accepted.
pub type Stage = offered(ListedChallenge) | begun(OpenGame)

export query one(user: User, db: State, id: Text) -> Stage {
  if db.challenges.has(id) {
    return :offered(challenges.listed(db, access.challenge(db, user, id)))
  }

  seat = access.seat(db, user, id)
  :begun(OpenGame {
    id,
    rival_id: seat.rival_id(),
    rival: account.name_of(db, seat.rival_id()),
    board: board.seen_by(seat.side, seat.duel),
    turn_began: seat.game.turn_began,
  })
}
