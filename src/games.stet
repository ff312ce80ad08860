// What a player is shown of their games.
import server/backend { Now, User }
import ../share/grid { Lane }
import ./access { Seat }
import ./account
import ./board { Board }
import ./challenges { ListedChallenge }
import ./state { State }

// A word of the player's own that's with the host, or that the host has just refused.
pub data OwnDoubt { word: Text, lane: Lane, refusal: Text? }

pub data OpenGame {
  id: Text,
  rival_id: Text,
  rival: Text,
  board: Board,
  deadline: Moment,
  may_claim_win: Bool,
  doubt: OwnDoubt?,
  is_with_host: Bool,
}

// A game's address shows its challenge until that's accepted.
pub type Stage = offered(ListedChallenge) | begun(OpenGame)

export query one(user: User, db: State, now: Now, id: Text) -> Stage {
  if db.challenges.has(id) {
    return :offered(challenges.listed(db, access.challenge(db, user, id)))
  }

  seat = access.seat(db, user, id)
  :begun(OpenGame {
    id,
    rival_id: seat.rival_id(),
    rival: account.name_of(db, seat.rival_id()),
    board: board.seen_by(seat.side, seat.duel),
    deadline: seat.game.deadline(),
    may_claim_win: seat.may_claim_win(now),
    doubt: seat.doubt.map(own => OwnDoubt { word: own.word, lane: own.lane, refusal: own.refusal }),
    is_with_host: seat.is_with_host,
  })
}
