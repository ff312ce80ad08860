// What a player is shown of their games.
import json { Json }
import server/backend { Now, User }
import server/store
import ../share/grid { Lane, lanes }
import ../share/kind { Kind }
import ./access { Seat }
import ./account
import ./board { Board }
import ./challenges { ListedChallenge }
import ./duel { Outcome }
import ./questions { Fate }
import ./state { State }

// The player's last Question in this turn, as they're sent it. `host` is a name, or none if the
// question is from before weavers chose one.
pub data OwnQuestion { word: Text, lane: Lane, host: Text?, fate: Fate, comes_back: Moment }

pub data OpenGame {
  id: Text,
  rival_id: Text,
  rival: Text,
  board: Board,
  deadline: Moment,
  may_claim_win: Bool,
  question: OwnQuestion?,
  is_with_host: Bool,
}

// A page that's already open knows the field by its old name.
pub OpenGame is Json { question as "doubt" }

// A game's address shows its challenge until that's accepted.
pub type Stage = offered(ListedChallenge) | begun(OpenGame)

export query one(user: User, db: State, now: Now, id: Text) -> Stage {
  claim never uses store.Table.all

  if db.challenges.has(id) {
    return :offered(challenges.listed(db, access.challenge(db, user, id)))
  }

  seat = access.seat(db, user, id, now)
  :begun(OpenGame {
    id,
    rival_id: seat.rival_id(),
    rival: account.name_of(db, seat.rival_id()),
    board: board.seen_by(seat.side, seat.duel),
    deadline: seat.deadline(),
    may_claim_win: seat.may_claim_win(now),
    question: seat.question.map(own => OwnQuestion {
      word: own.word,
      lane: own.lane,
      host: own.host_id.map(host_id => account.name_of(db, host_id)),
      fate: own.fate(now),
      comes_back: own.comes_back(),
    }),
    is_with_host: seat.is_with_host,
  })
}

pub type Status = my_turn | their_turn | with_host | over(Outcome)

// `rows` and `columns` are the lanes that have been woven.
pub data ListedGame {
  key id: Text,
  rival: Text,
  kind: Kind,
  status: Status,
  my_score: Int,
  their_score: Int,
  rows: List<Lane>,
  columns: List<Lane>,
  last_move: Moment,
}

pub data Basket { under_way: List<ListedGame>, finished: List<ListedGame> }

const max_finished = 30

// The game that moved last comes first.
export query mine(user: User, db: State, now: Now) -> Basket {
  claim never uses store.Table.all

  Basket {
    under_way: access.seats_under_way(db, user, now).map(seat => listed(db, seat)),
    finished: access.finished_seats(db, user, now, max_finished).map(seat => listed(db, seat)),
  }
}

pub fn listed(db: State, seat: Seat) -> ListedGame {
  sock = seat.duel.sock
  ListedGame {
    id: seat.game_id,
    rival: account.name_of(db, seat.rival_id()),
    kind: seat.duel.kind,
    status: status(seat),
    my_score: sock.score(seat.side),
    their_score: sock.score(seat.side.other()),
    rows: lanes.filter(lane => sock.is_woven(:across, lane)),
    columns: lanes.filter(lane => sock.is_woven(:down, lane)),
    last_move: seat.game.turn_began,
  }
}

fn status(seat: Seat) -> Status {
  if seat.duel.outcome_for(seat.side) is some(outcome) { return :over(outcome) }
  if seat.is_with_host { return :with_host }
  if seat.duel.turn == seat.side { :my_turn } else { :their_turn }
}
