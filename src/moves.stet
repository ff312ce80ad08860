// What a player does in a game.
//
// Each move comes with `moves_seen`, the number of moves on the screen that it was made from. A
// player can have two turns in a row, so without that a late request could take the second.
import calls
import server/backend { Now, User }
import ../share/grid { Lane }
import ../share/words { Word }
import ./access { Seat }
import ./state { State }

export mutation weave(
  user: User,
  edit db: State,
  now: Now,
  id: Text,
  moves_seen: Int,
  lane: Lane,
  typed: Text,
) {
  var seat = seat_to_move(db, user, id, now, moves_seen)
  word = word_in(typed)
  seat.duel.weave(seat.side, lane, word, has_joined: db.has_joined(word))
  db.save_duel(id, seat.duel, now)
}

export mutation guess(
  user: User,
  edit db: State,
  now: Now,
  id: Text,
  moves_seen: Int,
  lane: Lane,
  typed: Text,
) {
  var seat = seat_to_move(db, user, id, now, moves_seen)
  word = word_in(typed)
  seat.duel.guess(seat.side, lane, word, has_joined: db.has_joined(word))
  db.save_duel(id, seat.duel, now)
}

export mutation give_up(user: User, edit db: State, now: Now, id: Text) {
  var seat = access.seat(db, user, id, now)
  seat.duel.give_up(seat.side)
  db.save_duel(id, seat.duel, now)
}

export mutation claim_win(user: User, edit db: State, now: Now, id: Text) {
  var seat = access.seat(db, user, id, now)
  if not seat.may_claim_win(now) {
    fail calls.invalid("You can only claim a game that has waited seven days for your rival.")
  }

  seat.duel.abandon()
  db.save_duel(id, seat.duel, now)
}

pub fn seat_to_move(db: State, user: User, id: Str, now: Moment, moves_seen: Int) -> Seat {
  seat = access.seat(db, user, id, now)
  if moves_seen != seat.duel.moves.size {
    fail calls.invalid("The game has moved on since you saw it. Take another look.")
  }

  if seat.is_with_host {
    fail calls.invalid("A word is with the host, so the game has to wait.")
  }

  seat
}

pub fn word_in(typed: Str) -> Word {
  words.parse(typed) else fail calls.invalid("Use five letters, from A to Z.")
}
