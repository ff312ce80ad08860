// Doubtful words. A player asks a host from outside the game, who allows or refuses the word.
import calls
import unicode
import server/backend { Now, Staff, Tx, User }
import server/private_rows
import ../share/grid { Lane }
import ../share/words { Word }
import ./access { Hearing, Seat }
import ./account
import ./moves
import ./state { Doubt, State, database }

pub type Reason = state.Reason

// ## The player's part

pub data Host { key id: Text, name: Text }

// Those whom the player can ask in this game.
export query hosts(user: User, id: Text) -> List<Host> {
  claim never uses private_rows.read_as

  offered = access.hosts_to_ask(database.state(), user, id, database.members().list().items)
  named = offered.map(member => Host {
    id: member.id,
    name: account.name_of(database.state(), member.id),
  })

  named.sorted_by(host => unicode.name_key(host.name))
}

export mutation ask(
  user: User,
  edit db: State,
  edit tx: Tx,
  id: Text,
  moves_seen: Int,
  lane: Lane,
  typed: Text,
  host_id: Text,
) {
  claim if succeeds {
    db.doubts.row(id) is some(row) and state.contents(row).host_id == host_id
  }

  seat = moves.seat_to_move(db, user, id, tx.now, moves_seen)
  word = moves.word_in(typed)
  seat.duel.check_weave(seat.side, lane, word)
  if db.is_listed(word) {
    fail calls.invalid(
      "That's in the word list, so you can just weave it. If you can't, reload the page."
    )
  }

  if not (tx.members.get(host_id) is some(host) and access.may_be_asked(seat.game, host)) {
    fail calls.invalid("You can only ask a host from outside this game who can sign in.")
  }

  db.save_doubt(id, next_doubt(seat, lane, word, host_id, tx.now))
}

// The host may take three days, and the weaver must then still have one.
pub fn next_doubt(seat: Seat, lane: Lane, word: Word, host_id: Text, now: Now) -> Doubt {
  first_asked = seat.clock_restarted
  if first_asked is not none and seat.deadline() < now + 96h {
    fail calls.invalid(
      "It's too late to ask again, since less than 96 hours of your turn are left."
    )
  }

  Doubt { side: seat.side, lane, word, asked: now, host_id, first_asked }
}

// This names its word, since a late request mustn't take back the next one.
export mutation take_back(user: User, edit db: State, now: Now, id: Text, word: Text) {
  seat = access.seat(db, user, id, now)
  if seat.is_with_host and seat.doubt is some(doubt) and doubt.word == word {
    return db.save_doubt(id, Doubt { ..doubt, is_taken_back: true })
  }

  fail calls.invalid("That word is no longer with the host.")
}

// ## The host's part

pub data Question { key game_id: Text, word: Text, asker: Text, asked: Moment }

// The longest wait comes first.
export query waiting(host: Staff, db: State, now: Now) -> List<Question> {
  claim if succeeds {
    every question in result {
      access.was_put_to(db, host.id, question.game_id, question.word, now)
    }
  }

  questions = access.hearings(db, host.id, host.role, now).map(hearing => Question {
    game_id: hearing.game_id,
    word: hearing.doubt.word,
    asker: account.name_of(db, hearing.asker_id),
    asked: hearing.doubt.asked,
  })

  questions.sorted_by(question => question.asked)
}

// `asked` tells the question that the host confirmed from a later one about the same word. A page
// from before there were confirmations doesn't send it.
export mutation allow(
  _: Staff,
  edit db: State,
  edit tx: Tx,
  id: Text,
  word: Text,
  asked: Moment? = none,
) {
  claim if succeeds {
    (old db).doubts.row(id) is some(row)
      and state.contents(row).word == word
      and (asked is none or asked == state.contents(row).asked)
  }

  var hearing = hearing_about(db, tx, id, word, asked)
  doubt = hearing.doubt
  hearing.duel.weave(doubt.side, doubt.lane, doubt.word, was_doubtful: true)
  db.save_duel(id, hearing.duel, tx.now)
}

export mutation refuse(
  _: Staff,
  edit db: State,
  edit tx: Tx,
  id: Text,
  word: Text,
  reason: Reason,
) {
  db.save_doubt(id, Doubt { ..hearing_about(db, tx, id, word).doubt, refusal: reason })
}

// A ruling names its word, since the player may have swapped it for another while the host looked.
fn hearing_about(db: State, tx: Tx, id: Str, word: Str, asked: Moment? = none) -> Hearing {
  if access.hearing(db, tx.user_id, tx.role, id, tx.now) is some(hearing)
      and hearing.doubt.word == word
      and (asked is none or asked == hearing.doubt.asked) {
    return hearing
  }

  fail calls.not_found("That word isn't waiting for you. It may have been taken back, or ruled on.")
}
