// A player asks a host from outside the game about an unlisted word, and the host allows or refuses
// it.
import calls
import server/backend { Now, Staff, Tx, User }
import server/private_rows
import ../share/grid { Lane }
import ../share/words { Word }
import ./access { QuestionToRuleOn, Seat }
import ./account { Named }
import ./moves
import ./questions { Question, Reason }
import ./state { State, database }
import ./time_limits { time_to_ask_again }

// ## The player's part

// Those whom the player can ask in this game.
export query hosts(user: User, id: Text) -> List<Named> {
  claim never uses private_rows.read_as

  offered = access.hosts_to_ask(database.state(), user, id, database.members().list().items)
  account.in_name_order(database.state(), offered)
}

export mutation ask(
  user: User,
  edit db: State,
  edit tx: Tx,
  id: Text,
  moves_seen: Int,
  lane: Lane,
  typed: Text,
  host_id: Text,
) {
  claim if succeeds {
    db.questions.row(id) is some(row) and state.contents(row).host_id == host_id
  }

  seat = moves.seat_to_move(db, user, id, tx.now, moves_seen)
  word = moves.word_in(typed)
  seat.duel.check_weave(seat.side, lane, word)
  if db.is_listed(word) {
    fail calls.invalid(
      "That's in the word list, so you can just weave it. If you can't, reload the page."
    )
  }

  if not (tx.members.get(host_id) is some(host) and access.may_be_asked(seat.game, host)) {
    fail calls.invalid("You can only ask a host from outside this game who can sign in.")
  }

  db.save_question(id, next_question(seat, lane, word, host_id, tx.now))
}

pub fn next_question(seat: Seat, lane: Lane, word: Word, host_id: Text, now: Now) -> Question {
  first_asked = seat.clock_restarted
  if first_asked is not none and seat.deadline() < now + time_to_ask_again {
    fail calls.invalid(
      "It's too late to ask again, since less than 96 hours of your turn are left."
    )
  }

  Question { side: seat.side, lane, word, asked: now, host_id, first_asked }
}

// This names its word, since a late request mustn't take back the next one.
export mutation take_back(user: User, edit db: State, now: Now, id: Text, word: Text) {
  seat = access.seat(db, user, id, now)
  if seat.is_with_host and seat.question is some(question) and question.word == word {
    return db.save_question(id, Question { ..question, is_taken_back: true })
  }

  fail calls.invalid("That word is no longer with the host.")
}

// ## The host's part

// A Question as its host is sent it.
pub data QueuedQuestion { key game_id: Text, word: Text, asker: Text, asked: Moment }

// The longest wait comes first.
export query waiting(host: Staff, db: State, now: Now) -> List<QueuedQuestion> {
  claim if succeeds {
    every question in result {
      access.was_put_to(db, host.id, question.game_id, question.word, now)
    }
  }

  queue = access.questions_to_rule_on(db, host.id, host.role, now).map(found => QueuedQuestion {
    game_id: found.game_id,
    word: found.question.word,
    asker: account.name_of(db, found.asker_id),
    asked: found.question.asked,
  })

  queue.sorted_by(question => question.asked)
}

// `asked` tells the question that the host confirmed from a later one about the same word. A page
// from before there were confirmations doesn't send it.
export mutation allow(
  _: Staff,
  edit db: State,
  edit tx: Tx,
  id: Text,
  word: Text,
  asked: Moment? = none,
) {
  claim if succeeds {
    (old db).questions.row(id) is some(row)
      and state.contents(row).word == word
      and (asked is none or asked == state.contents(row).asked)
  }

  var found = question_about(db, tx, id, word, asked)
  question = found.question
  found.duel.weave(question.side, question.lane, question.word, is_marked: true)
  db.save_duel(id, found.duel, tx.now)
}

export mutation refuse(
  _: Staff,
  edit db: State,
  edit tx: Tx,
  id: Text,
  word: Text,
  reason: Reason,
) {
  db.save_question(id, Question { ..question_about(db, tx, id, word).question, refusal: reason })
}

// A ruling names its word, since the player may have swapped it for another while the host looked.
fn question_about(
  db: State,
  tx: Tx,
  id: Str,
  word: Str,
  asked: Moment? = none,
) -> QuestionToRuleOn {
  if access.question_to_rule_on(db, tx.user_id, tx.role, id, tx.now) is some(found)
      and found.question.word == word
      and (asked is none or asked == found.question.asked) {
    return found
  }

  fail calls.not_found("That word isn't waiting for you. It may have been taken back, or ruled on.")
}
