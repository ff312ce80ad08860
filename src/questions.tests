// One turn's questions, against a plain model. These have no server, so that their times are exact.
import server/backend { Now, fake_user }
import server/private_rows { Private }
import ./access
import ./duel { Duel }
import ./games
import ./moves
import ./roles { Role }
import ./rulings
import ./state { Game, State }

// Whole days make a step land just on a limit, and a millisecond puts it to either side.
data Step { days_later: Days, is_early: Bool, takes_back: Bool }
type Days = Int where 0 <= it <= 4

// As `rulings.ask` does, without looking up the host's account.
fn ask_hal(edit db: State, now: Now) {
  seat = moves.seat_to_move(db, fake_user("ann"), "game", now, 0)
  db.save_question("game", rulings.next_question(seat, 0, "CAULK", "hal", now))
}

// With `saved_on`, the turn begins with a question that an older release saved on that day.
fn check_turn(saved_on: Int?, steps: [Step]) {
  (ann, bo, start) = (fake_user("ann"), fake_user("bo"), Moment.epoch())
  var db = State {}, day = 0, now = start
  duel = Private("game", Duel(:ankle))
  db.games.put("game", Game { across_id: "ann", down_id: "bo", turn_began: start, duel })

  var has_asked = false, is_for_any_host = false, deadline = start + 168h, away_until = start
  if saved_on is some(saved_day) {
    (day, now) = (saved_day, start + 24h * saved_day)
    db.save_question("game", Question { side: :across, lane: 0, word: "CAULK", asked: now })
    (has_asked, is_for_any_host, deadline, away_until) = (true, true, now + 168h, now + 72h)
  }

  for step in steps {
    day += step.days_later
    now = max(now, start + 24h * day - (if step.is_early { 1ms } else { 0s }))
    is_away = now < away_until
    for player in [ann, bo] {
      expect games.one(player, db, now, "game") is :begun(game)
        and (game.deadline, game.is_with_host) == (deadline, is_away)
    }

    expect (access.question_to_rule_on(db, "ivy", Role.host.rank(), "game", now) is not none)
      == (is_away and is_for_any_host)
    expect access.question_to_rule_on(db, "bo", Role.admin.rank(), "game", now) is none
    expect is_accepted(copy db, (edit after) => moves.claim_win(bo, edit after, now, "game"))
      == (now >= deadline)

    if step.takes_back {
      if not is_away { continue }
      rulings.take_back(ann, edit db, now, "game", "CAULK")
      away_until = now
      continue
    }

    if is_away or (has_asked and deadline - now < 96h) {
      expect ask_hal(edit db, now) fails _
    } else {
      ask_hal(edit db, now)
      if not has_asked { deadline = now + 168h }
      (has_asked, is_for_any_host, away_until) = (true, false, now + 72h)
    }
  }
}

fn is_accepted<E>(take db: State, change: fn(edit State) fails E) -> Bool {
  change(edit db) catch _ { return false }
  true
}

test "the deadline, and who has the word, follow the rules through any questions" (
  saved_on: u8?,
  steps: List<Step>,
) {
  check_turn(saved_on.map(day => Int(day)), steps)
}

test "each limit holds to the millisecond, for a new question and for one that was already saved" {
  first = Step { days_later: 1, is_early: false, takes_back: false }
  second = Step { days_later: 0, is_early: false, takes_back: each(false, true) }
  third = Step { days_later: each(2, 3, 4), is_early: each(false, true), takes_back: false }
  check_turn(each(none, 0, 9), [first, second, third, Step { ..third, days_later: 4 }])
}
