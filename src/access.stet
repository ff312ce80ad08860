// Who may see and do what. Queries and mutations get their rows from these functions, and don't
// test the user themselves.
import calls
import server/backend { User }
import server/members { Member }
import ../share/grid { Side }
import ./duel { Duel }
import ./indexes { open_to_all }
import ./questions { Question }
import ./state { Challenge, Game, State, contents }
import ./time_limits { time_to_move }

// A stranger gets this whether or not there's such a game.
const no_such_game =
  "There's no game here for you. It may have been called off, or taken by someone else."

// ## Challenges

// What a challenge is to someone who may see it.
pub type Relation = sent | received | open

fn relation(user: User, offer: Challenge) -> Relation? {
  if offer.from_id == user.id { return :sent }
  to_id = offer.to_id else return :open
  if to_id == user.id { :received } else { none }
}

pub data VisibleChallenge { id: Text, offer: Challenge, relation: Relation }

// The newest comes first.
pub fn challenges(db: State, user: User) -> List<VisibleChallenge> {
  open = db.challenges.all_with_key(it => it.recipient, open_to_all).keys()
  ids = Set.of(db.challenges_with(user.id) + open).keys()
  ids.sorted().reversed().map(id => challenge(db, user, id))
}

pub fn challenge(db: State, user: User, id: Str) -> VisibleChallenge {
  offer = db.challenges.get(id) else fail calls.not_found(no_such_game)
  found = relation(user, offer) else fail calls.not_found(no_such_game)
  VisibleChallenge { id, offer, relation: found }
}

pub fn challenge_to_accept(db: State, user: User, id: Str) -> Challenge {
  found = challenge(db, user, id)
  if found.relation is :sent { fail calls.forbidden("You can't accept your own challenge.") }
  found.offer
}

pub fn check_may_call_off(db: State, user: User, id: Str) {
  if challenge(db, user, id).relation is :open {
    fail calls.forbidden("Only its sender can call off an open challenge.")
  }
}

// ## Games

// A player's place in a game. The duel has both sides' words, so it mustn't be sent as it is.
// `question` is only ever the player's own, but the fields after it are about either side's.
pub data Seat {
  game_id: Text,
  game: Game,
  side: Side,
  duel: Duel,
  question: Question?,
  is_with_host: Bool,
  clock_restarted: Moment?,
}

pub fn Seat.rival_id(self) -> Text { @game.player(@side.other()) }

// From this time on, the player who is waiting may claim the game.
pub fn Seat.deadline(self) -> Moment { (@clock_restarted else @game.turn_began) + time_to_move }

pub fn Seat.may_claim_win(self, now: Moment) -> Bool {
  not @duel.is_over() and @duel.turn != @side and now >= @deadline()
}

pub fn seat(db: State, user: User, id: Str, now: Moment) -> Seat {
  claim if succeeds {
    db.games.get(id) is some(saved) and saved.player(result.side) == user.id
  }

  claim if succeeds and result.question is some(own) { own.side == result.side }

  game = db.games.get(id) else fail calls.not_found(no_such_game)
  side = game.side_of(user.id) else fail calls.not_found(no_such_game)
  question = db.questions.get(id).map(row => contents(row))
  Seat {
    game_id: id,
    game,
    side,
    duel: contents(game.duel),
    question: if question?.side == side { question } else { none },
    is_with_host: question is some(asked) and asked.fate(now) is :waiting,
    clock_restarted: question.map(asked => asked.clock_restarted()),
  }
}

// In both of these, the game that moved last comes first.
pub fn seats_under_way(db: State, user: User, now: Moment) -> List<Seat> {
  db.games
    .all_by(it => it.under_way)
    .under(user.id)
    .reversed()
    .keys()
    .map(id => seat(db, user, id, now))
}

pub fn finished_seats(db: State, user: User, now: Moment, limit: Size) -> List<Seat> {
  latest = db.games.all_by(it => it.finished).under(user.id).reversed().limit(limit)
  latest.keys().map(id => seat(db, user, id, now))
}

// ## Questions to a host

// The hosts whom a player may choose are those outside the game who can sign in.
pub fn may_be_asked(game: Game, member: Member) -> Bool {
  not member.disabled and not member.invited and game.may_be_hosted_by(member.id, member.role)
}

pub fn hosts_to_ask(db: State, user: User, id: Str, everyone: [Member]) -> List<Member> {
  game = db.games.get(id) else fail calls.not_found(no_such_game)
  if game.side_of(user.id) is none { fail calls.not_found(no_such_game) }
  everyone.filter(member => may_be_asked(game, member))
}

// A Question that's waiting for this host, and the duel that its word would be woven into.
pub data QuestionToRuleOn { game_id: Text, asker_id: Text, question: Question, duel: Duel }

pub fn question_to_rule_on(
  db: State,
  host_id: Str,
  rank: Int,
  game_id: Str,
  now: Moment,
) -> QuestionToRuleOn? {
  claim if result is not none {
    db.games.get(game_id) is some(saved) and saved.may_be_hosted_by(host_id, rank)
  }

  game = try db.games.get(game_id)
  if not game.may_be_hosted_by(host_id, rank) { return none }
  question = contents(try db.questions.get(game_id))
  if question.host_id is some(chosen) and chosen != host_id { return none }
  if question.fate(now) is not :waiting { return none }
  QuestionToRuleOn {
    game_id,
    asker_id: game.player(question.side),
    question,
    duel: contents(game.duel),
  }
}

pub fn questions_to_rule_on(
  db: State,
  host_id: Str,
  rank: Int,
  now: Moment,
) -> List<QuestionToRuleOn> {
  claim every found in result {
    was_put_to(db, host_id, found.game_id, found.question.word, now)
  }

  db.questions.all()
    .keys()
    .filter_map(game_id => question_to_rule_on(db, host_id, rank, game_id, now))
}

// Whether this word was put to this host in that game, within the last 72 hours, and they aren't
// one of its players.
pub spec fn was_put_to(db: State, host_id: Str, game_id: Str, word: Str, now: Moment) -> Bool {
  (some(game), some(question)) =
    (db.games.row(game_id), db.questions.row(game_id)) else return false
  if contents(question).host_id is some(chosen) and chosen != host_id { return false }
  if now >= contents(question).asked + 72h { return false }
  game.across_id != host_id and game.down_id != host_id and contents(question).word == word
}

// ## Accounts

// A rival who can't sign in would lose the game to a claim.
pub fn check_may_disable(db: State, host_id: Str, person_id: Str) {
  claim if succeeds { not are_playing(db, host_id, person_id) }

  under_way = db.games.all_by(it => it.under_way).under(host_id).values()
  if person_id != host_id and under_way.any(game => game.side_of(person_id) is not none) {
    fail calls.forbidden(
      "You can't disable someone you're playing. Finish or give up that game, or ask another host."
    )
  }
}

// Whether these two have a game that isn't over.
pub spec fn are_playing(db: State, one_id: Str, other_id: Str) -> Bool {
  any id: Text {
    db.games.row(id) is some(game)
      and contents(game.duel).ending is none
      and ((game.across_id == one_id and game.down_id == other_id)
        or (game.across_id == other_id and game.down_id == one_id))
  }
}
