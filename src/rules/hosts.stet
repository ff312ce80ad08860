// What a host may do to a game, and what becomes of a question that's put to one.
part of rules

// ## Rulings, marks and the word list

pub fn check_rulings(before: State, after: State, edit tx: Tx) {
  own_moves = after.games.all_changes(
    before.games,
    (id, _, new_game) => new_game is some(game)
      and is_own_move(before, id, game, tx.user_id, tx.role, tx.now),
  )
  kept_own_moves =
    tx.keeps_rule("a move is its player's own, and an unlisted word needs a host", own_moves)
  proved require kept_own_moves

  true_marks = after.games.all_changes(
    before.games,
    (_, old_game, new_game) => has_true_marks(old_game, new_game, tx.user_id),
  )
  kept_true_marks = tx.keeps_rule("a word has a host's mark just if a host wove it", true_marks)
  proved require kept_true_marks

  list_stays = all_duels(before, after, keeps_the_list)
  kept_list = tx.keeps_rule("a word never leaves the list", list_stays)
  proved require kept_list
}

// Only a player can change a game, or else a host who is weaving the word that a player asked for.
fn is_own_move(
  before: State,
  id: Str,
  new_game: Game,
  user_id: Str,
  rank: Int,
  now: Moment,
) -> Bool {
  new_duel = contents(new_game.duel)
  game = before.games.get(id) else return new_duel == Duel(new_duel.length, new_duel.kind)
  old_duel = contents(game.duel)
  if game.side_of(user_id) is some(side) { return is_played_by(before, side, old_duel, new_duel) }

  question = contents(before.questions.get(id) else return false)
  may_rule_on(question, game, user_id, rank, now) and weaves_only(question, old_duel, new_duel)
}

// A player weaves only listed words, into their own lanes, and scores only for themselves. They do
// either only in their turn.
fn is_played_by(db: State, player: Side, before: Duel, after: Duel) -> Bool {
  if before.turn != player { return after.sock == before.sock }

  in_every_lane((side, lane) => {
    if side != player { return new_word(before.sock, after.sock, side, lane) is none }
    if new_word(before.sock, after.sock, side, lane) is some(word) and not db.is_listed(word) {
      return false
    }

    after.sock.payout(side, lane) == before.sock.payout(side, lane)
  })
}

fn may_rule_on(question: Question, game: Game, user_id: Str, rank: Int, now: Moment) -> Bool {
  game.may_be_hosted_by(user_id, rank)
    and (question.host_id is none or question.host_id == user_id)
    and not question.is_taken_back
    and now < question.asked + 72h
}

// A host weaves just the word that's waiting, in its player's turn, and scores for nobody.
fn weaves_only(question: Question, before: Duel, after: Duel) -> Bool {
  if question.refusal is not none { return false }
  if new_word(before.sock, after.sock, question.side, question.lane) is none { return false }

  before.turn == question.side and in_every_lane((side, lane) => {
    if after.sock.payout(side, lane) != before.sock.payout(side, lane) { return false }
    word = new_word(before.sock, after.sock, side, lane) else return true
    side == question.side and lane == question.lane and word == question.word
  })
}

fn new_word(before: Sock, after: Sock, side: Side, lane: Lane) -> Word? {
  if before.is_woven(side, lane) { none } else { after.thread(side, lane)?.word }
}

// By `is_own_move`, a new game is empty, and anyone else who changes a game is ruling on its word.
fn has_true_marks(old_game: Game?, new_game: Game?, user_id: Str) -> Bool {
  (some(before), some(after)) = (old_game, new_game) else return true
  is_by_host = before.side_of(user_id) is none
  marks_only_rulings(is_by_host, contents(before.duel).sock, contents(after.duel).sock)
}

// A word joins the list by its mark, so a word has one just if a host wove it.
fn marks_only_rulings(is_by_host: Bool, before: Sock, after: Sock) -> Bool {
  in_every_lane((side, lane) => {
    thread = after.thread(side, lane) else return true
    thread.is_marked == (before.thread(side, lane)?.is_marked else is_by_host)
  })
}

fn keeps_the_list(before: Duel, after: Duel) -> Bool {
  in_every_lane((side, lane) => {
    word = before.word_for_list(side, lane) else return true
    after.word_for_list(side, lane) == word
  })
}

// ## Questions

pub fn check_questions(before: State, after: State, edit tx: Tx) {
  State { games, questions, .. } = after

  own_questions = questions.all_changes(
    before.questions,
    (id, _, _) => may_change_question(before, after, id, tx.user_id, tx.role, tx.now),
  )
  kept_own_questions =
    tx.keeps_rule("only its weaver asks about a word, and only its host refuses it", own_questions)
  proved require kept_own_questions

  restart_once = questions.all_changes(
    before.questions,
    (id, _, _) => restarts_clock_once(before, after, id, tx.now),
  )
  kept_restart_once = tx.keeps_rule("only a turn's first question moves its deadline", restart_once)
  proved require kept_restart_once

  spare_askers = games.all_changes(
    before.games,
    (id, _, new_game) => spares_the_asker(before, id, new_game, tx.now),
  )
  kept_askers = tx.keeps_rule("nobody loses by waiting for a host", spare_askers)
  proved require kept_askers

  questions_end = games.all_changes(
    before.games,
    (id, old_game, new_game) => old_game is none or old_game == new_game or not questions.has(id),
  )
  kept_questions_end = tx.keeps_rule("a question doesn't outlast its turn", questions_end)
  proved require kept_questions_end
}

// A host weaves whatever is waiting, so to ask in someone's name would be to move for them.
fn may_change_question(
  before: State,
  after: State,
  id: Str,
  user_id: Str,
  rank: Int,
  now: Moment,
) -> Bool {
  old_question = before.questions.get(id).map(row => contents(row))
  new_question = after.questions.get(id).map(row => contents(row))
  if new_question == old_question { return true }

  game = before.games.get(id) else return false
  duel = contents(game.duel)
  match new_question {
    none => after.games.get(id) != game
    some(withdrawn) if withdrawn.is_taken_back => game.player(withdrawn.side) == user_id
      and old_question == Question { ..withdrawn, is_taken_back: false }
    some(asked) if asked.refusal is none => {
      game.player(asked.side) == user_id
        and duel.turn == asked.side
        and not duel.is_over()
        and asked.host_id is not none
        and asked.asked == now
    }
    some(refused) => may_rule_on(refused, game, user_id, rank, now)
      and old_question == Question { ..refused, refusal: none }
  }
}

fn restarts_clock_once(before: State, after: State, id: Str, now: Moment) -> Bool {
  restarted = clock_restarted(after, id) else return true
  restarted == (clock_restarted(before, id) else now)
}

// A word is away for three days at most, and its weaver then has a day to move.
fn spares_the_asker(before: State, id: Str, new_game: Game?, now: Moment) -> Bool {
  (some(game), some(question)) = (new_game, before.questions.get(id)) else return true
  contents(game.duel).ending is not some(:abandoned(_)) or now >= contents(question).asked + 96h
}
