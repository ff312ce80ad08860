// What the server saves. Rows are held in memory, and each change is synced to a log on disk before
// the reply is sent.
import server/members
import server/private_rows { Private }
import server/saved_state
import server/store
import ../share/grid { Lane, Side }
import ../share/kind { Kind }
import ../share/length { Length }
import ../share/words { Word }
import ./duel { Duel }
import ./game_rules
import ./indexes { ChallengeIndexes, GameIndexes, NameIndexes }
import ./name_looks
import ./roles { Role }

// A form shows the message that follows each `where`.
pub type UserName = Text
  where not it.is_blank() and it.char_count() <= 100, "Enter a name of up to 100 characters."

// An offer of a game. With no `to_id`, anyone may accept it. `side` is the challenger's.
pub data Challenge {
  from_id: Text,
  to_id: Text?,
  side: Side,
  length: Length,
  sent: Moment,
  kind: Kind = :plain,
}

// The duel has the secret words, so only access.stet, the indexes and the rules can look inside it.
// Its owner is the game's id.
pub data Game { across_id: Text, down_id: Text, turn_began: Moment, duel: Private<Duel> }
  where across_id != down_id

pub fn Game.player(self, side: Side) -> Text {
  if side is :across { @across_id } else { @down_id }
}

pub fn Game.side_of(self, user_id: Str) -> Side? {
  if user_id == @across_id { :across } else if user_id == @down_id { :down } else { none }
}

// Ruling on a word means reading it, so a host can't rule in their own game.
pub fn Game.may_be_hosted_by(self, user_id: Str, rank: Int) -> Bool {
  claim if result {
    rank > Role.member.rank() and user_id != @across_id and user_id != @down_id
  }

  rank >= Role.host.rank() and @side_of(user_id) is none
}

pub type Reason = Text where it.char_count() <= 200, "Keep the reason to 200 characters."

// A word that isn't in the list, which a player has asked to weave. Whatever becomes of it, it
// stays until they ask again or the turn ends, since the turn's deadline is worked out from it.
pub data Doubt {
  side: Side,
  lane: Lane,
  word: Word,
  asked: Moment,
  refusal: Reason? = none,

  // The host whom its weaver chose. An older release's questions have none, and go to any host.
  host_id: Text? = none,

  // When the turn's first question was asked, unless this is it.
  first_asked: Moment? = none,
  is_taken_back: Bool = false,
}
  // A later question leaves 96 hours of the seven days.
  where asked <= (first_asked else asked) + 72h

// A turn's first question restarts its seven days.
pub fn Doubt.clock_restarted(self) -> Moment { @first_asked else @asked }

pub fn Doubt.comes_back(self) -> Moment { @asked + 72h }

pub type Fate = waiting | refused(reason: Text) | taken_back | unruled

pub fn Doubt.fate(self, now: Moment) -> Fate {
  if @refusal is some(reason) { return :refused(reason) }
  if @is_taken_back { return :taken_back }
  if now < @comes_back() { :waiting } else { :unruled }
}

pub type State {
  // By user id. Show these to others, and not email addresses.
  pub names: store.Table<Text, UserName, store.InMemory, NameIndexes> = store.Table(),
  pub challenges: store.Table<Text, Challenge, store.InMemory, ChallengeIndexes> = store.Table(),

  // A game has the id of the challenge that it came from, so one link leads to both.
  pub games: store.Table<Text, Game, store.InMemory, GameIndexes> = store.Table(),
  pub doubts: store.Table<Text, Private<Doubt>> = store.Table(),  // by game id
}

pub State is store.Tables

// This bounds a member's list of games, and their share of the hosts' queue.
pub const max_games_under_way = 100

pub fn State.games_under_way(self, player_id: Str) -> Int {
  @games.all_by(it => it.under_way).under(player_id).count()
}

pub fn State.has_joined(self, word: Word) -> Bool { @games.count_by(it => it.joined, word) > 0 }

pub fn State.is_listed(self, word: Word) -> Bool { words.is_listed(word) or @has_joined(word) }

// The ids of the challenges that this person has sent or been sent.
pub fn State.challenges_with(self, person_id: Str) -> List<Text> {
  @challenges.all_with_key(it => it.sender, person_id).keys()
    + @challenges.all_with_key(it => it.recipient, person_id).keys()
}

// Saves a duel after a move, which begins the next turn.
pub fn State.save_duel(edit self, id: Str, duel: Duel, now: Moment) {
  game = @games.get(id) else panic("the duel came from this game")
  @games.put(id, Game { ..game, turn_began: now, duel: Private(id, duel) })
  @doubts.remove(id)
}

pub fn State.save_doubt(edit self, game_id: Str, doubt: Doubt) {
  @doubts.put(game_id, Private(game_id, doubt))
}

pub const database = saved_state.Database<State>.new()

// Users sign in with an email address that they've shown is theirs. Their session is in a cookie.
pub const store_options: saved_state.Options = saved_state.Options {
  members: members.Options {
    token_transport: :cookie,
    names: :confirmed_emails,
    // So that an admin who leaves can be removed by another. Any admin can then demote or disable
    // the rest, so say that in your README.
    top_role: Role.admin.rank(),
  },
}

pub State is saved_state.Stored {
  keeps_members = true
  keeps_jobs = true
  staff_role = Role.host.rank()  // The lowest rank for an export that takes `Staff`.

  // This runs after every change, whichever mutation, job or sign-up made it. If a rule is broken,
  // nothing is saved. To add a rule, copy one of these, and test it in state.tests.
  fn rules(before: State, after: State, edit tx: saved_state.Tx) {
    State { names, challenges, games, doubts } = after

    only_own_name = names.all_changes(before.names, (member_id, _, _) => member_id == tx.user_id)
    tx.guard_rule(
      "only a host can set someone else's name",
      only_own_name or tx.role >= Role.host.rank(),
    )

    are_free = names.all_new_values(
      before.names,
      name => name_looks.key(name),
      key => names.count_by(it => it.name_key, key) == 1,
    )
    tx.guard_rule("nobody gets a name that someone else has", are_free)

    read_in_order = names.all_new_values(
      before.names,
      name => copy name,
      name => not name_looks.reorders_text(name),
    )
    tx.guard_rule("nobody gets a name that hidden characters reorder", read_in_order)

    is_own_offer = challenges.all_changes(
      before.challenges,
      (_, _, offer) => offer is none or offer?.from_id == tx.user_id,
    )
    kept_own_offer = tx.keeps_rule("nobody can send a challenge for someone else", is_own_offer)
    proved require kept_own_offer

    were_agreed = games.all_changes(
      before.games,
      (id, _, new_game) => new_game is some(game) and is_agreed(before, id, game, tx.user_id),
    )
    kept_agreed = tx.keeps_rule("a game is between two people who agreed to it", were_agreed)
    proved require kept_agreed

    // An address shows its challenge if it has one, which would hide the game from its players.
    are_replaced =
      games.all_changes(before.games, (id, was, _) => was is not none or not challenges.has(id))
    kept_replaced = tx.keeps_rule("a game replaces its challenge", are_replaced)
    proved require kept_replaced

    hide_no_game = challenges.all_changes(
      before.challenges,
      (id, _, offer) => offer is none or not games.has(id),
    )
    tx.guard_rule("a challenge never takes a game's address", hide_no_game)

    within_limit = games.all_new_values(
      before.games,
      game => [game.across_id, game.down_id],
      players => players.all(id => after.games_under_way(id) <= max_games_under_way),
    )
    tx.guard_rule("no game begins for someone who has too many", within_limit)

    own_moves = games.all_changes(
      before.games,
      (id, _, new_game) => new_game is some(game)
        and is_own_move(before, id, game, tx.user_id, tx.role, tx.now),
    )
    kept_own_moves =
      tx.keeps_rule("a move is its player's own, and an unlisted word needs a host", own_moves)
    proved require kept_own_moves

    true_marks =
      games.all_changes(before.games, (_, was, now) => has_true_marks(was, now, tx.user_id))
    kept_true_marks = tx.keeps_rule("a word has a host's mark just if a host wove it", true_marks)
    proved require kept_true_marks

    list_stays = all_duels(before, after, game_rules.keeps_the_list)
    kept_list = tx.keeps_rule("a word never leaves the list", list_stays)
    proved require kept_list

    words_stay = all_duels(before, after, (was, now) => game_rules.keeps_words(was.sock, now.sock))
    kept_words = tx.keeps_rule("a woven word is never changed", words_stay)
    proved require kept_words

    paid_once = all_duels(before, after, (was, now) => game_rules.pays_once(was.sock, now.sock))
    kept_paid_once = tx.keeps_rule("each word pays once", paid_once)
    proved require kept_paid_once

    paid_right =
      all_duels(before, after, (was, now) => game_rules.pays_for_hidden_letters(was.sock, now.sock))
    kept_paid_right = tx.keeps_rule("a word pays for the letters that were hidden", paid_right)
    proved require kept_paid_right

    stay_over = all_duels(before, after, (was, now) => not was.is_over() or was == now)
    kept_over = tx.keeps_rule("a finished game never changes", stay_over)
    proved require kept_over

    single_moves = all_duels(before, after, game_rules.makes_one_move_at_most)
    kept_single_moves = tx.keeps_rule("a change makes one move, and records it", single_moves)
    proved require kept_single_moves

    take_turns = all_duels(before, after, game_rules.passes_the_turn)
    kept_turns = tx.keeps_rule("the turn passes with each move", take_turns)
    proved require kept_turns

    within_guesses = all_duels(before, after, game_rules.keeps_to_the_guesses)
    kept_guesses = tx.keeps_rule("nobody gets more guesses than were agreed", within_guesses)
    proved require kept_guesses

    keep_kind = all_duels(before, after, (was, now) => now.kind == was.kind)
    kept_kind = tx.keeps_rule("a game never changes its kind", keep_kind)
    proved require kept_kind

    true_clues = all_duels(before, after, game_rules.gives_a_true_clue)
    kept_true_clues = tx.keeps_rule("a clue is true, and only for a miss with clues", true_clues)
    proved require kept_true_clues

    keep_pace = all_duels(before, after, game_rules.keeps_pace)
    kept_pace = tx.keeps_rule("with clues, nobody guesses while they're behind", keep_pace)
    proved require kept_pace

    no_fishing =
      all_duels(before, after, (was, now) => game_rules.allows_no_fishing(before, was, now))
    kept_no_fishing = tx.keeps_rule("nobody fishes for a clue with an unlisted word", no_fishing)
    proved require kept_no_fishing

    spare_askers =
      games.all_changes(before.games, (id, _, now) => spares_the_asker(before, id, now, tx.now))
    kept_askers = tx.keeps_rule("nobody loses by waiting for a host", spare_askers)
    proved require kept_askers

    end_fairly = games.all_changes(
      before.games,
      (id, was, now) => is_fair_ending(was, now, clock_restarted(before, id), tx.user_id, tx.now),
    )
    kept_fair_ending = tx.keeps_rule("a game ends only in one of the three fair ways", end_fairly)
    proved require kept_fair_ending

    keep_time = games.all_changes(before.games, (_, was, now) => keeps_time(was, now, tx.now))
    kept_time = tx.keeps_rule("the seven days run from the last move", keep_time)
    proved require kept_time

    own_doubts = doubts.all_changes(
      before.doubts,
      (id, _, _) => may_change_doubt(before, after, id, tx.user_id, tx.role, tx.now),
    )
    kept_own_doubts =
      tx.keeps_rule("only its weaver asks about a word, and only its host refuses it", own_doubts)
    proved require kept_own_doubts

    restart_once = doubts.all_changes(
      before.doubts,
      (id, _, _) => restarts_clock_once(before, after, id, tx.now),
    )
    kept_restart_once =
      tx.keeps_rule("only a turn's first question moves its deadline", restart_once)
    proved require kept_restart_once

    doubts_end = games.all_changes(
      before.games,
      (id, was, now) => was is none or was == now or not doubts.has(id),
    )
    kept_doubts_end = tx.keeps_rule("a doubt doesn't outlast its turn", doubts_end)
    proved require kept_doubts_end
  }
}

// A new game is between its challenger and the user who accepts, on the terms that were offered.
// Its players never change.
fn is_agreed(before: State, id: Str, game: Game, user_id: Str) -> Bool {
  if before.games.get(id) is some(previous) {
    return game.across_id == previous.across_id and game.down_id == previous.down_id
  }

  before.challenges.get(id) is some(offer)
    and game.player(offer.side) == offer.from_id
    and game.player(offer.side.other()) == user_id
    and (offer.to_id is none or offer.to_id == user_id)
    and contents(game.duel).length == offer.length
    and contents(game.duel).kind == offer.kind
}

// Only a player can change a game, or else a host who is weaving the word that a player asked for.
fn is_own_move(
  before: State,
  id: Str,
  changed: Game,
  user_id: Str,
  rank: Int,
  time: Moment,
) -> Bool {
  now = contents(changed.duel)
  game = before.games.get(id) else return now == Duel(now.length, now.kind)
  was = contents(game.duel)
  if game.side_of(user_id) is some(side) { return game_rules.is_played_by(before, side, was, now) }

  doubt = contents(before.doubts.get(id) else return false)
  may_rule_on(doubt, game, user_id, rank, time) and game_rules.weaves_only(doubt, was, now)
}

// By the rule above, a new game is empty, and anyone else who changes a game is ruling on its word.
fn has_true_marks(old_game: Game?, new_game: Game?, user_id: Str) -> Bool {
  (some(was), some(now)) = (old_game, new_game) else return true
  is_by_host = was.side_of(user_id) is none
  game_rules.marks_only_rulings(is_by_host, contents(was.duel).sock, contents(now.duel).sock)
}

fn may_rule_on(doubt: Doubt, game: Game, user_id: Str, rank: Int, time: Moment) -> Bool {
  game.may_be_hosted_by(user_id, rank)
    and (doubt.host_id is none or doubt.host_id == user_id)
    and not doubt.is_taken_back
    and time < doubt.asked + 72h
}

// A host weaves whatever is waiting, so to ask in someone's name would be to move for them.
fn may_change_doubt(
  before: State,
  after: State,
  id: Str,
  user_id: Str,
  rank: Int,
  time: Moment,
) -> Bool {
  was = before.doubts.get(id).map(row => contents(row))
  now = after.doubts.get(id).map(row => contents(row))
  if now == was { return true }

  game = before.games.get(id) else return false
  duel = contents(game.duel)
  match now {
    none => after.games.get(id) != game
    some(withdrawn) if withdrawn.is_taken_back => game.player(withdrawn.side) == user_id
      and was == Doubt { ..withdrawn, is_taken_back: false }
    some(asked) if asked.refusal is none => {
      game.player(asked.side) == user_id
        and duel.turn == asked.side
        and not duel.is_over()
        and asked.host_id is not none
        and asked.asked == time
    }
    some(refused) => may_rule_on(refused, game, user_id, rank, time)
      and was == Doubt { ..refused, refusal: none }
  }
}

fn is_fair_ending(
  old_game: Game?,
  new_game: Game?,
  restarted: Moment?,
  user_id: Str,
  time: Moment,
) -> Bool {
  (some(was), some(now)) = (old_game, new_game) else return true
  waited = time - (restarted else was.turn_began)
  game_rules.ends_fairly(was.side_of(user_id), waited, contents(was.duel), contents(now.duel))
}

// A word is away for three days at most, and its weaver then has a day to move.
fn spares_the_asker(before: State, id: Str, new_game: Game?, time: Moment) -> Bool {
  (some(game), some(doubt)) = (new_game, before.doubts.get(id)) else return true
  contents(game.duel).ending is not some(:abandoned(_)) or time >= contents(doubt).asked + 96h
}

// Without this, one change could backdate the rival's turn, and the next could claim the game.
fn keeps_time(old_game: Game?, new_game: Game?, time: Moment) -> Bool {
  now = new_game else return true
  if old_game is some(was) and contents(was.duel) == contents(now.duel) {
    return now.turn_began == was.turn_began
  }

  now.turn_began == time
}

fn restarts_clock_once(before: State, after: State, id: Str, time: Moment) -> Bool {
  restarted = clock_restarted(after, id) else return true
  restarted == (clock_restarted(before, id) else time)
}

fn clock_restarted(db: State, id: Str) -> Moment? {
  contents(try db.doubts.get(id)).clock_restarted()
}

// Tests each duel that a change has touched, as it was and as it is. A new one is compared with an
// empty sock.
fn all_duels(before: State, after: State, holds: fn(Duel, Duel) -> Bool) -> Bool {
  after.games.all_changes(before.games, (_, old_game, new_game) => {
    now = contents(new_game?.duel else return false)
    holds(
      if old_game is some(previous) { contents(previous.duel) } else { Duel(now.length, now.kind) },
      now,
    )
  })
}

// This tests nothing, so a claim in main.stet lists the only functions that may call it.
pub fn contents<T: Owned + Copy>(row: Private<T>) -> T {
  row.read(private_rows.read_as(row.owner)) else panic("its owner can read it")
}
