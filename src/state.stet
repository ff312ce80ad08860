// What the server saves. Rows are held in memory, and each change is synced to a log on disk before
// the reply is sent.
import server/members
import server/private_rows { Private }
import server/saved_state
import server/store
import ../share/grid { Side }
import ../share/kind { Kind }
import ../share/length { Length }
import ../share/words { Word }
import ./duel { Duel }
import ./indexes { ChallengeIndexes, GameIndexes, NameIndexes }
import ./questions { Question }
import ./roles { Role }
import ./rules

pub type UserName = Text
  where not it.is_blank() and it.char_count() <= 100, "Enter a name of up to 100 characters."

// An offer of a game. With no `to_id`, anyone may accept it. `side` is the challenger's.
pub data Challenge {
  from_id: Text,
  to_id: Text?,
  side: Side,
  length: Length,
  sent: Moment,
  kind: Kind = :plain,
}

// The duel has the secret words, so only access.stet, the indexes and the rules can look inside it.
// Its owner is the game's id.
pub data Game { across_id: Text, down_id: Text, turn_began: Moment, duel: Private<Duel> }
  where across_id != down_id

pub fn Game.player(self, side: Side) -> Text {
  if side is :across { @across_id } else { @down_id }
}

pub fn Game.side_of(self, user_id: Str) -> Side? {
  if user_id == @across_id { :across } else if user_id == @down_id { :down } else { none }
}

// Ruling on a word means reading it, so a host can't rule in their own game.
pub fn Game.may_be_hosted_by(self, user_id: Str, rank: Int) -> Bool {
  claim if result {
    rank > Role.member.rank() and user_id != @across_id and user_id != @down_id
  }

  rank >= Role.host.rank() and @side_of(user_id) is none
}

pub type State {
  // By user id. Members are shown these, and never each other's email addresses.
  pub names: store.Table<Text, UserName, store.InMemory, NameIndexes> = store.Table(),
  pub challenges: store.Table<Text, Challenge, store.InMemory, ChallengeIndexes> = store.Table(),

  // A game has the id of the challenge that it came from, so one link leads to both.
  pub games: store.Table<Text, Game, store.InMemory, GameIndexes> = store.Table(),
  pub questions: store.Table<Text, Private<Question>> = store.Table(),  // by game id
}

// The table keeps the name that it was first saved under.
pub State is store.Tables { questions as "doubts" }

// This bounds a member's list of games, and their share of the hosts' queue.
pub const max_games_under_way = 100

pub fn State.games_under_way(self, player_id: Str) -> Int {
  @games.all_by(it => it.under_way).under(player_id).count()
}

pub fn State.has_joined(self, word: Word) -> Bool { @games.count_by(it => it.joined, word) > 0 }

pub fn State.is_listed(self, word: Word) -> Bool { words.is_common(word) or @has_joined(word) }

// The ids of the challenges that this person has sent or been sent.
pub fn State.challenges_with(self, person_id: Str) -> List<Text> {
  @challenges.all_with_key(it => it.sender, person_id).keys()
    + @challenges.all_with_key(it => it.recipient, person_id).keys()
}

// Saves a duel after a move or an ending. Either one ends the turn, and any question in it.
pub fn State.save_duel(edit self, id: Str, duel: Duel, now: Moment) {
  game = @games.get(id) else panic("the duel came from this game")
  @games.put(id, Game { ..game, turn_began: now, duel: Private(id, duel) })
  @questions.remove(id)
}

pub fn State.save_question(edit self, game_id: Str, question: Question) {
  @questions.put(game_id, Private(game_id, question))
}

pub const database = saved_state.Database<State>.new()

// Users sign in with an email address that they've shown is theirs. Their session is in a cookie.
pub const store_options: saved_state.Options = saved_state.Options {
  members: members.Options {
    token_transport: :cookie,
    names: :confirmed_emails,
    // Any admin can demote or disable the rest, so that one who leaves can be removed.
    top_role: Role.admin.rank(),
  },
}

pub State is saved_state.Stored {
  keeps_members = true
  keeps_jobs = true
  staff_role = Role.host.rank()  // The lowest rank for an export that takes `Staff`.

  // This runs after every change, whichever mutation, job or sign-up made it. If a rule is broken,
  // nothing is saved, and the log names the first.
  fn rules(before: State, after: State, edit tx: saved_state.Tx) {
    // A new table won't compile until it's listed here, so that it isn't left without rules.
    State { names: _, challenges: _, games: _, questions: _ } = after

    // This line makes each route prove the `proved require` lines in the functions below. Without
    // it, they'd have to hold for any change at all.
    proved require true

    rules.check_names(before, after, edit tx)
    rules.check_challenges(before, after, edit tx)
    rules.check_rulings(before, after, edit tx)
    rules.check_questions(before, after, edit tx)
    rules.check_words(before, after, edit tx)
    rules.check_turns(before, after, edit tx)
    rules.check_clues(before, after, edit tx)
    rules.check_endings(before, after, edit tx)
  }
}

// This tests nothing, so a claim in main.stet lists the only functions that may call it.
pub fn contents<T: Owned + Copy>(row: Private<T>) -> T {
  row.read(private_rows.read_as(row.owner)) else panic("its owner can read it")
}
