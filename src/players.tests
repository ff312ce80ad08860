// Helpers for scenes in which two people play.
import test_tabs { BrowserTab }
import server/scenarios { TestClient, wait }
import ../share/grid { Lane, lanes }
import ../share/kind { Kind }
import ../share/length { Length }
import ../share/words { Word }
import ./account { Named }
import ./board { Hand }
import ./challenges
import ./games { OpenGame }
import ./moves
import ./people { Account, Device, invited }
import ./rulings
import ./standings

pub const across_words: List<Word> = ["SHEEP", "WOOLY", "PATCH", "KNITS", "TWINE"]
pub const down_words: List<Word> = ["DARNS", "HEELS", "SPOOL", "WEAVE", "CLOTH"]

pub data Player { client: TestClient, id: Text, game_id: Text }

// Ann weaves across, and Bo weaves down. By default, each has ten guesses.
pub fn new_game(kind: Kind = :plain, length: Length = :ankle) -> (Player, Player) {
  game_between(invited("ann"), invited("bo"), kind, length)
}

pub fn game_between(
  across: Account,
  down: Account,
  kind: Kind = :plain,
  length: Length = :ankle,
) -> (Player, Player) {
  game_id = across.send(Server.challenges.send(down.id, :across, length, kind))
  down.send(Server.challenges.accept(game_id, kind))
  (
    Player { client: across.client, id: across.id, game_id },
    Player { client: down.client, id: down.id, game_id },
  )
}

// Returns the one who weaves across, once for each game.
pub fn many_games(count: Size, across: Account, down: Account) -> List<Player> {
  List.filled_by(count, _ => game_between(across, down).0)
}

pub fn Player.account(self) -> Account { Account { client: @client, id: @id } }

pub fn Player.game(self) -> OpenGame {
  :begun(game) = @client.send(Server.games.one(@game_id)) else panic("it hasn't begun")
  game
}

pub fn Player.open_game(self, device: Device = :desktop) -> BrowserTab {
  @account().open_tab("/games/{@game_id}", device)
}

pub fn Player.moves_seen(self) -> Int { @game().board.moves.size }

pub fn Player.weave(self, lane: Lane, word: Word) {
  @client.send(Server.moves.weave(@game_id, @moves_seen(), lane, word))
}

pub fn Player.guess(self, lane: Lane, word: Word) {
  @client.send(Server.moves.guess(@game_id, @moves_seen(), lane, word))
}

pub fn Player.hosts(self) -> List<Named> { @client.send(Server.rulings.hosts(@game_id)) }

pub fn Player.host_id(self, name: Str = "Admin") -> Text {
  @hosts().first_where(host => host.name == name)?.id else panic("that host isn't offered")
}

pub fn Player.ask(self, lane: Lane, word: Word, host: Str = "Admin") {
  @client.send(Server.rulings.ask(@game_id, @moves_seen(), lane, word, @host_id(host)))
}

// Asks this host about the word, and has them allow it.
pub fn Player.weave_by_ruling(self, lane: Lane, word: Word, host: Account) {
  @client.send(Server.rulings.ask(@game_id, @moves_seen(), lane, word, host.id))
  host.send(Server.rulings.allow(@game_id, word))
}

pub fn Player.take_back(self, word: Word) { @client.send(Server.rulings.take_back(@game_id, word)) }

pub fn Player.give_up(self) { @client.send(Server.moves.give_up(@game_id)) }

pub fn weave_everything(across: Player, down: Player) {
  for lane in lanes {
    across.weave(lane, across_words[lane])
    down.weave(lane, down_words[lane])
  }
}

// In a game with clues, SHEEP is in row 1 and DARNS in column 1, so only SHEEP's S shows.
pub fn after_the_opening() -> (Player, Player) {
  (ann, bo) = new_game(:clues)
  ann.weave(0, "SHEEP")
  bo.weave(0, "DARNS")
  (ann, bo)
}

// Bo's CAULK is in column 1 by Hal's ruling, and is still hidden. It's Ann's turn.
pub fn after_a_ruling(hal: Account, length: Length = :ankle) -> (Player, Player) {
  (ann, bo) = new_game(:clues, length)
  ann.weave(0, "SHEEP")
  bo.weave_by_ruling(0, "CAULK", hal)
  (ann, bo)
}

// Ann then guesses it, and Bo gives up.
pub fn play_earlier_game(hal: Account) -> (Player, Player) {
  (ann, bo) = after_a_ruling(hal)
  ann.guess(0, "CAULK")
  bo.give_up()
  (ann, bo)
}

// two_worlds only tries a move on the secret game if it has seen that move work, so `spy` makes
// each one in a game of their own.
pub fn practice_every_move(spy: Account, partner: Account) {
  (across, down) = game_between(spy, partner)
  across.ask(0, "QZXJK")
  across.take_back("QZXJK")
  across.weave(0, "CLOTH")
  down.weave(0, "SPOOL")
  across.guess(0, "SPOOL")
  wait(168h)
  across.client.send(Server.moves.claim_win(across.game_id))
}

pub fn queue_of(host: Account) -> List<Text> {
  host.send(Server.rulings.waiting()).map(question => question.word)
}

// The standings that this player is sent, by name.
pub fn standings_for(player: Player) -> List<Text> {
  everyone = player.client.send(Server.standings.all())
  everyone
    .map(it => "{it.name}: {it.won} won, {it.drawn} drawn, {it.lost} lost, {it.points} points")
    .sorted()
}

// A hand's words, with a dot for each letter that wasn't sent.
pub fn spelled(hand: Hand) -> List<Text> {
  hand.threads.map(
    thread => (thread?.stitches else []).map(stitch => "{stitch.letter else '.'}").join("")
  )
}
