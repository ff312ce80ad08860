import ./players { across_words, down_words }

pub fn all_woven() -> Duel {
  var duel = Duel(:ankle)
  for lane in lanes {
    duel.weave(:across, lane, across_words[lane])
    duel.weave(:down, lane, down_words[lane])
  }

  duel
}

test "Across begins, and the players take turns" {
  var duel = Duel(:crew)
  expect duel.weave(:down, 0, "DARNS") fails e and e.message == "It isn't your turn."
  duel.weave(:across, 2, "PATCH")
  expect duel.weave(:across, 0, "SHEEP") fails e and e.message == "It isn't your turn."
  duel.guess(:down, 2, "MATCH")
  expect duel.guess(:down, 2, "PATCH") fails e and e.message == "It isn't your turn."
  expect duel.guesses_left(:down) == 14 and duel.guesses_left(:across) == 15
}

test "a mistake is explained, and costs nothing" {
  var duel = Duel(:crew)
  duel.weave(:across, 0, "SHEEP")
  duel.weave(:down, 1, "HEELS")
  duel.guess(:across, 1, "HOLES")
  duel.weave(:down, 0, "SHEEP")  // To refuse this would give the rival's word away.
  before = copy duel

  expect duel.weave(:across, 0, "WOOLY") fails e and e.message.contains("already woven")
  expect duel.weave(:across, 1, "SHEEP") fails e and e.message.contains("already used")
  expect duel.guess(:across, 4, "CLOTH") fails e and e.message.contains("No word")
  expect duel.guess(:across, 1, "HOLES") fails e and e.message.contains("already tried")
  expect duel.guess(:across, 1, "PEELS") fails e and e.message.contains("doesn't fit")
  expect duel == before
}

test "a word pays once" {
  var duel = all_woven()
  duel.guess(:across, 0, "DARNS")
  duel.guess(:down, 0, "STEEP")
  expect duel.guess(:across, 0, "DARNS") fails e and e.message.contains("already guessed")
  expect duel.sock.score(:across) == 3
}

test "the game ends when every word has been guessed, and the higher score wins" {
  var duel = all_woven()
  for lane in lanes {
    duel.guess(:across, lane, down_words[lane])
    expect not duel.is_over() and duel.winner() is none
    duel.guess(:down, lane, across_words[lane])
  }

  expect duel.sock.score(:across) == 13 and duel.sock.score(:down) == 12
  expect duel.ending is some(:played_out) and duel.winner() is some(:across)
}

test "whoever gives up loses, even if they're ahead, and nothing can follow" {
  var duel = all_woven()
  duel.guess(:across, 0, "DARNS")
  duel.give_up(:across)
  expect duel.winner() is some(:down)
  expect duel.guess(:down, 0, "SHEEP") fails e and e.message == "This game is over."
  expect duel.give_up(:down) fails e and e.message == "This game is over."
}

// A new wrong guess that fits what shows. It differs from the word in a letter that lies
// underneath.
fn near_miss(duel: Duel, owner: Side, lane: Lane) -> Word {
  thread = duel.sock.thread(owner, lane) else never
  place = if grid.lies_on_top(owner, lane, 0) { 1 } else { 0 }
  var letters = Text(thread.word).into_bytes()
  letters[place] = 'A' + (letters[place] - 'A' + 1 + u8(thread.misses.size)) % 26
  words.parse(letters.utf8_lossy()) else never
}

test "a game in which both run out of guesses is a draw" {
  var duel = all_woven()
  for _ in 0..20 {
    duel.guess(duel.turn, 0, near_miss(duel, duel.turn.other(), 0))
  }

  expect duel.is_over() and duel.winner() is none
}

test "a player with nothing to do is skipped, and one with no guesses has to weave" {
  var duel = Duel(:ankle)
  for round in 0..10 {
    if round < 5 { duel.weave(:across, round, across_words[round]) }
    duel.guess(:down, 0, near_miss(duel, :across, 0))
  }

  expect duel.guess(:down, 0, "SHEEP") fails e and e.message == "You have no guesses left."
  duel.weave(:down, 0, "DARNS")
  expect duel.turn is :across
}

// Every move that the player whose turn it is could make, with one wrong guess at each word.
fn next_states(duel: Duel) -> List<Duel> {
  side = duel.turn
  (mine, theirs) = if side is :across {
    (across_words, down_words)
  } else {
    (down_words, across_words)
  }

  var states = List<Duel>()
  for lane in lanes {
    if not duel.sock.is_woven(side, lane) {
      var next = copy duel
      next.weave(side, lane, mine[lane])
      states.push(next)
    }

    if duel.guesses_left(side) == 0 or not duel.sock.is_unguessed(side.other(), lane) { continue }
    for word in [theirs[lane], near_miss(duel, side.other(), lane)] {
      var next = copy duel
      next.guess(side, lane, word)
      states.push(next)
    }
  }

  states
}

// Scores a game from its moves alone, on a drawing of the checkerboard.
fn score_by_hand(moves: [Move], side: Side) -> Int {
  on_top = ["adada", "dadad", "adada", "dadad", "adada"]
  var own_lanes = List<Int>(), score = 0
  for move in moves.filter(it => it.side == side) {
    if move.deed is :wove { own_lanes.push(move.lane) }
    if move.deed is :scored(_, _) {
      score += 5 - own_lanes.count(lane => on_top[lane][move.lane] != side.name[0])
    }
  }

  score
}

test "any game comes to an end, with the right scores" (length: Length, choices: [u8; 60]) {
  var duel = Duel(length)
  for choice in choices {
    if duel.is_over() { break }
    states = next_states(duel)
    expect not states.is_empty()
    duel = states[Int(choice) % states.size]
  }

  (across, down) = (score_by_hand(duel.moves, :across), score_by_hand(duel.moves, :down))
  expect duel.is_over() and duel.moves.count(move => move.deed is :wove) == 10
  expect duel.sock.score(:across) == across and duel.sock.score(:down) == down
  expect (duel.winner() is some(:across)) == (across > down)
  expect (duel.winner() is some(:down)) == (down > across)
}

// ## Games with clues, against a plain model

// AAAAA and CAULK aren't in the list, so a host has allowed them if they're woven. EMOJI has
// joined it.
const pool: List<Word> = [
  "SHEEP", "SLEEP", "SPEED", "DARNS", "BARNS", "SANDS", "AAAAA", "CAULK", "EMOJI",
]

data Try { is_weave: Bool, lane: Lane, pick: Pick }
type Pick = Int where 0 <= it < 9
data Woven { side: Side, lane: Lane, word: Word }

fn is_in_list(word: Word) -> Bool { word != "AAAAA" and word != "CAULK" }

// The move that NOTES.md says a guess makes, or none if it's refused.
fn guess_by_hand(woven: [Woven], moves: [Move], side: Side, lane: Lane, guess: Word) -> Move? {
  on_top = ["adada", "dadad", "adada", "dadad", "adada"]
  own = woven.filter(it => it.side == side)
  if own.size * 2 < woven.size { return none }
  word = (try woven.first_where(it => it.side != side and it.lane == lane)).word
  if is_in_list(word) and not is_in_list(guess) { return none }

  guesses = moves.filter(it => it.side == side and it.deed is not :wove)
  if guesses.size == 10 { return none }
  for earlier in guesses.filter(it => it.lane == lane) {
    if earlier.deed is :scored(_, _) or earlier.deed == :missed(guess) { return none }
  }

  var clue = sock.Clue { right: 0, counted: [] }
  for place in lanes {
    if own.any(it => it.lane == place) and on_top[place][lane] != side.name[0] {
      if guess[place] != word[place] { return none }
    } else {
      clue.counted.push(place)
      if guess[place] == word[place] { clue.right += 1 }
    }
  }

  if guess == word {
    return Move { side, lane, deed: :scored(guess, clue.counted.size) }
  }

  Move { side, lane, deed: :missed(guess), clue }
}

test "a game with clues accepts just the guesses that it should, and gives each its clue" (
  tries: [Try; 120],
) {
  var duel = Duel(:ankle, :clues), woven = List<Woven>(), moves = List<Move>()
  for attempt in tries {
    if duel.is_over() { break }
    (side, lane, word) = (duel.turn, attempt.lane, pool[attempt.pick])
    has_joined = word == "EMOJI"
    if attempt.is_weave {
      if woven.any(it => it.side == side and (it.lane == lane or it.word == word)) { continue }
      duel.weave(side, lane, word, is_marked: not is_in_list(word), has_joined: has_joined)
      woven.push(Woven { side, lane, word })
      moves.push(Move { side, lane, deed: :wove })
    } else if guess_by_hand(woven, moves, side, lane, word) is some(move) {
      duel.guess(side, lane, word, has_joined)
      moves.push(move)
    } else {
      expect duel.guess(side, lane, word, has_joined) fails _
    }

    expect duel.moves == moves
    for it in woven {
      is_guessed = moves.any(
        move => move.side != it.side and move.lane == it.lane and move.deed is :scored(_, _)
      )
      joins = not is_in_list(it.word) and (is_guessed or duel.is_over())
      expect duel.word_for_list(it.side, it.lane) == if joins { some(it.word) } else { none }
    }
  }
}

// These make duels that no play could, so that rules.tests can break the rules.
pub fn with_moves(duel: Duel, moves: List<Move>) -> Duel { Duel { ..duel, moves } }
pub fn with_sock(duel: Duel, sock: Sock) -> Duel { Duel { ..duel, sock } }
pub fn with_ending(duel: Duel, ending: Ending?) -> Duel { Duel { ..duel, ending } }
pub fn with_turn(duel: Duel, turn: Side) -> Duel { Duel { ..duel, turn } }
pub fn with_length(duel: Duel, length: Length) -> Duel { Duel { ..duel, length } }
pub fn with_kind(duel: Duel, kind: Kind) -> Duel { Duel { ..duel, kind } }
