// These tests break each rule on purpose. The mutations never do, so nothing else would notice if
// a rule were weakened or removed.
import server/private_rows { Private }
import ../share/kind { Kind }
import ./duel { all_woven, with_ending, with_kind, with_length, with_moves, with_sock, with_turn }
import ./players { across_words, down_words }
import ./sock { Clue, with_thread }
import ./state { Challenge }

// Ann has challenged Bo. In another game of theirs, Bo has guessed Ann's first word, and it's Bo's
// turn.
fn sample_state() -> State {
  var sample = State {}
  sample.challenges.insert("offered", offer_to("bo"))
  put_duel(edit sample, sample_duel())
  sample
}

fn sample_duel(second_word: Word = "PATCH") -> Duel {
  var duel = Duel(:crew)
  duel.weave(:across, 0, "SHEEP")
  duel.guess(:down, 0, "SHEEP")
  duel.weave(:across, 1, second_word)
  duel
}

fn put_duel(
  edit current: State,
  duel: Duel,
  id: Str = "playing",
  down_id: Str = "bo",
  at: Duration = 0s,
) {
  game = Game {
    across_id: "ann",
    down_id,
    turn_began: Moment.epoch() + at,
    duel: Private(id, duel),
  }

  current.challenges.remove(id)
  current.games.put(id, game)
}

// Unlike put_duel, this also removes the game's question.
fn end_turn(edit current: State, duel: Duel, at: Duration = 0s) {
  current.save_duel("playing", duel, Moment.epoch() + at)
}

// Returns the name of the first rule that stops `user_id` from making this edit, `at` some time
// after the sample's last move.
fn broken_rule<E>(
  user_id: Str,
  role: Int = 0,
  before: State = sample_state(),
  at: Duration = 0s,
  make_edit: fn(edit State) fails E,
) -> Text? {
  var after = copy before, tx = saved_state.fake_tx(user_id, Moment.epoch() + at, role)
  make_edit(edit after)
  saved_state.run_rules(before, after, edit tx)
  tx.broken_rule.map(rule => "{rule.text()}")
}

fn is_allowed<E>(user_id: Str, role: Int = 0, make_edit: fn(edit State) fails E) -> Bool {
  broken_rule(user_id, role, make_edit) is none
}

// The first rule that stops `user_id` from saving this duel in place of `saved`.
fn rule_against(
  duel: Duel,
  user_id: Str = "bo",
  saved: Duel = sample_duel(),
  at: Duration = 0s,
) -> Text? {
  var before = sample_state()
  put_duel(edit before, saved)
  broken_rule(user_id, before: before, at: at, current => put_duel(edit current, duel, at: at))
}

fn offer_to(to_id: Text?) -> Challenge {
  Challenge { from_id: "ann", to_id, side: :across, length: :crew, sent: Moment.epoch() }
}

// ## Names

test "only a host can set someone else's name" {
  expect is_allowed("ann", current => current.names.put("ann", "Ann"))
  expect not is_allowed("bo", current => current.names.put("ann", "Ann"))
  expect is_allowed("bo", Role.host.rank(), current => current.names.put("ann", "Ann"))
}

test "nobody gets a name that someone else has, though two who share one can carry on" {
  var shared = sample_state()
  for id in ["ann", "bo"] { shared.names.put(id, "Admin") }
  expect broken_rule("cy", before: shared, current => current.names.put("cy", " ADMIN"))
    == "nobody gets a name that someone else has"
  expect broken_rule("cy", before: shared, current => current.names.put("cy", "Cy")) is none
  expect broken_rule("bo", before: shared, current => current.names.put("bo", "Bo")) is none
}

test "nobody gets a name that hidden characters reorder, though whoever has one can carry on" {
  var saved = sample_state()
  saved.names.put("sam", "Sam\u{200f}2\u{200f}1")
  for id in ["sam", "cy"] {
    expect broken_rule(id, before: saved, current => current.names.put(id, "Cy\u{200f}2\u{200f}1"))
      == "nobody gets a name that hidden characters reorder"
    expect broken_rule(id, before: saved, current => current.names.put(id, "Cy")) is none
  }
}

// ## Challenges

test "nobody can send a challenge for someone else" {
  expect is_allowed("ann", current => current.challenges.put("2", offer_to(none)))
  expect not is_allowed("bo", current => current.challenges.put("2", offer_to(none)))
}

test "nobody can redirect someone else's challenge, so as to accept it" {
  expect not is_allowed(
    "cy",
    current => current.challenges.put("offered", offer_to(each("cy", none))),
  )
}

test "a game is as long as its challenge said" {
  expect broken_rule("bo", current => put_duel(edit current, Duel(:knee), id: "offered"))
    == "a game is between two people who agreed to it"
}

test "a game is of the kind that its challenge said, and stays so" {
  (kind, other) = each((Kind.plain, Kind.clues), (Kind.clues, Kind.plain))
  var offered = sample_state()
  offered.challenges.put("offered", Challenge { ..offer_to("bo"), kind })
  expect broken_rule(
    "bo",
    before: offered,
    current => put_duel(edit current, Duel(:crew, kind), "offered"),
  ) is none
  expect broken_rule(
    "bo",
    before: offered,
    current => put_duel(edit current, Duel(:crew, other), "offered"),
  ) == "a game is between two people who agreed to it"
  expect rule_against(
    with_kind(sample_duel(), other),
    each("ann", "bo"),
    with_kind(sample_duel(), kind),
  ) == "a game never changes its kind"
}

test "a game is between two people who agreed to it" {
  expect is_allowed("bo", current => put_duel(edit current, Duel(:crew), id: "offered"))
  expect not is_allowed("ann", current => put_duel(edit current, Duel(:crew), id: "offered"))
  expect not is_allowed("bo", current => put_duel(edit current, Duel(:crew), id: "unasked"))
  expect not is_allowed(
    "cy",
    current => put_duel(edit current, Duel(:crew), id: "offered", down_id: "cy"),
  )
  expect not is_allowed("bo", current => put_duel(edit current, sample_duel(), down_id: "cy"))
  expect not is_allowed("bo", current => current.games.remove("playing"))
}

test "a game is never hidden by a challenge at its address" {
  leaving_it = broken_rule("bo", current => {
    put_duel(edit current, Duel(:crew), id: "offered")
    current.challenges.put("offered", offer_to("bo"))
  })

  expect leaving_it == "a game replaces its challenge"
  expect broken_rule("ann", current => current.challenges.put("playing", offer_to("cy")))
    == "a challenge never takes a game's address"
}

test "no game begins for someone who has too many, but those that they have go on" {
  (count, is_full) = each((99, false), (100, true), (150, true))
  var busy = sample_state(), moved = sample_duel()
  player_id = each("ann", "bo")
  for i in 1..count {
    duel = Private("{i}", Duel(:crew))
    busy.games.put("{i}", Game {
      across_id: "cy",
      down_id: player_id,
      turn_began: Moment.epoch(),
      duel,
    })
  }

  broken =
    broken_rule("bo", before: busy, current => put_duel(edit current, Duel(:crew), "offered"))
  expect if is_full {
    broken == "no game begins for someone who has too many"
  } else {
    broken is none
  }

  moved.weave(:down, 0, "DARNS")
  expect broken_rule("bo", before: busy, current => put_duel(edit current, moved)) is none
}

test "a game can't begin with moves already made" {
  expect not is_allowed("bo", current => put_duel(edit current, sample_duel(), id: "offered"))
}

// ## Hosts: rulings, marks and the word list

const question_rule = "only its weaver asks about a word, and only its host refuses it"

const bos_question = Question {
  side: :down,
  lane: 0,
  word: "STEEK",
  asked: Moment.epoch(),
  host_id: "hal",
}

fn state_with(question: Question) -> State {
  var asked = sample_state()
  asked.save_question("playing", question)
  asked
}

test "only the player whose turn it is can move" {
  var moved = sample_duel()
  if each(true, false) { moved.weave(:down, 0, "DARNS") } else { moved.guess(:down, 1, "PATCH") }
  expect is_allowed("bo", current => put_duel(edit current, moved))
  expect not is_allowed(
    each("ann", "cy"),
    Role.admin.rank(),
    current => put_duel(edit current, moved),
  )
}

test "an unlisted word is woven only by an outside host, and only if it was asked about" {
  var asked = sample_state(), allowed = sample_duel(), swapped = sample_duel()
  asked.save_question("playing", Question {
    side: :down,
    lane: 0,
    word: "STEEK",
    asked: Moment.epoch(),
  })

  allowed.weave(:down, 0, "STEEK", is_marked: true)
  swapped.weave(:down, 0, "QZXJK", is_marked: true)

  host = Role.host.rank()
  expect broken_rule("hal", host, asked, current => end_turn(edit current, allowed)) is none
  expect broken_rule("hal", host, asked, current => end_turn(edit current, swapped)) is not none
  expect broken_rule("bo", host, asked, current => end_turn(edit current, allowed)) is not none
  expect broken_rule("cy", 0, asked, current => end_turn(edit current, allowed)) is not none
}

test "no other host rules on a word or takes it over, unless it was saved with no host" {
  var woven = sample_duel()
  woven.weave(:down, 0, "STEEK", is_marked: true)
  (rank, question) = (
    each(Role.host, Role.admin).rank(),
    Question { ..bos_question, host_id: each("hal", "ivy", none) },
  )
  (asked, refused) = (state_with(question), Question { ..question, refusal: "No." })
  allowing = broken_rule("ivy", rank, asked, current => end_turn(edit current, woven))
  refusing = broken_rule("ivy", rank, asked, current => current.save_question("playing", refused))
  expect (allowing is none) == (question.host_id != "hal")
  expect (refusing is none) == (question.host_id != "hal")

  passed_on = Question { ..each(question, refused), host_id: "cy" }
  expect broken_rule(
    each("hal", "cy", "ann"),
    rank,
    asked,
    current => current.save_question("playing", passed_on),
  ) == question_rule
}

test "a host can't weave a word that was refused or taken back, or make a guess for its player" {
  var woven = sample_duel(), guessed = sample_duel()
  woven.weave(:down, 0, "STEEK", is_marked: true)
  guessed.guess(:down, 1, "MATCH")
  (question, duel) = each(
    (Question { ..bos_question, refusal: "No." }, woven),
    (Question { ..bos_question, is_taken_back: true }, woven),
    (bos_question, guessed),
  )
  expect broken_rule(
    "hal",
    Role.host.rank(),
    state_with(question),
    current => end_turn(edit current, duel),
  ) == "a move is its player's own, and an unlisted word needs a host"
}

test "a host rules within 72 hours or not at all" {
  var woven = sample_duel()
  woven.weave(:down, 0, "STEEK", is_marked: true)
  (at, is_in_time) = each((72h - 1ms, true), (72h, false))
  question = Question { ..bos_question, host_id: each("hal", none) }
  broken = broken_rule("hal", Role.host.rank(), state_with(question), at, current => {
    if each(true, false) {
      end_turn(edit current, woven, at)
    } else {
      current.save_question("playing", Question { ..question, refusal: "No." })
    }
  })

  expect (broken is none) == is_in_time
}

const mark_rule = "a word has a host's mark just if a host wove it"

test "a player can't mark a word, and a host can't weave one without the mark" {
  var marked = sample_duel(), unmarked = sample_duel()
  marked.weave(:down, 0, "DARNS", is_marked: true)
  unmarked.weave(:down, 0, "STEEK", has_joined: true)
  expect rule_against(marked) == mark_rule
  expect broken_rule(
    "hal",
    Role.host.rank(),
    state_with(bos_question),
    current => end_turn(edit current, unmarked),
  ) == mark_rule

  later = with_thread(sample_duel().sock, :across, 1, Thread { word: "PATCH", is_marked: true })
  expect rule_against(with_sock(sample_duel(), later)) == mark_rule
}

// A host has allowed Bo's word, and it's Ann's turn.
fn after_allowing(word: Word) -> Duel {
  var duel = sample_duel()
  duel.weave(:down, 0, word, is_marked: true)
  duel
}

test "a word never leaves the list" {
  var guessed = after_allowing("STEEK")
  var swapped = after_allowing("NALBS")
  var ended = after_allowing("STEEK")
  guessed.guess(:across, 0, "STEEK")
  swapped.guess(:across, 0, "NALBS")
  ended.give_up(:across)
  (saved, changed) = each((guessed, swapped), (ended, after_allowing("STEEK")))
  expect rule_against(changed, saved: saved) == "a word never leaves the list"
}

test "a player can weave another game's allowed word, or get a clue for it, only once it has joined" {
  var other = after_allowing("STEEK"), before = sample_state(), moved = with_clues()
  has_joined = each(false, true)
  if has_joined { other.give_up(:across) }
  put_duel(edit before, other, id: "other")
  put_duel(edit before, with_clues())

  rule: Str = if each(true, false) {
    moved.weave(:down, 1, "STEEK", has_joined: true)
    "a move is its player's own, and an unlisted word needs a host"
  } else {
    moved.guess(:down, 0, "STEEK", has_joined: true)
    "nobody fishes for a clue with an unlisted word"
  }

  broken = broken_rule("bo", before: before, current => put_duel(edit current, moved))
  expect if has_joined { broken is none } else { broken == rule }
}

// ## Hosts: questions

test "a player asks only for themselves, in their own turn" {
  expect is_allowed("bo", current => current.save_question("playing", bos_question))
  (user_id, side) = each(("ann", Side.down), ("ann", Side.across), ("hal", Side.down))
  forged = Question { ..bos_question, side }
  expect broken_rule(
    user_id,
    Role.admin.rank(),
    current => current.save_question("playing", forged),
  ) == question_rule
}

test "only an outside host refuses a word, and they can't swap it for another" {
  (asked, host) = (state_with(bos_question), Role.host.rank())
  refused = Question { ..bos_question, refusal: "No." }
  expect broken_rule("hal", host, asked, current => current.save_question("playing", refused))
    is none

  (user_id, rank, question) = each(
    ("ann", host, refused),
    ("cy", 0, refused),
    ("hal", host, Question { ..refused, word: "QZXJK" }),
    ("hal", host, Question { ..bos_question, word: "QZXJK" }),
  )
  expect broken_rule(user_id, rank, asked, current => current.save_question("playing", question))
    == question_rule
}

test "a new question names its host" {
  to_all = Question { ..bos_question, host_id: none }
  expect broken_rule("bo", current => current.save_question("playing", to_all)) == question_rule
}

test "only its weaver takes a word back" {
  (asked, host) = (state_with(bos_question), Role.host.rank())
  withdrawn = Question { ..bos_question, is_taken_back: true }
  expect broken_rule("bo", 0, asked, current => current.save_question("playing", withdrawn)) is none
  expect broken_rule(
    each("ann", "hal"),
    host,
    asked,
    current => current.save_question("playing", withdrawn),
  ) == question_rule
}

test "nobody can wipe out a turn's question, so that the next would count as its first" {
  (asked, host) = (state_with(bos_question), Role.host.rank())
  expect broken_rule(
    each("bo", "ann", "hal"),
    host,
    asked,
    current => current.questions.remove("playing"),
  ) == question_rule
}

test "only a turn's first question moves its deadline, and no question is misdated" {
  asked = state_with(
    each(
      bos_question,
      Question { ..bos_question, refusal: "No." },
      Question { ..bos_question, is_taken_back: true },
    )
  )
  first = Question { ..bos_question, asked: Moment.epoch() + 5h }
  later = Question { ..first, first_asked: Moment.epoch() }
  rule = "only a turn's first question moves its deadline"
  expect broken_rule("bo", 0, asked, 5h, current => current.save_question("playing", later)) is none
  expect broken_rule("bo", 0, asked, 5h, current => current.save_question("playing", first)) == rule
  expect broken_rule("bo", at: 5h, current => current.save_question("playing", later)) == rule
  expect broken_rule("bo", at: each(4h, 6h), current => current.save_question("playing", first))
    == question_rule
}

test "a question doesn't outlast its turn" {
  ended = with_ending(sample_duel(), :gave_up(:across))
  asked = state_with(bos_question)
  expect broken_rule("ann", 0, asked, current => end_turn(edit current, ended)) is none
  expect broken_rule("ann", 0, asked, current => put_duel(edit current, ended))
    == "a question doesn't outlast its turn"
}

test "a game isn't claimed while a word is with a host, or within a day of its coming back" {
  asked = state_with(Question { ..bos_question, asked: Moment.epoch() + 200h })
  claimed = with_ending(sample_duel(), :abandoned(:down))
  at = each(200h, 272h, 296h - 1ms)
  expect broken_rule("ann", 0, asked, at, current => end_turn(edit current, claimed, at))
    == "nobody loses by waiting for a host"
  early = 368h - 1ms
  expect broken_rule("ann", 0, asked, early, current => end_turn(edit current, claimed, early))
    == ending_rule
  expect broken_rule("ann", 0, asked, 368h, current => end_turn(edit current, claimed, 368h))
    is none
}

// ## Words

test "a woven word is never changed" {
  expect broken_rule("bo", current => put_duel(edit current, sample_duel("MATCH")))
    == "a woven word is never changed"
}

test "a payout can't be taken off a word, so that it could pay again" {
  var unpaid = Duel(:crew)
  unpaid.weave(:across, 0, "SHEEP")
  unpaid.guess(:down, 0, "SLEEP")
  unpaid.weave(:across, 1, "PATCH")
  expect broken_rule("bo", current => put_duel(edit current, unpaid)) == "each word pays once"
}

test "a word pays for the letters that were hidden" {
  var fair = sample_duel()
  fair.guess(:down, 1, "PATCH")
  expect is_allowed("bo", current => put_duel(edit current, fair))

  // This pays 4 for a word that had 5 letters hidden in the saved game.
  var short = sample_duel()
  short.weave(:down, 1, "DARNS")
  short.guess(:across, 1, "DARTS")
  short.guess(:down, 1, "PATCH")
  expect broken_rule("bo", current => put_duel(edit current, short))
    == "a word pays for the letters that were hidden"
}

// ## Turns

const one_move_rule = "a change makes one move, and records it"

test "a player can't weave or score twice in one change" {
  var ready = sample_duel()
  ready.weave(:down, 0, "DARNS")
  ready.weave(:across, 2, "WOOLY")

  var fair = copy ready
  if each(true, false) { fair.weave(:down, 1, "HEELS") } else { fair.guess(:down, 1, "PATCH") }
  expect rule_against(fair, saved: ready) is none

  var greedy = copy fair.sock
  deed: Deed = each(:wove, :scored("WOOLY", 4))
  if deed is :wove {
    greedy.weave(:down, 2, "SPOOL")
  } else {
    _ = greedy.guess(:across, 2, "WOOLY")
  }

  moves = each(fair.moves, fair.moves + [Move { side: :down, lane: 2, deed }])
  twice = with_moves(with_sock(fair, greedy), moves)
  expect rule_against(twice, saved: ready) == one_move_rule
}

test "the history can't be rewritten, or tell of a move that wasn't made" {
  var missed = sample_duel()
  missed.guess(:down, 1, "MATCH")
  expect rule_against(missed) is none

  (past, miss) = (sample_duel().moves, Move { side: :down, lane: 1, deed: :missed("MATCH") })
  moves = each(
    past,
    past.reversed() + [miss],
    past + [miss, miss],
    past + [Move { ..miss, side: :across }],
    past + [Move { ..miss, lane: 0 }],
    past + [Move { ..miss, deed: :wove }],
    past + [Move { ..miss, deed: :missed("PATCH") }],
  )
  expect rule_against(with_moves(missed, moves)) == one_move_rule
  expect rule_against(with_moves(sample_duel(), each([], past + [miss]))) == one_move_rule
}

test "a wrong guess can't be paid, and a right one can't be called a miss" {
  var fair = sample_duel()
  fair.guess(:down, 1, "PATCH")
  (deed, thread) = each(
    (Deed.scored("MATCH", 5), Thread { word: "PATCH", payout: 5 }),
    (Deed.missed("PATCH"), Thread { word: "PATCH", misses: ["PATCH"] }),
  )
  forged = with_sock(fair, with_thread(fair.sock, :across, 1, thread))
  moves = sample_duel().moves + [Move { side: :down, lane: 1, deed }]
  expect rule_against(with_moves(forged, moves)) == one_move_rule
}

const turn_rule = "the turn passes with each move"

test "nobody can take a turn, pass one, or keep one after moving" {
  var moved = sample_duel()
  moved.weave(:down, 0, "DARNS")
  expect rule_against(with_turn(moved, :down)) == turn_rule
  expect rule_against(with_turn(sample_duel(), :across), each("ann", "bo")) == turn_rule
}

// Every word is woven, and all have been guessed but Ann's last. It's Bo's turn.
fn nearly_over() -> Duel {
  var duel = all_woven()
  for lane in lanes {
    duel.guess(:across, lane, down_words[lane])
    if lane < 4 { duel.guess(:down, lane, across_words[lane]) }
  }

  duel
}

// They could only wait for the game to be claimed.
test "a player with no move isn't left with the turn" {
  var scored = nearly_over(), missed = nearly_over()
  scored.guess(:down, 4, "TWINE")
  missed.guess(:down, 4, "TWICE")
  expect missed.turn is :down and rule_against(missed, saved: nearly_over()) is none
  expect rule_against(with_turn(missed, :across), saved: nearly_over()) == turn_rule
  expect rule_against(with_ending(scored, none), saved: nearly_over()) == turn_rule
}

test "nobody gets an eleventh guess of ten, even by making the game longer" {
  var long = Duel(:crew), broken = List<Text?>()
  for round, miss in down_words + ["SOCKS", "BOOTS", "SHOES", "LACES", "SOLES", "CLOGS"] {
    if round < 5 { long.weave(:across, round, across_words[round]) }
    saved = with_length(long, :ankle)
    long.guess(:down, 0, miss)
    broken.push(rule_against(with_length(long, :ankle), saved: saved))
  }

  rule = "nobody gets more guesses than were agreed"
  expect broken[..10].all(it => it is none) and broken[10] == rule
  expect rule_against(with_length(sample_duel(), :knee)) == rule
}

// ## Clues

const clue_rule = "a clue is true, and only for a miss with clues"

// Only SHEEP's S shows, and it's Bo's turn.
fn with_clues() -> Duel {
  var duel = Duel(:crew, :clues)
  duel.weave(:across, 0, "SHEEP")
  duel.weave(:down, 0, "DARNS")
  duel.guess(:across, 0, "BARNS")
  duel
}

fn with_clue(duel: Duel, move_index: Int, clue: Clue?) -> Duel {
  var moves = duel.moves
  moves[move_index].clue = clue
  with_moves(duel, moves)
}

test "a clue can't be false, left out or changed later" {
  var missed = with_clues()
  missed.guess(:down, 0, "SPEED")
  expect rule_against(missed, saved: with_clues()) is none

  forged: Clue? = each(
    none,
    Clue { right: 3, counted: [1, 2, 3, 4] },
    Clue { right: 3, counted: [0, 1, 2, 3, 4] },
    Clue { right: 2, counted: [2, 3, 4, 1] },  // This order could say which were right.
  )
  expect rule_against(with_clue(missed, 3, forged), saved: with_clues()) == clue_rule
  expect rule_against(with_clue(each(missed, with_clues()), 2, forged), saved: with_clues())
    == one_move_rule
}

test "no clue comes with a weave, or with a miss in a plain game" {
  var woven = with_clues(), missed = sample_duel()
  woven.weave(:down, 1, "HEELS")
  missed.guess(:down, 1, "MATCH")
  clue = Clue { right: 4, counted: lanes }
  expect rule_against(with_clue(woven, 3, clue), saved: with_clues()) == clue_rule
  expect rule_against(with_clue(missed, 3, clue)) == clue_rule
}

// Saves a guess that only a plain game would accept, with a true clue if it's a miss.
fn rule_against_guess(saved: Duel, word: Word) -> Text? {
  var guessed = with_kind(saved, :plain)
  guessed.guess(:down, 0, word)
  clue = if word == "SHEEP" { none } else { some(saved.sock.clue(:across, 0, word)) }
  rule_against(with_clue(with_kind(guessed, :clues), saved.moves.size, clue), saved: saved)
}

test "with clues, nobody guesses while they're behind, or fishes with an unlisted word" {
  var behind = Duel(:crew, :clues)
  behind.weave(:across, 0, "SHEEP")
  word: Word = each("SHEEP", "SLEEP")
  expect rule_against_guess(with_clues(), word) is none
  expect rule_against_guess(behind, word) == "with clues, nobody guesses while they're behind"
  expect rule_against_guess(with_clues(), "SEEEE")
    == "nobody fishes for a clue with an unlisted word"
}

// ## Endings

const ending_rule = "a game ends only in one of the three fair ways"

test "a finished game never changes" {
  var finished = sample_state(), duel = sample_duel()
  duel.give_up(:down)
  put_duel(edit finished, duel)
  expect broken_rule("bo", before: finished, current => put_duel(edit current, sample_duel()))
    == "a finished game never changes"
}

test "a player can give up at any time, but not for their rival" {
  (user_id, side) = each(("ann", Side.across), ("bo", Side.down))
  at = each(0s, 1000h)
  expect rule_against(with_ending(sample_duel(), :gave_up(side)), user_id, at: at) is none
  expect rule_against(with_ending(sample_duel(), :gave_up(side.other())), user_id, at: at)
    == ending_rule
}

test "a game is claimed only by the player who is waiting, and only after seven days" {
  claimed = with_ending(sample_duel(), :abandoned(:down))
  expect rule_against(claimed, "ann", at: each(168h, 24h * 365 * 100)) is none
  expect rule_against(claimed, "ann", at: each(0s, 168h - 1ms, 0s - 168h)) == ending_rule
  expect rule_against(claimed, "bo", at: 168h) == ending_rule
  expect rule_against(with_ending(claimed, :abandoned(:across)), "bo", at: 168h) == ending_rule
}

test "a game is played out only when neither player has a move" {
  var scored = nearly_over(), missed = nearly_over()
  scored.guess(:down, 4, "TWINE")
  missed.guess(:down, 4, "TWICE")
  expect scored.is_over() and rule_against(scored, saved: nearly_over()) is none
  expect rule_against(with_ending(missed, :played_out), saved: nearly_over()) == ending_rule
  expect rule_against(with_ending(sample_duel(), :played_out), each("ann", "bo")) == ending_rule
}

test "a turn's clock starts when the last move is made, and nothing else sets it" {
  var moved = sample_duel()
  moved.weave(:down, 0, "DARNS")
  expect rule_against(moved, at: 200h) is none

  // These backdate Ann's turn, give Bo more time, and backdate a new game.
  (duel, id, began) =
    each((moved, "playing", 0s), (sample_duel(), "playing", 200h), (Duel(:crew), "offered", 0s))
  expect broken_rule("bo", at: 200h, current => put_duel(edit current, duel, id, at: began))
    == "the seven days run from the last move"
}
