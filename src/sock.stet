// The words in the hole, which of their letters show, and what they've paid. A Sock knows nothing
// of turns, which are in duel.stet.
import server/store
import ../share/grid { Lane, Side, lanes, lies_on_top }
import ../share/words { Word }

pub type Points = Int where 0 <= it <= 5

// A woven word. It's marked if a host's ruling wove it. `misses` are the rival's wrong guesses, and
// `payout` is what their right one scored.
pub data Thread {
  word: Word,
  is_marked: Bool = false,
  misses: List<Word> = [],
  payout: Points? = none,
}

// The mark keeps the name that it was first saved under.
pub Thread is store.Row { is_marked as "was_doubtful" }

// What a miss is told. `counted` are the places that were hidden then, and `right` is how many of
// those it had the right letter in.
pub data Clue { right: Int, counted: List<Lane> }

pub type Sock { across: [Thread?; 5] = [none; 5], down: [Thread?; 5] = [none; 5] }

pub Sock is store.Row

pub fn Sock.new() -> Sock { Sock {} }

pub fn Sock.thread(self, side: Side, lane: Lane) -> Thread? {
  if side is :across { @across[lane] } else { @down[lane] }
}

fn Sock.put(edit self, side: Side, lane: Lane, take thread: Thread) {
  if side is :across { @across[lane] = thread } else { @down[lane] = thread }
}

pub fn Sock.is_woven(self, side: Side, lane: Lane) -> Bool { @thread(side, lane) is not none }

pub fn Sock.words_woven(self, side: Side) -> Int { lanes.count(lane => @is_woven(side, lane)) }

pub fn Sock.is_unguessed(self, side: Side, lane: Lane) -> Bool {
  @thread(side, lane) is some(thread) and thread.payout is none
}

// Whether this letter of the side's word can be read off the sock.
pub fn Sock.shows(self, side: Side, lane: Lane, place: Lane) -> Bool {
  claim result == is_on_show(self, side, lane, place)

  @is_woven(side, lane) and @is_woven(side.other(), place) and lies_on_top(side, lane, place)
}

// What a correct guess at this word would score now.
pub fn Sock.worth(self, side: Side, lane: Lane) -> Points {
  claim result == hidden_letters(self, side, lane)

  lanes.count(place => not @shows(side, lane, place))
}

// What the rival scored for this word, if they've guessed it.
pub fn Sock.payout(self, side: Side, lane: Lane) -> Points? { (try @thread(side, lane)).payout }

// No total is stored. It's added up from the rival's words, each of which has room for one payout.
pub fn Sock.score(self, side: Side) -> Int {
  lanes.sum(lane => Int(@payout(side.other(), lane) else 0))
}

pub fn Sock.weave(edit self, side: Side, lane: Lane, word: Word, is_marked: Bool = false) {
  require not @is_woven(side, lane)
  claim every player: Side { @score(player) == old @score(player) }

  @put(side, lane, Thread { word, is_marked })
}

// Tries a guess at one of `owner`'s words. Returns what it scores, or none if it's wrong.
pub fn Sock.guess(edit self, owner: Side, lane: Lane, word: Word) -> Points? {
  require @is_unguessed(owner, lane)
  claim (result is not none) == ((old @thread(owner, lane))?.word == word)
  claim if result is some(points) { points == hidden_letters(old self, owner, lane) }
  claim @score(owner.other()) == old @score(owner.other()) + (result else 0)
  claim @score(owner) == old @score(owner)
  claim @is_unguessed(owner, lane) == (result is none)

  var thread = @thread(owner, lane) else panic("an unguessed word is woven")
  if word == thread.word { thread.payout = @worth(owner, lane) } else { thread.misses.push(word) }
  payout = thread.payout
  @put(owner, lane, thread)
  payout
}

pub fn Sock.clue(self, owner: Side, lane: Lane, guess: Word) -> Clue {
  require @is_woven(owner, lane)
  claim result.right == right_letters(self, owner, lane, guess)
  claim every place: Lane {
    result.counted.has(place) == not is_on_show(self, owner, lane, place)
  }

  claim result.counted.size == hidden_letters(self, owner, lane)

  thread = @thread(owner, lane) else panic("the word is woven")
  counted = lanes.filter(place => not @shows(owner, lane, place))
  Clue { right: counted.count(place => guess[place] == thread.word[place]), counted }
}

// ## What the claims compare with
// These say it square by square, as the brief does, and share nothing with the code above.

spec fn shown_side(sock: Sock, row: Lane, column: Lane) -> Side? {
  if sock.across[row] is none or sock.down[column] is none { return none }
  if row % 2 == column % 2 { :across } else { :down }
}

pub spec fn is_on_show(sock: Sock, side: Side, lane: Lane, place: Lane) -> Bool {
  match side {
    :across => shown_side(sock, lane, place) is some(:across)
    :down => shown_side(sock, place, lane) is some(:down)
  }
}

spec fn hidden_letters(sock: Sock, side: Side, lane: Lane) -> Int {
  5 - lanes.count(place => is_on_show(sock, side, lane, place))
}

// How many of a word's hidden letters a guess has in the right place.
pub spec fn right_letters(sock: Sock, side: Side, lane: Lane, guess: Word) -> Int {
  thread = sock.thread(side, lane) else return 0
  lanes.count(
    place => not is_on_show(sock, side, lane, place) and guess[place] == thread.word[place]
  )
}
