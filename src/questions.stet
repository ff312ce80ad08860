// A player's question to a host, about a word that isn't in the list.
//
// A `Question` is what's saved, and the other types of that name are made from it:
// - `games.OwnQuestion` is what its weaver is sent.
// - `access.QuestionToRuleOn` adds the duel, for a ruling, and never leaves the server.
// - `rulings.QueuedQuestion` is what its host is sent.
import ../share/grid { Lane, Side }
import ../share/words { Word }
import ./time_limits { time_to_rule }

pub type Reason = Text where it.char_count() <= 200, "Keep the reason to 200 characters."

// Whatever becomes of a question, it stays until its weaver asks again or the turn ends, since the
// turn's deadline is worked out from it.
pub data Question {
  side: Side,
  lane: Lane,
  word: Word,
  asked: Moment,
  refusal: Reason? = none,

  // The host whom its weaver chose. An older release's questions have none, and go to any host.
  host_id: Text? = none,

  // When the turn's first question was asked, unless this is it.
  first_asked: Moment? = none,
  is_taken_back: Bool = false,
}
  // A later question leaves 96 hours of the seven days. This checks `rulings.next_question`.
  where asked <= (first_asked else asked) + 72h

// A turn's first question restarts its seven days.
pub fn Question.clock_restarted(self) -> Moment { @first_asked else @asked }

pub fn Question.comes_back(self) -> Moment { @asked + time_to_rule }

pub type Fate = waiting | refused(reason: Text) | taken_back | unruled

pub fn Question.fate(self, now: Moment) -> Fate {
  if @refusal is some(reason) { return :refused(reason) }
  if @is_taken_back { return :taken_back }
  if now < @comes_back() { :waiting } else { :unruled }
}
