// A duel as one of its players may see it. No hidden letter reaches a page by any other way.
import json { Json }
import ../share/grid { Lane, Side, lanes }
import ../share/kind { Kind }
import ../share/length { Length }
import ../share/words { Word }
import ./duel { Duel, Ending, Move }
import ./sock { Points }

// One letter of a word. `letter` is none if the player may not know it.
pub data Stitch { letter: Char?, is_showing: Bool }

pub data VisibleThread {
  stitches: List<Stitch>,
  worth: Points,
  payout: Points?,
  misses: List<Word>,
  is_marked: Bool,
}

// A page that's already open knows the mark by its old name.
pub VisibleThread is Json { is_marked as "was_doubtful" }

// One side's five lanes, with none for each that's empty.
pub data Hand {
  side: Side,
  threads: List<VisibleThread?>,
  score: Int,
  guesses_left: Int,
  must_catch_up: Bool,
}

pub data Board {
  mine: Hand,
  theirs: Hand,
  length: Length,
  kind: Kind,
  turn: Side,
  moves: List<Move>,
  ending: Ending?,
  winner: Side?,
}

pub fn seen_by(viewer: Side, duel: Duel) -> Board {
  Board {
    mine: hand(duel, viewer, viewer),
    theirs: hand(duel, viewer, viewer.other()),
    length: duel.length,
    kind: duel.kind,
    turn: duel.turn,
    moves: duel.moves,
    ending: duel.ending,
    winner: duel.winner(),
  }
}

pub fn hand(duel: Duel, viewer: Side, owner: Side) -> Hand {
  Hand {
    side: owner,
    threads: lanes.map(lane => visible_thread(duel, viewer, owner, lane)),
    score: duel.sock.score(owner),
    guesses_left: duel.guesses_left(owner),
    must_catch_up: duel.must_catch_up(owner),
  }
}

pub fn visible_thread(duel: Duel, viewer: Side, owner: Side, lane: Lane) -> VisibleThread? {
  thread = try duel.sock.thread(owner, lane)
  knows_word = viewer == owner or thread.payout is not none or duel.is_over()
  stitches = lanes.map(place => {
    is_showing = duel.sock.shows(owner, lane, place)
    Stitch {
      letter: if is_showing or knows_word { Char(thread.word[place]) } else { none },
      is_showing,
    }
  })

  VisibleThread {
    stitches,
    worth: duel.sock.worth(owner, lane),
    payout: thread.payout,
    misses: thread.misses,
    is_marked: thread.is_marked,
  }
}
