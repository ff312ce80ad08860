// How a saved game may change. `State.rules` tests these on every change, whichever mutation made
// it.
import ../share/grid { Lane, Side, lanes }
import ../share/words { Word }
import ./duel { Duel }
import ./sock { Sock }
import ./state { Doubt }

fn in_every_lane(holds: fn(Side, Lane) -> Bool) -> Bool {
  lanes.all(lane => holds(:across, lane) and holds(:down, lane))
}

pub fn keeps_words(before: Sock, after: Sock) -> Bool {
  in_every_lane((side, lane) => {
    thread = before.thread(side, lane) else return true
    after.thread(side, lane)?.word == thread.word
  })
}

pub fn pays_once(before: Sock, after: Sock) -> Bool {
  in_every_lane((side, lane) => {
    paid = before.payout(side, lane) else return true
    after.payout(side, lane) == paid
  })
}

pub fn pays_for_hidden_letters(before: Sock, after: Sock) -> Bool {
  in_every_lane((side, lane) => {
    paid = after.payout(side, lane) else return true
    before.payout(side, lane) is not none or paid == before.worth(side, lane)
  })
}

// A player weaves only listed words, into their own lanes, and scores only for themselves. They do
// either only in their turn.
pub fn is_played_by(player: Side, before: Duel, after: Duel) -> Bool {
  if before.turn != player { return after.sock == before.sock }

  in_every_lane((side, lane) => {
    if side != player { return new_word(before.sock, after.sock, side, lane) is none }
    if new_word(before.sock, after.sock, side, lane) is some(word) and not words.is_listed(word) {
      return false
    }

    after.sock.payout(side, lane) == before.sock.payout(side, lane)
  })
}

// A host weaves only the word that was asked about, in its player's turn, and scores for nobody.
pub fn weaves_only(doubt: Doubt, before: Duel, after: Duel) -> Bool {
  before.turn == doubt.side and in_every_lane((side, lane) => {
    if after.sock.payout(side, lane) != before.sock.payout(side, lane) { return false }
    word = new_word(before.sock, after.sock, side, lane) else return true
    side == doubt.side and lane == doubt.lane and word == doubt.word
  })
}

fn new_word(before: Sock, after: Sock, side: Side, lane: Lane) -> Word? {
  if before.is_woven(side, lane) { none } else { after.thread(side, lane)?.word }
}
