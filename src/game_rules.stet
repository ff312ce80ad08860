// How a saved game may change. `State.rules` tests these on every change, whichever mutation made
// it.
import ../share/grid { Lane, Side, lanes }
import ./sock { Sock }

fn in_every_lane(holds: fn(Side, Lane) -> Bool) -> Bool {
  lanes.all(lane => holds(:across, lane) and holds(:down, lane))
}

pub fn keeps_words(before: Sock, after: Sock) -> Bool {
  in_every_lane((side, lane) => {
    thread = before.thread(side, lane) else return true
    after.thread(side, lane)?.word == thread.word
  })
}

pub fn pays_once(before: Sock, after: Sock) -> Bool {
  in_every_lane((side, lane) => {
    paid = before.payout(side, lane) else return true
    after.payout(side, lane) == paid
  })
}

pub fn pays_for_hidden_letters(before: Sock, after: Sock) -> Bool {
  in_every_lane((side, lane) => {
    paid = after.payout(side, lane) else return true
    before.payout(side, lane) is not none or paid == before.worth(side, lane)
  })
}
