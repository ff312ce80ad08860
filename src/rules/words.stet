// What happens to a word once it's woven, and what it pays.
part of rules

pub fn check_words(before: State, after: State, edit tx: Tx) {
  words_stay = all_duels(before, after, keeps_words)
  kept_words = tx.keeps_rule("a woven word is never changed", words_stay)
  proved require kept_words

  paid_once = all_duels(before, after, pays_once)
  kept_paid_once = tx.keeps_rule("each word pays once", paid_once)
  proved require kept_paid_once

  paid_right = all_duels(before, after, pays_for_hidden_letters)
  kept_paid_right = tx.keeps_rule("a word pays for the letters that were hidden", paid_right)
  proved require kept_paid_right
}

fn keeps_words(before: Duel, after: Duel) -> Bool {
  in_every_lane((side, lane) => {
    thread = before.sock.thread(side, lane) else return true
    after.sock.thread(side, lane)?.word == thread.word
  })
}

fn pays_once(before: Duel, after: Duel) -> Bool {
  in_every_lane((side, lane) => {
    paid = before.sock.payout(side, lane) else return true
    after.sock.payout(side, lane) == paid
  })
}

fn pays_for_hidden_letters(before: Duel, after: Duel) -> Bool {
  in_every_lane((side, lane) => {
    paid = after.sock.payout(side, lane) else return true
    before.sock.payout(side, lane) is not none or paid == before.sock.worth(side, lane)
  })
}
