// What a game with clues adds.
part of rules

pub fn check_clues(before: State, after: State, edit tx: Tx) {
  keep_kind = all_duels(before, after, (old_duel, new_duel) => new_duel.kind == old_duel.kind)
  kept_kind = tx.keeps_rule("a game never changes its kind", keep_kind)
  proved require kept_kind

  true_clues = all_duels(before, after, gives_a_true_clue)
  kept_true_clues = tx.keeps_rule("a clue is true, and only for a miss with clues", true_clues)
  proved require kept_true_clues

  keep_pace = all_duels(before, after, keeps_pace)
  kept_pace = tx.keeps_rule("with clues, nobody guesses while they're behind", keep_pace)
  proved require kept_pace

  no_fishing =
    all_duels(before, after, (old_duel, new_duel) => allows_no_fishing(before, old_duel, new_duel))
  kept_no_fishing = tx.keeps_rule("nobody fishes for a clue with an unlisted word", no_fishing)
  proved require kept_no_fishing
}

// A miss in a game with clues is told the truth, and no other move is told anything.
fn gives_a_true_clue(before: Duel, after: Duel) -> Bool {
  move = new_move(before, after) else return true
  (:clues, :missed(word)) = (before.kind, move.deed) else return move.clue is none
  before.sock.is_woven(move.side.other(), move.lane)
    and move.clue == before.sock.clue(move.side.other(), move.lane, word)
}

pub fn keeps_pace(before: Duel, after: Duel) -> Bool {
  move = new_move(before, after) else return true
  if before.kind is :plain or move.deed is :wove { return true }
  empty_lanes(before.sock, move.side) <= empty_lanes(before.sock, move.side.other())
}

// This doesn't use the sock's own count, so that a mistake in that breaks the rule.
fn empty_lanes(sock: Sock, side: Side) -> Int {
  lanes.count(lane => sock.thread(side, lane) is none)
}

// A clue is given only for a listed word, or for a guess at a word that has a host's mark.
fn allows_no_fishing(db: State, before: Duel, after: Duel) -> Bool {
  move = new_move(before, after) else return true
  (:clues, :missed(word)) = (before.kind, move.deed) else return true
  db.is_listed(word) or before.sock.thread(move.side.other(), move.lane)?.is_marked == true
}
