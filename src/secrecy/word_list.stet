// The word list gives away no hidden word, and its growing takes no move away.
part of secrecy

// A word has joined just if some game has it with a host's mark, where both players can read it.
pub fn look_up(db: State, word: Word) -> Bool {
  claim result == any id: Text { comes_from(db, id, word) }

  has_joined = db.has_joined(word)
  prove every id: Text {
    db.games.rows_with(it => it.joined, word).has(id) == comes_from(db, id, word)
  }

  has_joined
}

spec fn comes_from(db: State, id: Str, word: Str) -> Bool {
  game = db.games.row(id) else return false
  indexes.adds_to_list(game, :across, word) or indexes.adds_to_list(game, :down, word)
}

// The stores may differ in every hidden letter of every game under way, and in all their questions.
pub fn the_list_keeps_secrets(a: State, b: State, word: Word) -> ProofOnly<Bool> fails nothing {
  claim result

  (first, second) = (look_up(a, word), look_up(b, word))
  spec applies = every id: Text {
    differ_only_in_hidden_letters(duel_in(a, id), duel_in(b, id))
  }

  prove if applies {
    every id: Text { comes_from(a, id, word) == comes_from(b, id, word) }
  }

  proof_only(not applies or first == second)
}

spec fn differ_only_in_hidden_letters(first: Duel?, second: Duel?) -> Bool {
  if identical(first, second) { return true }
  (some(a), some(b)) = (first, second) else return false
  a.ending is none and b.ending is none and every side: Side {
    every lane: Lane { look_alike(a.sock, b.sock, side, lane) }
  }
}

// A weave or a guess that's accepted before its word has joined is accepted afterward too, and does
// just the same.
pub fn joining_takes_no_move_away(
  duel: Duel,
  side: Side,
  lane: Lane,
  word: Word,
  is_guess: Bool,
  is_marked: Bool,
) -> ProofOnly<Bool> fails nothing {
  claim result

  var after = copy duel
  if is_guess {
    after.guess(side, lane, word) catch _ { return proof_only(true) }
    return proof_only(identical(some(after), after_guess(duel, side, lane, word)))
  }

  after.weave(side, lane, word, is_marked) catch _ { return proof_only(true) }
  proof_only(identical(some(after), after_weave(duel, side, lane, word, is_marked)))
}
