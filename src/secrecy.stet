// Proofs that a player learns nothing about a rival's hidden letters. Nothing here is ever called.
//
// Each takes two duels that differ only in those letters, and shows that the player gets the same
// answer from both.
import server/backend { Now, User }
import ../share/grid { Lane, Side, lanes }
import ../share/words { Word }
import ./access
import ./board
import ./duel { Duel }
import ./games
import ./sock { Sock }
import ./state { State }

spec fn differ_only_in_secrets(a: Duel, b: Duel, viewer: Side) -> Bool {
  not a.is_over()
    and (a.length, a.turn, a.ending) == (b.length, b.turn, b.ending)
    and identical(a.moves, b.moves)
    and every lane: Lane {
      identical(a.sock.thread(viewer, lane), b.sock.thread(viewer, lane))
        and look_alike(a.sock, b.sock, viewer.other(), lane)
    }
}

// Until a word is guessed, any letter of it that isn't on show may differ.
spec fn look_alike(a: Sock, b: Sock, owner: Side, lane: Lane) -> Bool {
  first = a.thread(owner, lane) else return b.thread(owner, lane) is none
  second = b.thread(owner, lane) else return false
  identical(first.misses, second.misses)
    and (first.payout, first.was_doubtful) == (second.payout, second.was_doubtful)
    and every place: Lane {
      if first.payout is not none or sock.is_on_show(a, owner, lane, place) {
        first.word[place] == second.word[place]
      }
    }
}

proof fn threads_keep_secrets(a: Duel, b: Duel, viewer: Side, owner: Side, lane: Lane) {
  require differ_only_in_secrets(a, b, viewer)
  claim identical(
    board.visible_thread(a, viewer, owner, lane),
    board.visible_thread(b, viewer, owner, lane),
  )

  prove every place: Lane {
    a.sock.shows(owner, lane, place) == b.sock.shows(owner, lane, place)
  }
}

proof fn hands_keep_secrets(a: Duel, b: Duel, viewer: Side, owner: Side) {
  require differ_only_in_secrets(a, b, viewer)
  claim identical(board.hand(a, viewer, owner), board.hand(b, viewer, owner))

  prove every lane: Lane {
    identical(
      board.visible_thread(a, viewer, owner, lane),
      board.visible_thread(b, viewer, owner, lane),
    )
  } by {
    threads_keep_secrets(a, b, viewer, owner, lane)
  }
}

pub proof fn boards_keep_secrets(a: Duel, b: Duel, viewer: Side) {
  require differ_only_in_secrets(a, b, viewer)
  claim identical(board.seen_by(viewer, a), board.seen_by(viewer, b))

  hands_keep_secrets(a, b, viewer, viewer)
  hands_keep_secrets(a, b, viewer, viewer.other())
}

// The same for the query that the game's screen calls, which also has to pick the right viewer.
pub fn game_screen_keeps_secrets(
  edit db: State,
  user: User,
  id: Text,
  a: Duel,
  b: Duel,
  now: Now,
) -> ProofOnly<Bool> fails nothing {
  claim result

  game = db.games.get(id) else return proof_only(true)
  viewer: Side = if user.id == game.across_id { :across } else { :down }
  db.save_duel(id, a, now)
  first = outcome(() => games.one(user, db, now, id))
  prove if first is :replied(:begun(shown)) { identical(shown.board, board.seen_by(viewer, a)) }

  db.save_duel(id, b, now)
  second = outcome(() => games.one(user, db, now, id))
  prove if second is :replied(:begun(shown)) { identical(shown.board, board.seen_by(viewer, b)) }

  proof if differ_only_in_secrets(a, b, viewer) { boards_keep_secrets(a, b, viewer) }
  proof_only(not differ_only_in_secrets(a, b, viewer) or identical(first, second))
}

// A refused move is free, so one that depended on a hidden letter would give it away.
pub fn refusals_keep_secrets(
  a: Duel,
  b: Duel,
  side: Side,
  lane: Lane,
  word: Word,
) -> ProofOnly<Bool> fails nothing {
  claim result

  guesses =
    (outcome(() => a.check_guess(side, lane, word)), outcome(() => b.check_guess(side, lane, word)))
  weaves =
    (outcome(() => a.check_weave(side, lane, word)), outcome(() => b.check_weave(side, lane, word)))
  proof_only(
    not differ_only_in_secrets(a, b, side)
      or (identical(guesses.0, guesses.1) and identical(weaves.0, weaves.1))
  )
}

type Outcome<T, E> = replied(T) | refused(E)

fn outcome<T, E>(call: fn() -> T fails E) -> Outcome<T, E> {
  :replied(call() catch refusal { return :refused(refusal) })
}
