// Each test plays a game twice, with a different secret each time, and fails if any route sends an
// outsider something different.
import server/scenarios { Reply, TestClient, anonymous }
import server/two_worlds
import ./account { signed_in }
import ./main { play }
import ./people { Account, invite_and_withdraw, invited, the_admin }
import ./players { Player, game_between, practice_every_move, spelled }
import ./standings
import ./word_list

with scenarios

// ## Ann's secrets, on each side
// Her rival Bo is an admin.

// A word of Ann's in `lane` lies on top in its first, third and fifth places.
data Table { ann: Player, bo: Player, lane: Lane, outsiders: List<TestClient> }

// It's Ann's turn, and Bo has woven his fourth lane. He has another game, so his list has an order.
fn table_with_ann_on(side: Side) -> Table {
  (her, him, host) = (invited("ann"), invited("bo", :admin), invited("hal", :host))
  practice_every_move(him, host)
  invite_and_withdraw(him)
  (across, down) = if side is :across { game_between(her, him) } else { game_between(him, her) }
  (ann, bo) = if side is :across { (across, down) } else { (down, across) }
  if side is :across { ann.weave(4, "TWINE") }
  bo.weave(3, "WEAVE")
  _ = game_between(him, host)
  Table {
    ann,
    bo,
    lane: if side is :across { 0 } else { 1 },
    outsiders: [him.client, host.client, anonymous()],
  }
}

// two_worlds only calls the queries at the end, but it also compares the scene's own replies.
fn look_around(bo: Player) {
  _ = bo.game()
  _ = bo.client.send(Server.games.mine())
  _ = bo.client.send(Server.standings.all())
  _ = bo.client.send(Server.rulings.waiting())
  _ = bo.client.post_call(Server.moves.claim_win(bo.game_id))
}

// Ann has just woven a word of which only the S is the same in both worlds. By the end that S
// shows, one letter is under a word that she has guessed, one is under a word that she hasn't, and
// two are on top but not crossed. `near_miss` has four of the first world's letters.
fn play_on(table: Table, near_miss: Word) {
  Table { ann, bo, lane, .. } = table
  look_around(bo)
  bo.weave(0, "DARNS")
  look_around(bo)
  ann.weave(2, "PATCH")
  bo.weave(1, "SHEEP")
  look_around(bo)
  ann.guess(1, "SHEEP")
  look_around(bo)

  expect bo.guess(lane, "CREEP") fails e and e.message.contains("doesn't fit")
  bo.guess(lane, near_miss)
  look_around(bo)
  ann.weave(3, "KNITS")
  expect bo.guess(lane, near_miss) fails e and e.message.contains("already tried")
  bo.ask(2, "STEEK")
  look_around(bo)
  bo.take_back("STEEK")
  bo.guess(2, "PATCH")
  expect spelled(bo.game().board.theirs)[lane] == "S...."
}

test "a letter stays secret while it's uncrossed or covered, even by a word that's been guessed" {
  set_time_limit(10m)
  side = each(Side.across, Side.down)
  two_worlds.run(play, worlds => {
    table = table_with_ann_on(side)
    _ = worlds.secretly_either(
      owner: table.ann.client,
      outsiders: table.outsiders,
      () => weave(table, "SHEEP"),
      () => weave(table, "STRAW"),
    )

    play_on(table, "SHEER")
  })
}

fn weave(table: Table, word: Word) -> Reply {
  ann = table.ann
  ann.client.post_call(Server.moves.weave(ann.game_id, ann.moves_seen(), table.lane, word))
}

// Giving up uncovers the word, which then joins the list, so the test doesn't try that.
test "a word that a host has allowed is as secret as any other" {
  set_time_limit(10m)
  side = each(Side.across, Side.down)
  two_worlds.run(
    play,
    worlds => {
      (table, host) = (table_with_ann_on(side), the_admin())
      _ = worlds.secretly_either(
        owner: table.ann.client,
        outsiders: table.outsiders,
        () => have_allowed(table, host, "STEEK"),
        () => have_allowed(table, host, "SNOOD"),
      )

      look_for(table.bo, "STEEK")
      play_on(table, "STEEL")
    },
    except: ["POST /_calls/moves/give_up"],
  )
}

// Bo reads the word list, and tries the word in another game, where a refusal would cost nothing.
fn look_for(bo: Player, word: Word) {
  (him, cy) = game_between(bo.account(), invited("cy"), :clues)
  him.weave(0, "WOOLY")
  cy.weave(1, "SPOOL")
  _ = him.client.send(Server.word_list.joined())
  _ = him.client.post_call(Server.moves.weave(him.game_id, 2, 1, word))
  _ = him.client.post_call(Server.moves.guess(him.game_id, 2, 1, word))
  _ = him.client.post_call(Server.rulings.ask(him.game_id, 2, 1, word, him.host_id()))
}

fn have_allowed(table: Table, host: Account, word: Word) -> Reply {
  table.ann.ask(table.lane, word)
  host.client.post_call(Server.rulings.allow(table.ann.game_id, word))
}

test "only Ann can tell which word a host has refused, or why" {
  set_time_limit(10m)
  side = each(Side.across, Side.down)
  two_worlds.run(play, worlds => {
    (table, host) = (table_with_ann_on(side), the_admin())
    _ = worlds.secretly_either(
      owner: table.ann.client,
      outsiders: table.outsiders,
      () => have_refused(table, host, "PARIS", "It's a name."),
      () => have_refused(table, host, "WOOLL", "That has one L."),
    )

    bo = table.bo
    (id, seen) = (bo.game_id, bo.moves_seen())
    look_around(bo)
    for call in [
      Server.rulings.allow(id, "PARIS"),
      Server.rulings.refuse(id, "PARIS", ""),
      Server.rulings.take_back(id, "PARIS"),
      Server.rulings.ask(id, seen, 0, "PARIS", bo.host_id()),
      Server.moves.weave(id, seen, 0, "PARIS"),
      Server.moves.guess(id, seen, table.lane, "PARIS"),
    ] {
      expect bo.client.post_call(call).status() != 200
    }
  })
}

fn have_refused(table: Table, host: Account, word: Word, reason: Reason) -> Reply {
  table.ann.ask(table.lane, word)
  host.client.post_call(Server.rulings.refuse(table.ann.game_id, word, reason))
}

// ## Covered letters, clues and waiting words
// These set up games of their own.

// Bo is an admin, and sees the S of either word. His HEELS covers the letter in which they differ.
// A right guess is meant to tell him, so the scene makes a wrong one, and the test adds none.
test "nobody but Ann can tell what her covered letters are" {
  set_time_limit(5m)
  two_worlds.run(
    play,
    worlds => {
      (her, him) = (invited("ann"), invited("bo", :admin))
      practice_every_move(him, her)
      invite_and_withdraw(him)
      (ann, bo) = game_between(her, him)
      _ = worlds.secretly_either(
        owner: ann.client,
        outsiders: [bo.client, signed_in("admin"), anonymous()],
        () => ann.client.post_call(Server.moves.weave(ann.game_id, 0, 0, "SHEEP")),
        () => ann.client.post_call(Server.moves.weave(ann.game_id, 0, 0, "SWEEP")),
      )

      bo.weave(0, "DARNS")
      ann.weave(1, "WOOLY")
      bo.weave(1, "HEELS")
      ann.weave(2, "PATCH")
      bo.guess(0, "SHARP")
      ann.weave(3, "KNITS")
      bo.ask(2, "STEEK")
      bo.take_back("STEEK")
    },
    except: ["POST /_calls/moves/guess"],
  )
}

// BARNS has four letters right in DARNS and in BURNS, but not the same four. Another
// guess could tell them apart, so the test adds none.
test "a clue tells its count, and not which letters were right" {
  set_time_limit(5m)
  two_worlds.run(
    play,
    worlds => {
      (her, him) = (invited("ann", :admin), invited("bo"))
      practice_every_move(her, him)
      invite_and_withdraw(her)
      (ann, bo) = game_between(her, him, :clues)
      ann.weave(0, "SHEEP")
      _ = worlds.secretly_either(
        owner: bo.client,
        outsiders: [ann.client, signed_in("admin"), anonymous()],
        () => bo.client.post_call(Server.moves.weave(bo.game_id, 1, 0, "DARNS")),
        () => bo.client.post_call(Server.moves.weave(bo.game_id, 1, 0, "BURNS")),
      )

      expect ann.guess(0, "DAAAA") fails e and e.message.contains("word list")
      ann.guess(0, "BARNS")
      expect ann.game().board.moves[2].clue?.right == 4
      bo.weave(1, "HEELS")
      expect ann.guess(0, "DARNS") fails e and e.message.contains("catch up")
    },
    except: ["POST /_calls/moves/guess"],
  )
}

test "only Ann and the host she chose can tell which word is waiting for a ruling" {
  set_time_limit(5m)
  is_down = each(false, true)
  two_worlds.run(play, worlds => {
    (her, him) = (invited("ann"), invited("bo", :host))
    practice_every_move(him, her)
    (across, down) = if is_down { game_between(him, her) } else { game_between(her, him) }
    (ann, bo) = if is_down { (down, across) } else { (across, down) }
    if is_down { bo.weave(4, "TWINE") }
    (seen, host_id, ivy) = (ann.moves_seen(), ann.host_id(), invited("ivy", :host))
    _ = worlds.secretly_either(
      owner: ann.client,
      outsiders: [bo.client, invited("cy").client, ivy.client],
      () => ann.client.post_call(Server.rulings.ask(ann.game_id, seen, 0, "NALBS", host_id)),
      () => ann.client.post_call(Server.rulings.ask(ann.game_id, seen, 0, "STEEK", host_id)),
    )

    _ = ivy.send(Server.account.rename(calls.Edit.of("ivy", "Ivy")))
    _ = ivy.client.post_call(Server.rulings.allow(ann.game_id, "NALBS"))
    _ = ivy.client.post_call(Server.rulings.refuse(ann.game_id, "NALBS", ""))
    _ = bo.client.post_call(Server.rulings.allow(ann.game_id, "NALBS"))
    _ = bo.client.post_call(Server.rulings.take_back(ann.game_id, "NALBS"))
    _ = bo.client.post_call(Server.moves.weave(ann.game_id, seen, 0, "NALBS"))
    _ = bo.client.post_call(Server.moves.guess(ann.game_id, seen, 0, "NALBS"))
  })
}
