import calls
import server/access_test { Customer }
import server/scenarios { anonymous, wait }
import server/two_worlds
import ./account { joined, signed_in }
import ./main { play }
import ./people { invite_and_withdraw, invited }
import ./players { game_between, practice_every_move }
import ./challenges
import ./moves
import ./rulings

// This fails if a user can see or change what's another's, or use what's only for hosts. It finds
// each export by itself. What the app is meant to share is listed here.
test "each route keeps users apart" with scenarios {
  set_time_limit(5m)
  access_test.run(play, set_up_users, [
    :shared("/_calls/account/join"),
    :shared("/_calls/reset/*"),
    :shared_reply("/_calls/challenges/rivals"),
    :shared_reply("/_calls/rulings/hosts"),
    :shared_reply("/_calls/standings/all"),
    :shared_reply("/_calls/word_list/joined"),
    :shared_input("/_calls/challenges/send", "rival_id"),
  ])
}

// The test above lets a `:shared` route send anything. These play a scene twice, changing only a
// secret, and fail if any route then sends an outsider something different.
test "only a host can tell what a member's email address is" with scenarios {
  set_time_limit(5m)
  two_worlds.run(play, worlds => {
    (admin, bo) = (signed_in("admin"), invited("bo"))
    _ = worlds.secretly_either(
      owner: admin,
      outsiders: [bo.client, anonymous()],
      () => admin.post_call(Server.people.invite("Ann", "ann@example.com", :member)),
      () => admin.post_call(Server.people.invite("Ann", "amy@example.com", :member)),
    )
  })
}

// Bo is an admin, and sees the S of either word. His HEELS covers the letter in which they differ.
// A right guess is meant to tell him, so the scene makes a wrong one, and the test adds none.
test "nobody but Ann can tell what her covered letters are" with scenarios {
  set_time_limit(5m)
  two_worlds.run(
    play,
    worlds => {
      (her, him) = (invited("ann"), invited("bo", :admin))
      practice_every_move(him, her)
      invite_and_withdraw(him)
      (ann, bo) = game_between(her, him)
      _ = worlds.secretly_either(
        owner: ann.client,
        outsiders: [bo.client, signed_in("admin"), anonymous()],
        () => ann.client.post_call(Server.moves.weave(ann.game_id, 0, 0, "SHEEP")),
        () => ann.client.post_call(Server.moves.weave(ann.game_id, 0, 0, "SWEEP")),
      )

      bo.weave(0, "DARNS")
      ann.weave(1, "WOOLY")
      bo.weave(1, "HEELS")
      ann.weave(2, "PATCH")
      bo.guess(0, "SHARP")
      ann.weave(3, "KNITS")
      bo.ask(2, "STEEK")
      bo.take_back("STEEK")
    },
    except: ["POST /_calls/moves/guess"],
  )
}

// BARNS has four letters right in DARNS and in BURNS, but not the same four. Another
// guess could tell them apart, so the test adds none.
test "a clue tells its count, and not which letters were right" with scenarios {
  set_time_limit(5m)
  two_worlds.run(
    play,
    worlds => {
      (her, him) = (invited("ann", :admin), invited("bo"))
      practice_every_move(her, him)
      invite_and_withdraw(her)
      (ann, bo) = game_between(her, him, :clues)
      ann.weave(0, "SHEEP")
      _ = worlds.secretly_either(
        owner: bo.client,
        outsiders: [ann.client, signed_in("admin"), anonymous()],
        () => bo.client.post_call(Server.moves.weave(bo.game_id, 1, 0, "DARNS")),
        () => bo.client.post_call(Server.moves.weave(bo.game_id, 1, 0, "BURNS")),
      )

      expect ann.guess(0, "DAAAA") fails e and e.message.contains("word list")
      ann.guess(0, "BARNS")
      expect ann.game().board.moves[2].clue?.right == 4
      bo.weave(1, "HEELS")
      expect ann.guess(0, "DARNS") fails e and e.message.contains("catch up")
    },
    except: ["POST /_calls/moves/guess"],
  )
}

test "only Ann and the host she chose can tell which word is waiting for a ruling" with scenarios {
  set_time_limit(5m)
  is_down = each(false, true)
  two_worlds.run(play, worlds => {
    (her, him) = (invited("ann"), invited("bo", :host))
    practice_every_move(him, her)
    (across, down) = if is_down { game_between(him, her) } else { game_between(her, him) }
    (ann, bo) = if is_down { (down, across) } else { (across, down) }
    if is_down { bo.weave(4, "TWINE") }
    (seen, host_id, ivy) = (ann.moves_seen(), ann.host_id(), invited("ivy", :host))
    _ = worlds.secretly_either(
      owner: ann.client,
      outsiders: [bo.client, invited("cy").client, ivy.client],
      () => ann.client.post_call(Server.rulings.ask(ann.game_id, seen, 0, "NALBS", host_id)),
      () => ann.client.post_call(Server.rulings.ask(ann.game_id, seen, 0, "STEEK", host_id)),
    )

    _ = ivy.send(Server.account.rename(calls.Edit.of("ivy", "Ivy")))
    _ = ivy.client.post_call(Server.rulings.allow(ann.game_id, "NALBS"))
    _ = ivy.client.post_call(Server.rulings.refuse(ann.game_id, "NALBS", ""))
    _ = bo.client.post_call(Server.rulings.allow(ann.game_id, "NALBS"))
    _ = bo.client.post_call(Server.rulings.take_back(ann.game_id, "NALBS"))
    _ = bo.client.post_call(Server.moves.weave(ann.game_id, seen, 0, "NALBS"))
    _ = bo.client.post_call(Server.moves.guess(ann.game_id, seen, 0, "NALBS"))
  })
}

// List what a lower role may use after `except`, so that a route that's added later is refused too.
const only_for_admins = """
  /_calls/people/* except /_calls/people/list /_calls/people/invite /_calls/people/withdraw
  /_calls/people/set_disabled
  """

// This is called for each of two pairs of players, on one server. If the test can't make an export
// work, it prints a line to add here, and a release waits for that.
fn set_up_users(name: Str) -> Customer {
  (signed_out, admin) = (joined("old-{name}"), signed_in("admin"))
  expect signed_out.post("/_calls/sign_out", "").status() == 204
  (clerk, leaver) = (invited("clerk-{name}", :host), invited("left-{name}", :host))
  (first, second) = (invited(name), invited("rival-{name}"))
  (_, patient) = game_between(first, second)
  wait(168h)
  patient.client.send(Server.moves.claim_win(patient.game_id))

  (across, down) = game_between(first, second)
  across.weave(0, "SHEEP")
  down.guess(0, "SLEEP")
  across.ask(1, "NALBS")
  across.take_back("NALBS")
  across.ask(1, "NALBS")
  _ = across.client.send(Server.challenges.send(leaver.id, :down, :crew))
  _ = across.client.send(Server.challenges.send(down.id, :down, :knee, :clues))
  Customer {
    people: [across.client, down.client],
    staff: [copy admin, clerk.client],  // They may see every user's data.
    staff_only: [
      "/_calls/people/*", "/_calls/rulings/waiting", "/_calls/rulings/allow",
      "/_calls/rulings/refuse",
    ],
    refused: [(signed_out, "/_calls/account/my_name"), (clerk.client, only_for_admins)],
    leavers: [(leaver.client, admin.new_call(Server.people.set_disabled(leaver.id, true)))],
  }
}
