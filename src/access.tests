import server/access_test { Customer }
import server/scenarios { anonymous, wait }
import server/two_worlds
import ./account { joined, signed_in }
import ./main { play }
import ./people { invited }
import ./players { game_between }
import ./challenges
import ./moves

// This fails if a user can see or change what's another's, or use what's only for hosts. It finds
// each export by itself. What the app is meant to share is listed here.
test "each route keeps users apart" with scenarios {
  set_time_limit(5m)
  access_test.run(play, set_up_users, [
    :shared("/_calls/account/join"),
    :shared("/_calls/reset/*"),
    :shared_reply("/_calls/challenges/rivals"),
    :shared_reply("/_calls/rulings/hosts"),
    :shared_reply("/_calls/standings/all"),
    :shared_reply("/_calls/word_list/joined"),
    :shared_input("/_calls/challenges/send", "rival_id"),
  ])
}

// The test above lets a `:shared` route send anything. This plays a scene twice, changing only a
// secret, and fails if any route then sends an outsider something different. A game's secrets are
// tested so in secrecy.tests.
test "only a host can tell what a member's email address is" with scenarios {
  set_time_limit(5m)
  two_worlds.run(play, worlds => {
    (admin, bo) = (signed_in("admin"), invited("bo"))
    _ = worlds.secretly_either(
      owner: admin,
      outsiders: [bo.client, anonymous()],
      () => admin.post_call(Server.people.invite("Ann", "ann@example.com", :member)),
      () => admin.post_call(Server.people.invite("Ann", "amy@example.com", :member)),
    )
  })
}

// This lists what a host may use, so that any other route of people.stet has to refuse them.
const only_for_admins = """
  /_calls/people/* except /_calls/people/list /_calls/people/invite /_calls/people/withdraw
  /_calls/people/set_disabled
  """

// This is called for each of two pairs of players, on one server. It uses each export that the test
// couldn't get to work by itself.
fn set_up_users(name: Str) -> Customer {
  (signed_out, admin) = (joined("old-{name}"), signed_in("admin"))
  expect signed_out.post("/_calls/sign_out", "").status() == 204
  (clerk, leaver) = (invited("clerk-{name}", :host), invited("left-{name}", :host))
  (first, second) = (invited(name), invited("rival-{name}"))
  (_, patient) = game_between(first, second)
  wait(168h)
  patient.client.send(Server.moves.claim_win(patient.game_id))

  (across, down) = game_between(first, second)
  across.weave(0, "SHEEP")
  down.guess(0, "SLEEP")
  across.ask(1, "NALBS")
  across.take_back("NALBS")
  across.ask(1, "NALBS")
  _ = across.client.send(Server.challenges.send(leaver.id, :down, :crew))
  _ = across.client.send(Server.challenges.send(down.id, :down, :knee, :clues))
  Customer {
    people: [across.client, down.client],
    staff: [copy admin, clerk.client],  // They may see every user's data.
    staff_only: [
      "/_calls/people/*", "/_calls/rulings/waiting", "/_calls/rulings/allow",
      "/_calls/rulings/refuse",
    ],
    refused: [(signed_out, "/_calls/account/my_name"), (clerk.client, only_for_admins)],
    leavers: [(leaver.client, admin.new_call(Server.people.set_disabled(leaver.id, true)))],
  }
}
