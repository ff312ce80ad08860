import calls { ExportCall }
import tasks
import test_tabs { BrowserTab }
import server/scenarios { TestClient, anonymous, checkpoint }
import ./account { mailed_code, signed_in }
import ./challenges
import ./games
import ./main { play }
import ./people
import ./players { game_between }
import ./reset
import ./roles { Role }

// Someone who is signed in.
pub data Account { client: TestClient, id: Text }

pub fn Account.send<T: Owned>(self, call: ExportCall<T>) -> T { @client.send(call) }

pub type Device = desktop | phone

pub fn Account.open_tab(self, address: Str, device: Device = :desktop) -> BrowserTab {
  tab = @client.open_tab(address)
  if device is :phone {
    tab.resize(390, 800)
    tab.reload()  // The page looks at its width as it loads, to decide what gets the focus.
  }

  tab
}

// The admin whom the settings in `play` add.
pub fn the_admin() -> Account {
  client = signed_in("admin")
  Account { client, id: id_of(client, "admin") }
}

pub fn invited(name: Str, role: Role = :member) -> Account {
  (admin, since) = (signed_in("admin"), checkpoint())
  admin.send(Server.people.invite(name, "{name}@example.com", role))
  anonymous().send(Server.reset.set_password(mailed_code(name, since), "a-password"))
  Account { client: signed_in(name), id: id_of(admin, name) }
}

// two_worlds only tries withdrawing an invitation if it has seen that work.
pub fn invite_and_withdraw(staff: Account) {
  staff.send(Server.people.invite("stray", "stray@example.com", :member))
  staff.send(Server.people.withdraw(id_of(staff.client, "stray")))
}

pub fn id_of(staff: TestClient, name: Str) -> Text {
  everyone = staff.send(Server.people.list())
  copy (everyone.first_where(it => it.email == "{name}@example.com") else panic("not listed")).id
}

test "an admin invites someone as a host, demotes them, and disables them"
    with scenarios, test_tabs {
  play(() => {
    (office, since) = (signed_in("admin").open_tab("/account"), checkpoint())
    office.click("People")
    office.type("Their name", "ann")
    office.type("Their email", "ann@example.com")
    office.type("Their role", "host")
    office.click("Invite")
    anonymous().send(Server.reset.set_password(mailed_code("ann", since), "a-password"))

    ann = signed_in("ann")
    expect ann.send(Server.people.list()).size == 2
    office.click("Make ann@example.com member")
    expect ann.send(Server.people.list()) fails e and e.kind is :forbidden
    office.click("Disable ann@example.com")
    expect ann.send(Server.people.list()) fails e and e.kind is :signed_out
  })
}

test "deleting an invitation frees its name, and removes its challenges" with scenarios, test_tabs {
  play(() => {
    (ann, admin) = (invited("ann"), the_admin())
    admin.send(Server.people.invite("Jo", "jo@example.com", :member))
    _ = ann.send(Server.challenges.send(id_of(admin.client, "jo"), :across, :ankle, :clues))
    renaming = Server.account.rename(calls.Edit.of("ann", "Jo"))
    expect ann.send(renaming) fails e and e.message == "Someone already has that name."
    expect ann.send(Server.challenges.waiting()).size == 1

    admin.open_tab("/people").click("Delete jo@example.com")
    expect ann.send(Server.challenges.waiting()).is_empty()
    expect ann.send(Server.challenges.rivals()).map(it => it.name) == ["Admin"]
    expect ann.send(renaming) == "Jo"
  })
}

test "a host can't give a role, or change their equals or an admin" with scenarios {
  play(() => {
    (ann, _) = (invited("ann", :host), invited("bo", :host))
    inviting = Server.people.invite("cy", "cy@example.com", :host)
    expect ann.send(inviting) fails e and e.kind is :forbidden
    for person in ann.send(Server.people.list()) {
      expect ann.send(Server.people.set_disabled(person.id, true)) fails e and e.kind is :forbidden
    }
  })
}

test "an admin can disable another, even the first, but not themselves" with scenarios {
  play(() => {
    (ann, first) = (invited("ann", :admin), the_admin())
    ann.send(Server.people.set_disabled(first.id, true))
    expect first.send(Server.people.list()) fails e and e.kind is :signed_out
    expect ann.send(Server.people.set_disabled(ann.id, true)) fails e and e.kind is :forbidden
  })
}

test "a host can't disable their rival until they've given up that game" with scenarios {
  play(() => {
    (hal, bo) = game_between(invited("hal", :host), invited("bo"))
    _ = bo.client.send(Server.challenges.send(none, :across, :crew))
    offers = bo.client.send(Server.challenges.waiting())
    disabling = Server.people.set_disabled(bo.id, true)
    expect hal.client.send(disabling) fails e and e.message == playing_them
    expect bo.client.send(Server.challenges.waiting()) == offers and offers.size == 1

    hal.give_up()
    hal.client.send(disabling)
    expect bo.game() fails e and e.kind is :signed_out
  })
}

const playing_them =
  "You can't disable someone you're playing. Finish or give up that game, or ask another host."

test "any game under way protects a rival, even from an admin, but not from another host"
    with scenarios {
  (role, is_across) = (each(Role.host, Role.admin), each(true, false))
  play(() => {
    (hal, bo, cy, ivy) = (invited("hal", role), invited("bo"), invited("cy"), invited("ivy", :host))
    _ = if is_across { game_between(hal, bo) } else { game_between(bo, hal) }
    (hal_in_another, _) = game_between(hal, bo)
    hal_in_another.give_up()
    _ = game_between(bo, cy)
    expect hal.send(Server.people.set_disabled(bo.id, true)) fails e and e.message == playing_them

    hal.send(Server.people.set_disabled(cy.id, true))
    ivy.send(Server.people.set_disabled(bo.id, true))
    expect ivy.send(Server.people.list()).filter(it => it.is_disabled).map(it => it.name)
      == ["bo", "cy"]
    hal.send(Server.people.set_disabled(bo.id, false))
  })
}

test "the people screen says why a rival can't be disabled" with scenarios, test_tabs {
  play(() => {
    (hal, _) = game_between(invited("hal", :host), invited("bo"))
    office = hal.client.open_tab("/people")
    office.click("Disable bo@example.com")
    expect office.is_visible(playing_them) and office.is_visible("Disable bo@example.com")
  })
}

test "when a host disables someone who is just accepting their challenge, only one of those happens"
    with scenarios {
  play(() => {
    (hal, bo) = (invited("hal", :host), invited("bo"))
    id = hal.send(Server.challenges.send(none, :across, :ankle))
    (clients, sent) = (
      [hal.client, bo.client],
      [Server.people.set_disabled(bo.id, true), Server.challenges.accept(id)],
    )
    replies = simulate(only: [], () => tasks.map_index(2, i => clients[i].post_call(sent[i])))
    expect replies.count(reply => reply.status() == 200) == 1
    expect hal.send(Server.games.mine()).under_way.is_empty() == (replies[0].status() == 200)
  })
}
