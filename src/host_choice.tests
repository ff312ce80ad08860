// Whom a doubtful word goes to, when the hosts change under the open form.
import test_tabs { BrowserTab, css }
import server/scenarios { wait }
import ./main { play }
import ./people { invited, the_admin }
import ./players { game_between, new_game, queue_of }

with scenarios

fn says_is_gone(tab: BrowserTab, host: Str) -> Bool {
  tab.has_text(css(".move"), "{host} can't be asked any more")
}

test "when the chosen host is demoted, the word waits for another choice" with test_tabs {
  play(() => {
    ((ann, bo), admin, hal) = (new_game(:clues), the_admin(), invited("hal", :host))
    anns = ann.open_game()
    anns.type("Your word", "caulk")
    anns.type("Host to ask", hal.id)
    admin.send(Server.people.set_role(hal.id, :member))

    // With no wait, she presses before her page has heard.
    wait(each(5s, 0s))
    for _ in 0..2 {
      anns.click("Ask the host")
      wait(5s)
      expect queue_of(admin).is_empty() and not bo.game().is_with_host
      expect says_is_gone(anns, "hal") and anns.value("Your word") == "caulk"
    }

    anns.type("Host to ask", admin.id)
    expect not says_is_gone(anns, "hal")
    anns.click("Ask the host")
    expect queue_of(admin) == ["CAULK"]
  })
}

test "a host who was demoted before the form offered them needs no choice" with test_tabs {
  play(() => {
    ((ann, _), admin, hal) = (new_game(:clues), the_admin(), invited("hal", :host))
    admin.send(Server.people.set_role(hal.id, :member))
    anns = ann.open_game()
    anns.type("Your word", "caulk")
    expect anns.is_visible("It will go to Admin, and nobody else will see it.")
    anns.click("Ask the host")
    expect queue_of(admin) == ["CAULK"]
  })
}

// ## Any changes, in any order

type HostName = hal | ivy

// `toggle` makes a member a host, or a host a member.
type Step = toggle(HostName) | choose(HostName)

const all_steps: List<Step> = [:toggle(:hal), :toggle(:ivy), :choose(:hal)]

test "a word goes to the host who was chosen or the only one offered, and else to nobody"
    with test_tabs {
  set_time_limit(2m)
  first_hosts = HostName.all[..each(0..=2)]
  steps = [each(0..3), each(0..3), each(0..3)].map(i => all_steps[i])
  play(() => {
    // The admin is her rival, and so is never offered.
    admin = the_admin()
    (ann, _) = game_between(invited("ann"), admin)
    ids = HostName.all.map(
      host => invited(host.name, if first_hosts.has(host) { :host } else { :member }).id
    )

    anns = ann.open_game()
    anns.type("Your word", "caulk")
    var hosts: List<HostName> = first_hosts, offered = Set.of(first_hosts)
    var due = if first_hosts is [only] { some(only) } else { none }, is_chosen = false
    for i, step in steps {
      match step {
        :toggle(host) if hosts.has(host) => {
          admin.send(Server.people.set_role(ids[Int(host)], :member))
          hosts.retain(other => other != host)
          wait(5s)
          if due == host {
            (due, is_chosen) = (none, false)
            expect says_is_gone(anns, host.name)
          }
        }
        :toggle(host) => {
          admin.send(Server.people.set_role(ids[Int(host)], :host))
          hosts.push(host)
          if offered.add(host) and not is_chosen {
            due = if offered.size == 1 { host } else { none }
          }

          wait(5s)
          expect not says_is_gone(anns, host.name)
        }
        :choose(host) => if hosts.has(host) and due != host {
          anns.type("Host to ask", ids[Int(host)])
          (due, is_chosen) = (host, true)
        }
      }

      // Neither another lane nor another word makes the form forget.
      expect anns.value("Your word") == "caulk"
      anns.click("row {i + 2}, empty")
      for word in ["sheep", "caulk"] { anns.type("Your word", word) }
      if due is none or i == steps.size - 1 { anns.click("Ask the host") }
      if due is none { expect ann.game().doubt is none }
    }

    expect ann.game().doubt?.host == due.map(host => Text(host.name))
  })
}
