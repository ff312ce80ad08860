// Names that would pass for another's by characters that don't show.
import calls { Edit }
import server/scenarios { anonymous, checkpoint }
import ./account { UserName, mailed_code, signed_in }
import ./main { play }
import ./people { invited }

with scenarios

type Way = joining | renaming | inviting

const sarah = "\u{5e9}\u{5e8}\u{5d4}"

// Tries to give someone new this name, where Bo, Sam12 and Sarah, in Hebrew, are members.
fn try_name(way: Way, name: UserName) {
  admin = signed_in("admin")
  for i, member in ["Bo", "Sam12", sarah] {
    admin.send(Server.people.invite(UserName.of(member) else never, "{i}@example.com", :member))
  }

  match way {
    :joining => {
      since = checkpoint()
      _ = anonymous().post_call(Server.account.join("new", "new@example.com", "a-password", none))
      code = mailed_code("new", since)
      anonymous().send(Server.account.join(name, "new@example.com", "a-password", code))
    }
    :renaming => _ = invited("new").send(Server.account.rename(Edit.of("new", name)))
    :inviting => admin.send(Server.people.invite(name, "new@example.com", :member))
  }

  expect admin.send(Server.people.list()).any(person => person.name == name)
}

test "a name that's drawn like a member's, or as nothing, is refused in each way of getting one" {
  way: Way = each(:joining, :renaming, :inviting)
  hidden = "That name has hidden characters, so type it afresh."
  (name, why): (UserName, Str) = each(
    ("Bo\u{fffc}", "Someone already has that name."),
    ("\u{fffc}", "Enter a name that others can see."),
    ("Sam\u{200f}2\u{200f}1", hidden),
    ("Sam\u{61c}2\u{61c}1", hidden),
    ("\u{5d4}\u{200e}\u{5e8}\u{200e}\u{5e9}", hidden),
  )
  play(() => { expect try_name(way, name) fails e and e.message == why })
}

test "real names in any alphabet are welcome" {
  way: Way = each(:joining, :renaming, :inviting)
  name: UserName = each(
    "Zoë",
    "李明",
    "\u{633}\u{627}\u{631}\u{629}",
    "\u{639}\u{644}\u{6cc}\u{200c}\u{631}\u{636}\u{627}",
    "Ann \u{1f469}\u{200d}\u{1f527}",
  )
  play(() => try_name(way, name))
}
