// Who may have which name, and names that would pass for another's by characters that don't show.
import calls { Edit }
import test_tabs { css, open_tab }
import unicode
import server/scenarios { anonymous, checkpoint, start }
import ./account { join_by_form, joined, mailed_code, name_of, set_name, signed_in }
import ./main { play }
import ./people { invited }
import ./state { State, UserName }

test "a member can change their name, but nobody can take another's" with scenarios, test_tabs {
  play(() => {
    (ann, _) = (joined("ann"), joined("bo"))
    tab = ann.open_tab("/account")
    tab.type("The name that others see", " BO")
    tab.click("Change name")
    expect tab.has_text(css("main"), "Someone already has that name.")
    tab.type("The name that others see", "Cy")
    tab.click("Change name")
    expect ann.send(Server.account.my_name()) == "Cy"

    newcomer = open_tab("/")
    join_by_form(newcomer, "cy")
    expect newcomer.is_visible("Someone already has that name.")
    newcomer.type("Name", "Cyrus")
    newcomer.click("Join")
    expect newcomer.is_visible("Sign out")
  })
}

test "nobody can pass for another by characters that don't show" with scenarios, test_tabs {
  play(() => {
    (tab, _) = (joined("ann").open_tab("/account"), joined("bo"))
    tab.type("The name that others see", each("b\u{200b}o", "bo\u{200e}", "\u{202e}ob", "\u{3164}"))
    tab.click("Change name")
    expect signed_in("ann").send(Server.account.my_name()) == "ann"
  })
}

test "an admin who is added at a later start gets a name that nobody has" with scenarios {
  play(() => {
    signed_in("admin").send(Server.people.invite("admin 2", "ann@example.com", :member))
    start(["ADMIN_EMAIL=rescuer@example.com"])
    expect signed_in("rescuer").send(Server.people.list()).map(it => it.name)
      == ["Admin", "admin 2", "Admin 3"]
  })
}

// ## Each way of getting a name

type Way = joining | renaming | inviting

const sarah = "\u{5e9}\u{5e8}\u{5d4}"

// Tries to give someone new this name, where Bo, Sam12 and Sarah, in Hebrew, are members.
fn try_name(way: Way, name: UserName) {
  admin = signed_in("admin")
  for i, member in ["Bo", "Sam12", sarah] {
    admin.send(Server.people.invite(UserName.of(member) else never, "{i}@example.com", :member))
  }

  match way {
    :joining => {
      since = checkpoint()
      _ = anonymous().post_call(Server.account.join("new", "new@example.com", "a-password", none))
      code = mailed_code("new", since)
      anonymous().send(Server.account.join(name, "new@example.com", "a-password", code))
    }
    :renaming => _ = invited("new").send(Server.account.rename(Edit.of("new", name)))
    :inviting => admin.send(Server.people.invite(name, "new@example.com", :member))
  }

  expect admin.send(Server.people.list()).any(person => person.name == name)
}

test "a name that's drawn like a member's, or as nothing, is refused in each way of getting one"
    with scenarios {
  way: Way = each(:joining, :renaming, :inviting)
  hidden = "That name has hidden characters, so type it afresh."
  (name, why): (UserName, Str) = each(
    ("Bo\u{fffc}", "Someone already has that name."),
    ("\u{fffc}", "Enter a name that others can see."),
    ("Sam\u{200f}2\u{200f}1", hidden),
    ("Sam\u{61c}2\u{61c}1", hidden),
    ("\u{5d4}\u{200e}\u{5e8}\u{200e}\u{5e9}", hidden),
  )
  play(() => { expect try_name(way, name) fails e and e.message == why })
}

test "real names in any alphabet are welcome" with scenarios {
  way: Way = each(:joining, :renaming, :inviting)
  name: UserName = each(
    "Zoë",
    "李明",
    "\u{633}\u{627}\u{631}\u{629}",
    "\u{639}\u{644}\u{6cc}\u{200c}\u{631}\u{636}\u{627}",
    "Ann \u{1f469}\u{200d}\u{1f527}",
  )
  play(() => try_name(way, name))
}

// ## Every character that doesn't show

// Ways to change a name that a reader wouldn't notice.
type Disguise = invisible(at: u8, which: u16) | wider_space(which: u8) | other_form | backward

// The first and the last of each run of characters that have it.
fn chars_with(property: Str) -> List<Char> {
  ranges = unicode.property_ranges(property) else panic("no such property")
  ranges.filter_map(code => Char.of(code))
}

// Those from U+2800 on have no ink, though no property says so.
const invisible_chars = chars_with("Default_Ignorable_Code_Point")
  + ['\u{0}', '\u{7f}', '\u{2800}', '\u{fffc}', '\u{13441}', '\u{13442}', '\u{16fe4}', '\u{1d159}']

const spaces = chars_with("White_Space")

fn disguised(name: Str, disguise: Disguise) -> Text {
  var letters = name.chars.list().map(letter => "{letter}")
  match disguise {
    :invisible(at, which) => {
      letters.insert(
        Int(at) % (letters.size + 1),
        "{invisible_chars[Int(which) % invisible_chars.size]}",
      )
      letters.join("")
    }
    :wider_space(which) => name.replace("L", "{spaces[Int(which) % spaces.size]}L")
    :other_form => name.replace("ë", "e\u{308}").replace("Z", "\u{1d5b9}")
    :backward => "\u{202e}{letters.reversed().join("")}"
  }
}

test "however a name is disguised, it's still taken, or still blank" (disguises: [Disguise?; 4]) {
  var db = State {}, name = Text(each("Zoë Lee", "\u{200e}"))
  set_name(edit db, "zoe", "Zoë Lee")
  for disguise in disguises.filter_map(it => it) { name = disguised(name, disguise) }
  expect set_name(edit db, "stranger", name) fails e and e.kind is :invalid
}

// These come from Chromium, and not from Unicode's tables. Each invisible character was put between
// the parts of a name, and is listed if the parts were then drawn in the order of the real name.
const reorder_digits: List<Int> = [0x61c, 0x70f, 0x200f, 0x202e, 0x2067]

const reorder_hebrew: List<Int> = [
  0xb, 0x1c, 0x1d, 0x1e, 0x1f, 0x85, 0x115f, 0x1160, 0x200e, 0x2029, 0x202d, 0x2066, 0x2067, 0x2068,
  0x2800, 0x3164, 0xffa0, 0x110bd, 0x110cd, 0x1d159,
] + List.filled_by(16, i => 0x13430 + i)

const reorder_digits_after_hebrew: List<Int> = reorder_digits
  + reorder_hebrew
  + [0x9, 0xa, 0xc, 0xd, 0x1680, 0x2028, 0x205f, 0x2069, 0x3000, 0xfff9, 0xfffa, 0xfffb, 0xfffc]
  + List.filled_by(11, i => 0x2000 + i)

test "no invisible character gets a name drawn in the order of someone else's" {
  adlam = "\u{1e900}\u{1e923}"
  (real, parts, codes): (Text, List<Text>, List<Int>) = each(
    ("Sam12", ["Sam", "2", "1"], reorder_digits),
    (sarah, ["\u{5d4}", "\u{5e8}", "\u{5e9}"], reorder_hebrew),
    (adlam, ["\u{1e923}", "\u{1e900}"], reorder_hebrew),
    ("{sarah}12", ["{sarah}2", "1"], reorder_digits_after_hebrew),
    ("\u{633}\u{627}12", ["\u{633}\u{627}2", "1"], reorder_digits_after_hebrew),
  )
  var db = State {}
  set_name(edit db, "real", real)
  for code in codes {
    fake = parts.join("{Char.of(code) else never}")
    expect set_name(edit db, "stranger", fake) fails e and e.kind is :invalid
  }
}

test "no invisible character makes a name different, or makes a name by itself" {
  var db = State {}
  set_name(edit db, "bo", "Bo")
  for letter in invisible_chars + chars_with("Cf") + chars_with("Cc") {
    for typed in ["Bo{letter}", "B{letter}o", "{letter}Bo", "{letter}"] {
      name = UserName.of(typed) else continue  // The type itself refuses some as blank.
      expect set_name(edit db, "stranger", name) fails e and e.kind is :invalid
    }
  }
}

test "names that look different are all allowed, and are kept as they were typed" {
  var db = State {}
  persian = "\u{639}\u{644}\u{6cc}\u{200c}\u{631}\u{636}\u{627}"
  hebrew = "\u{5e9}\u{5b8}\u{5e8}\u{5d4} \u{5dc}\u{5d9} 2 \u{2764}\u{fe0f}"
  farmer = "\u{1f469}\u{200d}\u{1f33e}"
  longest = "\u{fdfa}".repeat(100)  // Each of these stands for 18 characters.
  for i, name in [
    "Zoë Lee",
    "Zoe Lee",
    "Zoë Lee 2",
    "Zoë-Lee",
    "李",
    persian,
    hebrew,
    farmer,
    longest,
  ] {
    set_name(edit db, "{i}", name)
    expect name_of(db, "{i}") == name
  }
}
