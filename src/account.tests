// Scenes get their users from `joined`, `signed_in` and `join_by_form`, and from people.tests.
import test_tabs { BrowserTab, css, open_tab }
import unicode
import server/scenarios {
  Checkpoint, Reply, TestClient, anonymous, as_user, becomes_true, checkpoint, last_as_reply,
}
import ./main { play }
import ./people { invited }

// `Server.FILE.NAME(…)` makes the call that the page would. A client's `send` sends it and returns
// the result, or fails as it would on the page. `post_call` returns the whole reply.
pub fn joined(name: Str) -> TestClient {
  if not anyone_may_join { return invited(name).client }
  since = checkpoint()
  _ = post_join(name, none)
  as_user(name).with_login(post_join(name, mailed_code(name, since)))
}

fn post_join(name: Str, code: Text?) -> Reply {
  anonymous().post_call(Server.account.join(name, "{name}@example.com", "a-password", code))
}

// Returns the code in the newest mail to them, which starts with that or with a link that ends in
// it.
pub fn mailed_code(name: Str, since: Checkpoint) -> Text {
  to_them: Text = "MAIL {name.lower_ascii()}@example.com"
  expect becomes_true(20s, () => not since.outgoing_calls(to_them).is_empty())
  line = copy last_as_reply(since.outgoing_calls(to_them)).body.lines()[0]
  Text(line.cut('#').1 else line)
}

// The settings in `play` add an admin, who is `signed_in("admin")`.
pub fn signed_in(name: Str) -> TestClient {
  signing_in = Server.account.sign_in("{name}@example.com", "a-password")
  as_user(name).with_login(anonymous().post_call(signing_in))
}

pub fn join_by_form(tab: BrowserTab, name: Str) {
  if not anyone_may_join {
    _ = invited(name)
    return sign_in_by_form(tab, name, "a-password")
  }

  tab.click("Create an account")
  tab.type("Email", "{name}@example.com")
  tab.type("Name", name)
  tab.type("Password", "a-password")
  since = checkpoint()
  tab.click("Join")
  tab.type("Code", mailed_code(name, since))
  tab.click("Join")
}

pub fn sign_in_by_form(tab: BrowserTab, name: Str, password: Str) {
  tab.type("Email", "{name}@example.com")
  tab.type("Password", password)
  tab.click("Sign in")
}

test "signing in takes the right password, which its owner can change" with scenarios, test_tabs {
  play(() => {
    (_, tab) = (joined("ann"), open_tab("/"))
    sign_in_by_form(tab, "ann", "a-wrong-one")
    expect tab.is_visible("Those details don't match an account.")
    sign_in_by_form(tab, "ann", "a-password")
    tab.visit("/account")
    tab.type("Current password", "a-password")
    tab.type("New password", "another-password")
    tab.click("Change password")
    expect tab.is_visible("Your password has been changed.")
  })
}

test "nobody joins without the code that was mailed to their address" with scenarios {
  play(() => {
    since = checkpoint()
    _ = post_join("ann", none)
    code = if anyone_may_join { mailed_code("ann", since) } else { "" }
    refusal = if anyone_may_join { "That code is wrong" } else { "You need an invitation" }
    expect post_join("bo", code).contains(refusal)
    expect anonymous().send(Server.account.sign_in("bo@example.com", "a-password")) fails _
  })
}

test "a member can change their name, but nobody can take another's" with scenarios, test_tabs {
  play(() => {
    (ann, _) = (joined("ann"), joined("bo"))
    tab = ann.open_tab("/account")
    tab.type("The name that others see", " BO")
    tab.click("Change name")
    expect tab.has_text(css("main"), "Someone already has that name.")
    tab.type("The name that others see", "Cy")
    tab.click("Change name")
    expect ann.send(Server.account.my_name()) == "Cy"

    newcomer = open_tab("/")
    join_by_form(newcomer, "cy")
    expect newcomer.is_visible("Someone already has that name.")
    newcomer.type("Name", "Cyrus")
    newcomer.click("Join")
    expect newcomer.is_visible("Sign out")
  })
}

test "nobody can pass for another by characters that don't show" with scenarios, test_tabs {
  play(() => {
    (tab, _) = (joined("ann").open_tab("/account"), joined("bo"))
    tab.type("The name that others see", each("b\u{200b}o", "bo\u{200e}", "\u{202e}ob", "\u{3164}"))
    tab.click("Change name")
    expect signed_in("ann").send(Server.account.my_name()) == "ann"
  })
}

test "a visitor can read how to play, and so can a member" with scenarios, test_tabs {
  play(() => {
    for tab in [open_tab("/"), joined("ann").open_tab("/how-to-play")] {
      expect tab.has_text(css(".steps"), "row 1 shows S, E and P")
      expect [0, 2, 4].flat_map(column => tab.texts(css("[data-square='0-{column}']")))
        == ["S", "E", "P"]
    }
  })
}

// ## Names that look alike

// Ways to change a name that a reader wouldn't notice.
type Disguise = invisible(at: u8, which: u16) | wider_space(which: u8) | other_form | backward

// The first and the last of each run of characters that have it.
fn chars_with(property: Str) -> List<Char> {
  ranges = unicode.property_ranges(property) else panic("no such property")
  ranges.filter_map(code => Char.of(code))
}

// Those from U+2800 on have no ink, though no property says so.
const invisible_chars = chars_with("Default_Ignorable_Code_Point")
  + ['\u{0}', '\u{7f}', '\u{2800}', '\u{fffc}', '\u{13441}', '\u{13442}', '\u{16fe4}', '\u{1d159}']

const spaces = chars_with("White_Space")

fn disguised(name: Str, disguise: Disguise) -> Text {
  var letters = name.chars.list().map(letter => "{letter}")
  match disguise {
    :invisible(at, which) => {
      letters.insert(
        Int(at) % (letters.size + 1),
        "{invisible_chars[Int(which) % invisible_chars.size]}",
      )
      letters.join("")
    }
    :wider_space(which) => name.replace("L", "{spaces[Int(which) % spaces.size]}L")
    :other_form => name.replace("ë", "e\u{308}").replace("Z", "\u{1d5b9}")
    :backward => "\u{202e}{letters.reversed().join("")}"
  }
}

test "however a name is disguised, it's still taken, or still blank" (disguises: [Disguise?; 4]) {
  var db = State {}, name = Text(each("Zoë Lee", "\u{200e}"))
  set_name(edit db, "zoe", "Zoë Lee")
  for disguise in disguises.filter_map(it => it) { name = disguised(name, disguise) }
  expect set_name(edit db, "stranger", name) fails e and e.kind is :invalid
}

// These come from Chromium, and not from Unicode's tables. Each invisible character was put between
// the parts of a name, and is listed if the parts were then drawn in the order of the real name.
const reorder_digits: List<Int> = [0x61c, 0x70f, 0x200f, 0x202e, 0x2067]

const reorder_hebrew: List<Int> = [
  0xb, 0x1c, 0x1d, 0x1e, 0x1f, 0x85, 0x115f, 0x1160, 0x200e, 0x2029, 0x202d, 0x2066, 0x2067, 0x2068,
  0x2800, 0x3164, 0xffa0, 0x110bd, 0x110cd, 0x1d159,
] + List.filled_by(16, i => 0x13430 + i)

const reorder_digits_after_hebrew: List<Int> = reorder_digits
  + reorder_hebrew
  + [0x9, 0xa, 0xc, 0xd, 0x1680, 0x2028, 0x205f, 0x2069, 0x3000, 0xfff9, 0xfffa, 0xfffb, 0xfffc]
  + List.filled_by(11, i => 0x2000 + i)

test "no invisible character gets a name drawn in the order of someone else's" {
  (sarah, adlam) = ("\u{5e9}\u{5e8}\u{5d4}", "\u{1e900}\u{1e923}")
  (real, parts, codes): (Text, List<Text>, List<Int>) = each(
    ("Sam12", ["Sam", "2", "1"], reorder_digits),
    (sarah, ["\u{5d4}", "\u{5e8}", "\u{5e9}"], reorder_hebrew),
    (adlam, ["\u{1e923}", "\u{1e900}"], reorder_hebrew),
    ("{sarah}12", ["{sarah}2", "1"], reorder_digits_after_hebrew),
    ("\u{633}\u{627}12", ["\u{633}\u{627}2", "1"], reorder_digits_after_hebrew),
  )
  var db = State {}
  set_name(edit db, "real", real)
  for code in codes {
    fake = parts.join("{Char.of(code) else never}")
    expect set_name(edit db, "stranger", fake) fails e and e.kind is :invalid
  }
}

test "no invisible character makes a name different, or makes a name by itself" {
  var db = State {}
  set_name(edit db, "bo", "Bo")
  for letter in invisible_chars + chars_with("Cf") + chars_with("Cc") {
    for typed in ["Bo{letter}", "B{letter}o", "{letter}Bo", "{letter}"] {
      name = UserName.of(typed) else continue  // The type itself refuses some as blank.
      expect set_name(edit db, "stranger", name) fails e and e.kind is :invalid
    }
  }
}

test "names that look different are all allowed, and are kept as they were typed" {
  var db = State {}
  persian = "\u{639}\u{644}\u{6cc}\u{200c}\u{631}\u{636}\u{627}"
  hebrew = "\u{5e9}\u{5b8}\u{5e8}\u{5d4} \u{5dc}\u{5d9} 2 \u{2764}\u{fe0f}"
  farmer = "\u{1f469}\u{200d}\u{1f33e}"
  longest = "\u{fdfa}".repeat(100)  // Each of these stands for 18 characters.
  for i, name in [
    "Zoë Lee",
    "Zoe Lee",
    "Zoë Lee 2",
    "Zoë-Lee",
    "李",
    persian,
    hebrew,
    farmer,
    longest,
  ] {
    set_name(edit db, "{i}", name)
    expect name_of(db, "{i}") == name
  }
}
