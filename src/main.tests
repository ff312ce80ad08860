// Scenes run the real main on a simulated network, disk and clock.
import test_tabs { css, open_tab }
import server/scenarios { becomes_true }
import ./account { join_by_form, signed_in }  // so that stet eval has signed_in
import ./people { invited }                   // so that stet eval has it
import ./players { game_between }             // so that stet eval has it

// Starts the server and runs a scene.
pub fn play(scene: fn()) { play_from([], scene) }

// `files` are what the disk starts with.
pub fn play_from(files: [(Str, [u8])], scene: fn()) {
  settings: [Str] = [
    "ADMIN_EMAIL=admin@example.com",
    "ADMIN_PASSWORD=a-password",
    "SMTP={scenarios.mail_relay_address("smtp")}",
    "MAIL_FROM=app@example.com",
    "SITE_URL=https://app.example",
  ]

  scenarios.run(main, settings: settings, files: files, scene)
}

test "the server starts with no settings and no data" with scenarios {
  scenarios.run(main, () => { expect scenarios.anonymous().get("/healthz").status() == 200 })
}

test "README.md's first game goes as it says" with scenarios, test_tabs {
  play(() => {
    (anns, bos) = (open_tab("/"), open_tab("/", browser: "private"))
    join_by_form(anns, "Ann")
    join_by_form(bos, "Bo")
    anns.click("New game")
    anns.type("Rival", "Bo")
    anns.click(css("[role=option]", text: "Bo"))
    anns.type("Your side", "across")
    anns.click("Send the challenge")
    expect becomes_true(5s, () => bos.is_visible("Accept"))
    bos.click("Accept")

    for (tab, lane, word) in [(anns, "row 1", "SHEEP"), (bos, "column 1", "DARNS")] {
      expect becomes_true(5s, () => tab.is_visible("Weave a word into {lane}"))
      tab.type("Your word", word)
      tab.click("Weave")
    }

    expect bos.texts(css(".letter")) == ["S"]
    expect becomes_true(5s, () => anns.is_visible("Pick a word to guess"))
    anns.click("column 1, ? ? ? ? ?, worth 5")
    anns.type("Your guess", "DARNS")
    anns.click("Guess")
    expect anns.is_visible("You guessed DARNS in column 1, for 5 points!")
  })
}
