// Stores that were saved by older releases.
import calls
import server/scenarios
import ./account { UserName, signed_in }
import ./challenges
import ./games
import ./main { play_from }
import ./moves
import ./people { invited }
import ./players { Player, game_between }
import ./word_list

// This is from the last release without clues. In its game, Ann has woven SHEEP and WOOLY, and Bo
// has woven nothing and missed twice. Ann has also sent Bo a challenge.
const spare_log: [u8] = embed "../test/before_clues/state.0"
const log: [u8] = embed "../test/before_clues/state.1"
const log_end: [u8] = embed "../test/before_clues/state.end"

test "a game and a challenge from before there were clues are plain, and play so" with scenarios {
  files: [(Str, [u8])] = [
    ("data/state.0", spare_log),
    ("data/state.1", log),
    ("data/state.end", log_end),
  ]
  play_from(files, () => {
    // Every scene sends the same idempotency keys, so the saved ones have to lapse.
    scenarios.wait(72h)
    (anns, bos) = (signed_in("ann"), signed_in("bo"))
    (listed, offer) =
      (bos.send(Server.games.mine()).under_way[0], bos.send(Server.challenges.waiting())[0])
    expect listed.kind is :plain and offer.kind is :plain

    ann = Player { client: anns, id: offer.rival_id else never, game_id: listed.id }
    bo = Player { client: bos, id: ann.game().rival_id, game_id: listed.id }
    ann.weave(2, "PATCH")
    bo.guess(0, "EEEEE")
    board = bo.game().board
    expect board.theirs.threads[0] is some(thread)
      and thread.misses.join(" ") == "AAAAA SLEEP EEEEE"
    expect board.mine.guesses_left == 7 and board.moves.all(move => move.clue is none)

    bos.send(Server.challenges.accept(offer.id))
    expect Player { ..bo, game_id: offer.id }.game().board.kind is :plain
  })
}

// This is from the last release whose list didn't grow. Hal allowed SAUTE in a finished game, and
// nobody guessed it. In a game under way he allowed EMOJI, which was guessed, and ADIEU.
const ruled_spare_log: [u8] = embed "../test/before_joining/state.0"
const ruled_log: [u8] = embed "../test/before_joining/state.1"
const ruled_log_end: [u8] = embed "../test/before_joining/state.end"

test "words that were allowed before the list could grow are in it, unless they're still hidden"
    with scenarios {
  files: [(Str, [u8])] = [
    ("data/state.0", ruled_spare_log),
    ("data/state.1", ruled_log),
    ("data/state.end", ruled_log_end),
  ]
  play_from(files, () => {
    scenarios.wait(72h)
    (di, cy) = game_between(invited("di"), invited("cy"), :clues)
    expect di.client.send(Server.word_list.joined()) == ["EMOJI", "SAUTE"]
    di.weave(0, "SAUTE")
    expect cy.weave(0, "ADIEU") fails e and e.message.contains("a host has to allow it")

    bos = signed_in("bo")
    bos.send(Server.moves.give_up(bos.send(Server.games.mine()).under_way[0].id))
    cy.weave(0, "ADIEU")
  })
}

// This is from the last release that took such names. Bo is playing "Bo" with U+FFFC, whose address
// is twin's. Sam's name has U+200F in it, and blank's is U+FFFC alone. The server was killed.
const named_spare_log: [u8] = embed "../test/before_strict_names/state.0"
const named_log: [u8] = embed "../test/before_strict_names/state.1"

test "whoever has a name with hidden characters can still sign in, play and change it"
    with scenarios {
  files: [(Str, [u8])] = [("data/state.0", named_spare_log), ("data/state.1", named_log)]
  play_from(files, () => {
    scenarios.wait(72h)
    (bos, twins) = (signed_in("bo"), signed_in("twin"))
    listed = bos.send(Server.games.mine()).under_way[0]
    expect listed.rival == "Bo\u{fffc}"
    bos.send(Server.moves.weave(listed.id, 2, 1, "WOOLY"))
    twins.send(Server.moves.weave(listed.id, 3, 1, "HEELS"))

    renamings: [(Str, UserName)] = [("twin", "Bob"), ("sam", "Sam"), ("blank", "Cy")]
    for (login, name) in renamings {
      client = signed_in(login)
      old_name = client.send(Server.account.my_name())
      expect client.send(Server.account.rename(calls.Edit.of(old_name, name))) == name
    }

    expect bos.send(Server.games.mine()).under_way[0].rival == "Bob"
  })
}
