// Stores that were saved by older releases, and pages that were opened under them.
import calls
import server/scenarios
import ./account { signed_in }
import ./challenges
import ./games
import ./main { play, play_from }
import ./moves
import ./people { invited, the_admin }
import ./players { Player, after_a_ruling, game_between }
import ./state { UserName }
import ./word_list

fn play_on_store(files: [(Str, [u8])], scene: fn()) {
  paths = files.map(((name, _)) => "data/{name}")
  play_from(List.filled_by(files.size, i => (paths[i][..], files[i].1)), () => {
    // Every scene sends the same idempotency keys, so the saved ones have to lapse.
    scenarios.wait(72h)
    scene()
  })
}

// This is from the last release without clues. In its game, Ann has woven SHEEP and WOOLY, and Bo
// has woven nothing and missed twice. Ann has also sent Bo a challenge.
const before_clues = embed "../test/before_clues/"

test "a game and a challenge from before there were clues are plain, and play so" with scenarios {
  play_on_store(before_clues, () => {
    (anns, bos) = (signed_in("ann"), signed_in("bo"))
    (listed, offer) =
      (bos.send(Server.games.mine()).under_way[0], bos.send(Server.challenges.waiting())[0])
    expect listed.kind is :plain and offer.kind is :plain

    ann = Player { client: anns, id: offer.rival_id else never, game_id: listed.id }
    bo = Player { client: bos, id: ann.game().rival_id, game_id: listed.id }
    ann.weave(2, "PATCH")
    bo.guess(0, "EEEEE")
    board = bo.game().board
    expect board.theirs.threads[0] is some(thread)
      and thread.misses.join(" ") == "AAAAA SLEEP EEEEE"
    expect board.mine.guesses_left == 7 and board.moves.all(move => move.clue is none)

    bos.send(Server.challenges.accept(offer.id))
    expect Player { ..bo, game_id: offer.id }.game().board.kind is :plain
  })
}

// This is from the last release whose list didn't grow. Hal allowed SAUTE in a finished game, and
// nobody guessed it. In a game under way he allowed EMOJI, which was guessed, and ADIEU.
const before_joining = embed "../test/before_joining/"

test "words that were allowed before the list could grow are in it, unless they're still hidden"
    with scenarios {
  play_on_store(before_joining, () => {
    (di, cy) = game_between(invited("di"), invited("cy"), :clues)
    expect di.client.send(Server.word_list.joined()) == ["EMOJI", "SAUTE"]
    di.weave(0, "SAUTE")
    expect cy.weave(0, "ADIEU") fails e and e.message.contains("a host has to allow it")

    bos = signed_in("bo")
    bos.send(Server.moves.give_up(bos.send(Server.games.mine()).under_way[0].id))
    cy.weave(0, "ADIEU")
  })
}

// This is from the last release that took such names. Bo is playing "Bo" with U+FFFC, whose address
// is twin's. Sam's name has U+200F in it, and blank's is U+FFFC alone. The server was killed.
const before_strict_names = embed "../test/before_strict_names/"

test "whoever has a name with hidden characters can still sign in, play and change it"
    with scenarios {
  play_on_store(before_strict_names, () => {
    (bos, twins) = (signed_in("bo"), signed_in("twin"))
    listed = bos.send(Server.games.mine()).under_way[0]
    expect listed.rival == "Bo\u{fffc}"
    bos.send(Server.moves.weave(listed.id, 2, 1, "WOOLY"))
    twins.send(Server.moves.weave(listed.id, 3, 1, "HEELS"))

    renamings: [(Str, UserName)] = [("twin", "Bob"), ("sam", "Sam"), ("blank", "Cy")]
    for (login, name) in renamings {
      client = signed_in(login)
      old_name = client.send(Server.account.my_name())
      expect client.send(Server.account.rename(calls.Edit.of(old_name, name))) == name
    }

    expect bos.send(Server.games.mine()).under_way[0].rival == "Bob"
  })
}

test "a game is sent under the names that a page from an older release reads" with scenarios {
  play(() => {
    (ann, _) = after_a_ruling(the_admin())
    ann.ask(1, "ADIEU")
    sent = ann.client.post_call(Server.games.one(ann.game_id))
    expect sent.contains(`"doubt":{"word":"ADIEU"`) and sent.contains(`"was_doubtful":true`)
  })
}
