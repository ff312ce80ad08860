# Darning with Words

A word duel for two friends and one worn-out sock. One weaves five-letter words across its hole, and the other weaves them down. Each crossing shows one letter and covers the other. On your turn you weave a word or guess one of your rival's, for a point per hidden letter. A host rules on words that aren't in the list. [NOTES.md](NOTES.md) has all the rules, and the choices that the brief left open.

    stet run --watch    # serves it at http://127.0.0.1:8081, and prints the mail with your code to join
    stet test           # needs Node 22.15 or later, and Chromium
    stet prove

It starts with no settings. To have a host, set ADMIN_EMAIL and ADMIN_PASSWORD. That admin can make others hosts on the People screen, which is needed for the admin's own games.

## What's proved
For every mutation (`State.rules` in src/state.stet):
- A word pays exactly the number of its letters that were hidden just before, and its payout never changes afterward.
- A woven word is never changed or removed, and a finished game's words, scores and result never change.
- A player weaves and scores only for themselves, in their own turn.
- A word that the list's lookup doesn't find is only added to a game by a host from outside it, and is the one that was waiting for a ruling. The lookup is only tested.
- A game is between the member who sent its challenge and the one who accepted it.

For the functions that decide (src/sock.stet, src/secrecy.stet):
- A guess that's accepted scores just when it's the word, and adds its hidden letters to the guesser's score alone.
- Until a game is over, what its screen is sent doesn't depend on the hidden letters of the rival's unguessed words. Nor do the duel's checks on a weave or a guess.

The compiler also checks that only the rules and three functions in src/access.stet can open a saved game or a doubtful word. The proofs take Stet's store on trust.

## What's only tested
- That no other route gives away a hidden letter, that a move doesn't copy one into the history, and that a rival can't see a word that's with the host. src/access.tests plays a scene with two different secrets, and compares the replies.
- That fair moves are accepted, whose turn is next, the limit on guesses, that every game ends, and who wins.
- Giving up, claiming a win, the standings, names and accounts.
- Races, lost replies, crashes, and everything that the page shows.

Hosts are trusted. Nothing stops one from telling a player a doubtful word, or an admin from making a second account of their own a host.

## Where things are
- src/sock.stet and src/duel.stet are the game, and src/board.stet is what a player may see of it. src/state.stet has the saved data, and src/access.stet says who may do what. Run `stet accept` after changing a saved type.
- site/src/ is the page. It uses Stet's look, dialogs, toasts, combobox, avatars, icons and data table. Games, challenges, rulings and people are cards or plain lists and not data tables, since each is a thing to act on, with no columns to compare.
- share/word_list.txt has about 3,200 common words, written out for this app. Add any that your hosts are often asked about.

## Putting it online
Anyone can join, with a code that's mailed to them, unless share/joining.stet says otherwise. Hosts can invite and disable members. Admins give roles, and can demote or disable each other.

For a hosting service, run `stet release --verify --target x86_64-linux-gnu` and then `stet deploy docker`, which adds a Dockerfile and out/backup. Ship everything in out/, and give it these settings. `stet doc DEPLOY BACKUPS` has the rest.
- HOST=0.0.0.0 serves other machines, and PORT is 8080 by default. HOSTS lists the names that people call it by, separated by commas, such as notes.example.com or a router's nas.lan or nas.fritz.box. The server refuses any other, apart from an address or a local name such as localhost.
- STET_BEHIND_PROXY=https says that a proxy in front of it handles TLS. With no proxy, as on a local network, set it to `none`. Passwords and cookies then travel unencrypted.
- DATA is the folder that it saves in, which has to be on a disk that lasts. After the first start, set DATA_THERE=1, so that it won't start empty if that disk is missing. Back it up with `out/backup --from FOLDER --to NEW_FOLDER`, and never with cp.
- ADMIN_EMAIL and ADMIN_PASSWORD add an admin. Use an address that's yours, since its mail can reset the password. If no admin can sign in, a new address adds another.
- SMTP is the mail relay's HOST:PORT, and SMTP_LOGIN is user:password@HOST if it needs a login. MAIL_FROM is the sender's address, and SITE_URL is where a mail's links lead.
