# Darning with Words

This is a word duel for two friends, played in a browser. They mend a sock's five-by-five hole, one weaving secret five-letter words across it and the other weaving them down. Each crossing shows one letter and covers the other. On your turn you weave a word, or guess one of your rival's for a point per hidden letter. In a game with clues, a miss says how many of those letters it had in the right place.

If your word isn't in the word list, you ask a *host*, who is a trusted member from outside your game. A word that they allow is *marked*, and joins the list for good once it's been guessed or its game is over. [NOTES.md](NOTES.md) has the rest of the rules.

## A first game
Start the server from this folder. It saves in data/, and prints its mail in the terminal instead of sending it.

    ADMIN_EMAIL=admin@example.com ADMIN_PASSWORD=a-long-password stet run

1. Open http://127.0.0.1:8080, and press "Create an account". Enter `ann@example.com`, the name `Ann` and the password `darning-needle`, and press "Join". Copy the code from the mail in the terminal into "Code", and press "Join" again.
2. Open the same address in a private window, and join in the same way as `bo@example.com`, with the name `Bo`.
3. As Ann, press "New game". Choose Bo as the rival and "Across: go first" as your side, and press "Send the challenge".
4. As Bo, press "Accept".
5. As Ann, type `SHEEP` for row 1, and press "Weave".
6. As Bo, type `DARNS` for column 1, and press "Weave". The square where they cross shows the S of SHEEP, which covers the D.
7. As Ann, pick the first of "Bo's words", type `DARNS`, and press "Guess". The screen says "You guessed DARNS in column 1, for 5 points!", since all five of its letters were hidden.

The admin is also a host, and can sign in with the address and password above to rule on words. On the People screen they can make others hosts, which their own games need. Without those two settings, the server starts with no host.

## What's proved
`stet prove` proves these of what the server saves and sends. The first three groups also hold for any route that's added later.

**Scoring.** A guess that's accepted scores if it's the word, and not otherwise. Its guesser alone scores, a point for each letter that was hidden just before, and each word pays once. In a game with clues, each miss is saved with a true clue, which never changes.

**Fair play.** A game is between two people who agreed to it, on the terms that were offered. Each makes one move at a time, in their own turn and within their guesses, and the history records it truly. In a game with clues, nobody guesses while they've woven fewer words than their rival, and a miss has to be a listed word unless it's aimed at a marked one. A woven word and a finished game never change. A game ends only when neither player has a move, when one gives up, or when the one who is waiting claims it after seven days.

**Hosts.** Only a word's weaver asks about it or takes it back. Only the host who was asked rules on it, from outside the game and within 72 hours. No other way gets an unlisted word woven, or a word marked. The game can't be claimed in that turn until 96 hours after the question, and only a turn's first question restarts its seven days. A word that has joined the list never leaves it.

**Secrets.** Your rival's secrets are the hidden letters of their unguessed words, any word that they've asked about and not woven, whom they asked, and why it was refused.
- Until a game is over, neither the game as you're sent it nor its card on your first screen depends on those secrets. You're sent every other woven letter, the scores, the moves and the true deadline. Only its two players can open a game.
- If something that you try in your own game is refused, the refusal doesn't depend on those secrets either.
- A miss tells you only that it's wrong and, with clues, its count. A right guess uncovers no other word.
- Your rival's weave tells you only its lane, the letters that it puts on show, and whether it's marked. Their question tells you only that the word wasn't listed, how long it's with a host, and the new deadline.
- The server counts a word as having joined the list just when it's marked and uncovered in some game. So no secret decides that. A game's rules go on accepting any weave or guess that they did before the word joined.

**Today's routes.** A game is of the kind that was named in accepting it, and a question is saved as it was sent. A host's queue has only words that were put to them in the last 72 hours, and "Allow" succeeds only for the word and any time that it names. Nobody disables a person whom they're playing.

**The page.** Two things are proved of the page. It allows a word only after a yes in a dialog. A change in the hosts on offer never gives a form a new host to send to, unless it had offered none and now offers just one.

The proofs take Stet's store and sign-in on trust. They don't cover timing, a call that panics, or what an older release saved, and they count a question from before weavers chose a host as put to every host. Each proof of secrecy is about one of today's routes and one game, and a reply may tell you whether the word that you typed has joined the list.

## What's only tested
`stet test` runs the tests, which need Node 22.15 or later and Chromium.

- The server checks some rules on every change, but they aren't proved. Only a host sets someone else's name, and nobody gets a name that's taken or that invisible characters could reorder. No game begins for someone who has 100 under way, and no challenge takes a game's address.
- The other replies are tested to give away no secret, by playing scenes twice with different secrets. They include the list of games as a whole, the words that have joined, the hosts on offer, and what another host is told.
- Tests show that fair moves and questions are accepted and saved as they were typed, that every game ends, and who wins. Games with clues and a turn's deadlines are compared with plain models.
- Looking up the common words is tested, and the proofs take its answer as right. So is sending the page the words that have joined.
- Tests cover which hosts may be asked, who may see or call off a challenge, the list of games, the standings, accounts, and which names look alike. Which characters are invisible comes from trying them in Chromium.
- Everything else that the page shows and does is tested, including which word its dialog names and which host its form sends to. So are races, late presses, lost replies, crashes, and the stores from three older releases in test/.

## Limits
- A host is trusted to keep a word to themselves, and not to plant one in the list by allowing it in a game of their own making.
- An admin is trusted not to demote their rival's host, and not to use a second account to pose as a host or to disable a rival.
- A word that's hidden by rulings in two games joins the list when either reveals it.
- A challenge never lapses, and nobody is mailed when it's accepted.
- The admin's address, ADMIN_EMAIL, has to be one that hasn't joined.
- A name can still resemble another by characters that show, as with a Cyrillic о in place of an o, and "IŞIK" is accepted beside "Işık".
- A member may be called "You", so whoever loses to them reads "You won".
- When a host refuses a word, its lane isn't always picked again, as when its weaver has studied one of their rival's words meanwhile.
- The server accepts "Allow" from a page that was opened before "Allow" asked first. Such a page allows a word at one press until it's reloaded.

## Putting it online
The app is for friends. Anyone can join, with a code that's mailed to them, calls have no rate limit, and finished games are kept. So a public site needs joining by invitation, which you set in share/joining.stet.

Hosts can invite and disable members. Admins give roles, and can demote or disable each other.

For a hosting service, run `stet release --verify --target x86_64-linux-gnu` and then `stet deploy docker`, which adds a Dockerfile and out/backup. Ship everything in out/, and give it these settings. `stet doc DEPLOY BACKUPS` has the rest.
- HOST=0.0.0.0 serves other machines, and PORT is 8080 by default. HOSTS lists the names that people call it by, separated by commas, such as darning.example.com or a router's nas.lan or nas.fritz.box. The server refuses any other, apart from an address or a local name such as localhost.
- STET_BEHIND_PROXY=https says that a proxy in front of it handles TLS. With no proxy, as on a local network, set it to `none`. Passwords and cookies then travel unencrypted.
- DATA is the folder that it saves in, which has to be on a disk that lasts. After the first start, set DATA_THERE=1, so that it won't start empty if that disk is missing. Back it up with `out/backup --from FOLDER --to NEW_FOLDER`, and never with cp.
- ADMIN_EMAIL and ADMIN_PASSWORD add an admin. Use an address that hasn't joined, and that's yours, since its mail can reset the password. If no admin can sign in, a new address adds another.
- SMTP is the mail relay's HOST:PORT, and SMTP_LOGIN is user:password@HOST if it needs a login. MAIL_FROM is the sender's address, and SITE_URL is where a mail's links lead.

## Where things are
The server is in src/, the page is in site/src/, and share/ has what both use. [AGENTS.md](AGENTS.md) shows a programmer around them.

share/word_list.txt has about 3,200 common words, written out for this app. The words that hosts allow aren't written there, but are found in the saved games. You can add a word to the file, but not while it's hidden in a game, since every player is sent the list. Don't take one out while it's hidden in a game with clues, or it couldn't be guessed.

The page uses Stet's look, dialogs, toasts, combobox, avatars, icons and data table. Games, challenges, rulings and people are cards or plain lists and not data tables, since each is a thing to act on, with no columns to compare. A word's clues are a list too, since their letters have to line up with the field even on a phone, where a data table turns into cards. A host is picked from a plain select and not the combobox, since there are only a few.
