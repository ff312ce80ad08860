# Darning with Words

A word duel for two friends and one worn-out sock. One weaves five-letter words across its hole, and the other weaves them down. Each crossing shows one letter and covers the other. On your turn you weave a word or guess one of your rival's, for a point per hidden letter. In a game with clues, a miss says how many of those it had in the right place. A host of your choice rules on a word that isn't in the list, and one that they allow joins it for good, once it's been guessed or its game is over. [NOTES.md](NOTES.md) has all the rules.

    stet run --watch    # serves it at http://127.0.0.1:8081, and prints the mail with your code to join
    stet test           # needs Node 22.15 or later, and Chromium
    stet prove

It starts with no settings. To have a host, set ADMIN_EMAIL, to an address that hasn't joined, and ADMIN_PASSWORD. That admin can make others hosts on the People screen, which is needed for the admin's own games.

## What's proved
The proofs are about what the server saves and sends. What the page does with it is only tested, apart from the two rules under "The page". A *marked* word is one that was woven by a host's ruling.

### Rules that every change keeps
These also hold for any mutation that's added later (src/rules/ and src/sock.stet).

Scoring and clues
- A guess that's accepted scores if it's the word, and not otherwise. The guesser alone scores, a point for each of its letters that was hidden just before. That payout never changes.
- In a game with clues, each miss is saved with a true clue: how many of the letters that were then hidden it has in the right place. It costs one guess, uncovers nothing, and never changes. No other move has a clue.

Playing
- A game is between the member who sent its challenge and the one who accepted it, and replaces that challenge. It has the sides, the length and the kind that were offered, and they never change.
- A player weaves and guesses only for themselves, in their own turn, and within the agreed number of guesses. The turn then goes to their rival, unless the rival has no move.
- Moves are made one at a time, and the history says truly what each was.
- In a game with clues, nobody guesses while they've woven fewer words than their rival. A miss has to be in the word list, unless it's aimed at a marked word.
- A woven word is never changed, and no word or game is removed. A finished game's words, scores and result never change.
- A game ends only when neither player has a move, when a player gives up for themselves, or when the one who is waiting claims it after the turn's seven days. Only a move or a turn's first question to a host restarts those days, and nothing backdates them.

Asking a host
- Only a word's weaver asks about it or takes it back, and they have to name someone to rule on it.
- Only that person can allow or refuse it, and only if they're a host from outside the game, within 72 hours of the question.
- The game can't be claimed in that turn until 96 hours after the question.
- A word that isn't in the list is woven only by such a ruling, and is the word that was asked about.
- Every word that's woven by a ruling is marked, and no other is. That never changes.

### The word list
These proofs are in src/secrecy/word_list.stet, and the last is in `State.rules`.
- The server counts a word as having joined the list when it's marked in some game, and has been guessed there or that game is over. No other word counts.
- So whether it counts doesn't depend on a hidden letter, or on a question that's with a host.
- A weave or a guess that a game's rules accept before its word has joined is accepted afterward too, with the same result.
- A word that has joined never leaves.

### Secrets
Your rival's secrets are the hidden letters of their unguessed words. So is a word that they've asked about and not woven, with which host they asked and that host's reason. These proofs are in src/secrecy.stet and its parts.
- Until a game is over, the game as you're sent it doesn't depend on those secrets. Nor does its card on your first screen.
- You're sent every woven letter that isn't secret, and all of them once the game is over. You're also sent each side's score, the game's kind, and every move with its clue. Only its two players can open a game.
- A miss tells you only that it's wrong and, in a game with clues, its count. A right guess uncovers no other word.
- Whether your guess is refused, and why, doesn't depend on those secrets. Nor does the reply when you weave, ask, take back, give up, claim or try to rule in your own game.
- Your rival's weave tells you only its row or column, the letters that it puts on show, and whether it's marked.
- Your rival's question tells you only that their word wasn't in the list, how long it's with a host, and the new deadline. You're sent the same whether it was taken back, refused or left unruled.

### Other things that today's routes do
- A game is of the kind that was named in accepting it.
- A question is saved with the word, the row or column, and the host that were sent.
- A host's "Allow" succeeds only if the word that it names is the one that's waiting in that game, and was asked about at the time that it names, if it names one.
- A host's queue has only words that were put to them in the last 72 hours, and none from their own games.
- Both players are sent the true deadline: a claim by the one who is waiting succeeds from then on, and never before.
- Nobody disables a person with whom they have a game under way. The compiler checks that no other code disables anyone.

### The page
- No screen allows a word unless the host has just said yes in a dialog (site/src/app.stet). That the dialog names that word, and that the page sends its question's time, is only tested.
- A change in the hosts on offer never gives a form a new host to send its word to, unless it had offered none and now offers just one (site/src/host_choice.stet). That the form keeps this choice and sends by it is only tested.

### Where the proofs stop
- A game's screen is also sent the words that have joined, and the hosts that you can ask. That these give away no secret is only tested, and so is putting the first screen's cards together into a list.
- Looking up the common words is only tested. The proofs take its answer as right.
- Each proof of a route's secrecy is about one of today's routes and one game. A reply may tell you whether the word that you typed has joined the list. No proof covers timing, or a route that's added later.
- The rules judge what's saved, so they don't say that a fair move is accepted, or that it's the one that the player chose. They don't cover what an older release saved.
- A question that was saved before weavers chose a host counts as put to every host outside its game.
- The proofs take Stet's store and sign-in on trust, and say nothing of a call that panics.

The compiler also checks that no change skips the rules' proofs, and that only the rules, the games' indexes and two functions in src/access.stet can open a saved game or a doubtful word. Those two functions give both sides' words to any route that calls them, so a new route needs its own proof of secrecy.

## What's checked at run time
These are checked on every change, and aren't proved. The proved rules are checked then too.
- Only a host can set someone else's name, and nobody gets a name that's taken, or that has invisible characters that could reorder it.
- No game begins for someone who has 100 under way.
- No challenge takes a game's address, where it would hide the game.

## What's only tested
- That no other route gives away a secret, and nor does the list of games as a whole. src/secrecy.tests and src/access.tests play scenes with two different secrets, for each side, and compare the replies.
- That fair moves are accepted and saved as they were typed, that every game ends, and who wins. src/duel.tests compares games with clues against a plain model.
- That a challenge and a rematch have the kind that was chosen, that the page accepts the kind that it showed, and that a plain game takes any guess that it used to.
- That a store from before there were clues opens, with plain games and challenges. test/before_clues has one.
- That the page is sent just the words that have joined, that the routes then accept them as moves and refuse them as questions, and that rulings from an older release count. test/before_joining has such a store.
- Which hosts a player is offered and may ask, and that another host's try at a ruling tells them nothing.
- That a word reaches its host's queue, that a later question is accepted while 96 hours are left, and that anyone but a rival can still be disabled.
- Who may see or call off a challenge, which games the list has, the standings, which names look alike, and accounts.
- Which characters are invisible, and which of those can reorder a name. src/account.tests has those that Chromium was seen to reorder by. That people who already have such names can carry on is tested on the store in test/before_strict_names.
- What a click on the sock picks, and that a host's mark is shown and read out.
- Races, late presses, lost replies, crashes, and everything that the page shows.

## Limits
- A host is trusted to keep a word to themselves, and not to plant one in the list by allowing it in a game of their own making.
- An admin is trusted not to demote their rival's host, and not to use a second account to pose as a host or to disable a rival.
- A word that's hidden by rulings in two games joins the list when either reveals it.
- A challenge never lapses, and nobody is mailed when it's accepted.
- The admin's address, ADMIN_EMAIL, has to be one that hasn't joined.
- A name can still resemble another by characters that show, as with a Cyrillic о in place of an o, and "IŞIK" is accepted beside "Işık".
- A member may be called "You", so whoever loses to them reads "You won".
- When a host refuses a word, its lane isn't always picked again, as when its weaver has studied another word meanwhile. So look at the form's heading before you type.
- The server accepts "Allow" from a page that was opened before "Allow" asked first. Such a page allows a word at one press until it's reloaded.

## Where things are
- src/sock.stet and src/duel.stet are the game, and src/board.stet is what a player may see of it. src/state.stet has the saved data, and src/access.stet says who may do what. Run `stet accept` after changing a saved type.
- site/src/ is the page. It uses Stet's look, dialogs, toasts, combobox, avatars, icons and data table. Games, challenges, rulings and people are cards or plain lists and not data tables, since each is a thing to act on, with no columns to compare. A word's clues are a list too, since their order is fixed, and their letters have to line up with the field even on a phone, where a data table turns into cards. A host is picked from a plain select and not the combobox, since there are only a few.
- share/word_list.txt has about 3,200 common words, written out for this app. The words that hosts allow aren't written there, but are found by an index of the saved games, and src/word_list.stet sends them to the page. You can add to the file, but not while that word is hidden in a game, since every player is sent the list. Don't take one out while it's hidden in a game with clues, or it couldn't be guessed.

## Putting it online
The app is for friends. Anyone can join, with a code that's mailed to them, calls have no rate limit, and finished games are kept. So a public site needs joining by invitation, which you set in share/joining.stet.

Hosts can invite and disable members. Admins give roles, and can demote or disable each other.

For a hosting service, run `stet release --verify --target x86_64-linux-gnu` and then `stet deploy docker`, which adds a Dockerfile and out/backup. Ship everything in out/, and give it these settings. `stet doc DEPLOY BACKUPS` has the rest.
- HOST=0.0.0.0 serves other machines, and PORT is 8080 by default. HOSTS lists the names that people call it by, separated by commas, such as notes.example.com or a router's nas.lan or nas.fritz.box. The server refuses any other, apart from an address or a local name such as localhost.
- STET_BEHIND_PROXY=https says that a proxy in front of it handles TLS. With no proxy, as on a local network, set it to `none`. Passwords and cookies then travel unencrypted.
- DATA is the folder that it saves in, which has to be on a disk that lasts. After the first start, set DATA_THERE=1, so that it won't start empty if that disk is missing. Back it up with `out/backup --from FOLDER --to NEW_FOLDER`, and never with cp.
- ADMIN_EMAIL and ADMIN_PASSWORD add an admin. Use an address that hasn't joined, and that's yours, since its mail can reset the password. If no admin can sign in, a new address adds another.
- SMTP is the mail relay's HOST:PORT, and SMTP_LOGIN is user:password@HOST if it needs a login. MAIL_FROM is the sender's address, and SITE_URL is where a mail's links lead.
