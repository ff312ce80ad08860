# Reviews

## 2027-01-08, of commit 3eefb84
I found two small bugs. I found no way to be sent a covered letter, score wrongly, move for someone else or lose a saved move.

### What I tried
- 150 random games of both kinds on the built server, five at a time, with rulings and with kills and restarts. After each of about 21,000 tries at a move, both players' letters, scores and clues, and the word list, matched a model written from the rules. So did the standings at the end.
- Strangers and hosts in other people's games, odd words, lanes and ids, a move repeated across a restart, eight right guesses at once, and accepting a challenge while being disabled.
- Five seconds on each side of the 72-hour, 96-hour and seven-day limits, in scenes.
- Invitations, a changed ADMIN_EMAIL, both old stores, and a log that's cut short, which the server refuses to open.
- In Chromium, wide and as a phone: double clicks and taps, a host's queue that changes under a finger, Back after signing out, and about 13,000 characters on the end of a name.

### Bugs
**1. A member can take another's name by adding an invisible character.**
- Input: Bo is a member. Someone joins as "Bo" followed by U+FFFC, or changes their name to that. Each of them challenges Ann.
- Right answer: "Someone already has that name." NOTES.md says that invisible characters don't make a name different, so that a challenge goes to the right person.
- What happened: the name is accepted, and Chromium draws nothing for that character. Ann's first screen says "Bo has challenged you" twice, and her Rival list offers "Bo" and "Bo". A name of U+FFFC alone is accepted too, though a name has to show something.

**2. While a game is under way, its players mostly can't see that a host allowed a word.**
- Input: in a game with clues, Ann asks Hal about CAULK for row 1, and he allows it. Both players open the game, and Bo picks row 1 to study it.
- Right answer: both screens show that a host allowed it. NOTES.md says that both players "see that a word is with the host or was allowed by one". Bo needs that to reason from his clues, since any other word is sure to be in the list.
- What happened: neither screen says so anywhere. Ann reads only "You wove row 1.", and Bo "Ann wove row 1." and "You have no clues for this word." Bo is told only in the form for guessing that word, so not while he waits or has to catch up. Ann isn't told until the game is over, in a plain game too.

### For the owner to decide
I saw each of these happen. Each may be as you want it, but could hurt a player.
- **Should "Allow" ask first?** With CAULK and QZXJK in the queue, a host who taps CAULK's "Allow" again after 0.7 seconds allows QZXJK, which has moved into its place. That's woven, and later joins the list for good. A quick double tap is safe.
- **Is a host trusted not to plant a word?** Hal allows QZXJK in a game between two other accounts, which could be his own, and it ends. He then weaves QZXJK against Ann, with no ruling and no mark, and no screen lists the words that have joined. README.md trusts a host only to keep a word to themselves.
- **May an admin take away their rival's host?** Bo, playing the admin, asks Hal about EMOJI. The admin sees that a word is with a host, and demotes Hal. Nobody can then allow it, and Bo has no host to ask.
- **Should a player be warned about using one allowed word in two games?** Bo has ADIEU hidden by a ruling against both Ann and Cy. Cy gives up, and Ann's page is then sent ADIEU as a new word in the list, while it's still hidden in her game.
- **Is the wait before a word joins all right?** This is NOTES.md's open question. A word that was allowed in a game that both players then left still hadn't joined after 20 days. Unless one of them comes back, it needs another ruling.
- **Should more names be refused?** "Bо" with a Cyrillic о is accepted beside "Bo", as README.md warns, and "IŞIK" beside "Işık". So is "You", and whoever loses to that member reads "You won" at the top of the game.
- **Should a refused word's lane stay picked?** Bo asks about a word for column 4, and studies one of Ann's words while he waits. After the refusal his form is for column 1, so a word that he types without looking goes there.
