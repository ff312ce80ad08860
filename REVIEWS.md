# Reviews

## 2027-01-08, of commit 3eefb84
I found two small bugs. I found no way to be sent a covered letter, score wrongly, move for someone else or lose a saved move.

### What I tried
- 150 random games of both kinds on the built server, five at a time, with rulings and with kills and restarts. After each of about 21,000 tries at a move, both players' letters, scores and clues, and the word list, matched a model written from the rules. So did the standings at the end.
- Strangers and hosts in other people's games, odd words, lanes and ids, a move repeated across a restart, eight right guesses at once, and accepting a challenge while being disabled.
- Five seconds on each side of the 72-hour, 96-hour and seven-day limits, in scenes.
- Invitations, a changed ADMIN_EMAIL, both old stores, and a log that's cut short, which the server refuses to open.
- In Chromium, wide and as a phone: double clicks and taps, a host's queue that changes under a finger, Back after signing out, and about 13,000 characters on the end of a name.

### Bugs
**1. A member can take another's name by adding an invisible character.**
- Input: Bo is a member. Someone joins as "Bo" followed by U+FFFC, or changes their name to that. Each of them challenges Ann.
- Right answer: "Someone already has that name." NOTES.md says that invisible characters don't make a name different, so that a challenge goes to the right person.
- What happened: the name is accepted, and Chromium draws nothing for that character. Ann's first screen says "Bo has challenged you" twice, and her Rival list offers "Bo" and "Bo". A name of U+FFFC alone is accepted too, though a name has to show something.

**2. While a game is under way, its players mostly can't see that a host allowed a word.**
- Input: in a game with clues, Ann asks Hal about CAULK for row 1, and he allows it. Both players open the game, and Bo picks row 1 to study it.
- Right answer: both screens show that a host allowed it. NOTES.md says that both players "see that a word is with the host or was allowed by one". Bo needs that to reason from his clues, since any other word is sure to be in the list.
- What happened: neither screen says so anywhere. Ann reads only "You wove row 1.", and Bo "Ann wove row 1." and "You have no clues for this word." Bo is told only in the form for guessing that word, so not while he waits or has to catch up. Ann isn't told until the game is over, in a plain game too.

### For the owner to decide
I saw each of these happen. Each may be as you want it, but could hurt a player.
- **Should "Allow" ask first?** With CAULK and QZXJK in the queue, a host who taps CAULK's "Allow" again after 0.7 seconds allows QZXJK, which has moved into its place. That's woven, and later joins the list for good. A quick double tap is safe.
- **Is a host trusted not to plant a word?** Hal allows QZXJK in a game between two other accounts, which could be his own, and it ends. He then weaves QZXJK against Ann, with no ruling and no mark, and no screen lists the words that have joined. README.md trusts a host only to keep a word to themselves.
- **May an admin take away their rival's host?** Bo, playing the admin, asks Hal about EMOJI. The admin sees that a word is with a host, and demotes Hal. Nobody can then allow it, and Bo has no host to ask.
- **Should a player be warned about using one allowed word in two games?** Bo has ADIEU hidden by a ruling against both Ann and Cy. Cy gives up, and Ann's page is then sent ADIEU as a new word in the list, while it's still hidden in her game.
- **Is the wait before a word joins all right?** This is NOTES.md's open question. A word that was allowed in a game that both players then left still hadn't joined after 20 days. Unless one of them comes back, it needs another ruling.
- **Should more names be refused?** "Bо" with a Cyrillic о is accepted beside "Bo", as README.md warns, and "IŞIK" beside "Işık". So is "You", and whoever loses to that member reads "You won" at the top of the game.
- **Should a refused word's lane stay picked?** Bo asks about a word for column 4, and studies one of Ann's words while he waits. After the refusal his form is for column 1, so a word that he types without looking goes there.

## 2027-01-08, a second review, of commit a4897bb
I found one small bug, and no leaked letter, wrong score or lost move. The code hasn't changed since the review above, so its two bugs and its questions still stand.

### What I tried
- Accounts: joining from a challenge's link, joining at an invited or a member's address, odd addresses, links after a disabling or a new password, two admins demoting each other at once, and a call from another site.
- Upgrading from three older builds, with pages left open and with waiting, refused and allowed words, and then going back to each. Two of them refuse to start, since they'd lose data.
- 6,000 games, 5,010 joined words and a host's queue of 990. Queries took about 10 ms, and a restart after a kill 0.2 s. Also two acceptances at once for a member's 100th game, a second server on the same folder, and that folder through a link.
- In Chromium: 18 odd names in the Rival list, and a host renamed or demoted under an open form. Also "Give up" left open across Back, the game's end and another member's sign-in, two rematches at once, an offline move overtaken by another device, nine tabs, another time zone, and a 320-pixel phone in dark mode.
- Screens left open as the 72 hours and the seven days run out, in scenes.

I couldn't try README.md's `stet deploy docker` and out/backup, or the verifying in `stet release --verify`, since this copy of Stet lacks those tools.

### Bugs
**1. Invisible direction marks can reorder a name, so that it's drawn as someone else's.**
- Input: Sam12 is a member. Someone changes their name to "Sam", U+200F, "2", U+200F, "1". Each of them challenges Ann. Likewise, beside a member שרה, someone takes those three letters in reverse order, with U+200E between them.
- Right answer: both names are refused. NOTES.md says that a name "can't have controls that reverse text", and that nobody can take someone else's name, so that a challenge goes to the right person.
- What happened: both are accepted. Ann's first screen says "Sam12 has challenged you" twice, with the same avatar, and her Rival list offers "Sam12" and "Sam12". The two Hebrew names are drawn alike too, though their avatars differ. Refusing U+FFFC, from the review above, wouldn't stop this.

### For the owner to decide
I saw each of these happen.
- **Should a click on the lane that's already picked change the move?** Ann's game opens on "Guess column 1". She clicks that column on the sock, where it crosses her empty row 3, and the form becomes "Weave a word into row 3". She types her guess, DARNS, and presses Enter. It's woven for good, where it would have scored 5. The heading and the button do change, but on a phone they're below the screen when she taps.
- **Should a word go to a host whom its weaver passed over?** Ann types CAULK, and chooses Hal over Admin. Hal is demoted before she presses "Ask the host". Her choice is replaced by the hint "It will go to Admin", and the same press sends Admin the word. With two hosts left, her choice is cleared instead.
- **Should a challenge lapse, or its sender be told when it's accepted?** Ann offers to weave across against anyone. Bo accepts 90 days later, and claims the game a week after that. Ann is sent no mail, and the standings give her a loss in a game that she never saw.
- **Should the owner's own account be able to become the admin?** Olga starts the app with no settings and joins. She then sets ADMIN_EMAIL to her address, as README.md advises. She stays a plain member, and the site has no host. Only the server's log says that it needs another address.
