# Notes

## Rules that must always hold
Secrets
- My rival is never sent a letter of mine that doesn't show on the sock, until they guess its word or the game ends. That's so even if they're a host or an admin.
- A square shows a letter only when both of its threads are there, and then only the top one.
- A miss tells me nothing of the hidden letters but that it's wrong and, in a game with clues, its one count. A refusal tells me nothing of them.
- Until it's woven, a word that I ask about is sent only to me and to the host whom I chose, or the only one I was offered. The exception is a question from before weavers chose (see "Older data and pages"). My rival may learn that the word isn't in the list, but is never sent the host's reason.
- The word list tells nobody anything of a word that's still hidden.
- Only its two players can open a game.

Scoring
- A correct guess scores exactly the number of that word's letters that were hidden at that moment.
- Each word pays once, and nothing else scores.
- Every clue was true when it was given, cost one guess, and never changes.

Hosts and the word list
- A word that isn't in the list is woven only when the host who was asked allows it, and they aren't in that game.
- A host allows only a word that they were shown and confirmed. README.md's limits have the one exception.
- A word joins the list only because a host allowed it, and never leaves it.
- Any word that I could weave or guess before the list grew, I still can.
- I can't lose to a claim while my word is with a host, or within a day of its coming back. Asking puts off my deadline at most once in a turn.

Play
- Nobody is put in a game that they didn't offer or accept, and nobody plays themselves. A game is always of the kind that both agreed to.
- Nobody moves out of turn, or for someone else. A turn is one move, and nobody gets more guesses than were agreed.
- In a game with clues, nobody guesses while they've woven fewer words than their rival.
- A word that has been woven is never changed or taken out, and a finished game never changes.
- A game ends only when neither player has a move, when a player gives up for themselves, or when the one who is waiting claims it after seven days.

People
- Nobody disables a person whom they're playing, not even an admin.
- No invisible character lets someone take a name that looks like mine.

## Other rules that a user would notice
Who may see and do what
- A visitor can read how to play, join and sign in.
- A member sees everyone's name, the standings, open challenges, and their own challenges and games. They can challenge someone, answer a challenge, play, and change their own name and password.
- A host is a member who also sees the words that are put to them, with who asked, and nothing else of those games. They see email addresses, and can invite, disable and enable members.
- An admin is a host who also gives out roles.
- Someone who has been disabled can't be challenged, and their challenges are removed. Their games stay, and can be claimed.

Names
- A name has to show something, and can't be one that someone else has. Case, spacing, invisible characters and a letter's form, such as bold or full-width, don't make a name different.
- A name can't have direction marks or controls. One with right-to-left writing can't have other blanks either, such as U+FFFC or a hair space, but plain spaces and joiners are fine.
- An admin who is added by ADMIN_EMAIL is called Admin, or if that's taken, Admin 2 and so on.

Challenges
- The challenger picks a side, 10, 15 or 25 guesses each, and a game with clues or a plain one. The form starts on clues. A rematch swaps the sides and keeps the rest.
- Two people can have only one challenge waiting between them, and each person only one that's open to anyone.
- A challenge can't be accepted while either of its players has 100 games under way.

Weaving and guessing
- A word is five letters from A to Z, in either case.
- Across goes first, and lies on top in 13 of the 25 squares: the corners, the center, and alternately from there.
- A player may fill their lanes in any order, but can't weave the same word twice in a game.
- A letter is hidden if it lies underneath, or its square has only one thread so far. So a word is worth from 2 to 5 points. Guessing a word doesn't uncover the letters that lie under it.
- Right or wrong, a guess uses one up, and both players see it.
- A guess is refused, and costs nothing, if it contradicts a letter on the sock or was already tried on that word. In a game with clues, so is one that isn't in the word list, unless it's aimed at a marked word.
- A move from a screen that has missed a turn is refused.
- A player with nothing to weave and nothing that they can guess is skipped.

Clues
- A clue says how many of the word's hidden letters a miss has in the right place, out of how many are hidden, as in "2 of 3". The app never marks a hidden letter as right or wrong, or fills one in. Both players see each clue among the moves, during the game and after it.
- A player who has woven fewer words than their rival is offered no guess, and one that they send costs nothing. A word that's with a host counts only once it's woven.

Picking a lane
- In a game with clues, a player who is offered no guess can pick any of their rival's words to study its clues. The game opens on the word that they last missed, if they can still guess it or study it.
- A click or tap on the lane that's already picked on the sock changes nothing. Where two other lanes cross, it picks the rival's word.

Asking a host
- The weaver chooses whom to ask, by name, from the hosts outside that game who can sign in. If there's none, they have to keep to the word list. The form picks for them only while it has never offered more than one. If the host whom it names is no longer offered, it says so, keeps the word, and sends nothing until they choose again, even if one host is left or that host is restored. It starts afresh with each turn, after a reload, and when a word comes back.
- While a word is with a host, its weaver can only wait, take it back or give up, and their rival sees that they've asked.
- A word comes back if it's refused, taken back or left unruled for 72 hours, and can then no longer be ruled on. It's still its weaver's turn. They're told why, and their rival can't tell which it was.
- If a word's host is demoted or disabled, it passes to nobody, and its weaver's screen still names them. If they're restored while it waits, it's in their queue again.
- "Allow" asks first, and a yes is for that question alone. If the word has been taken back meanwhile, nothing is woven, even if it's been asked about again.
- A turn's first question restarts its seven days, even if they had run out unclaimed. A later one doesn't, and is refused if less than 96 hours are left. Both players are shown the deadline.

Marks and the word list
- A word that's woven by a ruling keeps a mark in that game, and no other word has one. The mark is a gavel beside the word, in both players' lists, and names no host. Whoever guesses or studies a marked word that's still hidden is told that it may not be in the list, and a finished game names its marked words.
- A marked word joins the list as soon as it's guessed or its game is over, whatever has become of its host. Until then it needs a host in other games. After that it's like any other listed word, for everyone, and the forms follow without a reload.
- If a word joins the list while a question about it is with a host, the question stays there. Allowing it weaves it with a mark, and refusing it leaves it in the list.

Endings and the list of games
- The higher score wins, and equal scores are a draw. Whoever gives up, or leaves a game until it's claimed, loses whatever the score. The top of a finished game's screen gives the result, and the standings count both kinds of game alike.
- The first screen lists a member's games by when they last moved or ended, which asking a host doesn't change. It has the last 30 that finished, and an older one opens by its link.

Older data and pages
- A game or a challenge from before there were clues is plain, and so is a challenge that doesn't say. A page that has been open since then has to be reloaded to accept a challenge with clues.
- A word that was allowed before the list could grow joins it like any other. A page that has been open since then has to be reloaded to know of it.
- A question that was saved before weavers chose a host counts as its turn's first. Any host outside its game can see it and rule on it, within its 72 hours.
- Whoever already has a name that would now be refused keeps it until they change it.
