# Notes

## Open questions
- Should the server refuse "Allow" from a page that has been open since before it asked first? Today it accepts it, as it always has, so a host has to reload once to be asked.

## Rules that must always hold
Secrets
- My rival is never sent a letter of mine that doesn't show on the sock, until they guess its word or the game ends. That's so even if they're a host or an admin.
- A square shows a letter only when both of its threads are there, and then only the top one.
- A miss tells me nothing of the hidden letters but that it's wrong and, in a game with clues, its one count. A refusal tells me nothing of them.
- Until it's woven, a word that I ask about is sent to nobody but me and the host I chose, unless it was saved before weavers chose (see below). My rival is never sent the host's reason either, though they may learn that the word isn't in the list.
- A word that I ask about goes only to the host whom I chose, or to the only one I was offered.
- The word list tells nobody anything of a word that's still hidden.
- Only its two players can open a game.

Scoring
- A correct guess scores exactly the number of that word's letters that were hidden at that moment.
- Each word pays once, and nothing else scores.
- Every clue was true when it was given, cost one guess, and never changes.

The word list
- A host allows only a word that they were shown and confirmed.
- A word joins the list only because a host allowed it, and never leaves it.
- Any word that I could weave or guess before the list grew, I still can.

Play
- Nobody moves out of turn, or for someone else. A turn is one move, and nobody gets more guesses than were agreed.
- A game is always of the kind that both players agreed to.
- In a game with clues, nobody guesses while they've woven fewer words than their rival.
- A word that has been woven is never changed or taken out.
- A word that isn't in the list is woven only when the host who was asked allows it, and they aren't in that game.
- A game ends only when neither player has a move, when a player gives up for themselves, or when the one who is waiting claims it after seven days.
- I can't lose to a claim while my word is with a host, or within a day of its coming back. Asking puts off my deadline at most once in a turn.
- A finished game never changes.
- Nobody is put in a game that they didn't offer or accept, and nobody plays themselves.
- Nobody disables a person whom they're playing, not even an admin.

Names
- No invisible character lets someone take a name that looks like mine.

## Who may see and do what
The app is for friends, so anyone can join, and calls have no rate limit.
- **A visitor** can read how to play, join and sign in.
- **A member** sees everyone's name, the standings, open challenges, and their own challenges and games. They can challenge someone, answer a challenge, play, and change their own name and password.
- **A host** is a member who also sees the doubtful words that are put to them, with who asked, and allows or refuses each. They see nothing else of those games. They also see email addresses, and can invite and disable members.
- **An admin** is a host who also gives out roles, which is how anyone else becomes a host.

## Other rules that a player would notice
- A word is five letters from A to Z, in either case.
- A doubtful spelling is a word to weave that isn't in the word list, which starts as the app's common words.
- A word that a host has allowed joins the list as soon as it's guessed or its game is over, however long that takes, and even if the ruling was made under an older release. Until then it still needs a host in other games. After that it's like any other listed word, for every member and in every game, and the forms follow without a reload, unless the page has been open since before the list could grow. It stays whatever becomes of its host. A word that was refused, taken back or left unruled doesn't join.
- If a word joins the list while a question about it is with a host, the question stays there. Allowing it weaves it with a host's mark, and refusing it leaves it in the list.
- A word that was woven by a ruling keeps its mark in that game, and a finished game names those words. One that's woven from the list has no mark.
- The mark is a gavel beside the word, in both players' lists, and names no host. Whoever guesses or studies a marked word that's still hidden is told that it may not be in the list.
- Ruling on a word means reading it, so the weaver chooses whom to ask, by name, from the hosts outside that game who can sign in. If there are several, none is chosen for them. If there's none, they have to keep to the word list.
- If the host who was chosen, or whom the form named, is no longer offered, the form says so and keeps the word. It sends nothing until its weaver chooses again, even if one host is left or that host is restored. Once a form has offered more than one host, it always needs a choice. A form starts afresh with each turn, after a reload, and when a word comes back.
- If a word's host is demoted or disabled, it passes to nobody, and its weaver's screen still names them. If they're restored while it waits, it's in their queue again.
- "Allow" asks first, and a yes is for that question alone. If the word has been taken back meanwhile, nothing is woven, even if it's been asked about again.
- A question that was saved before weavers chose a host counts as its turn's first. Any host outside its game can see it and rule on it, within its 72 hours.
- Across lies on top in 13 of the 25 squares: the corners, the center, and alternately from there. Across also goes first. The challenger picks a side, and a rematch swaps them.
- For scoring, a letter is hidden if it doesn't show on the sock: it lies underneath, or its square has only one thread so far. So a word is worth from 2 to 5 points.
- A player may fill their lanes in any order, but can't weave the same word twice in a game.
- The challenger chooses 10, 15 or 25 guesses each. A guess uses one up, right or wrong.
- The challenger chooses a game with clues or a plain one, and the form starts on clues. A rematch keeps the kind, and the standings count both alike.
- A game or a challenge from before there were clues is plain, and so is a challenge that doesn't say. A page that has been open since then can't show the kind, so it has to be reloaded to accept a challenge with clues.
- In a game with clues, a miss is told how many of the word's hidden letters it has in the right place, out of how many are hidden, as in "2 of 3". Hidden means what it does for scoring. A clue uncovers nothing, and the app never marks a hidden letter as right or wrong, or fills one in.
- Both players see each clue with its guess among the moves, during the game and after it. Whenever a player is offered no guess, they can still pick any of their rival's words to study its clues.
- A click or tap on the lane that's already picked on the sock changes nothing. Where two other lanes cross, it picks the rival's word.
- A game with clues opens on the word that the player last missed, if they can still guess it or study it.
- A guess that contradicts a letter on the sock, or was already tried on that word, is refused and costs nothing.
- In a game with clues, so is a guess that isn't in the word list, unless the word that it's aimed at has a host's mark. In a plain game, a guess needn't be in the list.
- In a game with clues, a player who has woven fewer words than their rival is offered no guess, and one that they send is refused and costs nothing. They can still weave, ask a host or give up, under the usual deadlines. A doubtful word counts only once it's woven.
- Both players see every guess, and see that a word is with the host or was allowed by one.
- Guessing a word doesn't uncover the letters that lie under it.
- A player with nothing to weave and nothing that they can guess is skipped.
- The higher score wins, and equal scores are a draw. Whoever gives up, or leaves a game until it's claimed, loses whatever the score. The top of a finished game's screen says who won, or that it's a draw.
- While a word is with the host, its weaver can only wait, take it back or give up. If it's refused or taken back, it's still their turn.
- A word that has waited 72 hours comes back unruled, and can no longer be allowed or refused. It's still its weaver's turn, and they're told why. Their rival learns no more than if it had been taken back.
- A turn's first question restarts its seven days, even if they had run out unclaimed. A later one doesn't, whatever became of the first, and is refused if less than 96 hours are left. Both players are shown the deadline.
- Asking isn't a move, so it doesn't change a game's place or its time in the first screen's list.
- A move from a screen that has missed a turn is refused.
- Two people can have only one challenge waiting between them, and each person only one that's open to anyone.
- A member can have 100 games under way. A challenge can't be accepted while either of its players has that many.
- Nobody can take a name that someone else has, so that a challenge goes to the right person. Case, spacing, invisible characters and a letter's form, such as bold or full-width, don't make a name different. A name has to show something.
- A name can't have an invisible character that steers the direction of text. Direction marks and controls are always refused. A name with right-to-left writing can't have other blanks either, such as U+FFFC or a hair space, but plain spaces and joiners are fine. Whoever already has such a name keeps it until they change it.
- An admin who is added by ADMIN_EMAIL is called Admin, or if that's taken, Admin 2 and so on.
- Finished games are kept. The first screen lists a member's last 30, and an older one still opens by its link.
- To have a rival disabled, a host has to finish or give up every game with them, or ask another host. They can enable a rival at any time.
- Someone who has been disabled can't be challenged, and their challenges are removed. Their games stay, and can be claimed as usual.
