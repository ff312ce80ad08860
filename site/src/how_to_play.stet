// The rules, as a screen for members and as the welcome that a visitor gets.
import ../../share/grid { Side, lanes, lies_on_top }
import ../../src/board { Stitch }
import ../../src/sock { Clue }
import ./clue_sheet { ClueLines, Miss }
import ./layout { Shell }
import ./sign_in { SignInForm }
import ./sock_picture { Crossing, SockPicture }
import ./spots { Spot }

view HowToPlay() at "/how-to-play" in Shell {
  <title>"How to play"</title>
  <div class="hero">
    <SampleSock/>
    <div class="stack"><h1>"How to play"</h1><Steps/></div>
  </div>
  <AboutClues/>
}

pub view Welcome() {
  <hgroup class="masthead">
    <h1>"Darning with Words"</h1>
    <p>"A word duel for two friends and one worn-out sock."</p>
  </hgroup>
  <div class="hero"><SampleSock/><SignInForm/></div>
  <section><h2>"How to play"</h2><Steps/></section>
  <AboutClues/>
}

view Steps() {
  <dl class="steps">
    <Step title="Weave secret words">
      "One of you weaves five-letter words across the hole, and the other weaves them down. Crossing letters needn't match."
    </Step>
    <Step title="Over and under">
      "Threads take turns to lie on top, like a checkerboard. A square shows its top letter once both threads are there. In this sock, row 1 shows S, E and P in red. Could it be SHEEP?"
    </Step>
    <Step title="Weave or guess">
      "On your turn, do one or the other. A right guess scores a point for each letter that's hidden, and each word pays once. Weaving shows you more of your rival's letters, but leaves less to win."
    </Step>
    <Step title="Ask the host">
      "Words in the word list go straight in. For any other, choose a host from outside your game, and only they will see it. If they refuse it, or don't rule within 72 hours, it's still your turn."
    </Step>
    <Step title="The list grows">
      "The word list starts with common words. One that a host allows joins it for good, for everyone, once it's been guessed or its game is over. Any sooner, and your rival could look it up."
    </Step>
    <Step title="Cast off">
      "You each have only so many guesses. When neither of you has a move left, every word is uncovered and the higher score wins."
    </Step>
  </dl>
}

view AboutClues() {
  <section>
    <h2>"Games with clues"</h2>
    <dl class="steps">
      <Step title="With clues, or plain">
        "The challenger chooses, and a rematch keeps the kind. In a plain game a miss is just a miss, and none of what follows applies."
      </Step>
      <Step title="How near was it?">
        "A miss is told how many of the word's hidden letters it has in the right place, but never which. A letter in the wrong place counts for nothing. A clue costs only the guess: it uncovers nothing, and the word is worth the same."
      </Step>
      <Step title="Clues never change">
        "You both see each clue, and it stays as it was given, even when later crossings show more of the word. While you wait, pick any of your rival's words to study its clues."
      </Step>
      <Step title="No fishing">
        "A guess has to be in the word list, unless the word that you're guessing was woven by a host's ruling in this game. A refused guess costs nothing, and gets no clue."
      </Step>
      <Step title="Keep pace">
        "If you've woven fewer words than your rival, you can't guess until you've caught up. A word that's with a host counts once it's woven."
      </Step>
    </dl>
    <h3>"An example"</h3>
    <div class="example down">
      <ClueLines stitches={sample_stitches} misses={sample_misses}/>
    </div>
    <p>
      "In the sock above, column 1 shows its A and its N, so three letters are hidden. FAINT has none of them. PAINS has one, and it can't be the I, which FAINT tried. BARNS has two. That leaves words such as YARNS and DARNS. It's DARNS, for 3 points."
    </p>
  </section>
}

const sample_stitches: List<Stitch> = "?A?N?".chars.list().map(letter => Stitch {
  letter: if letter == '?' { none } else { letter },
  is_showing: letter != '?',
})

const sample_misses: List<Miss> = [
  Miss { word: "FAINT", clue: Clue { right: 0, counted: [0, 2, 4] } },
  Miss { word: "PAINS", clue: Clue { right: 1, counted: [0, 2, 4] } },
  Miss { word: "BARNS", clue: Clue { right: 2, counted: [0, 2, 4] } },
]

view Step(title: Str, children: view()) {
  <div><dt>{title}</dt><dd>children()</dd></div>
}

table sample_words(side: Side) -> List<Text> {
  :across => ["SHEEP", "WOOLY", "PATCH", "KNITS", "TWINE"]
  :down   => ["DARNS", "HEELS", "SPOOL", "WEAVE", "CLOTH"]
}

view SampleSock() {
  woven = Side.all.flat_map(side => lanes.map(lane => Spot { side, lane }))

  <SockPicture woven={woven} showing={woven.flat_map(sample_crossings)}/>
}

fn sample_crossings(spot: Spot) -> List<Crossing> {
  word = sample_words(spot.side)[spot.lane]
  on_top = lanes.filter(place => lies_on_top(spot.side, spot.lane, place))
  on_top.map(place => Crossing { spot, place, letter: Char(word[place]) })
}
