// The rules, as a screen for members and as the welcome that a visitor gets.
import ../../share/grid { Side, lanes, lies_on_top }
import ./layout { Shell }
import ./sign_in { SignInForm }
import ./sock_picture { Crossing, SockPicture, Spot }

view HowToPlay() at "/how-to-play" in Shell {
  <title>"How to play"</title>
  <div class="hero">
    <SampleSock/>
    <div class="stack"><h1>"How to play"</h1><Steps/></div>
  </div>
}

pub view Welcome() {
  <hgroup class="masthead">
    <h1>"Darning with Words"</h1>
    <p>"A word duel for two friends and one worn-out sock."</p>
  </hgroup>
  <div class="hero"><SampleSock/><SignInForm/></div>
  <section><h2>"How to play"</h2><Steps/></section>
}

view Steps() {
  <dl class="steps">
    <Step title="Weave secret words">
      "One of you weaves five-letter words across the hole, and the other weaves them down. Crossing letters needn't match."
    </Step>
    <Step title="Over and under">
      "Threads take turns to lie on top, like a checkerboard. A square shows its top letter once both threads are there. In this sock, row 1 shows S, E and P in red. Could it be SHEEP?"
    </Step>
    <Step title="Weave or guess">
      "On your turn, do one or the other. A right guess scores a point for each letter that's hidden, and each word pays once. Weaving shows you more of your rival's letters, but leaves less to win."
    </Step>
    <Step title="Ask the host">
      "Common words go straight in. For any other, choose a host from outside your game, and only they will see it. If they refuse it, or don't rule within 72 hours, it's still your turn."
    </Step>
    <Step title="Cast off">
      "You each have only so many guesses. When neither of you has a move left, every word is uncovered and the higher score wins."
    </Step>
  </dl>
}

view Step(title: Str, children: view()) {
  <div><dt>{title}</dt><dd>children()</dd></div>
}

table sample_words(side: Side) -> List<Text> {
  :across => ["SHEEP", "WOOLY", "PATCH", "KNITS", "TWINE"]
  :down   => ["DARNS", "HEELS", "SPOOL", "WEAVE", "CLOTH"]
}

view SampleSock() {
  spots = Side.all.flat_map(side => lanes.map(lane => Spot { side, lane }))

  <SockPicture woven={spots} showing={spots.flat_map(sample_crossings)}/>
}

fn sample_crossings(spot: Spot) -> List<Crossing> {
  word = sample_words(spot.side)[spot.lane]
  on_top = lanes.filter(place => lies_on_top(spot.side, spot.lane, place))
  on_top.map(place => Crossing { spot, place, letter: Char(word[place]) })
}
