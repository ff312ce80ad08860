// One side's five words, letter by letter, with what each is worth.
import icons { Icon }
import ../../share/grid { Lane, lane_name, lanes }
import ../../src/board { Hand, VisibleThread }
import ./letters { letter_of, spell }
import ./spots { Spot }

pub view WordRack(
  title: Str,
  prompt: Str,
  hand: Hand,
  choices: [Spot] = [],
  chosen: Spot? = none,
  on.choose: Spot,
) {
  <div class="rack {hand.side.name}">
    <h2>{title}</h2>
    <small class="prompt">
      if choices.any(spot => spot.side == hand.side) { {prompt} }
    </small>
    for lane in lanes {
      spot = Spot { side: hand.side, lane }
      <button
        class="plain lane"
        aria-label={read_aloud(hand, lane)}
        aria-pressed={chosen == spot}
        disabled={not choices.has(spot)}
        on.click={on.choose(spot)}
      >
        <span class="lane-number">{lane + 1}</span>
        if hand.threads[lane] is some(thread) {
          <Letters thread={thread}/>
        } else {
          for place in lanes key place { <span class="tile unwoven"></span> }
        }
      </button>
    }
  </div>
}

view Letters(thread: VisibleThread) {
  for place, stitch in thread.stitches key place {
    <span class="tile" class.showing={stitch.is_showing}>{letter_of(stitch)}</span>
  }
  <span class="beside">
    if thread.is_marked { <Mark/> }
    if thread.payout is some(points) {
      <span class="worth paid">"✓ {points}"</span>
    } else {
      <span class="worth">"{thread.worth} pts"</span>
    }
  </span>
}

view Mark() { <Icon class="mark" name={icons.gavel}/> }

pub view Legend(hands: [Hand]) {
  <p class="legend">
    <span><span class="tile showing"></span>"Shows on the sock"</span>
    <span><span class="tile"></span>"Hidden, and worth a point"</span>
    if hands.any(hand => hand.threads.any(thread => thread?.is_marked == true)) {
      <span><Mark/>"Allowed by a host"</span>
    }
  </p>
}

fn read_aloud(hand: Hand, lane: Lane) -> Text {
  name = lane_name(hand.side, lane)
  thread = hand.threads[lane] else return "{name}, empty"
  spelled = spell(thread.stitches, " ")
  mark = if thread.is_marked { ", allowed by a host" } else { "" }
  match thread.payout {
    some(points) => "{name}, {spelled}, guessed for {points}{mark}"
    none => "{name}, {spelled}, worth {thread.worth}{mark}"
  }
}
