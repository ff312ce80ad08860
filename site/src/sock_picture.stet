// The drawing of the sock, with the threads woven through its hole.
import ../../share/grid { Lane, lanes }
import ../../src/board { Hand }
import ./spots { Spot }

// A letter that shows. `place` is its position along its thread.
pub data Crossing { spot: Spot, place: Lane, letter: Char }

pub fn crossings(hand: Hand) -> List<Crossing> {
  var found = List<Crossing>()
  for lane in lanes {
    thread = hand.threads[lane] else continue
    for place in lanes {
      stitch = thread.stitches[place]
      if stitch.is_showing and stitch.letter is some(letter) {
        found.push(Crossing { spot: Spot { side: hand.side, lane }, place, letter })
      }
    }
  }

  found
}

const square = 62

fn middle(lane: Lane) -> Int { lane * square + square / 2 }

// A click on a lane is a shortcut. The lists of words have the same choices as buttons. A click on
// the chosen lane does nothing, and leaves the focus in the field that's being typed in.
pub view SockPicture(
  woven: [Spot],
  showing: [Crossing],
  choices: [Spot] = [],
  chosen: Spot? = none,
  on.choose: Spot,
) {
  <svg
    class="sock"
    viewBox="0 0 560 700"
    role="img"
    aria-label="A sock with {woven.size} of its 10 threads woven"
  >
    <Knitting/>
    <g transform="translate(175 150)">
      <Hole/>
      for spot in woven key spot {
        <Along spot={spot}><Yarn/></Along>
      }
      for crossing in showing key crossing { <TopStitch crossing={crossing}/> }
      // The chosen lane lies on top, so that a click on it can't pick one that crosses it.
      for spot in choices.sorted_by(spot => chosen == spot) key spot {
        <Along spot={spot}>
          <rect
            class="choice"
            role="presentation"
            class.chosen={chosen == spot}
            data-spot="{spot.side.name}-{spot.lane}"
            x="-60"
            y="-29"
            width="400"
            height="58"
            rx="24"
            on.mousedown={if chosen == spot { event.prevent_default() }}
            on.click={if chosen != spot { on.choose(spot) }}
          />
        </Along>
      }
    </g>
  </svg>
}

// Its children are drawn as if for a row, and turned if the spot is a column.
view Along(spot: Spot, children: view()) {
  live (x, y, angle) = if spot.side is :across {
    (0, middle(spot.lane), 0)
  } else {
    (middle(spot.lane), 0, 90)
  }

  <g class="{spot.side.name}" transform="translate({@x} {@y}) rotate({@angle})">children()</g>
}

view Yarn() {
  <g class="yarn">
    <rect class="strand" x="-22" y="-19" width="354" height="38" rx="19"/>
    <rect x="-22" y="-19" width="354" height="38" rx="19" fill="url(#twist)"/>
  </g>
}

view TopStitch(crossing: Crossing) {
  Spot { side, lane } = crossing.spot
  (row, column) = if side is :across { (lane, crossing.place) } else { (crossing.place, lane) }

  <g class="top-stitch">
    <Along spot={crossing.spot}>
      x = middle(crossing.place) - 32
      <rect class="shadow" x={x + 10} y="-26" width="44" height="52" rx="8"/>
      <rect class="hump" x={x} y="-21" width="64" height="42" rx="17"/>
      <rect x={x} y="-21" width="64" height="42" rx="17" fill="url(#twist)" opacity="0.5"/>
    </Along>
    <text class="letter" data-square="{row}-{column}" x={middle(column)} y={middle(row)}>
      "{crossing.letter}"
    </text>
  </g>
}

view Hole() {
  <rect class="frayed" x="-4" y="-4" width="318" height="318" rx="30"/>
  <rect class="hole" x="-4" y="-4" width="318" height="318" rx="30"/>
  for lane in lanes {
    <line class="guide" x1="6" x2="304" y1={middle(lane)} y2={middle(lane)}/>
    <line class="guide" y1="6" y2="304" x1={middle(lane)} x2={middle(lane)}/>
    <text class="lane-number across" x="-41" y={middle(lane)}>{lane + 1}</text>
    <text class="lane-number down" x={middle(lane)} y="-43">{lane + 1}</text>
  }
}

view Knitting() {
  <defs>
    <pattern id="knit" width="16" height="12" patternUnits="userSpaceOnUse">
      <path d="M1 0L8 10L15 0" fill="none" stroke="#4a3512" stroke-opacity="0.11" stroke-width="2"/>
    </pattern>
    <pattern id="ribs" width="20" height="10" patternUnits="userSpaceOnUse">
      <rect width="7" height="10" fill="#4a3512" opacity="0.16"/>
    </pattern>
    <pattern
      id="twist"
      width="11"
      height="11"
      patternUnits="userSpaceOnUse"
      patternTransform="rotate(35)"
    >
      <rect width="3" height="11" fill="#000" opacity="0.17"/>
      <rect x="5" width="2" height="11" fill="#fff" opacity="0.13"/>
    </pattern>
    <clipPath id="outline">
      <path d="M124 4H536Q554 4 554 22L552 470C560 560 520 622 430 632C330 642 230 690 120 694C40 696 0 650 4 596C8 548 50 524 84 504Q108 488 108 450L106 22Q106 4 124 4Z"/>
    </clipPath>
  </defs>
  <g clip-path="url(#outline)">
    <rect class="wool" width="560" height="700"/>
    <rect class="trim" width="560" height="66"/>
    <rect width="560" height="66" fill="url(#ribs)"/>
    <rect class="trim" y="74" width="560" height="8"/>
    <circle class="trim" cx="560" cy="650" r="150"/>
    <circle class="trim" cx="-20" cy="650" r="150"/>
    <rect width="560" height="700" fill="url(#knit)"/>
  </g>
}
