// The rows and columns of the hole, as the page draws and picks them.
import ../../share/grid { Lane, Side, lanes }
import ../../src/board { Hand }

pub data Spot { side: Side, lane: Lane }

pub fn woven_spots(hand: Hand) -> List<Spot> {
  lanes.filter(lane => hand.threads[lane] is not none).map(lane => Spot { side: hand.side, lane })
}
