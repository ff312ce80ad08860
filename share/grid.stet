// The five-by-five hole, and the two sides that weave it.

pub type Side = across | down

pub fn Side.other(self) -> Side {
  if self is :across { :down } else { :across }
}

// One of a side's five rows or columns, from the top or the left. A letter's place in its word is a
// Lane too, since it's the rival's lane that crosses there.
pub type Lane = Int where 0 <= it < 5, "There are only five lanes."

pub const lanes: List<Lane> = [0, 1, 2, 3, 4]

pub fn lane_name(side: Side, lane: Lane) -> Text {
  if side is :across { "row {lane + 1}" } else { "column {lane + 1}" }
}

// The checkerboard. Across lies on top in the corners.
pub fn lies_on_top(side: Side, lane: Lane, place: Lane) -> Bool {
  ((lane + place) % 2 == 0) == (side is :across)
}

pub proof fn threads_go_over_and_under(side: Side, lane: Lane, place: Lane) {
  // Every crossing shows one letter and covers the other.
  claim lies_on_top(side, lane, place) != lies_on_top(side.other(), place, lane)
  claim if place < 4 {
    lies_on_top(side, lane, place) != lies_on_top(side, lane, place + 1)
  }
}
