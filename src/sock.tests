// The letters of a word that show, with a dot for each that doesn't.
fn showing(sock: Sock, side: Side, lane: Lane) -> Text {
  word = sock.thread(side, lane)?.word else "?????"
  lanes
    .map(place => if sock.shows(side, lane, place) { "{Char(word[place])}" } else { "." })
    .join("")
}

test "a square shows its top letter only when both threads are there" {
  var sock = Sock()
  sock.weave(:across, 0, "WOOLY")
  expect showing(sock, :across, 0) == "....."

  sock.weave(:down, 0, "DARNS")
  expect showing(sock, :across, 0) == "W...." and showing(sock, :down, 0) == "....."

  sock.weave(:down, 3, "KNITS")
  expect showing(sock, :across, 0) == "W...." and showing(sock, :down, 3) == "K...."
}

test "a full sock is a checkerboard, and each word is worth what it hides" {
  var sock = Sock()
  for lane in lanes {
    sock.weave(:across, lane, "ABCDE")
    sock.weave(:down, lane, "VWXYZ")
  }

  expect lanes.map(lane => showing(sock, :across, lane))
    == ["A.C.E", ".B.D.", "A.C.E", ".B.D.", "A.C.E"]
  expect lanes.map(lane => showing(sock, :down, lane))
    == [".W.Y.", "V.X.Z", ".W.Y.", "V.X.Z", ".W.Y."]
  expect lanes.map(lane => sock.worth(:across, lane)) == [2, 3, 2, 3, 2]
  expect lanes.map(lane => sock.worth(:down, lane)) == [3, 2, 3, 2, 3]
}

test "a guess scores what was hidden then, whatever is woven later" {
  var sock = Sock()
  sock.weave(:across, 0, "WOOLY")
  sock.weave(:down, 0, "DARNS")
  expect sock.guess(:across, 0, "WOODY") is none and sock.score(:down) == 0
  expect sock.guess(:across, 0, "WOOLY") == 4

  sock.weave(:down, 2, "KNITS")
  expect sock.score(:down) == 4 and sock.score(:across) == 0
}

test "a clue counts hidden letters in their own places, and nothing else" {
  var sock = Sock()
  sock.weave(:across, 0, "SHEEP")
  sock.weave(:down, 0, "DARNS")
  (guess, right) = each(("SPEED", 2), ("SEEEE", 2), ("SEPHH", 0), ("SSSSS", 0), ("SHEER", 3))
  expect sock.clue(:across, 0, guess) == Clue { right, counted: [1, 2, 3, 4] }
}

// This makes a sock that no play could, so that rules.tests can break the rules.
pub fn with_thread(sock: Sock, side: Side, lane: Lane, thread: Thread) -> Sock {
  var forged = copy sock
  forged.put(side, lane, thread)
  forged
}
