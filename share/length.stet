// How long a game is. Each player gets this many guesses, so that every game ends.
pub table Length | title: Str   | guesses: Int {
  ankle          | "Ankle sock" | 10
  crew           | "Crew sock"  | 15
  knee           | "Knee sock"  | 25
}
