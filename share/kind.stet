// Whether a miss says how near it was. A game with clues also limits what may be guessed, and when.
pub table Kind | title: Str {
  plain        | "Plain"
  clues        | "With clues"
}
