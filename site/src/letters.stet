// A word's letters as the page writes them, with a question mark for each that wasn't sent.
import ../../src/board { Stitch }

pub fn letter_of(stitch: Stitch) -> Text { "{stitch.letter else '?'}" }

pub fn spell(stitches: [Stitch], separator: Str) -> Text { stitches.map(letter_of).join(separator) }
