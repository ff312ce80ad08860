// What a name looks like on a screen, since that's all that a member picks a rival by.
import unicode

// Two names have the same key if they differ only in case, in spacing, in characters that don't
// show, or in the form of a letter. It's empty if nothing shows. Letters of different alphabets
// always count as different.
pub fn key(name: Str) -> Text {
  var showing = ""
  for letter in unicode.nfkd(name).chars {
    if shows(letter) { showing.push_char(letter) }
  }

  unicode.name_key(showing)
}

// Unicode calls these printable, but they have no ink: blank Braille, the object replacement
// character, two blank hieroglyphs, the Khitan filler and the null notehead.
const inkless: List<Char> = [
  '\u{2800}', '\u{fffc}', '\u{13441}', '\u{13442}', '\u{16fe4}', '\u{1d159}',
]

fn shows(letter: Char) -> Bool {
  unicode.is_printable(letter)
    and not unicode.is_default_ignorable(letter)
    and letter != ' '
    and not inkless.has(letter)
}

// Whether something that doesn't show could change the order in which the name is drawn. Direction
// controls can do that to any name. In right-to-left writing, so can most other such characters.
pub fn reorders_text(name: Str) -> Bool {
  letters = name.chars.list()
  letters.any(is_direction_control)
    or (letters.any(is_right_to_left) and not letters.all(it => shows(it) or is_harmless(it)))
}

// Unicode's Bidi_Control.
fn is_direction_control(letter: Char) -> Bool {
  letter is '\u{61c}' | '\u{200e}' | '\u{200f}' | '\u{202a}'..='\u{202e}' | '\u{2066}'..='\u{2069}'
}

// The blocks that Unicode sets aside for such alphabets.
fn is_right_to_left(letter: Char) -> Bool {
  letter is '\u{590}'..='\u{8ff}' | '\u{fb1d}'..='\u{fdff}' | '\u{fe70}'..='\u{fefc}'
    | '\u{10800}'..='\u{10fff}' | '\u{1e800}'..='\u{1efff}'
}

// A plain space leaves a gap that can be seen. Joiners and the like, which Persian and emoji need,
// have no direction, but the Hangul fillers count as letters that run from left to right.
fn is_harmless(letter: Char) -> Bool {
  letter is ' ' | '\u{a0}'
    or (unicode.is_default_ignorable(letter) and not unicode.is_letter(letter))
}
