// What a name looks like on a screen, since that's all that a member picks a rival by.
import unicode

// Two names have the same key if they differ only in case, in spacing, in characters that don't
// show, or in the form of a letter. It's empty if nothing shows. Letters of different alphabets
// always count as different.
pub fn key(name: Str) -> Text {
  var showing = ""
  for letter in unicode.nfkd(name).chars {
    if shows(letter) { showing.push_char(letter) }
  }

  unicode.name_key(showing)
}

const blank_braille = '\u{2800}'

fn shows(letter: Char) -> Bool {
  unicode.is_printable(letter)
    and not unicode.is_default_ignorable(letter)
    and letter != ' '
    and letter != blank_braille
}

// These controls can draw a name backward, along with the rest of the sentence that it's in.
pub fn reorders_text(name: Str) -> Bool {
  name.chars.list().any(letter => letter is '\u{202a}'..='\u{202e}' | '\u{2066}'..='\u{2069}')
}
