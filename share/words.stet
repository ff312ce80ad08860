// Five-letter words, and the common ones that the word list starts with. The server adds those that
// hosts have allowed.

pub type Word = Text where it.size == 5 and it.bytes.all(is_capital)

fn is_capital(letter: u8) -> Bool { letter is 'A'..='Z' }

// Reads what someone has typed, in either case.
pub fn parse(typed: Str) -> Word? { Word.of(typed.trim().upper_ascii()) }

const list_text: Str = embed "word_list.txt"
const common: List<Text> = list_text.words().list().map(word => Text(word)).sorted()

// This leaves out the words that have joined the list, which `State.is_listed` counts too.
pub fn is_common(word: Str) -> Bool {
  common.get(common.partition_point(other => other < word)) == word
}
