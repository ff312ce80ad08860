// Five-letter words, and the common ones that the word list starts with. The server adds those that
// hosts have allowed.

pub type Word = Text where it.size == 5 and it.bytes.all(is_capital)

fn is_capital(letter: u8) -> Bool { letter is 'A'..='Z' }

// Reads what someone has typed, in either case.
pub fn parse(typed: Str) -> Word? { Word.of(typed.trim().upper_ascii()) }

const list_text: Str = embed "word_list.txt"
const listed: List<Text> = list_text.words().list().map(word => Text(word)).sorted()

pub fn is_listed(word: Str) -> Bool {
  listed.get(listed.partition_point(other => other < word)) == word
}
