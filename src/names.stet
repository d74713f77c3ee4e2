// What texts and tunes are called.
import ./replies { refusal }

const max_id_size = 40
const max_title_size = 200

// The short name that commands use, such as "st-anne".
pub type Id = Text where is_id(it)

// The name that's printed in the book, such as "St Anne".
pub type Title = Text where 1 <= it.size <= max_title_size and is_printable(it)

fn is_id(text: Str) -> Bool {
  1 <= text.size <= max_id_size and text.bytes.all(c => c is 'a'..='z' | '0'..='9' | '-')
}

// What one editor supplies is shown on the others' terminals.
pub fn is_printable(text: Str) -> Bool { not text.chars.any(c => c.is_unsafe_to_print()) }

pub fn parse_id(word: Str) -> Id {
  Id.of(word.lower_ascii())
    else fail refusal(:usage, "an id is 1 to {max_id_size} of a-z, 0-9 and -")
}

pub fn parse_title(words: [Str]) -> Title {
  Title.of(words.join(" "))
    else fail refusal(:usage, "a title is 1 to {max_title_size} bytes of printable text")
}
