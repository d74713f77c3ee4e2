// A hymn's text, as verses of marked syllables, and the notation that editors write it in.
import unicode
import ./names { is_printable, Title }
import ./replies { Refusal, refusal }

pub const max_verses = 40
pub const max_lines = 24      // in one verse
pub const max_syllables = 24  // in one line

// `either` is for a word such as "in", which sits well on any beat.
pub type Stress = stressed | unstressed | either

pub data Syllable {
  spelling: Text,  // with its punctuation, and without its marks
  stress: Stress,
  is_optional: Bool,
  ends_word: Bool,
}

pub type Line = List<Syllable> where 1 <= it.size <= max_syllables
pub type Verse = List<Line> where 1 <= it.size <= max_lines
pub data Hymn { title: Title, verses: List<Verse> } where 1 <= verses.size <= max_verses

// Reads verses that are separated by blank lines.
pub fn parse(title: Title, lines: [Text]) -> Hymn {
  var verses = List<Verse>()
  for written in lines.split_where(line => unicode.trim(line).is_empty()) {
    if written.is_empty() { continue }
    if verses.size == max_verses {
      fail refusal(:notation, "a text has at most {max_verses} verses")
    }

    verses.push(parse_verse(written, verses.size + 1))
  }

  if verses.is_empty() { fail refusal(:notation, "the text has no verses") }
  Hymn { title, verses }
}

fn parse_verse(written: [Text], number: Int) -> Verse {
  var lines = List<Line>()
  for index, text in written {
    line = parse_line(text) catch Refusal(refused) {
      fail refusal(:notation, "verse {number} line {index + 1}: {refused.message}")
    }

    lines.push(line)
  }

  Verse.of(lines) else fail refusal(:notation, "verse {number} has over {max_lines} lines")
}

// Reads words whose syllables are joined by hyphens, as in "The *pow-(er) of *God".
pub fn parse_line(text: Str) -> Line {
  var syllables = List<Syllable>()
  for word in split_words(text) {
    if not is_printable(word) { fail refusal(:notation, "a character isn't printable") }
    parts = word.split('-').list()
    for index, part in parts {
      syllable = parse_syllable(part, index + 1 == parts.size) else fail refusal(
        :notation,
        "{word} isn't syllables like la, *la, ~la or (la), joined by -",
      )

      syllables.push(syllable)
    }
  }

  Line.of(syllables) else fail refusal(:notation, "a line has 1 to {max_syllables} syllables")
}

// A word ends at a space, or after a dash that joins it to the next, as in "am—with-out".
fn split_words(text: Str) -> List<Str> {
  var words = List<Str>()
  for unspaced in unicode.words(text) {
    var rest = unspaced
    while next_word_at(rest) is some(at) {
      words.push(rest[..at])
      rest = rest[at..]
    }

    words.push(rest)
  }

  words
}

// Returns where the dashes after the first word end, if another word follows them. A dash with no
// letter before it, or none after it, is only punctuation.
fn next_word_at(unspaced: Str) -> Size? {
  (_, from_letter) = unicode.split_prefix_where(unspaced, c => not unicode.is_letter(c))
  (_, from_dash) = unicode.split_prefix_where(from_letter, c => not is_dash(c))
  (_, rest) = unicode.split_prefix_where(from_dash, is_dash)
  if rest.chars.any(unicode.is_letter) { unspaced.size - rest.size } else { none }
}

// An em dash or an en dash.
fn is_dash(c: Char) -> Bool { c is '—' | '–' }

// Marks go outside the letters, so a forgotten hyphen, as in "a*men", is noticed. Punctuation may
// be on either side of a mark.
fn parse_syllable(written: Str, ends_word: Bool) -> Syllable? {
  (before, rest) = unicode.split_prefix_where(written, c => not unicode.is_letter(c))
  (letters, after) = unicode.split_suffix_where(rest, c => not unicode.is_letter(c))
  if letters.is_empty() or letters.chars.any(is_mark) { return none }

  (stress, is_optional) =
    try meaning_of_marks(chars_where(before, is_mark), chars_where(after, is_mark))
  Syllable { spelling: chars_where(written, c => not is_mark(c)), stress, is_optional, ends_word }
}

// Gives the stress, and whether the syllable is optional.
table meaning_of_marks(before: Str, after: Str) -> (Stress, Bool)? {
  ""   | ""  => (:unstressed, false)
  "*"  | ""  => (:stressed, false)
  "~"  | ""  => (:either, false)
  "("  | ")" => (:unstressed, true)
  "(*" | ")" => (:stressed, true)
  "(~" | ")" => (:either, true)
  _    | _   => none
}

fn is_mark(c: Char) -> Bool { c is '*' | '~' | '(' | ')' }

fn chars_where(text: Str, keep: fn(Char) -> Bool) -> Text {
  var kept = ""
  for c in text.chars {
    if keep(c) { kept.push_char(c) }
  }

  kept
}
