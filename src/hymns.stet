// A hymn's text, as verses of marked syllables, and its reader. text_notation.stet says what the
// notation means.
part proofs/hymns

import bytes { Bytes }
import unicode
import ./names { Title }
import ./replies { Refusal, refusal }
import ./text_notation as notation

pub const max_verses = 40
pub const max_lines = 24      // in one verse
pub const max_syllables = 24  // in one line

// `either` is for a word such as "in", which sits well on any beat.
pub type Stress = stressed | unstressed | either

pub data Syllable {
  spelling: Text,  // with its punctuation, and without its marks
  stress: Stress,
  is_optional: Bool,
  ends_word: Bool,
}

pub type Line = List<Syllable> where 1 <= it.size <= max_syllables
pub type Verse = List<Line> where 1 <= it.size <= max_lines
pub data Hymn { title: Title, verses: List<Verse> } where 1 <= verses.size <= max_verses

pub Hymn is Bytes

// ## Reading it

// Reads verses that are separated by blank lines.
pub fn parse(title: Title, lines: [Text]) -> Hymn {
  claim succeeds == notation.is_text(lines)
  claim if succeeds { result.title == title and notation.is_hymn_of(result, lines) }
  claim if succeeds {
    every line in lines { not notation.runs_into_heading(notation.chars_of(line)) }
  }

  var verses = List<Verse>()
  paragraphs = lines.split_where(separates_verses).filter(written => not written.is_empty())
  prove paragraphs == notation.verses_in(lines)
  require_no_heading(paragraphs)
  for at, written in paragraphs {
    invariant verses.size == at and at <= max_verses
    invariant every done in 0..at {
      notation.is_verse(paragraphs[done]) and notation.is_verse_of(verses[done], paragraphs[done])
    }

    if verses.size == max_verses {
      fail refusal(:notation, "a text has at most {max_verses} verses")
    }

    verses.push(parse_verse(written, verses.size + 1))
  }

  if verses.is_empty() { fail refusal(:notation, "the text has no verses") }
  proof no_line_runs_on(lines)
  Hymn { title, verses }
}

// A word processor's hyphens are read as plain ones, and a soft hyphen as if it weren't there.
fn with_plain_hyphens(line: Str) -> List<Char> {
  claim result == notation.chars_of(line)

  line.char_list()
    .filter(c => c != '\u{ad}')
    .map(c => if c is '\u{2010}' | '\u{2011}' { '-' } else { c })
}

pub fn without_soft_hyphens(line: Str) -> Text { line.replace("\u{ad}", "") }

fn separates_verses(line: Text) -> Bool { with_plain_hyphens(line).all(c => c.is_space()) }

// A forgotten END is reported before any other fault, since it may be the cause of them.
fn require_no_heading(verses: [[Text]]) {
  claim succeeds == every verse in verses {
    every line in verse { not notation.has_heading(notation.chars_of(line)) }
  }

  for at, verse in verses {
    index = verse.find_where(has_heading) else continue
    fail refusal(:notation, "verse {at + 1} line {index + 1}: END is missing before this TEXT")
  }
}

fn has_heading(line: Text) -> Bool {
  claim result == notation.has_heading(notation.chars_of(line))

  // The next file may have a byte-order mark.
  chars = with_plain_hyphens(line).filter(c => c != '\u{feff}')
  split_words(chars).any(is_heading_word)
}

// If a file's last line has no line ending, its last word runs into the next file's TEXT. No whole
// word ends in a stress mark or a hyphen, so after one of those, "text" is meant to be sung.
fn is_heading_word(word: [Char]) -> Bool {
  claim result == notation.is_heading_word(word)

  if word.size < 4 { return false }
  (before, ending) = (word[..word.size - 4], word[word.size - 4..])
  ending.map(c => c.lower_ascii()) == ['t', 'e', 'x', 't']
    and before.last() is not some('*' | '~' | '-')
}

fn parse_verse(written: [Text], number: Int) -> Verse {
  claim succeeds == notation.is_verse(written)
  claim if succeeds { notation.is_verse_of(result, written) }

  var lines = List<Line>()
  for index, text in written {
    line = parse_line(text) catch Refusal(refused) {
      fail refusal(:notation, "verse {number} line {index + 1}: {refused.message}")
    }

    lines.push(line)
  }

  Verse.of(lines) else fail refusal(:notation, "verse {number} has over {max_lines} lines")
}

// Reads words whose syllables are joined by hyphens, as in "The *pow-(er) of *God".
pub fn parse_line(text: Str) -> Line {
  claim succeeds == notation.is_line(notation.chars_of(text))
  claim if succeeds { notation.is_line_of(result, text) }

  chars = with_plain_hyphens(text)
  words = split_words(chars)
  var syllables = List<Syllable>()
  for at, word in words {
    invariant every done in 0..at { notation.is_word(words[done]) }
    invariant syllables.map(notation.reading_of) == words[..at].flat_map(notation.syllables_in)

    syllables.append(parse_word(word))
  }

  Line.of(syllables) else fail refusal(:notation, "a line has 1 to {max_syllables} syllables")
}

fn split_words(line: [Char]) -> List<[Char]> {
  claim result == notation.words_in(line)

  var words = List<[Char]>(), rest = line
  while not rest.is_empty() {
    invariant words + notation.words_in(rest) == notation.words_in(line)

    if rest[0].is_space() {
      rest = rest[1..]
    } else {
      size = first_word_size(rest)
      words.push(rest[..size])
      rest = rest[size..]
    }
  }

  words
}

// A word ends at a space, or after the dashes that join it to the next, as in "am—with-out". A dash
// with no letter before it, or none after it, is only punctuation.
fn first_word_size(line: [Char]) -> Size {
  proved require line.size > 0 and not line[0].is_space()
  claim result == notation.first_word_size(line, 1)

  unspaced = line[..line.find_where(c => c.is_space()) else line.size]
  (first, last) = first_and_last_letter(unspaced) else return unspaced.size
  for at in first + 1..last + 1 {
    if is_dash(line[at - 1]) and not is_dash(line[at]) { return at }
  }

  unspaced.size
}

// Returns their positions, which are the same if there's only one letter.
fn first_and_last_letter(chars: [Char]) -> (Size, Size)? {
  (try chars.find_where(unicode.is_letter), try chars.find_last_where(unicode.is_letter))
}

// An em dash, an en dash or a horizontal bar.
fn is_dash(c: Char) -> Bool { c is '—' | '–' | '―' }

fn parse_word(word: [Char]) -> List<Syllable> {
  claim succeeds == notation.is_word(word)
  claim if succeeds {
    result.map(notation.reading_of) == notation.syllables_in(word)
  }

  if word.any(c => c.is_unsafe_to_print()) {
    fail refusal(:notation, "a character isn't printable")
  }

  parts = word.split_where(c => c == '-')
  var syllables = List<Syllable>()
  for index, part in parts {
    syllable = parse_syllable(part, index + 1 == parts.size) else fail refusal(
      :notation,
      "{Text.from_chars(word)} isn't syllables like la, *la, ~la or (la), joined by -",
    )

    syllables.push(syllable)
  }

  if parts.any(joins_words) {
    fail refusal(
      :notation,
      "{Text.from_chars(word)} has two words in one syllable, so is a space missing?",
    )
  }

  syllables
}

fn joins_words(syllable: [Char]) -> Bool {
  claim result == notation.has_separator_between_letters(syllable)

  (first, last) = first_and_last_letter(syllable) else return false
  first < last and syllable[first + 1..last].any(is_separator)
}

// The last three are a figure dash, a minus sign and a zero-width space.
fn is_separator(c: Char) -> Bool {
  c is ',' | ';' | ':' | '.' | '!' | '?' | '…' | '\u{2012}' | '\u{2212}' | '\u{200b}'
}

// Marks go outside the letters, so a forgotten hyphen, as in "a*men", is noticed. Punctuation may
// be on either side of a mark.
fn parse_syllable(written: [Char], ends_word: Bool) -> Syllable? {
  claim (result is not none) == notation.is_syllable(written)
  claim if result is some(syllable) {
    notation.reading_of(syllable) == notation.meaning_of(written, ends_word)
  }

  (first, last) = try first_and_last_letter(written)
  if written[first..last + 1].any(is_mark) { return none }

  (stress, is_optional) =
    try meaning_of_marks(written[..first].filter(is_mark), written[last + 1..].filter(is_mark))
  spelling = Text.from_chars(written.filter(c => not is_mark(c)))
  proof opening_marks_decide(written, first, last)
  proof same_chars(spelling, written.filter(c => not is_mark(c)))
  Syllable { spelling, stress, is_optional, ends_word }
}

// Gives the stress, and whether the syllable is optional.
table meaning_of_marks(before: [Char], after: [Char]) -> (Stress, Bool)? {
  []         | []    => (:unstressed, false)
  ['*']      | []    => (:stressed, false)
  ['~']      | []    => (:either, false)
  ['(']      | [')'] => (:unstressed, true)
  ['(', '*'] | [')'] => (:stressed, true)
  ['(', '~'] | [')'] => (:either, true)
  _          | _     => none
}

fn is_mark(c: Char) -> Bool { c is '*' | '~' | '(' | ')' }
