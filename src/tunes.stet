// A tune, as the beats that words are sung to, and the notation that editors write it in.
import unicode
import ./names { Title }
import ./replies { refusal }

pub const max_phrases = 24
pub const max_beats = 24  // in one phrase

// A beat takes one syllable, however many notes it has.
pub table Beat | symbol: Str {
  strong       | "/"
  weak         | "."
}

// The music for one line of a verse. Lines count from 0.
pub data Phrase { line: Size, beats: List<Beat> } where 1 <= beats.size <= max_beats

// The phrases are in the order that they're sung, with all repeats written out. They sing every
// line of a verse of `line_count` lines, and may sing some of them again.
pub data Tune { name: Title, line_count: Size, phrases: List<Phrase> }
  where 1 <= phrases.size <= max_phrases
    and every phrase in phrases { phrase.line < line_count }
    and every line in 0..line_count {
      any phrase in phrases { phrase.line == line }
    }

// ## Meter

// The number of beats for each line when it's first sung, and whether any line is sung again.
pub data Meter { lengths: List<Int>, has_repeat: Bool }

pub fn Tune.meter(self) -> Meter {
  var lengths = List<Int>()
  for phrase in @phrases {
    if phrase.line == lengths.size { lengths.push(phrase.beats.size) }
  }

  Meter { lengths, has_repeat: @phrases.size > @line_count }
}

// Returns the meter as a hymnal prints it, such as "8.6.8.6 (CM) with repeat".
pub fn Meter.label(self) -> Text {
  var label = @lengths.map(length => "{length}").join(".")
  if customary_name(label) is some(name) { label.add(" ({name})") }
  if @has_repeat { label.add(" with repeat") }
  label
}

table customary_name(lengths: Str) -> Text? {
  "6.6.8.6"         => "SM"
  "8.6.8.6"         => "CM"
  "8.8.8.8"         => "LM"
  "6.6.8.6.6.6.8.6" => "SMD"
  "8.6.8.6.8.6.8.6" => "CMD"
  "8.8.8.8.8.8.8.8" => "LMD"
  else              => none
}

// ## Notation

// Reads phrases such as "./././", which are separated by spaces or line breaks.
pub fn parse(name: Title, lines: [Text]) -> Tune {
  written = lines.join(" ")
  var phrases = List<Phrase>()
  for word in unicode.words(written) {
    if phrases.size == max_phrases {
      fail refusal(:notation, "a tune has at most {max_phrases} phrases")
    }

    phrases.push(Phrase { line: phrases.size, beats: parse_beats(word, phrases.size + 1) })
  }

  if phrases.is_empty() { fail refusal(:notation, "the tune has no phrases") }
  Tune { name, line_count: phrases.size, phrases }
}

fn parse_beats(word: Str, phrase_number: Int) -> List<Beat> {
  beats: List<Beat> = word.bytes.filter_map(c => match c {
    '/' => Beat.strong
    '.' => Beat.weak
    else => none
  })

  if beats.size != word.size or not (1 <= beats.size <= max_beats) {
    fail refusal(:notation, "phrase {phrase_number} isn't 1 to {max_beats} beats, each / or .")
  }

  beats
}
