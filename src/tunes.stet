// A tune, as the beats that words are sung to, and the notation that editors write it in.
import unicode
import ./names { Title }
import ./replies { Refusal, refusal }

pub const max_phrases = 24
pub const max_beats = 24  // in one phrase

// A beat takes one syllable, however many notes it has.
pub table Beat | symbol: Str {
  strong       | "/"
  weak         | "."
}

// The music for one line of a verse. Lines count from 0.
pub data Phrase { line: Size, beats: List<Beat> } where 1 <= beats.size <= max_beats

// The phrases are in the order that they're sung, with all repeats written out. They sing every
// line of a verse of `line_count` lines, and may sing some of them again.
pub data Tune { name: Title, line_count: Size, phrases: List<Phrase> }
  where 1 <= phrases.size <= max_phrases
    and every phrase in phrases { phrase.line < line_count }
    and every line in 0..line_count {
      any phrase in phrases { phrase.line == line }
    }

// ## Meter

// The number of beats for each line when it's first sung, and whether any line is sung again.
pub data Meter { lengths: List<Int>, has_repeat: Bool }

pub fn Tune.meter(self) -> Meter {
  var lengths = List<Int>()
  for phrase in @phrases {
    if phrase.line == lengths.size { lengths.push(phrase.beats.size) }
  }

  Meter { lengths, has_repeat: @phrases.size > @line_count }
}

// Returns the meter as a hymnal prints it, such as "8.6.8.6 (CM) with repeat".
pub fn Meter.label(self) -> Text {
  var label = @lengths.map(length => "{length}").join(".")
  if customary_name(label) is some(name) { label.add(" ({name})") }
  if @has_repeat { label.add(" with repeat") }
  label
}

table customary_name(lengths: Str) -> Text? {
  "6.6.8.6"         => "SM"
  "8.6.8.6"         => "CM"
  "8.8.8.8"         => "LM"
  "6.6.8.6.6.6.8.6" => "SMD"
  "8.6.8.6.8.6.8.6" => "CMD"
  "8.8.8.8.8.8.8.8" => "LMD"
  else              => none
}

// ## Notation

// Reads a tune from these parts, which are separated by spaces or line breaks:
//
//     ./././       a phrase, for the next line of the verse
//     4=./././     a phrase that sings line 4 again
//     |: and :|    repeat signs, around phrases that are played twice
pub fn parse(name: Title, lines: [Text]) -> Tune {
  var phrases = List<Phrase>(), line_count = 0
  for word in play_repeats(unicode.words(lines.join(" "))) {
    if phrases.size == max_phrases {
      fail refusal(:notation, "a tune has at most {max_phrases} phrases, counting its repeats")
    }

    phrase = parse_phrase(word, line_count) catch Refusal(refused) {
      fail refusal(:notation, "phrase {phrases.size + 1} {refused.message}")
    }

    if phrase.line == line_count { line_count += 1 }
    phrases.push(phrase)
  }

  if phrases.is_empty() { fail refusal(:notation, "the tune has no phrases") }
  Tune { name, line_count, phrases }
}

// Returns the phrases as they're played, without the repeat signs.
fn play_repeats(words: [Str]) -> List<Text> {
  unpaired = refusal(:notation, "repeat signs come in pairs around phrases, as in |: ./ ./ :|")
  var played = List<Text>(), repeat_start: Size? = none
  for word in words {
    match (word, repeat_start) {
      ("|:", none) => repeat_start = played.size
      (":|", some(start)) if start < played.size => {
        played.append(copy played[start..])
        repeat_start = none
      }
      ("|:" | ":|", _) => fail unpaired
      else => played.push(word)
    }
  }

  if repeat_start is not none { fail unpaired }
  played
}

fn parse_phrase(word: Str, lines_sung: Size) -> Phrase {
  (before, after) = word.cut('=')
  beats = after else return Phrase { line: lines_sung, beats: parse_beats(word) }
  if before.parse_digits(10) is some(number) and 1 <= number <= lines_sung {
    return Phrase { line: number - 1, beats: parse_beats(beats) }
  }

  fail refusal(:notation, "can only repeat a line that has been sung")
}

fn parse_beats(word: Str) -> List<Beat> {
  beats: List<Beat> = word.bytes.filter_map(c => match c {
    '/' => Beat.strong
    '.' => Beat.weak
    else => none
  })

  if beats.size != word.size or not (1 <= beats.size <= max_beats) {
    fail refusal(:notation, "isn't 1 to {max_beats} beats, each / or .")
  }

  beats
}
