// A tune, as the beats that words are sung to, and the notation that editors write it in.
part proofs/tunes

import bytes { Bytes }
import unicode
import ./names { Title }
import ./replies { Refusal, refusal }

pub const max_phrases = 24
pub const max_beats = 24  // in one phrase

// A beat takes one syllable, however many notes it has.
pub table Beat | symbol: Str {
  strong       | "/"
  weak         | "."
}

// The music for one line of a verse. Lines count from 0.
pub data Phrase { line: Size, beats: List<Beat> } where 1 <= beats.size <= max_beats

// The phrases are in the order that they're sung, with all repeats written out. They sing every
// line of a verse of `line_count` lines, and may sing some of them again.
pub data Tune { name: Title, line_count: Size, phrases: List<Phrase> }
  where 1 <= phrases.size <= max_phrases
    and every phrase in phrases { phrase.line < line_count }
    and every line in 0..line_count {
      any phrase in phrases { phrase.line == line }
    }

pub Tune is Bytes

// Lines are first sung in the verse's order.
pub spec fn are_in_order(phrases: [Phrase]) -> Bool {
  every at, phrase in phrases {
    every line in 0..phrase.line {
      any earlier in 0..at { phrases[earlier].line == line }
    }
  }
}

spec fn is_first_singing(phrases: [Phrase], at: Int) -> Bool {
  0 <= at < phrases.size and every earlier in 0..at { phrases[earlier].line != phrases[at].line }
}

// ## Meter

// The number of beats for each line when it's first sung, and whether any line is sung again.
pub data Meter { lengths: List<Int>, has_repeat: Bool }

pub fn Tune.meter(self) -> Meter {
  claim if are_in_order(@phrases) {
    result.lengths.size == @line_count and every at, phrase in @phrases {
      if is_first_singing(@phrases, at) { result.lengths[phrase.line] == phrase.beats.size }
    }
  }

  claim if are_in_order(@phrases) {
    result.has_repeat == any at in 0..@phrases.size { not is_first_singing(@phrases, at) }
  }

  var lengths = List<Int>()
  for at, phrase in @phrases {
    invariant every line in 0..lengths.size {
      any earlier in 0..at { @phrases[earlier].line == line }
    }

    invariant if are_in_order(@phrases) {
      every earlier in 0..at {
        @phrases[earlier].line < lengths.size
          and if is_first_singing(@phrases, earlier) {
            lengths[@phrases[earlier].line] == @phrases[earlier].beats.size
          }
      }
    }

    invariant if are_in_order(@phrases) {
      lengths.size <= at
        and (lengths.size < at) == any earlier in 0..at { not is_first_singing(@phrases, earlier) }
    }

    if phrase.line == lengths.size { lengths.push(phrase.beats.size) }
  }

  Meter { lengths, has_repeat: @phrases.size > @line_count }
}

// Returns the meter as a hymnal prints it, such as "8.6.8.6 (CM) with repeat".
pub fn Meter.label(self) -> Text {
  var label = @lengths.map(length => "{length}").join(".")
  if customary_name(label) is some(name) { label.add(" ({name})") }
  if @has_repeat { label.add(" with repeat") }
  label
}

table customary_name(lengths: Str) -> Text? {
  "6.6.8.6"         => "SM"
  "8.6.8.6"         => "CM"
  "8.8.8.8"         => "LM"
  "6.6.8.6.6.6.8.6" => "SMD"
  "8.6.8.6.8.6.8.6" => "CMD"
  "8.8.8.8.8.8.8.8" => "LMD"
  else              => none
}

// ## What the notation means

// The words with each passage between repeat signs written out twice, or none if the signs aren't
// in pairs around at least one phrase.
pub spec fn as_played(words: [[u8]]) -> List<[u8]>? {
  decreases words.size

  first = words.first() else return []
  rest = words[1..]
  if not is_sign(first) { return [first] + (try as_played(rest)) }
  end = try rest.find_where(is_sign)
  if first != "|:" or rest[end] != ":|" or end == 0 { return none }
  rest[..end] + rest[..end] + (try as_played(rest[end + 1..]))
}

spec fn is_sign(word: [u8]) -> Bool { word == "|:" or word == ":|" }

// Each word without a number takes a new line.
spec fn lines_taken(played: [[u8]]) -> Int { played.count(word => not word.has('=')) }

// The line that a word sings, if `taken` lines have been sung before it.
spec fn line_of(word: [u8], taken: Int) -> Int? {
  (number, beats) = word.cut('=')
  if beats is none { return taken }
  if number.parse_digits(10) is some(line) and 1 <= line <= taken { line - 1 } else { none }
}

spec fn symbols_of(word: [u8]) -> [u8] { word.cut('=').1 else word }

spec fn are_symbols(symbols: [u8]) -> Bool {
  1 <= symbols.size <= max_beats and every symbol in symbols { symbol is '/' | '.' }
}

spec fn is_phrase(word: [u8], taken: Int) -> Bool {
  line_of(word, taken) is not none and are_symbols(symbols_of(word))
}

spec fn are_beats_of(beats: [Beat], symbols: [u8]) -> Bool {
  beats.size == symbols.size
    and every at, beat in beats { (beat is :strong) == (symbols[at] == '/') }
}

spec fn is_read_as(word: [u8], taken: Int, phrase: Phrase) -> Bool {
  line_of(word, taken) == phrase.line and are_beats_of(phrase.beats, symbols_of(word))
}

pub spec fn is_tune(words: [[u8]]) -> Bool {
  as_played(words) is some(played)
    and 1 <= played.size <= max_phrases
    and every at, word in played { is_phrase(word, lines_taken(played[..at])) }
}

pub spec fn is_played_as_written(tune: Tune, words: [[u8]]) -> Bool {
  as_played(words) is some(played)
    and tune.phrases.size == played.size
    and tune.line_count == lines_taken(played)
    and every at, word in played {
      is_read_as(word, lines_taken(played[..at]), tune.phrases[at])
    }
}

// A marked repeat is always taken, wherever it is, and nothing around it is disturbed.
pub proof fn repeat_is_taken(before: [[u8]], passage: [[u8]], after: [[u8]]) {
  require passage.size > 0, not passage.any(is_sign)
  decreases before.size
  claim if as_played(before) is some(start) and as_played(after) is some(end) {
    as_played(before + ["|:"] + passage + [":|"] + after) is some(played)
      and played == start + passage + passage + end
  }

  if before.size > 0 {
    if not is_sign(before[0]) {
      repeat_is_taken(before[1..], passage, after)
    } else if before[1..].find_where(is_sign) is some(end) {
      repeat_is_taken(before[end + 2..], passage, after)
    }
  }
}

// ## Reading it

// Reads a tune from these parts, which are separated by spaces or line breaks:
//
//     ./././       a phrase, for the next line of the verse
//     4=./././     a phrase that sings line 4 again
//     |: and :|    repeat signs, around phrases that are played twice
pub fn parse(name: Title, lines: [Text]) -> Tune {
  claim succeeds == is_tune(words_of(lines))
  claim if succeeds {
    result.name == name and is_played_as_written(result, words_of(lines))
  }

  claim if succeeds { are_in_order(result.phrases) }

  var phrases = List<Phrase>(), line_count = 0
  played = play_repeats(words_of(lines))
  for at, word in played {
    invariant phrases.size == at and at <= max_phrases and line_count == lines_taken(played[..at])
    invariant every done in 0..at {
      is_phrase(played[done], lines_taken(played[..done]))
        and is_read_as(played[done], lines_taken(played[..done]), phrases[done])
    }

    invariant every line in 0..line_count {
      any earlier in 0..at { phrases[earlier].line == line }
    }

    if phrases.size == max_phrases {
      fail refusal(:notation, "a tune has at most {max_phrases} phrases, counting its repeats")
    }

    phrase = parse_phrase(word, line_count) catch Refusal(refused) {
      fail refusal(:notation, "phrase {phrases.size + 1} {refused.message}")
    }

    if phrase.line == line_count { line_count += 1 }
    phrases.push(phrase)
  }

  if phrases.is_empty() { fail refusal(:notation, "the tune has no phrases") }
  Tune { name, line_count, phrases }
}

fn words_of(lines: [Text]) -> List<Text> { unicode.words(lines.join(" ")).map(word => "{word}") }

// Returns the phrases as they're played, without the repeat signs.
fn play_repeats(words: [Text]) -> List<Text> {
  claim succeeds == (as_played(words) is not none)
  claim if succeeds { as_played(words) is some(expected) and result == expected }

  unpaired = refusal(:notation, "repeat signs come in pairs around phrases, as in |: ./ ./ :|")
  var played = List<Text>(), repeat_start: Size? = none
  for at, word in words {
    invariant if repeat_start is some(start) {
      start <= played.size and is_in_repeat(words, at, played[..start], played[start..])
    } else {
      is_played_to(words, at, played)
    }

    match (word, repeat_start) {
      ("|:", none) => repeat_start = played.size
      (":|", some(start)) if start < played.size => {
        played.append(copy played[start..])
        repeat_start = none
      }
      ("|:" | ":|", _) => fail unpaired
      else => played.push(word)
    }
  }

  if repeat_start is not none { fail unpaired }
  played
}

fn parse_phrase(word: Str, lines_sung: Size) -> Phrase {
  claim succeeds == is_phrase(word, lines_sung)
  claim if succeeds { is_read_as(word, lines_sung, result) }

  (before, after) = word.cut('=')
  beats = after else return Phrase { line: lines_sung, beats: parse_beats(word) }
  if before.parse_digits(10) is some(number) and 1 <= number <= lines_sung {
    return Phrase { line: number - 1, beats: parse_beats(beats) }
  }

  fail refusal(:notation, "can only repeat a line that has been sung")
}

fn parse_beats(word: Str) -> List<Beat> {
  claim succeeds == are_symbols(word)
  claim if succeeds { are_beats_of(result, word) }

  beats: List<Beat> = word.bytes.filter_map(c => match c {
    '/' => Beat.strong
    '.' => Beat.weak
    else => none
  })

  if beats.size != word.size or not (1 <= beats.size <= max_beats) {
    fail refusal(:notation, "isn't 1 to {max_beats} beats, each / or .")
  }

  beats
}
