// What the notation of a tune means, for the claims on tunes.stet, which reads it. None of this is
// compiled, and it shares no code with the reader, so that one slip can't change both.
part proofs/tune_notation

import ./tunes { Beat, max_beats, max_phrases, Phrase, Tune }

// ## Repeats

// The words with each passage between repeat signs written out twice, or none if the signs aren't
// in pairs around at least one phrase.
pub spec fn as_played(words: [[u8]]) -> List<[u8]>? {
  decreases words.size

  first = words.first() else return []
  rest = words[1..]
  if not is_sign(first) { return [first] + (try as_played(rest)) }
  end = try rest.find_where(is_sign)
  if first != "|:" or rest[end] != ":|" or end == 0 { return none }
  rest[..end] + rest[..end] + (try as_played(rest[end + 1..]))
}

pub spec fn is_sign(word: [u8]) -> Bool { word == "|:" or word == ":|" }

// ## Phrases

// Each word without a number takes a new line.
pub spec fn lines_taken(played: [[u8]]) -> Int { played.count(word => not word.has('=')) }

// The line that a word sings, if `taken` lines have been sung before it.
spec fn line_of(word: [u8], taken: Int) -> Int? {
  (number, beats) = word.cut('=')
  if beats is none { return taken }
  if number.parse_digits(10) is some(line) and 1 <= line <= taken { line - 1 } else { none }
}

spec fn symbols_of(word: [u8]) -> [u8] { word.cut('=').1 else word }

spec fn beats_in(symbols: [u8]) -> List<u8> { symbols.filter(symbol => symbol is '/' | '.') }

// What's written before each beat, and then what's written after the last.
pub spec fn marks_in(symbols: [u8]) -> List<List<u8>> {
  symbols.split_where(symbol => symbol is '/' | '.')
}

// How far a mark takes the words back, or none if it's neither a step nor empty.
pub spec fn step_of(mark: [u8]) -> Int? {
  if mark.size == 0 { return 0 }
  if mark[0] == '<' and mark[1..].parse_digits(10) is some(back) and back >= 1 {
    back
  } else {
    none
  }
}

// The place that a beat sings is the beats before it, less the numbers of the steps before it.
pub spec fn place_of(marks: [[u8]], at: Int) -> Int {
  if 0 <= at < marks.size { at - marks[..at + 1].sum(mark => step_of(mark) else 0) } else { at }
}

pub spec fn are_marks(marks: [[u8]]) -> Bool {
  last_beat = marks.size - 2
  last_beat >= 0
    and marks[0].size == 0
    and marks[last_beat + 1].size == 0
    and every at in 0..last_beat + 1 {
      step_of(marks[at]) is not none and 0 <= place_of(marks, at) <= place_of(marks, last_beat)
    }
}

pub spec fn are_symbols(symbols: [u8]) -> Bool {
  1 <= beats_in(symbols).size <= max_beats and are_marks(marks_in(symbols))
}

pub spec fn is_phrase(word: [u8], taken: Int) -> Bool {
  line_of(word, taken) is not none and are_symbols(symbols_of(word))
}

spec fn are_beats_of(beats: [Beat], symbols: [u8]) -> Bool {
  beats.size == symbols.size
    and every at, beat in beats { (beat is :strong) == (symbols[at] == '/') }
}

pub spec fn is_sung_as(phrase: Phrase, symbols: [u8]) -> Bool {
  marks = marks_in(symbols)
  are_beats_of(phrase.beats, beats_in(symbols))
    and marks.size == phrase.beats.size + 1
    and phrase.length() == phrase.beats.size - marks.sum(mark => step_of(mark) else 0)
    and phrase.has_steps() == (any mark in marks { mark.size > 0 })
    and every at in 0..phrase.beats.size {
      phrase.place(at) == place_of(marks, at) and step_of(marks[at]) == phrase.step_before(at)
    }
}

pub spec fn is_read_as(word: [u8], taken: Int, phrase: Phrase) -> Bool {
  line_of(word, taken) == phrase.line and is_sung_as(phrase, symbols_of(word))
}

// ## Tunes

pub spec fn is_tune(words: [[u8]]) -> Bool {
  as_played(words) is some(played)
    and 1 <= played.size <= max_phrases
    and every at, word in played { is_phrase(word, lines_taken(played[..at])) }
}

pub spec fn is_played_as_written(tune: Tune, words: [[u8]]) -> Bool {
  as_played(words) is some(played)
    and tune.phrases.size == played.size
    and tune.line_count == lines_taken(played)
    and every at, word in played {
      is_read_as(word, lines_taken(played[..at]), tune.phrases[at])
    }
}

// ## What must never go wrong

// A marked repeat is always taken, wherever it is, and nothing around it is disturbed.
pub proof fn repeat_is_taken(before: [[u8]], passage: [[u8]], after: [[u8]]) {
  require passage.size > 0, not passage.any(is_sign)
  decreases before.size
  claim if as_played(before) is some(start) and as_played(after) is some(end) {
    as_played(before + ["|:"] + passage + [":|"] + after) is some(played)
      and played == start + passage + passage + end
  }

  if before.size > 0 {
    if not is_sign(before[0]) {
      repeat_is_taken(before[1..], passage, after)
    } else if before[1..].find_where(is_sign) is some(end) {
      repeat_is_taken(before[end + 2..], passage, after)
    }
  }
}
