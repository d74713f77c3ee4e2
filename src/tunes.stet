// A tune, as the beats that words are sung to, with its meter and its reader. tune_notation.stet
// says what the notation means.
part proofs/tunes

import bytes { Bytes }
import unicode
import ./names { Title }
import ./replies { Refusal, refusal }
import ./tune_notation as notation

pub const max_phrases = 24
pub const max_beats = 24  // in one phrase

// A beat takes one syllable, however many notes it has.
pub table Beat | symbol: Str {
  strong       | "/"
  weak         | "."
}

// The music for one line of a verse. Lines count from 0.
//
// A syllable's place is its position among those of the line that aren't dropped. If the phrase has
// steps back, `places` has the place that each beat sings. Otherwise it's empty, since each beat
// then sings the place of its own number. That's also how a tune that was saved before there were
// steps is read back, so such a phrase has just one form.
pub data Phrase { line: Size, beats: List<Beat>, places: List<u8> = [] }
  where 1 <= beats.size <= max_beats
    and (places.is_empty() or (places.size == beats.size and are_stepped(places)))

// The words go on by one syllable at a time, step back at least once, and end at their furthest.
fn are_stepped(places: [u8]) -> Bool {
  (every at, place in places { place <= at and place <= places[places.size - 1] })
    and (every at in 1..places.size { places[at] <= Int(places[at - 1]) + 1 })
    and any at in 1..places.size { places[at] <= places[at - 1] }
}

pub fn Phrase.has_steps(self) -> Bool { not @places.is_empty() }

// The place of the syllable that's sung to the beat at `at`.
pub fn Phrase.place(self, at: Int) -> Int {
  if @places.get(at) is some(place) { place } else { at }
}

// How many syllables the phrase takes.
pub fn Phrase.length(self) -> Int { @place(@beats.size - 1) + 1 }

// How many syllables the words go back just before the beat at `at`, which is 0 if there's no step.
pub fn Phrase.step_before(self, at: Int) -> Int {
  if 0 < at < @places.size { @place(at - 1) + 1 - @place(at) } else { 0 }
}

// The words start at the first place and skip none, so every syllable that's kept gets a beat. From
// one beat to the next, they go on by one syllable, less any step.
pub proof fn every_place_is_sung(phrase: Phrase, place: Int) {
  require 0 <= place < phrase.length()
  claim any at in 0..phrase.beats.size { phrase.place(at) == place }
  claim phrase.place(0) == 0 and every at in 1..phrase.beats.size {
    phrase.step_before(at) >= 0
      and phrase.place(at) == phrase.place(at - 1) + 1 - phrase.step_before(at)
  }
}

// The phrases are in the order that they're sung, with all repeats written out. They sing every
// line of a verse of `line_count` lines, and may sing some of them again.
pub data Tune { name: Title, line_count: Size, phrases: List<Phrase> }
  where 1 <= phrases.size <= max_phrases
    and every phrase in phrases { phrase.line < line_count }
    and every line in 0..line_count {
      any phrase in phrases { phrase.line == line }
    }

pub Tune is Bytes

// Lines are first sung in the verse's order.
pub spec fn are_in_order(phrases: [Phrase]) -> Bool {
  every at, phrase in phrases {
    every line in 0..phrase.line {
      any earlier in 0..at { phrases[earlier].line == line }
    }
  }
}

spec fn is_first_singing(phrases: [Phrase], at: Int) -> Bool {
  0 <= at < phrases.size and every earlier in 0..at { phrases[earlier].line != phrases[at].line }
}

// ## Meter

// Each line's length when it's first sung, and whether any line or part of one is sung again.
pub data Meter { lengths: List<Int>, has_repeat: Bool }

pub fn Tune.meter(self) -> Meter {
  claim if are_in_order(@phrases) {
    result.lengths.size == @line_count and every at, phrase in @phrases {
      if is_first_singing(@phrases, at) { result.lengths[phrase.line] == phrase.length() }
    }
  }

  claim if are_in_order(@phrases) {
    result.has_repeat
      == ((any at in 0..@phrases.size { not is_first_singing(@phrases, at) })
        or any phrase in @phrases { phrase.has_steps() })
  }

  var lengths = List<Int>()
  for at, phrase in @phrases {
    invariant every line in 0..lengths.size {
      any earlier in 0..at { @phrases[earlier].line == line }
    }

    invariant if are_in_order(@phrases) {
      every earlier in 0..at {
        @phrases[earlier].line < lengths.size
          and if is_first_singing(@phrases, earlier) {
            lengths[@phrases[earlier].line] == @phrases[earlier].length()
          }
      }
    }

    invariant if are_in_order(@phrases) {
      lengths.size <= at
        and (lengths.size < at) == any earlier in 0..at { not is_first_singing(@phrases, earlier) }
    }

    if phrase.line == lengths.size { lengths.push(phrase.length()) }
  }

  has_repeat = @phrases.size > @line_count or @phrases.any(phrase => phrase.has_steps())
  Meter { lengths, has_repeat }
}

// Returns the meter as a hymnal prints it, such as "8.6.8.6 (CM) with repeat".
pub fn Meter.label(self) -> Text {
  var label = @lengths.map(length => "{length}").join(".")
  if customary_name(label) is some(name) { label.add(" ({name})") }
  if @has_repeat { label.add(" with repeat") }
  label
}

table customary_name(lengths: Str) -> Text? {
  "6.6.8.6"         => "SM"
  "8.6.8.6"         => "CM"
  "8.8.8.8"         => "LM"
  "6.6.8.6.6.6.8.6" => "SMD"
  "8.6.8.6.8.6.8.6" => "CMD"
  "8.8.8.8.8.8.8.8" => "LMD"
  else              => none
}

// ## Reading it

// Reads a tune from these parts, which are separated by spaces or line breaks:
//
//     ./././       a phrase, for the next line of the verse
//     4=./././     a phrase that sings line 4 again
//     ././<2./     a phrase whose words step back 2 syllables, and carry on from there
//     |: and :|    repeat signs, around phrases that are played twice
pub fn parse(name: Title, lines: [Text]) -> Tune {
  claim succeeds == notation.is_tune(words_of(lines))
  claim if succeeds {
    result.name == name and notation.is_played_as_written(result, words_of(lines))
  }

  claim if succeeds { are_in_order(result.phrases) }

  var phrases = List<Phrase>(), line_count = 0
  played = play_repeats(words_of(lines))
  for at, word in played {
    invariant phrases.size == at
      and at <= max_phrases
      and line_count == notation.lines_taken(played[..at])
    invariant every done in 0..at {
      notation.is_phrase(played[done], notation.lines_taken(played[..done]))
        and notation.is_read_as(played[done], notation.lines_taken(played[..done]), phrases[done])
    }

    invariant every line in 0..line_count {
      any earlier in 0..at { phrases[earlier].line == line }
    }

    if phrases.size == max_phrases {
      fail refusal(:notation, "a tune has at most {max_phrases} phrases, counting its repeats")
    }

    phrase = parse_phrase(word, line_count) catch Refusal(refused) {
      fail refusal(:notation, "phrase {phrases.size + 1} {refused.message}")
    }

    if phrase.line == line_count { line_count += 1 }
    phrases.push(phrase)
  }

  if phrases.is_empty() { fail refusal(:notation, "the tune has no phrases") }
  Tune { name, line_count, phrases }
}

fn words_of(lines: [Text]) -> List<Text> { unicode.words(lines.join(" ")).map(word => "{word}") }

// Returns the phrases as they're played, without the repeat signs.
fn play_repeats(words: [Text]) -> List<Text> {
  claim succeeds == (notation.as_played(words) is not none)
  claim if succeeds {
    notation.as_played(words) is some(expected) and result == expected
  }

  unpaired = refusal(:notation, "repeat signs come in pairs around phrases, as in |: ./ ./ :|")
  var played = List<Text>(), repeat_start: Size? = none
  for at, word in words {
    invariant if repeat_start is some(start) {
      start <= played.size and is_in_repeat(words, at, played[..start], played[start..])
    } else {
      is_played_to(words, at, played)
    }

    match (word, repeat_start) {
      ("|:", none) => repeat_start = played.size
      (":|", some(start)) if start < played.size => {
        played.append(copy played[start..])
        repeat_start = none
      }
      ("|:" | ":|", _) => fail unpaired
      else => played.push(word)
    }
  }

  if repeat_start is not none { fail unpaired }
  played
}

fn parse_phrase(word: Str, lines_sung: Size) -> Phrase {
  claim succeeds == notation.is_phrase(word, lines_sung)
  claim if succeeds { notation.is_read_as(word, lines_sung, result) }

  (before, after) = word.cut('=')
  symbols = after else return parse_music(word, lines_sung)
  if before.parse_digits(10) is some(number) and 1 <= number <= lines_sung {
    return parse_music(symbols, number - 1)
  }

  fail refusal(:notation, "can only repeat a line that has been sung")
}

fn parse_music(symbols: [u8], line: Size) -> Phrase {
  claim succeeds == notation.are_symbols(symbols)
  claim if succeeds { result.line == line and notation.is_sung_as(result, symbols) }

  beats = symbols.filter(is_beat).map(c => if c == '/' { Beat.strong } else { Beat.weak })
  has_steps = symbols.has('<')
  proof notation.marks_are_the_rest(symbols)

  // With steps, `parse_places` reads all that's between the beats, and gives a more exact reason
  // for a stray character. Without them it isn't called, so they have to be caught here.
  if not (1 <= beats.size <= max_beats) or (beats.size != symbols.size and not has_steps) {
    fail refusal(:notation, "isn't 1 to {max_beats} beats, each / or .")
  }

  prove every at in 0..beats.size {
    notation.place_of(notation.marks_in(symbols), at)
      == (if at == 0 { 0 } else { notation.place_of(notation.marks_in(symbols), at - 1) + 1 })
        - (notation.step_of(notation.marks_in(symbols)[at]) else 0)
  } by {
    notation.place_follows(notation.marks_in(symbols), at)
  }

  if not has_steps { return Phrase { line, beats } }
  Phrase { line, beats, places: parse_places(symbols.split_where(is_beat)) }
}

fn is_beat(symbol: u8) -> Bool { symbol is '/' | '.' }

// `marks` has what's written before each beat, and then what's written after the last.
fn parse_places(marks: [[u8]]) -> List<u8> {
  require 2 <= marks.size <= max_beats + 1
  claim succeeds == notation.are_marks(marks)
  claim if succeeds {
    result.size == marks.size - 1
      and every at, place in result { place == notation.place_of(marks, at) }
  }

  if not marks[0].is_empty() or not marks[marks.size - 1].is_empty() {
    fail refusal(:notation, "doesn't begin and end with a beat")
  }

  var places = List<u8>(), next = 0
  for at, mark in marks[..marks.size - 1] {
    invariant places.size == at
      and next == at - marks[..at].sum(each => notation.step_of(each) else 0)
    invariant every done in 0..at {
      notation.step_of(marks[done]) is not none and places[done] == notation.place_of(marks, done)
    }

    back = parse_step(mark)
      else fail refusal(:notation, "has something other than one step, such as <2, between beats")
    if back > next {
      fail refusal(:notation, "steps back past the start of the line")
    }

    places.push(u8(next - back))
    next += 1 - back
  }

  if places.any(place => place >= next) {
    fail refusal(:notation, "doesn't end on the furthest syllable that it reaches")
  }

  places
}

fn parse_step(mark: [u8]) -> Int? {
  claim result == notation.step_of(mark)

  if mark.is_empty() { return 0 }
  back = try (try mark.strip_prefix("<")).parse_digits(10)
  if back >= 1 { back } else { none }
}
