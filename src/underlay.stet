// What it means to set one line of words to one phrase of music. If the line has more syllables
// than the phrase takes, the choice of which optional ones to drop moves the stresses of the rest.
// best_setting.stet makes that choice.
part proofs/underlay

import ./hymns { Stress, Syllable }
import ./tunes { Beat, Phrase }

pub data Setting { sung: List<Int>, splits: Size = 0, awkward: Size }

pub table is_awkward(stress: Stress, beat: Beat) -> Bool {
  :stressed   | :weak   => true
  :unstressed | :strong => true
  _           | _       => false
}

// ## What a setting is

// There's a syllable for every place, and a place for every syllable that isn't optional.
pub spec fn line_fits(line: [Syllable], length: Int) -> Bool {
  line.count(syllable => not syllable.is_optional) <= length <= line.size
}

// A setting gives each place the position of its syllable in the line. The syllables stay in order,
// and only optional ones are left out.
pub spec fn is_setting(line: [Syllable], length: Int, sung: [Int]) -> Bool {
  sung.size == length
    and every position in sung { 0 <= position < line.size }
    and every later in 0..sung.size {
      every earlier in 0..later { sung[earlier] < sung[later] }
    }
    and every position in 0..line.size { line[position].is_optional or sung.has(position) }
}

// Every beat counts, so a syllable that's sung twice may be awkward twice.
pub spec fn awkward_count(line: [Syllable], phrase: Phrase, sung: [Int]) -> Int {
  range_list(0, phrase.beats.size).count(at => is_awkward_at(line, phrase, sung, at))
}

pub spec fn is_awkward_at(line: [Syllable], phrase: Phrase, sung: [Int], at: Int) -> Bool {
  sung.get(phrase.place(at)) is some(position) and clashes(line, phrase.beats, position, at)
}

// Whether the syllable at `position` is awkward on the beat at `at`.
pub spec fn clashes(line: [Syllable], beats: [Beat], position: Int, at: Int) -> Bool {
  line.get(position) is some(syllable)
    and beats.get(at) is some(beat)
    and ((syllable.stress is :stressed and beat is :weak)
      or (syllable.stress is :unstressed and beat is :strong))
}

// Whether the syllables that are sung on both sides of a gap are of one word. Gap n is just before
// place n.
pub spec fn is_in_word(line: [Syllable], sung: [Int], gap: Int) -> Bool {
  sung.get(gap - 1) is some(before)
    and sung.get(gap) is some(after)
    and every position in before..after { line.get(position)?.ends_word == false }
}

// Whether there's a step just before the beat at `at` that leaves off, or takes up again, in a
// word.
pub spec fn splits_word(line: [Syllable], phrase: Phrase, sung: [Int], at: Int) -> Bool {
  phrase.step_before(at) > 0
    and (is_in_word(line, sung, phrase.place(at - 1) + 1)
      or is_in_word(line, sung, phrase.place(at)))
}

pub spec fn split_count(line: [Syllable], phrase: Phrase, sung: [Int]) -> Int {
  range_list(0, phrase.beats.size).count(at => splits_word(line, phrase, sung, at))
}

// Going back from the end of the line, the first syllable that only one of them drops is dropped by
// `sung`.
pub spec fn drops_later(sung: [Int], other: [Int]) -> Bool {
  sung.size == other.size and every at in 0..sung.size {
    sung[at] <= other[at] or any later in at + 1..sung.size { sung[later] < other[later] }
  }
}

// The rule for ties: no setting that's as good drops later syllables.
pub spec fn wins_ties(line: [Syllable], phrase: Phrase, sung: [Int]) -> Bool {
  every other: List<Int> {
    if is_setting(line, phrase.length(), other)
        and split_count(line, phrase, other) <= split_count(line, phrase, sung)
        and awkward_count(line, phrase, other) <= awkward_count(line, phrase, sung) {
      drops_later(sung, other)
    }
  }
}

pub proof fn spare_syllables_go_unsung(line: [Syllable], length: Int, sung: [Int]) {
  require is_setting(line, length, sung)
  claim range_list(0, line.size).count(position => not sung.has(position)) == line.size - length

  unsung_in_prefix(line, sung, length, line.size)
}

// No split is reported exactly when the singers never break off a word that they've begun, or come
// in partway through one.
pub proof fn splits_are_broken_words(line: [Syllable], phrase: Phrase, sung: [Int]) {
  require is_setting(line, phrase.length(), sung)
  claim (split_count(line, phrase, sung) == 0) == every at in 1..phrase.beats.size {
    (last, next) = (phrase.place(at - 1), phrase.place(at))
    next == last + 1
      or (not are_of_one_word(line, sung, last, last + 1)
        and not are_of_one_word(line, sung, next - 1, next))
  }
}

spec fn are_of_one_word(line: [Syllable], sung: [Int], first: Int, second: Int) -> Bool {
  sung.get(first) is some(start)
    and sung.get(second) is some(end)
    and 0 <= start <= end <= line.size
    and line[start..end].count(syllable => syllable.ends_word) == 0
}

// It's a setting, and its counts are its own.
pub spec fn is_counted(line: [Syllable], phrase: Phrase, setting: Setting) -> Bool {
  is_setting(line, phrase.length(), setting.sung)
    and setting.splits == split_count(line, phrase, setting.sung)
    and setting.awkward == awkward_count(line, phrase, setting.sung)
}
