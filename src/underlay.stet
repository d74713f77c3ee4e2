// Sets one line of words to one phrase of music. If the line has more syllables than the phrase
// takes, the choice of which optional ones to drop moves the stresses of the rest.
part proofs/underlay

import ./hymns { Line, max_syllables, Stress, Syllable }
import ./stepping
import ./tunes { Beat, Phrase }

pub table is_awkward(stress: Stress, beat: Beat) -> Bool {
  :stressed   | :weak   => true
  :unstressed | :strong => true
  _           | _       => false
}

// ## What a setting is

// There's a syllable for every place, and a place for every syllable that isn't optional.
pub spec fn line_fits(line: [Syllable], length: Int) -> Bool {
  line.count(syllable => not syllable.is_optional) <= length <= line.size
}

// A setting gives each place the position of its syllable in the line. The syllables stay in order,
// and only optional ones are left out.
pub spec fn is_setting(line: [Syllable], length: Int, sung: [Int]) -> Bool {
  sung.size == length
    and every position in sung { 0 <= position < line.size }
    and every later in 0..sung.size {
      every earlier in 0..later { sung[earlier] < sung[later] }
    }
    and every position in 0..line.size { line[position].is_optional or sung.has(position) }
}

// Every beat counts, so a syllable that's sung twice may be awkward twice.
pub spec fn awkward_count(line: [Syllable], phrase: Phrase, sung: [Int]) -> Int {
  range_list(0, phrase.beats.size).count(at => is_awkward_at(line, phrase, sung, at))
}

pub spec fn is_awkward_at(line: [Syllable], phrase: Phrase, sung: [Int], at: Int) -> Bool {
  sung.get(phrase.place(at)) is some(position) and clashes(line, phrase.beats, position, at)
}

// Whether the syllable at `position` is awkward on the beat at `at`.
pub spec fn clashes(line: [Syllable], beats: [Beat], position: Int, at: Int) -> Bool {
  line.get(position) is some(syllable)
    and beats.get(at) is some(beat)
    and ((syllable.stress is :stressed and beat is :weak)
      or (syllable.stress is :unstressed and beat is :strong))
}

// Whether the syllables that are sung on both sides of a gap are of one word. Gap n is just before
// place n.
pub spec fn is_in_word(line: [Syllable], sung: [Int], gap: Int) -> Bool {
  sung.get(gap - 1) is some(before)
    and sung.get(gap) is some(after)
    and every position in before..after { line.get(position)?.ends_word == false }
}

// Whether there's a step just before the beat at `at` that leaves off, or takes up again, in a
// word.
pub spec fn splits_word(line: [Syllable], phrase: Phrase, sung: [Int], at: Int) -> Bool {
  phrase.step_before(at) > 0
    and (is_in_word(line, sung, phrase.place(at - 1) + 1)
      or is_in_word(line, sung, phrase.place(at)))
}

pub spec fn split_count(line: [Syllable], phrase: Phrase, sung: [Int]) -> Int {
  range_list(0, phrase.beats.size).count(at => splits_word(line, phrase, sung, at))
}

// The splits and the awkward stresses of the best setting. `set_line` reaches these numbers, and
// `no_setting_is_better` shows that nothing beats them.
pub spec fn fewest_splits(line: [Syllable], phrase: Phrase) -> Int {
  if phrase.has_steps() { stepping.fewest_splits(line, phrase) } else { 0 }
}

pub spec fn fewest_awkward(line: [Syllable], phrase: Phrase) -> Int {
  if phrase.has_steps() {
    stepping.fewest_awkward(line, phrase)
  } else {
    fewest_straight(line, phrase.beats)
  }
}

pub proof fn no_setting_is_better(line: Line, phrase: Phrase, sung: [Int]) {
  require is_setting(line, phrase.length(), sung)
  claim line_fits(line, phrase.length())
  claim fewest_splits(line, phrase) <= split_count(line, phrase, sung)
  claim if fewest_splits(line, phrase) == split_count(line, phrase, sung) {
    fewest_awkward(line, phrase) <= awkward_count(line, phrase, sung)
  }

  if phrase.has_steps() {
    stepping.no_setting_costs_less(line, phrase, sung)
  } else {
    straight_counts(line, phrase, sung)
    prefix_cost_is_least(line, phrase.beats, sung, phrase.beats.size, line.size)
    prefix_cost_exists(line, phrase.beats, phrase.beats.size, line.size - phrase.beats.size)
  }
}

// Going back from the end of the line, the first syllable that only one of them drops is dropped by
// `sung`.
pub spec fn drops_later(sung: [Int], other: [Int]) -> Bool {
  sung.size == other.size and every at in 0..sung.size {
    sung[at] <= other[at] or any later in at + 1..sung.size { sung[later] < other[later] }
  }
}

// No setting that's as good drops later syllables.
pub spec fn wins_ties(line: [Syllable], phrase: Phrase, sung: [Int]) -> Bool {
  every other: List<Int> {
    if is_setting(line, phrase.length(), other)
        and split_count(line, phrase, other) <= split_count(line, phrase, sung)
        and awkward_count(line, phrase, other) <= awkward_count(line, phrase, sung) {
      drops_later(sung, other)
    }
  }
}

// No setting that's as good gives any beat an earlier syllable. That's more than `wins_ties` says,
// and a phrase with steps may have no such setting.
pub spec fn drops_latest(line: [Syllable], phrase: Phrase, sung: [Int]) -> Bool {
  every other: List<Int> {
    if is_setting(line, phrase.length(), other)
        and awkward_count(line, phrase, other) <= awkward_count(line, phrase, sung) {
      sung.size == other.size and every at in 0..sung.size { sung[at] <= other[at] }
    }
  }
}

pub proof fn spare_syllables_go_unsung(line: [Syllable], length: Int, sung: [Int]) {
  require is_setting(line, length, sung)
  claim range_list(0, line.size).count(position => not sung.has(position)) == line.size - length

  unsung_in_prefix(line, sung, length, line.size)
}

// No split is reported exactly when the singers never break off a word that they've begun, or come
// in partway through one.
pub proof fn splits_are_broken_words(line: [Syllable], phrase: Phrase, sung: [Int]) {
  require is_setting(line, phrase.length(), sung)
  claim (split_count(line, phrase, sung) == 0) == every at in 1..phrase.beats.size {
    (last, next) = (phrase.place(at - 1), phrase.place(at))
    next == last + 1
      or (not are_of_one_word(line, sung, last, last + 1)
        and not are_of_one_word(line, sung, next - 1, next))
  }
}

spec fn are_of_one_word(line: [Syllable], sung: [Int], first: Int, second: Int) -> Bool {
  sung.get(first) is some(start)
    and sung.get(second) is some(end)
    and 0 <= start <= end <= line.size
    and line[start..end].count(syllable => syllable.ends_word) == 0
}

// It's a setting, and its counts are its own.
pub spec fn is_counted(line: [Syllable], phrase: Phrase, setting: Setting) -> Bool {
  is_setting(line, phrase.length(), setting.sung)
    and setting.splits == split_count(line, phrase, setting.sung)
    and setting.awkward == awkward_count(line, phrase, setting.sung)
}

// ## Finding the best one

pub data Setting { sung: List<Int>, awkward: Size, splits: Size = 0 }

// Returns the setting with the fewest splits, and then the fewest awkward stresses. In a tie, it
// drops later syllables.
pub fn set_line(line: Line, phrase: Phrase) -> Setting? {
  claim (result is not none) == line_fits(line, phrase.length())
  claim if result is some(setting) {
    is_counted(line, phrase, setting)
      and setting.splits == fewest_splits(line, phrase)
      and setting.awkward == fewest_awkward(line, phrase)
  }

  claim if result is some(setting) { wins_ties(line, phrase, setting.sung) }
  claim if result is some(setting) and not phrase.has_steps() {
    drops_latest(line, phrase, setting.sung)
  }

  if phrase.has_steps() { stepping.set_line(line, phrase) } else { set_straight(line, phrase) }
}

// ## A phrase without steps

// `costs[filled][dropped]` is the fewest awkward stresses with which the first `filled + dropped`
// syllables can fill the first `filled` beats, or none if they can't.
type Costs = [[u8?; max_syllables + 1]; max_syllables + 1]

// Nothing can be split here, so one small table is enough.
fn set_straight(line: Line, phrase: Phrase) -> Setting? {
  proved require not phrase.has_steps()
  claim (result is not none) == line_fits(line, phrase.length())
  claim if result is some(setting) {
    is_counted(line, phrase, setting)
      and setting.splits == 0
      and setting.awkward == fewest_straight(line, phrase.beats)
  }

  claim if result is some(setting) { drops_latest(line, phrase, setting.sung) }

  beats = phrase.beats
  if beats.size > line.size { return none }
  proof prefix_cost_exists(line, beats, beats.size, line.size - beats.size)
  costs = find_costs(line, beats)
  awkward = try costs[beats.size][line.size - beats.size]
  sung = trace_back(line, beats, costs)
  proof straight_counts(line, phrase, sung)
  proof eager_drops_are_latest(line, phrase, sung)
  Setting { sung, awkward }
}

fn find_costs(line: Line, beats: [Beat]) -> Costs {
  require beats.size <= line.size
  claim has_costs(result, line, beats, beats.size + 1)

  var costs: Costs = [[none; max_syllables + 1]; max_syllables + 1]
  for filled in 0..beats.size + 1 {
    for dropped in 0..line.size - beats.size + 1 {
      var cost: u8? = if filled + dropped == 0 { 0 } else { none }
      if filled > 0 and costs[filled - 1][dropped] is some(before) {
        clash = is_awkward(line[filled + dropped - 1].stress, beats[filled - 1])
        cost = if clash { before + 1 } else { before }
      }

      if dropped > 0
          and line[filled + dropped - 1].is_optional
          and costs[filled][dropped - 1] is some(before) {
        cost = min(cost else before, before)
      }

      costs[filled][dropped] = cost
    }
  }

  costs
}

// Follows the cheapest choices from the end of the line back to its start.
fn trace_back(line: Line, beats: [Beat], costs: Costs) -> List<Int> {
  proved require beats.size <= line.size and has_costs(costs, line, beats, beats.size + 1)
  proved require costs[beats.size][line.size - beats.size] is not none
  claim is_setting(line, beats.size, result)
  claim straight_awkward(line, beats, result) == fewest_straight(line, beats)
  claim every at in 0..result.size { must_sing(line, beats, result[at], at) }

  var sung = List.filled(beats.size, 0), filled = beats.size
  for position in reverse 0..line.size {
    invariant 0 <= filled <= beats.size and 0 <= position - filled <= line.size - beats.size
    invariant every at in filled..sung.size { position <= sung[at] < line.size }
    invariant every at in filled..sung.size { must_sing(line, beats, sung[at], at) }
    invariant every later in filled..sung.size {
      every earlier in filled..later { sung[earlier] < sung[later] }
    }

    invariant every done in position..line.size {
      line[done].is_optional or any at in filled..sung.size { sung[at] == done }
    }

    invariant prefix_cost(line, beats, filled, position - filled) is some(rest)
      and rest + range_list(filled, sung.size).count(at => clashes(line, beats, sung[at], at))
        == fewest_straight(line, beats)

    dropped = position + 1 - filled
    is_dropped = dropped > 0
      and line[position].is_optional
      and costs[filled][dropped - 1] == costs[filled][dropped]
    if not is_dropped {
      spec previous = sung
      filled -= 1
      sung[filled] = position
      proof count_with_one_more(line, beats, previous, sung, filled)
    }
  }

  sung
}
