// Sets one line of words to one phrase of music. If the line has more syllables than the phrase
// takes, the choice of which optional ones to drop moves the stresses of the rest.
part proofs/underlay

import ./hymns { Line, max_syllables, Stress, Syllable }
import ./stepping
import ./tunes { Beat, Phrase }

pub table is_awkward(stress: Stress, beat: Beat) -> Bool {
  :stressed   | :weak   => true
  :unstressed | :strong => true
  _           | _       => false
}

// ## What a setting is

// There's a syllable for every place, and a place for every syllable that isn't optional.
pub spec fn line_fits(line: [Syllable], length: Int) -> Bool {
  line.count(syllable => not syllable.is_optional) <= length <= line.size
}

// A setting gives each place the position of its syllable in the line. The syllables stay in order,
// and only optional ones are left out.
pub spec fn is_setting(line: [Syllable], length: Int, sung: [Int]) -> Bool {
  sung.size == length
    and every position in sung { 0 <= position < line.size }
    and every later in 0..sung.size {
      every earlier in 0..later { sung[earlier] < sung[later] }
    }
    and every position in 0..line.size { line[position].is_optional or sung.has(position) }
}

pub spec fn awkward_count(line: [Syllable], beats: [Beat], sung: [Int]) -> Int {
  range_list(0, sung.size).count(at => clashes(line, beats, sung[at], at))
}

// Whether the syllable at `position` is awkward on the beat at `at`.
pub spec fn clashes(line: [Syllable], beats: [Beat], position: Int, at: Int) -> Bool {
  line.get(position) is some(syllable)
    and beats.get(at) is some(beat)
    and ((syllable.stress is :stressed and beat is :weak)
      or (syllable.stress is :unstressed and beat is :strong))
}

// Whether the syllables that are sung on both sides of a gap are of one word. Gap n is just before
// place n.
pub spec fn is_in_word(line: [Syllable], sung: [Int], gap: Int) -> Bool {
  sung.get(gap - 1) is some(before)
    and sung.get(gap) is some(after)
    and every position in before..after { line.get(position)?.ends_word == false }
}

// Whether there's a step just before the beat at `at` that leaves off, or takes up again, in a
// word.
pub spec fn splits_word(line: [Syllable], phrase: Phrase, sung: [Int], at: Int) -> Bool {
  phrase.step_before(at) > 0
    and (is_in_word(line, sung, phrase.place(at - 1) + 1)
      or is_in_word(line, sung, phrase.place(at)))
}

// The awkward stresses of the best setting. `set_line` reaches this number, and
// `no_setting_is_better` shows that nothing beats it.
pub spec fn fewest_awkward(line: [Syllable], beats: [Beat]) -> Int {
  prefix_cost(line, beats, beats.size, line.size - beats.size) else 0
}

pub proof fn no_setting_is_better(line: [Syllable], beats: [Beat], sung: [Int]) {
  require is_setting(line, beats.size, sung)
  claim line_fits(line, beats.size)
  claim fewest_awkward(line, beats) <= awkward_count(line, beats, sung)

  prefix_cost_is_least(line, beats, sung, beats.size, line.size)
  prefix_cost_exists(line, beats, beats.size, line.size - beats.size)
}

// No setting that's as good gives any beat an earlier syllable.
pub spec fn drops_latest(line: [Syllable], beats: [Beat], sung: [Int]) -> Bool {
  every other: List<Int> {
    if is_setting(line, beats.size, other)
        and awkward_count(line, beats, other) <= awkward_count(line, beats, sung) {
      every at in 0..sung.size { sung[at] <= other[at] }
    }
  }
}

pub proof fn spare_syllables_go_unsung(line: [Syllable], beats: [Beat], sung: [Int]) {
  require is_setting(line, beats.size, sung)
  claim range_list(0, line.size).count(position => not sung.has(position)) == line.size - beats.size

  unsung_in_prefix(line, beats, sung, beats.size, line.size)
}

// ## Finding the best one

pub data Setting { sung: List<Int>, awkward: Size, splits: Size = 0 }

// Returns the setting with the fewest splits, and then the fewest awkward stresses. In a tie, it
// drops later syllables.
pub fn set_line(line: Line, phrase: Phrase) -> Setting? {
  if phrase.has_steps() {
    stepping.set_line(line, phrase)
  } else {
    set_straight(line, phrase.beats)
  }
}

// ## A phrase without steps

// `costs[filled][dropped]` is the fewest awkward stresses with which the first `filled + dropped`
// syllables can fill the first `filled` beats, or none if they can't.
type Costs = [[u8?; max_syllables + 1]; max_syllables + 1]

// Nothing can be split here, so one small table is enough.
fn set_straight(line: Line, beats: [Beat]) -> Setting? {
  claim (result is not none) == line_fits(line, beats.size)
  claim if result is some(setting) {
    is_setting(line, beats.size, setting.sung)
      and setting.awkward == awkward_count(line, beats, setting.sung)
      and setting.awkward == fewest_awkward(line, beats)
  }

  claim if result is some(setting) { drops_latest(line, beats, setting.sung) }

  if beats.size > line.size { return none }
  proof prefix_cost_exists(line, beats, beats.size, line.size - beats.size)
  costs = find_costs(line, beats)
  awkward = try costs[beats.size][line.size - beats.size]
  sung = trace_back(line, beats, costs)
  proof eager_drops_are_latest(line, beats, sung)
  Setting { sung, awkward }
}

fn find_costs(line: Line, beats: [Beat]) -> Costs {
  require beats.size <= line.size
  claim has_costs(result, line, beats, beats.size + 1)

  var costs: Costs = [[none; max_syllables + 1]; max_syllables + 1]
  for filled in 0..beats.size + 1 {
    for dropped in 0..line.size - beats.size + 1 {
      var cost: u8? = if filled + dropped == 0 { 0 } else { none }
      if filled > 0 and costs[filled - 1][dropped] is some(before) {
        clash = is_awkward(line[filled + dropped - 1].stress, beats[filled - 1])
        cost = if clash { before + 1 } else { before }
      }

      if dropped > 0
          and line[filled + dropped - 1].is_optional
          and costs[filled][dropped - 1] is some(before) {
        cost = min(cost else before, before)
      }

      costs[filled][dropped] = cost
    }
  }

  costs
}

// Follows the cheapest choices from the end of the line back to its start.
fn trace_back(line: Line, beats: [Beat], costs: Costs) -> List<Int> {
  proved require beats.size <= line.size and has_costs(costs, line, beats, beats.size + 1)
  proved require costs[beats.size][line.size - beats.size] is not none
  claim is_setting(line, beats.size, result)
  claim awkward_count(line, beats, result) == fewest_awkward(line, beats)
  claim every at in 0..result.size { must_sing(line, beats, result[at], at) }

  var sung = List.filled(beats.size, 0), filled = beats.size
  for position in reverse 0..line.size {
    invariant 0 <= filled <= beats.size and 0 <= position - filled <= line.size - beats.size
    invariant every at in filled..sung.size { position <= sung[at] < line.size }
    invariant every at in filled..sung.size { must_sing(line, beats, sung[at], at) }
    invariant every later in filled..sung.size {
      every earlier in filled..later { sung[earlier] < sung[later] }
    }

    invariant every done in position..line.size {
      line[done].is_optional or any at in filled..sung.size { sung[at] == done }
    }

    invariant prefix_cost(line, beats, filled, position - filled) is some(rest)
      and rest + range_list(filled, sung.size).count(at => clashes(line, beats, sung[at], at))
        == fewest_awkward(line, beats)

    dropped = position + 1 - filled
    is_dropped = dropped > 0
      and line[position].is_optional
      and costs[filled][dropped - 1] == costs[filled][dropped]
    if not is_dropped {
      spec previous = sung
      filled -= 1
      sung[filled] = position
      proof count_with_one_more(line, beats, previous, sung, filled)
    }
  }

  sung
}
