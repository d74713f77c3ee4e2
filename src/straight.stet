// Chooses the syllables to drop for a phrase without steps. Nothing can be split there, so one
// small table is enough.
part proofs/straight

import ./hymns { Line, max_syllables, Syllable }
import ./tunes { Beat, Phrase }
import ./underlay {
  awkward_count, clashes, is_awkward, is_counted, is_setting, line_fits, Setting, split_count,
}

// `costs[filled][dropped]` is the fewest awkward stresses with which the first `filled + dropped`
// syllables can fill the first `filled` beats, or none if they can't.
type Costs = [[u8?; max_syllables + 1]; max_syllables + 1]

pub spec fn fewest_awkward(line: [Syllable], beats: [Beat]) -> Int {
  prefix_cost(line, beats, beats.size, line.size - beats.size) else 0
}

// No setting that's as good gives any beat an earlier syllable. This is how the solver here keeps
// the rule for ties, `underlay.wins_ties`. A phrase with steps may have no such setting.
pub spec fn drops_latest(line: [Syllable], phrase: Phrase, sung: [Int]) -> Bool {
  every other: List<Int> {
    if is_setting(line, phrase.length(), other)
        and awkward_count(line, phrase, other) <= awkward_count(line, phrase, sung) {
      sung.size == other.size and every at in 0..sung.size { sung[at] <= other[at] }
    }
  }
}

pub fn set_line(line: Line, phrase: Phrase) -> Setting? {
  proved require not phrase.has_steps()
  claim (result is not none) == line_fits(line, phrase.length())
  claim if result is some(setting) {
    is_counted(line, phrase, setting)
      and setting.splits == 0
      and setting.awkward == fewest_awkward(line, phrase.beats)
  }

  claim if result is some(setting) { drops_latest(line, phrase, setting.sung) }

  beats = phrase.beats
  if beats.size > line.size { return none }
  proof prefix_cost_exists(line, beats, beats.size, line.size - beats.size)
  costs = find_costs(line, beats)
  awkward = try costs[beats.size][line.size - beats.size]
  sung = trace_back(line, beats, costs)
  proof straight_counts(line, phrase, sung)
  proof eager_drops_are_latest(line, phrase, sung)
  Setting { sung, awkward }
}

fn find_costs(line: Line, beats: [Beat]) -> Costs {
  require beats.size <= line.size
  claim has_costs(result, line, beats, beats.size + 1)

  var costs: Costs = [[none; max_syllables + 1]; max_syllables + 1]
  for filled in 0..beats.size + 1 {
    for dropped in 0..line.size - beats.size + 1 {
      var cost: u8? = if filled + dropped == 0 { 0 } else { none }
      if filled > 0 and costs[filled - 1][dropped] is some(before) {
        clash = is_awkward(line[filled + dropped - 1].stress, beats[filled - 1])
        cost = if clash { before + 1 } else { before }
      }

      if dropped > 0
          and line[filled + dropped - 1].is_optional
          and costs[filled][dropped - 1] is some(before) {
        cost = min(cost else before, before)
      }

      costs[filled][dropped] = cost
    }
  }

  costs
}

// Follows the cheapest choices from the end of the line back to its start.
fn trace_back(line: Line, beats: [Beat], costs: Costs) -> List<Int> {
  proved require beats.size <= line.size and has_costs(costs, line, beats, beats.size + 1)
  proved require costs[beats.size][line.size - beats.size] is not none
  claim is_setting(line, beats.size, result)
  claim straight_awkward(line, beats, result) == fewest_awkward(line, beats)
  claim every at in 0..result.size { must_sing(line, beats, result[at], at) }

  var sung = List.filled(beats.size, 0), filled = beats.size
  for position in reverse 0..line.size {
    invariant 0 <= filled <= beats.size and 0 <= position - filled <= line.size - beats.size
    invariant every at in filled..sung.size { position <= sung[at] < line.size }
    invariant every at in filled..sung.size { must_sing(line, beats, sung[at], at) }
    invariant every later in filled..sung.size {
      every earlier in filled..later { sung[earlier] < sung[later] }
    }

    invariant every done in position..line.size {
      line[done].is_optional or any at in filled..sung.size { sung[at] == done }
    }

    invariant prefix_cost(line, beats, filled, position - filled) is some(rest)
      and rest + range_list(filled, sung.size).count(at => clashes(line, beats, sung[at], at))
        == fewest_awkward(line, beats)

    dropped = position + 1 - filled
    is_dropped = dropped > 0
      and line[position].is_optional
      and costs[filled][dropped - 1] == costs[filled][dropped]
    if not is_dropped {
      spec previous = sung
      filled -= 1
      sung[filled] = position
      proof count_with_one_more(line, beats, previous, sung, filled)
    }
  }

  sung
}
