// Why the table of costs leads to the best setting.
part of underlay

// What the table holds. The last syllable of a prefix is either sung to its last beat or dropped.
spec fn prefix_cost(line: [Syllable], beats: [Beat], filled: Int, dropped: Int) -> Int? {
  decreases filled + dropped
  claim if result is some(cost) { 0 <= cost <= filled }

  if filled < 0 or dropped < 0 or filled + dropped > line.size { return none }
  if filled + dropped == 0 { return 0 }
  last = filled + dropped - 1
  if_dropped = if line[last].is_optional {
    prefix_cost(line, beats, filled, dropped - 1)
  } else {
    none
  }

  before = prefix_cost(line, beats, filled - 1, dropped) else return if_dropped
  if_sung = if clashes(line, beats, last, filled - 1) { before + 1 } else { before }
  min(if_dropped else if_sung, if_sung)
}

spec fn has_cost(costs: Costs, line: [Syllable], beats: [Beat], filled: Int, dropped: Int) -> Bool {
  if not (0 <= filled <= max_syllables and 0 <= dropped <= max_syllables) { return false }
  cost = costs[filled][dropped] else return prefix_cost(line, beats, filled, dropped) is none
  prefix_cost(line, beats, filled, dropped) is some(exact) and exact == cost
}

spec fn has_costs(costs: Costs, line: [Syllable], beats: [Beat], rows: Int) -> Bool {
  every filled in 0..rows {
    every dropped in 0..line.size - beats.size + 1 { has_cost(costs, line, beats, filled, dropped) }
  }
}

proof fn prefix_cost_exists(line: [Syllable], beats: [Beat], filled: Int, dropped: Int) {
  require filled >= 0, dropped >= 0, filled + dropped <= line.size
  decreases filled + dropped
  claim (prefix_cost(line, beats, filled, dropped) is not none)
    == (line[..filled + dropped].count(syllable => not syllable.is_optional) <= filled)

  if filled > 0 { prefix_cost_exists(line, beats, filled - 1, dropped) }
  if dropped > 0 { prefix_cost_exists(line, beats, filled, dropped - 1) }
}

// A setting that fills `filled` beats from the syllables before `end` costs no less than the table
// says.
proof fn prefix_cost_is_least(line: [Syllable], beats: [Beat], sung: [Int], filled: Int, end: Int) {
  require is_setting(line, beats, sung), 0 <= filled <= sung.size, 0 <= end <= line.size
  require every at in 0..sung.size { (sung[at] < end) == (at < filled) }
  decreases end
  claim prefix_cost(line, beats, filled, end - filled) is some(cost)
    and cost <= range_list(0, filled).count(at => clashes(line, beats, sung[at], at))

  if end > 0 {
    if filled > 0 and sung[filled - 1] == end - 1 {
      prefix_cost_is_least(line, beats, sung, filled - 1, end - 1)
    } else {
      prefix_cost_is_least(line, beats, sung, filled, end - 1)
    }
  }
}

proof fn count_with_one_more(
  line: [Syllable],
  beats: [Beat],
  previous: [Int],
  sung: [Int],
  first: Int,
) {
  require 0 <= first < sung.size, previous.size == sung.size
  require every at in first + 1..sung.size { sung[at] == previous[at] }
  claim range_list(first, sung.size).count(at => clashes(line, beats, sung[at], at))
    == range_list(first + 1, sung.size).count(at => clashes(line, beats, previous[at], at))
      + if clashes(line, beats, sung[first], first) { 1 } else { 0 }
}
