// Why the table of costs leads to the best setting of a phrase without steps.
part of straight

// Each beat sings the place of the same number.
spec fn straight_awkward(line: [Syllable], beats: [Beat], sung: [Int]) -> Int {
  range_list(0, sung.size).count(at => clashes(line, beats, sung[at], at))
}

proof fn straight_counts(line: [Syllable], phrase: Phrase, sung: [Int]) {
  require not phrase.has_steps(), sung.size == phrase.length()
  claim awkward_count(line, phrase, sung) == straight_awkward(line, phrase.beats, sung)
  claim split_count(line, phrase, sung) == 0
}

// What the table holds. The last syllable of a prefix is either sung to its last beat or dropped.
spec fn prefix_cost(line: [Syllable], beats: [Beat], filled: Int, dropped: Int) -> Int? {
  decreases filled + dropped
  claim if result is some(cost) { 0 <= cost <= filled }

  if filled < 0 or dropped < 0 or filled + dropped > line.size { return none }
  if filled + dropped == 0 { return 0 }
  last = filled + dropped - 1
  if_dropped = if line[last].is_optional {
    prefix_cost(line, beats, filled, dropped - 1)
  } else {
    none
  }

  before = prefix_cost(line, beats, filled - 1, dropped) else return if_dropped
  if_sung = if clashes(line, beats, last, filled - 1) { before + 1 } else { before }
  min(if_dropped else if_sung, if_sung)
}

spec fn has_cost(costs: Costs, line: [Syllable], beats: [Beat], filled: Int, dropped: Int) -> Bool {
  if not (0 <= filled <= max_syllables and 0 <= dropped <= max_syllables) { return false }
  cost = costs[filled][dropped] else return prefix_cost(line, beats, filled, dropped) is none
  prefix_cost(line, beats, filled, dropped) is some(exact) and exact == cost
}

spec fn has_costs(costs: Costs, line: [Syllable], beats: [Beat], rows: Int) -> Bool {
  every filled in 0..rows {
    every dropped in 0..line.size - beats.size + 1 { has_cost(costs, line, beats, filled, dropped) }
  }
}

proof fn prefix_cost_exists(line: [Syllable], beats: [Beat], filled: Int, dropped: Int) {
  require filled >= 0, dropped >= 0, filled + dropped <= line.size
  decreases filled + dropped
  claim (prefix_cost(line, beats, filled, dropped) is not none)
    == (line[..filled + dropped].count(syllable => not syllable.is_optional) <= filled)

  if filled > 0 { prefix_cost_exists(line, beats, filled - 1, dropped) }
  if dropped > 0 { prefix_cost_exists(line, beats, filled, dropped - 1) }
}

// A setting that fills `filled` beats from the syllables before `end` costs no less than the table
// says.
proof fn prefix_cost_is_least(line: [Syllable], beats: [Beat], sung: [Int], filled: Int, end: Int) {
  require is_setting(line, beats.size, sung), 0 <= filled <= sung.size, 0 <= end <= line.size
  require every at in 0..sung.size { (sung[at] < end) == (at < filled) }
  decreases end
  claim prefix_cost(line, beats, filled, end - filled) is some(cost)
    and cost <= range_list(0, filled).count(at => clashes(line, beats, sung[at], at))

  if end > 0 {
    if filled > 0 and sung[filled - 1] == end - 1 {
      prefix_cost_is_least(line, beats, sung, filled - 1, end - 1)
    } else {
      prefix_cost_is_least(line, beats, sung, filled, end - 1)
    }
  }
}

pub proof fn no_setting_costs_less(line: Line, phrase: Phrase, sung: [Int]) {
  require not phrase.has_steps(), is_setting(line, phrase.length(), sung)
  claim line_fits(line, phrase.length()) and split_count(line, phrase, sung) == 0
  claim fewest_awkward(line, phrase.beats) <= awkward_count(line, phrase, sung)

  straight_counts(line, phrase, sung)
  prefix_cost_is_least(line, phrase.beats, sung, phrase.beats.size, line.size)
  prefix_cost_exists(line, phrase.beats, phrase.beats.size, line.size - phrase.beats.size)
}

proof fn count_with_one_more(
  line: [Syllable],
  beats: [Beat],
  previous: [Int],
  sung: [Int],
  first: Int,
) {
  require 0 <= first < sung.size, previous.size == sung.size
  require every at in first + 1..sung.size { sung[at] == previous[at] }
  claim range_list(first, sung.size).count(at => clashes(line, beats, sung[at], at))
    == range_list(first + 1, sung.size).count(at => clashes(line, beats, previous[at], at))
      + if clashes(line, beats, sung[first], first) { 1 } else { 0 }
}

// ## Ties

// Dropping the syllable at `position`, and giving the beat at `at` an earlier one, would be worse.
spec fn must_sing(line: [Syllable], beats: [Beat], position: Int, at: Int) -> Bool {
  not (line.get(position) is some(syllable)
    and syllable.is_optional
    and prefix_cost(line, beats, at + 1, position - at - 1)
      == prefix_cost(line, beats, at + 1, position - at))
}

// Every prefix of a best setting is a best one too.
proof fn best_prefix(line: [Syllable], beats: [Beat], sung: [Int], filled: Int, end: Int) {
  require is_setting(line, beats.size, sung), 0 <= filled <= sung.size, 0 <= end <= line.size
  require straight_awkward(line, beats, sung) <= fewest_awkward(line, beats)
  require every at in 0..sung.size { (sung[at] < end) == (at < filled) }
  decreases line.size - end
  claim prefix_cost(line, beats, filled, end - filled) is some(cost)
    and cost == range_list(0, filled).count(at => clashes(line, beats, sung[at], at))

  prefix_cost_is_least(line, beats, sung, filled, end)
  if end < line.size {
    if filled < sung.size and sung[filled] == end {
      best_prefix(line, beats, sung, filled + 1, end + 1)
    } else {
      best_prefix(line, beats, sung, filled, end + 1)
    }
  }
}

// If `other` had an earlier syllable at `at`, it would drop the one that `sung` has to sing there.
proof fn no_earlier_from(line: [Syllable], beats: [Beat], sung: [Int], other: [Int], at: Int) {
  require is_setting(line, beats.size, sung),
    is_setting(line, beats.size, other),
    0 <= at <= sung.size
  require every each in 0..sung.size { must_sing(line, beats, sung[each], each) }
  require straight_awkward(line, beats, other) <= fewest_awkward(line, beats)
  decreases sung.size - at
  claim every each in at..sung.size { sung[each] <= other[each] }

  if at < sung.size {
    no_earlier_from(line, beats, sung, other, at + 1)
    if other[at] < sung[at] {
      best_prefix(line, beats, other, at + 1, sung[at])
      best_prefix(line, beats, other, at + 1, sung[at] + 1)
    }
  }
}

proof fn eager_drops_are_latest(line: [Syllable], phrase: Phrase, sung: [Int]) {
  require not phrase.has_steps(), is_setting(line, phrase.length(), sung)
  require straight_awkward(line, phrase.beats, sung) == fewest_awkward(line, phrase.beats)
  require every at in 0..sung.size { must_sing(line, phrase.beats, sung[at], at) }
  claim drops_latest(line, phrase, sung)

  straight_counts(line, phrase, sung)
  prove every other: List<Int> {
    if is_setting(line, phrase.length(), other)
        and awkward_count(line, phrase, other) <= awkward_count(line, phrase, sung) {
      every at in 0..sung.size { sung[at] <= other[at] }
    }
  } by {
    straight_counts(line, phrase, other)
    no_earlier_from(line, phrase.beats, sung, other, 0)
  }
}
