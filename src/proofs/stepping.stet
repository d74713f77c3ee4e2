// Why the rows of costs lead to the best setting of a phrase with steps.
part of stepping

// ## What the phrase does at each place

// These three count among the phrase's first `beats` beats, and the steps just before them.
spec fn beats_at(phrase: Phrase, place: Int, beat: Beat, beats: Int) -> Int {
  range_list(0, beats).count(at => phrase.place(at) == place and phrase.beats.get(at) == beat)
}

spec fn steps_from(phrase: Phrase, gap: Int, beats: Int) -> Int {
  range_list(0, beats).count(at => leaves_off(phrase, at) == gap)
}

spec fn steps_between(phrase: Phrase, from: Int, to: Int, beats: Int) -> Int {
  range_list(0, beats).count(at => leaves_off(phrase, at) == from and phrase.place(at) == to)
}

// The gap at which the step before the beat at `at` leaves off, or 0 if there's no step.
spec fn leaves_off(phrase: Phrase, at: Int) -> Int {
  if 0 < at < phrase.beats.size and phrase.step_before(at) > 0 {
    phrase.place(at - 1) + 1
  } else {
    0
  }
}

spec fn as_ints(stakes: [u8]) -> List<Int> { stakes.map(stake => Int(stake)) }

spec fn no_stakes() -> List<Int> { range_list(0, max_beats + 1).map(_ => 0) }

spec fn splits_at(phrase: Phrase, gap: Int, is_joined: Bool, stakes: [Int]) -> Int {
  if not is_joined or gap == phrase.length() { return 0 }
  steps_from(phrase, gap, phrase.beats.size) + max(stakes.get(gap) else 0, 0)
}

spec fn stakes_before(phrase: Phrase, gap: Int, is_joined: Bool, stakes: [Int]) -> List<Int> {
  range_list(0, max_beats + 1).map(each => {
    kept = if each == gap { 0 } else { stakes.get(each) else 0 }
    is_apart = not is_joined or gap == phrase.length()
    kept + if is_apart { steps_between(phrase, gap, each, phrase.beats.size) } else { 0 }
  })
}

spec fn is_survey(place: Place, phrase: Phrase, filled: Int, stakes: [Int]) -> Bool {
  place.weak_beats == beats_at(phrase, filled - 1, :weak, phrase.beats.size)
    and place.strong_beats == beats_at(phrase, filled - 1, :strong, phrase.beats.size)
    and place.splits_if_joined == splits_at(phrase, filled, true, stakes)
    and as_ints(place.stakes_if_joined) == stakes_before(phrase, filled, true, stakes)
    and as_ints(place.stakes_if_apart) == stakes_before(phrase, filled, false, stakes)
}

spec fn awkward_at(line: [Syllable], phrase: Phrase, place: Int, position: Int) -> Int {
  match line.get(position)?.stress {
    some(:stressed) => beats_at(phrase, place, :weak, phrase.beats.size)
    some(:unstressed) => beats_at(phrase, place, :strong, phrase.beats.size)
    else => 0
  }
}

// What it costs to sing the syllable at `position` in the last of `filled` places.
spec fn own_cost(
  line: [Syllable],
  phrase: Phrase,
  filled: Int,
  position: Int,
  is_joined: Bool,
  stakes: [Int],
) -> Int {
  opaque

  claim result >= 0

  splits_at(phrase, filled, is_joined, stakes) * split_cost
    + awkward_at(line, phrase, filled - 1, position) * awkward_cost
    + bit(position)
}

spec fn bit(position: Int) -> Int {
  if position >= 0 { 1 << position } else { 0 }
}

// ## What the rows hold

spec fn can_drop_all(line: [Syllable], end: Int) -> Bool {
  end <= line.size and every position in 0..end { line[position].is_optional }
}

// The syllable before `end` is either sung in the last of `filled` places, or dropped. `is_open`
// says that no word ends from `end` up to the next syllable that's sung.
spec fn prefix_cost(
  line: [Syllable],
  phrase: Phrase,
  filled: Int,
  end: Int,
  is_open: Bool,
  stakes: [Int],
) -> Int {
  decreases end
  claim 0 <= result <= impossible

  if filled < 0 or end < filled or end > line.size { return impossible }
  if filled == 0 {
    return if can_drop_all(line, end) { 0 } else { impossible }
  }

  is_joined = is_open and not line[end - 1].ends_word
  if_dropped = if line[end - 1].is_optional {
    prefix_cost(line, phrase, filled, end - 1, is_joined, stakes)
  } else {
    impossible
  }

  earlier = stakes_before(phrase, filled, is_joined, stakes)
  if_sung = own_cost(line, phrase, filled, end - 1, is_joined, stakes)
    + prefix_cost(line, phrase, filled - 1, end - 1, true, earlier)
  min(if_dropped, if_sung)
}

spec fn least_cost(line: [Syllable], phrase: Phrase) -> Int {
  prefix_cost(line, phrase, phrase.length(), line.size, true, no_stakes())
}

spec fn is_row(row: Row, line: Line, phrase: Phrase, filled: Int, stakes: [Int]) -> Bool {
  every dropped in 0..line.size - phrase.length() + 1 {
    row.get(dropped) is some(cost)
      and cost == prefix_cost(line, phrase, filled, filled + dropped, true, stakes)
  }
}

spec fn are_rows(known: Rows, line: Line, phrase: Phrase) -> Bool {
  every key, row in known { is_row(row, line, phrase, key.0, as_ints(key.1)) }
}

// ## The rows' costs are the least of any choice

spec fn are_before(sung: [Int], end: Int) -> Bool {
  (every position in sung { 0 <= position < end }) and every later in 0..sung.size {
    every earlier in 0..later { sung[earlier] < sung[later] }
  }
}

// A choice of the syllables before `end`.
spec fn is_choice(line: [Syllable], sung: [Int], end: Int) -> Bool {
  0 <= end <= line.size
    and are_before(sung, end)
    and every position in 0..end { line[position].is_optional or sung.has(position) }
}

spec fn no_word_ends(line: [Syllable], start: Int, end: Int) -> Bool {
  every position in start..end { line.get(position)?.ends_word == false }
}

// The cost of one choice, added up as the rows do it.
spec fn choice_cost(
  line: [Syllable],
  phrase: Phrase,
  sung: [Int],
  end: Int,
  is_open: Bool,
  stakes: [Int],
) -> Int {
  decreases sung.size

  last = sung.last() else return 0
  is_joined = is_open and no_word_ends(line, last, end)
  earlier = stakes_before(phrase, sung.size, is_joined, stakes)
  own_cost(line, phrase, sung.size, last, is_joined, stakes)
    + choice_cost(line, phrase, sung[..sung.size - 1], last, true, earlier)
}

proof fn prefix_cost_is_least(
  line: [Syllable],
  phrase: Phrase,
  sung: [Int],
  end: Int,
  is_open: Bool,
  stakes: [Int],
) {
  require is_choice(line, sung, end)
  decreases end
  claim sung.size <= end
  claim prefix_cost(line, phrase, sung.size, end, is_open, stakes)
    <= choice_cost(line, phrase, sung, end, is_open, stakes)

  if sung.size > 0 {
    is_joined = is_open and not line[end - 1].ends_word
    if sung[sung.size - 1] == end - 1 {
      earlier = stakes_before(phrase, sung.size, is_joined, stakes)
      prefix_cost_is_least(line, phrase, sung[..sung.size - 1], end - 1, true, earlier)
    } else {
      prefix_cost_is_least(line, phrase, sung, end - 1, is_joined, stakes)
    }
  }
}

// The choice that has the row's cost.
spec fn best_choice(
  line: [Syllable],
  phrase: Phrase,
  filled: Int,
  end: Int,
  is_open: Bool,
  stakes: [Int],
) -> List<Int> {
  decreases end

  if filled <= 0 or end < filled or end > line.size { return [] }
  is_joined = is_open and not line[end - 1].ends_word
  if line[end - 1].is_optional
      and prefix_cost(line, phrase, filled, end - 1, is_joined, stakes)
        == prefix_cost(line, phrase, filled, end, is_open, stakes) {
    return best_choice(line, phrase, filled, end - 1, is_joined, stakes)
  }

  earlier = stakes_before(phrase, filled, is_joined, stakes)
  best_choice(line, phrase, filled - 1, end - 1, true, earlier) + [end - 1]
}

spec fn best(line: [Syllable], phrase: Phrase) -> List<Int> {
  best_choice(line, phrase, phrase.length(), line.size, true, no_stakes())
}

proof fn prefix_cost_is_reached(
  line: [Syllable],
  phrase: Phrase,
  filled: Int,
  end: Int,
  is_open: Bool,
  stakes: [Int],
  sung: [Int],
) {
  require prefix_cost(line, phrase, filled, end, is_open, stakes) < impossible
  require sung == best_choice(line, phrase, filled, end, is_open, stakes)
  decreases end
  claim sung.size == filled and is_choice(line, sung, end)
  claim choice_cost(line, phrase, sung, end, is_open, stakes)
    == prefix_cost(line, phrase, filled, end, is_open, stakes)

  if filled > 0 {
    is_joined = is_open and not line[end - 1].ends_word
    if line[end - 1].is_optional
        and prefix_cost(line, phrase, filled, end - 1, is_joined, stakes)
          == prefix_cost(line, phrase, filled, end, is_open, stakes) {
      prefix_cost_is_reached(line, phrase, filled, end - 1, is_joined, stakes, sung)
    } else {
      earlier = stakes_before(phrase, filled, is_joined, stakes)
      rest = best_choice(line, phrase, filled - 1, end - 1, true, earlier)
      prefix_cost_is_reached(line, phrase, filled - 1, end - 1, true, earlier, rest)
    }
  }
}

// ## A choice's cost is made of its splits, its awkward stresses and its bits

spec fn weight(sung: [Int]) -> Int {
  decreases sung.size
  claim result >= 0

  last = sung.last() else return 0
  weight(sung[..sung.size - 1]) + bit(last)
}

proof fn weight_is_below(sung: [Int], end: Int) {
  require are_before(sung, end), end >= 0
  decreases end
  claim weight(sung) < bit(end)

  if end > 0 {
    weight_is_below(if sung.last() == end - 1 { sung[..sung.size - 1] } else { sung }, end - 1)
  }
}

proof fn highest_bit(sung: [Int], position: Int) {
  require are_before(sung, position + 1), position >= 0
  claim (weight(sung) >= bit(position)) == (sung.last() == position)

  if sung.last() != position { weight_is_below(sung, position) }
}

proof fn lighter_drops_later(sung: [Int], other: [Int], end: Int) {
  require are_before(sung, end), are_before(other, end), sung.size == other.size
  require weight(sung) <= weight(other)
  decreases sung.size
  claim drops_later(sung, other)

  if sung.size > 0 {
    last = sung.size - 1
    if sung[last] == other[last] {
      lighter_drops_later(sung[..last], other[..last], end)
    } else if sung[last] > other[last] {
      weight_is_below(other, sung[last])
    }
  }
}

// A split is counted where its step leaves off if that's in a word, and else where it takes up.
spec fn splits_up_to(line: [Syllable], phrase: Phrase, sung: [Int], gap: Int, beats: Int) -> Int {
  range_list(0, beats).count(at => {
    from = leaves_off(phrase, at)
    from > 0
      and if is_in_word(line, sung, from) {
        from <= gap
      } else {
        phrase.place(at) <= gap and is_in_word(line, sung, phrase.place(at))
      }
  })
}

// The steps that leave off between words after `gap`, and take up again at `to`.
spec fn stake(line: [Syllable], phrase: Phrase, sung: [Int], gap: Int, to: Int, beats: Int) -> Int {
  range_list(0, beats).count(at => {
    from = leaves_off(phrase, at)
    to <= gap < from and phrase.place(at) == to and not is_in_word(line, sung, from)
  })
}

spec fn stakes_at(line: [Syllable], phrase: Phrase, sung: [Int], gap: Int) -> List<Int> {
  range_list(0, max_beats + 1).map(to => stake(line, phrase, sung, gap, to, phrase.beats.size))
}

spec fn awkward_up_to(
  line: [Syllable],
  phrase: Phrase,
  sung: [Int],
  filled: Int,
  beats: Int,
) -> Int {
  range_list(0, beats)
    .count(at => phrase.place(at) < filled and is_awkward_at(line, phrase, sung, at))
}

proof fn splits_grow(line: [Syllable], phrase: Phrase, sung: [Int], gap: Int, beats: Int) {
  require gap > 0, 0 <= beats <= phrase.beats.size
  decreases beats
  claim splits_up_to(line, phrase, sung, gap, beats)
    == splits_up_to(line, phrase, sung, gap - 1, beats)
      + if is_in_word(line, sung, gap) {
        steps_from(phrase, gap, beats) + stake(line, phrase, sung, gap, gap, beats)
      } else {
        0
      }

  if beats > 0 { splits_grow(line, phrase, sung, gap, beats - 1) }
}

proof fn stake_grows(line: [Syllable], phrase: Phrase, sung: [Int], gap: Int, to: Int, beats: Int) {
  require gap > 0, 0 <= beats <= phrase.beats.size
  decreases beats
  claim stake(line, phrase, sung, gap - 1, to, beats)
    == (if to == gap { 0 } else { stake(line, phrase, sung, gap, to, beats) })
      + if is_in_word(line, sung, gap) { 0 } else { steps_between(phrase, gap, to, beats) }

  if beats > 0 { stake_grows(line, phrase, sung, gap, to, beats - 1) }
}

proof fn stakes_grow(line: [Syllable], phrase: Phrase, sung: [Int], gap: Int, is_joined: Bool) {
  require gap > 0, is_in_word(line, sung, gap) == (is_joined and gap != phrase.length())
  claim stakes_before(phrase, gap, is_joined, stakes_at(line, phrase, sung, gap))
    == stakes_at(line, phrase, sung, gap - 1)

  prove every to in 0..max_beats + 1 {
    stakes_before(phrase, gap, is_joined, stakes_at(line, phrase, sung, gap))[to]
      == stakes_at(line, phrase, sung, gap - 1)[to]
  } by {
    stake_grows(line, phrase, sung, gap, to, phrase.beats.size)
  }
}

proof fn awkward_grows(line: [Syllable], phrase: Phrase, sung: [Int], place: Int, beats: Int) {
  require 0 <= place < sung.size, 0 <= sung[place] < line.size, 0 <= beats <= phrase.beats.size
  decreases beats
  claim awkward_up_to(line, phrase, sung, place + 1, beats)
    == awkward_up_to(line, phrase, sung, place, beats) + match line[sung[place]].stress {
      :stressed => beats_at(phrase, place, :weak, beats)
      :unstressed => beats_at(phrase, place, :strong, beats)
      :either => 0
    }

  if beats > 0 { awkward_grows(line, phrase, sung, place, beats - 1) }
}

proof fn prefix_adds_up(line: Line, phrase: Phrase, sung: [Int], filled: Int, end: Int) {
  require is_setting(line, phrase.length(), sung), 0 <= filled <= sung.size
  require end == (sung.get(filled) else line.size)
  decreases filled
  claim choice_cost(line, phrase, sung[..filled], end, true, stakes_at(line, phrase, sung, filled))
    == splits_up_to(line, phrase, sung, filled, phrase.beats.size) * split_cost
      + awkward_up_to(line, phrase, sung, filled, phrase.beats.size) * awkward_cost
      + weight(sung[..filled])

  beats = phrase.beats.size
  if filled > 0 {
    last = sung[filled - 1]
    is_joined = no_word_ends(line, last, end)
    stakes = stakes_at(line, phrase, sung, filled)
    prefix_adds_up(line, phrase, sung, filled - 1, last)
    stakes_grow(line, phrase, sung, filled, is_joined)
    splits_grow(line, phrase, sung, filled, beats)
    awkward_grows(line, phrase, sung, filled - 1, beats)
    prove splits_at(phrase, filled, is_joined, stakes)
      == splits_up_to(line, phrase, sung, filled, beats)
        - splits_up_to(line, phrase, sung, filled - 1, beats)
    prove weight(sung[..filled]) == weight(sung[..filled - 1]) + bit(last)
  }
}

spec fn cost_of(line: [Syllable], phrase: Phrase, sung: [Int]) -> Int {
  split_count(line, phrase, sung) * split_cost
    + awkward_count(line, phrase, sung) * awkward_cost
    + weight(sung)
}

proof fn setting_adds_up(line: Line, phrase: Phrase, sung: [Int]) {
  require is_setting(line, phrase.length(), sung)
  claim choice_cost(line, phrase, sung, line.size, true, no_stakes()) == cost_of(line, phrase, sung)
  claim 0 <= split_count(line, phrase, sung) <= max_beats
  claim 0 <= awkward_count(line, phrase, sung) <= max_beats
  claim weight(sung) < awkward_cost

  (length, beats) = (phrase.length(), phrase.beats.size)
  prefix_adds_up(line, phrase, sung, length, line.size)
  weight_is_below(sung, max_syllables)
  prove sung[..length] == sung
  prove every to in 0..max_beats + 1 { stake(line, phrase, sung, length, to, beats) == 0 }
  prove stakes_at(line, phrase, sung, length) == no_stakes()
  prove splits_up_to(line, phrase, sung, length, beats) == split_count(line, phrase, sung)
  prove awkward_up_to(line, phrase, sung, length, beats) == awkward_count(line, phrase, sung)
}

// ## The best setting

// Sings every required syllable before `end`, and the earliest optional ones that fill the places.
spec fn some_choice(line: [Syllable], filled: Int, end: Int) -> List<Int> {
  decreases end

  if not (0 < end <= line.size) { return [] }
  if line[end - 1].is_optional and filled < end { return some_choice(line, filled, end - 1) }
  some_choice(line, filled - 1, end - 1) + [end - 1]
}

spec fn required_before(line: [Syllable], end: Int) -> Int {
  if 0 <= end <= line.size { line[..end].count(syllable => not syllable.is_optional) } else { 0 }
}

proof fn choice_exists(line: [Syllable], filled: Int, end: Int) {
  require 0 <= end <= line.size, required_before(line, end) <= filled <= end
  decreases end
  claim is_choice(line, some_choice(line, filled, end), end)
  claim some_choice(line, filled, end).size == filled

  if end > 0 {
    is_dropped = line[end - 1].is_optional and filled < end
    choice_exists(line, if is_dropped { filled } else { filled - 1 }, end - 1)
  }
}

proof fn choice_fits(line: [Syllable], sung: [Int], end: Int) {
  require is_choice(line, sung, end)
  decreases end
  claim required_before(line, end) <= sung.size <= end

  if end > 0 {
    choice_fits(line, if sung.last() == end - 1 { sung[..sung.size - 1] } else { sung }, end - 1)
  }
}

proof fn setting_costs_no_less(line: Line, phrase: Phrase, sung: [Int]) {
  require is_setting(line, phrase.length(), sung)
  claim least_cost(line, phrase) <= cost_of(line, phrase, sung) < impossible
  claim line_fits(line, phrase.length())

  prefix_cost_is_least(line, phrase, sung, line.size, true, no_stakes())
  setting_adds_up(line, phrase, sung)
  choice_fits(line, sung, line.size)
}

pub proof fn no_setting_costs_less(line: Line, phrase: Phrase, sung: [Int]) {
  require is_setting(line, phrase.length(), sung)
  claim line_fits(line, phrase.length())
  claim fewest_splits(line, phrase) <= split_count(line, phrase, sung)
  claim if fewest_splits(line, phrase) == split_count(line, phrase, sung) {
    fewest_awkward(line, phrase) <= awkward_count(line, phrase, sung)
  }

  setting_costs_no_less(line, phrase, sung)
  setting_adds_up(line, phrase, sung)
}

proof fn cost_exists(line: Line, phrase: Phrase) {
  claim if line_fits(line, phrase.length()) { least_cost(line, phrase) < impossible }

  if line_fits(line, phrase.length()) {
    choice_exists(line, phrase.length(), line.size)
    setting_costs_no_less(line, phrase, some_choice(line, phrase.length(), line.size))
  }
}

proof fn best_is_best(line: Line, phrase: Phrase, sung: [Int]) {
  require least_cost(line, phrase) < impossible, sung == best(line, phrase)
  claim is_setting(line, phrase.length(), sung) and line_fits(line, phrase.length())
  claim split_count(line, phrase, sung) == fewest_splits(line, phrase)
  claim awkward_count(line, phrase, sung) == fewest_awkward(line, phrase)
  claim weight(sung) == least_cost(line, phrase) % awkward_cost
  claim wins_ties(line, phrase, sung)

  prefix_cost_is_reached(line, phrase, phrase.length(), line.size, true, no_stakes(), sung)
  setting_adds_up(line, phrase, sung)
  setting_costs_no_less(line, phrase, sung)
  prove every other: List<Int> {
    if is_setting(line, phrase.length(), other)
        and split_count(line, phrase, other) <= split_count(line, phrase, sung)
        and awkward_count(line, phrase, other) <= awkward_count(line, phrase, sung) {
      drops_later(sung, other)
    }
  } by {
    setting_costs_no_less(line, phrase, other)
    lighter_drops_later(sung, other, line.size)
  }
}
