// Chooses the syllables to drop for a phrase that has steps. A line may have millions of choices,
// and whether a step splits a word depends on two gaps that may be far apart. So this works back
// from the end of the line, and remembers what's at stake in the gaps that it hasn't reached.
//
// Gap n is just before place n. A step leaves off at one gap, and takes up again at an earlier one.
part proofs/stepping

import ./hymns { Line, max_syllables, Syllable }
import ./tunes { Beat, max_beats, Phrase }
import ./underlay {
  awkward_count, drops_later, is_awkward_at, is_counted, is_in_word, is_setting, line_fits, Setting,
  split_count, wins_ties,
}

// A setting's cost is one number. Its lowest bits say which syllables are sung, so a later syllable
// outweighs all the earlier ones. An awkward stress outweighs those, and a split outweighs the
// rest.
const awkward_cost = 1 << max_syllables
const split_cost = (max_beats + 1) * awkward_cost
const impossible = (max_beats + 1) * split_cost

// For each gap, the steps that take up again there, having left off between words. They're the
// splits that it would add if it were inside a word.
type Stakes = [u8; max_beats + 1]

// `row[dropped]` is the least cost at which the first `filled + dropped` syllables can fill the
// first `filled` places, if the next syllable is sung.
type Row = [Int; max_syllables + 1]

// The rows that have been found, by `filled` and the stakes. A step's number takes that many of a
// phrase's beats, so few steps can overlap, and there are only some dozens of rows.
type Rows = Map<(Int, Stakes), Row>

pub spec fn fewest_splits(line: [Syllable], phrase: Phrase) -> Int {
  least_cost(line, phrase) / split_cost
}

pub spec fn fewest_awkward(line: [Syllable], phrase: Phrase) -> Int {
  least_cost(line, phrase) % split_cost / awkward_cost
}

pub fn set_line(line: Line, phrase: Phrase) -> Setting? {
  proved require phrase.has_steps()
  claim (result is not none) == line_fits(line, phrase.length())
  claim if result is some(setting) {
    is_counted(line, phrase, setting)
      and setting.splits == fewest_splits(line, phrase)
      and setting.awkward == fewest_awkward(line, phrase)
  }

  claim if result is some(setting) { wins_ties(line, phrase, setting.sung) }

  length = phrase.length()
  if length > line.size { return none }

  var known = Rows()
  cost = find_row(edit known, line, phrase, length, [0; max_beats + 1])[line.size - length]
  proof cost_exists(line, phrase)
  if cost >= impossible { return none }
  proof best_is_best(line, phrase, best(line, phrase))
  Setting {
    sung: positions_in(cost % awkward_cost, length, proof_only(best(line, phrase))),
    splits: cost / split_cost,
    awkward: cost % split_cost / awkward_cost,
  }
}

fn find_row(edit known: Rows, line: Line, phrase: Phrase, filled: Int, stakes: Stakes) -> Row {
  require 0 <= filled <= phrase.length() <= line.size
  proved require phrase.has_steps() and are_rows(known, line, phrase)
  decreases filled
  claim is_row(result, line, phrase, filled, as_ints(stakes)) and are_rows(known, line, phrase)

  if filled == 0 { return first_row(line) }
  if known.get((filled, stakes)) is some(row) { return row }

  place = survey(phrase, filled, stakes)
  if_apart = find_row(edit known, line, phrase, filled - 1, place.stakes_if_apart)
  if_joined = find_row(edit known, line, phrase, filled - 1, place.stakes_if_joined)
  row = next_row(line, phrase, filled, place, if_apart, if_joined, proof_only(stakes))
  known[(filled, stakes)] = row
  row
}

// With no place to fill, every syllable has to be dropped.
fn first_row(line: Line) -> Row {
  claim every end in 0..line.size + 1 {
    result[end] == if can_drop_all(line, end) { 0 } else { impossible }
  }

  var row: Row = [impossible; max_syllables + 1]
  row[0] = 0
  for position, syllable in line {
    if not syllable.is_optional { break }
    row[position + 1] = 0
  }

  row
}

// What the phrase does at one place, and at the gap after it. That gap is joined if it's inside a
// word, and otherwise apart.
data Place {
  weak_beats: Int,
  strong_beats: Int,
  splits_if_joined: Int,
  stakes_if_joined: Stakes,
  stakes_if_apart: Stakes,
}

// Looks at the last of `filled` places.
fn survey(phrase: Phrase, filled: Int, stakes: Stakes) -> Place {
  proved require phrase.has_steps() and 1 <= filled <= phrase.length()
  claim is_survey(result, phrase, filled, as_ints(stakes))

  var weak_beats = 0, strong_beats = 0, leaving = 0, earlier = stakes
  earlier[filled] = 0

  var raised = earlier
  for at, place in phrase.places {
    invariant weak_beats == beats_at(phrase, filled - 1, :weak, at)
    invariant strong_beats == beats_at(phrase, filled - 1, :strong, at)
    invariant leaving == steps_from(phrase, filled, at + 1)
    invariant every gap in 0..max_beats + 1 {
      raised[gap] == earlier[gap] + steps_between(phrase, filled, gap, at + 1)
    }

    if place != filled - 1 { continue }
    if phrase.beats[at] is :weak { weak_beats += 1 } else { strong_beats += 1 }
    if phrase.places.get(at + 1) is some(next) and next <= place {
      leaving += 1
      raised[next] += 1
    }
  }

  // No word goes on past the last place.
  is_last = filled == phrase.length()
  Place {
    weak_beats,
    strong_beats,
    splits_if_joined: if is_last { 0 } else { leaving + stakes[filled] },
    stakes_if_joined: if is_last { raised } else { earlier },
    stakes_if_apart: raised,
  }
}

// Each syllable in turn either takes the last of `filled` places, or is dropped.
fn next_row(
  line: Line,
  phrase: Phrase,
  filled: Int,
  place: Place,
  if_apart: Row,
  if_joined: Row,
  stakes: ProofOnly<Stakes>,
) -> Row {
  proved require 1 <= filled <= phrase.length() <= line.size
  proved require is_survey(place, phrase, filled, as_ints(stakes))
  proved require is_row(if_apart, line, phrase, filled - 1, as_ints(place.stakes_if_apart))
  proved require is_row(if_joined, line, phrase, filled - 1, as_ints(place.stakes_if_joined))
  claim is_row(result, line, phrase, filled, as_ints(stakes))

  var row: Row = [impossible; max_syllables + 1]

  // The least costs so far, if a word ends before the next syllable that's sung, and if none does.
  var apart = impossible, joined = impossible
  for dropped in 0..line.size - phrase.length() + 1 {
    invariant apart
      == prefix_cost(line, phrase, filled, filled + dropped - 1, false, as_ints(stakes))
    invariant joined
      == prefix_cost(line, phrase, filled, filled + dropped - 1, true, as_ints(stakes))
    invariant every done in 0..dropped {
      row[done] == prefix_cost(line, phrase, filled, filled + done, true, as_ints(stakes))
    }

    position = filled + dropped - 1
    syllable = line[position]
    awkward = match syllable.stress {
      :stressed => place.weak_beats
      :unstressed => place.strong_beats
      :either => 0
    }

    own = awkward * awkward_cost + (1 << position)
    if not syllable.is_optional { (apart, joined) = (impossible, impossible) }
    apart = min(apart, own + if_apart[dropped])
    joined = if syllable.ends_word {
      apart
    } else {
      min(joined, own + place.splits_if_joined * split_cost + if_joined[dropped])
    }

    row[dropped] = joined
  }

  row
}

// Returns the positions of the bits that are set.
fn positions_in(bits: Int, count: Size, wanted: ProofOnly<List<Int>>) -> List<Int> {
  proved require are_before(wanted, max_syllables)
    and wanted.size == count
    and weight(wanted) == bits
  claim result == wanted

  var sung = List.filled(count, 0), filled = count, rest = bits
  for position in reverse 0..max_syllables {
    invariant 0 <= filled <= count and sung.size == count and sung[filled..] == wanted[filled..]
    invariant are_before(wanted[..filled], position) and rest == weight(wanted[..filled])

    proof highest_bit(wanted[..filled], position)
    if rest >= 1 << position {
      rest -= 1 << position
      filled -= 1
      sung[filled] = position
    }
  }

  sung
}
