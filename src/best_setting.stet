// Finds the best setting of a line to a phrase. underlay.stet says what a setting is, and the work
// is done by straight.stet or, if the phrase has steps, by stepping.stet.
import ./hymns { Line, Syllable }
import ./stepping
import ./straight
import ./tunes { Phrase }
import ./underlay {
  awkward_count, is_counted, is_setting, line_fits, Setting, split_count, wins_ties,
}

// The splits and the awkward stresses of the best setting. `set_line` reaches these numbers, and
// `no_setting_is_better` shows that nothing beats them.
pub spec fn fewest_splits(line: [Syllable], phrase: Phrase) -> Int {
  if phrase.has_steps() { stepping.fewest_splits(line, phrase) } else { 0 }
}

pub spec fn fewest_awkward(line: [Syllable], phrase: Phrase) -> Int {
  if phrase.has_steps() {
    stepping.fewest_awkward(line, phrase)
  } else {
    straight.fewest_awkward(line, phrase.beats)
  }
}

pub proof fn no_setting_is_better(line: Line, phrase: Phrase, sung: [Int]) {
  require is_setting(line, phrase.length(), sung)
  claim line_fits(line, phrase.length())
  claim fewest_splits(line, phrase) <= split_count(line, phrase, sung)
  claim if fewest_splits(line, phrase) == split_count(line, phrase, sung) {
    fewest_awkward(line, phrase) <= awkward_count(line, phrase, sung)
  }

  if phrase.has_steps() {
    stepping.no_setting_costs_less(line, phrase, sung)
  } else {
    straight.no_setting_costs_less(line, phrase, sung)
  }
}

// It has the fewest splits, and then the fewest awkward stresses. In a tie, it drops later
// syllables.
pub spec fn is_best(line: [Syllable], phrase: Phrase, setting: Setting) -> Bool {
  is_counted(line, phrase, setting)
    and setting.splits == fewest_splits(line, phrase)
    and setting.awkward == fewest_awkward(line, phrase)
    and wins_ties(line, phrase, setting.sung)
}

pub fn set_line(line: Line, phrase: Phrase) -> Setting? {
  claim (result is not none) == line_fits(line, phrase.length())
  claim if result is some(setting) { is_best(line, phrase, setting) }

  if phrase.has_steps() { stepping.set_line(line, phrase) } else { straight.set_line(line, phrase) }
}

// Without steps, more follows from the rule for ties: no setting that's as good gives any beat an
// earlier syllable.
pub proof fn straight_ties_drop_latest(line: Line, phrase: Phrase, setting: Setting) {
  require not phrase.has_steps(), is_best(line, phrase, setting)
  claim if straight.set_line(line, phrase) returns solved {
    solved is some(found)
      and found.sung == setting.sung
      and straight.drops_latest(line, phrase, setting.sung)
  }

  no_setting_is_better(line, phrase, setting.sung)
  prove every other: List<Int> {
    if underlay.drops_later(setting.sung, other)
        and every at in 0..other.size { other[at] <= setting.sung[at] } {
      other == setting.sung
    }
  }
}
