// Finds the best setting of a line to a phrase. underlay.stet says what a setting is, and the work
// is done by straight.stet or, if the phrase has steps, by stepping.stet.
import ./hymns { Line, Syllable }
import ./stepping
import ./straight
import ./tunes { Phrase }
import ./underlay {
  awkward_count, is_counted, is_setting, line_fits, Setting, split_count, wins_ties,
}

// The splits and the awkward stresses of the best setting. `set_line` reaches these numbers, and
// `no_setting_is_better` shows that nothing beats them.
pub spec fn fewest_splits(line: [Syllable], phrase: Phrase) -> Int {
  if phrase.has_steps() { stepping.fewest_splits(line, phrase) } else { 0 }
}

pub spec fn fewest_awkward(line: [Syllable], phrase: Phrase) -> Int {
  if phrase.has_steps() {
    stepping.fewest_awkward(line, phrase)
  } else {
    straight.fewest_awkward(line, phrase.beats)
  }
}

pub proof fn no_setting_is_better(line: Line, phrase: Phrase, sung: [Int]) {
  require is_setting(line, phrase.length(), sung)
  claim line_fits(line, phrase.length())
  claim fewest_splits(line, phrase) <= split_count(line, phrase, sung)
  claim if fewest_splits(line, phrase) == split_count(line, phrase, sung) {
    fewest_awkward(line, phrase) <= awkward_count(line, phrase, sung)
  }

  if phrase.has_steps() {
    stepping.no_setting_costs_less(line, phrase, sung)
  } else {
    straight.no_setting_costs_less(line, phrase, sung)
  }
}

// Returns the setting with the fewest splits, and then the fewest awkward stresses. In a tie, it
// drops later syllables.
pub fn set_line(line: Line, phrase: Phrase) -> Setting? {
  claim (result is not none) == line_fits(line, phrase.length())
  claim if result is some(setting) {
    is_counted(line, phrase, setting)
      and setting.splits == fewest_splits(line, phrase)
      and setting.awkward == fewest_awkward(line, phrase)
  }

  claim if result is some(setting) { wins_ties(line, phrase, setting.sung) }
  claim if result is some(setting) and not phrase.has_steps() {
    straight.drops_latest(line, phrase, setting.sung)
  }

  if phrase.has_steps() { stepping.set_line(line, phrase) } else { straight.set_line(line, phrase) }
}
