// Whether a tune fits a whole text, how well, and which tunes fit best.
import ./best_setting { fewest_awkward, fewest_splits, is_best }
import ./hymns { Hymn, Line, Syllable, Verse }
import ./names { Id }
import ./tunes { Phrase, Tune }
import ./underlay { is_counted, line_fits, Setting }

// ## What it means to fit

pub spec fn verse_fits(verse: [Line], tune: Tune) -> Bool {
  verse.size == tune.line_count
    and every phrase in tune.phrases { line_fits(verse[phrase.line], phrase.length()) }
}

pub spec fn fits(hymn: Hymn, tune: Tune) -> Bool {
  every verse in hymn.verses { verse_fits(verse, tune) }
}

// ## What a score counts

// The fields are in the order that they rank.
pub data Score { splits: Int, awkward: Int, dropped: Int }

spec type Measure = splits | awkward | dropped

// `underlay.spare_syllables_go_unsung` shows that the dropped syllables are those that get no beat.
spec fn count_in_line(measure: Measure, line: [Syllable], phrase: Phrase) -> Int {
  match measure {
    :splits => fewest_splits(line, phrase)
    :awkward => fewest_awkward(line, phrase)
    :dropped => line.size - phrase.length()
  }
}

// A line that's sung twice counts twice.
spec fn count_in_verse(measure: Measure, verse: [Line], tune: Tune) -> Int {
  tune.phrases.sum(phrase => {
    if verse.get(phrase.line) is some(line) { count_in_line(measure, line, phrase) } else { 0 }
  })
}

spec fn count_in_hymn(measure: Measure, hymn: Hymn, tune: Tune) -> Int {
  hymn.verses.sum(verse => count_in_verse(measure, verse, tune))
}

spec fn is_score_of(counts: Score, hymn: Hymn, tune: Tune) -> Bool {
  counts.splits == count_in_hymn(:splits, hymn, tune)
    and counts.awkward == count_in_hymn(:awkward, hymn, tune)
    and counts.dropped == count_in_hymn(:dropped, hymn, tune)
}

// ## One tune

// Says why a text can't be sung to a tune.
pub data Misfit { reason: Text }

// This only counts syllables. A score also chooses which to drop, which can take far longer.
pub fn can_sing(hymn: Hymn, tune: Tune) -> Bool {
  claim result == fits(hymn, tune)

  hymn.verses.all(verse => {
    verse.size == tune.line_count and tune.phrases.all(phrase => {
      count_required(verse[phrase.line]) <= phrase.length() <= verse[phrase.line].size
    })
  })
}

// Returns a setting for each of the tune's phrases.
pub fn set_verse(verse: Verse, tune: Tune) -> List<Setting> fails Misfit {
  claim succeeds == verse_fits(verse, tune)
  claim if succeeds {
    are_settings(result, verse, tune) and result.size == tune.phrases.size
  }

  claim if succeeds {
    every at, phrase in tune.phrases { is_best(verse[phrase.line], phrase, result[at]) }
  }

  claim if succeeds {
    result.sum(setting => setting.splits) == count_in_verse(:splits, verse, tune)
      and result.sum(setting => setting.awkward) == count_in_verse(:awkward, verse, tune)
  }

  if verse.size != tune.line_count {
    fail Misfit {
      reason: "has {verse.size.with_noun("line", "lines")}, and the tune takes {tune.line_count}",
    }
  }

  var settings = List<Setting>()
  for phrase in tune.phrases {
    line = verse[phrase.line]
    setting = best_setting.set_line(line, phrase) else {
      beats = phrase.length().with_noun("beat", "beats")
      fail Misfit { reason: "line {phrase.line + 1} has {count_syllables(line)} for {beats}" }
    }

    settings.push(setting)
  }

  settings
}

pub spec fn are_settings(settings: [Setting], verse: [Line], tune: Tune) -> Bool {
  every at, setting in settings {
    tune.phrases.get(at) is some(phrase)
      and verse.get(phrase.line) is some(line)
      and is_counted(line, phrase, setting)
  }
}

fn count_required(line: Line) -> Size { line.count(syllable => not syllable.is_optional) }

fn count_syllables(line: Line) -> Text {
  required = count_required(line)
  most = line.size.with_noun("syllable", "syllables")
  if required == line.size { most } else { "{required} to {most}" }
}

pub fn score(hymn: Hymn, tune: Tune) -> Score fails Misfit {
  claim succeeds == fits(hymn, tune)
  claim if succeeds { is_score_of(result, hymn, tune) }

  var splits = 0, awkward = 0, dropped = 0
  for index, verse in hymn.verses {
    settings = set_verse(verse, tune) catch misfit {
      fail Misfit { reason: "verse {index + 1} {misfit.reason}" }
    }

    splits += settings.sum(setting => setting.splits)
    awkward += settings.sum(setting => setting.awkward)
    dropped += tune.phrases.sum(phrase => verse[phrase.line].size - phrase.length())
  }

  Score { splits, awkward, dropped }
}

// ## Ranking

// The tune is borrowed, since copies of a full book's tunes would double a ranking's memory.
pub data Offer { id: Id, tune: read Tune, score: Score }

pub spec fn is_by_id(supplied: [(Id, Tune)]) -> Bool {
  every later in 0..supplied.size {
    every earlier in 0..later { supplied[earlier].0 < supplied[later].0 }
  }
}

spec fn ranks_above(first: Score, second: Score) -> Bool {
  if first.splits != second.splits {
    first.splits < second.splits
  } else if first.awkward != second.awkward {
    first.awkward < second.awkward
  } else {
    first.dropped < second.dropped
  }
}

// Returns the tunes that fit, best first. They go by fewest splits, then awkward stresses, then
// dropped syllables, and any that still tie keep their order.
pub fn rank(hymn: Hymn, supplied: [(Id, Tune)]) -> List<Offer> {
  // A supplied tune is offered exactly when every verse fits it, and with its own score.
  claim is_permutation(
    result.map(offer => (offer.id, offer.tune)),
    supplied.filter(entry => fits(hymn, entry.1)),
  )
  claim every offer in result { is_score_of(offer.score, hymn, offer.tune) }

  // Each ranks above the next, and a tie goes by id.
  claim every at in 1..result.size {
    (above, below) = (result[at - 1], result[at])
    if above.score != below.score {
      ranks_above(above.score, below.score)
    } else {
      not is_by_id(supplied) or above.id < below.id
    }
  }

  // No tune that splits a word is anywhere above one that doesn't.
  claim every later in 0..result.size {
    every earlier in 0..later { result[earlier].score.splits <= result[later].score.splits }
  }

  var offers = List<Offer>()
  for at, (id, tune) in supplied {
    invariant if is_by_id(supplied) {
      every offer in offers {
        every later in at..supplied.size { offer.id < supplied[later].0 }
      }
    }

    invariant if is_by_id(supplied) {
      every later in 0..offers.size {
        every earlier in 0..later { offers[earlier].id < offers[later].id }
      }
    }

    offers.push(Offer { id, tune, score: score(hymn, tune) catch _ { continue } })
  }

  offers.sort_by(offer => (offer.score.splits, offer.score.awkward, offer.score.dropped))
  offers
}

// No tune that's offered makes a congregation leave out a line, or a syllable that isn't optional.
pub proof fn nothing_required_goes_unsung(
  verse: Verse,
  tune: Tune,
  settings: [Setting],
  line: Int,
  position: Int,
) {
  require verse_fits(verse, tune),
    are_settings(settings, verse, tune),
    settings.size == tune.phrases.size
  require 0 <= line < verse.size,
    0 <= position < verse[line].size,
    not verse[line][position].is_optional
  claim any at, phrase in tune.phrases { phrase.line == line and settings[at].sung.has(position) }
}
