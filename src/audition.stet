// Prints a verse beneath a tune's beats, with a ! under each awkward accent and an x under each
// step that splits a word:
//
//     line 1, dropping (en)
//       .    <1  .    /    .     /
//       Un-      Un-  der  heav  now
//       !    x   !    !    !
import ./hymns { Line, Syllable, Verse }
import ./matching
import ./replies { line_up }
import ./tunes { Phrase, Tune }
import ./underlay { is_awkward, Setting }

// A beat or a step, and what's printed under it.
data Column { mark: Text, syllable: Text, flag: Text }

// Each phrase in the order that it's sung, as a heading and then its columns.
spec fn page(verse: Verse, tune: Tune, settings: [Setting]) -> List<[u8]> {
  setting = settings.last() else return []
  at = settings.size - 1
  phrase = tune.phrases.get(at) else return []
  line = verse.get(phrase.line) else return []
  if not underlay.is_setting(line, phrase.length(), setting.sung) { return [] }

  again = if any earlier in 0..at { tune.phrases[earlier].line == phrase.line } {
    " again"
  } else {
    ""
  }

  heading = "line {phrase.line + 1}{again}".bytes + dropped_note(line, setting.sung)
  rows = line_up(rows_of(lay_out(line, phrase, setting.sung)), indent: "  ")
  page(verse, tune, settings[..at]) + [heading] + rows.map(row => row.bytes)
}

spec fn dropped_note(line: [Syllable], sung: [Int]) -> [u8] {
  dropped = range_list(0, line.size).filter(position => not sung.has(position))
  if dropped.size == 0 { return [] }
  ", dropping".bytes + dropped.flat_map(position => " ({line[position].spelling})".bytes)
}

pub fn print_verse(verse: Verse, tune: Tune) -> List<Text> {
  claim succeeds == matching.verse_fits(verse, tune)
  claim if succeeds { result == page(verse, tune, matching.set_verse(verse, tune)) }

  settings = matching.set_verse(verse, tune)
  var printed = List<Text>()
  for at, setting in settings {
    invariant printed == page(verse, tune, settings[..at])

    phrase = tune.phrases[at]
    line = verse[phrase.line]
    is_repeat = tune.phrases[..at].any(earlier => earlier.line == phrase.line)
    again = if is_repeat { " again" } else { "" }
    printed.push("line {phrase.line + 1}{again}{note_dropped(line, setting.sung)}")
    printed.append(line_up(rows_of(lay_out(line, phrase, setting.sung)), indent: "  "))
  }

  printed
}

fn note_dropped(line: Line, sung: [Int]) -> Text {
  claim result == dropped_note(line, sung)

  var dropped = ""
  for position, syllable in line {
    invariant dropped == range_list(0, position)
      .filter(each => not sung.has(each))
      .flat_map(each => " ({line[each].spelling})".bytes)
    invariant dropped.is_empty()
      == (range_list(0, position).filter(each => not sung.has(each)).size == 0)

    if not sung.has(position) { dropped.add(" ({syllable.spelling})") }
  }

  if dropped.is_empty() { "" } else { ", dropping{dropped}" }
}

// The flags are just the stresses that the ranking counts. A hyphen only joins syllables of one
// word, and is never missing between them.
spec fn shows_beat(column: Column, line: [Syllable], phrase: Phrase, sung: [Int], at: Int) -> Bool {
  place = phrase.place(at)
  position = sung.get(place) else return false
  syllable = line.get(position) else return false
  hyphen = if underlay.is_in_word(line, sung, place + 1) { "-" } else { "" }
  column.mark == (if phrase.beats.get(at) is some(:strong) { "/" } else { "." })
    and column.syllable == syllable.spelling + hyphen
    and column.flag == if underlay.clashes(line, phrase.beats, position, at) { "!" } else { "" }
}

// The flags are just the splits that the ranking counts.
spec fn shows_step(column: Column, line: [Syllable], phrase: Phrase, sung: [Int], at: Int) -> Bool {
  column.mark == "<{phrase.step_before(at)}"
    and column.syllable == ""
    and column.flag == if underlay.splits_word(line, phrase, sung, at) { "x" } else { "" }
}

// The columns are those of the phrase's first `beats` beats, and of the steps between them.
spec fn shows(
  columns: [Column],
  line: [Syllable],
  phrase: Phrase,
  sung: [Int],
  beats: Int,
) -> Bool {
  decreases beats

  if beats <= 0 { return columns.size == 0 }
  at = beats - 1
  has_step = phrase.step_before(at) > 0
  start = columns.size - if has_step { 2 } else { 1 }
  start >= 0
    and shows(columns[..start], line, phrase, sung, at)
    and (if has_step { shows_step(columns[start], line, phrase, sung, at) })
    and shows_beat(columns[columns.size - 1], line, phrase, sung, at)
}

fn lay_out(line: Line, phrase: Phrase, sung: [Int]) -> List<Column> {
  proved require underlay.is_setting(line, phrase.length(), sung)
  claim shows(result, line, phrase, sung, phrase.beats.size)

  var columns = List<Column>()
  for at, beat in phrase.beats {
    (place, back) = (phrase.place(at), phrase.step_before(at))
    if back > 0 {
      is_split = word_goes_on(line, sung, place + back - 1) or word_goes_on(line, sung, place - 1)
      columns.push(Column { mark: "<{back}", syllable: "", flag: if is_split { "x" } else { "" } })
    }

    syllable = line[sung[place]]
    columns.push(Column {
      mark: beat.symbol,
      syllable: syllable.spelling + if word_goes_on(line, sung, place) { "-" } else { "" },
      flag: if is_awkward(syllable.stress, beat) { "!" } else { "" },
    })
  }

  columns
}

// Whether the next syllable that's kept after the one at `place` belongs to the same word.
fn word_goes_on(line: Line, sung: [Int], place: Int) -> Bool {
  proved require underlay.is_setting(line, sung.size, sung)
  claim result == underlay.is_in_word(line, sung, place + 1)

  sung.get(place) is some(position)
    and sung.get(place + 1) is some(next)
    and not line[position..next].any(each => each.ends_word)
}

// Returns the beats and steps, the syllables and any flags, as the rows of a table.
fn rows_of(columns: [Column]) -> List<List<Text>> {
  claim result.size == if columns.any(column => column.flag != "") { 3 } else { 2 }
  claim every row in result { row.size == columns.size }
  claim every at, column in columns {
    result[0][at] == column.mark
      and result[1][at] == column.syllable
      and if result.size == 3 { result[2][at] == column.flag }
  }

  var rows: List<List<Text>> = [
    columns.map(column => column.mark),
    columns.map(column => column.syllable),
  ]
  if columns.any(column => column.flag != "") { rows.push(columns.map(column => column.flag)) }
  rows
}
