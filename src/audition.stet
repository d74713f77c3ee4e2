// Prints a verse beneath a tune's beats, with a ! under each awkward accent:
//
//     line 1, dropping (en)
//       .    /    .     /
//       Un-  der  heav  now
//       !    !    !
import unicode
import ./hymns { Line, Syllable, Verse }
import ./matching
import ./tunes { Beat, Tune }
import ./underlay { is_awkward, Setting }

// A beat, and what's printed under it.
data Column { beat: Beat, syllable: Text, is_flagged: Bool }

// Each phrase in the order that it's sung, as a heading and then its columns.
spec fn page(verse: Verse, tune: Tune, settings: [Setting]) -> List<[u8]> {
  setting = settings.last() else return []
  at = settings.size - 1
  phrase = tune.phrases.get(at) else return []
  line = verse.get(phrase.line) else return []
  if not underlay.is_setting(line, phrase.length(), setting.sung) { return [] }

  again = if any earlier in 0..at { tune.phrases[earlier].line == phrase.line } {
    " again"
  } else {
    ""
  }

  heading = "line {phrase.line + 1}{again}".bytes + dropped_note(line, setting.sung)
  rows = line_up(rows_of(lay_out(line, phrase.beats, setting.sung)))
  page(verse, tune, settings[..at]) + [heading] + rows.map(row => row.bytes)
}

spec fn dropped_note(line: [Syllable], sung: [Int]) -> [u8] {
  dropped = range_list(0, line.size).filter(position => not sung.has(position))
  if dropped.size == 0 { return [] }
  ", dropping".bytes + dropped.flat_map(position => " ({line[position].spelling})".bytes)
}

pub fn print_verse(verse: Verse, tune: Tune) -> List<Text> {
  claim succeeds == matching.verse_fits(verse, tune)
  claim if succeeds { result == page(verse, tune, matching.set_verse(verse, tune)) }

  settings = matching.set_verse(verse, tune)
  var printed = List<Text>()
  for at, setting in settings {
    invariant printed == page(verse, tune, settings[..at])

    phrase = tune.phrases[at]
    line = verse[phrase.line]
    is_repeat = tune.phrases[..at].any(earlier => earlier.line == phrase.line)
    again = if is_repeat { " again" } else { "" }
    printed.push("line {phrase.line + 1}{again}{note_dropped(line, setting.sung)}")
    printed.append(line_up(rows_of(lay_out(line, phrase.beats, setting.sung))))
  }

  printed
}

fn note_dropped(line: Line, sung: [Int]) -> Text {
  claim result == dropped_note(line, sung)

  var dropped = ""
  for position, syllable in line {
    invariant dropped == range_list(0, position)
      .filter(each => not sung.has(each))
      .flat_map(each => " ({line[each].spelling})".bytes)
    invariant dropped.is_empty()
      == (range_list(0, position).filter(each => not sung.has(each)).size == 0)

    if not sung.has(position) { dropped.add(" ({syllable.spelling})") }
  }

  if dropped.is_empty() { "" } else { ", dropping{dropped}" }
}

fn lay_out(line: Line, beats: [Beat], sung: [Int]) -> List<Column> {
  proved require underlay.is_setting(line, beats.size, sung)
  claim result.size == beats.size
  claim every at, column in result { column.beat == beats[at] }
  claim every at, column in result {
    column.syllable == line[sung[at]].spelling or column.syllable == line[sung[at]].spelling + "-"
  }

  // A hyphen only joins syllables of one word, and is never missing between them.
  claim every at, column in result {
    (column.syllable != line[sung[at]].spelling)
      == (at + 1 < sung.size
        and every position in sung[at]..sung[at + 1] { not line[position].ends_word })
  }

  // The flags are just the stresses that the ranking counts.
  claim every at, column in result {
    column.is_flagged == underlay.clashes(line, beats, sung[at], at)
  }

  var columns = List<Column>()
  for at, position in sung {
    syllable = line[position]

    // A hyphen shows that the next syllable to be sung belongs to the same word.
    word_goes_on =
      sung.get(at + 1) is some(next) and not line[position..next].any(each => each.ends_word)
    columns.push(Column {
      beat: beats[at],
      syllable: syllable.spelling + if word_goes_on { "-" } else { "" },
      is_flagged: is_awkward(syllable.stress, beats[at]),
    })
  }

  columns
}

// Returns the beats, the syllables and any flags, as the rows of a table.
fn rows_of(columns: [Column]) -> List<List<Text>> {
  claim result.size == if columns.any(column => column.is_flagged) { 3 } else { 2 }
  claim every row in result { row.size == columns.size }
  claim every at, column in columns {
    result[0][at] == (if column.beat is :strong { "/" } else { "." })
      and result[1][at] == column.syllable
      and if result.size == 3 {
        result[2][at] == if column.is_flagged { "!" } else { "" }
      }
  }

  var rows: List<List<Text>> = [
    columns.map(column => "{column.beat.symbol}"),
    columns.map(column => column.syllable),
  ]
  if columns.any(column => column.is_flagged) {
    rows.push(columns.map(column => if column.is_flagged { "!" } else { "" }))
  }

  rows
}

// The spacing is the library's, and is only tested.
fn line_up(rows: [List<Text>]) -> List<Text> {
  unicode.format_table(rows, []).lines().map(row => "  {row}")
}
