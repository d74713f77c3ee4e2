// Prints a verse beneath a tune's beats, with a ! under each awkward accent:
//
//     line 1, dropping (en)
//       .    /    .     /
//       Un-  der  heav  now
//       !    !    !
import unicode
import ./hymns { Line, Verse }
import ./matching
import ./tunes { Beat, Tune }
import ./underlay { is_awkward }

// A beat, and what's printed under it.
data Column { beat: Beat, syllable: Text, is_flagged: Bool }

pub fn print_verse(verse: Verse, tune: Tune) -> List<Text> {
  var printed = List<Text>()
  for at, setting in matching.set_verse(verse, tune) {
    phrase = tune.phrases[at]
    line = verse[phrase.line]
    is_repeat = tune.phrases[..at].any(earlier => earlier.line == phrase.line)
    again = if is_repeat { " again" } else { "" }
    printed.push("line {phrase.line + 1}{again}{note_dropped(line, setting.sung)}")
    printed.append(print_columns(lay_out(line, phrase.beats, setting.sung)))
  }

  printed
}

fn note_dropped(line: Line, sung: [Int]) -> Text {
  var dropped = ""
  for position, syllable in line {
    if not sung.has(position) { dropped.add(" ({syllable.spelling})") }
  }

  if dropped.is_empty() { "" } else { ", dropping{dropped}" }
}

fn lay_out(line: Line, beats: [Beat], sung: [Int]) -> List<Column> {
  proved require underlay.is_setting(line, beats, sung)
  claim result.size == beats.size
  claim every at, column in result { column.beat == beats[at] }
  claim every at, column in result {
    column.syllable == line[sung[at]].spelling or column.syllable == line[sung[at]].spelling + "-"
  }

  // The flags are just the stresses that the ranking counts.
  claim every at, column in result {
    column.is_flagged == underlay.clashes(line, beats, sung[at], at)
  }

  var columns = List<Column>()
  for at, position in sung {
    syllable = line[position]

    // A hyphen shows that the next syllable to be sung belongs to the same word.
    word_goes_on =
      sung.get(at + 1) is some(next) and not line[position..next].any(each => each.ends_word)
    columns.push(Column {
      beat: beats[at],
      syllable: syllable.spelling + if word_goes_on { "-" } else { "" },
      is_flagged: is_awkward(syllable.stress, beats[at]),
    })
  }

  columns
}

fn print_columns(columns: [Column]) -> List<Text> {
  var rows: List<List<Text>> = [
    columns.map(column => "{column.beat.symbol}"),
    columns.map(column => column.syllable),
  ]
  if columns.any(column => column.is_flagged) {
    rows.push(columns.map(column => if column.is_flagged { "!" } else { "" }))
  }

  unicode.format_table(rows, []).lines().map(row => "  {row}")
}
