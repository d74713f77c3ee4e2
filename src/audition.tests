import ./hymns { Hymn }

fn hymn(written: Str) -> Hymn { hymns.parse("Hymn", written.lines().map(line => "{line}")) }

fn tune(written: Str) -> Tune { tunes.parse("Tune", ["{written}"]) }

fn printed(words: Str, music: Str) -> Text {
  print_verse(hymn(words).verses[0], tune(music)).join("\n")
}

test "each syllable is under its beat, and awkward ones are flagged" {
  expect printed("*Un-der the *shad-ow\n~of thy *throne", "././. /./") == """
    line 1
      .    /    .    /      .
      Un-  der  the  shad-  ow
      !    !
    line 2
      /   .    /
      of  thy  throne
    """
}

test "a dropped syllable is named, and a hyphen only joins what's sung of one word" {
  expect printed("*ev-(er)-y *pow-(er) (a)-*bove", "/.// 1=/../../") == """
    line 1, dropping (er) (er) (a)
      /    .  /    /
      ev-  y  pow  bove
    line 1 again
      /    .    .  /     .   .   /
      ev-  er-  y  pow-  er  a-  bove
    """
}

test "wide and combining characters stay under their beats" {
  expect printed("*主 Re\u{301} *la", "/./") == "line 1\n  /   .   /\n  主  Re\u{301}  la"
}

type Mark = plain | stressed | either | optional | optional_stressed

// Reads the page as a singer would. Each syllable is a different letter, repeated to vary its
// width.
test "what's printed is the verse in order, with as many flags as the ranking counts" (
  slots: List<(Mark, Beat, Bool)>,
) {
  var words = "la", music = "/", spellings: List<Text> = ["la"], required: List<Text> = ["la"]
  for at, (mark, beat, wants_beat) in slots.first_items(23) {
    spelling = "{Char(u8('a' + at))}".repeat(1 + at % 5)
    words.add(match mark {
      :plain => " {spelling}"
      :stressed => " *{spelling}"
      :either => " ~{spelling}"
      :optional => " ({spelling})"
      :optional_stressed => " (*{spelling})"
    })

    is_required = mark is :plain | :stressed | :either
    spellings.push(spelling)
    if is_required { required.push(spelling) }
    if is_required or wants_beat { music.add(beat.symbol) }
  }

  rows = print_verse(hymn(words).verses[0], tune(music))
  sung = rows[2].words().map(word => "{word}")
  expect rows[1].replace(" ", "") == music
  expect word_starts(rows[1]) == word_starts(rows[2])
  expect sung == spellings.filter(spelling => sung.has(spelling))
  expect required.all(spelling => sung.has(spelling))
  expect spellings.all(spelling => sung.has(spelling) != rows[0].contains("({spelling})"))

  flags = word_starts(rows.get(3) else "")
  expect flags.size == matching.score(hymn(words), tune(music)).awkward
  expect flags.all(flag => word_starts(rows[1]).has(flag))
}

fn word_starts(row: Str) -> List<Int> {
  List.filled_by(row.size, at => at).filter(at => at > 0 and row[at] != ' ' and row[at - 1] == ' ')
}
