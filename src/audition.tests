import sim
import unicode
import ./helpers { hymn, tune }
import ./tunes { Beat }

fn printed(words: Str, music: Str) -> Text {
  print_verse(hymn(words).verses[0], tune(music)).join("\n")
}

test "each syllable is under its beat, and awkward ones are flagged" {
  expect printed("*Un-der the *shad-ow\n~of thy *throne", "././. /./") == """
    line 1
      .    /    .    /      .
      Un-  der  the  shad-  ow
      !    !
    line 2
      /   .    /
      of  thy  throne
    """
}

test "a dropped syllable is named, and a hyphen only joins what's sung of one word" {
  expect printed("*ev-(er)-y *pow-(er) (a)-*bove", "/.// 1=/../../") == """
    line 1, dropping (er) (er) (a)
      /    .  /    /
      ev-  y  pow  bove
    line 1 again
      /    .    .  /     .   .   /
      ev-  er-  y  pow-  er  a-  bove
    """
}

test "wide and combining characters stay under their beats" {
  expect printed("*主 Re\u{301} *la", "/./") == "line 1\n  /   .   /\n  主  Re\u{301}  la"
}

test "a step has a column of its own, with an x if it splits a word" {
  expect printed("*ev-er-*more", "/./<3/./ 1=/./<1/ 1=/<1/./ 1=/.<1./") == """
    line 1
      /    .    /     <3  /    .    /
      ev-  er-  more      ev-  er-  more
    line 1 again
      /    .    /     <1  /
      ev-  er-  more      more
                      x
    line 1 again
      /    <1  /    .    /
      ev-      ev-  er-  more
           x
    line 1 again
      /    .    <1  .    /
      ev-  er-      er-  more
                x
    """
}

test "a syllable is flagged on each singing that's awkward, and named once if it's dropped" {
  expect printed("*crown him\n(*O) (my) *God", "/.<2./ /<1.<1./") == """
    line 1
      /      .    <2  .      /
      crown  him      crown  him
                      !      !
    line 2, dropping (O)
      /   <1  .   <1  .   /
      my      my      my  God
      !
    """
}

test "a step changes which syllable is dropped, if that saves a split" {
  expect printed("(O) *pow-(er) *come", "/./ 1=/<1/./") == """
    line 1, dropping (O)
      /     .   /
      pow-  er  come
    line 1 again, dropping (er)
      /  <1  /  .    /
      O      O  pow  come
      !      !  !
    """
}

type Mark = plain | stressed | either | optional | optional_stressed

// Reads the page as a singer would. Each syllable is a different letter, repeated to vary its
// width.
test "what's printed is the verse in order, with as many flags as the ranking counts" (
  slots: List<(Mark, Beat, Bool)>,
) {
  var words = "la", music = "/", spellings: List<Text> = ["la"], required: List<Text> = ["la"]
  for at, (mark, beat, wants_beat) in slots.first_items(23) {
    spelling = "{Char(u8('a' + at))}".repeat(1 + at % 5)
    words.add(match mark {
      :plain => " {spelling}"
      :stressed => " *{spelling}"
      :either => " ~{spelling}"
      :optional => " ({spelling})"
      :optional_stressed => " (*{spelling})"
    })

    is_required = mark is :plain | :stressed | :either
    spellings.push(spelling)
    if is_required { required.push(spelling) }
    if is_required or wants_beat { music.add(beat.symbol) }
  }

  rows = print_verse(hymn(words).verses[0], tune(music))
  sung = rows[2].words().map(word => "{word}")
  expect rows[1].replace(" ", "") == music
  expect word_starts(rows[1]) == word_starts(rows[2])
  expect sung == spellings.filter(spelling => sung.has(spelling))
  expect required.all(spelling => sung.has(spelling))
  expect spellings.all(spelling => sung.has(spelling) != rows[0].contains("({spelling})"))

  flags = word_starts(rows.get(3) else "")
  expect flags.size == matching.score(hymn(words), tune(music)).awkward
  expect flags.all(flag => word_starts(rows[1]).has(flag))
}

fn word_starts(row: Str) -> List<Int> {
  List.filled_by(row.size, at => at).filter(at => at > 0 and row[at] != ' ' and row[at - 1] == ' ')
}

// ## Whole verses, with repeats

table Padding | text: Str {
  nothing     | ""
  long        | "ough"
  wide        | "主主"
  accented    | "e\u{301}"
  quoted      | "!”"
}

// A syllable as it was written, and a phrase as it's played.
data Written { spelling: Text, mark: Mark, ends_word: Bool }
data Played { line: Int, beats: Text }  // The beats have any steps among them.

fn Written.is_optional(self) -> Bool { @mark is :optional | :optional_stressed }

fn Written.typed(self) -> Text {
  marked = match @mark {
    :plain => "{@spelling}"
    :stressed => "*{@spelling}"
    :either => "~{@spelling}"
    :optional => "({@spelling})"
    :optional_stressed => "(*{@spelling})"
  }

  marked + if @ends_word { " " } else { "-" }
}

fn Written.is_awkward_on(self, beat: Str) -> Bool {
  @mark is not :either and (@mark is :stressed | :optional_stressed) != (beat == "/")
}

// The line fits any phrase of length 2 to 4. Its syllables' first two letters say where they
// belong.
fn random_line(number: Int) -> List<Written> {
  size = 4 + Sim.below(4)
  var line = List<Written>()
  for at in 0..size {
    may_be_required = line.count(syllable => not syllable.is_optional()) < 2
    line.push(Written {
      spelling: "{Char(u8('A' + number))}{Char(u8('a' + at))}{sim.one_of(Padding.all).text}",
      mark: if may_be_required {
        sim.one_of(Mark.all)
      } else {
        sim.one_of([Mark.optional, :optional_stressed])
      },
      ends_word: at + 1 == size or Sim.below(2) == 0,
    })
  }

  line
}

fn random_beats() -> Text {
  length = 2 + Sim.below(3)
  var beats = "", next = 0, steps = Sim.below(4)
  loop {
    beats.add(sim.one_of(["/", "."]))
    next += 1
    if steps > 0 and Sim.below(3) == 0 {
      back = 1 + Sim.below(next)
      beats.add("<{back}")
      next -= back
      steps -= 1
    } else if next == length {
      return beats
    }
  }
}

type Passage = phrase | line_again | between_signs | between_signs_with_line_again
type Passages = List<Passage> where it.size <= 5

// Returns a tune's notation, the phrases that it stands for, and how many lines they take.
fn random_tune(passages: [Passage]) -> (Text, List<Played>, Int) {
  var music = random_beats(), lines = 1
  var played: List<Played> = [Played { line: 0, beats: music }]
  for passage in passages {
    (fresh, again) = (random_beats(), Played { line: Sim.below(lines), beats: random_beats() })
    numbered = "{again.line + 1}={again.beats}"
    (first, second) =
      (Played { line: lines, beats: fresh }, Played { line: lines + 1, beats: fresh })
    (notation, phrases, new_lines): (Text, List<Played>, Int) = match passage {
      :phrase => (fresh, [first], 1)
      :line_again => (numbered, [again], 0)
      :between_signs => ("|: {fresh} :|", [first, second], 2)
      :between_signs_with_line_again =>
        ("|: {fresh} {numbered} :|", [first, again, second, again], 2)
    }

    music.add(" {notation}")
    played.append(phrases)
    lines += new_lines
  }

  (music, played, lines)
}

// The words of a row, by the column of a terminal that each starts in.
fn by_column(row: Str) -> Map<Int, Text> {
  var words = Map<Int, Text>()
  for at in word_starts(row) {
    words[unicode.display_width(row[..at])] = row[at..].cut(' ').0
  }

  words
}

// Checks one phrase's heading and rows, and returns its flags and how many syllables it drops.
fn read_phrase(rows: [Text], heading: Str, line: [Written], beats: Str) -> (List<Text>, Int) {
  (above, words) = (by_column(rows[1]), by_column(rows[2]))
  expect above.values().join("") == beats
  expect words.keys() == above.keys().filter(column => above[column] == "/" or above[column] == ".")

  // These are in the line's order. The loop below finds each one under its own beats.
  positions = Set.of(words.values().map(word => Int(word[1]) - 'a')).keys().sorted()
  is_joined = List.filled_by(positions.size, at => {
    last_of_word = positions[at] + (line[positions[at]..].find_where(each => each.ends_word) else 0)
    positions.get(at + 1) is some(next) and next <= last_of_word
  })

  var flags = Map<Int, Text>(), at = 0
  for column, mark in above {
    if mark.strip_prefix("<")?.to_int() is some(back) {
      if is_joined[at - 1] or is_joined.get(at - back - 1) == true { flags[column] = "x" }
      at -= back
    } else {
      syllable = line[positions[at]]
      expect words[column] == syllable.spelling + if is_joined[at] { "-" } else { "" }
      if syllable.is_awkward_on(mark) { flags[column] = "!" }
      at += 1
    }
  }

  expect at == positions.size
  expect by_column(rows.get(3) else "") == flags
    and rows.size == if flags.is_empty() { 3 } else { 4 }

  dropped = List
    .filled_by(line.size, position => position)
    .filter(position => not positions.has(position))
    .map(position => line[position])
  expect dropped.all(syllable => syllable.is_optional())
  named = dropped.map(syllable => " ({syllable.spelling})").join("")
  expect rows[0] == if dropped.is_empty() { "{heading}" } else { "{heading}, dropping{named}" }
  (flags.values(), dropped.size)
}

test "every phrase of every verse is printed as it's sung, and adds up to the score" (
  passages: Passages,
) {
  (music, played, line_count) = random_tune(passages)
  verses = List.filled_by(1 + Sim.below(3), _ => List.filled_by(line_count, at => random_line(at)))
  words = hymn(
    verses
      .map(verse => verse.map(line => line.map(each => each.typed()).join("")).join("\n"))
      .join("\n\n")
  )

  var awkward = 0, dropped = 0, splits = 0
  for number, verse in verses {
    rows = print_verse(words.verses[number], tune(music))
    starts = List.filled_by(rows.size, at => at).filter(at => rows[at].starts_with("line "))
    expect starts.size == played.size and starts[0] == 0

    var sung = Set<Int>()
    for at, phrase in played {
      heading = "line {phrase.line + 1}" + if sung.add(phrase.line) { "" } else { " again" }
      own_rows = rows[starts[at]..starts.get(at + 1) else rows.size]
      (flags, drops) = read_phrase(own_rows, heading, verse[phrase.line], phrase.beats)
      awkward += flags.count(flag => flag == "!")
      splits += flags.count(flag => flag == "x")
      dropped += drops
    }
  }

  expect matching.score(words, tune(music)) == matching.Score { splits, awkward, dropped }
}
