import sim
import ./helpers { hymn }
import ./protocol

fn problem(written: Str) -> Text {
  _ = hymn(written) catch Refusal(refused) { return refused.message }
  "none"
}

test "a line is split into syllables, each with its marks" {
  expect parse_line(" ~In  *heav-(en), (*O)") == [
    Syllable { spelling: "In", stress: :either, is_optional: false, ends_word: true },
    Syllable { spelling: "heav", stress: :stressed, is_optional: false, ends_word: false },
    Syllable { spelling: "en,", stress: :unstressed, is_optional: true, ends_word: true },
    Syllable { spelling: "O", stress: :stressed, is_optional: true, ends_word: true },
  ]
}

test "punctuation and other alphabets are kept" {
  line = parse_line("'Tis “*heav'n!” (~Ré) *Сла-ва")
  expect line.map(syllable => syllable.spelling) == ["'Tis", "“heav'n!”", "Ré", "Сла", "ва"]
  expect line.map(syllable => syllable.stress.name).join(" ")
    == "unstressed stressed either stressed unstressed"
}

test "of two dashes with only punctuation between them, the first ends the word" {
  expect parse_line("*God—”—my").map(syllable => syllable.spelling) == ["God—", "”—my"]
}

test "any number of blank lines separate verses" {
  expect hymn("\na\nb\n \n\nc\n\n").verses.map(verse => verse.size) == [2, 1]
}

test "a badly marked word is refused, with its place" {
  word =
    each("a*men", "men*", "**a", "*~a", "(a", "a)", "*(a)", "(a-men)", "a--men", "a-", "1.", "*")
  expect problem("la\n\nla\nla\nla {word}")
    == "verse 2 line 3: {word} isn't syllables like la, *la, ~la or (la), joined by -"
}

test "a terminal's control codes are refused, and not echoed" {
  expect problem("*\u{1b}[2J*") == "verse 1 line 1: a character isn't printable"
}

test "a text has limits" {
  expect problem(" \n") == "the text has no verses"
  expect problem("la ".repeat(24)) == "none"
  expect problem("la ".repeat(25)) == "verse 1 line 1: a line has 1 to 24 syllables"
  expect problem("la\n".repeat(24)) == "none"
  expect problem("la\n".repeat(25)) == "verse 1 has over 24 lines"
  expect problem("la\n\n".repeat(40)) == "none"
  expect problem("la\n\n".repeat(41)) == "a text has at most 40 verses"
}

test "any text is read or refused" (written: Text) { _ = problem(written) }

// ## Where words and syllables end

table Marks         | opening: Str | closing: Str | stress: Stress | is_optional: Bool {
  plain             | ""           | ""           | :unstressed    | false
  stressed          | "*"          | ""           | :stressed      | false
  either            | "~"          | ""           | :either        | false
  optional          | "("          | ")"          | :unstressed    | true
  optional_stressed | "(*"         | ")"          | :stressed      | true
  optional_either   | "(~"         | ")"          | :either        | true
}

table Letters | spelling: Str {
  short       | "I"
  elided      | "o’er"
  accented    | "Re\u{301}"
  cyrillic    | "Сла"
  wide        | "主"
}

// What may be typed between two syllables, and how much of it is printed with each.
table Joint       | typed: Str | with_first: Str | with_second: Str {
  hyphen          | "-"        | ""              | ""
  typeset_hyphen  | "\u{2010}" | ""              | ""
  no_break_hyphen | "\u{2011}" | ""              | ""
  space           | " "        | ""              | ""
  em_dash         | "—"        | "—"             | ""
  en_dash         | "–"        | "–"             | ""
  bar             | "\u{2015}" | "\u{2015}"      | ""
  dashes          | "—–—"      | "—–—"           | ""
  dash_in_quotes  | "!”—“"     | "!”—"           | "“"
  dash_then_space | "— "       | "—"             | ""
  space_then_dash | " —"       | ""              | "—"
  closing_dash    | "—” "      | "—”"            | ""
  opening_dash    | " “–"      | ""              | "“–"
}

test "a line is read as the syllables that it was written from" (
  drawn: List<(Marks, Letters, Joint)>,
) {
  var written = "", meant = List<Syllable>(), previous = Joint.space
  for (marks, letters, joint) in drawn.first_items(max_syllables - 1) {
    written.add("{marks.opening}{letters.spelling}{marks.closing}{joint.typed}")
    meant.push(Syllable {
      spelling: "{previous.with_second}{letters.spelling}{joint.with_first}",
      stress: marks.stress,
      is_optional: marks.is_optional,
      ends_word: joint is not :hyphen | :typeset_hyphen | :no_break_hyphen,
    })

    previous = joint
  }

  spelling = "{previous.with_second}la"
  meant.push(Syllable { spelling, stress: :unstressed, is_optional: false, ends_word: true })
  expect parse_line("{written}la") == meant
}

// Every string of up to `count` pieces, whether or not it's good notation.
fn strings_of(pieces: [Str], count: Int) -> List<Text> {
  var strings: List<Text> = [""]
  if count == 0 { return strings }
  for rest in strings_of(pieces, count - 1) {
    for piece in pieces { strings.push("{piece}{rest}") }
  }

  strings
}

test "whatever else is between them, two words with a dash between never share a syllable" {
  (opening, closing) = (each("", "("), each("", ")"))
  for between in strings_of(["—", "–", "-", " ", "*", "(", ")", "”", "1"], 4) {
    if not between.contains("—") and not between.contains("–") { continue }
    line = parse_line("{opening}a{between}b{closing}") catch Refusal(_) { continue }
    expect line.size == 2 and line[0].spelling.has('a') and line[1].spelling.has('b')
  }
}

test "whatever else is between them, two words with a separator between never share a syllable" {
  separator = each(",", ";", ":", ".", "!", "?", "…", "\u{2012}", "\u{2212}", "\u{200b}")
  (first, second) = each(("a", "b"), ("(*o’er", "Сла)"), ("“की", "主!”"))
  others = strings_of(["-", " ", "—", "”", "1", "\u{ad}"], 2)
  for before in others {
    for after in others {
      written = "{first}{before}{separator}{after}{second}"
      line = parse_line(written) catch Refusal(_) { continue }
      expect line.size == 2
    }
  }

  expect problem("{first}{separator}{second}") != "none"
  expect parse_line("{separator}a{separator}-b{separator} c").size == 3
}

test "a space after a dash between words changes nothing, not even a refusal" {
  dash = each("—", "–", "\u{2015}", "–—")
  (opening, closing) = (each("", "("), each("", ")"))
  punctuation = strings_of(["-", "*", "(", ")", "”", "1"], 2)
  for before in punctuation {
    for after in punctuation {
      (first, second) = ("{opening}a{before}{dash}", "{after}b{closing}")
      expect problem("{first}{second}") == problem("{first} {second}")
      if problem("{first} {second}") == "none" {
        expect parse_line("{first}{second}") == parse_line("{first} {second}")
      }
    }
  }
}

// ## Pasted hyphens

// The verses that are read, or else the reason that they're refused.
fn outcome(written: Str) -> Text {
  "{hymn(written).verses}" catch Refusal(refused) { refused.message }
}

test "no kind of hyphen or soft hyphen changes how a text is read, or why it's refused" {
  hyphen = each("\u{2010}", "\u{2011}")
  for plain in strings_of(["a", "-", " ", "\n", "—", "*", "(a)", "Text"], 4) {
    expected = outcome(plain)
    expect outcome(plain.replace("-", hyphen)) == expected
    expect outcome(plain.char_list().map(c => "\u{ad}{c}\u{ad}").join("")) == expected
  }
}

test "a horizontal bar is read just as an em dash is" {
  for written in strings_of(["a", "—", "–", "-", " ", "*", "”"], 5) {
    expect outcome(written.replace("—", "\u{2015}")) == outcome(written).replace("—", "\u{2015}")
  }
}

// ## A forgotten END
//
// There's one rule: a word that ends in "text" is taken for the next heading, unless a stress mark
// or a hyphen comes directly before those letters.

test "a word that ends in text is taken for a heading, wherever it is in a line" {
  line = each(
    "the text is *plain",
    "My text",
    "“Text me",
    "*God—text",
    "*context",
    "*con\u{ad}text",
    "My endtext",
    "*Endtext",
    "*End text",
    "End, text",
    "My end text",
    "*Correct text",
    "My correct text",
  )
  expect problem(line) == "verse 1 line 1: END is missing before this TEXT"
}

test "a word that ends in text isn't hidden by its case, a byte-order mark or a soft hyphen" {
  word = each("ENDTEXT", "endtext", "EndTEXT", "eNdTeXt")
  at = each(0..=7)
  mark = each("", "\u{feff}", "\u{ad}")
  rest = each("", " b Second")
  expect problem("a*men\n {word[..at]}{mark}{word[at..]}{rest}\nla")
    == "verse 1 line 2: END is missing before this TEXT"
}

test "the word text is sung after a stress mark or a hyphen" {
  expect problem(
    each(
      "the *text in *con-text, ~text or *pre-text",
      "*Text me",
      "Correct *text",
      "End *text",
      "End-text",
      "*con\u{2011}text",
      "“*\u{ad}TEXT",
    )
  ) == "none"
}

test "the word text is sung if anything follows it in its word" {
  expect problem(
    each(
      "Text, and *tune",
      "(text)",
      "TEXT, me",
      "ENDTEXT, me",
      "Text—me",
      "Text-ile",
      "Texts",
      "Endtexts",
      "End texts",
    )
  ) == "none"
}

test "the words correct and end are sung like any other" {
  expect problem(each("Correct", "Correct me", "End correct", "End *all *strife")) == "none"
}

// Lines that the server would take for the start of a text, or of a text's correction.
fn headings() -> List<Text> {
  var found: List<Text> = [
    "CORRECT TEXT b Second",
    "\u{feff}correct\u{a0}Text\tb Hymn 23 *",
    " CORRECT  TEXT",
  ]
  for before in ["", " ", "\t\u{a0}", "\u{feff}", "\u{feff}\u{feff} "] {
    for word in ["TEXT", "text", "tExT"] {
      for after in ["", " b Second", "\u{a0}b\u{a0}Second", " b-2 Hymn 23 *"] {
        heading = "{before}{word}{after}"
        expect protocol.parse_command(protocol.skip_byte_order_marks(heading)) is :text
        found.push(heading)
      }
    }
  }

  expect found.all(begins_verses)
  found
}

fn begins_verses(heading: Text) -> Bool {
  line = protocol.skip_byte_order_marks(heading)
  protocol.upload_after(protocol.parse_command(line), line) == :verses
}

// The first text may be empty, or at any of its limits, or have a fault of its own.
test "the first heading inside a text is reported, before any other fault" {
  (first, place) = each(
    ("", "verse 1 line 1"),
    ("la\n\n\nla\nla\n", "verse 2 line 3"),
    ("la\n".repeat(24), "verse 1 line 25"),
    ("la\n\n".repeat(40), "verse 41 line 1"),
    ("a*men\n", "verse 1 line 2"),
  )
  for heading in headings() {
    expect problem("{first}{heading}\nla\nTEXT c Third\nla")
      == "{place}: END is missing before this TEXT"
  }
}

test "a heading is refused even if an END is before it on its line" {
  end = each("", " ") + each("END", "end", "End")
  between = each("", " ", " \t", "\u{a0}", " \u{feff}", "\u{ad} \u{ad}")
  for heading in headings() {
    expect problem("a*men\n{end}{between}{heading}\nla")
      == "verse 1 line 2: END is missing before this TEXT"
  }
}

// A file's last line may have no line ending, or only part of one.
test "a text that runs into a heading is refused, whatever its last word is" (
  drawn: List<(Marks, Letters, Joint)>,
  marks: Marks,
  letters: Letters,
) {
  words = drawn.first_items(max_syllables - 1).map(((earlier, spelled, joint)) => {
    "{earlier.opening}{spelled.spelling}{earlier.closing}{joint.typed}"
  })

  punctuation = sim.one_of(["", ".", ",", "!”", "—", "’", "…", "1", "\u{ad}", "\u{200b}"])
  first = "la\n\n{words.join("")}{marks.opening}{letters.spelling}{marks.closing}{punctuation}"
  expect problem(first) == "none"

  for (ending, line) in [("", 1), (" ", 1), ("\r", 1), ("\n", 2), ("\r\n", 2), ("\nEND", 2)] {
    for opening in ["", "\u{feff}", "\t", "CORRECT ", "\u{feff}correct\u{a0}"] {
      heading = opening + sim.one_of(["TEXT b Second", "text\tb Hymn 23 *", "Text"])
      expect begins_verses(heading)
      expect problem("{first}{ending}{heading}\nla")
        == "verse 2 line {line}: END is missing before this TEXT"
    }
  }
}
