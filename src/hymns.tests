fn hymn(written: Str) -> Hymn { parse("Hymn", written.lines().map(line => "{line}")) }

fn problem(written: Str) -> Text {
  _ = hymn(written) catch Refusal(refused) { return refused.message }
  "none"
}

test "a line is split into syllables, each with its marks" {
  expect parse_line(" ~In  *heav-(en), (*O)") == [
    Syllable { spelling: "In", stress: :either, is_optional: false, ends_word: true },
    Syllable { spelling: "heav", stress: :stressed, is_optional: false, ends_word: false },
    Syllable { spelling: "en,", stress: :unstressed, is_optional: true, ends_word: true },
    Syllable { spelling: "O", stress: :stressed, is_optional: true, ends_word: true },
  ]
}

test "punctuation and other alphabets are kept" {
  line = parse_line("'Tis “*heav'n!” (~Ré) *Сла-ва")
  expect line.map(syllable => syllable.spelling) == ["'Tis", "“heav'n!”", "Ré", "Сла", "ва"]
  expect line.map(syllable => syllable.stress.name).join(" ")
    == "unstressed stressed either stressed unstressed"
}

test "any number of blank lines separate verses" {
  expect hymn("\na\nb\n \n\nc\n\n").verses.map(verse => verse.size) == [2, 1]
}

test "a badly marked word is refused, with its place" {
  word =
    each("a*men", "men*", "**a", "*~a", "(a", "a)", "*(a)", "(a-men)", "a--men", "a-", "1.", "*")
  expect problem("la\n\nla\nla\nla {word}")
    == "verse 2 line 3: {word} isn't syllables like la, *la, ~la or (la), joined by -"
}

test "a terminal's control codes are refused, and not echoed" {
  expect problem("*\u{1b}[2J*") == "verse 1 line 1: a character isn't printable"
}

test "a text has limits" {
  expect problem(" \n") == "the text has no verses"
  expect problem("la ".repeat(24)) == "none"
  expect problem("la ".repeat(25)) == "verse 1 line 1: a line has 1 to 24 syllables"
  expect problem("la\n".repeat(24)) == "none"
  expect problem("la\n".repeat(25)) == "verse 1 has over 24 lines"
  expect problem("la\n\n".repeat(40)) == "none"
  expect problem("la\n\n".repeat(41)) == "a text has at most 40 verses"
}

test "any text is read or refused" (written: Text) { _ = problem(written) }
