import sim
import ./hymns

// Returns a book with these tunes, each written as (id, name, phrases) and sung to a text of its
// own.
fn book_of(supplied: [(Str, Str, Str)]) -> Book {
  var made = Book()
  for (word, name, phrases) in supplied {
    id = names.parse_id(word)
    tune = tunes.parse(names.parse_title([name]), ["{phrases}"])
    made.add_text(id, hymns.parse("Text", tune.meter().lengths.map(length => "la ".repeat(length))))
    made.add_tune(id, tune)
    made.adopt(id, id)
  }

  made
}

fn headings(lines: [Text]) -> List<Text> { lines.filter(line => not line.contains("Text")) }

test "tunes are alphabetical, whatever their case, accents and punctuation" {
  supplied = book_of([
    ("a", "Zion", "/"),
    ("b", "Élan", "/"),
    ("c", "'Tis", "/"),
    ("e", "abbey", "/"),
    ("d", "Abbey", "/"),
  ])
  expect headings(by_tune(supplied))
    == ["Abbey [d], 1", "abbey [e], 1", "Élan [b], 1", "'Tis [c], 1", "Zion [a], 1"]
}

test "punctuation that stands alone doesn't move a name" {
  supplied = book_of([
    ("a", "« Zion »", "/"),
    ("b", "O — Zion", "/"),
    ("c", "O Abide", "/"),
    ("d", "Abbey", "/"),
  ])
  expect headings(by_tune(supplied))
    == ["Abbey [d], 1", "O Abide [c], 1", "O — Zion [b], 1", "« Zion » [a], 1"]
}

test "a letter with a stroke through it goes with the plain letter" {
  supplied = book_of([("a", "Zion", "/"), ("b", "Ørsted", "/"), ("c", "Łódź", "/")])
  expect headings(by_tune(supplied)) == ["Łódź [c], 1", "Ørsted [b], 1", "Zion [a], 1"]
}

test "a tune's texts are alphabetical, and those with the same title go by id" {
  var made = book_of([("z", "Tune", "/")]), expected = List<Text>()
  titles: List<Title> = ["'Tis", "Ábide", "abide"]
  ids = List.filled_by(30, at => names.parse_id(at.zero_pad(2)))
  for at, id in reverse ids {
    made.add_text(id, hymns.parse(titles[at % 3], ["la"]))
    made.adopt(id, "z")
  }

  for at, id in ids {
    if at % 3 != 0 { expected.push("{titles[at % 3]} [{id}]") }
  }

  expected.push("Text [z]")
  for at in 0..30 by 3 { expected.push("'Tis [{ids[at]}]") }
  expect by_tune(made) == ["Tune [z], 1"] + expected.map(line => "  {line}")
  expect by_meter(made) == ["1", "  Tune [z]"] + expected.map(line => "    {line}")
}

test "numbers in tunes' names go by value" {
  supplied = book_of([
    ("a", "Song 4", "/"),
    ("b", "Song 04", "/"),
    ("c", "Song 13", "/"),
    ("d", "Old Hundredth", "/"),
    ("e", "Old 104th", "/"),
    ("f", "Old 100th", "/"),
    ("g", "Old 44th", "/"),
  ])
  expected = [
    "Old 44th [g]", "Old 100th [f]", "Old 104th [e]", "Old Hundredth [d]", "Song 4 [a]",
    "Song 04 [b]", "Song 13 [c]",
  ]
  expect headings(by_tune(supplied)) == expected.map(tune => "{tune}, 1")
  expect headings(by_meter(supplied))[1..] == expected.map(tune => "  {tune}")
}

test "numbers in texts' titles go by value, whatever their punctuation" {
  var made = book_of([("z", "Tune", "/")])
  for (word, title) in [("a", "Abide"), ("b", "10,000 Reasons"), ("c", "99 Sheep")] {
    id = names.parse_id(word)
    made.add_text(id, hymns.parse(names.parse_title([title]), ["la"]))
    made.adopt(id, "z")
  }

  expected = ["99 Sheep [c]", "10,000 Reasons [b]", "Abide [a]", "Text [z]"]
  expect by_tune(made)[1..] == expected.map(text => "  {text}")
  expect by_meter(made)[2..] == expected.map(text => "    {text}")
}

table Letter | plain: Str | spellings: Str {
  a          | "a"        | "a A á Å ą a\u{301}"
  d          | "d"        | "d D ď đ Đ"
  i          | "i"        | "i I ï İ ı"
  l          | "l"        | "l L ľ ł Ł"
  o          | "o"        | "o O ö Ő ø Ø ơ"
  z          | "z"        | "z Z ż Ž"
  alpha      | "α"        | "α Α ά ἀ Ἄ"
}

// Spells the words in any case, with any accents, and with any punctuation in and around them.
fn decorated(words: [List<Letter>]) -> Text {
  punctuation = ["", "", "", "", ",", "’", "ʼ", "«", "…", "—"]
  var name = sim.one_of(punctuation) + " "
  for word in words {
    for letter in word {
      name += "{sim.one_of(letter.spellings.words().list())}{sim.one_of(punctuation)}"
    }

    name += " {sim.one_of(punctuation)} "
  }

  name
}

// Gives each name to a text and a tune, and adopts every pairing. Both indexes have to list them in
// the order of the plain forms that come with the names, and then of their ids.
fn expect_plain_order(drawn: [(Text, Text)]) {
  var made = Book(), plain = List<(Text, Id)>()
  for at, (written, plain_form) in drawn {
    id = names.parse_id(at.zero_pad(2))
    name = names.parse_title(unicode.words(written))
    made.add_text(id, hymns.parse(name, ["la"]))
    made.add_tune(id, tunes.parse(name, ["/"]))
    plain.push((plain_form, id))
  }

  ids = plain.sorted().map(entry => entry.1)
  var expected = List<Id>()
  for tune in ids {
    for text in ids { made.adopt(text, tune) }
    expected.append([tune] + ids)
  }

  for lines in [by_tune(made), by_meter(made)] {
    listed = lines.filter_map(line => line.split_in(ascii_set("[]")).get(1))
    expect listed.join(" ") == expected.join(" ")
  }
}

// The ids are in the opposite order to the names.
fn expect_order(ordered: [Text]) {
  expect_plain_order(List.filled_by(ordered.size, at => (ordered[at], at.zero_pad(2))).reversed())
}

test "Hindi and Tamil names are in the order of their vowels" {
  last = each("க\u{bcb}", "க\u{bc7}\u{bbe}")
  expect_order([
    "Eden",
    "Église",
    "Elim",
    "जय",
    "जाग",
    "जीवन",
    "जो",
    "கடல்",
    "காலை",
    "கிருபை",
    "கை",
    last,
  ])
}

// Unicode's blocks for the scripts of India and South-East Asia. Each range leaves out its end.
const indic_blocks: List<(Int, Int)> = [
  (0x900, 0x10a0),
  (0x1700, 0x1800),
  (0x1900, 0x1c80),
  (0xa800, 0xac00),
  (0x10a00, 0x10a60),
  (0x10d00, 0x10d40),
  (0x11000, 0x12000),
  (0x16100, 0x16140),
  (0x16b00, 0x16b90),
  (0x16f00, 0x16fa0),
  (0x1e100, 0x1e700),
]

// The marks from one code up to another, and Thai and Lao AM, vowel signs that are filed as
// letters.
fn signs_in(from: Int, to: Int) -> List<Char> {
  List.filled_by(to - from, at => from + at).filter_map(code => Char.of(u32(code))).filter(c => {
    unicode.category(c) is :nonspacing_mark | :spacing_mark or c is '\u{e33}' | '\u{eb3}'
  })
}

test "every sign of those scripts goes by its code, whether it's typed whole or in parts" {
  var previous = alphabetical_key("कक")
  for (from, to) in indic_blocks {
    for sign in signs_in(from, to) {
      if unicode.script(sign) is :inherited { continue }  // These are accents, for any script.
      key = alphabetical_key("कक{sign}")
      for parts in [unicode.nfd("{sign}"), unicode.nfkd("{sign}")] {
        expect alphabetical_key("कक{parts}") == key
      }

      // Each of these is two Tibetan consonants, and goes where those do.
      if sign is '\u{f93}' | '\u{f9d}' | '\u{fa2}' | '\u{fa7}' | '\u{fac}' | '\u{fb9}' { continue }
      expect previous < key
      previous = alphabetical_key("कक{sign}\u{20000}")  // Nothing that follows outweighs the sign.
    }
  }
}

test "a tone mark may be typed before a Thai or Lao AM, or between its parts" {
  (whole, in_parts) = each(
    ("น\u{e49}\u{e33}", "น\u{e49}\u{e4d}\u{e32}"),
    ("น\u{e49}\u{e33}", "น\u{e4d}\u{e49}\u{e32}"),
    ("ນ\u{ec9}\u{eb3}", "ນ\u{ecd}\u{ec9}\u{eb2}"),
  )
  expect alphabetical_key(in_parts) == alphabetical_key(whole)
}

test "accents, and Hebrew and Arabic points, are ignored" {
  (letter, from, to) = each(
    ("e", 0x300, 0x345),
    ("क", 0x300, 0x345),
    ("क", 0x951, 0x955),
    ("и", 0x483, 0x488),
    ("ש", 0x590, 0x600),
    ("ب", 0x600, 0x700),
    ("ب", 0x870, 0x900),
  )
  for sign in signs_in(from, to) {
    expect alphabetical_key("{letter}{sign}{letter}") == alphabetical_key("{letter}{letter}")
  }
}

test "Korean names come before Chinese ones, as their separate letters do" {
  expect_order(["가", "가나", "각", "主"])
}

type NameCount = Int where 2 <= it <= 10

test "names are in the order of their plain words, however they're written" (count: NameCount) {
  expect_plain_order(List.filled_by(count, _ => {
    words = List.filled_by(1 + Sim.below(3), _ => {
      List.filled_by(1 + Sim.below(2), _ => sim.one_of(Letter.all))
    })

    (decorated(words), words.map(word => word.map(letter => letter.plain).join("")).join(" "))
  }))
}

// In the plain form, all numbers are padded to one width, so that their digits line up.
test "numbers go by value, wherever they are in a name and however they're written" (
  count: NameCount,
) {
  expect_plain_order(List.filled_by(count, _ => {
    var written: Text = sim.one_of(["", "a", "a "]), plain = copy written
    for _ in 0..1 + Sim.below(2) {
      (head, tail) =
        (Sim.below(12), "0".repeat(sim.one_of([0, 0, 1, 9, 20, 40])) + sim.one_of(["", "1"]))
      after = sim.one_of(["a", "b", " ", " a"])
      written += "{sim.one_of(["", "0", "00", "#"])}{head}{sim.one_of(["", ",", "."])}{tail}{after}"
      plain += "{head}{tail}".pad_start(50, '0') + after
    }

    (written, "{plain.trim()}")
  }))
}

test "numbers in Malayalam, Telugu and Tamil digits go by value" {
  expect_order(["Psalm ൯", "Psalm ౨౩", "Psalm 24", "Psalm ௧௦௦", "Psalm of praise"])
}

// Unicode keeps each set of digits together, from 0 to 9.
test "a number has the same place in every script's digits" {
  digit_chars =
    List.filled_by(0x20000, code => Char.of(u32(code)) else ' ').filter(unicode.is_digit)
  expect digit_chars.size >= 660
  for script_digits in digit_chars.chunks(10) {
    for name in ["0", "Psalm 023", "10,000 Reasons", "Old 1234567890th"] {
      written = name.char_list()
        .map(c => if c.to_digit(10) is some(value) { script_digits[value] } else { c })
      expect alphabetical_key(Text.from_chars(written)) == alphabetical_key(name)
    }
  }
}

test "a number may be as long as a whole name" {
  numbers: List<Text> = [
    "1" + "0".repeat(199),
    "9".repeat(199),
    "9".repeat(99),
    "0".repeat(199) + "2",
    "1",
  ]
  expect_plain_order(numbers.map(number => (number, number.pad_start(200, '0'))))
}

test "meters go by number, and one with a repeat follows the one without" {
  supplied = book_of([
    ("a", "Ten", "./././././"),
    ("b", "Again", "./ 1=./"),
    ("c", "Two", "./"),
    ("d", "Longer", "./ /"),
    ("e", "Pair", "/."),
  ])
  expect headings(by_meter(supplied)) == [
    "2", "  Pair [e]", "  Two [c]",
    "2 with repeat", "  Again [b]",
    "2.1", "  Longer [d]",
    "10", "  Ten [a]",
  ]
}

type Pick = a | ab | b  // One id begins with another, which a lookup by prefix would confuse.
type Step = adopt(Pick, Pick) | withdraw(Pick, Pick) | remove_text(Pick) | remove_tune(Pick)

fn Pick.id(self) -> Id { names.parse_id(@name) }

// Returns "text tune" for each text in an index whose tunes are indented by `indent`.
fn listed_pairings(lines: [Text], indent: Str) -> List<Text> {
  var found = List<Text>(), tune = ""
  for line in lines {
    id = line.split_in(ascii_set("[]")).get(1) else continue
    if line.starts_with("{indent}  ") { found.push("{id} {tune}") } else { tune = id }
  }

  found.sorted()
}

test "both indexes list just the pairings that were adopted and not withdrawn" (steps: List<Step>) {
  var made = book_of([("a", "A", "./"), ("ab", "AB", "/."), ("b", "B", "/")])
  var pairings: List<Text> = ["a a", "ab ab", "b b"]
  for step in steps {
    {
      match step {
        :adopt(text, tune) => {
          made.adopt(text.id(), tune.id())
          expect (text is :b) == (tune is :b)
          pairings.push("{text.name} {tune.name}")
        }
        :withdraw(text, tune) => {
          made.withdraw(text.id(), tune.id())
          pairings.retain(pairing => pairing != "{text.name} {tune.name}")
        }
        :remove_text(text) => made.remove_text(text.id())
        :remove_tune(tune) => made.remove_tune(tune.id())
      }
    } catch _ {}

    expect listed_pairings(by_tune(made), "") == pairings.sorted()
    expect listed_pairings(by_meter(made), "  ") == pairings.sorted()
  }
}
