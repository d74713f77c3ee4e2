import sim
import ./book { Book }
import ./hymns
import ./indexes { by_meter, by_tune }
import ./names { Id }
import ./tunes

// Gives each name to a text and a tune, and adopts every pairing. Both indexes have to list them in
// the order of the plain forms that come with the names, and then of their ids.
fn expect_plain_order(drawn: [(Text, Text)]) {
  var made = Book(), plain = List<(Text, Id)>()
  for at, (written, plain_form) in drawn {
    id = names.parse_id(at.zero_pad(2))
    name = names.parse_title(unicode.words(written))
    made.add_text(id, hymns.parse(name, ["la"]))
    made.add_tune(id, tunes.parse(name, ["/"]))
    plain.push((plain_form, id))
  }

  ids = plain.sorted().map(entry => entry.1)
  var expected = List<Id>()
  for tune in ids {
    for text in ids { made.adopt(text, tune) }
    expected.append([tune] + ids)
  }

  for lines in [by_tune(made), by_meter(made)] {
    listed = lines.filter_map(line => line.split_in(ascii_set("[]")).get(1))
    expect listed.join(" ") == expected.join(" ")
  }
}

// The ids are in the opposite order to the names.
fn expect_order(ordered: [Text]) {
  expect_plain_order(List.filled_by(ordered.size, at => (ordered[at], at.zero_pad(2))).reversed())
}

// ## Case, accents and punctuation

test "punctuation that stands alone doesn't move a name" {
  expect_order(["Abbey", "O Abide", "O — Zion", "« Zion »"])
}

test "a letter with a stroke through it goes with the plain letter" {
  expect_order(["Łódź", "Ørsted", "Zion"])
}

test "case is ignored even in an alphabet such as Coptic" { expect key("Ϣ") == key("ϣ") }

table Letter | plain: Str | spellings: Str {
  a          | "a"        | "a A á Å ą a\u{301}"
  d          | "d"        | "d D ď đ Đ"
  i          | "i"        | "i I ï İ ı"
  l          | "l"        | "l L ľ ł Ł"
  o          | "o"        | "o O ö Ő ø Ø ơ"
  z          | "z"        | "z Z ż Ž"
  alpha      | "α"        | "α Α ά ἀ Ἄ"
}

// Spells the words in any case, with any accents, and with any punctuation in and around them.
fn decorated(words: [List<Letter>]) -> Text {
  punctuation = ["", "", "", "", ",", "’", "ʼ", "«", "…", "—"]
  var name = sim.one_of(punctuation) + " "
  for word in words {
    for letter in word {
      name += "{sim.one_of(letter.spellings.words().list())}{sim.one_of(punctuation)}"
    }

    name += " {sim.one_of(punctuation)} "
  }

  name
}

type NameCount = Int where 2 <= it <= 10

test "names are in the order of their plain words, however they're written" (count: NameCount) {
  expect_plain_order(List.filled_by(count, _ => {
    words = List.filled_by(1 + Sim.below(3), _ => {
      List.filled_by(1 + Sim.below(2), _ => sim.one_of(Letter.all))
    })

    (decorated(words), words.map(word => word.map(letter => letter.plain).join("")).join(" "))
  }))
}

test "accents, and Hebrew and Arabic points, are ignored" {
  (letter, from, to) = each(
    ("e", 0x300, 0x345),
    ("क", 0x300, 0x345),
    ("क", 0x951, 0x955),
    ("и", 0x483, 0x488),
    ("ש", 0x590, 0x600),
    ("ب", 0x600, 0x700),
    ("ب", 0x870, 0x900),
  )
  for sign in signs_in(from, to) {
    expect key("{letter}{sign}{letter}") == key("{letter}{letter}")
  }
}

test "Korean names come before Chinese ones, as their separate letters do" {
  expect_order(["가", "가나", "각", "主"])
}

// ## Numbers

// In the plain form, all numbers are padded to one width, so that their digits line up.
test "numbers go by value, wherever they are in a name and however they're written" (
  count: NameCount,
) {
  expect_plain_order(List.filled_by(count, _ => {
    var written: Text = sim.one_of(["", "a", "a "]), plain = copy written
    for _ in 0..1 + Sim.below(2) {
      (head, tail) =
        (Sim.below(12), "0".repeat(sim.one_of([0, 0, 1, 9, 20, 40])) + sim.one_of(["", "1"]))
      after = sim.one_of(["a", "b", " ", " a"])
      written += "{sim.one_of(["", "0", "00", "#"])}{head}{sim.one_of(["", ",", "."])}{tail}{after}"
      plain += "{head}{tail}".pad_start(50, '0') + after
    }

    (written, "{plain.trim()}")
  }))
}

test "numbers in Malayalam, Telugu and Tamil digits go by value" {
  expect_order(["Psalm ൯", "Psalm ౨౩", "Psalm 24", "Psalm ௧௦௦", "Psalm of praise"])
}

// Unicode keeps each set of digits together, from 0 to 9.
test "a number has the same place in every script's digits" {
  digit_chars =
    List.filled_by(0x20000, code => Char.of(u32(code)) else ' ').filter(unicode.is_digit)
  expect digit_chars.size >= 660
  for script_digits in digit_chars.chunks(10) {
    for name in ["0", "Psalm 023", "10,000 Reasons", "Old 1234567890th"] {
      written = name.char_list()
        .map(c => if c.to_digit(10) is some(value) { script_digits[value] } else { c })
      expect key(Text.from_chars(written)) == key(name)
    }
  }
}

test "a number may be as long as a whole name" {
  numbers: List<Text> = [
    "1" + "0".repeat(199),
    "9".repeat(199),
    "9".repeat(99),
    "0".repeat(199) + "2",
    "1",
  ]
  expect_plain_order(numbers.map(number => (number, number.pad_start(200, '0'))))
}

// ## The scripts of India and South-East Asia

test "Hindi and Tamil names are in the order of their vowels" {
  last = each("க\u{bcb}", "க\u{bc7}\u{bbe}")
  expect_order([
    "Eden",
    "Église",
    "Elim",
    "जय",
    "जाग",
    "जीवन",
    "जो",
    "கடல்",
    "காலை",
    "கிருபை",
    "கை",
    last,
  ])
}

// Unicode's blocks for the scripts of India and South-East Asia. Each range leaves out its end.
const indic_blocks: List<(Int, Int)> = [
  (0x900, 0x10a0),
  (0x1700, 0x1800),
  (0x1900, 0x1c80),
  (0xa800, 0xac00),
  (0x10a00, 0x10a60),
  (0x10d00, 0x10d40),
  (0x11000, 0x12000),
  (0x16100, 0x16140),
  (0x16b00, 0x16b90),
  (0x16f00, 0x16fa0),
  (0x1e100, 0x1e700),
]

// The marks from one code up to another, and Thai and Lao AM, vowel signs that are filed as
// letters.
fn signs_in(from: Int, to: Int) -> List<Char> {
  List.filled_by(to - from, at => from + at).filter_map(code => Char.of(u32(code))).filter(c => {
    unicode.category(c) is :nonspacing_mark | :spacing_mark or c is '\u{e33}' | '\u{eb3}'
  })
}

test "every sign of those scripts goes by its code, whether it's typed whole or in parts" {
  var previous = key("कक")
  for (from, to) in indic_blocks {
    for sign in signs_in(from, to) {
      if unicode.script(sign) is :inherited { continue }  // These are accents, for any script.
      whole = key("कक{sign}")
      for parts in [unicode.nfd("{sign}"), unicode.nfkd("{sign}")] {
        expect key("कक{parts}") == whole
      }

      // Each of these is two Tibetan consonants, and goes where those do.
      if sign is '\u{f93}' | '\u{f9d}' | '\u{fa2}' | '\u{fa7}' | '\u{fac}' | '\u{fb9}' { continue }
      expect previous < whole
      previous = key("कक{sign}\u{20000}")  // Nothing that follows outweighs the sign.
    }
  }
}

test "a tone mark may be typed before a Thai or Lao AM, or between its parts" {
  (whole, in_parts) = each(
    ("น\u{e49}\u{e33}", "น\u{e49}\u{e4d}\u{e32}"),
    ("น\u{e49}\u{e33}", "น\u{e4d}\u{e49}\u{e32}"),
    ("ນ\u{ec9}\u{eb3}", "ນ\u{ecd}\u{ec9}\u{eb2}"),
  )
  expect key(in_parts) == key(whole)
}
