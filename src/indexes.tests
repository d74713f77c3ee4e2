import ./hymns

// Returns a book with these tunes, each written as (id, name, phrases) and sung to a text of its
// own.
fn book_of(supplied: [(Str, Str, Str)]) -> Book {
  var made = Book()
  for (word, name, phrases) in supplied {
    id = names.parse_id(word)
    tune = tunes.parse(names.parse_title([name]), ["{phrases}"])
    made.add_text(id, hymns.parse("Text", tune.meter().lengths.map(length => "la ".repeat(length))))
    made.add_tune(id, tune)
    made.adopt(id, id)
  }

  made
}

fn headings(lines: [Text]) -> List<Text> { lines.filter(line => not line.contains("Text")) }

test "tunes are alphabetical, whatever their case, accents and punctuation" {
  supplied = book_of([
    ("a", "Zion", "/"),
    ("b", "Élan", "/"),
    ("c", "'Tis", "/"),
    ("e", "abbey", "/"),
    ("d", "Abbey", "/"),
  ])
  expect headings(by_tune(supplied))
    == ["Abbey [d], 1", "abbey [e], 1", "Élan [b], 1", "'Tis [c], 1", "Zion [a], 1"]
}

test "meters go by number, and one with a repeat follows the one without" {
  supplied = book_of([
    ("a", "Ten", "./././././"),
    ("b", "Again", "./ 1=./"),
    ("c", "Two", "./"),
    ("d", "Longer", "./ /"),
    ("e", "Pair", "/."),
  ])
  expect headings(by_meter(supplied)) == [
    "2", "  Pair [e]", "  Two [c]",
    "2 with repeat", "  Again [b]",
    "2.1", "  Longer [d]",
    "10", "  Ten [a]",
  ]
}
