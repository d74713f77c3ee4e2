import ./hymns

// Returns a book with these tunes, each written as (id, name, phrases) and sung to a text of its
// own.
fn book_of(supplied: [(Str, Str, Str)]) -> Book {
  var made = Book()
  for (word, name, phrases) in supplied {
    id = names.parse_id(word)
    tune = tunes.parse(names.parse_title([name]), ["{phrases}"])
    made.add_text(id, hymns.parse("Text", tune.meter().lengths.map(length => "la ".repeat(length))))
    made.add_tune(id, tune)
    made.adopt(id, id)
  }

  made
}

fn headings(lines: [Text]) -> List<Text> { lines.filter(line => not line.contains("Text")) }

test "tunes are alphabetical, whatever their case, accents and punctuation" {
  supplied = book_of([
    ("a", "Zion", "/"),
    ("b", "Élan", "/"),
    ("c", "'Tis", "/"),
    ("e", "abbey", "/"),
    ("d", "Abbey", "/"),
  ])
  expect headings(by_tune(supplied))
    == ["Abbey [d], 1", "abbey [e], 1", "Élan [b], 1", "'Tis [c], 1", "Zion [a], 1"]
}

test "a tune's texts are alphabetical, and those with the same title go by id" {
  var made = book_of([("z", "Tune", "/")]), expected = List<Text>()
  titles: List<Title> = ["'Tis", "Ábide", "abide"]
  ids = List.filled_by(30, at => names.parse_id(at.zero_pad(2)))
  for at, id in reverse ids {
    made.add_text(id, hymns.parse(titles[at % 3], ["la"]))
    made.adopt(id, "z")
  }

  for at, id in ids {
    if at % 3 != 0 { expected.push("{titles[at % 3]} [{id}]") }
  }

  expected.push("Text [z]")
  for at in 0..30 by 3 { expected.push("'Tis [{ids[at]}]") }
  expect by_tune(made) == ["Tune [z], 1"] + expected.map(line => "  {line}")
  expect by_meter(made) == ["1", "  Tune [z]"] + expected.map(line => "    {line}")
}

test "numbers in tunes' names go by value" {
  supplied = book_of([
    ("a", "Song 4", "/"),
    ("b", "Song 04", "/"),
    ("c", "Song 13", "/"),
    ("d", "Old Hundredth", "/"),
    ("e", "Old 104th", "/"),
    ("f", "Old 100th", "/"),
    ("g", "Old 44th", "/"),
  ])
  expected = [
    "Old 44th [g]", "Old 100th [f]", "Old 104th [e]", "Old Hundredth [d]", "Song 4 [a]",
    "Song 04 [b]", "Song 13 [c]",
  ]
  expect headings(by_tune(supplied)) == expected.map(tune => "{tune}, 1")
  expect headings(by_meter(supplied))[1..] == expected.map(tune => "  {tune}")
}

test "numbers in texts' titles go by value, whatever their punctuation" {
  var made = book_of([("z", "Tune", "/")])
  for (word, title) in [("a", "Abide"), ("b", "10,000 Reasons"), ("c", "99 Sheep")] {
    id = names.parse_id(word)
    made.add_text(id, hymns.parse(names.parse_title([title]), ["la"]))
    made.adopt(id, "z")
  }

  expected = ["99 Sheep [c]", "10,000 Reasons [b]", "Abide [a]", "Text [z]"]
  expect by_tune(made)[1..] == expected.map(text => "  {text}")
  expect by_meter(made)[2..] == expected.map(text => "    {text}")
}

test "meters go by number, and one with a repeat follows the one without" {
  supplied = book_of([
    ("a", "Ten", "./././././"),
    ("b", "Again", "./ 1=./"),
    ("c", "Two", "./"),
    ("d", "Longer", "./ /"),
    ("e", "Pair", "/."),
  ])
  expect headings(by_meter(supplied)) == [
    "2", "  Pair [e]", "  Two [c]",
    "2 with repeat", "  Again [b]",
    "2.1", "  Longer [d]",
    "10", "  Ten [a]",
  ]
}

type Pick = a | ab | b  // One id begins with another, which a lookup by prefix would confuse.
type Step = adopt(Pick, Pick) | withdraw(Pick, Pick) | remove_text(Pick) | remove_tune(Pick)

fn Pick.id(self) -> Id { names.parse_id(@name) }

// Returns "text tune" for each text in an index whose tunes are indented by `indent`.
fn listed_pairings(lines: [Text], indent: Str) -> List<Text> {
  var found = List<Text>(), tune = ""
  for line in lines {
    id = line.split_in(ascii_set("[]")).get(1) else continue
    if line.starts_with("{indent}  ") { found.push("{id} {tune}") } else { tune = id }
  }

  found.sorted()
}

test "both indexes list just the pairings that were adopted and not withdrawn" (steps: List<Step>) {
  var made = book_of([("a", "A", "./"), ("ab", "AB", "/."), ("b", "B", "/")])
  var pairings: List<Text> = ["a a", "ab ab", "b b"]
  for step in steps {
    {
      match step {
        :adopt(text, tune) => {
          made.adopt(text.id(), tune.id())
          expect (text is :b) == (tune is :b)
          pairings.push("{text.name} {tune.name}")
        }
        :withdraw(text, tune) => {
          made.withdraw(text.id(), tune.id())
          pairings.retain(pairing => pairing != "{text.name} {tune.name}")
        }
        :remove_text(text) => made.remove_text(text.id())
        :remove_tune(tune) => made.remove_tune(tune.id())
      }
    } catch _ {}

    expect listed_pairings(by_tune(made), "") == pairings.sorted()
    expect listed_pairings(by_meter(made), "  ") == pairings.sorted()
  }
}
