// These tests break `Book.rules` on purpose, which the commands never do.

fn hymn(line: Str) -> Hymn { hymns.parse("Hymn", ["{line}"]) }

fn tune(phrase: Str) -> Tune { tunes.parse("Tune", ["{phrase}"]) }

// Returns whether the rules allow this edit to a book in which "amen" is sung to "two".
fn is_allowed(change: fn(edit Book)) -> Bool {
  var before = Book()
  before.add_text("amen", hymn("a-*men"))
  for (id, phrase) in [("two", "./"), ("other", "/."), ("three", "./.")] {
    before.add_tune(names.parse_id(id), tune(phrase))
  }

  before.adopt("amen", "two")

  var after = copy before, tx = saved_state.fake_tx("", Moment.epoch())
  change(edit after)
  saved_state.run_rules(before, after, edit tx)
  tx.broken_rule is none
}

test "only a pairing that can be sung is saved" {
  expect is_allowed(book => book.pairings.put(("amen", "other"), Pairing {}))
  expect not is_allowed(book => book.pairings.put(("amen", "three"), Pairing {}))
  expect not is_allowed(book => book.pairings.put(("amen", "absent"), Pairing {}))
  expect not is_allowed(book => book.pairings.put(("absent", "two"), Pairing {}))
}

test "a text or a tune can't be changed or removed from under a pairing" {
  expect is_allowed(book => book.tunes.remove("three"))
  expect not is_allowed(book => book.tunes.remove("two"))
  expect not is_allowed(book => book.tunes.put("two", tune("/")))
  expect not is_allowed(book => book.texts.remove("amen"))
  expect not is_allowed(book => book.texts.put("amen", hymn("la")))
}

// No line is read this way, but a saved one may have been, so its type has to go on allowing it.
test "a text that was saved with two words in one syllable keeps its pairing" {
  joined = hymns.Syllable {
    spelling: "God—my",
    stress: :stressed,
    is_optional: false,
    ends_word: true,
  }

  expect is_allowed(book => {
    book.add_text("old", Hymn { title: "Old", verses: [[hymns.parse_line("My") + [joined]]] })
    book.adopt("old", "two")
  })
}
