// These tests break `Book.rules` on purpose, which the commands never do.
import ./helpers { hymn, tune }

// Returns whether the rules allow this edit to a book in which "amen" is sung to "two".
fn is_allowed(change: fn(edit Book)) -> Bool {
  var before = Book()
  before.add_text("amen", hymn("a-*men"))
  for (id, phrase) in [("two", "./"), ("other", "/."), ("three", "./.")] {
    before.add_tune(names.parse_id(id), tune(phrase))
  }

  before.adopt("amen", "two")

  var after = copy before, tx = saved_state.fake_tx("", Moment.epoch())
  change(edit after)
  saved_state.run_rules(before, after, edit tx)
  tx.broken_rule is none
}

test "only a pairing that can be sung is saved" {
  expect is_allowed(book => book.pairings.put(("amen", "other"), Pairing {}))
  expect not is_allowed(book => book.pairings.put(("amen", "three"), Pairing {}))
  expect not is_allowed(book => book.pairings.put(("amen", "absent"), Pairing {}))
  expect not is_allowed(book => book.pairings.put(("absent", "two"), Pairing {}))
}

test "a text or a tune can't be removed from under a pairing, or changed so that it doesn't fit" {
  expect is_allowed(book => book.tunes.remove("three"))
  expect not is_allowed(book => book.tunes.remove("two"))
  expect not is_allowed(book => book.tunes.put("two", tune("/")))
  expect not is_allowed(book => book.texts.remove("amen"))
  expect not is_allowed(book => book.texts.put("amen", hymn("la")))
  expect is_allowed(book => book.tunes.put("two", tune("/.")))
  expect is_allowed(book => book.texts.put("amen", hymn("la la")))
}

test "a correction has to fit each of its pairings, and not just the first" {
  var book = Book()
  for id in ["a", "b"] { book.add_text(names.parse_id(id), hymn("la la (la)")) }
  book.add_tune("two", tune("./"))
  book.add_tune("three", tune("./."))
  book.adopt("a", "three")
  book.adopt("a", "two")
  book.adopt("b", "two")

  expect book.correct_text("a", hymn("la la la")) fails refusal(
    :misfit,
    "a is sung to two, and would no longer fit: verse 1 line 1 has 3 syllables for 2 beats",
  )

  book.correct_text("b", hymn("la la"))
  expect book.correct_tune("two", tune("/./")) fails refusal(
    :misfit,
    "b is sung to two, and would no longer fit: verse 1 line 1 has 2 syllables for 3 beats",
  )

  expect book.hymn("a") == hymn("la la (la)") and book.tune("two") == tune("./")
  book.correct_tune("two", tune("/."))
  expect book.hymn("b") == hymn("la la") and book.tune("two") == tune("/.")
  expect book.pairing_count() == 3
}

// No line is read this way, but a saved one may have been, so its type has to go on allowing it.
test "a text that was saved with two words in one syllable keeps its pairing" {
  joined = hymns.Syllable {
    spelling: "God—my",
    stress: :stressed,
    is_optional: false,
    ends_word: true,
  }

  expect is_allowed(book => {
    book.add_text("old", Hymn { title: "Old", verses: [[hymns.parse_line("My") + [joined]]] })
    book.adopt("old", "two")
  })
}
