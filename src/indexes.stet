// The book's indexes. Both are worked out from its pairings, so neither can fall behind.
import ./alphabetical
import ./book { Book }
import ./names { Id, Title }
import ./tunes { Meter }

// A tune in the book, with the texts that are sung to it.
data Entry { id: Id, name: Title, meter: Meter, texts: List<(Id, Title)> }

// ## What an index lists

// Each pairing is listed once, and nothing else is.
spec fn lists_pairings(listed: [Entry], book: Book) -> Bool {
  every entry in listed { is_entry(entry, book) }
    and every later in 0..listed.size {
      every earlier in 0..later { listed[earlier].id != listed[later].id }
    }
    and every pairing: (Id, Id) {
      if book.has_pairing(pairing.0, pairing.1) {
        any entry in listed { entry.id == pairing.1 }
      }
    }
}

// The entry has its tune's name and meter, and each of its texts once, by the right title.
spec fn is_entry(entry: Entry, book: Book) -> Bool {
  book.tunes.row(entry.id) is some(tune)
    and entry.name == tune.name
    and entry.meter == tune.meter()
    and are_texts_of(entry.texts, entry.id, book)
    and entry.texts.size > 0
}

spec fn are_texts_of(texts: [(Id, Title)], tune: Id, book: Book) -> Bool {
  every (id, title) in texts {
    book.has_pairing(id, tune) and book.texts.row(id) is some(hymn) and hymn.title == title
  }
    and every later in 0..texts.size {
      every earlier in 0..later { texts[earlier].0 != texts[later].0 }
    }
    and every id: Id {
      if book.has_pairing(id, tune) {
        any text in texts { text.0 == id }
      }
    }
}

spec fn tune_lines(listed: [Entry]) -> List<[u8]> {
  entry = listed.last() else return []
  tune_lines(listed[..listed.size - 1])
    + ["{entry.name} [{entry.id}], {entry.meter.label()}".bytes]
    + entry.texts.map(text => "  {text.1} [{text.0}]".bytes)
}

spec fn meter_lines(listed: [Entry]) -> List<[u8]> {
  entry = listed.last() else return []
  earlier = listed[..listed.size - 1]
  heading: List<[u8]> = if earlier.last()?.meter == entry.meter {
    []
  } else {
    [entry.meter.label().bytes]
  }

  meter_lines(earlier)
    + heading
    + ["  {entry.name} [{entry.id}]".bytes]
    + entry.texts.map(text => "    {text.1} [{text.0}]".bytes)
}

// ## Printing

// Each tune with its meter, and beneath it its texts.
pub fn by_tune(book: Book) -> List<Text> {
  claim result == tune_lines(entries(book))

  sorted = entries(book)
  var lines = List<Text>()
  for at, entry in sorted {
    invariant lines == tune_lines(sorted[..at])

    lines.push("{entry.name} [{entry.id}], {entry.meter.label()}")
    lines.append(entry.texts.map(((id, title)) => "  {title} [{id}]"))
  }

  lines
}

// Each meter in order of its lines' lengths, beneath it its tunes, and beneath those their texts.
pub fn by_meter(book: Book) -> List<Text> {
  claim result == meter_lines(entries_by_meter(book))

  sorted = entries_by_meter(book)
  var lines = List<Text>()
  for at, entry in sorted {
    invariant lines == meter_lines(sorted[..at])

    if at == 0 or sorted[at - 1].meter != entry.meter { lines.push(entry.meter.label()) }
    lines.push("  {entry.name} [{entry.id}]")
    lines.append(entry.texts.map(((id, title)) => "    {title} [{id}]"))
  }

  lines
}

// ## Finding the entries

fn entries_by_meter(book: Book) -> List<Entry> {
  claim if book.is_singable() { lists_pairings(result, book) }

  entries(book).sorted_by(entry => (entry.meter.lengths, entry.meter.has_repeat))
}

// Tunes and texts are each in alphabetical order, and those with the same name in order of id.
fn entries(book: Book) -> List<Entry> {
  claim if book.is_singable() { lists_pairings(result, book) }

  var found = List<Entry>()
  for row in book.tunes.all() {
    invariant every entry in found {
      is_entry(entry, book) and _rest.rows_left().get(entry.id) is none
    }

    invariant every later in 0..found.size {
      every earlier in 0..later { found[earlier].id != found[later].id }
    }

    invariant every pairing: (Id, Id) {
      if book.has_pairing(pairing.0, pairing.1)
          and book.tunes.row(pairing.1) is not none
          and _rest.rows_left().get(pairing.1) is none {
        any entry in found { entry.id == pairing.1 }
      }
    }

    texts = texts_of(book, row.key())
    if texts.is_empty() { continue }
    tune = row.value()
    found.push(Entry { id: row.key(), name: tune.name, meter: tune.meter(), texts })
  }

  found.sorted_by(entry => alphabetical.key(entry.name))
}

fn texts_of(book: Book, tune: Id) -> List<(Id, Title)> {
  claim are_texts_of(result, tune, book)

  texts = book.texts_sung_to(tune).map(id => (id, book.title_of(id)))
  texts.sorted_by(text => alphabetical.key(text.1))
}
