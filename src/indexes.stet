// The book's indexes. Both are worked out from its pairings, so neither can fall behind.
import unicode
import ./book { Book }
import ./names { Id, Title }
import ./tunes { Meter }

// A tune in the book, with the texts that are sung to it.
data Entry { id: Id, name: Title, meter: Meter, texts: List<(Id, Title)> }

// Each tune with its meter, and beneath it its texts.
pub fn by_tune(book: Book) -> List<Text> {
  var lines = List<Text>()
  for entry in entries(book) {
    lines.push("{entry.name} [{entry.id}], {entry.meter.label()}")
    for (id, title) in entry.texts { lines.push("  {title} [{id}]") }
  }

  lines
}

// Each meter in order of its lines' lengths, beneath it its tunes, and beneath those their texts.
pub fn by_meter(book: Book) -> List<Text> {
  sorted = entries(book).sorted_by(entry => (entry.meter.lengths, entry.meter.has_repeat))
  var lines = List<Text>()
  for at, entry in sorted {
    if at == 0 or sorted[at - 1].meter != entry.meter { lines.push(entry.meter.label()) }
    lines.push("  {entry.name} [{entry.id}]")
    for (id, title) in entry.texts { lines.push("    {title} [{id}]") }
  }

  lines
}

// Tunes and texts are each in alphabetical order, and those with the same name in order of id.
fn entries(book: Book) -> List<Entry> {
  var found = List<Entry>()
  for row in book.tunes.all() {
    texts = book.texts_sung_to(row.key()).map(id => (id, book.title_of(id)))
    if texts.is_empty() { continue }
    tune = row.value()
    found.push(Entry {
      id: row.key(),
      name: tune.name,
      meter: tune.meter(),
      texts: alphabetical(texts, text => text.1),
    })
  }

  alphabetical(found, entry => entry.name)
}

// Case, accents and punctuation are ignored, so "'Tis" goes under T.
fn alphabetical<T: Copy + Owned>(items: [T], name_of: fn(T) -> Text) -> List<T> {
  keys = items.map(item => {
    plain = unicode.nfd(unicode.name_key(name_of(item)))
    var key = ""
    for c in plain.chars {
      if c == ' ' or unicode.is_letter(c) or unicode.is_digit(c) { key.push_char(c) }
    }

    key
  })

  List.filled_by(items.size, at => at).sorted_by(at => keys[at][..]).map(at => items[at])
}
