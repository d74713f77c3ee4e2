// Words the replies that only read: the lists, a ranking, an audition, an index and HELP.
import cores
import ./audition
import ./book { Book }
import ./hymns { Hymn }
import ./matching { Offer, Score }
import ./names { Id }
import ./protocol { Command, Count }
import ./replies { line_up, ok, refusal }

pub fn list_texts(book: Book) -> Text {
  var rows = List<List<Text>>()

  // `read` looks at each text in place, where a row's `value` would copy all of its verses.
  for id in book.texts.all().keys() {
    (title, verses) = book.texts.read(id, hymn => (hymn.title, count_verses(hymn)))
      else panic("the id was just listed")
    rows.push([id, title, verses])
  }

  ok(rows.size.with_noun("text", "texts"), line_up(rows))
}

pub fn list_tunes(book: Book) -> Text {
  var rows = List<List<Text>>()
  for row in book.tunes.all() {
    tune = row.value()
    rows.push([row.key(), tune.name, tune.meter().label()])
  }

  ok(rows.size.with_noun("tune", "tunes"), line_up(rows))
}

pub fn rank(book: Book, text: Id, limit: Count?) -> Text {
  // The selected text is ranked against every tune in the book, so ties go by id.
  claim before matching.rank(words, music) {
    book.texts.row(text) == words and music == book.tunes.entries() and matching.is_by_id(music)
  }

  hymn = book.hymn(text)
  supplied = book.tunes.all().to_list()
  (count, rows) = cores.compute(() => {
    offers = matching.rank(hymn, supplied)
    (offers.size, offers.first_items(limit else offers.size).map(row_for))
  }) else fail refusal(:full, "the server is busy")

  ok(
    "{count.with_commas()} of {supplied.size.with_noun("tune", "tunes")} for {hymn.title}",
    line_up(rows),
  )
}

fn row_for(offer: Offer) -> List<Text> {
  [offer.id, offer.tune.name, offer.tune.meter().label(), describe(offer.score)]
}

// A tune that fails any verse isn't auditioned, even for a verse that it fits.
pub fn print_audition(book: Book, text: Id, tune: Id, number: Count) -> Text {
  claim succeeds
    == (book.texts.row(text) is some(words)
      and book.tunes.row(tune) is some(music)
      and matching.fits(words, music)
      and number <= words.verses.size)
  claim if succeeds
      and book.texts.row(text) is some(words)
      and book.tunes.row(tune) is some(music) {
    any replies.ok(_, lines) returned reply {
      reply == result and lines == audition.print_verse(words.verses[number - 1], music)
    }
  }

  (hymn, music) = (book.hymn(text), book.tune(tune))
  score = matching.score(hymn, music)
  verse =
    hymn.verses.get(number - 1) else fail refusal(:missing, "{text} has only {count_verses(hymn)}")
  ok(
    "verse {number} of {hymn.verses.size} to {music.name} (in all verses: {describe(score)})",
    audition.print_verse(verse, music),
  )
}

pub fn print_index(book: Book, lines_of: pure fn(Book) -> List<Text>) -> Text {
  claim any replies.ok(_, lines) returned reply { reply == result and lines == lines_of(book) }

  ok(book.pairing_count().with_noun("pairing", "pairings"), lines_of(book))
}

pub fn help() -> Text {
  ok("commands", line_up(Command.all.map(each => ["{each.usage}", "{each.purpose}"])))
}

pub fn count_verses(hymn: Hymn) -> Text { hymn.verses.size.with_noun("verse", "verses") }

fn describe(score: Score) -> Text {
  splits = if score.splits > 0 { ", {score.splits} split" } else { "" }
  "{score.awkward} awkward, {score.dropped} dropped{splits}"
}
