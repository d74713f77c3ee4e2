// Carries out one editor's requests. A change is confirmed only once it's on disk.
import bytes { Bytes }
import cores
import error
import sha256
import server/rules
import server/saved_state
import ./audition
import ./book { Book, database }
import ./hymns { Hymn }
import ./indexes
import ./matching { Misfit, Offer, Score }
import ./names { Id }
import ./protocol { Command, Count, Request }
import ./replies { line_up, ok, Refusal, refusal }

// Choices are kept by id, so each request sees what other editors have done since the last.
pub type Session { text: Id? = none, audition: Audition? = none }

data Place { tune: Id, verse: Count }

// What the last AUDITION or NEXT printed.
data Audition { place: Place, of_text: Fingerprint, of_tune: Fingerprint }

// Stands for the whole of a text or a tune. A copy of a large text would take several times the
// memory that a connection is allowed between requests.
type Fingerprint = [u8; 32]

fn fingerprint<T: Bytes<bytes.Anywhere>>(value: T) -> Fingerprint {
  sha256.sha256(bytes.encode(value))
}

pub fn Session.new() -> Session { Session {} }

// This comes before the rest of a request is parsed, so that a SELECT or an AUDITION ends the one
// before it, whatever it's refused for.
pub fn Session.begin(edit self, command: Command) {
  claim if command is :select { @text is none and @audition is none }

  if command is :select { self = Session() }
  if command is :audition { @audition = none }
}

spec fn is_change(request: Request) -> Bool {
  request is :add_text(_, _)
    | :add_tune(_, _)
    | :correct_text(_, _)
    | :correct_tune(_, _)
    | :adopt(_)
    | :withdraw(_, _)
    | :remove_text(_)
    | :remove_tune(_)
}

// Returns the reply.
pub fn Session.run(edit self, request: Request) -> Text {
  claim if succeeds and is_change(request) { save returned _ }
  claim if not is_change(request) { saved_state.Database.change never called }
  claim if succeeds and request is :adopt(none) {
    any adopt_as_shown(_, text, shown) returned _ { @text == text and @audition == shown }
  }

  // Only a SELECT that succeeds chooses a text, and nothing is adopted without one.
  claim @text == if succeeds and request is :select(id) { id } else { old @text }
  claim if request is :adopt(_) and old @text is none {
    fails and saved_state.Database.change never called
  }

  match request {
    :add_text(id, hymn) => {
      save(book => book.add_text(id, hymn))
      ok("text {id}: {count_verses(hymn)}")
    }
    :add_tune(id, tune) => {
      save(book => book.add_tune(id, tune))
      ok("tune {id}: {tune.meter().label()}")
    }
    :correct_text(id, hymn) => {
      save(book => book.correct_text(id, hymn))
      ok("corrected text {id}: {count_verses(hymn)}")
    }
    :correct_tune(id, tune) => {
      save(book => book.correct_tune(id, tune))
      ok("corrected tune {id}: {tune.meter().label()}")
    }
    :list_texts => list_texts(database.state())
    :list_tunes => list_tunes(database.state())
    :select(id) => {
      hymn = database.state().hymn(id)
      @text = id
      ok("{hymn.title}: {count_verses(hymn)}")
    }
    :rank(limit) => rank(database.state(), @selected_text(), limit)
    :audition(tune, verse) => @go_to(Place { tune, verse })
    :next_verse => {
      current = @current_audition().place
      @go_to(Place { tune: current.tune, verse: current.verse + 1 })
    }
    :adopt(some(tune)) => {
      text = @selected_text()
      save(book => book.adopt(text, tune))
      ok("{text} is sung to {tune}")
    }
    :adopt(none) => {
      (text, shown) = (@selected_text(), @current_audition())
      save(book => adopt_as_shown(edit book, text, shown))
      ok("{text} is sung to {shown.place.tune}")
    }
    :index_by_tune => print_index(database.state(), indexes.by_tune)
    :index_by_meter => print_index(database.state(), indexes.by_meter)
    :withdraw(text, tune) => {
      save(book => book.withdraw(text, tune))
      ok("{text} is no longer sung to {tune}")
    }
    :remove_text(id) => {
      save(book => book.remove_text(id))
      ok("removed text {id}")
    }
    :remove_tune(id) => {
      save(book => book.remove_tune(id))
      ok("removed tune {id}")
    }
    :help => ok("commands", line_up(Command.all.map(each => ["{each.usage}", "{each.purpose}"])))
    :quit => ok("goodbye")
  }
}

fn Session.selected_text(self) -> Id { @text else fail refusal(:order, "SELECT a text first") }

fn Session.current_audition(self) -> Audition {
  @audition else fail refusal(:order, "AUDITION a tune first")
}

fn Session.go_to(edit self, place: Place) -> Text {
  claim if fails { identical(self, old self) }
  claim if succeeds {
    any print_audition(book, text, _) returned reply {
      reply == result
        and @text == text
        and @audition is some(shown)
        and shown.place == place
        and is_as_shown(book, text, shown)
    }
  }

  (book, text) = (database.state(), @selected_text())
  reply = print_audition(book, text, place) catch Misfit(misfit) {
    fail refusal(:misfit, misfit.reason)
  }

  @audition = Audition {
    place,
    of_text: fingerprint(book.hymn(text)),
    of_tune: fingerprint(book.tune(place.tune)),
  }

  reply
}

spec fn is_as_shown(book: Book, text: Id, shown: Audition) -> Bool {
  book.texts.row(text) is some(words)
    and book.tunes.row(shown.place.tune) is some(music)
    and fingerprint(words) == shown.of_text
    and fingerprint(music) == shown.of_tune
}

// The test is part of the change, so no other editor can act between the two.
fn adopt_as_shown(edit book: Book, text: Id, shown: Audition) {
  claim if succeeds {
    old is_as_shown(book, text, shown) and book.has_pairing(text, shown.place.tune)
  }

  claim Book.adopt.calls.size == if old is_as_shown(book, text, shown) { 1 } else { 0 }

  tune = shown.place.tune
  is_same_text = fingerprint(book.hymn(text)) == shown.of_text
  is_same_tune = fingerprint(book.tune(tune)) == shown.of_tune
  changed = match (is_same_text, is_same_tune) {
    (true, true) => return book.adopt(text, tune)
    (false, true) => "text {text} has"
    (true, false) => "tune {tune} has"
    (false, false) => "text {text} and tune {tune} have"
  }

  fail refusal(:order, "{changed} changed, so AUDITION again")
}

// A tune that fails any verse isn't auditioned, even for a verse that it fits.
fn print_audition(book: Book, text: Id, place: Place) -> Text {
  claim succeeds
    == (book.texts.row(text) is some(words)
      and book.tunes.row(place.tune) is some(music)
      and matching.fits(words, music)
      and place.verse <= words.verses.size)
  claim if succeeds
      and book.texts.row(text) is some(words)
      and book.tunes.row(place.tune) is some(music) {
    any replies.ok(_, lines) returned reply {
      reply == result and lines == audition.print_verse(words.verses[place.verse - 1], music)
    }
  }

  (hymn, tune) = (book.hymn(text), book.tune(place.tune))
  score = matching.score(hymn, tune)
  verse = hymn.verses.get(place.verse - 1)
    else fail refusal(:missing, "{text} has only {count_verses(hymn)}")
  ok(
    "verse {place.verse} of {hymn.verses.size} to {tune.name} (in all verses: {describe(score)})",
    audition.print_verse(verse, tune),
  )
}

fn rank(book: Book, text: Id, limit: Count?) -> Text {
  // The selected text is ranked against every tune in the book, so ties go by id.
  claim before matching.rank(words, music) {
    book.texts.row(text) == words and music == book.tunes.entries() and matching.is_by_id(music)
  }

  hymn = book.hymn(text)
  supplied = book.tunes.all().to_list()
  (count, rows) = cores.compute(() => {
    offers = matching.rank(hymn, supplied)
    (offers.size, offers.first_items(limit else offers.size).map(row_for))
  }) else fail refusal(:full, "the server is busy")

  ok(
    "{count.with_commas()} of {supplied.size.with_noun("tune", "tunes")} for {hymn.title}",
    line_up(rows),
  )
}

fn row_for(offer: Offer) -> List<Text> {
  [offer.id, offer.tune.name, offer.tune.meter().label(), describe(offer.score)]
}

fn describe(score: Score) -> Text {
  splits = if score.splits > 0 { ", {score.splits} split" } else { "" }
  "{score.awkward} awkward, {score.dropped} dropped{splits}"
}

fn print_index(book: Book, index: pure fn(Book) -> List<Text>) -> Text {
  claim any replies.ok(_, lines) returned reply { reply == result and lines == index(book) }

  ok(book.pairing_count().with_noun("pairing", "pairings"), index(book))
}

fn list_texts(book: Book) -> Text {
  var rows = List<List<Text>>()

  // `read` looks at each text in place, where a row's `value` would copy all of its verses.
  for id in book.texts.all().keys() {
    (title, verses) = book.texts.read(id, hymn => (hymn.title, count_verses(hymn)))
      else panic("the id was just listed")
    rows.push([id, title, verses])
  }

  ok(rows.size.with_noun("text", "texts"), line_up(rows))
}

fn list_tunes(book: Book) -> Text {
  var rows = List<List<Text>>()
  for row in book.tunes.all() {
    tune = row.value()
    rows.push([row.key(), tune.name, tune.meter().label()])
  }

  ok(rows.size.with_noun("tune", "tunes"), line_up(rows))
}

fn count_verses(hymn: Hymn) -> Text { hymn.verses.size.with_noun("verse", "verses") }

// Makes the change and waits until it's on disk. If it's refused, its edits are discarded.
fn save(change: pure fn(edit Book) fails Refusal uses nothing) {
  claim if succeeds { saved_state.Database.change returned _ }

  database.change(rules.no_caller(), (book, _) => change(edit book)) catch error.Error(failure) {
    Log.line("can't save a change: {failure}")
    outcome = if failure.had_no_effect() { "wasn't saved" } else { "may not have been saved" }
    fail refusal(:down, "the change {outcome}")
  }
}
