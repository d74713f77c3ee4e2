// Carries out one editor's requests. A change is confirmed only once it's on disk.
import cores
import error
import unicode
import server/rules
import server/saved_state
import ./audition
import ./book { Book, database }
import ./hymns { Hymn }
import ./indexes
import ./matching { Misfit, Score }
import ./names { Id }
import ./protocol { Command, Count, Request }
import ./replies { ok, Refusal, refusal }

// Only ids are kept, so each request sees what other editors have done since the last.
pub type Session { text: Id? = none, audition: Audition? = none }

data Audition { tune: Id, verse: Count }

pub fn Session.new() -> Session { Session {} }

spec fn is_change(request: Request) -> Bool {
  request is :add_text(_, _)
    | :add_tune(_, _)
    | :adopt(_)
    | :withdraw(_, _)
    | :remove_text(_)
    | :remove_tune(_)
}

// Returns the reply.
pub fn Session.run(edit self, request: Request) -> Text {
  claim if succeeds and is_change(request) { save returned _ }
  claim if not is_change(request) { saved_state.Database.change never called }

  match request {
    :add_text(id, hymn) => {
      save(book => book.add_text(id, hymn))
      ok("text {id}: {count_verses(hymn)}")
    }
    :add_tune(id, tune) => {
      save(book => book.add_tune(id, tune))
      ok("tune {id}: {tune.meter().label()}")
    }
    :list_texts => list_texts(database.state())
    :list_tunes => list_tunes(database.state())
    :select(id) => {
      hymn = database.state().hymn(id)
      @text = id
      @audition = none
      ok("{hymn.title}: {count_verses(hymn)}")
    }
    :rank(limit) => rank(database.state(), @selected_text(), limit)
    :audition(tune, verse) => @go_to(Audition { tune, verse })
    :next_verse => {
      current = @current_audition()
      @go_to(Audition { tune: current.tune, verse: current.verse + 1 })
    }
    :adopt(named) => {
      (text, tune) = (@selected_text(), named else @current_audition().tune)
      save(book => book.adopt(text, tune))
      ok("{text} is sung to {tune}")
    }
    :index_by_tune => print_index(database.state(), indexes.by_tune)
    :index_by_meter => print_index(database.state(), indexes.by_meter)
    :withdraw(text, tune) => {
      save(book => book.withdraw(text, tune))
      ok("{text} is no longer sung to {tune}")
    }
    :remove_text(id) => {
      save(book => book.remove_text(id))
      ok("removed text {id}")
    }
    :remove_tune(id) => {
      save(book => book.remove_tune(id))
      ok("removed tune {id}")
    }
    :help => ok("commands", columns(Command.all.map(each => ["{each.usage}", "{each.purpose}"])))
    :quit => ok("goodbye")
  }
}

fn Session.selected_text(self) -> Id { @text else fail refusal(:order, "SELECT a text first") }

fn Session.current_audition(self) -> Audition {
  @audition else fail refusal(:order, "AUDITION a tune first")
}

fn Session.go_to(edit self, place: Audition) -> Text {
  reply = print_audition(database.state(), @selected_text(), place) catch Misfit(misfit) {
    fail refusal(:misfit, misfit.reason)
  }

  @audition = place
  reply
}

// A tune that fails any verse isn't auditioned, even for a verse that it fits.
fn print_audition(book: Book, text: Id, place: Audition) -> Text {
  claim succeeds
    == (book.texts.row(text) is some(words)
      and book.tunes.row(place.tune) is some(music)
      and matching.fits(words, music)
      and place.verse <= words.verses.size)
  claim if succeeds
      and book.texts.row(text) is some(words)
      and book.tunes.row(place.tune) is some(music) {
    any replies.ok(_, lines) returned reply {
      reply == result and lines == audition.print_verse(words.verses[place.verse - 1], music)
    }
  }

  (hymn, tune) = (book.hymn(text), book.tune(place.tune))
  score = matching.score(hymn, tune)
  verse = hymn.verses.get(place.verse - 1)
    else fail refusal(:missing, "{text} has only {count_verses(hymn)}")
  ok(
    "verse {place.verse} of {hymn.verses.size} to {tune.name} (in all verses: {describe(score)})",
    audition.print_verse(verse, tune),
  )
}

fn rank(book: Book, text: Id, limit: Count?) -> Text {
  // The selected text is ranked against every tune in the book, so ties go by id.
  claim before matching.rank(words, music) {
    book.texts.row(text) == words and music == book.tunes.entries() and matching.is_by_id(music)
  }

  hymn = book.hymn(text)
  supplied = book.tunes.all().to_list()
  offers = cores.compute(() => matching.rank(hymn, supplied))
    else fail refusal(:full, "the server is busy")
  rows: List<List<Text>> = offers.first_items(limit else offers.size).map(offer => {
    [offer.id, offer.tune.name, offer.tune.meter().label(), describe(offer.score)]
  })

  ok(
    "{offers.size.with_commas()} of {supplied.size.with_noun("tune", "tunes")} for {hymn.title}",
    columns(rows),
  )
}

fn describe(score: Score) -> Text { "{score.awkward} awkward, {score.dropped} dropped" }

fn print_index(book: Book, index: pure fn(Book) -> List<Text>) -> Text {
  claim any replies.ok(_, lines) returned reply { reply == result and lines == index(book) }

  ok(book.pairing_count().with_noun("pairing", "pairings"), index(book))
}

fn list_texts(book: Book) -> Text {
  var rows = List<List<Text>>()

  // `read` looks at each text in place, where a row's `value` would copy all of its verses.
  for id in book.texts.all().keys() {
    (title, verses) = book.texts.read(id, hymn => (hymn.title, count_verses(hymn)))
      else panic("the id was just listed")
    rows.push([id, title, verses])
  }

  ok(rows.size.with_noun("text", "texts"), columns(rows))
}

fn list_tunes(book: Book) -> Text {
  var rows = List<List<Text>>()
  for row in book.tunes.all() {
    tune = row.value()
    rows.push([row.key(), tune.name, tune.meter().label()])
  }

  ok(rows.size.with_noun("tune", "tunes"), columns(rows))
}

fn count_verses(hymn: Hymn) -> Text { hymn.verses.size.with_noun("verse", "verses") }

fn columns(rows: [List<Text>]) -> List<Text> {
  unicode.format_table(rows, []).lines().map(line => "{line}")
}

// Makes the change and waits until it's on disk. If it's refused, its edits are discarded.
fn save(change: pure fn(edit Book) fails Refusal uses nothing) {
  claim if succeeds { saved_state.Database.change returned _ }

  database.change(rules.no_caller(), (book, _) => change(edit book)) catch error.Error(failure) {
    Log.line("can't save a change: {failure}")
    outcome = if failure.had_no_effect() { "wasn't saved" } else { "may not have been saved" }
    fail refusal(:down, "the change {outcome}")
  }
}
