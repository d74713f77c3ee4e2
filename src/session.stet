// Carries out one editor's requests. A change is confirmed only once it's on disk.
import bytes { Bytes }
import error
import sha256
import server/rules
import server/saved_state
import ./book { Book, database }
import ./indexes
import ./matching { Misfit }
import ./names { Id }
import ./protocol { Command, Count, Request }
import ./replies { ok, Refusal, refusal }
import ./reports { count_verses }

// Choices are kept by id, so each request sees what other editors have done since the last.
pub type Session { text: Id? = none, audition: Audition? = none }

// What the last AUDITION or NEXT printed.
data Audition { tune: Id, verse: Count, of_text: Fingerprint, of_tune: Fingerprint }

// Stands for the whole of a text or a tune. A copy of a large text would take several times the
// memory that a connection is allowed between requests.
type Fingerprint = [u8; 32]

fn fingerprint<T: Bytes<bytes.Anywhere>>(value: T) -> Fingerprint {
  sha256.sha256(bytes.encode(value))
}

pub fn Session.new() -> Session { Session {} }

// This comes before the rest of a request is parsed, so that a SELECT or an AUDITION ends the one
// before it, whatever it's refused for.
pub fn Session.begin(edit self, command: Command) {
  claim if command is :select { @text is none and @audition is none }

  if command is :select { self = Session() }
  if command is :audition { @audition = none }
}

spec fn is_change(request: Request) -> Bool {
  request is :add_text(_, _)
    | :add_tune(_, _)
    | :correct_text(_, _)
    | :correct_tune(_, _)
    | :adopt(_)
    | :withdraw(_, _)
    | :remove_text(_)
    | :remove_tune(_)
}

// Returns the reply.
pub fn Session.run(edit self, request: Request) -> Text {
  claim if succeeds and is_change(request) { save returned _ }
  claim if not is_change(request) { saved_state.Database.change never called }
  claim if succeeds and request is :adopt(none) {
    any adopt_as_shown(_, text, shown) returned _ { @text == text and @audition == shown }
  }

  // Only a SELECT that succeeds chooses a text, and nothing is adopted without one.
  claim @text == if succeeds and request is :select(id) { id } else { old @text }
  claim if request is :adopt(_) and old @text is none {
    fails and saved_state.Database.change never called
  }

  match request {
    :add_text(id, hymn) => {
      save(book => book.add_text(id, hymn))
      ok("text {id}: {count_verses(hymn)}")
    }
    :add_tune(id, tune) => {
      save(book => book.add_tune(id, tune))
      ok("tune {id}: {tune.meter().label()}")
    }
    :correct_text(id, hymn) => {
      save(book => book.correct_text(id, hymn))
      ok("corrected text {id}: {count_verses(hymn)}")
    }
    :correct_tune(id, tune) => {
      save(book => book.correct_tune(id, tune))
      ok("corrected tune {id}: {tune.meter().label()}")
    }
    :list_texts => reports.list_texts(database.state())
    :list_tunes => reports.list_tunes(database.state())
    :select(id) => {
      hymn = database.state().hymn(id)
      @text = id
      ok("{hymn.title}: {count_verses(hymn)}")
    }
    :rank(limit) => reports.rank(database.state(), @selected_text(), limit)
    :audition(tune, verse) => @go_to(tune, verse)
    :next_verse => {
      current = @current_audition()
      @go_to(current.tune, current.verse + 1)
    }
    :adopt(some(tune)) => {
      text = @selected_text()
      save(book => book.adopt(text, tune))
      ok("{text} is sung to {tune}")
    }
    :adopt(none) => {
      (text, shown) = (@selected_text(), @current_audition())
      save(book => adopt_as_shown(edit book, text, shown))
      ok("{text} is sung to {shown.tune}")
    }
    :index_by_tune => reports.print_index(database.state(), indexes.by_tune)
    :index_by_meter => reports.print_index(database.state(), indexes.by_meter)
    :withdraw(text, tune) => {
      save(book => book.withdraw(text, tune))
      ok("{text} is no longer sung to {tune}")
    }
    :remove_text(id) => {
      save(book => book.remove_text(id))
      ok("removed text {id}")
    }
    :remove_tune(id) => {
      save(book => book.remove_tune(id))
      ok("removed tune {id}")
    }
    :help => reports.help()
    :quit => ok("goodbye")
  }
}

fn Session.selected_text(self) -> Id { @text else fail refusal(:order, "SELECT a text first") }

fn Session.current_audition(self) -> Audition {
  @audition else fail refusal(:order, "AUDITION a tune first")
}

fn Session.go_to(edit self, tune: Id, verse: Count) -> Text {
  claim if fails { identical(self, old self) }
  claim if succeeds {
    any reports.print_audition(book, text, _, _) returned reply {
      reply == result
        and @text == text
        and @audition is some(shown)
        and (shown.tune, shown.verse) == (tune, verse)
        and is_as_shown(book, text, shown)
    }
  }

  (book, text) = (database.state(), @selected_text())
  reply = reports.print_audition(book, text, tune, verse) catch Misfit(misfit) {
    fail refusal(:misfit, misfit.reason)
  }

  @audition = Audition {
    tune,
    verse,
    of_text: fingerprint(book.hymn(text)),
    of_tune: fingerprint(book.tune(tune)),
  }

  reply
}

spec fn is_as_shown(book: Book, text: Id, shown: Audition) -> Bool {
  book.texts.row(text) is some(words)
    and book.tunes.row(shown.tune) is some(music)
    and fingerprint(words) == shown.of_text
    and fingerprint(music) == shown.of_tune
}

// The test is part of the change, so no other editor can act between the two.
fn adopt_as_shown(edit book: Book, text: Id, shown: Audition) {
  claim if succeeds {
    old is_as_shown(book, text, shown) and book.has_pairing(text, shown.tune)
  }

  claim Book.adopt.calls.size == if old is_as_shown(book, text, shown) { 1 } else { 0 }

  tune = shown.tune
  is_same_text = fingerprint(book.hymn(text)) == shown.of_text
  is_same_tune = fingerprint(book.tune(tune)) == shown.of_tune
  changed = match (is_same_text, is_same_tune) {
    (true, true) => return book.adopt(text, tune)
    (false, true) => "text {text} has"
    (true, false) => "tune {tune} has"
    (false, false) => "text {text} and tune {tune} have"
  }

  fail refusal(:order, "{changed} changed, so AUDITION again")
}

// Makes the change and waits until it's on disk. If it's refused, its edits are discarded.
fn save(change: pure fn(edit Book) fails Refusal uses nothing) {
  claim if succeeds { saved_state.Database.change returned _ }

  database.change(rules.no_caller(), (book, _) => change(edit book)) catch error.Error(failure) {
    Log.line("can't save a change: {failure}")
    outcome = if failure.had_no_effect() { "wasn't saved" } else { "may not have been saved" }
    fail refusal(:down, "the change {outcome}")
  }
}
