// What one editor has chosen: a text, and the audition that a plain ADOPT would take.
import bytes { Bytes }
import sha256
import ./book { Book, database }
import ./hymns { Hymn }
import ./matching { Misfit }
import ./names { Id }
import ./protocol { Command, Count }
import ./replies { refusal }
import ./reports

// Choices are kept by id, so each request sees what other editors have done since the last.
pub type Session { pub readonly text: Id? = none, pub readonly audition: Audition? = none }

// What the last AUDITION or NEXT printed.
pub data Audition { tune: Id, verse: Count, of_text: Fingerprint, of_tune: Fingerprint }

// Stands for the whole of a text or a tune. A copy of a large text would take several times the
// memory that a connection is allowed between requests.
type Fingerprint = [u8; 32]

fn fingerprint<T: Bytes<bytes.Anywhere>>(value: T) -> Fingerprint {
  sha256.sha256(bytes.encode(value))
}

pub fn Session.new() -> Session { Session {} }

// A SELECT or an AUDITION ends the one before it, whatever it's refused for. So this is called as
// soon as the command is known, before the rest of the request is parsed.
pub fn Session.forget_before(edit self, command: Command) {
  claim if command is :select { @text is none and @audition is none }

  if command is :select { self = Session() }
  if command is :audition { @audition = none }
}

pub fn Session.select(edit self, id: Id) -> Hymn {
  hymn = database.state().hymn(id)
  @text = id
  hymn
}

pub fn Session.selected_text(self) -> Id { @text else fail refusal(:order, "SELECT a text first") }

pub fn Session.current_audition(self) -> Audition {
  @audition else fail refusal(:order, "AUDITION a tune first")
}

// Prints a verse, and remembers what it was printed from.
pub fn Session.go_to(edit self, tune: Id, verse: Count) -> Text {
  claim if fails { identical(self, old self) }
  claim if succeeds {
    any reports.print_audition(book, text, _, _) returned reply {
      reply == result
        and @text == text
        and @audition is some(shown)
        and (shown.tune, shown.verse) == (tune, verse)
        and is_as_shown(book, text, shown)
    }
  }

  (book, text) = (database.state(), @selected_text())
  reply = reports.print_audition(book, text, tune, verse) catch Misfit(misfit) {
    fail refusal(:misfit, misfit.reason)
  }

  @audition = Audition {
    tune,
    verse,
    of_text: fingerprint(book.hymn(text)),
    of_tune: fingerprint(book.tune(tune)),
  }

  reply
}

spec fn is_as_shown(book: Book, text: Id, shown: Audition) -> Bool {
  book.texts.row(text) is some(words)
    and book.tunes.row(shown.tune) is some(music)
    and fingerprint(words) == shown.of_text
    and fingerprint(music) == shown.of_tune
}

// The test is part of the change, so no other editor can act between the two.
pub fn adopt_as_shown(edit book: Book, text: Id, shown: Audition) {
  claim if succeeds {
    old is_as_shown(book, text, shown) and book.has_pairing(text, shown.tune)
  }

  claim Book.adopt.calls.size == if old is_as_shown(book, text, shown) { 1 } else { 0 }

  tune = shown.tune
  is_same_text = fingerprint(book.hymn(text)) == shown.of_text
  is_same_tune = fingerprint(book.tune(tune)) == shown.of_tune
  changed = match (is_same_text, is_same_tune) {
    (true, true) => return book.adopt(text, tune)
    (false, true) => "text {text} has"
    (true, false) => "tune {tune} has"
    (false, false) => "text {text} and tune {tune} have"
  }

  fail refusal(:order, "{changed} changed, so AUDITION again")
}
