// Carries out one editor's request. A change is confirmed only once it's on disk.
import server/saved_state
import ./book { database, save }
import ./indexes
import ./protocol { Request }
import ./replies { ok }
import ./reports { count_verses }
import ./session { adopt_as_shown, Session }

spec fn is_change(request: Request) -> Bool {
  request is :add_text(_, _)
    | :add_tune(_, _)
    | :correct_text(_, _)
    | :correct_tune(_, _)
    | :adopt(_)
    | :withdraw(_, _)
    | :remove_text(_)
    | :remove_tune(_)
}

// Returns the reply.
pub fn run(edit session: Session, request: Request) -> Text {
  claim if succeeds and is_change(request) { save returned _ }
  claim if not is_change(request) { saved_state.Database.change never called }
  claim if succeeds and request is :adopt(none) {
    any adopt_as_shown(_, text, shown) returned _ {
      session.text == text and session.audition == shown
    }
  }

  // Only a SELECT that succeeds chooses a text, and nothing is adopted without one.
  claim session.text == if succeeds and request is :select(id) { id } else { old session.text }
  claim if request is :adopt(_) and old session.text is none {
    fails and saved_state.Database.change never called
  }

  match request {
    :add_text(id, hymn) => {
      save(book => book.add_text(id, hymn))
      ok("text {id}: {count_verses(hymn)}")
    }
    :add_tune(id, tune) => {
      save(book => book.add_tune(id, tune))
      ok("tune {id}: {tune.meter().label()}")
    }
    :correct_text(id, hymn) => {
      save(book => book.correct_text(id, hymn))
      ok("corrected text {id}: {count_verses(hymn)}")
    }
    :correct_tune(id, tune) => {
      save(book => book.correct_tune(id, tune))
      ok("corrected tune {id}: {tune.meter().label()}")
    }
    :list_texts => reports.list_texts(database.state())
    :list_tunes => reports.list_tunes(database.state())
    :select(id) => {
      // `Session.forget_before` has already dropped the old text and its audition.
      hymn = session.select(id)
      ok("{hymn.title}: {count_verses(hymn)}")
    }
    :rank(limit) => reports.rank(database.state(), session.selected_text(), limit)
    :audition(tune, verse) => {
      // `Session.forget_before` has already ended the old audition.
      session.go_to(tune, verse)
    }
    :next_verse => {
      current = session.current_audition()
      session.go_to(current.tune, current.verse + 1)
    }
    :adopt(some(tune)) => {
      text = session.selected_text()
      save(book => book.adopt(text, tune))
      ok("{text} is sung to {tune}")
    }
    :adopt(none) => {
      (text, shown) = (session.selected_text(), session.current_audition())
      save(book => adopt_as_shown(edit book, text, shown))
      ok("{text} is sung to {shown.tune}")
    }
    :index_by_tune => reports.print_index(database.state(), indexes.by_tune)
    :index_by_meter => reports.print_index(database.state(), indexes.by_meter)
    :withdraw(text, tune) => {
      save(book => book.withdraw(text, tune))
      ok("{text} is no longer sung to {tune}")
    }
    :remove_text(id) => {
      save(book => book.remove_text(id))
      ok("removed text {id}")
    }
    :remove_tune(id) => {
      save(book => book.remove_tune(id))
      ok("removed tune {id}")
    }
    :help => reports.help()
    :quit => ok("goodbye")
  }
}
