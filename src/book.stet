// What's saved: the texts and tunes that were supplied, and the pairings that were adopted.
import error
import server/rules
import server/saved_state
import server/store
import ./hymns { Hymn }
import ./matching { Misfit }
import ./names { Id, Title }
import ./replies { Refusal, refusal }
import ./tunes { Tune }

// A large hymnal has about a thousand of each.
const max_texts = 5_000
const max_tunes = 5_000
const max_pairings = 10_000

// A pairing's key is its text's id and its tune's, and there's no more to it.
data Pairing {}

data PairingIndexes { tune: store.Index<Id> }

PairingIndexes is store.Indexes<(Id, Id), Pairing> {
  fn add_keys(edit self, key: (Id, Id), _pairing: Pairing) { @tune.add(key.1) }
}

pub type Book {
  pub readonly texts: store.Table<Id, Hymn> = store.Table(max_rows: max_texts),
  pub readonly tunes: store.Table<Id, Tune> = store.Table(max_rows: max_tunes),
  pairings: store.Table<(Id, Id), Pairing, store.InMemory, PairingIndexes> =
    store.Table(max_rows: max_pairings),
}

pub Book is store.Tables

pub const database = saved_state.Database<Book>.new()

pub fn Book.new() -> Book { Book {} }

pub Book is saved_state.Stored {
  // This runs after every change, and nothing is saved if a rule is broken. It's also proved that
  // no command breaks one.
  fn rules(before: Book, after: Book, edit tx: saved_state.Tx) {
    pairings_fit = after.pairings.all_changes(before.pairings, (key, _, pairing) => {
      pairing is none or after.can_sing(key.0, key.1)
    })

    kept_fit = tx.keeps_rule("every verse of an adopted text fits its tune", pairings_fit)
    proved require kept_fit

    texts_fit = after.texts.all_changes(before.texts, (text, previous, _) => {
      previous is none or after.tunes_for(text).all(tune => after.can_sing(text, tune))
    })

    tunes_fit = after.tunes.all_changes(before.tunes, (tune, previous, _) => {
      previous is none or after.texts_sung_to(tune).all(text => after.can_sing(text, tune))
    })

    kept_adopted =
      tx.keeps_rule("an adopted text or tune stays, and still fits", texts_fit and tunes_fit)
    proved require kept_adopted

    // The rules only look at the rows that changed. This says that they're enough.
    if not tx.skips_proof {
      proved require if before.is_singable() { after.is_singable() }
    }
  }
}

// Every pairing is of a text and a tune that are in the book, and every verse fits.
pub spec fn Book.is_singable(self) -> Bool {
  every key: (Id, Id) {
    if @has_pairing(key.0, key.1) { @text_fits(key.0, key.1) }
  }
}

pub spec fn Book.has_pairing(self, text: Id, tune: Id) -> Bool {
  @pairings.row((text, tune)) is not none
}

spec fn Book.text_fits(self, text: Id, tune: Id) -> Bool {
  @texts.row(text) is some(words)
    and @tunes.row(tune) is some(music)
    and matching.fits(words, music)
}

pub proof fn new_book_is_singable() { claim Book().is_singable() }

// Makes the change and waits until it's on disk. If it's refused, its edits are discarded.
pub fn save(change: pure fn(edit Book) fails Refusal uses nothing) {
  claim if succeeds { saved_state.Database.change returned _ }

  database.change(rules.no_caller(), (book, _) => change(edit book)) catch error.Error(failure) {
    Log.line("can't save a change: {failure}")
    outcome = if failure.had_no_effect() { "wasn't saved" } else { "may not have been saved" }
    fail refusal(:down, "the change {outcome}")
  }
}

// ## Texts

fn no_such_text(id: Id) -> Refusal { refusal(:missing, "there's no text {id}") }

pub fn Book.hymn(self, id: Id) -> Hymn { @texts.get(id) else fail no_such_text(id) }

// Only for a text that's known to exist, such as one in a pairing. It doesn't copy the verses.
pub fn Book.title_of(self, id: Id) -> Title {
  claim @texts.row(id) is some(hymn) and result == hymn.title

  @texts.read(id, hymn => hymn.title) else panic("a pairing's text is never removed")
}

pub fn Book.add_text(edit self, id: Id, hymn: Hymn) {
  claim succeeds == old (@texts.row(id) is none and @texts.size() < max_texts)
  claim if succeeds { @texts.row(id) == hymn }
  claim @texts.differs_only_at(old @texts, id)
  claim identical(@tunes, old @tunes) and identical(@pairings, old @pairings)

  if @texts.has(id) { fail refusal(:exists, "there's already a text {id}") }
  if @texts.size() >= max_texts { fail refusal(:full, "there are already {max_texts} texts") }
  @texts.insert(id, hymn)
}

pub fn Book.correct_text(edit self, id: Id, hymn: Hymn) {
  claim succeeds
    == old (@texts.row(id) is not none and every tune: Id {
      if @has_pairing(id, tune) {
        @tunes.row(tune) is some(music) and matching.fits(hymn, music)
      }
    })

  claim if succeeds { @texts.row(id) == hymn }
  claim if fails { identical(self, old self) }
  claim @texts.differs_only_at(old @texts, id)
  claim identical(@tunes, old @tunes) and identical(@pairings, old @pairings)

  if not @texts.has(id) { fail no_such_text(id) }
  for tune in @tunes_for(id) { require_still_fits(id, hymn, tune, @tune(tune)) }
  @texts.put(id, hymn)
}

pub fn Book.remove_text(edit self, id: Id) {
  claim succeeds
    == old (@texts.row(id) is not none and every tune: Id { not @has_pairing(id, tune) })
  claim if succeeds { @texts.row(id) is none }
  claim @texts.differs_only_at(old @texts, id)
  claim identical(@tunes, old @tunes) and identical(@pairings, old @pairings)

  if not @texts.has(id) { fail no_such_text(id) }
  if @pairings.all().under(id).keys().first() is some((_, tune)) {
    fail refusal(:adopted, "{id} is sung to {tune}, so WITHDRAW that first")
  }

  @texts.remove(id)
}

// ## Tunes

fn no_such_tune(id: Id) -> Refusal { refusal(:missing, "there's no tune {id}") }

pub fn Book.tune(self, id: Id) -> Tune { @tunes.get(id) else fail no_such_tune(id) }

pub fn Book.add_tune(edit self, id: Id, tune: Tune) {
  claim succeeds == old (@tunes.row(id) is none and @tunes.size() < max_tunes)
  claim if succeeds { @tunes.row(id) == tune }
  claim @tunes.differs_only_at(old @tunes, id)
  claim identical(@texts, old @texts) and identical(@pairings, old @pairings)

  if @tunes.has(id) { fail refusal(:exists, "there's already a tune {id}") }
  if @tunes.size() >= max_tunes { fail refusal(:full, "there are already {max_tunes} tunes") }
  @tunes.insert(id, tune)
}

pub fn Book.correct_tune(edit self, id: Id, tune: Tune) {
  claim succeeds
    == old (@tunes.row(id) is not none and every text: Id {
      if @has_pairing(text, id) {
        @texts.row(text) is some(words) and matching.fits(words, tune)
      }
    })

  claim if succeeds { @tunes.row(id) == tune }
  claim if fails { identical(self, old self) }
  claim @tunes.differs_only_at(old @tunes, id)
  claim identical(@texts, old @texts) and identical(@pairings, old @pairings)

  if not @tunes.has(id) { fail no_such_tune(id) }
  for text in @texts_sung_to(id) {
    @texts.read(text, words => require_still_fits(text, words, id, tune))
      else panic("a pairing's text is never removed")
  }

  @tunes.put(id, tune)
}

pub fn Book.remove_tune(edit self, id: Id) {
  claim succeeds
    == old (@tunes.row(id) is not none and every text: Id { not @has_pairing(text, id) })
  claim if succeeds { @tunes.row(id) is none }
  claim @tunes.differs_only_at(old @tunes, id)
  claim identical(@texts, old @texts) and identical(@pairings, old @pairings)

  if not @tunes.has(id) { fail no_such_tune(id) }
  if @texts_sung_to(id).first() is some(text) {
    fail refusal(:adopted, "{text} is sung to {id}, so WITHDRAW that first")
  }

  @tunes.remove(id)
}

// ## Pairings

pub fn Book.adopt(edit self, text: Id, tune: Id) {
  claim succeeds
    == old (@text_fits(text, tune)
      and not @has_pairing(text, tune)
      and @pairings.size() < max_pairings)
  claim if succeeds { @has_pairing(text, tune) }
  claim @pairings.differs_only_at(old @pairings, (text, tune))
  claim identical(@texts, old @texts) and identical(@tunes, old @tunes)

  _ = matching.score(@hymn(text), @tune(tune)) catch Misfit(misfit) {
    fail refusal(:misfit, misfit.reason)
  }

  if @pairings.has((text, tune)) { fail refusal(:exists, "{text} is already sung to {tune}") }
  if @pairings.size() >= max_pairings {
    fail refusal(:full, "there are already {max_pairings} pairings")
  }

  @pairings.insert((text, tune), Pairing {})
}

pub fn Book.withdraw(edit self, text: Id, tune: Id) {
  claim succeeds == old @has_pairing(text, tune)
  claim not @has_pairing(text, tune)
  claim @pairings.differs_only_at(old @pairings, (text, tune))
  claim identical(@texts, old @texts) and identical(@tunes, old @tunes)

  if not @pairings.has((text, tune)) { fail refusal(:missing, "{text} isn't sung to {tune}") }
  @pairings.remove((text, tune))
}

fn Book.can_sing(self, text: Id, tune: Id) -> Bool {
  claim result == @text_fits(text, tune)

  music = @tunes.get(tune) else return false
  @texts.read(text, words => matching.can_sing(words, music)) else false
}

// A correction may neither lose a pairing nor leave one that can't be sung.
fn require_still_fits(text: Id, words: Hymn, tune: Id, music: Tune) {
  claim succeeds == matching.fits(words, music)

  if matching.can_sing(words, music) { return }

  // Scoring is slow, so it's only used to get the reason.
  _ = matching.score(words, music) catch Misfit(misfit) {
    fail refusal(:misfit, "{text} is sung to {tune}, and would no longer fit: {misfit.reason}")
  }
}

pub fn Book.pairing_count(self) -> Size { @pairings.size() }

fn Book.tunes_for(self, text: Id) -> List<Id> {
  claim every tune: Id { result.has(tune) == @has_pairing(text, tune) }

  @pairings.all().under(text).keys().map(key => key.1)
}

pub fn Book.texts_sung_to(self, tune: Id) -> List<Id> {
  claim every text: Id { result.has(text) == @has_pairing(text, tune) }
  claim every later in 0..result.size {
    every earlier in 0..later { result[earlier] != result[later] }
  }

  @pairings.all_with_key(it => it.tune, tune).keys().map(key => key.0)
}
