// What's saved: the texts and tunes that were supplied.
import server/saved_state
import server/store
import ./hymns { Hymn }
import ./names { Id }
import ./replies { refusal }
import ./tunes { Tune }

// A large hymnal has about a thousand of each.
const max_texts = 5_000
const max_tunes = 5_000

pub type Book {
  pub readonly texts: store.Table<Id, Hymn> = store.Table(max_rows: max_texts),
  pub readonly tunes: store.Table<Id, Tune> = store.Table(max_rows: max_tunes),
}

pub Book is store.Tables

pub const database = saved_state.Database<Book>.new()

pub Book is saved_state.Stored {
  fn rules(_before: Book, _after: Book, edit _tx: saved_state.Tx) {}
}

// ## Texts

pub fn Book.hymn(self, id: Id) -> Hymn {
  @texts.get(id) else fail refusal(:missing, "there's no text {id}")
}

pub fn Book.add_text(edit self, id: Id, hymn: Hymn) {
  if @texts.has(id) { fail refusal(:exists, "there's already a text {id}") }
  if @texts.size() >= max_texts { fail refusal(:full, "there are already {max_texts} texts") }
  @texts.insert(id, hymn)
}

// ## Tunes

pub fn Book.tune(self, id: Id) -> Tune {
  @tunes.get(id) else fail refusal(:missing, "there's no tune {id}")
}

pub fn Book.add_tune(edit self, id: Id, tune: Tune) {
  if @tunes.has(id) { fail refusal(:exists, "there's already a tune {id}") }
  if @tunes.size() >= max_tunes { fail refusal(:full, "there are already {max_tunes} tunes") }
  @tunes.insert(id, tune)
}
