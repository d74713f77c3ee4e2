// What's saved: the tunes that were supplied.
import server/saved_state
import server/store
import ./names { Id }
import ./replies { refusal }
import ./tunes { Tune }

// A large hymnal has about a thousand.
const max_tunes = 5_000

pub type Book { pub readonly tunes: store.Table<Id, Tune> = store.Table(max_rows: max_tunes) }

pub Book is store.Tables

pub const database = saved_state.Database<Book>.new()

pub Book is saved_state.Stored {
  fn rules(_before: Book, _after: Book, edit _tx: saved_state.Tx) {}
}

// ## Tunes

pub fn Book.add_tune(edit self, id: Id, tune: Tune) {
  if @tunes.has(id) { fail refusal(:exists, "there's already a tune {id}") }
  if @tunes.size() >= max_tunes { fail refusal(:full, "there are already {max_tunes} tunes") }
  @tunes.insert(id, tune)
}
