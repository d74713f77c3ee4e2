// The books that the scenes start from.
import server/scenarios { write_bytes }
import ../main { ask, expect_ok }

// ## The samples

const samples: [u8] = embed "../../samples.txt"

// Supplies the three texts and seven tunes of samples.txt.
pub fn supply_samples() {
  replies = write_bytes("clerk", samples, 10s).bytes().utf8_lossy()
  expect replies.contains("\nOK tune miles-lane: 8.6.8.6 (CM) with repeat\n")
  expect not replies.contains("ERR")
}

// The upload in samples.txt that has this id, from its heading to its END.
pub fn sample(id: Str) -> Text {
  uploads = samples.utf8_lossy().split_text("END").map(upload => "{upload.trim_start()}END")
  uploads.first_where(upload => upload.words().get(1) == id) else panic("there's no such sample")
}

// The same, without its heading.
pub fn sample_body(id: Str) -> Text { sample(id).lines()[1..].join("\n") }

// Supplies the samples. Ann selects the text, and adopts each of the tunes for it.
pub fn adopt_samples(text: Str, tunes: [Str]) {
  supply_samples()
  expect ask("ann", "SELECT {text}").starts_with("OK ")
  for tune in tunes {
    expect ask("ann", "ADOPT {tune}") == "OK {text} is sung to {tune}"
  }
}

// The index by tune, once just this pairing of the samples has been adopted.
pub const book_of_one =
  "OK 1 pairing\n  St Anne [st-anne], 8.6.8.6 (CM)\n    O God, our help in ages past [our-help]"

// All that ann can see of the samples, with the text that she has selected.
pub fn read_book() -> List<Text> {
  ["TEXTS", "TUNES", "MATCH", "AUDITION st-anne", "INDEX TUNE", "INDEX METER"].map(
    request => ask("ann", request)
  )
}

// ## Smaller books

// Supplies a text of two syllables, and three short tunes.
pub fn supply_amen() {
  expect_ok("clerk", [
    "TEXT amen Amen\na-*men\nEND",
    "TUNE one One\n/\nEND",
    "TUNE two Two\n./\nEND",
    "TUNE fall Fall\n/.\nEND",
  ])
}

// Supplies the Amen and its tunes, and has ann audition one of them.
pub fn begin_audition(tune: Str) {
  supply_amen()
  expect ask("ann", "SELECT amen") == "OK Amen: 1 verse"
  expect ask("ann", "AUDITION {tune}").starts_with("OK verse 1 of 1 ")
}

// Supplies the text "t", whose one verse has these lines, and the tune "u". Ann selects the text.
pub fn select_with_tune(lines: Str, music: Str) {
  expect ask("ann", "TEXT t T\n{lines}\nEND") == "OK text t: 1 verse"
  expect_ok("ann", ["TUNE u U\n{music}\nEND"])
  expect ask("ann", "SELECT t") == "OK T: 1 verse"
}

// Another editor removes the text or the tune that the upload names, and then sends the upload.
pub fn supply_again(upload: Str) {
  kind_and_id = upload.words().list()[..2].join(" ")
  expect_ok("bob", ["REMOVE {kind_and_id}", "{upload}"])
}
