// Parses a request. That's one line, or for an upload, the lines up to one that says END.
import unicode
import ./hymns { Hymn }
import ./names { Id, parse_id, parse_title }
import ./replies { refusal }
import ./tunes { Tune }

pub type Count = Int where it >= 1

pub type Request =
  | add_text(id: Id, hymn: Hymn)
  | add_tune(id: Id, tune: Tune)
  | correct_text(id: Id, hymn: Hymn)
  | correct_tune(id: Id, tune: Tune)
  | list_texts
  | list_tunes
  | select(text: Id)
  | rank(limit: Count?)
  | audition(tune: Id, verse: Count)
  | next_verse
  | adopt(tune: Id?)
  | index_by_tune
  | index_by_meter
  | withdraw(text: Id, tune: Id)
  | remove_text(id: Id)
  | remove_tune(id: Id)
  | help
  | quit

// Whether the reply, or the work behind it, grows with the size of the book.
pub fn Request.reads_whole_book(self) -> Bool {
  self is :list_texts | :list_tunes | :rank(_) | :index_by_tune | :index_by_meter
}

pub table Command | usage: Str                   | purpose: Str {
  text            | "TEXT id title"              | "supply a text: its verses follow, and then END"
  tune            | "TUNE id name"               | "supply a tune: its phrases follow, and then END"
  correct         | "CORRECT TEXT|TUNE id title" | "replace one, keeping its pairings: the new version follows, and then END"
  texts           | "TEXTS"                      | "list the texts"
  tunes           | "TUNES"                      | "list the tunes"
  select          | "SELECT text"                | "choose the text to work on"
  match           | "MATCH [count]"              | "rank the tunes that fit it, or just the best few"
  audition        | "AUDITION tune [verse]"      | "print a verse beneath the tune's beats"
  next            | "NEXT"                       | "go on to the next verse"
  adopt           | "ADOPT [tune]"               | "put the text in the book with this tune, or the auditioned one"
  index           | "INDEX TUNE|METER"           | "print the book's index by tune or by meter"
  withdraw        | "WITHDRAW text tune"         | "take a pairing out of the book"
  remove          | "REMOVE TEXT|TUNE id"        | "remove a text or a tune that's in no pairing"
  help            | "HELP"                       | "list the commands"
  quit            | "QUIT"                       | "close the connection"
}

// ## A request's first line

// Some programs begin a file with this mark, and files may be sent one after another.
pub fn skip_byte_order_marks(line: [u8]) -> [u8] {
  var rest = line
  while rest.strip_prefix("\u{feff}") is some(after) { rest = after }
  rest
}

// Any Unicode space separates words, here as in a text or a tune. A line that isn't UTF-8 is
// refused later, once its whole request has been read.
fn words_of(line: [u8]) -> List<Text> { unicode.words(line.utf8_lossy()).map(word => "{word}") }

pub fn has_no_words(line: [u8]) -> Bool { words_of(line).is_empty() }

pub fn parse_command(line: [u8]) -> Command {
  word = words_of(line).first() else ""
  Command.from_name(word.lower_ascii()) else fail refusal(:unknown, "HELP lists the commands")
}

// `line` begins with the command, which has no upload.
pub fn parse(command: Command, line: [u8]) -> Request {
  words = decode_words(line)
  match (command, words[1..]) {
    (:texts, []) => :list_texts
    (:tunes, []) => :list_tunes
    (:select, [id]) => :select(parse_id(id))
    (:match, []) => :rank(none)
    (:match, [count]) => :rank(parse_count(count))
    (:audition, [id]) => :audition(parse_id(id), 1)
    (:audition, [id, verse]) => :audition(parse_id(id), parse_count(verse))
    (:next, []) => :next_verse
    (:adopt, []) => :adopt(none)
    (:adopt, [id]) => :adopt(parse_id(id))
    (:index, [kind]) if kind.equals_no_case_ascii("TUNE") => :index_by_tune
    (:index, [kind]) if kind.equals_no_case_ascii("METER") => :index_by_meter
    (:withdraw, [text, tune]) => :withdraw(parse_id(text), parse_id(tune))
    (:remove, [kind, id]) if kind.equals_no_case_ascii("TEXT") => :remove_text(parse_id(id))
    (:remove, [kind, id]) if kind.equals_no_case_ascii("TUNE") => :remove_tune(parse_id(id))
    (:help, []) => :help
    (:quit, []) => :quit
    else => fail refusal(:usage, command.usage)
  }
}

fn decode_words(line: [u8]) -> List<Str> {
  unicode.words(line.utf8() else fail refusal(:usage, "the request isn't UTF-8"))
}

fn parse_count(word: Str) -> Count {
  if word.parse_digits(10) is some(number) and number >= 1 { return number }
  fail refusal(:usage, "expected a whole number, from 1 up")
}

// ## Uploads

// What the lines after a heading hold. A CORRECT that names neither TEXT nor TUNE will be refused,
// but it still has lines to skip.
pub type Upload = verses | phrases | unnamed

// `line` begins with the command.
pub fn upload_after(command: Command, line: [u8]) -> Upload? {
  match command {
    :text => :verses
    :tune => :phrases
    :correct => match words_of(line).get(1)?.upper_ascii() {
      some("TEXT") => :verses
      some("TUNE") => :phrases
      else => :unnamed
    }
    else => none
  }
}

// A soft hyphen doesn't turn a text's END into a line of verse.
pub fn ends_upload(upload: Upload, line: [u8]) -> Bool {
  typed = line.utf8_lossy()
  seen = match upload {
    :verses | :unnamed => hymns.without_soft_hyphens(typed)
    :phrases => typed
  }

  unicode.trim(seen).equals_no_case_ascii("END")
}

// `heading` begins with the command, and `body` has the lines before END.
pub fn parse_upload(command: Command, upload: Upload, heading: [u8], body: [u8]) -> Request {
  words = decode_words(heading)
  match (command, upload, words[1..]) {
    (:text, _, [id, _, ..]) =>
      :add_text(parse_id(id), hymns.parse(parse_title(words[2..]), decode_lines(body)))
    (:tune, _, [id, _, ..]) =>
      :add_tune(parse_id(id), tunes.parse(parse_title(words[2..]), decode_lines(body)))
    (:correct, :verses, [_, id, _, ..]) =>
      :correct_text(parse_id(id), hymns.parse(parse_title(words[3..]), decode_lines(body)))
    (:correct, :phrases, [_, id, _, ..]) =>
      :correct_tune(parse_id(id), tunes.parse(parse_title(words[3..]), decode_lines(body)))
    else => fail refusal(:usage, command.usage)
  }
}

fn decode_lines(body: [u8]) -> List<Text> {
  text = body.utf8() else fail refusal(:notation, "the upload isn't UTF-8")
  text.lines().map(line => "{line}")
}
