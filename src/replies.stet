// What the server says. A reply is a status line, any number of indented lines, and an empty line.
import unicode

// The word after "ERR", for a program to act on.
pub type Code =
  | unknown   // There's no such command.
  | usage     // The command's arguments are wrong.
  | notation  // A text or a tune isn't marked correctly.
  | missing   // There's no such text, tune, verse or pairing.
  | order     // Another command has to come first.
  | misfit    // A verse of the text can't be sung to the tune.
  | exists    // The id is taken, or the pairing is in the book already.
  | adopted   // The text or the tune is in a pairing, so it can't be removed.
  | full      // The book or the server has no more room.
  | long      // A line or an upload is too long.
  | down      // A change couldn't be saved, or might not have been.

// A request that wasn't carried out, with a message for the editor.
pub data Refusal { code: Code, message: Text }

pub fn refusal(code: Code, message: Str) -> Refusal { Refusal { code, message } }

pub fn Refusal.reply(self) -> Text { "ERR {@code.name} {@message}\n\n" }

pub fn ok(summary: Str, lines: [Text] = []) -> Text {
  claim result == "OK {summary}\n".bytes + lines.flat_map(line => "  {line}\n".bytes) + "\n".bytes

  var reply = "OK {summary}\n"
  for line in lines { reply.add("  {line}\n") }
  reply + "\n"
}

// Lines up a table's columns. The spacing is the library's, and is only tested.
pub fn line_up(rows: [List<Text>], indent: Str = "") -> List<Text> {
  unicode.format_table(rows, []).lines().map(row => "{indent}{row}")
}
