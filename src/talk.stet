// Handles one connection: it reads each request, and sends the reply.
import net
import tasks
import server/config
import server/listener
import ./dispatch
import ./protocol { Command, Request, Upload }
import ./replies { Refusal, refusal }
import ./session { Session }

const max_line_size = 1_024
const max_upload_size = 32_768

// About what it takes to rank or list a full book. Editors take turns when memory is short.
const whole_book_memory = 48 << 20

// Twenty times what the largest text takes once it's saved, so that the uploads under way can only
// add a twentieth of the spare memory.
const upload_memory = 16 << 20

pub const options: listener.Options = listener.Options {
  idle_timeout: 2h,           // A committee can discuss one verse for a long time.
  request_read_timeout: 30m,  // Someone may be typing a text in by hand.
  shutdown_timeout: 4s,
  files_per_connection: 0,
  memory_per_connection: 4 * max_upload_size,

  // The costliest MATCH that the limits allow takes about 30 s, off the core that serves editors.
  limits: tasks.Limits { cpu: :per_slice(5m), memory: 128 << 20 },
}

pub fn handle_connection(edit connection: listener.Connection) {
  var session = Session()
  loop {
    connection.mark_idle()  // A shutdown doesn't wait for a connection that is between requests.
    received = connection.read_line(max_line_size)
    line = protocol.skip_byte_order_marks(received)
    if protocol.has_no_words(line) { continue }

    {
      command = protocol.parse_command(line)
      session.forget_before(command)
      request = read_request(edit connection, command, line)
      if request.reads_whole_book() { connection.reserve_memory(whole_book_memory) }
      connection.send(dispatch.run(edit session, request))
      if request is :quit { return }
    } catch Refusal(refused) {
      connection.send(refused.reply())

      // The client may be speaking another protocol, so its later lines mustn't run as commands.
      if refused.code is :unknown { return }
    }

    connection.flush()  // The next request may have arrived already, and may take seconds.
  }
}

// An upload is read to its end before anything in it is judged, so that the lines of one that's
// refused aren't taken for commands.
fn read_request(edit connection: listener.Connection, command: Command, line: [u8]) -> Request {
  upload = protocol.upload_after(command, line) else return protocol.parse(command, line)
  body = read_upload(edit connection, upload)
  require_room_to_grow(edit connection)
  protocol.parse_upload(command, upload, line, body)
}

// The book stops growing while there's still the memory to read it. The reservation makes uploads
// take turns near that point, or many could pass the test before any of them was saved. It fails if
// the uploads in line hold the memory themselves, and refusing this one then makes room for them.
fn require_room_to_grow(edit connection: listener.Connection) {
  no_room = refusal(:full, "the server hasn't the memory for more")
  connection.reserve_memory(upload_memory) catch :full { fail no_room }
  if not config.has_memory_for_growth(whole_book_memory) { fail no_room }
}

// The lines are kept in one piece, since a list of short ones would take far more memory than
// `options` allows for.
fn read_upload(edit connection: listener.Connection, upload: Upload) -> List<u8> {
  var body = List<u8>()
  loop {
    line = connection.read_line(max_line_size)
    if protocol.ends_upload(upload, line) { return body }
    if body.size + line.size + 1 > max_upload_size { fail listener.EndReason.too_long }
    body.extend(line)
    body.push('\n')
  }
}

pub fn send_goodbye(socket: net.Conn, reason: listener.EndReason) {
  goodbye = match reason {
    :full => refusal(:full, "the server is busy")
    :too_long =>
      refusal(:long, "a line may have {max_line_size} bytes, and an upload {max_upload_size}")
    :draining | :idle | :stopped(_) | :closed | :aborted => return
  }

  _ = Net.write(socket, goodbye.reply())
}
