// Runs the real main on a simulated network, disk and clock. A test that does so is a scene, and
// scenes/ has a file of them for each subject.
import server/scenarios { write_bytes }

pub fn with_server(scenario: fn()) {
  scenarios.run(main, settings: ["--listen", "127.0.0.1:8090"], scenario)
}

// Sends a request on the named connection, which stays open. Returns the reply without the empty
// line that ends it, or nothing if no whole reply came.
pub fn ask(editor: Str, request: Str) -> Text {
  reply = write_bytes(editor, "{request}\n", 10s).bytes().utf8_lossy()
  reply.strip_suffix("\n\n") else ""
}

// Sends each request in turn, and expects it to succeed.
pub fn expect_ok(editor: Str, requests: [Text]) {
  for request in requests { expect ask(editor, request).starts_with("OK ") }
}
