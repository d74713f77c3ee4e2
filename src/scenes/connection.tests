// How requests are read from a connection, and when it closes.
import server/scenarios { checkpoint, close, send_sigterm, wait, write_bytes }
import ../main { ask, with_server }
import ./books { sample, supply_amen }

with scenarios

// ## Reading requests

test "commands and ids may be in either case, and blank lines are skipped" {
  with_server(() => {
    expect ask("ann", "\r\n tune Amen  The  Amen\r\n/.\r\n end\r") == "OK tune amen: 2"
    expect ask("ann", "Tunes") == "OK 1 tune\n  amen  The Amen  2"
    expect ask("ann", "HELP").contains("\n  QUIT  ")
  })
}

test "HELP lists CORRECT" {
  with_server(() => {
    expect ask("ann", "HELP").contains("\n  CORRECT TEXT|TUNE id title  ")
  })
}

test "a no-break space after END doesn't run two texts together" {
  with_server(() => {
    expect ask("ann", "TEXT a A\nla\nEND\u{a0}\nTEXT b B\nla\nEND")
      == "OK text a: 1 verse\n\nOK text b: 1 verse"
  })
}

// Each _ stands for a space. The requests have one wherever they may.
test "every kind of space means the same, wherever it is" {
  space = each(" ", "\t", "\u{b}", "\u{85}", "\u{a0}", "\u{2009}", "\u{202f}", "\u{3000}")
  with_server(() => {
    for (request, reply) in [
      ("_\n_TEXT_a_An_Amen_\n_\n_a_*men_\n_\n_a_*men_\n_END_", "OK text a: 2 verses"),
      ("_TUNE_b_A_Tune_\n_./_1=./_\n_\n_END_", "OK tune b: 2 with repeat"),
      ("_CORRECT_TUNE_b_A_Tune_\n_./_1=./_\n_END_", "OK corrected tune b: 2 with repeat"),
      ("_SELECT_a_", "OK An Amen: 2 verses"),
      ("_MATCH_1_", "OK 1 of 1 tune for An Amen\n  b  A Tune  2 with repeat  0 awkward, 0 dropped"),
      ("_QUIT_", "OK goodbye"),
    ] {
      expect ask("ann", request.replace("_", space)) == reply
    }
  })
}

test "each file that's sent may begin with a byte-order mark" {
  with_server(() => {
    supply_amen()
    expect ask("ann", "\u{feff}TUNE x X\n./\nEND") == "OK tune x: 2"
    expect ask("ann", "\u{feff}\nTUNES") == """
      OK 4 tunes
        fall  Fall  2
        one   One   1
        two   Two   2
        x     X     2
      """
  })
}

// There are two marks in a row where a file that has nothing else is sent before another.
test "a byte-order mark changes no command's reply, whatever follows it" {
  mark = each("\u{feff}", "\u{feff} ", "\u{feff}\r\n", "\u{feff}\u{feff}")
  with_server(() => {
    for (request, reply) in [
      ("TEXT a A\nla\nEND", "OK text a: 1 verse"),
      ("tune b B\n.\nEND", "OK tune b: 1"),
      ("CORRECT TEXT a A\nla\nEND", "OK corrected text a: 1 verse"),
      ("TEXTS", "OK 1 text\n"),
      ("TUNES", "OK 1 tune\n"),
      ("SELECT a", "OK A: 1 verse"),
      ("MATCH", "OK 1 of 1 tune for A\n"),
      ("AUDITION b", "OK verse 1 of 1 to B "),
      ("NEXT", "ERR missing a has only 1 verse"),
      ("ADOPT", "OK a is sung to b"),
      ("INDEX TUNE", "OK 1 pairing\n"),
      ("WITHDRAW a b", "OK a is no longer sung to b"),
      ("REMOVE TUNE b", "OK removed tune b"),
      ("HELP", "OK commands\n"),
      ("QUIT", "OK goodbye"),
    ] {
      expect ask("ann", "{mark}{request}").starts_with(reply)
    }
  })
}

test "a request that isn't UTF-8 is refused" {
  with_server(() => {
    expect write_bytes("ann", concat(["SELECT ", [u8(0xff)], "\n"]), 10s).bytes()
      == "ERR usage the request isn't UTF-8\n\n"
    expect write_bytes("ann", concat(["TUNES", [u8(0xff)], "\n"]), 10s).bytes()
      == "ERR unknown HELP lists the commands\n\n"
  })
}

// ## Closing

test "the connection closes after QUIT, an unknown command or too much input" {
  with_server(() => {
    too_long = "ERR long a line may have 1024 bytes, and an upload 32768"
    cases: List<(Text, Text)> = [
      ("QUIT", "OK goodbye"),
      ("SING", "ERR unknown HELP lists the commands"),
      ("TUNES" + " ".repeat(1_020), too_long),
      ("TUNE a A\n" + "\n".repeat(32_768), too_long),
    ]
    for (request, last_words) in cases {
      reply = write_bytes("ann", "{request}\n{sample("st-anne")}\n", 10s)
      expect reply.bytes() == "{last_words}\n\n" and reply.is_closed()
      close("ann")
    }

    expect ask("bob", "TUNES") == "OK 0 tunes"
  })
}

test "a connection is closed after two idle hours, or half an hour in one request" {
  (unfinished, limit) = each(("", 2h), ("TUNES", 30m), ("TUNE a A\n./\n", 30m))
  with_server(() => {
    expect ask("ann", "TUNES") == "OK 0 tunes"
    _ = write_bytes("ann", unfinished, 1s)
    wait(limit - 1m, jumps: 10)
    expect not write_bytes("ann", "", 1s).is_closed()
    wait(2m)
    expect write_bytes("ann", "", 1s).is_closed()
    expect ask("bob", "TUNES") == "OK 0 tunes"
  })
}

test "a shutdown doesn't wait for an idle editor" {
  with_server(() => {
    expect ask("ann", "TUNES") == "OK 0 tunes"
    since = checkpoint()
    send_sigterm()
    expect since.exit_codes() == [0]
    expect checkpoint().at - since.at < 1000
  })
}
