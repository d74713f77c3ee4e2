// What a refused request leaves of an editor's choices.
import server/scenarios { write_bytes }
import ../main { ask, expect_ok, with_server }
import ./books { begin_audition, supply_samples }

with scenarios

test "a refused SELECT leaves no text selected, and ends the audition" {
  (request, code) = each(("SELECT all-hial", "missing"), ("SELECT", "usage"))
  with_server(() => {
    supply_samples()
    expect_ok("ann", ["SELECT our-help", "AUDITION st-anne"])
    expect ask("ann", request).starts_with("ERR {code} ")
    for later in ["ADOPT st-anne", "ADOPT", "MATCH", "AUDITION st-anne", "NEXT"] {
      expect ask("ann", later) == ask("newcomer", later)
      expect ask("ann", later).starts_with("ERR order ")
    }

    expect ask("ann", "INDEX TUNE") == "OK 0 pairings"
    expect ask("ann", "SELECT all-hail").starts_with("OK ")
    expect ask("ann", "ADOPT st-anne") == "OK all-hail is sung to st-anne"
  })
}

test "a batch with a mistyped SELECT adopts nothing" {
  with_server(() => {
    supply_samples()
    expect ask("ann", "SELECT our-help\nSELECT all-hial\nADOPT st-anne")
      .ends_with("ERR missing there's no text all-hial\n\nERR order SELECT a text first")
    expect ask("ann", "INDEX TUNE") == "OK 0 pairings"
  })
}

test "a SELECT that isn't UTF-8 leaves nothing to adopt" {
  with_server(() => {
    begin_audition("two")
    expect write_bytes("ann", concat(["select amen", [u8(0xff)], "\n"]), 10s).bytes()
      == "ERR usage the request isn't UTF-8\n\n"
    expect ask("ann", each("ADOPT", "ADOPT two")) == "ERR order SELECT a text first"
  })
}

test "a refused AUDITION ends the one under way" {
  (request, code) = each(
    ("AUDITION one", "misfit"),
    ("AUDITION nosuch", "missing"),
    ("AUDITION two 9", "missing"),
    ("AUDITION two x", "usage"),
  )
  with_server(() => {
    begin_audition("two")
    expect ask("ann", request).starts_with("ERR {code} ")
    for later in ["ADOPT", "NEXT"] {
      expect ask("ann", later) == "ERR order AUDITION a tune first"
    }

    expect ask("ann", "INDEX TUNE") == "OK 0 pairings"
    expect ask("ann", "ADOPT two") == "OK amen is sung to two"
  })
}

test "an AUDITION that can't even be read ends the one under way" {
  rest: List<u8> = each(
    concat([""]),
    concat([" a_b"]),
    concat([" two 0"]),
    concat([" two 1 1"]),
    concat([" ", [u8(0xff)]]),
  )
  with_server(() => {
    begin_audition("two")
    expect write_bytes("ann", concat(["audition", rest, "\n"]), 10s)
      .bytes()
      .starts_with("ERR usage ")
    expect ask("ann", "ADOPT") == "ERR order AUDITION a tune first"
  })
}

test "a refused NEXT leaves the audition as it was" {
  with_server(() => {
    begin_audition("two")
    expect ask("ann", "NEXT").starts_with("ERR missing ")
    expect ask("ann", "ADOPT") == "OK amen is sung to two"
  })
}

test "other commands that are refused for their form leave the connection and the audition alone" {
  with_server(() => {
    supply_samples()
    expect_ok("ann", ["SELECT our-help", "AUDITION st-anne", "ADOPT"])
    expect ask("ann", "QUIT now") == "ERR usage QUIT"
    expect ask("ann", "TEXTS all") == "ERR usage TEXTS"
    expect ask("ann", "REMOVE VERSE our-help") == "ERR usage REMOVE TEXT|TUNE id"
    expect ask("ann", "NEXT").starts_with("OK verse 2 of 2 to St Anne ")
    expect ask("ann", "ADOPT") == "ERR exists our-help is already sung to st-anne"
  })
}
