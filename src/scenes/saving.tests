// When a change is confirmed, and what's left of it if the disk or the power fails.
import server/scenarios { power_loss, set_disk_fault, start, write_bytes }
import ../main { ask, expect_ok, with_server }
import ./books { book_of_one, sample, supply_samples }

with scenarios

test "a tune that can't be saved isn't listed" {
  with_server(() => {
    set_disk_fault(:full)
    expect ask("ann", sample("st-anne")) == "ERR down the change wasn't saved"
    expect ask("bob", "TUNES") == "OK 0 tunes"
  })
}

test "a change is confirmed as soon as it's saved, even if more requests have arrived" {
  with_server(() => {
    expect ask("ann", "TUNES") == "OK 0 tunes"
    set_disk_fault(:slow(2s))
    expect ask("ann", "TUNE a A\n/\nEND\nTUNE b B\n/\nEND") == "OK tune a: 1"
    expect write_bytes("ann", "", 10s).bytes() == "OK tune b: 1\n\n"
  })
}

// This runs many times, with a crash, a power failure or a bad disk at each step in turn.
test "whatever fails, a pairing is in both indexes or neither, and a confirmed one is kept" {
  with_server(() => {
    supply_samples()
    _ = ask("ann", "SELECT our-help")
    reply = simulate(() => ask("ann", "ADOPT st-anne"))
    power_loss()
    start([])

    (by_tune, by_meter) = (ask("bob", "INDEX TUNE"), ask("bob", "INDEX METER"))
    if by_tune == book_of_one {
      expect by_meter.ends_with("St Anne [st-anne]\n      O God, our help in ages past [our-help]")
      expect reply != "ERR down the change wasn't saved"
    } else {
      expect by_tune == "OK 0 pairings" and by_meter == by_tune
      expect not reply.starts_with("OK")
    }
  })
}

// This also runs many times, for each of the other commands that change the book.
test "whatever fails, a change is made whole or not at all, and a confirmed one is kept" {
  (request, listing, changed) = each(
    ("TEXT amen Amen\na-*men\nEND", "SELECT amen", "OK Amen: 1 verse"),
    ("TUNE c C\n./\nEND", "TUNES", "OK 3 tunes\n  a  A  1\n  b  B  1\n  c  C  2"),
    ("CORRECT TEXT a New\n*la\nEND", "INDEX TUNE", "OK 1 pairing\n  A [a], 1\n    New [a]"),
    ("CORRECT TUNE a New\n/\nEND", "INDEX TUNE", "OK 1 pairing\n  New [a], 1\n    A [a]"),
    ("WITHDRAW a a", "INDEX TUNE", "OK 0 pairings"),
    ("REMOVE TEXT b", "TEXTS", "OK 1 text\n  a  A  1 verse"),
    ("REMOVE TUNE b", "TUNES", "OK 1 tune\n  a  A  1"),
  )
  with_server(() => {
    expect_ok("ann", [
      "TEXT a A\nla\nEND", "TEXT b B\nla\nEND", "TUNE a A\n.\nEND", "TUNE b B\n.\nEND", "SELECT a",
      "ADOPT a",
    ])
    unchanged = ask("ann", listing)
    reply = simulate(() => ask("ann", request))
    power_loss()
    start([])

    listed = ask("bob", listing)
    if listed == changed {
      expect reply != "ERR down the change wasn't saved"
    } else {
      expect listed == unchanged and not reply.starts_with("OK")
    }
  })
}
