// TEXT and TUNE.
import tasks
import server/scenarios { close, power_loss, start, write_bytes }
import ../main { ask, with_server }
import ./books { sample, supply_samples }

with scenarios

test "a tune is shared among editors, and survives a power failure" {
  with_server(() => {
    expect ask("ann", sample("st-anne")) == "OK tune st-anne: 8.6.8.6 (CM)"
    power_loss()
    start([])
    expect ask("bob", "TUNES") == "OK 1 tune\n  st-anne  St Anne  8.6.8.6 (CM)"
  })
}

test "a text is saved once, and only if it's marked correctly" {
  with_server(() => {
    expect ask("ann", "TEXT our-help Amen\na*men\nEND").starts_with("ERR notation verse 1 line 1: ")
    expect ask("ann", sample("our-help")) == "OK text our-help: 2 verses"
    expect ask("ann", "TEXT our-help Amen\na-*men\nEND")
      == "ERR exists there's already a text our-help"
    power_loss()
    start([])
    expect ask("bob", "TEXTS") == "OK 1 text\n  our-help  O God, our help in ages past  2 verses"
  })
}

test "a phrase's line number and its step may have leading zeros" {
  with_server(() => {
    supply_samples()
    expect ask("ann", "TUNE t T\n./ 01=./<01/\nEND") == "OK tune t: 2 with repeat"
  })
}

test "when two editors supply the same id at once, only one gets it" {
  with_server(() => {
    replies =
      simulate(only: [], () => tasks.map(["ann", "bob"], editor => ask(editor, sample("st-anne"))))
    expect replies.sorted()
      == ["ERR exists there's already a tune st-anne", "OK tune st-anne: 8.6.8.6 (CM)"]
  })
}

// ## Uploads that are refused

test "a refused upload gets one reply, and its lines aren't run" {
  with_server(() => {
    expect ask("ann", "TUNE a\nQUIT\nEND") == "ERR usage TUNE id name"
    expect ask("ann", "TUNE a_b A\n/\nEND") == "ERR usage an id is 1 to 40 of a-z, 0-9 and -"
    expect ask("ann", "TUNE a \u{1b}[2J\n/\nEND")
      == "ERR usage a title is 1 to 200 bytes of printable text"
    expect write_bytes("ann", concat(["TUNE a A\n", [u8(0xff)], "\nEND\n"]), 10s).bytes()
      == "ERR notation the upload isn't UTF-8\n\n"
    expect ask("ann", "TUNES") == "OK 0 tunes"
  })
}

test "an id may have 40 letters, and a title 200 bytes" {
  (id, title) = ("a".repeat(40), "\u{e9}".repeat(100))
  with_server(() => {
    supply_samples()
    expect ask("ann", "TUNE {id} T\n/\nEND") == "OK tune {id}: 1"
    expect ask("ann", "TUNE {id}a T\n/\nEND") == "ERR usage an id is 1 to 40 of a-z, 0-9 and -"
    expect ask("ann", "TUNE t {title}\n/\nEND") == "OK tune t: 1"
    expect ask("ann", "TUNE u {title}e\n/\nEND")
      == "ERR usage a title is 1 to 200 bytes of printable text"
  })
}

test "an upload that's cut off saves nothing" {
  with_server(() => {
    expect ask("ann", "TUNE a A\n././") == ""
    close("ann")
    expect ask("bob", "TUNES") == "OK 0 tunes"
  })
}

test "an END with no line ending doesn't finish an upload" {
  with_server(() => {
    supply_samples()
    expect write_bytes("ann", "TUNE u U\n/\nEND", 10s).bytes().is_empty()
    close("ann")
    expect ask("bob", "TUNES").starts_with("OK 7 tunes\n")
  })
}

test "a tune with a bad step isn't saved" {
  with_server(() => {
    for phrase in [
      "<1./", "./<2", "./</", "./<0/", "./<3././", "./<1<1./", "././<3/",
      "././././././<12././././././.",
    ] {
      expect ask("ann", "TUNE u U\n{phrase}\nEND").starts_with("ERR notation phrase 1 ")
    }

    expect ask("ann", "TUNES") == "OK 0 tunes"
    expect ask("ann", "TUNE u U\n././././././<12././././././\nEND") == "OK tune u: 12 with repeat"
  })
}
