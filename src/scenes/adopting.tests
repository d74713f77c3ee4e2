// ADOPT, and the indexes that it adds to.
import tasks
import server/scenarios { set_disk_fault }
import ../main { ask, expect_ok, with_server }
import ./books { begin_audition, book_of_one, supply_again, supply_samples }

with scenarios

test "adopting a pairing puts it in both indexes" {
  with_server(() => {
    supply_samples()
    _ = ask("ann", "SELECT our-help")
    expect ask("ann", "ADOPT") == "ERR order AUDITION a tune first"
    _ = ask("ann", "AUDITION st-anne")
    expect ask("ann", "ADOPT") == "OK our-help is sung to st-anne"
    expect ask("bob", "INDEX TUNE") == book_of_one

    expect ask("ann", "ADOPT richmond") == "OK our-help is sung to richmond"
    _ = ask(
      "bob",
      "TEXT z-grace Amazing grace\n" + "{"la ".repeat(8)}\n{"la ".repeat(6)}\n".repeat(2) + "END",
    )
    _ = ask("bob", "SELECT z-grace")
    expect ask("bob", "ADOPT st-anne") == "OK z-grace is sung to st-anne"
    expect ask("bob", "INDEX TUNE") == """
      OK 3 pairings
        Richmond [richmond], 8.6.8.6 (CM)
          O God, our help in ages past [our-help]
        St Anne [st-anne], 8.6.8.6 (CM)
          Amazing grace [z-grace]
          O God, our help in ages past [our-help]
      """
    expect ask("bob", "INDEX METER") == """
      OK 3 pairings
        8.6.8.6 (CM)
          Richmond [richmond]
            O God, our help in ages past [our-help]
          St Anne [st-anne]
            Amazing grace [z-grace]
            O God, our help in ages past [our-help]
      """
  })
}

test "both indexes are alphabetical, word by word and with numbers by value" {
  titles = [
    "Adoro", "Æterna", "Afton", "Jesus wept", "Jesus—the name", "Psalm 24", "Psalm 100",
    "Psalm 23:1",
  ]
  with_server(() => {
    supply_samples()
    expect_ok("ann", ["TUNE t T\n/\nEND"])
    var entries = List<Text>()
    for at, title in titles {
      id = titles.size - at
      expect_ok("ann", ["TEXT {id} {title}\nla\nEND", "SELECT {id}", "ADOPT t"])
      entries.push("{title} [{id}]")
    }

    expect ask("ann", "INDEX TUNE") == "OK 8 pairings\n  T [t], 1\n    {entries.join("\n    ")}"
    expect ask("ann", "INDEX METER")
      == "OK 8 pairings\n  1\n    T [t]\n      {entries.join("\n      ")}"
  })
}

test "a tune that doesn't fit can't be adopted" {
  with_server(() => {
    supply_samples()
    expect ask("ann", "ADOPT st-anne") == "ERR order SELECT a text first"
    _ = ask("ann", "SELECT our-help")
    expect ask("ann", "ADOPT old-100th") == "ERR misfit verse 1 line 2 has 6 syllables for 8 beats"
    expect ask("ann", "ADOPT absent") == "ERR missing there's no tune absent"
    expect ask("ann", "INDEX METER") == "OK 0 pairings"
    expect ask("ann", "INDEX") == "ERR usage INDEX TUNE|METER"
  })
}

test "when two editors adopt the same pairing at once, it's entered once" {
  with_server(() => {
    supply_samples()
    for editor in ["ann", "bob"] { _ = ask(editor, "SELECT our-help") }
    replies =
      simulate(only: [], () => tasks.map(["ann", "bob"], editor => ask(editor, "ADOPT st-anne")))
    expect replies.sorted()
      == ["ERR exists our-help is already sung to st-anne", "OK our-help is sung to st-anne"]
    expect ask("ann", "INDEX TUNE") == book_of_one
  })
}

// ## What a plain ADOPT takes

test "a text or a tune that's replaced has to be auditioned again" {
  (upload, changed) =
    each(("TUNE fall Fall\n..\nEND", "tune fall"), ("TEXT amen Amen\nO *Lord\nEND", "text amen"))
  with_server(() => {
    begin_audition("fall")
    supply_again(upload)
    expect ask("ann", "ADOPT") == "ERR order {changed} has changed, so AUDITION again"
    expect ask("ann", "INDEX TUNE") == "OK 0 pairings"
    expect ask("ann", "AUDITION fall").starts_with("OK ")
    expect ask("ann", "ADOPT") == "OK amen is sung to fall"
  })
}

test "a correction stops a plain ADOPT, even its own editor's, unless it changes nothing" {
  editor = each("ann", "bob")
  (upload, reply) = each(
    ("TUNE fall Fall\n..", "ERR order tune fall has changed, so AUDITION again"),
    ("TEXT amen Amen!\na-*men", "ERR order text amen has changed, so AUDITION again"),
    ("TUNE fall Fall\n/.", "OK amen is sung to fall"),
    ("TEXT amen Amen\na-*men", "OK amen is sung to fall"),
  )
  with_server(() => {
    begin_audition("fall")
    expect ask(editor, "CORRECT {upload}\nEND").starts_with("OK corrected ")
    expect ask("ann", "ADOPT") == reply
  })
}

test "a text or a tune that's supplied again as it was can still be adopted" {
  upload = each("TUNE fall Fall\n/.\nEND", "TEXT amen Amen\na-*men\nEND")
  with_server(() => {
    begin_audition("fall")
    supply_again(upload)
    expect ask("ann", "ADOPT") == "OK amen is sung to fall"
  })
}

// Each edit changes one thing, and most are in a verse that the audition didn't print.
test "any difference in the text or the tune stops a plain ADOPT, but not one that names the tune" {
  text = "TEXT t Title\na b\nc d\n\ne *f\ng-h\nEND"
  tune = "TUNE u Name\n./ /. 1=..\nEND"
  (written, rewritten) = each(
    ("Title", "title"),
    ("e *f", "E *f"),
    ("e *f", "e, *f"),
    ("*f", "~f"),
    ("*f", "(*f)"),
    ("g-h", "g h"),
    ("\n\ne *f\ng-h", ""),
    ("a b\nc d", "c d\na b"),
    ("Name", "Name."),
    ("/. ", "// "),
    ("1=", "2="),
    (" 1=..", ""),
    ("1=..", "1=.<1.."),
  )
  (upload, changed) = if text.contains(written) { (text, "text t") } else { (tune, "tune u") }
  with_server(() => {
    expect_ok("ann", [text, tune, "SELECT t", "AUDITION u"])
    supply_again(upload.replace(written, rewritten))
    expect ask("ann", "ADOPT") == "ERR order {changed} has changed, so AUDITION again"
    expect ask("ann", "INDEX TUNE") == "OK 0 pairings"
    expect ask("ann", "ADOPT u") == "OK t is sung to u"
  })
}

test "a plain ADOPT says if both have changed, or first if either is gone" {
  (removal, gone) = each(("REMOVE TEXT amen", "text amen"), ("REMOVE TUNE two", "tune two"))
  with_server(() => {
    begin_audition("two")
    for upload in ["TEXT amen Amen\nla\nEND", "TUNE two Two\n.\nEND"] { supply_again(upload) }
    expect ask("ann", "ADOPT") == "ERR order text amen and tune two have changed, so AUDITION again"
    expect ask("bob", removal).starts_with("OK ")
    expect ask("ann", "ADOPT") == "ERR missing there's no {gone}"
  })
}

test "a tune that's replaced just as it's adopted never gets into the book" {
  delay = each(0s, 1500ms, 2500ms)
  with_server(() => {
    begin_audition("two")
    set_disk_fault(:slow(1s))
    _ = simulate(only: [], () => {
      tasks.all(
        () => {
          _ = tasks.sleep(delay)
          ask("ann", "ADOPT")
        },
        () => ask("bob", "REMOVE TUNE two"),
        () => ask("clerk", "TUNE two Unseen\n..\nEND"),
      )
    })

    index = ask("dee", "INDEX TUNE")
    expect index == "OK 0 pairings" or index == "OK 1 pairing\n  Two [two], 2\n    Amen [amen]"
  })
}
