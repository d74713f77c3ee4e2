// CORRECT TEXT and CORRECT TUNE.
import tasks
import server/scenarios { power_loss, start }
import ../main { ask, expect_ok, with_server }
import ./books { adopt_samples, read_book, sample_body, select_with_tune }

with scenarios

test "a corrected text keeps its pairings, and is used from then on" {
  title = "Our God, our help in ages past"
  verses = sample_body("our-help").replace("O *God", "Our *God").replace("*Un-der", "~Un-~der")
  with_server(() => {
    adopt_samples("our-help", ["st-anne", "coronation"])
    expect ask("ann", "CORRECT TEXT our-help {title}\n{verses}")
      == "OK corrected text our-help: 2 verses"
    expect ask("ann", "MATCH 2") == """
      OK 4 of 7 tunes for {title}
        coronation  Coronation  8.6.8.6 (CM) with repeat  0 awkward, 0 dropped
        st-anne     St Anne     8.6.8.6 (CM)              0 awkward, 0 dropped
      """
    expect ask("ann", "AUDITION st-anne").contains("\n    Our  God,  our  help ")

    indexes = """
      OK 2 pairings
        Coronation [coronation], 8.6.8.6 (CM) with repeat
          {title} [our-help]
        St Anne [st-anne], 8.6.8.6 (CM)
          {title} [our-help]

      OK 2 pairings
        8.6.8.6 (CM)
          St Anne [st-anne]
            {title} [our-help]
        8.6.8.6 (CM) with repeat
          Coronation [coronation]
            {title} [our-help]
      """
    expect ask("ann", "INDEX TUNE\nINDEX METER") == indexes
    power_loss()
    start([])
    expect ask("bob", "INDEX TUNE\nINDEX METER") == indexes
  })
}

test "a corrected tune is indexed by its new name and meter" {
  with_server(() => {
    adopt_samples("all-hail", ["coronation", "richmond"])
    expect ask(
      "ann",
      "CORRECT TUNE richmond Chesterfield\n/../././ ./././ /../././ ./././ 4=./././\nEND",
    ) == "OK corrected tune richmond: 8.6.8.6 (CM) with repeat"
    expect ask("ann", "INDEX METER") == """
      OK 2 pairings
        8.6.8.6 (CM) with repeat
          Chesterfield [richmond]
            All hail the power of Jesus' name [all-hail]
          Coronation [coronation]
            All hail the power of Jesus' name [all-hail]
      """
    expect ask("ann", "INDEX TUNE") == """
      OK 2 pairings
        Chesterfield [richmond], 8.6.8.6 (CM) with repeat
          All hail the power of Jesus' name [all-hail]
        Coronation [coronation], 8.6.8.6 (CM) with repeat
          All hail the power of Jesus' name [all-hail]
      """
  })
}

test "a correction may add a verse, and may be sent twice" {
  verses = sample_body("our-help").replace(
    "END",
    """

      Be-*fore the *hills in *or-der *stood,
      Or *earth re-*ceived her *frame,
      From *ev-er-*last-ing *thou art *God,
      To *end-less *years the *same.
      END
      """,
  )
  with_server(() => {
    adopt_samples("our-help", ["st-anne"])
    for _ in 0..2 {
      expect ask("ann", "CORRECT TEXT our-help O God, our help in ages past\n{verses}")
        == "OK corrected text our-help: 3 verses"
    }

    expect ask("ann", "AUDITION st-anne 3")
      .starts_with("OK verse 3 of 3 to St Anne (in all verses: 2 awkward, 0 dropped)\n")
    expect ask("ann", "ADOPT st-anne") == "ERR exists our-help is already sung to st-anne"
  })
}

test "a text or a tune that's in no pairing may be corrected to any shape" {
  with_server(() => {
    adopt_samples("our-help", ["st-anne"])
    expect ask("ann", "correct text guide-me Amen\na-*men\nend")
      == "OK corrected text guide-me: 1 verse"
    expect ask("ann", "TEXTS").starts_with("OK 3 texts\n")
    _ = ask("ann", "SELECT guide-me")
    expect ask("ann", "MATCH") == "OK 0 of 7 tunes for Amen"
    expect ask("ann", "Correct Tune RICHMOND Two\n./\nEnd") == "OK corrected tune richmond: 2"
    expect ask("ann", "MATCH")
      == "OK 1 of 7 tunes for Amen\n  richmond  Two  2  0 awkward, 0 dropped"
  })
}

test "a correction that's refused gets one reply, and changes nothing" {
  usage = "ERR usage CORRECT TEXT|TUNE id title"
  misfit = "ERR misfit our-help is sung to st-anne, and would no longer fit:"
  cases: List<(Text, Text)> = [
    ("CORRECT TEXT nobody Amen\na-*men\nEND", "ERR missing there's no text nobody"),
    ("CORRECT TEXT st-anne Amen\na-*men\nEND", "ERR missing there's no text st-anne"),
    ("CORRECT TUNE our-help Two\n./\nEND", "ERR missing there's no tune our-help"),
    ("CORRECT our-help Amen\na-*men\nEND", usage),
    ("CORRECT TEXT our-help\na-*men\nEND", usage),
    ("CORRECT TUNE st-anne\n./\nEND", usage),
    ("CORRECT VERSE our-help Amen\na-*men\nEND", usage),
    ("CORRECT\nQUIT\nEND", usage),
    ("CORRECT TEXT a_b Amen\na-*men\nEND", "ERR usage an id is 1 to 40 of a-z, 0-9 and -"),
    ("TEXT our-help Amen\na-*men\nEND", "ERR exists there's already a text our-help"),
    ("TUNE st-anne Two\n./\nEND", "ERR exists there's already a tune st-anne"),
    (
      "CORRECT TUNE st-anne St Anne\n./<2\nEND",
      "ERR notation phrase 1 doesn't begin and end with a beat",
    ),
    ("CORRECT TEXT nobody Amen\nEND", "ERR notation the text has no verses"),
    (
      "CORRECT TEXT our-help Amen\n{sample_body("our-help").replace("*sure.", "*ver-y *sure.")}",
      "{misfit} verse 2 line 4 has 8 syllables for 6 beats",
    ),
    ("CORRECT TUNE st-anne Two\n./\nEND", "{misfit} verse 1 has 4 lines, and the tune takes 1"),
  ]
  with_server(() => {
    adopt_samples("our-help", ["st-anne"])
    before = read_book()
    for (request, reply) in cases {
      expect ask("ann", request) == reply
      expect read_book() == before
    }
  })
}

// Each request fits the book as it was, but the shorter text fits neither of the others.
test "when editors correct a text, correct its tune and adopt at once, every pairing still fits" {
  with_server(() => {
    select_with_tune("a b (c)", "./")
    expect_ok("ann", ["ADOPT u", "TUNE v V\n./.\nEND"])
    (text, tune, adopted) = simulate(only: [], () => {
      tasks.all(
        () => ask("bob", "CORRECT TEXT t Short\na b\nEND"),
        () => ask("clerk", "CORRECT TUNE u Long\n/./\nEND"),
        () => ask("ann", "ADOPT v"),
      )
    })

    index = ask("dee", "INDEX TUNE")
    if text.starts_with("OK ") {
      expect tune.starts_with("ERR misfit ") and adopted.starts_with("ERR misfit ")
      expect index == "OK 1 pairing\n  U [u], 2\n    Short [t]"
    } else {
      expect text.starts_with("ERR misfit ")
        and tune.starts_with("OK ")
        and adopted.starts_with("OK ")
      expect index == "OK 2 pairings\n  Long [u], 3\n    T [t]\n  V [v], 3\n    T [t]"
    }
  })
}
