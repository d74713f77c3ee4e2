// AUDITION and NEXT.
import server/scenarios
import ../main { ask, expect_ok, with_server }
import ./books { select_with_tune, supply_again, supply_samples }

with scenarios

test "an audition goes verse by verse, and ends when a text is selected" {
  with_server(() => {
    supply_samples()
    expect ask("ann", "AUDITION st-anne") == "ERR order SELECT a text first"
    _ = ask("ann", "SELECT our-help")
    expect ask("ann", "NEXT") == "ERR order AUDITION a tune first"
    expect ask("ann", "AUDITION st-anne").starts_with("OK verse 1 of 2 to St Anne ")
    second = ask("ann", "NEXT")
    expect second == """
      OK verse 2 of 2 to St Anne (in all verses: 2 awkward, 0 dropped)
        line 1
          .    /    .    /      .   /   .    /
          Un-  der  the  shad-  ow  of  thy  throne
          !    !
        line 2
          .    /       .     /      .    /
          Thy  saints  have  dwelt  se-  cure;
        line 3
          .     /    .      /   .      /    .   /
          Suf-  fi-  cient  is  thine  arm  a-  lone,
        line 4
          .    /    .    /      .   /
          And  our  de-  fence  is  sure.
      """
    expect ask("ann", "NEXT") == "ERR missing our-help has only 2 verses"
    expect ask("ann", "AUDITION st-anne 2") == second
    _ = ask("ann", "SELECT our-help")
    expect ask("ann", "NEXT") == "ERR order AUDITION a tune first"
  })
}

test "a tune with both kinds of repeat is offered, and printed with them written out" {
  with_server(() => {
    supply_samples()
    expect_ok("ann", ["SELECT guide-me"])
    expect ask("ann", "MATCH 99") == """
      OK 2 of 7 tunes for Guide me, O thou great Redeemer
        cwm-rhondda    Cwm Rhondda    8.7.8.7.8.7 with repeat  0 awkward, 1 dropped
        regent-square  Regent Square  8.7.8.7.8.7              0 awkward, 1 dropped
      """
    page = ask("ann", "AUDITION cwm-rhondda")
    expect page.lines().filter_map(row => row.strip_prefix("  line "))
      == ["1", "2", "3", "4, dropping (er)", "5", "6", "6 again"]
  })
}

test "a tune that fails a later verse isn't auditioned" {
  with_server(() => {
    expect_ok("ann", ["TEXT t T\na (b)\n\na\nEND", "TUNE one One\n.\nEND", "TUNE two Two\n..\nEND"])
    _ = ask("ann", "SELECT t")
    _ = ask("ann", "AUDITION one")
    expect ask("ann", "AUDITION two") == "ERR misfit verse 2 line 1 has 1 syllable for 2 beats"
    expect ask("ann", "AUDITION three") == "ERR missing there's no tune three"
    expect ask("ann", "NEXT") == "ERR order AUDITION a tune first"
  })
}

test "a tune that's replaced during its audition has to fit again" {
  with_server(() => {
    supply_samples()
    expect_ok("ann", ["SELECT our-help", "AUDITION st-anne"])
    expect_ok("bob", ["REMOVE TUNE st-anne", "TUNE st-anne St Anne\n./\nEND"])
    for request in ["NEXT", "ADOPT st-anne"] {
      expect ask("ann", request) == "ERR misfit verse 1 has 4 lines, and the tune takes 1"
    }

    expect ask("ann", "ADOPT") == "ERR order tune st-anne has changed, so AUDITION again"
  })
}

// ## Steps

test "a step may be between repeat signs, or in a numbered phrase" {
  with_server(() => {
    select_with_tune("a-*men\nO *Lord", "|: ./<2./ :| 2=./<1/")
    expect ask("ann", "MATCH").ends_with("  2.2 with repeat  0 awkward, 0 dropped")
    supply_again("TEXT t T\nO *Lord\na-*men\nEND")
    expect ask("ann", "AUDITION u") == """
      OK verse 1 of 1 to U (in all verses: 0 awkward, 0 dropped, 1 split)
        line 1
          .  /     <2  .  /
          O  Lord      O  Lord
        line 2
          .   /    <2  .   /
          a-  men      a-  men
        line 2 again
          .   /    <1  /
          a-  men      men
                   x
      """
  })
}

test "an audition with steps counts each singing's stress, and each drop once" {
  (line, music, counts) = each(
    ("*crown him", "/.<2./", "2 awkward, 0 dropped"),
    ("(*O) (my) *God", "/<1.<1./", "1 awkward, 1 dropped"),
    ("(O) *pow-(er) *come", "/./", "0 awkward, 1 dropped"),
    ("(O) *pow-(er) *come", "/<1/./", "3 awkward, 1 dropped"),
  )
  with_server(() => {
    select_with_tune(line, music)
    expect ask("ann", "AUDITION u").starts_with("OK verse 1 of 1 to U (in all verses: {counts})\n")
  })
}

test "a misfit's reason gives the phrase's length" {
  with_server(() => {
    select_with_tune("O my *Lord\na-*men", "|: ./<2./ :| 2=./<1/")
    expect ask("ann", "AUDITION u") == "ERR misfit verse 1 line 1 has 3 syllables for 2 beats"
  })
}
