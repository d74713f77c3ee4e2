// MATCH.
import server/scenarios { power_loss, start }
import ../main { ask, expect_ok, with_server }
import ./books { select_with_tune, supply_samples }

with scenarios

test "the tunes that fit the selected text are ranked" {
  with_server(() => {
    supply_samples()
    expect ask("ann", "MATCH") == "ERR order SELECT a text first"
    expect ask("ann", "SELECT amen") == "ERR missing there's no text amen"
    expect ask("ann", "SELECT our-help") == "OK O God, our help in ages past: 2 verses"
    expect ask("ann", "MATCH") == """
      OK 4 of 7 tunes for O God, our help in ages past
        coronation  Coronation  8.6.8.6 (CM) with repeat  2 awkward, 0 dropped
        st-anne     St Anne     8.6.8.6 (CM)              2 awkward, 0 dropped
        richmond    Richmond    8.6.8.6 (CM)              6 awkward, 0 dropped
        miles-lane  Miles Lane  8.6.8.6 (CM) with repeat  2 awkward, 0 dropped, 6 split
      """
    expect ask("ann", "MATCH 1") == """
      OK 4 of 7 tunes for O God, our help in ages past
        coronation  Coronation  8.6.8.6 (CM) with repeat  2 awkward, 0 dropped
      """
    expect ask("ann", "MATCH 0") == "ERR usage expected a whole number, from 1 up"
    expect ask("bob", "MATCH") == "ERR order SELECT a text first"
  })
}

test "the counts end with the splits, if there are any" {
  (music, splits) = each(
    ("/./<3/./", ""),
    ("/./<1/", ", 1 split"),
    ("/<1/./", ", 1 split"),
    ("/.<1./", ", 1 split"),
  )
  with_server(() => {
    select_with_tune("*ev-er-*more", music)
    expect ask("ann", "MATCH")
      == "OK 1 of 1 tune for T\n  u  U  3 with repeat  0 awkward, 0 dropped{splits}"
  })
}

test "Miles Lane is offered for its own hymn, and indexed with the other tunes that repeat" {
  with_server(() => {
    supply_samples()
    _ = ask("ann", "SELECT all-hail")
    expect ask("ann", "MATCH") == """
      OK 4 of 7 tunes for All hail the power of Jesus' name
        coronation  Coronation  8.6.8.6 (CM) with repeat  0 awkward, 3 dropped
        miles-lane  Miles Lane  8.6.8.6 (CM) with repeat  0 awkward, 3 dropped
        st-anne     St Anne     8.6.8.6 (CM)              0 awkward, 3 dropped
        richmond    Richmond    8.6.8.6 (CM)              8 awkward, 3 dropped
      """
    audition = ask("ann", "AUDITION miles-lane")
    expect audition.ends_with("""
        line 4
          .    /      .    <2  /      .    <2  /      .    <2  /      .    /     .   /
          And  crown  him      crown  him      crown  him      crown  him  Lord  of  all.
      """)
    expect_ok("ann", ["ADOPT", "ADOPT coronation"])
    index = """
      OK 2 pairings
        8.6.8.6 (CM) with repeat
          Coronation [coronation]
            All hail the power of Jesus' name [all-hail]
          Miles Lane [miles-lane]
            All hail the power of Jesus' name [all-hail]
      """
    expect ask("ann", "INDEX METER") == index
    power_loss()
    start([])
    expect ask("bob", "INDEX METER") == index
    _ = ask("bob", "SELECT all-hail")
    expect ask("bob", "AUDITION miles-lane") == audition
  })
}

test "Miles Lane comes last for a text whose words it splits, but can still be adopted" {
  with_server(() => {
    supply_samples()
    _ = ask("ann", "SELECT our-help")
    best = """
      OK 4 of 7 tunes for O God, our help in ages past
        coronation  Coronation  8.6.8.6 (CM) with repeat  2 awkward, 0 dropped
        st-anne     St Anne     8.6.8.6 (CM)              2 awkward, 0 dropped
        richmond    Richmond    8.6.8.6 (CM)              6 awkward, 0 dropped
      """
    expect ask("ann", "MATCH")
      == "{best}\n  miles-lane  Miles Lane  8.6.8.6 (CM) with repeat  2 awkward, 0 dropped, 6 split"
    expect ask("ann", "MATCH 3") == best
    audition = ask("ann", "AUDITION miles-lane")
    expect audition.lines()[0]
      == "OK verse 1 of 2 to Miles Lane (in all verses: 2 awkward, 0 dropped, 6 split)"
    expect audition.ends_with("""
        line 4
          .    /    .   <2  /    .   <2  /    .   <2  /    .   /     .    /
          And  our  e-      our  e-      our  e-      our  e-  ter-  nal  home.
                        x            x            x
      """)
    expect ask("ann", "ADOPT") == "OK our-help is sung to miles-lane"
  })
}
