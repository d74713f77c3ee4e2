// Where dashes, hyphens and other punctuation end a word or a syllable.
import server/scenarios
import ../main { ask, expect_ok, with_server }
import ./books { select_with_tune, supply_amen, supply_samples }

with scenarios

// ## Dashes

test "two words with a dash between them get a beat each" {
  dash = each("—", "–")
  space = each("", " ")
  with_server(() => {
    select_with_tune("Just *as I *am{dash}{space}with-*out one *plea", "././././")
    expect_ok("ann", ["TUNE seven Seven\n./././.\nEND", "TUNE four Four\n././\nEND"])
    expect ask("ann", "MATCH") == "OK 1 of 3 tunes for T\n  u  U  8  0 awkward, 0 dropped"
    expect ask("ann", "AUDITION u") == """
      OK verse 1 of 1 to U (in all verses: 0 awkward, 0 dropped)
        line 1
          .     /   .  /    .      /    .    /
          Just  as  I  am{dash}  with-  out  one  plea
      """
    expect ask("ann", "AUDITION seven") == "ERR misfit verse 1 line 1 has 8 syllables for 7 beats"
  })
}

test "the word after a dash may be stressed" {
  with_server(() => {
    select_with_tune("My *God—*Lord, *hear", "././")
    expect ask("ann", "AUDITION u") == """
      OK verse 1 of 1 to U (in all verses: 1 awkward, 0 dropped)
        line 1
          .   /     .      /
          My  God—  Lord,  hear
                    !
      """
  })
}

test "a dash is dropped with the optional syllable before it" {
  with_server(() => {
    select_with_tune("Thy *pow-(er)—“Be *still”", "././")
    expect ask("ann", "AUDITION u") == """
      OK verse 1 of 1 to U (in all verses: 0 awkward, 1 dropped)
        line 1, dropping (er—)
          .    /    .    /
          Thy  pow  “Be  still”
      """
  })
}

test "several dashes in a row stay with the word before them" {
  with_server(() => {
    select_with_tune("My *God——my *all", "././")
    expect ask("ann", "AUDITION u") == """
      OK verse 1 of 1 to U (in all verses: 0 awkward, 0 dropped)
        line 1
          .   /      .   /
          My  God——  my  all
      """
  })
}

test "a dash with a word on only one side is punctuation" {
  with_server(() => {
    select_with_tune("—And *o’er the *heav'n—", "././")
    expect ask("ann", "AUDITION u") == """
      OK verse 1 of 1 to U (in all verses: 0 awkward, 0 dropped)
        line 1
          .     /     .    /
          —And  o’er  the  heav'n—
      """
  })
}

test "a dash that stands alone is refused" {
  with_server(() => {
    expect ask("ann", "TEXT t T\nMy *God — my *all\nEND")
      == "ERR notation verse 1 line 1: — isn't syllables like la, *la, ~la or (la), joined by -"
  })
}

test "the words on both sides of a dash count toward a line's limit" {
  with_server(() => {
    expect ask("ann", "TEXT t T\n{"a ".repeat(23)}a—a\nEND")
      == "ERR notation verse 1 line 1: a line has 1 to 24 syllables"
    expect ask("ann", "TEXT t T\n{"a ".repeat(22)}a—a\nEND") == "OK text t: 1 verse"
  })
}

test "a dash in a title is kept as it's typed" {
  with_server(() => {
    _ = ask("ann", "TEXT t Just as I am—without one plea\nla\nEND")
    expect ask("ann", "SELECT t") == "OK Just as I am—without one plea: 1 verse"
  })
}

// ## A missing space

test "a text with two words in one syllable is refused, and the word is quoted" {
  word = each("*God,our", "*God…our", "*God...our", "*God,”our")
  with_server(() => {
    supply_samples()
    before = ask("ann", "TEXTS")
    expect ask("ann", "{each("TEXT t", "CORRECT TEXT our-help")} T\nO {word} *help\nEND")
      == "ERR notation verse 1 line 1: {word} has two words in one syllable, so is a space missing?"
    expect ask("ann", "TEXTS") == before
  })
}

test "a missing space is reported after a forgotten END, or a misplaced mark in the same word" {
  (lines, reason) = each(
    ("*God,our-a*men", "1: *God,our-a*men isn't syllables like la, *la, ~la or (la), joined by -"),
    ("*God,our a*men", "1: *God,our has two words in one syllable, so is a space missing?"),
    ("*God,our\nthe text", "2: END is missing before this TEXT"),
  )
  with_server(() => {
    supply_samples()
    expect ask("ann", "TEXT t T\n{lines}\nEND") == "ERR notation verse 1 line {reason}"
  })
}

test "a slash between two words needs no space" {
  with_server(() => {
    supply_samples()
    expect ask("ann", "TEXT t T\nam/with\nEND") == "OK text t: 1 verse"
  })
}

test "apostrophes, and punctuation at the end of a word, need no space" {
  with_server(() => {
    select_with_tune("*o'er *heav’n, *God,—my *King!”", "///./")
    expect ask("ann", "AUDITION u").ends_with("\n    o'er  heav’n,  God,—  my  King!”")
  })
}

// ## Pasted hyphens

// Returns the replies to MATCH and to an audition of each short tune, for a text of these lines.
fn replies_for(lines: Str) -> List<Text> {
  expect ask("ann", "TEXT t T\n{lines}\nEND").starts_with("OK text t: ")
  expect ask("ann", "SELECT t").starts_with("OK ")
  replies = ["MATCH", "AUDITION one", "AUDITION two", "AUDITION fall"].map(each => ask("ann", each))
  expect ask("ann", "REMOVE TEXT t") == "OK removed text t"
  replies
}

test "a typeset or no-break hyphen separates syllables" {
  hyphen = each("\u{2010}", "\u{2011}")
  with_server(() => {
    supply_amen()
    replies = replies_for("*shel{hyphen}ter")
    expect replies[0] == """
      OK 2 of 3 tunes for T
        fall  Fall  2  0 awkward, 0 dropped
        two   Two   2  2 awkward, 0 dropped
      """
    expect replies[3].ends_with("\n    shel-  ter")
    expect replies_for("*pow{hyphen}(er)")[0].contains("\n  one   One   1  0 awkward, 1 dropped")
  })
}

test "a horizontal bar separates words, and is printed as it's typed" {
  with_server(() => {
    supply_amen()
    expect replies_for("*God\u{2015}my")[3] == """
      OK verse 1 of 1 to Fall (in all verses: 0 awkward, 0 dropped)
        line 1
          /     .
          God\u{2015}  my
      """
  })
}

test "a soft hyphen is read as if it weren't there" {
  with_server(() => {
    supply_amen()
    expect replies_for("a\u{ad}-\u{ad}*men") == replies_for("a-*men")
    replies = replies_for("*shel\u{ad}ter")
    expect replies[0] == "OK 1 of 3 tunes for T\n  one  One  1  0 awkward, 0 dropped"
    expect replies[1].ends_with("\n    shelter")
  })
}

test "a soft hyphen anywhere in a text's lines changes no reply, even on a blank line or in END" {
  lines = "a-*men\n\n*God—my\nEnd"
  at = each(0..=lines.char_count())
  chars = lines.char_list()
  with_server(() => {
    supply_amen()
    expect ask(
      "ann",
      "TEXT u T\n{Text.from_chars(chars[..at])}\u{ad}{Text.from_chars(chars[at..])}",
    ) == "OK text u: 2 verses"
    expect ask("ann", "TEXT v T\n{lines}") == "OK text v: 2 verses"
    requests = "MATCH\nAUDITION two\nNEXT"
    expect ask("ann", "SELECT u\n{requests}") == ask("ann", "SELECT v\n{requests}")
  })
}

test "a soft hyphen hides a correction's END just where it hides a plain upload's" {
  with_server(() => {
    supply_amen()
    expect ask("ann", "CORRECT TEXT amen A\nla\nE\u{ad}ND") == "OK corrected text amen: 1 verse"
    expect ask("ann", "CORRECT amen A\nla\nE\u{ad}ND") == "ERR usage CORRECT TEXT|TUNE id title"
    music = "A\n./\nE\u{ad}ND\nEND"
    expect ask("ann", "CORRECT TUNE two {music}") == ask("ann", "TUNE new {music}")
  })
}

test "a title keeps its hyphens as they're typed" {
  title = "A\u{2010}b\u{2011}c\u{ad}d\u{2015}e"
  with_server(() => {
    _ = ask("ann", "TEXT t {title}\nla\nEND")
    expect ask("ann", "SELECT t") == "OK {title}: 1 verse"
  })
}
