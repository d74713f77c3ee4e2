// A text or a correction whose END is forgotten, so that it runs into the next one's heading.
import server/scenarios
import ../main { ask, with_server }
import ./books { adopt_samples, read_book, sample_body, supply_amen, supply_samples }

with scenarios

test "a text whose END is forgotten is refused, along with the next one" {
  (heading, place) =
    each(("\nTEXT b Second", "verse 2 line 1"), ("text b Hymn 23", "verse 1 line 2"))
  with_server(() => {
    supply_amen()
    expect ask("ann", "TEXT a First\na-*men\n{heading}\n*shel-ter\nEND")
      == "ERR notation {place}: END is missing before this TEXT"
    expect ask("ann", "TEXTS") == "OK 1 text\n  amen  Amen  1 verse"
    expect ask("ann", "TEXT c Third\n*Text me\nTune my *heart\nEND") == "OK text c: 1 verse"
  })
}

test "a text whose END runs into the next one's heading is refused, along with that one" {
  between = each("", "\u{feff}", " ", " \u{feff}")
  with_server(() => {
    expect ask("ann", "TEXT a First\na-*men\nEND{between}TEXT b Second\n*shel-ter\nEND")
      == "ERR notation verse 1 line 2: END is missing before this TEXT"
    expect ask("ann", "TEXTS") == "OK 0 texts"
    expect ask("ann", "TEXT c Third\nEnd *all *strife\nEND") == "OK text c: 1 verse"
  })
}

test "a text whose last word runs into the next one's heading is refused, along with that one" {
  heading = each("TEXT", " text", "CORRECT TEXT")
  with_server(() => {
    supply_samples()
    expect ask("ann", "TEXT a First\na-*men{heading} b Second\n*shel-ter\nEND")
      == "ERR notation verse 1 line 1: END is missing before this TEXT"
    expect ask("ann", "TEXTS").starts_with("OK 3 texts\n")
  })
}

test "a forgotten END merges no text into a correction, and no correction into a text" {
  first = each("TEXT a", "CORRECT TEXT guide-me")
  end = each("", "END", "END ")
  second = each("TEXT b", "CORRECT TEXT all-hail")
  with_server(() => {
    adopt_samples("our-help", ["st-anne"])
    before = read_book()
    expect ask("ann", "{first} First\na-*men\n{end}{second} Second\n*shel-ter\nEND")
      == "ERR notation verse 1 line 2: END is missing before this TEXT"
    expect read_book() == before
  })
}

test "a correction whose last word runs into the next one's heading leaves the text as it was" {
  first = "CORRECT TEXT our-help O God, our help\n{sample_body("our-help").trim_suffix("\nEND")}"
  second = "CORRECT TEXT all-hail All hail the power of Jesus' name\n{sample_body("all-hail")}"
  with_server(() => {
    supply_samples()
    expect ask("ann", first + second)
      == "ERR notation verse 2 line 4: END is missing before this TEXT"
    expect ask("ann", "SELECT our-help") == "OK O God, our help in ages past: 2 verses"
    expect ask("ann", "MATCH").starts_with("OK 4 of 7 tunes ")
  })
}

test "the word text needs a mark before it or punctuation after it" {
  (line, reply) = each(
    ("the *text in *con-text, ~text or *pre-text", "OK text t: 1 verse"),
    ("Text, and *tune", "OK text t: 1 verse"),
    ("the text is *plain", "ERR notation verse 1 line 1: END is missing before this TEXT"),
  )
  with_server(() => { expect ask("ann", "TEXT t T\n{line}\nEND") == reply })
}
