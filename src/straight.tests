import ./helpers { setting }

test "a stress on a weak beat is awkward, and so is its lack on a strong one" {
  expect setting("a-*men", "./") == Setting { sung: [0, 1], awkward: 0 }
  expect setting("a-*men", "/.") == Setting { sung: [0, 1], awkward: 2 }
  expect setting("~in ~the", each("./", "/."))?.awkward == 0
}

test "a line doesn't fit too many beats, or too few for its required syllables" {
  expect setting("*heav-(en) *high", "/./.") is none
  expect setting("*heav-(en) *high", "/") is none
}

test "an optional syllable is sung if there's a beat for it" {
  expect setting("*heav-(en) *high", "/./")?.sung == [0, 1, 2]
  expect setting("*heav-(en) *high", "//")?.sung == [0, 2]
}

test "the syllable that's dropped is the one that leaves the best stresses" {
  expect setting("*ev-(er)-y *pow-(er) *sings", "/././")
    == Setting { sung: [0, 2, 3, 4, 5], awkward: 0 }
  expect setting("*ev-(er)-y *pow-(er) *sings", "/..//")
    == Setting { sung: [0, 1, 2, 3, 5], awkward: 0 }
}

test "in a tie, the later syllable is dropped" {
  expect setting("(la) (la) (la)", "..")?.sung == [0, 1]
}

test "the longest line can be set" {
  expect setting("(la) ".repeat(24), "/".repeat(24))?.awkward == 24
  expect setting("(la) ".repeat(23) + "*la", "/")?.sung == [23]
}
