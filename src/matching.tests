import sim
import ./helpers { hymn, tune }
import ./hymns { Stress, Syllable }
import ./tunes { Beat, Phrase }

fn ranking(words: Str, supplied: [Str]) -> List<Text> {
  entries = List.filled_by(supplied.size, at => (names.parse_id("t{at}"), tune(supplied[at])))
  rank(hymn(words), entries).map(offer => "{offer.id} {offer.score.awkward} {offer.score.dropped}")
}

test "one verse that doesn't fit rules a tune out, and is named" {
  expect score(hymn("a *b\n\na *b\n\na *b (c) d"), tune("./")) fails Misfit {
    reason: "verse 3 line 1 has 3 to 4 syllables for 2 beats",
  }

  expect score(hymn("a\nb\n\na"), tune(". .")) fails Misfit {
    reason: "verse 2 has 1 line, and the tune takes 2",
  }

  expect score(hymn("a\nb"), tune(".")) fails Misfit {
    reason: "verse 1 has 2 lines, and the tune takes 1",
  }
}

test "the ranking counts every verse, and not just the first" {
  expect ranking("*a b\n\na *b\n\na *b", ["/.", "././", "./"]) == ["t2 2 0", "t0 4 0"]
}

test "a tie goes to the tune that drops less, and then to the earlier one" {
  expect ranking("*a (b) ~c", ["/.", "/./", "/..", "//."])
    == ["t1 0 0", "t2 0 0", "t0 0 1", "t3 1 0"]
}

test "a repeated line has to fit each time that it's sung, and counts each time" {
  expect ranking("a *b (c)", ["./. 1=/./", "./. 1=./", "./. 1=/"]) == ["t1 0 1", "t0 3 0"]
}

test "a tune that splits a word goes below any that doesn't, however awkward that is" {
  expect ranking("*ev-(er)-y *day", ["/<1/<1/./", "/<1/./", "././", "./.<3./."])
    == ["t2 2 0", "t3 6 1", "t1 0 1", "t0 0 1"]
}

test "splits count in every verse and each time that a line is sung, and drops once a phrase" {
  expect score(hymn("*ev-(er)-y\n\n*my (own) God\n\n*pow-er (O)"), tune("/<1/. 1=/.<1.<1."))
    == Score { splits: 6, awkward: 0, dropped: 6 }
}

test "with no tunes, nothing is offered" { expect ranking("a", []).is_empty() }

// ## A model that tries every way to drop syllables

fn every_singing(line: [Syllable]) -> List<List<Stress>> {
  last = line.last() else return [[]]
  earlier = every_singing(line[..line.size - 1])
  with_last = earlier.map(sung => sung + [last.stress])
  if last.is_optional { with_last + earlier } else { with_last }
}

fn model_awkward(words: Hymn, music: Tune) -> Int? {
  var total = 0
  for verse in words.verses {
    if verse.size != music.line_count { return none }
    for phrase in music.phrases {
      var counts = List<Int>()
      for sung in every_singing(verse[phrase.line]).filter(sung => sung.size == phrase.beats.size) {
        pairs = List.filled_by(sung.size, at => (sung[at], phrase.beats[at]))
        counts.push(pairs.count(pair => pair is (:stressed, :weak) | (:unstressed, :strong)))
      }

      total += try counts.min()
    }
  }

  total
}

fn random_line() -> Text {
  marked = ["a", "*a", "~a", "(a)", "(*a)", "(~a)", "(a)", "(*a)"]
  List.filled_by(4 + Sim.below(4), _ => marked[Sim.below(marked.size)]).join(" ")
}

fn random_phrase() -> Text {
  List.filled_by(3 + Sim.below(3), _ => ["/", "."][Sim.below(2)]).join("")
}

test "scores agree with the model" (has_repeat: Bool) {
  for _ in 0..50 {
    words = hymn("{random_line()}\n{random_line()}\n\n{random_line()}\n{random_line()}")
    repeat = if has_repeat { "1={random_phrase()}" } else { "" }
    music = tune("{random_phrase()} {random_phrase()} {repeat}")
    awkward = rank(words, [("t", music)]).first()?.score.awkward
    expect awkward == model_awkward(words, music)
    expect can_sing(words, music) == (awkward is not none)
  }
}
