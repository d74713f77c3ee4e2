import sim
import ./helpers { setting }
import ./hymns { Syllable }

test "a phrase takes as many syllables as its length, and not as its beats" {
  expect setting("a-*men", "./<2./") == Setting { sung: [0, 1], awkward: 0 }
  expect setting(each("*men", "O my *Lord", "a-*men a-*men"), "./<2./") is none
}

test "a step that's inside a word at either end, or at both, is one split" {
  expect setting("*ev-er-*more", "/./<3/./") == Setting { sung: [0, 1, 2], awkward: 0 }
  expect setting("*ev-er-*more", each("/./<1/", "/<1/./", "/.<1./"))
    == Setting { sung: [0, 1, 2], splits: 1, awkward: 0 }
}

test "a dropped syllable doesn't make a split, or hide one" {
  expect setting("*pow-(er) (a)-*bove", "/<1//<1/")?.splits == 0
  expect setting("*ev-(er)-y", "/<1/.")?.splits == 1
}

test "every singing of a syllable counts toward awkward" {
  expect setting("*crown him", "/.<2./")?.awkward == 2
  expect setting("(*O) (my) *God", "/<1.<1./") == Setting { sung: [1, 2], awkward: 1 }
}

test "a split is avoided even at the cost of awkward stresses" {
  expect setting("(O) *pow-(er) *come", "/./") == Setting { sung: [1, 2, 3], awkward: 0 }
  expect setting("(O) *pow-(er) *come", "/<1/./") == Setting { sung: [0, 1, 3], awkward: 3 }
}

// Dropping (d) and (e) is just as good, and would give the second place an earlier syllable.
test "a tie goes by the last syllable that only one of the choices drops" {
  expect setting("a-(~b) (~c)-(*d)-(~e) (*f)", "/<1///<1..")
    == Setting { sung: [0, 2, 3, 4], splits: 1, awkward: 3 }
}

test "the longest line can be set" {
  expect setting("(la) ".repeat(23) + "(la)", "/<1".repeat(23) + "/")
    == Setting { sung: [0], awkward: 24 }
  expect setting("(la)-".repeat(23) + "*la", "/<1".repeat(22) + "//")
    == Setting { sung: [0, 23], splits: 22, awkward: 23 }
  expect setting("(la)-(la) ".repeat(12), "...<2...<2...<2...<2...<2......")?.splits == 0
}

// ## A model that tries every way to drop syllables

// The choices that drop the last syllable come first, and so on back through the line.
fn every_choice(line: [Syllable]) -> List<List<Int>> {
  last = line.last() else return [[]]
  earlier = every_choice(line[..line.size - 1])
  with_last = earlier.map(kept => kept + [line.size - 1])
  if last.is_optional { earlier + with_last } else { with_last }
}

// Follows the marks with a finger on the words.
fn sing(line: [Syllable], kept: [Int], marks: [Text]) -> Setting {
  words = kept.map(position => line[..position].count(syllable => syllable.ends_word))
  var next = 0, awkward = 0, splits = 0
  for mark in marks {
    if mark.strip_prefix("<")?.to_int() is some(back) {
      ends = [next, next - back]
      if ends.any(end => words.get(end - 1) is some(word) and words.get(end) == word) {
        splits += 1
      }

      next -= back
    } else {
      if (line[kept[next]].stress, mark[..]) is (:stressed, ".") | (:unstressed, "/") {
        awkward += 1
      }

      next += 1
    }
  }

  Setting { sung: kept, splits, awkward }
}

fn random_marks(length: Int) -> List<Text> {
  var marks = List<Text>(), next = 0, spare_beats = Sim.below(max_beats - length + 1)
  loop {
    marks.push(sim.one_of(["/", "."]))
    next += 1
    if spare_beats > 0 and Sim.below(3) == 0 {
      back = 1 + Sim.below(min(next, spare_beats))
      marks.push("<{back}")
      next -= back
      spare_beats -= back
    } else if next == length {
      return marks
    }
  }
}

test "the setting is the one that the model finds" (has_stresses: Bool) {
  marked: List<Text> = if has_stresses {
    ["a", "*a", "~a", "(a)", "(*a)", "(~a)", "(a)", "(*a)"]
  } else {
    ["~a", "(~a)", "(~a)", "(~a)"]  // These make ties.
  }

  for _ in 0..30 {
    size = 1 + Sim.below(11)
    words = List.filled_by(size - 1, _ => sim.one_of(marked) + sim.one_of([" ", "-", "-"])).join("")
      + sim.one_of(marked)
    line = hymns.parse_line(words)
    length = 1 + size / 3 + Sim.below(size - size / 3)
    marks = random_marks(length)
    expected = every_choice(line)
      .filter(kept => kept.size == length)
      .map(kept => sing(line, kept, marks))
      .sorted_by(each => (each.splits, each.awkward))
    expect setting(words, marks.join("")) == expected.first()
  }
}
