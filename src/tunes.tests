import ./helpers { tune }

fn problem(written: Str) -> Text {
  _ = tune(written) catch Refusal(refused) { return refused.message }
  "none"
}

test "each phrase takes the next line of the verse" {
  expect parse("Tune", ["./ /", "", "\t/.."]).phrases == [
    Phrase { line: 0, beats: [:weak, :strong] },
    Phrase { line: 1, beats: [:strong] },
    Phrase { line: 2, beats: [:strong, :weak, :weak] },
  ]
}

test "a meter has the length of each line, and its customary name" {
  expect tune("././././ ./././ ././././ ./././").meter().label() == "8.6.8.6 (CM)"
  expect tune("./././ ./././ ././././ ./././").meter().label() == "6.6.8.6 (SM)"
  expect tune("././././ ".repeat(4)).meter().label() == "8.8.8.8 (LM)"
  expect tune("|: ./././ ./././ ././././ ./././ :|").meter().label() == "6.6.8.6.6.6.8.6 (SMD)"
  expect tune("././././ ./././ ".repeat(4)).meter().label() == "8.6.8.6.8.6.8.6 (CMD)"
  expect tune("././././ ".repeat(8)).meter().label() == "8.8.8.8.8.8.8.8 (LMD)"
  expect tune("/./././. /./././").meter().label() == "8.7"
}

test "a tune that isn't beats, or is too long, is refused" {
  expect problem(" ") == "the tune has no phrases"
  expect problem("./ .x/") == "phrase 2 isn't 1 to 24 beats, each / or ."
  expect problem("/".repeat(24)) == "none"
  expect problem("/".repeat(25)) == "phrase 1 isn't 1 to 24 beats, each / or ."
  expect problem("/ ".repeat(24)) == "none"
  expect problem("/ ".repeat(25)) == "a tune has at most 24 phrases, counting its repeats"
}

test "music between repeat signs is played twice, for new words" {
  expect tune("|: /./. /./ :| // |: . :|") == tune("/./. /./ /./. /./ // . .")
  expect tune("|: /. / :|").meter().label() == "2.1.2.1"
  expect problem("|: " + "/ ".repeat(12) + ":|") == "none"
  expect problem("/ |: " + "/ ".repeat(12) + ":|")
    == "a tune has at most 24 phrases, counting its repeats"
}

test "repeat signs have to be paired" {
  expect problem(each("|: /", "/ :|", "/ |: :|", "|: / |: / :| :|"))
    == "repeat signs come in pairs around phrases, as in |: ./ ./ :|"
}

test "a phrase may sing a line again, which adds no line to the meter" {
  repeating = tune("./ /./ 1=/./ . 3=/")
  expect repeating.phrases.map(phrase => phrase.line) == [0, 1, 0, 2, 2]
  expect repeating.line_count == 3
  expect repeating.meter().label() == "2.3.1 with repeat"
}

test "between repeat signs, a numbered phrase sings the same line both times" {
  expect tune("|: ./ 1=/ :|") == tune("./ 1=/ ./ 1=/")
  expect tune("|: ./ 1=/ :|").phrases.map(phrase => phrase.line) == [0, 0, 1, 0]
}

test "only a line that has been sung can be repeated" {
  expect problem(each("/ 2=/", "/ 0=/", "/ =/", "/ -1=/", "/ 99999999999999999999=/"))
    == "phrase 2 can only repeat a line that has been sung"
  expect problem("/ 1=") == "phrase 2 isn't 1 to 24 beats, each / or ."
}

// ## Steps

test "a step takes the words back, and they carry on from there" {
  phrase = tune("./.<2/.<2/.<2/././").phrases[0]
  expect phrase.beats == tune("./".repeat(6)).phrases[0].beats
  expect phrase.places == [0, 1, 2, 1, 2, 1, 2, 1, 2, 3, 4, 5]
  expect phrase.length() == 6
  expect tune("./<02./") == tune("./<2./")
}

test "a meter has each phrase's length, and any step makes it a meter with a repeat" {
  expect tune("././././ ./././ ././././ ./.<2/.<2/.<2/././").meter().label()
    == "8.6.8.6 (CM) with repeat"
  expect tune(each("/./<3/./", "/./<1/", "/<1/./", "/.<1./")).meter().label() == "3 with repeat"
  expect tune("|: ./<2./ :| 2=./<1/").meter().label() == "2.2 with repeat"
  expect tune("././././././<12././././././").meter().label() == "12 with repeat"
  expect tune("/<1".repeat(23) + "/").meter().label() == "1 with repeat"
}

test "a bad step is refused, with its phrase" {
  not_a_step = "has something other than one step, such as <2, between beats"
  (phrase, reason) = each(
    ("<1./", "doesn't begin and end with a beat"),
    ("./<2", "doesn't begin and end with a beat"),
    ("./</", not_a_step),
    ("./<0/", not_a_step),
    ("./<-1/", not_a_step),
    ("./<+1/", not_a_step),
    ("./<1<1./", not_a_step),
    (".x/<1/", not_a_step),
    ("./<99999999999999999999/", not_a_step),
    ("./<3././", "steps back past the start of the line"),
    ("./<2.<2./", "steps back past the start of the line"),
    ("./<257/", "steps back past the start of the line"),
    ("./<9223372036854775807/", "steps back past the start of the line"),
    ("././<3/", "doesn't end on the furthest syllable that it reaches"),
    ("././<3/<1/.", "doesn't end on the furthest syllable that it reaches"),
    ("././././././<12././././././.", "isn't 1 to 24 beats, each / or ."),
    ("<1", "isn't 1 to 24 beats, each / or ."),
  )
  expect problem(each("/ {phrase}", "/ 1={phrase}", "/ |: {phrase} :|")) == "phrase 2 {reason}"
}

test "any notation is read or refused" (parts: List<u8>) {
  words = ["|:", ":|", "/", "./", "1=/", "3=..", "=", "é"]
  _ = problem(parts.map(part => words[Int(part) % words.size]).join(" "))
}

test "any phrase is read or refused" (parts: List<u8>) {
  pieces = ["/", ".", "/./", "<", "<1", "<2", "0", "é"]
  _ = problem(parts.map(part => pieces[Int(part) % pieces.size]).join(""))
}
