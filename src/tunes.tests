import ./replies { Refusal }

fn tune(written: Str) -> Tune { parse("Tune", ["{written}"]) }

fn problem(written: Str) -> Text {
  _ = tune(written) catch Refusal(refused) { return refused.message }
  "none"
}

test "each phrase takes the next line of the verse" {
  expect parse("Tune", ["./ /", "", "\t/.."]).phrases == [
    Phrase { line: 0, beats: [:weak, :strong] },
    Phrase { line: 1, beats: [:strong] },
    Phrase { line: 2, beats: [:strong, :weak, :weak] },
  ]
}

test "a meter has the length of each line, and its customary name" {
  expect tune("././././ ./././ ././././ ./././").meter().label() == "8.6.8.6 (CM)"
  expect tune("./././ ./././ ././././ ./././").meter().label() == "6.6.8.6 (SM)"
  expect tune("././././ ".repeat(8)).meter().label() == "8.8.8.8.8.8.8.8 (LMD)"
  expect tune("/./././. /./././").meter().label() == "8.7"
}

test "a tune that isn't beats, or is too long, is refused" {
  expect problem(" ") == "the tune has no phrases"
  expect problem("./ .x/") == "phrase 2 isn't 1 to 24 beats, each / or ."
  expect problem("/".repeat(24)) == "none"
  expect problem("/".repeat(25)) == "phrase 1 isn't 1 to 24 beats, each / or ."
  expect problem("/ ".repeat(24)) == "none"
  expect problem("/ ".repeat(25)) == "a tune has at most 24 phrases"
}
