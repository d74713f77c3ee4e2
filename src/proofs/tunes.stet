// What's true partway through playing a tune's repeats, and of the marks between a phrase's beats.
part of tunes

// The words before `at` have been played, and the rest can be played by themselves.
spec fn is_played_to(words: [[u8]], at: Int, played: [[u8]]) -> Bool {
  0 <= at <= words.size
    and if as_played(words[at..]) is some(rest) {
      as_played(words) is some(all) and all == played + rest
    } else {
      as_played(words) is none
    }
}

// The words just before `at` are an opening sign and then `passage`.
spec fn is_in_repeat(words: [[u8]], at: Int, before: [[u8]], passage: [[u8]]) -> Bool {
  opening = at - passage.size - 1
  0 <= opening
    and at <= words.size
    and words[opening] == "|:"
    and words[opening + 1..at] == passage
    and (every word in passage { not is_sign(word) })
    and is_played_to(words, opening, before)
}

proof fn marks_are_the_rest(symbols: [u8]) {
  decreases symbols.size
  claim marks_in(symbols).size == beats_in(symbols).size + 1
  claim (any mark in marks_in(symbols) { mark.size > 0 })
    == (beats_in(symbols).size != symbols.size)
  claim every mark in marks_in(symbols) { mark.size == 0 or symbols.has(mark[0]) }

  if symbols.find_where(symbol => symbol is '/' | '.') is some(end) {
    marks_are_the_rest(symbols[end + 1..])
    prove symbols == symbols[..end] + [symbols[end]] + symbols[end + 1..]
  }
}

proof fn place_follows(marks: [[u8]], at: Int) {
  require 0 <= at < marks.size
  claim place_of(marks, at)
    == (if at == 0 { 0 } else { place_of(marks, at - 1) + 1 }) - (step_of(marks[at]) else 0)
}
