// What's true of the marks between a phrase's beats.
part of tune_notation

pub proof fn marks_are_the_rest(symbols: [u8]) {
  decreases symbols.size
  claim marks_in(symbols).size == beats_in(symbols).size + 1
  claim (any mark in marks_in(symbols) { mark.size > 0 })
    == (beats_in(symbols).size != symbols.size)
  claim every mark in marks_in(symbols) { mark.size == 0 or symbols.has(mark[0]) }

  if symbols.find_where(symbol => symbol is '/' | '.') is some(end) {
    marks_are_the_rest(symbols[end + 1..])
    prove symbols == symbols[..end] + [symbols[end]] + symbols[end + 1..]
  }
}

pub proof fn place_follows(marks: [[u8]], at: Int) {
  require 0 <= at < marks.size
  claim place_of(marks, at)
    == (if at == 0 { 0 } else { place_of(marks, at - 1) + 1 }) - (step_of(marks[at]) else 0)
}
