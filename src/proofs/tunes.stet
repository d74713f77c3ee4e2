// What's true partway through playing a tune's repeats.
part of tunes

// The words before `at` have been played, and the rest can be played by themselves.
spec fn is_played_to(words: [[u8]], at: Int, played: [[u8]]) -> Bool {
  0 <= at <= words.size
    and if notation.as_played(words[at..]) is some(rest) {
      notation.as_played(words) is some(all) and all == played + rest
    } else {
      notation.as_played(words) is none
    }
}

// The words just before `at` are an opening sign and then `passage`.
spec fn is_in_repeat(words: [[u8]], at: Int, before: [[u8]], passage: [[u8]]) -> Bool {
  opening = at - passage.size - 1
  0 <= opening
    and at <= words.size
    and words[opening] == "|:"
    and words[opening + 1..at] == passage
    and (every word in passage { not notation.is_sign(word) })
    and is_played_to(words, opening, before)
}
