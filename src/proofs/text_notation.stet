// Why the notation loses nothing, why a dash ends a word just as a space would, why no syllable
// joins two words, and why a heading can't hide after a word.
part of text_notation

// ## Nothing is lost

proof fn parts_are_spelled_out(word: [Char]) {
  decreases word.size
  claim word.split_where(c => c == '-').flat_map(part => part.filter(c => not is_mark(c)))
    == word.filter(c => not (c == '-' or is_mark(c)))

  if word.find_where(c => c == '-') is some(end) {
    parts_are_spelled_out(word[end + 1..])
    prove word == word[..end] + ['-'] + word[end + 1..]
    filter_same(word[..end], c => not is_mark(c), c => not (c == '-' or is_mark(c)))
  } else {
    filter_same(word, c => not is_mark(c), c => not (c == '-' or is_mark(c)))
  }
}

proof fn word_is_spelled_out(word: [Char]) {
  require every c in word { not c.is_space() }
  claim syllables_in(word).flat_map(syllable => syllable.spelling)
    == word.filter(c => not (c.is_space() or c == '-' or is_mark(c)))

  parts_are_spelled_out(word)
  flat_map_same(
    syllables_in(word),
    syllable => syllable.spelling,
    word.split_where(c => c == '-'),
    part => part.filter(c => not is_mark(c)),
  )
}

proof fn line_is_spelled_out(line: [Char]) {
  decreases line.size
  claim meaning_of_line(line).flat_map(syllable => syllable.spelling)
    == line.filter(c => not (c.is_space() or c == '-' or is_mark(c)))

  if line.size > 0 {
    size = if line[0].is_space() { 1 } else { first_word_size(line, 1) }
    line_is_spelled_out(line[size..])
    prove line == line[..size] + line[size..]
    if not line[0].is_space() { word_is_spelled_out(line[..size]) }
  }
}

// ## A dash separates words

// The build works this out from Unicode's tables.
const is_any_dash_a_letter: Bool =
  unicode.is_letter('\u{2014}') or unicode.is_letter('\u{2013}') or unicode.is_letter('\u{2015}')

proof fn dash_is_no_letter(c: Char) {
  claim not (is_dash(c) and is_letter(c))

  prove not is_any_dash_a_letter
}

proof fn first_word_is_single(line: [Char], dash: Int, after: Int) {
  require 0 < dash < after < line.size, after < first_word_size(line, 1)
  require is_dash(line[dash]), any before in 0..dash { is_letter(line[before]) }
  claim not is_letter(line[after])

  dash_is_no_letter(line[after])
}

proof fn words_are_single(line: [Char]) {
  decreases line.size
  claim every word in words_in(line) { not has_dash_between_letters(word) }

  if line.size > 0 {
    size = if line[0].is_space() { 1 } else { first_word_size(line, 1) }
    words_are_single(line[size..])
    if not line[0].is_space() {
      prove every dash in 1..size {
        every after in dash + 1..size {
          if is_dash(line[dash]) and any before in 0..dash { is_letter(line[before]) } {
            not is_letter(line[after])
          }
        }
      } by {
        first_word_is_single(line, dash, after)
      }
    }
  }
}

proof fn parts_are_single(word: [Char]) {
  require not has_dash_between_letters(word)
  decreases word.size
  claim every part in word.split_where(c => c == '-') { not has_dash_between_letters(part) }

  if word.find_where(c => c == '-') is some(end) { parts_are_single(word[end + 1..]) }
}

proof fn syllables_are_single(word: [Char]) {
  require not has_dash_between_letters(word)
  claim every syllable in syllables_in(word) { not has_dash_between_letters(syllable.spelling) }

  parts_are_single(word)
  prove every part in word.split_where(c => c == '-') {
    not has_dash_between_letters(part.filter(c => not is_mark(c)))
  }
}

// ## A separator is never inside a syllable

proof fn syllables_have_no_separator(word: [Char]) {
  require is_word(word)
  claim every syllable in syllables_in(word) {
    not has_separator_between_letters(syllable.spelling)
  }

  prove every part in word.split_where(c => c == '-') {
    not has_separator_between_letters(part.filter(c => not is_mark(c)))
  }
}

// ## A space after a dash

proof fn same_words_with_space(line: [Char], spaced: [Char], letter: Int, dashes: Int, end: Int) {
  require are_dashes_between_words(line, letter, dashes, end)
  require spaced == line[..end] + [' '] + line[end..]
  decreases line.size
  claim words_in(spaced) == words_in(line)

  prove every at in 1..end + 1 {
    is_word_end(spaced, at) == is_word_end(line, at)
      and if at > letter { is_word_end(line, at) == (at == end) }
  }

  prove first_word_size(spaced, 1) == first_word_size(line, 1)

  size = if line[0].is_space() { 1 } else { first_word_size(line, 1) }
  if size < end {
    same_words_with_space(line[size..], spaced[size..], letter - size, dashes - size, end - size)
  }
}

// ## A heading after whole words

// A letter comes after each stress mark and each hyphen, so no whole word ends in one.
spec fn has_no_loose_end(chars: [Char]) -> Bool {
  every at in 0..chars.size {
    if chars[at] == '*' or chars[at] == '~' or chars[at] == '-' {
      any after in at + 1..chars.size { is_letter(chars[after]) }
    }
  }
}

proof fn word_has_no_loose_end(word: [Char]) {
  require every part in word.split_where(c => c == '-') { is_syllable(part) }
  decreases word.size
  claim has_no_loose_end(word) and word.any(is_letter)

  if word.find_where(c => c == '-') is some(end) { word_has_no_loose_end(word[end + 1..]) }
}

proof fn line_has_no_loose_end(line: [Char]) {
  require every word in words_in(line) { is_word(word) }
  decreases line.size
  claim has_no_loose_end(line)

  if line.size > 0 {
    size = if line[0].is_space() { 1 } else { first_word_size(line, 1) }
    line_has_no_loose_end(line[size..])
    if not line[0].is_space() { word_has_no_loose_end(line[..size]) }
  }
}

// No word ends partway through "text", so the one that it's in ends with it.
proof fn text_ends_a_word(line: [Char], at: Int) {
  require is_text_at(line, at), at + 4 == line.size or line[at + 4].is_space()
  require at == 0 or not (line[at - 1] == '*' or line[at - 1] == '~' or line[at - 1] == '-')
  decreases line.size
  claim words_in(line).any(is_heading_word)

  size = if line[0].is_space() { 1 } else { first_word_size(line, 1) }
  if size <= at { text_ends_a_word(line[size..], at - size) }
}

// The build works this out from Unicode's tables.
const is_any_sign_a_letter: Bool = ['*', '~', '-', '\u{feff}'].any(unicode.is_letter)

proof fn heading_after_words_is_noticed(line: [Char], cut: Int, at: Int) {
  require is_heading_after_words(line, cut, at)
  claim has_heading(line)

  prove not is_any_sign_a_letter

  if cut > 0 { line_has_no_loose_end(line[..cut]) }
  prove has_no_loose_end(line[..at])
  before = line[..at].filter(c => c != '\u{feff}')
  after = line[at + 4..].filter(c => c != '\u{feff}')
  prove has_no_loose_end(before)
  prove line.filter(c => c != '\u{feff}') == before + line[at..at + 4] + after
  text_ends_a_word(line.filter(c => c != '\u{feff}'), before.size)
}

pub proof fn run_on_heading_is_noticed(line: [Char]) {
  claim if runs_into_heading(line) { has_heading(line) and not line.all(c => c.is_space()) }

  prove every at in 0..line.size {
    every cut in 0..at + 1 {
      if is_heading_after_words(line, cut, at) { has_heading(line) }
    }
  } by {
    if is_heading_after_words(line, cut, at) { heading_after_words_is_noticed(line, cut, at) }
  }
}
