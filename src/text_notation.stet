// What the notation of a text means, for the claims on hymns.stet, which reads it. None of this is
// compiled, and it shares no code with the reader, so that one slip can't change both.
part proofs/text_notation

import unicode
import ./hymns { Hymn, Line, max_lines, max_syllables, max_verses, Stress, Syllable }

spec fn is_letter(c: Char) -> Bool { unicode.is_letter(c) }

spec fn is_dash(c: Char) -> Bool { c == '\u{2014}' or c == '\u{2013}' or c == '\u{2015}' }

spec fn is_mark(c: Char) -> Bool { c == '*' or c == '~' or c == '(' or c == ')' }

// These come between words, and never inside one.
spec fn is_separator(c: Char) -> Bool {
  [',', ';', ':', '.', '!', '?', '\u{2026}', '\u{2012}', '\u{2212}', '\u{200b}'].has(c)
}

// ## Hyphens

spec fn is_hyphen(c: Char) -> Bool { c == '-' or c == '\u{2010}' or c == '\u{2011}' }

// A line as it looks on the page, where all hyphens are alike and a soft one can't be seen. The
// rest of the notation is about lines in this form.
pub spec fn as_seen(typed: [Char]) -> List<Char> {
  typed.filter(c => c != '\u{ad}').map(c => if is_hyphen(c) { '-' } else { c })
}

pub spec fn chars_of(line: Str) -> List<Char> { as_seen(line.chars.remaining()) }

// ## Syllables

pub spec data Reading { spelling: List<Char>, stress: Stress, is_optional: Bool, ends_word: Bool }

pub spec fn reading_of(syllable: Syllable) -> Reading {
  Reading {
    spelling: syllable.spelling.chars.remaining(),
    stress: syllable.stress,
    is_optional: syllable.is_optional,
    ends_word: syllable.ends_word,
  }
}

pub spec fn meaning_of(written: [Char], ends_word: Bool) -> Reading {
  Reading {
    spelling: written.filter(c => not is_mark(c)),
    stress: if written.has('*') {
      :stressed
    } else if written.has('~') {
      :either
    } else {
      :unstressed
    },
    is_optional: written.has('('),
    ends_word,
  }
}

pub spec fn has_separator_between_letters(chars: [Char]) -> Bool {
  any separator in 0..chars.size {
    is_separator(chars[separator])
      and (any before in 0..separator { is_letter(chars[before]) })
      and (any after in separator + 1..chars.size { is_letter(chars[after]) })
  }
}

// It has a letter, and its marks are outside its letters, as in la, *la, ~la, (la), (*la) or (~la).
pub spec fn is_syllable(written: [Char]) -> Bool {
  first = written.find_where(is_letter) else return false
  last = written.find_last_where(is_letter) else return false
  (before, after) = (written[..first].filter(is_mark), written[last + 1..].filter(is_mark))
  is_required = after == [] and (before == [] or before == ['*'] or before == ['~'])
  is_optional = after == [')'] and (before == ['('] or before == ['(', '*'] or before == ['(', '~'])
  (is_required or is_optional) and not written[first..last + 1].any(is_mark)
}

// ## Words

pub spec fn is_word(word: [Char]) -> Bool {
  not word.any(c => c.is_unsafe_to_print()) and every part in word.split_where(c => c == '-') {
    is_syllable(part) and not has_separator_between_letters(part)
  }
}

pub spec fn syllables_in(word: [Char]) -> List<Reading> {
  parts = word.split_where(c => c == '-')
  range_list(0, parts.size).map(at => meaning_of(parts[at], at == parts.size - 1))
}

// Whether there's a letter from `at` on, before any space.
spec fn letter_follows(line: [Char], at: Int) -> Bool {
  0 <= at and any next in at..line.size {
    is_letter(line[next]) and every between in at..next + 1 { not line[between].is_space() }
  }
}

// Whether the word that starts `line` would end just before `at`. That's at a space, or after the
// last of some dashes that have a letter on each side.
spec fn is_word_end(line: [Char], at: Int) -> Bool {
  if not (0 < at < line.size) { return at == line.size }
  line[at].is_space()
    or (is_dash(line[at - 1])
      and not is_dash(line[at])
      and (any earlier in 0..at { is_letter(line[earlier]) })
      and letter_follows(line, at))
}

pub spec fn first_word_size(line: [Char], from: Int) -> Int {
  require 0 <= from <= line.size
  decreases line.size - from
  claim from <= result <= line.size and is_word_end(line, result)
  claim every at in from..result { not is_word_end(line, at) }

  if is_word_end(line, from) { from } else { first_word_size(line, from + 1) }
}

pub spec fn words_in(line: [Char]) -> List<List<Char>> {
  decreases line.size

  if line.size == 0 { return [] }
  if line[0].is_space() { return words_in(line[1..]) }
  size = first_word_size(line, 1)
  [line[..size]] + words_in(line[size..])
}

// ## Lines

pub spec fn meaning_of_line(line: [Char]) -> List<Reading> { words_in(line).flat_map(syllables_in) }

pub spec fn is_line(line: [Char]) -> Bool {
  opaque
  (every word in words_in(line) { is_word(word) })
    and 1 <= meaning_of_line(line).size <= max_syllables
}

pub spec fn is_line_of(line: [Syllable], written: Str) -> Bool {
  line.map(reading_of) == meaning_of_line(chars_of(written))
}

// ## Verses

pub spec fn is_verse(written: [Text]) -> Bool {
  opaque
  1 <= written.size <= max_lines and every line in written { is_line(chars_of(line)) }
}

pub spec fn is_verse_of(verse: [Line], written: [Text]) -> Bool {
  verse.size == written.size and every at, line in verse { is_line_of(line, written[at]) }
}

pub spec fn verses_in(lines: [Text]) -> List<List<Text>> {
  lines.split_where(line => chars_of(line).all(c => c.is_space())).filter(verse => verse.size > 0)
}

// Such a word is taken for the TEXT that begins another text, or a correction of one.
pub spec fn is_heading_word(word: [Char]) -> Bool {
  at = word.size - 4
  is_text_at(word, at)
    and (at == 0 or not (word[at - 1] == '*' or word[at - 1] == '~' or word[at - 1] == '-'))
}

spec fn is_text_at(chars: [Char], at: Int) -> Bool {
  0 <= at <= chars.size - 4 and chars[at..at + 4].map(c => c.lower_ascii()) == ['t', 'e', 'x', 't']
}

// A byte-order mark doesn't hide a heading.
pub spec fn has_heading(line: [Char]) -> Bool {
  opaque
  words_in(line.filter(c => c != '\u{feff}')).any(is_heading_word)
}

pub spec fn is_text(lines: [Text]) -> Bool {
  1 <= verses_in(lines).size <= max_verses and every verse in verses_in(lines) {
    is_verse(verse) and every line in verse { not has_heading(chars_of(line)) }
  }
}

pub spec fn is_hymn_of(hymn: Hymn, lines: [Text]) -> Bool {
  written = verses_in(lines)
  hymn.verses.size == written.size
    and every at, verse in hymn.verses { is_verse_of(verse, written[at]) }
}

// ## What must never go wrong

// The syllables spell out the whole line, in order, but for its spaces, hyphens and marks.
pub proof fn nothing_is_lost(line: [Char]) {
  claim meaning_of_line(line).flat_map(syllable => syllable.spelling)
    == line.filter(c => not (c.is_space() or c == '-' or is_mark(c)))

  line_is_spelled_out(line)
}

// It makes no difference which hyphen is typed, or whether a soft one is, anywhere in a line.
pub proof fn hyphens_are_alike(before: [Char], after: [Char]) {
  claim as_seen(before + ['\u{2010}'] + after) == as_seen(before + ['-'] + after)
  claim as_seen(before + ['\u{2011}'] + after) == as_seen(before + ['-'] + after)
  claim as_seen(before + ['\u{ad}'] + after) == as_seen(before + after)
}

// `line[..cut]` is whole words of verse, or nothing, and the rest may be a heading, with its word
// TEXT at `at`. What's between, such as END, CORRECT or a byte-order mark, has no hyphens or marks.
spec fn is_heading_after_words(line: [Char], cut: Int, at: Int) -> Bool {
  0 <= cut <= at
    and is_text_at(line, at)
    and (cut == 0 or is_line(line[..cut]))
    and not line[cut..at].any(c => c == '-' or is_mark(c))
    and (at + 4 == line.size or line[at + 4].is_space())
}

// To accept such a line would merge two texts.
pub spec fn runs_into_heading(line: [Char]) -> Bool {
  opaque
  any at in 0..line.size {
    any cut in 0..at + 1 { is_heading_after_words(line, cut, at) }
  }
}

pub spec fn has_dash_between_letters(chars: [Char]) -> Bool {
  any dash in 0..chars.size {
    is_dash(chars[dash])
      and (any before in 0..dash { is_letter(chars[before]) })
      and (any after in dash + 1..chars.size { is_letter(chars[after]) })
  }
}

// Two words with a dash between them never share a syllable, and so never share a beat.
pub proof fn dash_separates_words(line: [Char]) {
  claim every syllable in meaning_of_line(line) { not has_dash_between_letters(syllable.spelling) }

  words_are_single(line)
  prove every word in words_in(line) {
    every syllable in syllables_in(word) { not has_dash_between_letters(syllable.spelling) }
  } by {
    syllables_are_single(word)
  }
}

// Nor do two words with a comma or the like between them, in any line that's accepted.
pub proof fn separator_is_never_inside(line: [Char]) {
  require is_line(line)
  claim every syllable in meaning_of_line(line) {
    not has_separator_between_letters(syllable.spelling)
  }

  prove every word in words_in(line) {
    every syllable in syllables_in(word) { not has_separator_between_letters(syllable.spelling) }
  } by {
    syllables_have_no_separator(word)
  }
}

// `line[dashes..end]` is the first run of dashes after the letter at `letter`, and there's a letter
// on each side of it before any space.
pub spec fn are_dashes_between_words(line: [Char], letter: Int, dashes: Int, end: Int) -> Bool {
  0 <= letter < dashes < end < line.size
    and is_letter(line[letter])
    and (every at in letter..dashes { not is_dash(line[at]) and not line[at].is_space() })
    and (every at in dashes..end { is_dash(line[at]) })
    and not is_dash(line[end])
    and letter_follows(line, end)
}

// A line is read or refused in the same way whether or not a space follows such dashes.
pub proof fn space_after_dash_changes_nothing(line: [Char], letter: Int, dashes: Int, end: Int) {
  require are_dashes_between_words(line, letter, dashes, end)
  claim is_line(line[..end] + [' '] + line[end..]) == is_line(line)
  claim meaning_of_line(line[..end] + [' '] + line[end..]) == meaning_of_line(line)

  same_words_with_space(line, line[..end] + [' '] + line[end..], letter, dashes, end)
}
