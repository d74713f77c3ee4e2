// Why a syllable is read as the notation says, and why no heading is missed.
part of hymns

// If only a closing parenthesis may follow the letters, every other mark is before them.
proof fn opening_marks_decide(written: [Char], first: Int, last: Int) {
  require 0 <= first <= last < written.size, not written[first..last + 1].any(is_mark)
  require every c in written[last + 1..].filter(is_mark) { c == ')' }
  claim written.has('(') == written[..first].filter(is_mark).has('(')
  claim written.has('*') == written[..first].filter(is_mark).has('*')
  claim written.has('~') == written[..first].filter(is_mark).has('~')
}

proof fn same_chars(text: Str, chars: [Char]) {
  require utf8_chars(text) == chars.map(c => Int(u32(c)))
  claim text.chars.remaining() == chars

  prove text.char_list().map(c => Int(u32(c))) == utf8_chars(text)
}

proof fn parts_have_the_rest<T: Exact>(items: [T], is_gap: fn(T) -> Bool, is_good: fn(T) -> Bool) {
  require every part in items.split_where(is_gap) {
    every item in part { is_good(item) }
  }

  decreases items.size
  claim every item in items { is_gap(item) or is_good(item) }

  if items.find_where(is_gap) is some(end) {
    parts_have_the_rest(items[end + 1..], is_gap, is_good)
  }
}

proof fn no_line_runs_on(lines: [Text]) {
  require every line in lines { line.size <= Size.max_items() }
  require every verse in notation.verses_in(lines) {
    every line in verse { not notation.has_heading(notation.chars_of(line)) }
  }

  claim every line in lines { not notation.runs_into_heading(notation.chars_of(line)) }

  parts_have_the_rest(
    lines,
    line => notation.chars_of(line).all(c => c.is_space()),
    line => not notation.has_heading(notation.chars_of(line)),
  )
  prove every line in lines { not notation.runs_into_heading(notation.chars_of(line)) } by {
    notation.run_on_heading_is_noticed(notation.chars_of(line))
  }
}
