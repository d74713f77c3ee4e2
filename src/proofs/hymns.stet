// Why a syllable is read as the notation says.
part of hymns

// If only a closing parenthesis may follow the letters, every other mark is before them.
proof fn opening_marks_decide(written: [Char], first: Int, last: Int) {
  require 0 <= first <= last < written.size, not written[first..last + 1].any(is_mark)
  require every c in written[last + 1..].filter(is_mark) { c == ')' }
  claim written.has('(') == written[..first].filter(is_mark).has('(')
  claim written.has('*') == written[..first].filter(is_mark).has('*')
  claim written.has('~') == written[..first].filter(is_mark).has('~')
}

proof fn same_chars(text: Str, chars: [Char]) {
  require utf8_chars(text) == chars.map(c => Int(u32(c)))
  claim text.chars.remaining() == chars

  prove text.char_list().map(c => Int(u32(c))) == utf8_chars(text)
}
