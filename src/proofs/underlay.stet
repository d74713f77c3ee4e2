// Why as many syllables go unsung as a line has to spare.
part of underlay

// Of the syllables before `end`, those that don't fill the first `filled` places go unsung.
proof fn unsung_in_prefix(line: [Syllable], sung: [Int], filled: Int, end: Int) {
  require is_setting(line, sung.size, sung), 0 <= filled <= sung.size, 0 <= end <= line.size
  require every at in 0..sung.size { (sung[at] < end) == (at < filled) }
  decreases end
  claim range_list(0, end).count(position => not sung.has(position)) == end - filled

  if end > 0 {
    if filled > 0 and sung[filled - 1] == end - 1 {
      unsung_in_prefix(line, sung, filled - 1, end - 1)
    } else {
      unsung_in_prefix(line, sung, filled, end - 1)
    }
  }
}
