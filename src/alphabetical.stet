// The order of titles and names in the indexes.
import text_search
import unicode

const digits = ascii_set("0123456789")

// Names are in the order of their keys. Case, accents and punctuation are ignored, so "'Tis" goes
// under T and "« Ørsted »" under O.
pub fn key(name: Str) -> Text {
  // `name_key` ignores case in every alphabet, where `fold` would miss some, such as Coptic. `nfd`
  // splits off the accents of any alphabet, and `fold` knows the letters that it can't split.
  var plain = List<Char>()
  for c in text_search.fold(unicode.nfd(unicode.name_key(name))).chars {
    if is_indic_letter_or_sign(c) {
      push_indic(edit plain, c)
    } else if unicode.digit_value(c) is some(value) {
      plain.push(Char('0' + u8(value)))
    } else if c == ' ' or unicode.is_letter(c) {
      plain.push(c)
    }
  }

  with_numbers_by_value(Text.from_chars(plain).words().list().join(" "))
}

// Puts each number's length before it, in place of its leading zeros, so that 44 (00244) sorts
// before 104 (003104). A number can be too long for an Int, but no title has room for 1,000 digits.
fn with_numbers_by_value(plain: Str) -> Text {
  var padded = "", rest = plain
  while rest.find_in(digits) is some(start) {
    end = rest.skip(start, digits)
    number = rest[start..end].trim_start_chars("0")
    padded.add("{rest[..start]}{number.size.zero_pad(3)}{number}")
    rest = rest[end..]
  }

  padded + rest
}

// ## The scripts of India and South-East Asia

// These scripts write most vowels as signs on a consonant. So here a sign counts as a letter, where
// in other scripts it's an accent.
fn is_indic_letter_or_sign(c: Char) -> Bool {
  // None of them is below U+0900, so most names are spared the cost of looking up a script.
  c >= '\u{900}'
    and is_indic(unicode.script(c))
    and (unicode.is_letter(c) or unicode.category(c) is :nonspacing_mark | :spacing_mark)
}

// A script is left out if it has no signs, and no vowel in parts.
fn is_indic(script: unicode.Script) -> Bool {
  script is :ahom | :balinese | :batak | :bengali | :bhaiksuki | :brahmi | :buginese | :buhid
    | :chakma | :cham | :devanagari | :dives_akuru | :dogra | :grantha | :gujarati | :gunjala_gondi
    | :gurmukhi | :gurung_khema | :hanifi_rohingya | :hanunoo | :javanese | :kaithi | :kannada
    | :kawi | :kayah_li | :kharoshthi | :khmer | :khojki | :khudawadi | :kirat_rai | :lao | :lepcha
    | :limbu | :mahajani | :makasar | :malayalam | :marchen | :masaram_gondi | :meetei_mayek | :miao
    | :modi | :myanmar | :nag_mundari | :nandinagari | :newa | :nyiakeng_puachue_hmong | :ol_onal
    | :oriya | :pahawh_hmong | :rejang | :saurashtra | :sharada | :siddham | :sinhala | :soyombo
    | :sundanese | :syloti_nagri | :tagalog | :tagbanwa | :tai_tham | :tai_viet | :tai_yo | :takri
    | :tamil | :telugu | :thai | :tibetan | :tirhuta | :toto | :tulu_tigalari | :wancho
    | :zanabazar_square
}

// Adds a letter or a sign to a name that's in NFD, and makes one character of a vowel that's in
// parts.
fn push_indic(edit name: List<Char>, letter: Char) {
  // A Thai or Lao tone mark comes before the vowel AM, but may be typed between its parts.
  if (name.last_items(2), letter) is (['\u{e4d}', '\u{e48}'..='\u{e4b}'], '\u{e32}')
      | (['\u{ecd}', '\u{ec8}'..='\u{ecb}'], '\u{eb2}') {
    name.swap(name.size - 2, name.size - 1)
  }

  var whole = letter
  while name.last() is some(last) and joined(last, whole) is some(both) {
    _ = name.pop()
    whole = both
  }

  name.push(whole)
}

// Unicode gives the parts of these Thai, Lao and Tibetan vowel signs, but doesn't compose them.
table joined(first: Char, second: Char) -> Char? {
  '\u{e4d}' | '\u{e32}' => '\u{e33}'
  '\u{ecd}' | '\u{eb2}' => '\u{eb3}'
  '\u{f71}' | '\u{f72}' => '\u{f73}'
  '\u{f71}' | '\u{f74}' => '\u{f75}'
  '\u{f71}' | '\u{f80}' => '\u{f81}'
  '\u{fb2}' | '\u{f80}' => '\u{f76}'
  '\u{fb2}' | '\u{f81}' => '\u{f77}'
  '\u{fb3}' | '\u{f80}' => '\u{f78}'
  '\u{fb3}' | '\u{f81}' => '\u{f79}'
  _         | _         => unicode.compose_chars(first, second)
}
