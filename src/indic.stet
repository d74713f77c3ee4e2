// What the indexes need to know of the scripts of India and South-East Asia, which write most
// vowels as signs on a consonant.
import unicode

// In these scripts a sign counts as a letter, where in others it's an accent.
pub fn is_letter(c: Char) -> Bool {
  c >= '\u{900}'
    and is_indic(unicode.script(c))
    and (unicode.is_letter(c) or unicode.category(c) is :nonspacing_mark | :spacing_mark)
}

// A script is left out if it has no signs, and no vowel in parts.
fn is_indic(script: unicode.Script) -> Bool {
  script is :ahom | :balinese | :batak | :bengali | :bhaiksuki | :brahmi | :buginese | :buhid
    | :chakma | :cham | :devanagari | :dives_akuru | :dogra | :grantha | :gujarati | :gunjala_gondi
    | :gurmukhi | :gurung_khema | :hanifi_rohingya | :hanunoo | :javanese | :kaithi | :kannada
    | :kawi | :kayah_li | :kharoshthi | :khmer | :khojki | :khudawadi | :kirat_rai | :lao | :lepcha
    | :limbu | :mahajani | :makasar | :malayalam | :marchen | :masaram_gondi | :meetei_mayek | :miao
    | :modi | :myanmar | :nag_mundari | :nandinagari | :newa | :nyiakeng_puachue_hmong | :ol_onal
    | :oriya | :pahawh_hmong | :rejang | :saurashtra | :sharada | :siddham | :sinhala | :soyombo
    | :sundanese | :syloti_nagri | :tagalog | :tagbanwa | :tai_tham | :tai_viet | :tai_yo | :takri
    | :tamil | :telugu | :thai | :tibetan | :tirhuta | :toto | :tulu_tigalari | :wancho
    | :zanabazar_square
}

// Adds a letter to a name that's in NFD, and makes one character of a vowel that's in parts.
pub fn push_letter(edit name: List<Char>, letter: Char) {
  // A Thai or Lao tone mark comes before the vowel AM, but may be typed between its parts.
  if (name.last_items(2), letter) is (['\u{e4d}', '\u{e48}'..='\u{e4b}'], '\u{e32}')
      | (['\u{ecd}', '\u{ec8}'..='\u{ecb}'], '\u{eb2}') {
    name.swap(name.size - 2, name.size - 1)
  }

  var whole = letter
  while name.last() is some(last) and joined(last, whole) is some(both) {
    _ = name.pop()
    whole = both
  }

  name.push(whole)
}

// Unicode gives the parts of these Thai, Lao and Tibetan vowel signs, but doesn't compose them.
table joined(first: Char, second: Char) -> Char? {
  '\u{e4d}' | '\u{e32}' => '\u{e33}'
  '\u{ecd}' | '\u{eb2}' => '\u{eb3}'
  '\u{f71}' | '\u{f72}' => '\u{f73}'
  '\u{f71}' | '\u{f74}' => '\u{f75}'
  '\u{f71}' | '\u{f80}' => '\u{f81}'
  '\u{fb2}' | '\u{f80}' => '\u{f76}'
  '\u{fb2}' | '\u{f81}' => '\u{f77}'
  '\u{fb3}' | '\u{f80}' => '\u{f78}'
  '\u{fb3}' | '\u{f81}' => '\u{f79}'
  _         | _         => unicode.compose_chars(first, second)
}
