// Makes texts, tunes and settings from their notation, for the tests of single modules.
import ./best_setting
import ./hymns { Hymn }
import ./tunes { Tune }
import ./underlay { Setting }

pub fn hymn(written: Str) -> Hymn { hymns.parse("Hymn", written.lines().map(line => "{line}")) }

pub fn tune(written: Str) -> Tune { tunes.parse("Tune", ["{written}"]) }

pub fn setting(line: Str, phrase: Str) -> Setting? {
  best_setting.set_line(hymns.parse_line(line), tune(phrase).phrases[0])
}
