// A plain model of the server, with two editors and a few small texts and tunes. It shares no code
// with the server, so that one slip can't change both. against_model.tests compares the two.

pub table Words | typed: Str {
  mixed         | "a *b (c)\n\n*a b (c)"
  rising        | "a *b\n\na *b"
  uneven        | "a *b (c)\n\na *b c"
}

pub table Music | typed: Str {
  arch          | "./."
  iamb          | "./"
  trochee       | "/."
}

// The awkward stresses and dropped syllables of each pair that fits, worked out by hand.
table model_score(words: Words, music: Music) -> (Int, Int)? {
  :mixed  | :arch             => (2, 0)
  :mixed  | :iamb or :trochee => (2, 2)
  :rising | :iamb             => (0, 0)
  :rising | :trochee          => (4, 0)
  :uneven | :arch             => (0, 0)
  _       | _                 => none
}

// What may follow SELECT in place of an id.
pub table Slip | typed: Str {
  nothing      | ""
  bad_id       | "a_b"
  two_ids      | "a ab"
}

pub type Editor = ann | bob
pub type Pick = a | ab | b

pub type Action =
  | supply_text(Pick, Words)
  | supply_tune(Pick, Music)
  | correct_text(Pick, Words)
  | correct_tune(Pick, Music)
  | remove_text(Pick)
  | remove_tune(Pick)
  | select(Pick)
  | select_badly(Slip)
  | audition(Pick)
  | next
  | adopt(Pick?)
  | withdraw(Pick, Pick)
  | lose_power

// What an editor's last AUDITION or NEXT printed.
data Page { tune: Pick, verse: Int, words: Words, music: Music }

data Desk { text: Pick? = none, audition: Page? = none }

pub data Model {
  texts: Map<Pick, Words> = Map(),
  tunes: Map<Pick, Music> = Map(),
  pairings: List<(Pick, Pick)> = [],
  desks: [Desk; 2] = [Desk {}, Desk {}],
}

pub fn Action.request(self) -> Text {
  match self {
    :supply_text(id, words) => "TEXT {id.name} {words.name}\n{words.typed}\nEND"
    :supply_tune(id, music) => "TUNE {id.name} {music.name}\n{music.typed}\nEND"
    :correct_text(id, words) => "CORRECT TEXT {id.name} {words.name}\n{words.typed}\nEND"
    :correct_tune(id, music) => "CORRECT TUNE {id.name} {music.name}\n{music.typed}\nEND"
    :remove_text(id) => "REMOVE TEXT {id.name}"
    :remove_tune(id) => "REMOVE TUNE {id.name}"
    :select(id) => "SELECT {id.name}"
    :select_badly(slip) => "SELECT {slip.typed}"
    :audition(id) => "AUDITION {id.name}"
    :next => "NEXT"
    :adopt(id) => "ADOPT {id?.name else ""}"
    :withdraw(text, tune) => "WITHDRAW {text.name} {tune.name}"
    :lose_power => "HELP"
  }
}

// Carries out the action, and returns how the reply has to begin.
pub fn Model.run(edit self, editor: Editor, action: Action) -> Text {
  desk = @desks[Int(editor)]
  match action {
    :supply_text(id, words) => {
      if @texts.has(id) { return "ERR exists " }
      @texts[id] = words
    }
    :supply_tune(id, music) => {
      if @tunes.has(id) { return "ERR exists " }
      @tunes[id] = music
    }
    :correct_text(id, words) => {
      if not @texts.has(id) { return "ERR missing " }
      if @pairings.any(((text, tune)) => text == id and model_score(words, @tunes[tune]) is none) {
        return "ERR misfit "
      }

      @texts[id] = words
    }
    :correct_tune(id, music) => {
      if not @tunes.has(id) { return "ERR missing " }
      if @pairings.any(((text, tune)) => tune == id and model_score(@texts[text], music) is none) {
        return "ERR misfit "
      }

      @tunes[id] = music
    }
    :remove_text(id) => {
      if @pairings.any(pairing => pairing.0 == id) { return "ERR adopted " }
      if @texts.swap_remove(id) is none { return "ERR missing " }
    }
    :remove_tune(id) => {
      if @pairings.any(pairing => pairing.1 == id) { return "ERR adopted " }
      if @tunes.swap_remove(id) is none { return "ERR missing " }
    }
    :select(id) => {
      @desks[Int(editor)] = Desk { text: if @texts.has(id) { id } else { none } }
      if not @texts.has(id) { return "ERR missing " }
    }
    :select_badly(_) => {
      @desks[Int(editor)] = Desk {}
      return "ERR usage "
    }
    :audition(tune) => {
      @desks[Int(editor)].audition = none
      return @audition(editor, tune, 1)
    }
    :next => {
      page = desk.audition else return "ERR order "
      return @audition(editor, page.tune, page.verse + 1)
    }
    :adopt(named) => {
      text = desk.text else return "ERR order "
      tune = named else desk.audition?.tune else return "ERR order "
      words = @texts.get(text) else return "ERR missing "
      music = @tunes.get(tune) else return "ERR missing "
      if named is none
          and desk.audition is some(page)
          and (page.words, page.music) != (words, music) {
        return "ERR order "
      }

      if model_score(words, music) is none { return "ERR misfit " }
      if @pairings.has((text, tune)) { return "ERR exists " }
      @pairings.push((text, tune))
    }
    :withdraw(text, tune) =>
      @pairings.remove(@pairings.find((text, tune)) else return "ERR missing ")
    :lose_power => @desks = [Desk {}, Desk {}]
  }

  "OK "
}

fn Model.audition(edit self, editor: Editor, tune: Pick, verse: Int) -> Text {
  text = @desks[Int(editor)].text else return "ERR order "
  words = @texts.get(text) else return "ERR missing "
  music = @tunes.get(tune) else return "ERR missing "
  (awkward, dropped) = model_score(words, music) else return "ERR misfit "
  if verse > 2 { return "ERR missing " }
  @desks[Int(editor)].audition = Page { tune, verse, words, music }
  "OK verse {verse} of 2 to {music.name} (in all verses: {awkward} awkward, {dropped} dropped)"
}

// This reply and the indexes are compared word by word, whatever their spacing.
pub fn Model.ranking(self, editor: Editor) -> Text {
  text = @desks[Int(editor)].text else return "ERR order SELECT a text first"
  words = @texts.get(text) else return "ERR missing there's no text {text.name}"
  var offers = List<(Int, Int, Int, Text)>()
  for id, music in @tunes {
    (awkward, dropped) = model_score(words, music) else continue
    row = "{id.name} {music.name} {music.typed.size} {awkward} awkward, {dropped} dropped"
    offers.push((awkward, dropped, Int(id), row))
  }

  rows = offers.sorted().map(offer => offer.3).join(" ")
  "OK {offers.size} of {@tunes.size.with_noun("tune", "tunes")} for {words.name} {rows}"
}

// Words, Music and Pick each list their cases in alphabetical order.
fn Model.entries(self, music: Music, after_name: Str) -> Text {
  var listed = ""
  for tune in Pick.all.filter(tune => @tunes.get(tune) == music) {
    if @pairings.any(pairing => pairing.1 == tune) {
      listed.add(" {music.name} [{tune.name}]{after_name}")
    }

    for words in Words.all {
      for text in Pick.all.filter(text => @texts.get(text) == words) {
        if @pairings.has((text, tune)) { listed.add(" {words.name} [{text.name}]") }
      }
    }
  }

  listed
}

pub fn Model.indexes(self) -> (Text, Text) {
  summary = "OK {@pairings.size.with_noun("pairing", "pairings")}"
  by_tune = Music.all.map(music => @entries(music, ", {music.typed.size}")).join("")
  var by_meter = ""
  for beats in [2, 3] {
    listed = Music.all
      .filter(music => music.typed.size == beats)
      .map(music => @entries(music, ""))
      .join("")
    if not listed.is_empty() { by_meter.add(" {beats}{listed}") }
  }

  (summary + by_tune, summary + by_meter)
}
