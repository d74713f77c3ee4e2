// Has two editors act on both the server and the model, and compares them after every action.
import server/scenarios { close, power_loss, start }
import ../main { ask, with_server }
import ./model { Action, Editor, Model, Music, Pick, Slip, Words }

with scenarios

fn words_of(reply: Str) -> List<Text> { reply.words().map(word => "{word}") }

fn compare_with_model(actions: List<(Editor, Action)>) {
  opening: List<(Editor, Action)> = [
    (:ann, :supply_tune(:b, :iamb)),
    (:ann, :supply_tune(:ab, :trochee)),
    (:ann, :supply_text(:a, :mixed)),
    (:ann, :select(:a)),
    (:ann, :audition(:b)),
    (:ann, :adopt(:ab)),
    (:bob, :supply_text(:ab, :rising)),
    (:bob, :select(:ab)),
  ]
  with_server(() => {
    var model = Model {}
    for (editor, action) in opening + actions {
      if action is :lose_power {
        // Only an open connection can be closed, and one may not have been used since the last
        // loss.
        for each in Editor.all { expect ask(each.name, "HELP").starts_with("OK ") }
        power_loss()
        for each in Editor.all { close(each.name) }
        start([])
      }

      expect ask(editor.name, action.request()).starts_with(model.run(editor, action))
      expect words_of(ask(editor.name, "MATCH")) == words_of(model.ranking(editor))
      (by_tune, by_meter) = model.indexes()
      expect words_of(ask(editor.name, "INDEX TUNE")) == words_of(by_tune)
      expect words_of(ask(editor.name, "INDEX METER")) == words_of(by_meter)
    }
  })
}

type Actions = List<(Editor, Action)> where it.size <= 24

test "two editors see what a plain model says, whatever they do" (actions: Actions) {
  compare_with_model(actions)
}

test "the book survives two power failures in a row" {
  compare_with_model([(:ann, :lose_power), (:ann, :lose_power)])
}

// Drawn sessions seldom replace a tune and then adopt it, so this tries every order of such steps.
test "a plain ADOPT takes what the model says was last printed" {
  steps: List<List<(Editor, Action)>> = [
    [(:ann, :audition(:b))],
    [(:ann, :audition(:a))],
    [(:ann, :next)],
    [(:bob, :remove_tune(:b)), (:bob, :supply_tune(:b, :trochee))],
    [(:bob, :remove_tune(:b)), (:bob, :supply_tune(:b, :iamb))],
  ]
  compare_with_model(each(steps) + each(steps) + each(steps) + [(:ann, :adopt(none))])
}

test "an editor adopts only the text that the model says their last SELECT chose" {
  selects = Pick.all.map(id => Action.select(id)) + Slip.all.map(slip => Action.select_badly(slip))
  compare_with_model([
    (each(Editor.all), each(selects)),
    (:ann, each(Action.next, Action.audition(:b), Action.select(:a))),
    (:ann, :adopt(none)),
    (:ann, :adopt(:b)),
    (:bob, :adopt(:b)),
  ])
}

test "corrections do what the model says, to a book whose texts and tunes share pairings" {
  steps: List<(Editor, Action)> = Words.all.map(
    words => (Editor.bob, Action.correct_text(:a, words))
  )
    + Music.all.map(music => (Editor.bob, Action.correct_tune(:ab, music)))
    + [(:bob, :adopt(:ab)), (:ann, :adopt(none)), (:ann, :next), (:bob, :withdraw(:a, :ab))]
  compare_with_model([each(steps), each(steps), (:ann, :adopt(none)), (:bob, :lose_power)])
}
