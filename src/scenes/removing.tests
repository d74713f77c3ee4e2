// WITHDRAW and REMOVE.
import tasks
import server/scenarios
import ../main { ask, expect_ok, with_server }
import ./books { book_of_one, supply_samples }

with scenarios

test "a text or a tune can be removed once its pairings are withdrawn" {
  with_server(() => {
    supply_samples()
    expect_ok("ann", ["SELECT our-help", "ADOPT st-anne", "ADOPT richmond"])
    expect ask("bob", "REMOVE TUNE richmond")
      == "ERR adopted our-help is sung to richmond, so WITHDRAW that first"
    expect ask("bob", "WITHDRAW our-help richmond") == "OK our-help is no longer sung to richmond"
    expect ask("bob", "WITHDRAW our-help richmond") == "ERR missing our-help isn't sung to richmond"
    expect ask("bob", "INDEX TUNE") == book_of_one
    expect ask("bob", "REMOVE TUNE richmond") == "OK removed tune richmond"
    expect ask("bob", "REMOVE TUNE richmond") == "ERR missing there's no tune richmond"

    expect ask("bob", "REMOVE TEXT our-help")
      == "ERR adopted our-help is sung to st-anne, so WITHDRAW that first"
    _ = ask("bob", "WITHDRAW our-help st-anne")
    expect ask("bob", "REMOVE TEXT our-help") == "OK removed text our-help"
    expect ask("bob", "REMOVE TEXT our-help") == "ERR missing there's no text our-help"
    expect ask("bob", "INDEX METER") == "OK 0 pairings"
    expect ask("ann", "MATCH") == "ERR missing there's no text our-help"
  })
}

test "when one editor adopts a tune as another removes it, only one succeeds" {
  with_server(() => {
    supply_samples()
    _ = ask("ann", "SELECT our-help")
    (adopted, removed) = simulate(only: [], () => {
      tasks.all(() => ask("ann", "ADOPT st-anne"), () => ask("bob", "REMOVE TUNE st-anne"))
    })

    if adopted.starts_with("OK ") {
      expect removed.starts_with("ERR adopted ") and ask("ann", "INDEX TUNE") == book_of_one
    } else {
      expect adopted == "ERR missing there's no tune st-anne"
        and removed == "OK removed tune st-anne"
      expect ask("ann", "INDEX TUNE") == "OK 0 pairings"
    }
  })
}
