// These set no time limit, so they fail if a search takes more steps than a test may.
import server/backend { fake_user }
import ./state { move }

// Each of these members has `count` lines in the ledger, for grants and gifts in turn.
fn ledger_of(names: [Str], count: Int) -> State {
  var db = State {}
  for name in names {
    db.names.put(name, name)
    for i in 0..count {
      move(edit db, name, if i % 2 == 0 { :grant } else { :gift }, 1)
    }
  }

  db
}

fn count_found(db: State, search: Str) -> Int {
  lines(fake_user("ann"), db, Query { search }).total
}

fn numbers(count: Int) -> Text { List.filled_by(count, n => "{n}").join(" ") }

test "a search for 250,000 different words is answered at once" {
  expect count_found(ledger_of(["ann"], 1), numbers(250_000)) == 0
}
