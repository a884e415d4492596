// These set no time limit, so they fail if a search takes more steps than a test may.
import server/backend { fake_user }
import ./helpers/forcing { move }

// Each of these members has `count` lines in the ledger, for grants and gifts in turn.
fn state_with_lines(names: [Str], count: Int) -> State {
  var db = State {}
  for name in names {
    db.names.put(name, name)
    for i in 0..count {
      move(edit db, name, if i % 2 == 0 { :grant } else { :gift }, 1)
    }
  }

  db
}

fn count_found(db: State, search: Str) -> Int {
  lines(fake_user("ann"), db, Query { search }).total
}

fn numbers(count: Int) -> Text { List.filled_by(count, n => "{n}").join(" ") }

test "a search for 250,000 different words is answered at once" {
  expect count_found(state_with_lines(["ann"], 1), numbers(250_000)) == 0
}

// Every run of letters in the text, once each.
fn pieces_of(text: Str) -> Text {
  var pieces = Set<Text>()
  for start in 0..text.size {
    for end in start + 1..=text.size { pieces.add(text[start..end]) }
  }

  var search = ""
  for piece in pieces { search.add("{piece} ") }
  search
}

// Each search is as large as a request allows, or has as many words as can all be in one line.
test "a search's work doesn't multiply, whatever makes it or the ledger long" {
  longest_name = numbers(55).replace(" ", "")
  db = state_with_lines(["ann", longest_name], 50_000)
  (search, expected) = match each(0..6) {
    0 => (numbers(250_000), 0)
    1 => ("a".repeat(1_900_000), 0)
    2 => ("É".repeat(900_000), 0)
    3 => ("ann GRANTED ".repeat(150_000), 25_000)
    4 => (" ".repeat(1_900_000), 100_000)
    else => (pieces_of(longest_name), 50_000)
  }

  expect count_found(db, search) == expected
}

type Pick = Int where 0 <= it < 10

test "a search finds the lines that have all its words, whatever their case and accents" (
  picks: List<Pick>,
) {
  words = ["ann", "ANNA", "zoe", "Zoë", "o", "pot", "granted", "back", "annpot", "\u{a0}"]
  search = picks.map(pick => words[pick]).join(" ")
  db = state_with_lines(["Ann", "Anna Zoë", "Zoe"], 3)
  every_line = lines(fake_user("ann"), db, Query {}).rows
  expected = every_line.filter(line => {
    Query { search }.search_words()
      .all(word => text_search.contains("{line.member} {line.movement.label}", word))
  })

  expect every_line.size == 9
  expect lines(fake_user("ann"), db, Query { search }).rows == expected
}
