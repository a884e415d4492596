// What the postmaster does to move the warm-up along.
import calls { Edit }
import server/backend { Staff }
import ../share/terms { Volume }
import ./state { Round, State }

export mutation start(_: Staff, edit db: State, allowance: Volume, goal: Volume) {
  if db.day > 0 { fail calls.invalid("The warm-up has already started.") }
  if goal < allowance {
    fail calls.invalid("The goal can't be below the first allowance.", field: "goal")
  }

  db.goal = goal
  open_next_round(edit db, allowance)
}

fn open_next_round(edit db: State, allowance: Volume) {
  db.day += 1
  db.rounds.insert(db.day, Round { allowance })
}

export mutation set_goal(_: Staff, edit db: State, goal: Edit<Volume>) -> Volume {
  round = db.rounds.get(db.day) else fail calls.invalid("The warm-up hasn't started yet.")
  db.goal = goal.over(db.goal)
  if db.goal < round.allowance {
    fail calls.invalid(
      "The goal can't be below the current allowance of {round.allowance.with_commas()}."
    )
  }

  db.goal
}
