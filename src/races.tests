// Calls that are made at the same time have to end as they would in some order, one after another.
import random
import tasks
import server/scenarios { wait }
import ./main { play }
import ./model { Model, Step }
import ./seasons { begin, drawn_figures, drawn_step, model_shows }

with scenarios

// The model after each order of the steps that gives these answers. Its ledger and its mail are
// left out, since they would keep every order apart.
fn explanations(model: Model, answers: [(Step, Bool)]) -> List<Model> {
  if answers.is_empty() { return [Model { ..model, ledger: [], mails: [] }] }
  var found = List<Model>()
  for i, (step, was_accepted) in answers {
    var next = copy model, rest: List<(Step, Bool)> = answers
    rest.remove(i)
    if next.apply(step) == was_accepted { found.append(explanations(next, rest)) }
  }

  found
}

// Four calls, as made by windows that all show the same thing. Each is likely to work by itself.
fn drawn_race(edit rng: random.Rng, model: Model) -> List<Step> {
  var racing = List<Step>()
  if not model.is_bidding() {
    for _ in 0..1 + rng.below(2) {
      racing.push(:enter(model.day, drawn_figures(edit rng, model)))
    }
  } else {
    for _ in 0..rng.below(3) { racing.push(:close(model.day)) }
  }

  while racing.size < 4 {
    step = drawn_step(edit rng, model)

    // Someone who's disabled is signed out, and would have nothing more to race with.
    if step is not :set_disabled(_, _) { racing.push(step) }
  }

  rng.shuffle(edit racing)
  racing
}

test "whichever calls race, they end as they would have one at a time" (seed: u32) {
  set_time_limit(5m)
  play(() => {
    var rng = random.new(seed)
    var (cast, model) = begin(["ann"], 600, 2_000)
    for member in 0..cast.ids.size { cast.take_step(edit model, :grant(member, 100)) }

    // Bids are sealed, so several states of the model may fit until the round is closed.
    var fitting: List<Model> = [model]
    for _ in 0..12 {
      wait(1ms)
      racing = drawn_race(edit rng, fitting[0])
      answers = simulate(only: [], () => tasks.map(racing, step => (step, cast.send(step))))
      (shown, possible) = (cast.shows(), fitting.flat_map(it => explanations(it, answers)))
      fitting.clear()
      for it in possible {
        if model_shows(it) == shown and not fitting.has(it) { fitting.push(it) }
      }

      expect not fitting.is_empty()
    }
  })
}
