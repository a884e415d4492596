// Where the postmaster enters a day's results, and sees what they'll do before she saves them.
import editing { Draft }
import router
import ../../share/results { Outcome, Report, Sender, bounce_limit_percent }
import ../../share/terms { Volume }
import ../../src/account
import ../../src/days { Day, Placing }
import ../../src/ramp
import ../../src/reports { Figures }
import ./layout { Field, Figure, Shell }
import ./placings_table { Bidder, OutcomeText }

view ResultsScreen(number: Int) at "/ramp/{number}/results" in Shell {
  live me = await Server.account.me()
  live day = await Server.days.one(number)
  live so_far = await Server.ramp.so_far()

  <title>"Results for day {number}"</title>
  <main class="flow">
    <hgroup>
      <h1>"Results for day {number}"</h1>
      <p>
        "Copy them from the mail log. A list is dirty if more than {bounce_limit_percent}% of what was sent bounced."
      </p>
    </hgroup>
    if not @me.is_postmaster {
      <p class="empty">"Only a postmaster can enter results."</p>
    } else {
      match @day.stage {
        :bidding => <p class="empty">"This round hasn't been closed yet."</p>
        :sending => <ResultsForm day={@day} goal={@so_far.goal}/>
        :settled => <p class="empty">
          "These results have already been entered. " <a href="/ramp/{number}">"See them"</a>
        </p>
      }
    }
  </main>
}

view ResultsForm(day: Day, goal: Volume) {
  live winners = day.placings.filter(placing => placing.awarded > 0)

  // The bounces start blank, so that nobody is passed as clean by being overlooked.
  var draft = Draft<List<Figures>>.blank().preset((edit lines) => {
    for winner in @winners {
      edit line = lines.add()
      line.member_id.set(winner.member_id)
      line.sent.set(winner.awarded)
    }
  })

  live outcomes = preview(@winners, @draft.filter_map(line => line.value()))

  <form
    class="card results"
    edits={edit @draft}
    key={day.number}
    on.submit={
      await Server.reports.enter(day.number, form)
      router.push("/")
    }
  >
    for i in 0..@draft.size key i {
      <SenderRow winner={@winners[i]} figures={edit @draft[i]} outcome={@outcomes?.get(i)}/>
    }
    if @outcomes is some(outcomes) {
      <Consequences outcomes={outcomes} day={day} goal={goal}/>
    }
    <footer>
      <span class="muted">"Saving settles the deposits, and can't be undone."</span>
      <button class="primary end">"Save and open day {day.number + 1}"</button>
    </footer>
  </form>
}

// Each share depends on every line, so this is none until they're all filled in and possible.
fn preview(winners: [Placing], lines: [Figures]) -> List<Outcome>? {
  var senders = List<Sender>()
  for i, winner in winners {
    Figures { sent, bounced, .. } = try lines.get(i)
    if not (bounced <= sent <= winner.awarded) { return none }
    senders.push(Sender { deposit: winner.deposit, report: Report { sent, bounced } })
  }

  results.settle(senders)
}

view SenderRow(winner: Placing, edit figures: Draft<Figures>, outcome: Outcome?) {
  <div class="sender">
    <Bidder placing={winner}/>
    <div class="pair">
      <Field
        label="Sent, of {winner.awarded.with_commas()}"
        aria-label="Sent by {winner.name}"
        inputmode="numeric"
        value={edit @figures.sent}
        required
      />
      <Field
        label="Bounced"
        aria-label="Bounced for {winner.name}"
        inputmode="numeric"
        value={edit @figures.bounced}
        required
      />
    </div>
    <output>
      if outcome is some(settled) { <OutcomeText outcome={settled}/> }
    </output>
  </div>
}

view Consequences(outcomes: List<Outcome>, day: Day, goal: Volume) {
  live reports = outcomes.map(outcome => outcome.report)
  live shared = outcomes.sum(outcome => outcome.share)

  <dl class="stats">
    <Figure label="Deposits returned" value={outcomes.sum(outcome => outcome.refund)}/>
    <Figure label="Lost, and shared out" value={@shared}/>
    <Figure label="Lost to the pot" value={outcomes.sum(outcome => outcome.forfeit) - @shared}/>
    <Figure label="Next allowance" value={results.next_allowance(day.allowance, goal, @reports)}/>
  </dl>
}
