// The whole warm-up so far.
import editing { Draft }
import extra/data_table
import widgets/dialog { Dialog }
import ../../share/terms { Volume }
import ../../src/account
import ../../src/ramp { Step }
import ../../src/rounds
import ./layout { Field, Shell }
import ./placings_table { VerdictBadge }
import ./ramp_chart { RampChart }

view RampScreen() at "/ramp" in Shell {
  live me = await Server.account.me()
  live so_far = await Server.ramp.so_far()
  var is_editing = false

  <title>"The ramp"</title>
  <main class="flow">
    <header>
      <hgroup>
        <h1>"The ramp"</h1>
        <p>"Clean sending raises the next allowance, and a dirty list shrinks it."</p>
      </hgroup>
      if @me.is_postmaster and not @so_far.steps.is_empty() {
        <button on.click={@is_editing = true}>"Change the goal"</button>
      }
    </header>
    if @so_far.steps.is_empty() {
      <p class="empty">"The chart begins when the postmaster opens day 1."</p>
    } else {
      <RampChart ramp={@so_far}/>
      <StepTable steps={@so_far.steps}/>
    }
    if @is_editing {
      <GoalDialog goal={@so_far.goal} on.close={@is_editing = false}/>
    }
  </main>
}

view StepTable(steps: List<Step>) {
  live columns = [
    data_table.column("day", "Day", width: 96),
    data_table.column("allowance", "Allowance"),
    data_table.column("price", "Price per 100"),
    data_table.column("sent", "Sent"),
    data_table.column("bounced", "Bounced"),
    data_table.column("verdict", "Result", numeric: true),
  ]
  live table = data_table.table(steps, step => "{step.day}", @columns, default_sort: "-day")

  <div class="stack">
    <data_table.Table table={@table} label="Days" class="days">
      view cell(step, field) {
        match field {
          "day" => <a class="row-link" href="/ramp/{step.day}">"Day {step.day}"</a>
          "allowance" => "{step.allowance.with_commas()}"
          "price" => "{or_dash(step.price)}"
          "sent" => "{or_dash(step.sent)}"
          "bounced" => "{or_dash(step.bounced)}"
          else => <StepBadge step={step}/>
        }
      }
    </data_table.Table>
    <data_table.Footer table={@table}/>
  </div>
}

fn or_dash(number: Int?) -> Text { number?.with_commas() else "–" }

view StepBadge(step: Step) {
  if step.verdict is some(verdict) {
    <VerdictBadge verdict={verdict}/>
  } else {
    <span class="badge primary">
      if step.price is none { "Bidding" } else { "Sending" }
    </span>
  }
}

view GoalDialog(goal: Volume, on.close) {
  var draft = Draft.of(goal)

  <Dialog aria-label="The goal" on.close={on.close()}>
    <form
      edits={edit @draft}
      key={1}
      on.submit={
        await Server.rounds.set_goal(form)
        on.close()
      }
    >
      <h2>"The goal"</h2>
      <p class="muted">"This is the server's full volume. The allowance stops rising there."</p>
      <Field label="Messages a day" inputmode="numeric" value={edit @draft} required/>
      <footer>
        <button type="button" on.click={on.close()}>"Cancel"</button>
        <button class="primary">"Save"</button>
      </footer>
    </form>
  </Dialog>
}
