// The ramp: a line for each day's allowance, over bars for what was sent. Only the line is SVG, so
// that the labels keep their size however wide the chart is.
import ../../src/ramp { Ramp, Step }

const grid_lines = 4
const most_day_labels = 12

pub view RampChart(ramp: Ramp) {
  live spacing = grid_spacing(ramp.steps.map(step => step.allowance).max() else 0)
  live top = @spacing * grid_lines
  live label_every = ramp.steps.size.ceil_div(most_day_labels)

  <div class="panel">
    if ramp.steps.last() is some(latest) {
      <Progress allowance={latest.allowance} goal={ramp.goal}/>
    }
    <div class="plot" role="group" aria-label="Messages a day">
      for i in 0..=grid_lines key i {
        <div class="level" style.bottom="{height(i * @spacing, @top)}%">
          <span>{(i * @spacing).with_commas()}</span>
        </div>
      }
      if ramp.goal <= @top {
        <div class="goal" style.bottom="{height(ramp.goal, @top)}%">"Goal"</div>
      }
      <Line steps={ramp.steps} top={@top}/>
      for step in ramp.steps {
        <Column
          step={step}
          top={@top}
          has_label={(ramp.steps.size - step.day) % @label_every == 0}
        />
      }
      <span class="axis-name">"Day"</span>
    </div>
    <ul class="legend">
      <li><span class="key-line"></span>"Allowance"</li>
      <li><span class="key-bar"></span>"Sent"</li>
      <li><span class="dot clean"></span>"Clean day"</li>
      <li><span class="dot dirty"></span>"Dirty list"</li>
      <li><span class="dot pending"></span>"Under way"</li>
    </ul>
  </div>
}

view Progress(allowance: Int, goal: Int) {
  <div class="progress">
    <p>
      <strong>"{allowance * 100 / goal}% of full volume"</strong>" "
      <span class="muted">"{allowance.with_commas()} of {goal.with_commas()} messages a day"</span>
    </p>
    <div class="trough"><div style.width="{height(allowance, goal)}%"></div></div>
  </div>
}

// Each day is two units wide, so that its middle is a whole number.
view Line(steps: List<Step>, top: Int) {
  live points = steps.map(step => "{step.day * 2 - 1},{top - step.allowance}").join(" ")

  <svg viewBox="0 0 {steps.size * 2} {top}" preserveAspectRatio="none" aria-hidden="true">
    <polygon points="1,{top} {@points} {steps.size * 2 - 1},{top}"/>
    <polyline points="{@points}"/>
  </svg>
}

view Column(step: Step, top: Int, has_label: Bool) {
  live state: Literal = if step.verdict is some(verdict) { verdict.name } else { "pending" }

  <a class="column" href="/ramp/{step.day}" aria-label={describe(step)} data-tip="{describe(step)}">
    <span class="bar {@state}" style.height="{height(step.sent else 0, top)}%"></span>
    <span class="dot {@state}" style.bottom="{height(step.allowance, top)}%"></span>
    if has_label { <span class="day">"{step.day}"</span> }
  </a>
}

fn describe(step: Step) -> Text {
  var text = "Day {step.day}: {step.allowance.with_commas()} allowed"
  if step.sent is some(sent) { text.add(", {sent.with_commas()} sent") }
  if step.bounced is some(bounced) { text.add(", {bounced.with_commas()} bounced") }
  text
}

fn height(messages: Int, top: Int) -> F64 { 100.0 * F64(messages) / F64(top) }

// The least round number that puts the top grid line at or above `highest`.
fn grid_spacing(highest: Int) -> Int {
  var scale = 1
  loop {
    for base in [25, 50, 75, 100, 150, 200] {
      if base * scale * grid_lines >= highest { return base * scale }
    }

    scale *= 10
  }
}

expect [100, 1_000, 1_100, 1_000_000].map(grid_spacing) == [25, 250, 500, 250_000]
