// How the last day went, for someone who is about to bid on the next.
import ../../share/results { Verdict }
import ../../src/ramp { Step }

pub view Recap(last: Step, allowance: Int) {
  verdict = last.verdict else return
  price = last.price else return

  <div class="alert recap {verdict.tone}">
    <p>
      "Day {last.day} {happened(verdict)}{change(last.allowance, allowance)}. "
      "Room sold for {price.with_noun("credit", "credits")} per 100. "
      <a href="/ramp/{last.day}">"See its results"</a>
    </p>
  </div>
}

table happened(verdict: Verdict) -> Str {
  :clean  => "was clean"
  :dirty  => "had a dirty list"
  :unsent => "had no mail"
}

fn change(was: Int, now: Int) -> Text {
  if now == was { return ", and the allowance stays at {now.with_commas()}" }

  verb = if now > was { "rose" } else { "fell" }
  ", so the allowance {verb} from {was.with_commas()} to {now.with_commas()}"
}

expect change(1_000, 1_500) == ", so the allowance rose from 1,000 to 1,500"
expect change(100, 100) == ", and the allowance stays at 100"
