// A member's own standing bid, or how their last one ended.
import calls
import icons { Icon }
import widgets/toasts
import ../../share/standing { Ending, Reason, Standing }
import ../../share/terms { Bid }
import ../../src/bids { Position }

pub view StandingStatus(day: Int, position: Position) {
  if position.standing is some(standing) {
    <Running key={day} day={day} standing={standing} sealed={position.bid}/>
  } else if position.ending is some(ending) {
    <p class="alert ending {if ending.left == 0 { "success" } else { "warning" }}" role="status">
      {how_it_ended(ending)}
    </p>
  }
}

view Running(day: Int, standing: Standing, sealed: Bid?) {
  live decision = calls.deciding_on(standing)

  <div class="card stack standing">
    <h2><Icon name={icons.repeat}/>"Your standing bid for “{standing.mailing}”"</h2>
    <dl>
      <div><dt>"Left to send"</dt><dd>{standing.left.with_commas()}</dd></div>
      <div><dt>"Credits per 100"</dt><dd>{standing.price.with_commas()}</dd></div>
      <div><dt>"Daily limit"</dt><dd>{standing.daily_limit?.with_commas() else "None"}</dd></div>
    </dl>
    <div class="row">
      <p class="muted">
        if sealed is some(bid) {
          "Its bid for day {day} is sealed, for {bid.messages.with_commas()} messages. Stopping it withdraws that bid."
        } else {
          "What you send on day {day} comes off when the results are in. If you stop it, you keep any room that you've won."
        }
      </p>
      <button
        class="end"
        on.click={
          await Server.bids.stop(@decision.seen)
          toasts.show("Your standing bid is stopped.", kind: :success)
        }
      >
        "Stop bidding"
      </button>
    </div>
  </div>
}

fn how_it_ended(ending: Ending) -> Text {
  left = if ending.left == 0 { "nothing" } else { ending.left.with_noun("message", "messages") }
  "Your standing bid for “{ending.mailing}” ended because {cause(ending.reason)}, with {left} left."
}

table cause(reason: Reason) -> Str {
  :all_sent     => "it's all sent"
  :dirty_list   => "its list was dirty"
  :nothing_sent => "it won room and nothing was sent"
  :disabled     => "your account was disabled"
  :no_credits   => "you lacked the credits to pledge 100 messages"
}
