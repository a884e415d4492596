// A day's title, and how far its round has got.
import locale
import ../../src/days { Day, Stage }

table stage_title(stage: Stage) -> Str {
  :bidding => "Bidding is open"
  :sending => "Winners are sending"
  :settled => "Results are in"
}

pub view DayHeading(day: Day) {
  <hgroup>
    <h1>"Day {day.number} " <span class="stage">{stage_title(day.stage)}</span></h1>
    <p>
      if day.closed_at is some(at) {
        "The bids were opened on {locale.date_time(at)}."
      } else {
        "Bid for room on the next sending day. The highest bids win, and all pay one price."
      }
    </p>
  </hgroup>
}
