// Every bid of a closed round, and how it fared.
import extra/data_table
import ../../share/results { Outcome, Verdict }
import ../../src/days { Day, Placing }
import ./gauge { Swatch }

pub view PlacingsTable(day: Day) {
  live is_unsettled = day.stage is not :settled
  live columns = [
    data_table.column("name", "Member", cell_class: "wrap"),
    data_table.column("bid.price", "Offer per 100", width: 140),
    data_table.column("bid.messages", "Asked"),
    data_table.column("awarded", "Won"),
    data_table.column("paid", "Paid"),
    data_table.column("deposit", "Deposit"),
    data_table.column("bounced", "Bounced", hidden: @is_unsettled, numeric: true, has_data: false),
    data_table.column("result", "Result", has_data: false),
  ]
  live table = data_table.table(day.placings, placing => placing.member_id, @columns)

  <data_table.Table table={@table} label="Bids" class="placings">
    view cell(placing, field) {
      match field {
        "name" => <Bidder placing={placing}/>
        "bid.price" => "{placing.bid.price.with_commas()}"
        "bid.messages" => "{placing.bid.messages.with_commas()}"
        "awarded" => "{placing.awarded.with_commas()}"
        "paid" => "{placing.paid.with_commas()}"
        "deposit" => "{placing.deposit.with_commas()}"
        "bounced" => "{bounces(placing.outcome)}"
        else => <Fate placing={placing}/>
      }
    }
  </data_table.Table>
  if day.placings.size > 10 { <data_table.Footer table={@table}/> }
}

fn bounces(outcome: Outcome?) -> Text {
  report = outcome?.report else return "–"
  "{report.bounced.with_commas()} of {report.sent.with_commas()}"
}

pub view Bidder(placing: Placing) {
  <div class="bidder">
    <Swatch rank={if placing.awarded > 0 { some(placing.rank) } else { none }}/>
    <div><b>{placing.name}</b>" "<small class="muted">{placing.bid.mailing}</small></div>
  </div>
}

view Fate(placing: Placing) {
  if placing.outcome is some(outcome) {
    <OutcomeText outcome={outcome}/>
  } else if placing.awarded == placing.bid.messages {
    <span class="badge success">"Filled"</span>
  } else if placing.awarded > 0 {
    <span class="badge warning">"Partly filled"</span>
  } else {
    <span class="badge">"No room"</span>
  }
}

pub view OutcomeText(outcome: Outcome) {
  <span>
    <VerdictBadge verdict={outcome.verdict}/>
    if outcome.forfeit > 0 {
      " {outcome.forfeit.with_commas()} lost"
    } else {
      " {outcome.refund.with_commas()} back"
    }
    if outcome.share > 0 { ", plus {outcome.share.with_commas()}" }
  </span>
}

pub view VerdictBadge(verdict: Verdict) {
  <span class="badge {verdict.tone}">{verdict.label}</span>
}
