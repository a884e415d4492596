// A round whose bids have been opened.
import ../../share/bounces
import ../../share/terms { Messages }
import ../../src/days { Day, Placing }
import ./gauge { Band, Gauge, Swatch }
import ./layout { Figure }
import ./placings_table { PlacingsTable }

// `my_left` is what's left to send of the viewer's standing bid.
pub view ClosedRound(day: Day, my_id: Str, my_left: Messages? = none) {
  live winners = day.placings.filter(placing => placing.awarded > 0)
  live bands =
    @winners.map(winner => Band { label: winner.name, messages: winner.awarded, rank: winner.rank })

  <div class="floor">
    <div class="panel">
      <Gauge allowance={day.allowance} bands={@bands}>
        <strong>{@winners.sum(winner => winner.awarded).with_commas()}</strong>
        <span>"of {day.allowance.with_commas()} awarded"</span>
      </Gauge>
      <ul class="legend">
        for winner in @winners {
          <li><Swatch rank={winner.rank}/>"{winner.name} "<b>{winner.awarded.with_commas()}</b></li>
        }
      </ul>
    </div>
    <div class="card stack">
      if day.placings.first_where(placing => placing.member_id == my_id) is some(mine) {
        <OwnPlacing placing={mine} left={my_left}/>
      } else {
        <NoBid day={day}/>
      }
      <RoundFigures day={day}/>
    </div>
  </div>
  <section>
    <h2>"The bids, highest first"</h2>
    <PlacingsTable day={day}/>
  </section>
}

view NoBid(day: Day) {
  <h2>"You didn't bid on this day"</h2>
  if day.stage is :sending {
    <p>
      "The winners are sending now. Once the postmaster enters their results, bidding opens for day {day.number + 1}, and you can bid on the Auction page."
    </p>
    <p class="muted">
      "If your mailing needs more than a day, choose “Keep bidding until it's sent”, and you'll only have to bid once."
    </p>
  } else {
    <p>
      "Its results are in, and the warm-up has moved on. You can bid on the "
      <a href="/">"Auction page"</a>
      " whenever bidding is open."
    </p>
  }
}

view OwnPlacing(placing: Placing, left: Messages?) {
  live bid = placing.bid

  <hgroup>
    <h2>
      if placing.awarded == 0 {
        "You didn't win any room"
      } else {
        "You won room for {placing.awarded.with_commas()} messages"
      }
    </h2>
    <p>
      "You asked for {@bid.messages.with_commas()} for “{@bid.mailing}”, at up to {@bid.price} per 100."
    </p>
  </hgroup>
  if placing.awarded > 0 {
    <dl class="tally own">
      <Figure label="You paid" value={placing.paid}/>
      if placing.outcome is some(outcome) {
        <Figure
          label={if outcome.forfeit > 0 { "Deposit lost" } else { "Deposit returned" }}
          value={placing.deposit}
        />
        if outcome.share > 0 {
          <Figure label="Your share of lost deposits" value={outcome.share}/>
        }
      } else {
        <Figure label="Deposit held" value={placing.deposit}/>
        for limit in bounces.limits_for(placing.awarded, left) key limit.messages {
          <Figure label={limit.label} value={limit.bounces}/>
        }
      }
    </dl>
    if placing.outcome is none { <p class="muted">{bounces.rule}</p> }
  }
}

view RoundFigures(day: Day) {
  <dl class="figures">
    if day.price is some(price) { <Figure label="Price per 100" value={price}/> }
    <Figure label="Messages asked for" value={day.placings.sum(placing => placing.bid.messages)}/>
    <Figure label="Credits paid to the pot" value={day.placings.sum(placing => placing.paid)}/>
    <Figure
      label="Credits put up as deposits"
      value={day.placings.sum(placing => placing.deposit)}
    />
  </dl>
}
