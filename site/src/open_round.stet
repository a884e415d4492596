// A round whose bids are still sealed.
import icons { Icon }
import ../../src/bids { Position }
import ../../src/days { Day }
import ./bid_card { BidCard }
import ./gauge { Band, Gauge }

pub view OpenRound(day: Day, position: Position, bid_count: Int) {
  live own_band: List<Band> = if position.bid is some(bid) {
    [Band { label: "Your bid", messages: bid.messages, rank: none }]
  } else {
    []
  }

  <div class="floor">
    <div class="panel">
      <Gauge allowance={day.allowance} bands={@own_band}>
        <strong>{day.allowance.with_commas()}</strong>
        <span>"messages up for bids"</span>
      </Gauge>
      <div class="envelopes">
        <div aria-hidden="true">
          for i in 0..bid_count key i { <Icon name={icons.mail}/> }
        </div>
        <p role="status">
          if bid_count == 0 {
            "No bids yet"
          } else {
            "{bid_count.with_noun("sealed bid", "sealed bids")}"
          }
        </p>
        <small class="muted">"Not even the postmaster can read them before closing."</small>
      </div>
    </div>
    <BidCard day={day.number} allowance={day.allowance} position={position}/>
  </div>
}
