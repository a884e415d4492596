// The first screen, which shows the round that's under way.
import ../../src/account
import ../../src/bids
import ../../src/days
import ./cold_start { ColdStart }
import ./day_heading { DayHeading }
import ./layout { Shell }
import ./open_round { OpenRound }

view AuctionScreen() at "/" in Shell {
  live me = await Server.account.me()
  live current = await Server.days.current()
  live position = await Server.bids.mine()
  live bid_count = await Server.bids.count()

  <main class="flow">
    if @current is some(day) {
      <header><DayHeading day={day}/></header>
      <OpenRound day={day} position={@position} bid_count={@bid_count}/>
    } else {
      <ColdStart is_postmaster={@me.is_postmaster}/>
    }
  </main>
}
