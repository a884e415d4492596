// The first screen, which shows the round that's under way.
import icons { Icon }
import widgets/dialog
import ../../src/account
import ../../src/bids
import ../../src/days
import ../../src/ramp
import ../../src/rounds
import ./closed_round { ClosedRound }
import ./cold_start { ColdStart }
import ./day_heading { DayHeading }
import ./layout { Shell }
import ./open_round { OpenRound }
import ./ramp_chart { RampChart }
import ./recap { Recap }
import ./standing_status { StandingStatus }

view AuctionScreen() at "/" in Shell {
  live me = await Server.account.me()
  live current = await Server.days.current()
  live position = await Server.bids.mine()
  live bid_count = await Server.bids.count()
  live so_far = await Server.ramp.so_far()

  <main class="flow">
    if @current is some(day) {
      <header>
        <DayHeading day={day}/>
        if @me.is_postmaster and day.stage is :bidding {
          <CloseButton day={day.number} disabled={@bid_count == 0}/>
        }
        if @me.is_postmaster and day.stage is :sending {
          <a class="button primary" href="/ramp/{day.number}/results">"Enter results"</a>
        }
      </header>
      <StandingStatus day={day.number} position={@position}/>
      if day.stage is :bidding {
        if @so_far.steps.first_where(step => step.day == day.number - 1) is some(last) {
          <Recap last={last} allowance={day.allowance}/>
        }
        <OpenRound day={day} position={@position} bid_count={@bid_count}/>
      } else {
        <ClosedRound day={day} my_id={@me.id} my_left={@position.standing?.left}/>
      }
      <section><h2>"How far the server has come"</h2><RampChart ramp={@so_far}/></section>
    } else {
      <ColdStart is_postmaster={@me.is_postmaster}/>
    }
  </main>
}

view CloseButton(day: Int, ...button) {
  <button
    on.click={
      // Another postmaster may move on to the next day while this one is being asked.
      asked_day = day
      detail = "The winners will be charged and mailed, and everyone will see every bid. This can't be undone."
      if await dialog.confirm("Close day {asked_day}?", detail: detail, accept: "Open the bids") {
        await Server.rounds.close(asked_day)
      }
    }
    ...
  >
    <Icon name={icons.gavel}/>"Close the round"
  </button>
}
