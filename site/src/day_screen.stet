// The record of one day.
import icons { Icon }
import ../../src/account
import ../../src/days
import ./closed_round { ClosedRound }
import ./day_heading { DayHeading }
import ./layout { Shell }

view DayScreen(number: Int) at "/ramp/{number}" in Shell {
  live me = await Server.account.me()
  live day = await Server.days.one(number)

  <title>"Day {number}"</title>
  <main class="flow">
    <header>
      <DayHeading day={@day}/>
      if number > 1 {
        <a class="button ghost" href="/ramp/{number - 1}">
          <Icon name={icons.chevron_left}/>"Day {number - 1}"
        </a>
      }
      if @day.stage is :settled {
        <a class="button ghost" href="/ramp/{number + 1}">
          "Day {number + 1}"<Icon name={icons.chevron_right}/>
        </a>
      }
    </header>
    if @day.stage is :bidding {
      <div class="empty">
        <p>"The bids for these {@day.allowance.with_commas()} messages are still sealed."</p>
        <a class="button primary" href="/">"Go to the auction"</a>
      </div>
    } else {
      <ClosedRound day={@day} my_id={@me.id}/>
    }
  </main>
}
