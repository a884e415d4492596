// What's shown before the first round.
import ../../src/rounds
import ./gauge { Gauge }
import ./layout { Field }

pub view ColdStart(is_postmaster: Bool) {
  <header>
    <hgroup>
      <h1>"The server is still cold"</h1>
      <p>"Bidding opens when the postmaster sets the first day's allowance."</p>
    </hgroup>
  </header>
  <div class="floor">
    <div class="panel">
      <Gauge allowance={0} bands={[]}><strong>"0"</strong><span>"messages a day"</span></Gauge>
    </div>
    if is_postmaster { <StartForm/> }
  </div>
}

view StartForm() {
  <form class="card" on.submit={await Server.rounds.start(form)}>
    <h2>"Start the warm-up"</h2>
    <p class="muted">
      "Both figures are messages a day, in multiples of 100. The goal is the server's full volume, and you can change it later."
    </p>
    <Field label="First allowance" name="allowance" inputmode="numeric" value="1000" required/>
    <Field label="Goal" name="goal" inputmode="numeric" value="50000" required/>
    <p class="muted">
      "To bid, members need "
      <a href="/people">"an invitation"</a>
      " and "
      <a href="/credits">"some credits"</a> "."
    </p>
    <footer><button class="primary">"Open day 1"</button></footer>
  </form>
}
