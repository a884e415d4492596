// Where a member places, changes or withdraws their sealed bid.
import calls
import editing { Draft }
import icons { Icon }
import widgets/toasts
import ../../share/orders
import ../../share/terms { Bid, cost, deposit_for }
import ../../src/bids { Position }
import ./layout { Field, Figure }

pub view BidCard(day: Int, allowance: Int, position: Position) {
  var draft = Draft.of(position.bid.map(bid => orders.behind(bid, position.standing)))
  live is_too_large = (@draft.messages.value() else 0) > allowance

  <form
    class="card"
    edits={edit @draft}
    key={day}
    on.submit={
      await Server.bids.place(day, form)
      toasts.show("Your bid for day {day} is sealed.", kind: :success)
    }
  >
    <div class="row">
      <h2>"Your bid"</h2>
      if position.bid is some(sealed) {
        if @draft.value()?.as_ordinary() == sealed {
          <span class="badge success end"><Icon name={icons.lock}/>"Sealed"</span>
        } else {
          <span class="badge warning end">
            "Still sealed: {sealed.messages.with_commas()} at {sealed.price}"
          </span>
        }
      }
    </div>
    <Field label="Mailing" value={edit @draft.mailing} placeholder="Spring newsletter" required/>
    <div class="pair">
      <Field
        label="Messages"
        type="number"
        min="100"
        step="100"
        aria-describedby="bid-limit"
        value={edit @draft.messages}
        required
      />
      <Field label="Credits per 100" type="number" min="1" value={edit @draft.price} required/>
    </div>
    <p id="bid-limit" class={if @is_too_large { "danger" } else { "muted" }}>
      "You can bid for up to {allowance.with_commas()} messages."
    </p>
    <Pledge
      messages={@draft.messages.value() else 0}
      price={@draft.price.value()}
      balance={position.balance}
    />
    <footer>
      if position.bid is some(sealed) {
        <WithdrawButton day={day} bid={sealed}/>
        <button class="primary">"Change bid"</button>
      } else {
        <button class="primary"><Icon name={icons.lock}/>"Seal bid"</button>
      }
    </footer>
  </form>
}

// Adds up what the bid that's being typed could take from the member's balance.
view Pledge(messages: terms.Messages, price: terms.Price?, balance: Int) {
  live most_paid = if price is some(offered) { cost(messages, offered) } else { 0 }
  live pledge = @most_paid + deposit_for(messages)

  <dl class="tally">
    <Figure label="The most you'd pay" value={@most_paid}/>
    <Figure label="Deposit against bounces" value={deposit_for(messages)}/>
    <div class="sum" class.danger={@pledge > balance}>
      <dt>"Pledge"</dt>
      <dd>"{@pledge.with_commas()} of your {balance.with_commas()} credits"</dd>
    </div>
  </dl>
  if balance == 0 {
    <p class="alert">"To bid, you need a grant of credits from the pot."</p>
  }
}

view WithdrawButton(day: Int, bid: Bid) {
  live decision = calls.deciding_on(bid)

  <button type="button" class="ghost" on.click={await Server.bids.withdraw(day, @decision.seen)}>
    "Withdraw"
  </button>
}
