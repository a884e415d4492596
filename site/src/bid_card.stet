// Where a member places, changes or withdraws their sealed bid.
import calls
import editing { Draft }
import icons { Icon }
import widgets/toasts
import ../../share/orders
import ../../share/orders { Kind }
import ../../share/terms { Bid, Messages, Price, cost, deposit_for }
import ../../src/bids { Position }
import ./bid_kind
import ./layout { Field, Figure }

// Each field is tied to the draft here. If a part of the draft is passed to another view, a bid
// from another window can bring up a needless notice that typing wasn't saved.
pub view BidCard(day: Int, allowance: Int, position: Position) {
  live saved = position.bid.map(bid => orders.from_bid(bid, position.standing))
  var draft = Draft.of(@saved)
  live is_standing = @draft.kind.standing.is_on()
  live kind = @draft.kind.value()
  live price = @draft.price.value()

  // What saving the form would seal for the day. It doesn't wait for the mailing's name.
  live messages = days_messages(@kind, @price, allowance, position.balance) else 0
  live is_sealed = @draft.value() == @saved and @messages == position.bid?.messages
  live is_too_dear = @kind is not none and @price is not none and @messages == 0

  // With a handler on the field instead, a reload would no longer put its typing back.
  task choose_implied_kind {
    run while bid_kind.is_only_implied(@draft.kind)

    bid_kind.choose_implied(edit @draft.kind)
  }

  <form
    class="card"
    edits={edit @draft}
    key={day}
    on.submit={
      await Server.bids.place(day, form)
      toasts.show("Your bid for day {day} is sealed.", kind: :success)
    }
  >
    <Heading sealed={position.bid} is_in_form={@is_sealed}/>
    <Field label="Mailing" value={edit @draft.mailing} placeholder="Spring newsletter" required/>
    <div class="pair">
      if @is_standing {
        <CountField label="Left to send" value={edit @draft.kind.standing.left} required/>
      } else {
        <HundredsField
          label="Messages"
          aria-describedby="bid-limit"
          value={edit @draft.kind.ordinary}
          required
        />
      }
      <CountField label="Credits per 100" value={edit @draft.price} required/>
    </div>
    if not @is_standing {
      <OrdinaryNote messages={@messages} allowance={allowance}/>
    }
    <KeepBiddingBox
      checked={@is_standing}
      form-part={edit @draft.kind}
      on.change={bid_kind.switch(edit @draft.kind)}
    />
    if @is_standing {
      <HundredsField label="Daily limit (optional)" value={edit @draft.kind.standing.daily_limit}/>
      <StandingNote
        day={day}
        messages={@messages}
        is_too_dear={@is_too_dear}
        is_sealed={@is_sealed}
      />
    }
    <Pledge messages={@messages} price={@price} balance={position.balance}/>
    <Buttons day={day} position={position}/>
  </form>
}

fn days_messages(kind: Kind?, price: Price?, allowance: Int, balance: Int) -> Messages? {
  match try kind {
    :ordinary(messages) => messages
    :standing(plan) => try plan.messages_for(try price, allowance, balance)
  }
}

// `is_in_form` says that the form still holds the bid that's sealed.
view Heading(sealed: Bid?, is_in_form: Bool) {
  <div class="row">
    <h2>"Your bid"</h2>
    if sealed is some(bid) {
      if is_in_form {
        <span class="badge success end"><Icon name={icons.lock}/>"Sealed"</span>
      } else {
        <span class="badge warning end">
          "Still sealed: {bid.messages.with_commas()} at {bid.price}"
        </span>
      }
    }
  </div>
}

view CountField(label: Str, ...input) {<Field label={label} type="number" min="1" .../>}

view HundredsField(label: Str, ...input) {
  <Field label={label} type="number" min="100" step="100" .../>
}

view KeepBiddingBox(...input) {
  <label><input type="checkbox" .../>"Keep bidding until it's sent"</label>
}

// The limit on an ordinary bid.
view OrdinaryNote(messages: Messages, allowance: Int) {
  <p id="bid-limit" class={if messages > allowance { "danger" } else { "muted" }}>
    "You can bid for up to {allowance.with_commas()} messages."
  </p>
}

// What a standing bid gives away, and what it asks for on this day.
view StandingNote(day: Int, messages: Messages, is_too_dear: Bool, is_sealed: Bool) {
  <p class="muted">
    "Others aren't shown that it's standing, but they may infer it. Each day's bid is in the public count, and repeats a price that the last close showed."
  </p>
  <p id="days-bid" role="status" class.danger={is_too_dear}>
    if is_too_dear {
      "You can't pledge even 100 messages at that price."
    } else if messages > 0 {
      <strong>
        "On day {day} it {if is_sealed { "asks" } else { "would ask" }} for {messages.with_commas()} messages."
      </strong>
    }
  </p>
}

// Adds up what the bid that's being typed could take from the member's balance.
view Pledge(messages: Messages, price: Price?, balance: Int) {
  live most_paid = if price is some(offered) { cost(messages, offered) } else { 0 }
  live pledge = @most_paid + deposit_for(messages)

  <dl class="tally">
    <Figure label="The most you'd pay" value={@most_paid}/>
    <Figure label="Deposit against bounces" value={deposit_for(messages)}/>
    <div class="sum" class.danger={@pledge > balance}>
      <dt>"Pledge"</dt>
      <dd>"{@pledge.with_commas()} of your {balance.with_commas()} credits"</dd>
    </div>
  </dl>
  if balance == 0 {
    <p class="alert">"To bid, you need a grant of credits from the pot."</p>
  }
}

// A standing bid has its own button for stopping it, in standing_status.stet.
view Buttons(day: Int, position: Position) {
  <footer>
    if position.bid is some(sealed) {
      if position.standing is none { <WithdrawButton day={day} bid={sealed}/> }
      <button class="primary">"Change bid"</button>
    } else {
      <button class="primary"><Icon name={icons.lock}/>"Seal bid"</button>
    }
  </footer>
}

view WithdrawButton(day: Int, bid: Bid) {
  live decision = calls.deciding_on(bid)

  <button type="button" class="ghost" on.click={await Server.bids.withdraw(day, @decision.seen)}>
    "Withdraw"
  </button>
}
