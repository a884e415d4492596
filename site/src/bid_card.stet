// Where a member places, changes or withdraws their sealed bid.
import calls
import editing
import editing { Draft }
import icons { Icon }
import widgets/toasts
import ../../share/orders
import ../../share/orders { Kind }
import ../../share/standing { Plan }
import ../../share/terms { Bid, cost, deposit_for }
import ../../src/bids { Position }
import ./layout { Field, Figure }

pub view BidCard(day: Int, allowance: Int, position: Position) {
  var draft = Draft.of(position.bid.map(bid => orders.from_bid(bid, position.standing)))
  live is_too_large = (@draft.kind.ordinary.value() else 0) > allowance
  live is_standing = @draft.kind.standing.is_on()

  // What saving the form would seal for the day. It doesn't wait for the mailing's name.
  live messages: terms.Messages = if @is_standing {
    days_messages(@draft.kind.standing.value(), @draft.price.value(), allowance, position.balance)
      else 0
  } else {
    @draft.kind.ordinary.value() else 0
  }

  live is_too_dear =
    @messages == 0 and @draft.kind.standing.value() is not none and @draft.price.value() is not none

  live is_sealed = position.bid is some(bid)
    and @draft.value() == orders.from_bid(bid, position.standing)
    and @messages == bid.messages

  // The number that's been typed moves to the field that's now shown.
  fn switch_kind() {
    typed = copy @draft.kind
    if @is_standing {
      choose_ordinary(edit @draft.kind, typed.standing.left.text())
    } else {
      choose_standing(edit @draft.kind, typed.ordinary.text())
    }

    editing.enter(edit @draft.kind.standing.daily_limit, typed.standing.daily_limit.text())
  }

  // A blank form has no kind, until a number of messages is typed. With a handler on that field
  // instead, a reload would no longer put its typing back.
  task begin_ordinary {
    run while @draft.kind.text().is_empty() and not @draft.kind.ordinary.text().is_empty()

    choose_ordinary(edit @draft.kind, copy @draft.kind.ordinary.text())
  }

  <form
    class="card"
    edits={edit @draft}
    key={day}
    on.submit={
      await Server.bids.place(day, form)
      toasts.show("Your bid for day {day} is sealed.", kind: :success)
    }
  >
    <div class="row">
      <h2>"Your bid"</h2>
      if position.bid is some(sealed) {
        if @is_sealed {
          <span class="badge success end"><Icon name={icons.lock}/>"Sealed"</span>
        } else {
          <span class="badge warning end">
            "Still sealed: {sealed.messages.with_commas()} at {sealed.price}"
          </span>
        }
      }
    </div>
    <Field label="Mailing" value={edit @draft.mailing} placeholder="Spring newsletter" required/>
    <div class="pair">
      if @is_standing {
        <Field
          label="Left to send"
          type="number"
          min="1"
          value={edit @draft.kind.standing.left}
          required
        />
      } else {
        <Field
          label="Messages"
          type="number"
          min="100"
          step="100"
          aria-describedby="bid-limit"
          value={edit @draft.kind.ordinary}
          required
        />
      }
      <Field label="Credits per 100" type="number" min="1" value={edit @draft.price} required/>
    </div>
    if not @is_standing {
      <p id="bid-limit" class={if @is_too_large { "danger" } else { "muted" }}>
        "You can bid for up to {allowance.with_commas()} messages."
      </p>
    }
    <label>
      <input
        type="checkbox"
        checked={@is_standing}
        form-part={edit @draft.kind}
        on.change={switch_kind()}
      />
      "Keep bidding until it's sent"
    </label>
    if @is_standing {
      <Field
        label="Daily limit (optional)"
        type="number"
        min="100"
        step="100"
        value={edit @draft.kind.standing.daily_limit}
      />
      <p class="muted">
        "Others aren't shown that it's standing, but they may infer it. Each day's bid is in the public count, and repeats a price that the last close showed."
      </p>
      <p id="days-bid" role="status" class.danger={@is_too_dear}>
        if @is_too_dear {
          "You can't pledge even 100 messages at that price."
        } else if @messages > 0 {
          <strong>
            "On day {day} it {if @is_sealed { "asks" } else { "would ask" }} for {@messages.with_commas()} messages."
          </strong>
        }
      </p>
    }
    <Pledge messages={@messages} price={@draft.price.value()} balance={position.balance}/>
    <footer>
      if position.bid is some(sealed) {
        if position.standing is none { <WithdrawButton day={day} bid={sealed}/> }
        <button class="primary">"Change bid"</button>
      } else {
        <button class="primary"><Icon name={icons.lock}/>"Seal bid"</button>
      }
    </footer>
  </form>
}

// Choosing a kind takes a whole value, which what was typed then replaces.
fn choose_ordinary(edit kind: Draft<Kind>, messages: Str) {
  kind.set(:ordinary(terms.block_size))
  editing.enter(edit kind.ordinary, messages)
}

fn choose_standing(edit kind: Draft<Kind>, left: Str) {
  kind.set(:standing(Plan { left: 1, daily_limit: none }))
  editing.enter(edit kind.standing.left, left)
}

fn days_messages(plan: Plan?, price: terms.Price?, allowance: Int, balance: Int) -> terms.Volume? {
  plan?.messages_for(try price, allowance, balance)
}

// Adds up what the bid that's being typed could take from the member's balance.
view Pledge(messages: terms.Messages, price: terms.Price?, balance: Int) {
  live most_paid = if price is some(offered) { cost(messages, offered) } else { 0 }
  live pledge = @most_paid + deposit_for(messages)

  <dl class="tally">
    <Figure label="The most you'd pay" value={@most_paid}/>
    <Figure label="Deposit against bounces" value={deposit_for(messages)}/>
    <div class="sum" class.danger={@pledge > balance}>
      <dt>"Pledge"</dt>
      <dd>"{@pledge.with_commas()} of your {balance.with_commas()} credits"</dd>
    </div>
  </dl>
  if balance == 0 {
    <p class="alert">"To bid, you need a grant of credits from the pot."</p>
  }
}

view WithdrawButton(day: Int, bid: Bid) {
  live decision = calls.deciding_on(bid)

  <button type="button" class="ghost" on.click={await Server.bids.withdraw(day, @decision.seen)}>
    "Withdraw"
  </button>
}
