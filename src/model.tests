// The house rules, written as plainly as possible from README.md. It uses none of the server's
// calculations or constants, so that a slip in one of those shows up as a disagreement.
import ../share/movements { Movement }

// A standing bid has a `plan`, from which its `blocks` are worked out.
pub data Offer { member: Int, blocks: Int, price: Int, plan: Plan? = none }
pub data Plan { left: Int, limit: Int? }
pub data Sending { member: Int, sent: Int, bounced: Int }

// One call. A member is an index into `Model.accounts`, and `was` is what the caller's window
// shows.
pub type Step =
  | grant(member: Int, amount: Int)
  | give_back(member: Int, amount: Int)
  | place(day: Int, was: Offer?, offer: Offer)
  | withdraw(day: Int, was: Offer)
  | stop(was: Offer)
  | set_goal(was: Int, goal: Int)
  | set_disabled(member: Int, is_disabled: Bool)
  | reclaim(member: Int)
  | close(day: Int)
  | enter(day: Int, lines: List<Sending>)

pub data Account {
  name: Text,
  balance: Int = 0,
  deposit: Int = 0,
  is_disabled: Bool = false,
  ending: Text = "",
}

pub data Placing { offer: Offer, won: Int = 0, result: Text = "" }

pub data Model {
  accounts: List<Account>,
  allowance: Int,
  goal: Int,
  pot: Int = 100_000,
  day: Int = 1,
  offers: List<Offer> = [],      // the open round's, oldest first
  placings: List<Placing> = [],  // the closed round's, best first
  waiting: List<Offer> = [],     // the closed round's standing bids, oldest first
  price: Int = 0,
  records: List<Text> = [],  // one for each day that's over
  ledger: List<Text> = [],
  mails: List<Text> = [],  // each one's reader and winner, and then its figures in order
}

pub fn Model.is_bidding(self) -> Bool { @placings.is_empty() }

pub fn Model.offer_of(self, member: Int) -> Offer? {
  copy @offers.first_where(offer => offer.member == member)
}

pub fn Model.standing_of(self, member: Int) -> Offer? {
  copy (@offers + @waiting).first_where(offer => offer.member == member and offer.plan is not none)
}

// Returns whether the step is accepted. If it isn't, nothing changes.
pub fn Model.apply(edit self, step: Step) -> Bool {
  match step {
    :grant(member, amount) => {
      if @accounts[member].is_disabled or amount > @pot { return false }
      @record(member, :grant, amount, balance: amount)
    }
    :give_back(member, amount) => {
      spare = @accounts[member].balance - (@offer_of(member).map(pledge) else 0)
      if @accounts[member].is_disabled or amount > spare { return false }
      @record(member, :gift, amount, balance: -amount)
    }
    :place(day, was, asked) => {
      offer = @worked_out(asked)
      if not @may_bid(offer.member, day) { return false }
      if @offer_of(offer.member).map(as_typed) != was.map(as_typed) { return false }
      if offer == @offer_of(offer.member) { return true }
      if offer.blocks == 0 { return false }
      if offer.blocks * 100 > @allowance { return false }
      if pledge(offer) > @accounts[offer.member].balance { return false }
      @offers.retain(other => other.member != offer.member)
      @offers.push(offer)
      @accounts[offer.member].ending = ""
    }
    :withdraw(day, was) => {
      if not @may_bid(was.member, day) { return false }
      if @offer_of(was.member) is some(offer)
          and (offer.blocks, offer.price) != (was.blocks, was.price) {
        return false
      }

      @offers.retain(other => other.member != was.member)
    }
    :stop(was) => {
      if @accounts[was.member].is_disabled { return false }
      offer = @standing_of(was.member) else return @offer_of(was.member) is none
      if offer.price != was.price or offer.plan?.limit != was.plan?.limit { return false }
      @offers.retain(other => other.member != was.member)
      @waiting.retain(other => other.member != was.member)
    }
    :set_goal(was, goal) => {
      if @goal != was or goal < @allowance { return false }
      @goal = goal
    }
    :set_disabled(member, is_disabled) => @accounts[member].is_disabled = is_disabled
    :reclaim(member) => {
      if not @accounts[member].is_disabled or not @offers.is_empty() { return false }
      balance = @accounts[member].balance
      @record(member, :reclaim, balance, balance: -balance)
    }
    :close(day) => {
      if day != @day or @offers.is_empty() { return false }
      @close()
      @mail_winners()
    }
    :enter(day, lines) => {
      if day != @day or not @are_possible(lines) { return false }
      @settle(lines)
      @carry_on(lines)
    }
  }

  true
}

fn pledge(offer: Offer) -> Int { offer.blocks * (offer.price + 5) }

fn as_typed(offer: Offer) -> Offer {
  if offer.plan is none { offer } else { Offer { ..offer, blocks: 0 } }
}

// A standing bid asks for one more block until one of its four limits stops it.
fn Model.worked_out(self, offer: Offer) -> Offer {
  plan = offer.plan else return offer
  var blocks = 0
  while blocks * 100 < plan.left
      and blocks * 100 != plan.limit
      and blocks * 100 < @allowance
      and (blocks + 1) * (offer.price + 5) <= @accounts[offer.member].balance {
    blocks += 1
  }

  Offer { ..offer, blocks }
}

fn Model.may_bid(self, member: Int, day: Int) -> Bool {
  day == @day and @is_bidding() and not @accounts[member].is_disabled
}

fn Model.record(
  edit self,
  member: Int,
  movement: Movement,
  amount: Int,
  balance: Int = 0,
  deposit: Int = 0,
  day: Int = 0,
) {
  if amount == 0 { return }
  @accounts[member].balance += balance
  @accounts[member].deposit += deposit
  @pot -= balance + deposit
  line = "{@accounts[member].name} {movement.name} {amount}"
  @ledger.push(if day == 0 { line } else { "{line} on day {day}" })
}

// Hands out the allowance a block at a time.
fn Model.close(edit self) {
  for price in reverse 1..=1_000 {
    for offer in @offers.filter(it => it.price == price) { @placings.push(Placing { offer }) }
  }

  @waiting = @offers.filter(it => it.plan is not none)
  @offers.clear()
  for _ in 0..@allowance / 100 {
    if @placings.find_where(it => it.won < it.offer.blocks) is some(at) { @placings[at].won += 1 }
  }

  @price = @placings.first_where(it => it.won < it.offer.blocks)?.offer.price else 1
  for Placing { offer, won, .. } in copy @placings {
    @record(offer.member, :payment, won * @price, balance: -won * @price, day: @day)
    @record(offer.member, :hold, won * 5, balance: -won * 5, deposit: won * 5, day: @day)
  }
}

// The first account is the postmaster's. Her copies say nothing of a standing bid.
fn Model.mail_winners(edit self) {
  for Placing { offer, won, .. } in @placings {
    Account { name, is_disabled, .. } = @accounts[offer.member]
    if won == 0 or is_disabled { continue }

    var figures = "{name} {@day} {won * 100}"
    if offer.blocks > won { figures.add(" {offer.blocks * 100}") }
    figures.add(" {@price} {won * @price} {won * 5} {won * 2}")
    if offer.member != 0 { @mails.push("to {@accounts[0].name}: {figures} 2%") }
    if offer.plan is some(plan) and plan.left < won * 100 {
      figures.add(" {plan.left} {plan.left / 50}")
    }

    figures.add(" 2%")
    if offer.plan is some(plan) {
      figures.add(if plan.left > won * 100 { " {plan.left - won * 100}" } else { " nothing" })
    }

    @mails.push("to {name}: {figures}")
  }
}

fn Model.are_possible(self, lines: [Sending]) -> Bool {
  winners = @placings.filter(it => it.won > 0)
  if @is_bidding() or lines.size != winners.size { return false }
  for i, line in lines {
    if line.member != winners[i].offer.member { return false }
    if line.sent > winners[i].won * 100 or line.bounced > line.sent { return false }
  }

  true
}

fn Sending.is_dirty(self) -> Bool { @bounced > @sent / 50 }
fn Sending.is_clean(self) -> Bool { @sent > 0 and not @is_dirty() }

fn Model.settle(edit self, lines: [Sending]) {
  lost = lines.sum(line => if line.is_dirty() { @accounts[line.member].deposit } else { 0 })
  for line in lines {
    held = @accounts[line.member].deposit
    back = if line.is_dirty() { 0 } else { held }
    share = if line.is_clean() { lost / lines.count(it => it.is_clean()) } else { 0 }
    @record(line.member, :refund, back, balance: back, deposit: -back, day: @day)
    @record(line.member, :forfeit, held - back, deposit: back - held, day: @day)
    @record(line.member, :share, share, balance: share, day: @day)
    for edit placing in @placings {
      if placing.offer.member != line.member { continue }
      placing.result = " {line.bounced}/{line.sent} back {back} lost {held - back} plus {share}"
    }
  }

  @records.push(@today())
  @placings.clear()
  @day += 1
  if lines.any(line => line.is_dirty()) {
    cut = @allowance * 3 / 4
    @allowance = max(100, cut - cut % 100)
  } else {
    var rise = 0
    while rise * 2 < lines.sum(line => line.sent) { rise += 100 }
    @allowance = min(@goal, @allowance + rise)
  }
}

fn Model.carry_on(edit self, lines: [Sending]) {
  for offer in replace(edit @waiting, []) {
    plan = offer.plan else panic("only standing bids wait")
    line = lines.first_where(it => it.member == offer.member)
    left = max(0, plan.left - (line?.sent else 0))
    next = @worked_out(Offer { ..offer, plan: Plan { ..plan, left } })
    reasons = [
      ("all_sent", left == 0),
      ("dirty_list", line?.is_dirty() == true),
      ("nothing_sent", line?.sent == 0),
      ("disabled", @accounts[offer.member].is_disabled),
      ("no_credits", next.blocks == 0),
    ]

    if reasons.first_where(it => it.1) is some((reason, _)) {
      @accounts[offer.member].ending = "{reason} with {left} left"
    } else {
      @offers.push(next)
    }
  }
}

// ## What members should be shown

pub fn Model.books(self) -> Text {
  var text = "pot {@pot}"
  for Account { name, balance, deposit, is_disabled, .. } in @accounts {
    if is_disabled and balance + deposit == 0 { continue }
    text.add(", {name} {balance}")
    if deposit > 0 { text.add("+{deposit}") }
  }

  text
}

pub fn Model.today(self) -> Text {
  var text = "day {@day} for {@allowance}"
  if not @is_bidding() { text.add(" at {@price}") }
  for Placing { offer, won, result } in @placings {
    text.add(
      ", {@accounts[offer.member].name} {won * 100} of {offer.blocks * 100} at {offer.price}"
    )
    text.add(" paid {won * @price}+{won * 5}{result}")
  }

  text
}

// What only this member is shown.
pub fn Model.position(self, member: Int) -> Text {
  var parts = List<Text>()
  if @offer_of(member) is some(offer) {
    parts.push("asks {offer.blocks * 100}, pledges {pledge(offer)}")
  }

  if @standing_of(member) is some(offer) and offer.plan is some(plan) {
    limit = if plan.limit is some(most) { ", {most} a day" } else { "" }
    parts.push("{plan.left} left at {offer.price}{limit}")
  }

  if not @accounts[member].ending.is_empty() { parts.push(@accounts[member].ending) }
  parts.join("; ")
}
