// Runs the real server through many days of drawn calls, beside the model in model.tests.
import calls { Edit, Seen }
import random
import server/scenarios { Checkpoint, TestClient, checkpoint, kill, start, wait }
import ../share/orders { Order }
import ../share/terms { Bid }
import ./bids
import ./credits
import ./days { Day }
import ./helpers/accounts { id_of, joined, signed_in }
import ./helpers/bidding { ordinary_order, placing, standing_order }
import ./helpers/reading { books, inbox, ledger_of, position }
import ./main { play }
import ./model { Account, Model, Offer, Plan, Sending, Step }
import ./people
import ./reports { Figures }
import ./rounds

with scenarios

// The members, in the order of the model's accounts. The first is the postmaster.
pub data Cast { clients: List<TestClient>, ids: List<Text> }

// Invites these members, and opens day 1.
pub fn begin(names: [Str], allowance: Int, goal: Int) -> (Cast, Model) {
  pat = signed_in("admin")
  pat.send(Server.rounds.start(allowance, goal))
  var cast = Cast { ids: [id_of(pat, "admin")], clients: [pat] }
  var model = Model { accounts: [Account { name: "Pat" }], allowance, goal }
  for name in names {
    cast.clients.push(joined(name))
    cast.ids.push(id_of(pat, name))
    model.accounts.push(Account { name })
  }

  (cast, model)
}

fn bid_of(offer: Offer) -> Bid {
  Bid { mailing: "News", messages: offer.blocks * 100, price: offer.price }
}

fn order_of(offer: Offer) -> Order {
  plan = offer.plan else return ordinary_order(offer.blocks * 100, offer.price)
  standing_order(plan.left, offer.price, plan.limit)
}

// Makes the step's call, and returns whether it was accepted. A server error is never an answer.
pub fn Cast.send(self, step: Step) -> Bool {
  pat = @clients[0]
  reply = match step {
    :grant(member, amount) => pat.post_call(Server.credits.grant([@ids[member]], amount))
    :give_back(member, amount) => @clients[member].post_call(Server.credits.give_back(amount))
    :place(day, was, offer) => {
      @clients[offer.member].post_call(placing(day, order_of(offer), was: was.map(order_of)))
    }
    :withdraw(day, was) => {
      @clients[was.member].post_call(Server.bids.withdraw(day, Seen.of(bid_of(was))))
    }
    :stop(was) => {
      seen = Seen.of(order_of(was).as_standing() else panic("it has a plan"))
      @clients[was.member].post_call(Server.bids.stop(seen))
    }
    :set_goal(was, goal) => pat.post_call(Server.rounds.set_goal(Edit.of(was, goal)))
    :set_disabled(member, is_disabled) => {
      pat.post_call(Server.people.set_disabled(@ids[member], is_disabled))
    }
    :reclaim(member) => pat.post_call(Server.credits.reclaim(@ids[member]))
    :close(day) => pat.post_call(Server.rounds.close(day))
    :enter(day, lines) => {
      figures =
        lines.map(it => Figures { member_id: @ids[it.member], sent: it.sent, bounced: it.bounced })
      pat.post_call(Server.reports.enter(day, figures))
    }
  }

  expect reply.status() < 500
  reply.status() == 200
}

// Takes the step in both, and compares what members are then shown.
pub fn Cast.take_step(edit self, edit model: Model, step: Step) {
  wait(1ms)  // so that no two bids are placed at the same moment
  expect (step, @send(step)) == (step, model.apply(step))
  if step is :set_disabled(member, false) {
    @clients[member] = signed_in(model.accounts[member].name)
  }

  expect @shows() == model_shows(model)
  for member, Account { name, is_disabled, .. } in model.accounts {
    if not is_disabled {
      expect (name, position(@clients[member])) == (name, model.position(member))
    }
  }
}

pub fn Cast.shows(self) -> Text {
  pat = @clients[0]
  today = pat.send(Server.days.current()) else panic("the warm-up has started")
  "{books(pat)}; {described(today)}; {pat.send(Server.bids.count())} sealed"
}

pub fn model_shows(model: Model) -> Text {
  "{model.books()}; {model.today()}; {model.offers.size} sealed"
}

fn described(day: Day) -> Text {
  var text = "day {day.number} for {day.allowance}"
  if day.price is some(price) { text.add(" at {price}") }
  for placing in day.placings {
    text.add(", {placing.name} {placing.awarded} of {placing.bid.messages} at {placing.bid.price}")
    text.add(" paid {placing.paid}+{placing.deposit}")
    if placing.outcome is some(it) {
      text.add(" {it.report.bounced}/{it.report.sent}")
      text.add(" back {it.refund} lost {it.forfeit} plus {it.share}")
    }
  }

  text
}

// Everyone's mail, as the model has it.
fn whole_mail(model: Model, since: Checkpoint) -> List<Text> {
  var mails = List<Text>()
  for member, Account { name, .. } in model.accounts {
    for mail in inbox(if member == 0 { "admin" } else { name }, since) {
      text = Text(mail.cut_text("Hello ").1 else panic("it greets its winner")).replace(",", "")
      words = text.words().list()
      figures = words.filter(it => it.to_int() is not none or it == "nothing" or it.ends_with("%"))
      mails.push("to {name}: {words[0]} {figures.join(" ")}")
    }
  }

  mails
}

// ## Drawing steps

// Prices are few, so that bids tie, and amounts are often just at a limit or just past it.
pub fn drawn_step(edit rng: random.Rng, model: Model) -> Step {
  member = rng.below(model.accounts.size)
  (account, was) = (model.accounts[member], model.offer_of(member))
  day = if rng.below(12) == 0 { model.day - 1 } else { model.day }
  blocks = 1 + rng.below(model.allowance / 100 + 1)
  all_in = (account.balance / blocks - 5 + rng.below(2)).clamp(1, 1_000)
  spare = account.balance - (was.map(offer => offer.blocks * (offer.price + 5)) else 0)
  plan = Plan {
    left: [1 + rng.below(3 * model.allowance), 100 * blocks][rng.below(2)],
    limit: [none, some(100 * (1 + rng.below(15)))][rng.below(2)],
  }

  match rng.below(23) {
    0 | 1 => :grant(member, 1 + rng.below(600))
    2 => :grant(member, max(1, min(100_000, model.pot + rng.below(2))))
    3 => :give_back(member, max(1, min(100_000, spare + rng.below(2))))
    4 => :withdraw(day, was else Offer { member, blocks, price: 1 })
    5 => :set_goal(model.goal, max(100, model.allowance + 100 * (rng.below(20) - 2)))
    6 if member > 0 => :set_disabled(member, not account.is_disabled)
    7 => :reclaim(model.accounts.find_where(it => it.is_disabled) else member)
    8 => :place(day, was, Offer { member, blocks, price: all_in })
    9 => :stop(model.standing_of(member) else Offer { member, blocks, price: 1, plan })
    10 => :place(day, was, Offer { member, blocks, price: all_in, plan })
    11 if was is some(same) => :place(day, was, same)
    _ if account.is_disabled and rng.below(2) == 0 => :set_disabled(member, false)
    _ if account.balance < 50 => :grant(member, 500)
    12..=16 => :place(day, was, Offer { member, blocks, price: 1 + rng.below(4), plan })
    _ => :place(day, was, Offer { member, blocks: 1 + blocks / 2, price: 1 + rng.below(4) })
  }
}

// Figures that could be true. The bounces are often just at the limit, or one over it.
pub fn drawn_figures(edit rng: random.Rng, model: Model) -> List<Sending> {
  var lines = List<Sending>()
  for placing in model.placings.filter(it => it.won > 0) {
    room = placing.won * 100
    sent = [0, rng.below(room + 1), room, room, room][rng.below(5)]
    bounced = min(sent, [0, 0, 0, sent / 50, sent / 50, sent / 50 + 1][rng.below(6)])
    lines.push(Sending { member: placing.offer.member, sent, bounced })
  }

  lines
}

test "over many days, the server accepts, refuses, shows and mails just what the model does" (
  seed: u32,
) {
  set_time_limit(5m)
  play(() => {
    var rng = random.new(seed)
    var (cast, model) = begin(["ann", "bo", "cy", "di"], 100 + 100 * rng.below(12), 2_000)
    for member in 0..cast.ids.size { cast.take_step(edit model, :grant(member, 1_000)) }
    since = checkpoint()
    for _ in 0..12 {
      for _ in 0..8 { cast.take_step(edit model, drawn_step(edit rng, model)) }
      cast.take_step(edit model, :close(model.day))
      if model.is_bidding() { continue }

      wait(1s)  // The mail goes out.
      for _ in 0..2 { cast.take_step(edit model, drawn_step(edit rng, model)) }
      if rng.below(6) == 0 {
        kill()
        start([])
      }

      lines = drawn_figures(edit rng, model)
      if lines.size > 1 {
        cast.take_step(edit model, :enter(model.day, lines.reversed()))
      }

      cast.take_step(edit model, :enter(model.day, lines))
      expect model.is_bidding()
    }

    pat = cast.clients[0]
    for i, record in model.records { expect described(pat.send(Server.days.one(i + 1))) == record }
    expect ledger_of(pat).sorted() == model.ledger.sorted()
    expect whole_mail(model, since).sorted() == model.mails.sorted()
  })
}
