// A standing bid, which bids each day until its mailing is sent. The page uses this too, to show
// the day's bid before it's sealed.
import json { Json }
import ./results { Report }
import ./terms { Bid, Credits, Mailing, Messages, Price, Volume, block_size, deposit_per_block }

pub type Remaining = Int
  where 1 <= it <= terms.max_messages, "Enter a whole number from 1 to 1,000,000."

// A standing bid's terms. `left` is the messages that are still to be sent.
pub data Standing { mailing: Mailing, left: Remaining, price: Price, daily_limit: Volume? }

// Its bid for a day, or none if the balance can't pledge one block.
pub fn Standing.bid_for(self, allowance: Volume, balance: Credits) -> Bid? {
  claim never panics
  claim (result is none) == (balance < @price + 5)
  claim if result is some(bid) {
    bid.mailing == @mailing
      and bid.price == @price
      and bid.pledge() <= balance
      and @allows(bid.messages, allowance, balance)
      and not @allows(bid.messages + 100, allowance, balance)
  }

  plan = Plan { left: @left, daily_limit: @daily_limit }
  Bid {
    mailing: @mailing,
    messages: try plan.messages_for(@price, allowance, balance),
    price: @price,
  }
}

// The four limits, for a whole number of hundreds.
spec fn Standing.allows(self, messages: Int, allowance: Int, balance: Int) -> Bool {
  messages < @left + 100
    and (if @daily_limit is some(limit) { messages <= limit })
    and messages <= allowance
    and messages * (@price + 5) <= balance * 100
}

// The terms that give a standing bid its size.
pub data Plan { left: Remaining, daily_limit: Volume? }

// What it asks for on a day, or none if the balance can't pledge one block.
pub fn Plan.messages_for(self, price: Price, allowance: Volume, balance: Credits) -> Volume? {
  wanted = min(@left.ceil_div(block_size) * block_size, @daily_limit else allowance)
  affordable = balance / (price + deposit_per_block) * block_size
  if affordable == 0 { return none }
  min(wanted, min(allowance, affordable))
}

// ## Carrying on

// Why a standing bid ended by itself. The first that applies is the one that's given.
pub type Reason = all_sent | dirty_list | nothing_sent | disabled | no_credits

pub data Ending { mailing: Mailing, left: Messages, reason: Reason }

pub Ending is Json  // All of it is for its member to see.

// How things stand for a member once a day's results are in. `report` is none if they won nothing,
// and `allowance` is the new day's.
pub data Morning { report: Report?, is_disabled: Bool, balance: Credits, allowance: Volume }

pub type Next = carries_on(rest: Standing, bid: Bid) | ends(Ending)

pub fn Standing.next(self, morning: Morning) -> Next {
  spec unsent = max(0, @left - (morning.report?.sent else 0))
  spec due = first_reason(unsent, @price, morning)
  claim never panics
  claim match result {
    :carries_on(rest, bid) => due is none
      and rest.left == unsent
      and rest == Standing { ..self, left: rest.left }
      and bid == rest.bid_for(morning.allowance, morning.balance)
    :ends(ending) => ending.reason == due and ending.left == unsent and ending.mailing == @mailing
  }

  Morning { report, is_disabled, balance, allowance } = morning
  left = max(0, @left - (report?.sent else 0))
  if left == 0 { return @ended(left, :all_sent) }
  if report?.verdict() is some(:dirty) { return @ended(left, :dirty_list) }
  if report?.verdict() is some(:unsent) { return @ended(left, :nothing_sent) }
  if is_disabled { return @ended(left, :disabled) }

  rest = Standing { ..self, left }
  bid = rest.bid_for(allowance, balance) else return @ended(left, :no_credits)
  :carries_on(rest, bid)
}

fn Standing.ended(self, left: Messages, reason: Reason) -> Next {
  :ends(Ending { mailing: @mailing, left, reason })
}

spec fn first_reason(left: Int, price: Int, morning: Morning) -> Reason? {
  if left == 0 { return :all_sent }
  if morning.report is some(report) {
    if report.bounced * 50 > report.sent { return :dirty_list }
    if report.sent == 0 { return :nothing_sent }
  }

  if morning.is_disabled { return :disabled }
  if morning.balance < price + 5 { :no_credits } else { none }
}

// A member who isn't watching never buys a hundred that they've no mail for, or more than they can
// pay for. Nor do they go on paying day after day for room that gets their mailing no further.
pub proof fn nobody_pays_for_nothing(standing: Standing, morning: Morning) {
  claim if standing.next(morning) is :carries_on(rest, bid) {
    (morning.report?.sent else 0) + bid.messages - 100 < standing.left
      and bid.price <= standing.price
      and bid.pledge() <= morning.balance
      and (morning.report is none or rest.left < standing.left)
  }
}
