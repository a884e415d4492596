// The units that the auction deals in, and what a bid costs.

// All the credits that there will ever be. They start in the common pot.
pub const total_credits = 100_000

pub type Credits = Int where 0 <= it <= total_credits

// What someone may type as a number of credits to move.
pub type Amount = Int where 1 <= it <= total_credits, "Enter a whole number from 1 to 100,000."

// Room is sold in blocks of this many messages, and a price is in credits for one block.
pub const block_size = 100
pub const max_messages = 1_000_000
pub const least_price = 1
pub const deposit_per_block = 5

pub type Messages = Int where 0 <= it <= max_messages, "Enter a whole number from 0 to 1,000,000."

// A size for a bid or an allowance.
pub type Volume = Int
  where block_size <= it <= max_messages and it % block_size == 0,
    "Enter a multiple of 100, from 100 to 1,000,000."

pub type Price = Int where least_price <= it <= 1_000, "Offer a whole number from 1 to 1,000."

pub type Mailing = Text
  where not it.is_blank() and it.char_count() <= 60, "Name your mailing, in up to 60 characters."

// `price` is the most that the member will pay.
pub data Bid { mailing: Mailing, messages: Volume, price: Price }

// These round down, but nothing is lost, since a bid and an award are always whole blocks.
pub fn cost(messages: Messages, price: Price) -> Size {
  claim if messages % 100 == 0 { result * 100 == messages * price }

  messages / block_size * price
}

pub fn deposit_for(messages: Messages) -> Size {
  claim if messages % 100 == 0 { result * 100 == messages * 5 }

  messages / block_size * deposit_per_block
}

// The most that a bid could take from its member's balance.
pub fn Bid.pledge(self) -> Size {
  claim result * 100 == @messages * (@price + 5)

  cost(@messages, @price) + deposit_for(@messages)
}

expect Bid { mailing: "News", messages: 600, price: 12 }.pledge() == 72 + 30
