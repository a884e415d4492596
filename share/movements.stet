// Every way in which credits can move.

// Credits are in the common pot, or in a member's balance or deposit.
pub type Place = pot | balance | deposit

pub table Movement | source: Place | target: Place | label: Str {
  grant            | :pot          | :balance      | "Granted from the pot"
  gift             | :balance      | :pot          | "Given back to the pot"
  reclaim          | :balance      | :pot          | "Returned on leaving"
  payment          | :balance      | :pot          | "Paid for room"
  hold             | :balance      | :deposit      | "Deposit put up"
  refund           | :deposit      | :balance      | "Deposit returned"
  forfeit          | :deposit      | :pot          | "Deposit lost"
  share            | :pot          | :balance      | "Share of lost deposits"
}

// How much `place` gains when `amount` moves in this way. It's negative for the source.
pub fn Movement.gain_for(self, place: Place, amount: Size) -> Int {
  if place == @target { amount } else if place == @source { -amount } else { 0 }
}
