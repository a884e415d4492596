// The units that the auction deals in, and what a bid costs.

// All the credits that there will ever be. They start in the common pot.
pub const total_credits = 100_000

pub type Credits = Int where 0 <= it <= total_credits

// What someone may type as a number of credits to move.
pub type Amount = Int where 1 <= it <= total_credits, "Enter a whole number from 1 to 100,000."
