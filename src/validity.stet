// The facts about the saved rows that the proofs rest on. `State.rules` proves that every change
// keeps them, and `State.invariants` tests them, even on rows that another release saved.
part of state

pub spec fn State.is_valid(self) -> Bool {
  (every day: Int { @is_in_sequence(day) })
    and (every day: Int {
      if @rounds.row(day) is some(round) { record_checks.has_fair_outcomes(round) }
    })
    and record_checks.are_orderly(@awards_being_sent())
    and @holds_deposits_of(@awards_being_sent())
    and @has_whole_books()
    and (@bids.size() == 0 or @is_bidding())
    and (every id: Text { @covers_pledge(id) })
    and every day: Int {
      if @rounds.row(day) is some(round) and round.auction is some(auction) {
        auction.awarded() <= round.allowance
      }
    }
}

pub proof fn new_state_is_valid() { claim State {}.is_valid() }

// Each day up to the latest has a round, and all but the latest are settled.
fn State.is_in_sequence(self, day: Int) -> Bool {
  has_begun = 1 <= day <= @day
  round = @rounds.get(day) else return not has_begun
  has_begun and (round.outcomes is none) == (day == @day)
}

// Every credit is somewhere, and the ledger's next line number is free.
pub spec fn State.has_whole_books(self) -> Bool {
  claim if result {
    every id: Text { @pot + @wallet(id).total() <= total_credits }
  }

  @pot + @wallets.sum(wallet => wallet.total()) == total_credits
    and every number: Int { @ledger.row(number) is none or number <= @ledger.size() }
}

// Each of these awards' members has just its deposit held, and nobody else has any.
spec fn State.holds_deposits_of(self, awards: [Award]) -> Bool {
  (every award in awards {
    @wallet(award.member_id).deposit == deposit_for(award.messages)
  })
    and every id: Text {
      @wallet(id).deposit == 0 or any award in awards { award.member_id == id }
    }
}

// A deposit could be left over from an award that's been settled, or be new in this change.
fn State.check_deposits(self, before: State) -> Bool {
  claim if @wallets.has_same_origin(before.wallets)
      and before.holds_deposits_of(before.awards_being_sent()) {
    result == @holds_deposits_of(@awards_being_sent())
  }

  awards = @awards_being_sent()
  senders = Set.of(awards.map(award => award.member_id))
  prove every id: Text {
    senders.has(id) == any award in awards { award.member_id == id }
  }

  awards.all(award => @wallet(award.member_id).deposit == deposit_for(award.messages))
    and before.awards_being_sent()
      .all(it => senders.has(it.member_id) or @wallet(it.member_id).deposit == 0)
    and @wallets.all_changes(
      before.wallets,
      (id, _, _) => senders.has(id) or @wallet(id).deposit == 0,
    )
}
