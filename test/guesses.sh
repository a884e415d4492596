#!/bin/sh
# Adds code that tests a guess at a sealed bid to a copy of the project, and expects `stet check` to
# refuse it for breaking a claim in src/main.stet.
set -eu
project=$(cd "$(dirname "$0")/.." && pwd)
copy=$(mktemp -d)
trap 'rm -rf "$copy"' EXIT
cd "$copy"

restore() {
  rm -rf src
  for part in package.stet saved share site src test; do cp -R "$project/$part" .; done
}

# Expects a use of the function $1 to be refused by way of $2. `--fix` adds any missing imports.
expect_refused() {
  if stet check --fix src/main.stet >report 2>&1 || ! grep -q "other-route: .* $2 > .*$1\. " report; then
    cat report
    echo "A guess by way of $2 wasn't refused for using $1."
    exit 1
  fi

  restore
}

# The copy passes as it is, so a refusal below is the added code's doing.
restore
stet check src/main.stet

guess='db.bids.get(member_id) == private_rows.Private(member_id, state.Envelope { bid, placed_at })'
inputs='db: state.State, member_id: Text, bid: terms.Bid, placed_at: Moment'

echo "export query guess(_user: User, $inputs) -> Bool { $guess }" >>src/bids.stet
expect_refused Private.new bids.guess

# It's no different in a helper, even beside the functions that are let off.
for module in access renewals state round_checks new_module; do
  echo "pub fn is_bid($inputs) -> Bool { $guess }" >>src/$module.stet
  echo "export query guess(_user: User, $inputs) -> Bool {
  $module.is_bid(db, member_id, bid, placed_at)
}" >>src/bids.stet
  expect_refused Private.new $module.is_bid
done

# Or in the mutation that saves a bid.
sed "/db.bids.put(/i\\
  (member_id, placed_at) = (copy bid.mailing, now)\\
  if $guess { return none }
" "$project/src/bids.stet" >src/bids.stet
expect_refused Private.new bids.place

# The rules' own comparison would do as well.
echo "export query guess(_user: User, $inputs) -> Bool {
  round_checks.stood(db, member_id, bid, placed_at)
}" >>src/bids.stet
expect_refused stood bids.guess

# So would an index, which may look inside its rows.
cat >>src/bids.stet <<'END'
data Prices { price: store.Index<Int> }

Prices is store.Indexes<Text, private_rows.Private<Envelope>> {
  fn add_keys(edit self, _key: Text, sealed: private_rows.Private<Envelope>) {
    @price.add(sealed.read_for_index(@price).bid.price)
  }
}

export query guess(_user: User, db: State, member_id: Text, price: Int) -> Bool {
  var rows = store.Table<Text, private_rows.Private<Envelope>, store.InMemory, Prices>()
  rows.put(member_id, db.bids.get(member_id) else return false)
  rows.count_by(it => it.price, price) > 0
}
END
expect_refused Private.read_for_index bids.guess

# And so would closing a copy of the data.
cat >>src/bids.stet <<'END'
export mutation guess(staff: backend.Staff, edit db: State, edit tx: backend.Tx, bid: Bid) -> Bool {
  var closed = copy db
  rounds.close(staff, edit closed, edit tx, db.day)
  closed.awards_being_sent().any(award => award.bid == bid)
}
END
expect_refused close bids.guess

# A standing bid is no easier to guess at.
cat >>src/bids.stet <<'END'
export query guess(_user: User, db: State, member_id: Text, wanted: Standing, placed_at: Moment) -> Bool {
  db.standing.get(member_id) == private_rows.Private(member_id, StandingBid { terms: wanted, placed_at })
}
END
expect_refused Private.new bids.guess

# Carrying on a copy of the data would show which ones a given balance is too little for.
cat >>src/bids.stet <<'END'
export mutation guess(_user: User, edit db: State, edit tx: backend.Tx) -> Int {
  var carried = copy db
  renewals.carry_on(edit carried, tx)
  carried.bids.size()
}
END
expect_refused carry_on bids.guess

# So would entering results on one.
cat >>src/bids.stet <<'END'
export mutation guess(staff: backend.Staff, edit db: State, edit tx: backend.Tx) -> Int {
  var settled = copy db
  reports.enter(staff, edit settled, edit tx, db.day, [])
  settled.bids.size()
}
END
expect_refused enter bids.guess

# A winner's mail would show what's left of theirs.
cat >>src/bids.stet <<'END'
export mutation guess(_user: User, edit db: State, edit tx: backend.Tx, position: Int) -> Text? {
  notice = letters.Notice { day: db.day, position, copy_to: none }
  letters.letter_for(db, tx.members, "/", notice)?.text
}
END
expect_refused standing_for_mail letters.letter_for
