#!/bin/sh
# Adds code that tests a guess at a sealed bid to a copy of the project, and expects `stet check` to
# refuse it for breaking a claim in src/main.stet.
set -eu
project=$(cd "$(dirname "$0")/.." && pwd)
copy=$(mktemp -d)
trap 'rm -rf "$copy"' EXIT
cd "$copy"

restore() {
  rm -rf src
  for part in package.stet saved share site src test; do cp -R "$project/$part" .; done
}

# Expects a use of the function $1 to be refused by way of $2. `--fix` adds any missing imports.
expect_refused() {
  if stet check --fix src/main.stet >report 2>&1 || ! grep -q "other-route: .* $2 > .*$1\. " report; then
    cat report
    echo "A guess by way of $2 wasn't refused for using $1."
    exit 1
  fi

  restore
}

# The copy passes as it is, so a refusal below is the added code's doing.
restore
stet check src/main.stet

guess='db.bids.get(member_id) == private_rows.Private(member_id, state.Envelope { bid, placed_at })'
inputs='db: State, member_id: Text, bid: terms.Bid, placed_at: Moment'

echo "export query guess(_user: User, $inputs) -> Bool { $guess }" >>src/bids.stet
expect_refused Private.new bids.guess
