// These tests break each rule on purpose. The mutations never do, so nothing else would notice if
// a rule were weakened or removed.

// Ann has 100 credits.
fn sample_state() -> State {
  var sample = State { pot: total_credits - 100 }
  sample.wallets.put("ann", Wallet { balance: 100 })
  sample
}

// Returns the name of the rule that stops this user's edit, if one does. Pat is the postmaster.
fn broken_rule(user_id: Str, make_edit: fn(edit State)) -> Text? {
  role: Role = if user_id == "pat" { :postmaster } else { :member }
  before = sample_state()
  var after = copy before, tx = saved_state.fake_tx(user_id, Moment.epoch(), role.rank())
  make_edit(edit after)
  saved_state.run_rules(before, after, edit tx)
  tx.broken_rule.map(rule => Text(rule.text()))
}

test "only a postmaster can set someone else's name" {
  expect broken_rule(each("ann", "pat"), db => db.names.put("ann", "Ann")) is none
  expect broken_rule("bo", db => db.names.put("ann", "Ann")) is not none
}

test "the total of all credits stays fixed" {
  rule = "the total of all credits stays fixed"
  expect broken_rule("pat", db => db.pot += each(1, -1)) == rule
  expect broken_rule("pat", db => db.wallets.put("bo", Wallet { deposit: 1 })) == rule
  expect broken_rule("pat", db => db.wallets.remove("ann")) == rule
}
