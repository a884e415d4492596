// Whether someone still belongs to the cooperative. The rules in rules/ and standing_checks.stet
// work this out for themselves, so that a slip here isn't repeated there.
import server/members { Members }

// Someone leaves by being disabled, or by having their invitation withdrawn. That removes their
// account, though the ledger may still have their id.
pub fn has_left(accounts: Members, member_id: Str) -> Bool {
  account = accounts.get(member_id) else return true
  account.disabled
}

// Unlike `has_left`, this is false for an id that has no account.
pub fn is_disabled(accounts: Members, member_id: Str) -> Bool {
  account = accounts.get(member_id) else return false
  account.disabled
}
