// Proofs that a round can't get stuck. Nothing calls this code. Each starts from any valid state,
// and src/state.stet proves that no rule then refuses the change or panics.
import server/backend { Staff, Tx }
import server/store
import ./reports { Figures }
import ./rounds
import ./state { State }

// The panics that are let off are the store's own, for a table that's damaged or has 2^32 rows.
// Those after the first three are its checks on the table that holds the waiting mail.
pub fn a_round_with_bids_closes(postmaster: Staff, edit db: State, edit tx: Tx) {
  proved require db.is_valid() and db.bids.size() > 0
  claim never panics except [
    store.panic_too_many_rows,
    store.panic_key_has_wrong_type,
    store.panic_missing_row,
    store.stop_on_bad_row,
    store.panic_no_open_store,
    snap.check_all_applied,
    snap.Leaf.check_counts,
    bytes.slipped,
  ]
  claim succeeds and db.awards_being_sent().size == (old db).bids.size()

  rounds.close(postmaster, edit db, edit tx, db.day)
}

// The figures are saved as they were typed, and the next day opens.
pub fn possible_figures_settle_the_day(
  postmaster: Staff,
  edit db: State,
  edit tx: Tx,
  lines: List<Figures>,
) {
  proved require db.is_valid() and db.day > 0 and not db.is_bidding() and db.day < 1 << 50
  proved require reports.are_possible(lines, db.awards_being_sent())
  claim never panics except [
    store.panic_too_many_rows,
    store.panic_key_has_wrong_type,
    store.panic_missing_row,
    store.stop_on_bad_row,
    store.panic_no_open_store,
    snap.check_all_applied,
    snap.Leaf.check_counts,
    bytes.slipped,
    store.panic_row_was_not_removed,
  ]
  claim succeeds and db.day == (old db).day + 1 and db.is_bidding()
  claim db.rounds.get((old db).day)?.outcomes is some(saved)
    and saved.size == lines.size
    and every i, line in lines {
      saved[i].report.sent == line.sent and saved[i].report.bounced == line.bounced
    }

  // They're also the figures that each winner's standing bid is judged by.
  claim every line in lines {
    db.last_reports().get(line.member_id) is some(report)
      and report.sent == line.sent
      and report.bounced == line.bounced
  }

  spec awards = db.awards_being_sent()
  prove awards.sum(it => it.messages) <= 1_000_000
  reports.enter(postmaster, edit db, edit tx, db.day, lines)
}
