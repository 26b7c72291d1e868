// What's proved of every change to payments. None of this is ever run, and it uses none of the
// mutations' code.
import ./match_claims { entries_of, has_key }
import ./state { State }

pub spec fn paid_on(db: State, key: (Text, Int)) -> Int {
  if db.ledgers.row(key) is some(ledger) { ledger.payments.sum(it => it.amount) } else { 0 }
}

// A matched complaint never changes, so its payments stay within its amount from then on.
pub spec fn never_overpays(before: State, after: State) -> Bool {
  every key: (Text, Int) {
    if paid_on(after, key) > paid_on(before, key) {
      is_owed_at_least(before, key, paid_on(after, key))
    }
  }
}

spec fn is_owed_at_least(db: State, key: (Text, Int), paid: Int) -> Bool {
  any id: Int {
    any entry in entries_of(db, id) {
      has_key(entry.report, key)
        and entry.report.complaint.details.amount is some(amount)
        and paid <= amount
    }
  }
}
