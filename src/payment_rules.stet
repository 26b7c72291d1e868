// What `State.rules` asks of a change to payments and settlements. This shares none of the
// mutations' code, so that it catches a slip there.
import server/saved_state { Tx }
import ./match_rules
import ./state { State }

pub fn settlements_are_own(before: State, after: State, tx: Tx) -> Bool {
  after.settlements.all_changes(before.settlements, (key, _, _) => key.0 == tx.user_id)
}

pub fn payments_are_own(before: State, after: State, tx: Tx) -> Bool {
  after.ledgers.all_changes(before.ledgers, (key, _, _) => key.0 == tx.user_id)
}

// A matched complaint never changes, so only a change to its payments could break this.
pub fn payments_fit(before: State, after: State) -> Bool {
  after.ledgers.all_changes(before.ledgers, (key, _, now) => {
    ledger = now else return true
    amount = matched_amount(after, key.0, key.1) else return false
    ledger.payments.sum(payment => payment.amount) <= amount
  })
}

fn matched_amount(db: State, owner_id: Str, number: Int) -> Int? {
  for stored in db.matches.all_with_key(it => it.owner, owner_id).values() {
    for entry in match_rules.entries_in(stored) {
      if entry.report.owner_id == owner_id and entry.report.complaint.number == number {
        return try entry.report.complaint.details.amount
      }
    }
  }

  none
}
