// The part payments that an owner records on their own matched complaints.
import calls
import time { Date }
import server/backend { Tx, User }
import ../share/calendar { day_in_india }
import ./access
import ./rows
import ./rows { most_payments }
import ./state { State }

pub type Payment = rows.Payment
pub type Rupees = rows.Rupees

export mutation record(
  user: User,
  edit db: State,
  edit tx: Tx,
  complaint_number: Int,
  amount: Rupees,
  received_on: Date,
) {
  report = access.own_report(db, user, complaint_number)
  details = report.complaint.details
  owed = details.amount else fail calls.invalid("That complaint has no amount to pay.")
  var ledger = db.ledger(report)
  if ledger.payments.size >= most_payments {
    fail calls.invalid("That complaint has {most_payments} payments already. Remove one first.")
  }

  if amount > owed - ledger.paid() {
    fail calls.invalid("The payments can't come to more than the amount owed.", field: "amount")
  }

  check_day(received_on, details.happened_on, day_in_india(tx.now))
  ledger.recorded_count += 1
  ledger.payments.push(Payment { number: ledger.recorded_count, amount, received_on })
  db.ledgers.put(report.key(), ledger)
}

// A payment never changes and its number is never used again, so this removes just what was shown.
export mutation remove(user: User, edit db: State, complaint_number: Int, number: Int) {
  report = access.own_report(db, user, complaint_number)
  var ledger = db.ledger(report)
  position = ledger.payments.find_where(payment => payment.number == number)
    else fail calls.not_found("That payment has already been removed.")
  _ = ledger.payments.remove(position)
  db.ledgers.put(report.key(), ledger)
}

fn check_day(received_on: Date, happened_on: Date, today: Date) {
  if received_on > today {
    fail calls.invalid("That day hasn't come yet.", field: "received_on")
  }

  if received_on < happened_on {
    fail calls.invalid("That's before the day it happened.", field: "received_on")
  }
}
