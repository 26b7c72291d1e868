// The demand that the secretary proposes to a match's owners, until it's cancelled or issued.
import calls
import codec
import time { Date }
import server/backend { After, Staff, Tx, User }
import ../share/calendar { day_in_india }
import ./access
import ./anonymity
import ./brokers
import ./news_mail
import ./rows
import ./rows { Entry, Proposal }
import ./state { State }
import ./warnings

pub type Message = rows.Message

const most_days_to_pay = 60

// A random id needs a port, which a transaction can't use. So Proposing's `save` is the
// transaction.
export mutation propose(
  _: Staff,
  match_id: Int,
  message: Message,
  pay_by: Date,
) -> After<Proposing, ()> {
  After(Proposing { match_id, id: codec.hex(Random.bytes(16)), message, pay_by })
}

data Proposing { match_id: Int, id: Text, message: Message, pay_by: Date }

Proposing is backend.Change {
  fn save(self, staff: Staff, edit db: State, edit tx: Tx) {
    entries = access.match_entries(db, User.of_staff(staff), @match_id)
    if db.proposals.has(@match_id) {
      fail calls.invalid("This match already has a proposal. Cancel that one first.")
    }

    broker = brokers.listed_under(db, entries[0].report.complaint.broker.phone)
      else fail calls.invalid("This broker isn't listed. First add them under Brokers.")
    check_pay_by(@pay_by, day_in_india(tx.now))
    warnings.check_words(broker, @message, anonymity.identities(db, entries))

    db.proposals.insert(@match_id, Proposal { id: @id, broker, message: @message, pay_by: @pay_by })
    ask_owners(db, edit tx, @match_id, entries)
  }
}

fn check_pay_by(pay_by: Date, today: Date) {
  if pay_by <= today or (today.plus_days(most_days_to_pay) is some(last) and pay_by > last) {
    fail calls.invalid("Choose a day from 1 to {most_days_to_pay} days ahead.", field: "pay_by")
  }
}

// Mails the owners of these complaints who have been let in and have a balance.
pub fn ask_owners(db: State, edit tx: Tx, match_id: Int, entries: [Entry]) {
  for entry in entries {
    owner_id = entry.report.owner_id
    if db.admission(match_id, owner_id) is :admitted and db.balance(entry.report) > 0 {
      news_mail.tell(edit tx, owner_id)
    }
  }
}

export mutation cancel(staff: Staff, edit db: State, match_id: Int, id: Text) {
  _ = still_proposed(db, User.of_staff(staff), match_id, id)
  db.proposals.remove(match_id)
}

// Returns the proposal that has this id, and the match's entries that the user may see.
pub fn still_proposed(db: State, user: User, match_id: Int, id: Str) -> (Proposal, List<Entry>) {
  entries = access.match_entries(db, user, match_id)
  if access.visible_proposal(db, user, match_id, entries) is some(proposal) and proposal.id == id {
    return (proposal, entries)
  }

  fail calls.not_found("There's no such proposal. It may have been cancelled or issued.")
}
