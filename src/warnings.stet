// The warnings that the secretary publishes to all members.
import calls { Seen }
import time { Date }
import server/backend { Staff, Tx, User }
import ../share/calendar { day_in_india }
import ../share/headings { Heading }
import ./access
import ./anonymity
import ./brokers
import ./matches { Summary }
import ./news_mail
import ./rows
import ./rows { Broker, Listing, Warning }
import ./state { State }

pub type Message = rows.Message

// All that a member is told of a match that they aren't in.
pub data Published {
  broker: Broker,
  heading: Heading,
  owner_count: Int,
  message: Text,
  dated: Date,
  is_lifted: Bool,
}

pub fn published(db: State, warning: Warning) -> Published {
  Warning { broker, heading, owner_count, message, dated, is_lifted } = warning
  Published {
    broker: brokers.as_listed(db, broker),
    heading,
    owner_count,
    message,
    dated,
    is_lifted,
  }
}

// Gives the newest first.
export query board(user: User, db: State) -> List<Published> {
  access.check_in_union(db, user)
  db.warnings.all().map(row => published(db, row.value())).sorted_by(it => it.dated).reversed()
}

// This replaces any warning that the match already has.
export mutation publish(
  staff: Staff,
  edit db: State,
  edit tx: Tx,
  seen: Seen<Summary>,
  message: Message,
) {
  Summary { id, broker, heading, owner_count, .. } = checked_summary(db, staff, seen, message)
  dated = day_in_india(tx.now)
  db.warnings.put(id, Warning { broker, heading, owner_count, message, dated })
  db.brokers.put(broker.phone.digits, Listing { broker })
  for owner_id in db.owners.all().keys() { news_mail.tell(edit tx, owner_id) }
}

// The note takes the warning's place, so this also takes down one that shouldn't have been
// published.
export mutation lift(
  staff: Staff,
  edit db: State,
  edit tx: Tx,
  seen: Seen<Summary>,
  message: Message,
) {
  id = checked_summary(db, staff, seen, message).id
  warning = db.warnings.get(id) else fail calls.invalid("There's no warning to lift.")
  db.warnings.put(id, Warning { ..warning, message, dated: day_in_india(tx.now), is_lifted: true })
}

// Refuses if the match has changed since the secretary read it, or the message names an owner.
fn checked_summary(db: State, staff: Staff, seen: Seen<Summary>, message: Str) -> Summary {
  entries = access.match_entries(db, User.of_staff(staff), seen.value.id)
  summary = matches.summarize(db, seen.value.id, entries)
  seen.check_unchanged(summary)

  owners = anonymity.identities(db, entries)
  if anonymity.giveaway(message, summary.broker.name, owners) is some(giveaway) {
    fail calls.invalid(
      "“{giveaway}” would point to an owner in this match. Please leave it out.",
      field: "message",
    )
  }

  summary
}
