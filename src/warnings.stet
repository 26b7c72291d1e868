// The warnings that the secretary publishes to all members.
import calls { Seen }
import time { Date }
import server/backend { Staff, Tx, User }
import ../share/calendar { day_in_india }
import ../share/headings { Heading }
import ./access
import ./anonymity
import ./brokers
import ./matches { Summary }
import ./news_mail
import ./rows
import ./rows { Broker, Entry, Listing, Warning }
import ./state { State }

pub type Message = rows.Message

// All that a member is told of a match that they aren't in.
pub data Published {
  broker: Broker,
  heading: Heading,
  owner_count: Int,
  message: Text,
  dated: Date,
  is_lifted: Bool,
}

pub fn published(db: State, warning: Warning) -> Published {
  Warning { broker, heading, owner_count, message, dated, is_lifted } = warning
  Published {
    broker: brokers.as_listed(db, broker),
    heading,
    owner_count,
    message,
    dated,
    is_lifted,
  }
}

// Gives the newest first.
export query board(user: User, db: State) -> List<Published> {
  access.check_in_union(db, user)
  db.warnings.all().map(row => published(db, row.value())).sorted_by(it => it.dated).reversed()
}

// Why a warning has to wait until the secretary lists its broker. Publishing would list them as the
// owners typed them, and so rename them in any proposal or warning that they already have.
pub type Holdup = owners_disagree | named_but_unlisted

// A match's screen shows this, and `publish` refuses by it.
pub fn holdup_in(db: State, entries: [Entry]) -> Holdup? {
  typed = entries[0].report.complaint.broker
  if brokers.is_listed(db, typed.phone) { return none }
  spelling = typed.spelling()
  if entries.any(entry => entry.report.complaint.broker.spelling() != spelling) {
    return :owners_disagree
  }

  if brokers.has_warning_or_proposal(db, typed.phone) { :named_but_unlisted } else { none }
}

table refusal_for(holdup: Holdup) -> Str {
  :owners_disagree    =>
    "The owners gave different names or towns for this number. First add the broker under Brokers."
  :named_but_unlisted => "This broker has a proposal or a warning, and has been taken off the list. First add the broker to the list, under Brokers."
}

// This replaces any warning that the match already has.
export mutation publish(
  staff: Staff,
  edit db: State,
  edit tx: Tx,
  seen: Seen<Summary>,
  message: Message,
) {
  (summary, entries) = seen_match_and_entries(db, staff, seen)
  Summary { id, broker, heading, owner_count, .. } = summary
  owners = anonymity.identities(db, entries)

  // Words that would name an owner are refused first, though the screen only tells of a holdup.
  if not brokers.is_listed(db, broker.phone) { anonymity.check_unlisted(broker, owners) }
  if holdup_in(db, entries) is some(holdup) { fail calls.invalid(refusal_for(holdup)) }
  anonymity.check_words(broker, message, owners)

  dated = day_in_india(tx.now)
  db.warnings.put(id, Warning { broker, heading, owner_count, message, dated })
  db.brokers.put(broker.phone.digits, Listing { broker })
  for owner_id in db.owners.all().keys() { news_mail.tell(edit tx, owner_id) }
}

// The note takes the warning's place, so this also takes down one that shouldn't have been
// published.
export mutation lift(
  staff: Staff,
  edit db: State,
  edit tx: Tx,
  seen: Seen<Summary>,
  message: Message,
) {
  (summary, entries) = seen_match_and_entries(db, staff, seen)
  warning = db.warnings.get(summary.id) else fail calls.invalid("There's no warning to lift.")
  anonymity.check_words(
    brokers.as_listed(db, warning.broker),
    message,
    anonymity.identities(db, entries),
  )
  dated = day_in_india(tx.now)
  db.warnings.put(summary.id, Warning { ..warning, message, dated, is_lifted: true })
}

// Refuses if the match has changed since the secretary read it.
fn seen_match_and_entries(db: State, staff: Staff, seen: Seen<Summary>) -> (Summary, List<Entry>) {
  entries = access.match_entries(db, User.of_staff(staff), seen.value.id)
  summary = matches.summarize(db, seen.value.id, entries)
  seen.check_unchanged(summary)
  (summary, entries)
}
