// The union's list of brokers. Only the secretary adds to it, since a broker who appeared whenever
// someone complained would give that complaint away.
import calls { Edit, Seen }
import server/backend { Staff, User }
import ../share/phone { Phone }
import ./access
import ./anonymity { Identity }
import ./rows
import ./rows { Listing }
import ./state { State }

pub type Broker = rows.Broker

// The secretary's spelling is used in place of an owner's.
pub fn as_listed(db: State, broker: Broker) -> Broker { listed_under(db, broker.phone) else broker }

pub fn is_listed(db: State, phone: Phone) -> Bool { db.brokers.has(phone.digits) }

pub fn listed_under(db: State, phone: Phone) -> Broker? {
  broker = try db.brokers.get(phone.digits)?.broker
  if broker.phone != phone { panic("a broker is listed under their own number") }
  broker
}

// Whether a proposal or a warning, in any match, is about this broker.
pub fn has_warning_or_proposal(db: State, phone: Phone) -> Bool {
  not warned_matches(db, phone).is_empty() or not proposed_matches(db, phone).is_empty()
}

export query list(user: User, db: State) -> List<Broker> {
  access.check_in_union(db, user)
  db.brokers.all().map(row => row.value().broker)
}

export mutation add(staff: Staff, edit db: State, broker: Broker) {
  if listed_under(db, broker.phone) is some(listed) {
    fail calls.invalid("That number is already listed, for {listed.name}.", field: "phone")
  }

  check_fit_for_warnings(db, staff, broker)
  db.brokers.insert(broker.phone.digits, Listing { broker })
}

// The number can't be corrected, since complaints are matched by it.
export mutation correct(
  staff: Staff,
  edit db: State,
  phone: Phone,
  change: Edit<Broker>,
) -> Broker {
  saved = listed_under(db, phone) else fail calls.not_found("That broker has been removed.")
  corrected = Broker { ..change.over(saved), phone }
  check_fit_for_warnings(db, staff, corrected)
  db.brokers.put(phone.digits, Listing { broker: corrected })
  corrected
}

export mutation remove(_: Staff, edit db: State, seen: Seen<Broker>) {
  saved = listed_under(db, seen.value.phone) else return
  seen.check_unchanged(saved)
  db.brokers.remove(saved.phone.digits)

  // Otherwise a warning would go back to the words that the secretary had corrected.
  warned = warned_matches(db, saved.phone)
  for at, id in warned {
    invariant every other: Int {
      if warned[..at].has(other) {
        db.warnings.row(other)?.broker == saved
      } else {
        identical(db.warnings.row(other), (old db).warnings.row(other))
      }
    }

    _ = db.warnings.update(id, warning => { warning.broker = saved })
  }

  // So would a demand's letter.
  proposed = proposed_matches(db, saved.phone)
  for at, id in proposed {
    invariant every other: Int {
      if proposed[..at].has(other) {
        db.proposals.row(other)?.broker == saved
      } else {
        identical(db.proposals.row(other), (old db).proposals.row(other))
      }
    }

    _ = db.proposals.update(id, proposal => { proposal.broker = saved })
  }
}

fn check_fit_for_warnings(db: State, staff: Staff, broker: Broker) {
  owners = owners_behind_warnings(db, staff, broker.phone)
  giveaway = anonymity.giveaway_in_listed(broker, owners) else return
  fail calls.invalid(
    "“{giveaway}” would point to an owner behind this broker's warning. Please leave it out."
  )
}

// A warning shows its broker as they're listed now, so a new listing mustn't name any of these.
fn owners_behind_warnings(db: State, staff: Staff, phone: Phone) -> List<Identity> {
  warned_matches(db, phone).flat_map(id => {
    anonymity.identities(db, access.visible_entries(db, User.of_staff(staff), id))
  })
}

// Every warning has a match, but a proof starts from any rows at all. `remove` has to show that it
// only edits warnings that have one, and no rule asks that of an edit to a proposal.
fn warned_matches(db: State, phone: Phone) -> List<Int> {
  claim every id in result { db.matches.has(id) }

  db.warnings.all()
    .keys()
    .filter(id => db.warnings.get(id)?.broker.phone == phone and db.matches.has(id))
}

fn proposed_matches(db: State, phone: Phone) -> List<Int> {
  db.proposals.all().keys().filter(id => db.proposals.get(id)?.broker.phone == phone)
}
