// An owner's own complaints: filing one, and changing or withdrawing it while it's sealed.
import calls { Edit, Seen }
import time { Date }
import server/backend { Now, Tx, User }
import ../share/calendar { day_in_india }
import ../share/headings { Heading }
import ../share/phone { Phone }
import ./access
import ./brokers
import ./match_claims { only_filing_adds_a_voice }
import ./matching
import ./news_mail
import ./quorum
import ./rows
import ./rows { Broker, Complaint, Envelope, Payment }
import ./state { State }

pub type Details = rows.Details
pub type BrokerChoice = listed(Phone) | unlisted(Broker)

// A complaint that has `lapsed` is still sealed, but was filed too long ago to count.
pub type Status = sealed | lapsed | matched(match_id: Int)

pub data OwnComplaint {
  key number: Int,
  broker: Broker,
  heading: Heading,
  details: Details,
  last_day: Date,
  status: Status,
  settled_on: Date? = none,
  payments: List<Payment> = [],
  balance: Int = 0,  // once it's matched
}

// This keeps one account from filling the server, and is far more than a large fleet would need.
const most_at_once = 100

// Gives the latest to be filed first.
export query mine(user: User, db: State, now: Now) -> List<OwnComplaint> {
  sealed = access.own_envelope(db, user).complaints
  all = sealed.map(complaint => as_sealed(complaint, day_in_india(now))) + own_matched(db, user)
  all.sorted_by(complaint => -complaint.number)
}

fn own_matched(db: State, user: User) -> List<OwnComplaint> {
  db.matches.all_with_key(it => it.owner, user.id).keys().flat_map(id => {
    own = access.visible_entries(db, user, id).filter(entry => entry.report.owner_id == user.id)
    own.map(entry => OwnComplaint {
      ..shown(entry.report.complaint, :matched(id)),
      settled_on: db.settled_on(entry.report),
      payments: db.ledger(entry.report).payments,
      balance: db.balance(entry.report),
    })
  })
}

fn as_sealed(complaint: Complaint, today: Date) -> OwnComplaint {
  shown(complaint, if complaint.has_lapsed(today) { :lapsed } else { :sealed })
}

fn shown(complaint: Complaint, status: Status) -> OwnComplaint {
  Complaint { number, broker, heading, details, .. } = complaint
  OwnComplaint { number, broker, heading, details, last_day: complaint.last_day(), status }
}

// Returns the id of the match that the complaint has gone straight into, if it has.
export mutation file(
  user: User,
  edit db: State,
  edit tx: Tx,
  broker: BrokerChoice,
  heading: Heading,
  details: Details,
) -> Int? {
  claim match_claims.leaves_none_overdue(old db, db, day_in_india(old tx.now))

  // What's accepted is kept, under that heading and in those words.
  claim if succeeds {
    any it: rows.Report {
      it.owner_id == user.id
        and (it.complaint.heading, it.complaint.details) == (heading, details)
        and it.complaint.filed_on == day_in_india(tx.now)
        and (match_claims.is_sealed(db, it) or any id: Int { match_claims.is_in_match(db, id, it) })
    }
  }

  // The reply only tells of other owners' complaints by naming a match that this one is now in.
  claim if succeeds and result is some(id) and match_claims.is_in_good_standing(db, user.id) {
    any it: rows.Report {
      it.owner_id == user.id
        and it.complaint.details == details
        and match_claims.is_in_match(db, id, it)
    }
  }

  claim if succeeds and result is none {
    db.differs_only_in_envelopes(old db) and identical(tx, old tx)
  }

  var envelope = access.own_envelope(db, user)
  today = day_in_india(tx.now)
  check_has_room(envelope, own_matched(db, user), today)
  check_date(details.happened_on, today, today)
  check_own_truck(db, user, details)
  envelope.filed_count += 1
  complaint = Complaint {
    number: envelope.filed_count,
    broker: chosen_broker(db, broker),
    heading,
    details,
    filed_on: today,
  }

  envelope.complaints.push(copy complaint)
  db.put_envelope(user.id, envelope)
  proof only_filing_adds_a_voice(old db, db, complaint.topic(), today)
  spec filed = rows.Report { owner_id: user.id, complaint }
  prove match_claims.is_sealed(db, filed) and quorum.is_current(filed, complaint.topic(), today)
  matching.open_if_agreed(edit db, edit tx, complaint.topic())
}

// The complaint keeps its topic and its days, so this can't complete a match.
export mutation amend(
  user: User,
  edit db: State,
  edit tx: Tx,
  number: Int,
  change: Edit<Details>,
) -> Details {
  claim match_claims.leaves_none_overdue(old db, db, day_in_india(tx.now))
  claim db.differs_only_in_envelopes(old db) and identical(tx, old tx)

  var envelope = access.own_envelope(db, user)
  position = find_sealed(envelope, number)
  saved = copy envelope.complaints[position]
  today = day_in_india(tx.now)
  if saved.has_lapsed(today) {
    fail calls.invalid("That complaint has lapsed, so it can't be changed.")
  }

  details = change.over(saved.details)
  check_date(details.happened_on, saved.filed_on, today)

  // The truck that it was filed for may have been sold since.
  if details.truck != saved.details.truck { check_own_truck(db, user, details) }
  envelope.complaints[position].details = copy details
  db.put_envelope(user.id, envelope)
  prove match_claims.is_sealed(old db, rows.Report { owner_id: user.id, complaint: saved })
  proof only_filing_adds_a_voice(old db, db, none, today)
  details
}

export mutation withdraw(user: User, edit db: State, number: Int, seen: Seen<Details>) {
  claim every today: Date { match_claims.leaves_none_overdue(old db, db, today) }
  claim db.differs_only_in_envelopes(old db)
  claim never uses news_mail.tell

  var envelope = access.own_envelope(db, user)
  withdrawn = envelope.complaints.remove(find_sealed(envelope, number))
  seen.check_unchanged(withdrawn.details)
  db.put_envelope(user.id, envelope)
  prove every it: rows.Report {
    if match_claims.is_sealed(db, it) { match_claims.is_sealed(old db, it) }
  }

  prove every today: Date { match_claims.leaves_none_overdue(old db, db, today) } by {
    only_filing_adds_a_voice(old db, db, none, today)
  }
}

// A matched complaint stays, but its owner can tell the others that the broker has made it good.
export mutation set_settled(
  user: User,
  edit db: State,
  edit tx: Tx,
  number: Int,
  is_settled: Bool,
) {
  _ = access.owner(db, user)
  if not own_matched(db, user).any(complaint => complaint.number == number) {
    fail calls.not_found("Only a matched complaint can be settled. A sealed one can be withdrawn.")
  }

  if not is_settled {
    db.settlements.remove((user.id, number))
  } else if not db.settlements.has((user.id, number)) {
    db.settlements.insert((user.id, number), day_in_india(tx.now))
  }
}

fn find_sealed(envelope: Envelope, number: Int) -> Size {
  envelope.complaints.find_where(complaint => complaint.number == number)
    else fail calls.not_found("That complaint has already been matched or withdrawn.")
}

// Matched complaints are counted too, or an owner could add to one match without end.
fn check_has_room(envelope: Envelope, matched: [OwnComplaint], today: Date) {
  if envelope.complaints.size + matched.count(it => today <= it.last_day) >= most_at_once {
    fail calls.invalid(
      "You have {most_at_once} complaints already. Withdraw a sealed one, or wait for a matched one to lapse."
    )
  }
}

fn check_date(happened_on: Date, filed_on: Date, today: Date) {
  if happened_on > today {
    fail calls.invalid("That day hasn't come yet.", field: "happened_on")
  }

  if calendar.six_months_after(happened_on) < filed_on {
    fail calls.invalid(
      "That's more than six months before the day of filing.",
      field: "happened_on",
    )
  }
}

fn check_own_truck(db: State, user: User, details: Details) {
  if db.trucks.get(details.truck.plate) != user.id {
    fail calls.invalid("That truck isn't on your list.", field: "truck")
  }
}

// A broker who isn't listed is kept only inside the complaint.
fn chosen_broker(db: State, choice: BrokerChoice) -> Broker {
  match choice {
    :listed(phone) => brokers.listed_under(db, phone)
      else fail calls.invalid("That broker is no longer listed.", field: "broker.listed")
    :unlisted(broker) => {
      // The number may be mistyped, and a complaint that's matched can't be taken back.
      if brokers.listed_under(db, broker.phone) is some(listed) {
        fail calls.invalid(
          "That number is listed for {listed.name}. If you mean them, choose them from the list.",
          field: "broker.unlisted.phone",
        )
      }

      broker
    }
  }
}
