// A match, as its owners and the secretary see it. Every figure is worked out from just the entries
// that the user may see.
import calls
import time { Date }
import server/backend { Staff, Tx, User }
import ../share/calendar { day_in_india }
import ../share/headings { Heading }
import ./access
import ./brokers
import ./proposals
import ./roles
import ./rows { Admission, Broker, Contact, Details, Entry, Payment }
import ./state { State }
import ./warnings { Holdup, Published }

pub type CardNumber = rows.CardNumber

pub data Summary {
  key id: Int,
  broker: Broker,
  heading: Heading,
  opened_on: Date,
  owner_count: Int,
  complaint_count: Int,
  owed: Int,
  waiting_count: Int,
  warning: Published?,
}

// One complaint. Its number is left out, since that says how many others its owner has filed. While
// the broker isn't listed, the secretary is given them as this complaint has them.
pub data Account {
  details: Details,
  settled_on: Date?,
  payments: List<Payment>,
  balance: Int,
  broker: Broker?,
}

// One owner, and all of their complaints in the match. Only the secretary is given the card.
pub data Voice {
  card: CardNumber?,
  name: Text,
  contact: Contact,
  is_me: Bool,
  admission: Admission,
  accounts: List<Account>,
}

// Only the secretary is told of a holdup, since it may come from a match or a complaint that an
// owner can't see.
pub data MatchPage { summary: Summary, voices: List<Voice>, holdup: Holdup? }

export query list(user: User, db: State) -> List<Summary> {
  access.match_ids(db, user).map(id => summarize(db, id, access.match_entries(db, user, id)))
}

export query one(user: User, db: State, id: Int) -> MatchPage {
  // Each name and each account on the page comes from a complaint that the user may see.
  claim if succeeds {
    every voice in result.voices { comes_from(db, voice, access.visible_entries(db, user, id)) }
  }

  // The secretary is sent each union card's number, and nobody else is.
  claim if succeeds {
    every voice in result.voices { (voice.card is not none) == roles.is_secretary(user.role) }
  }

  // Nobody whom the user may see is left out.
  claim if succeeds {
    every entry in access.visible_entries(db, user, id) {
      any voice in result.voices { is_author(db, voice, entry.report.owner_id) }
    }
  }

  entries = access.match_entries(db, user, id)
  voices = owner_ids(entries).map(owner_id => voice_of(db, user, id, owner_id, entries))
  holdup = if access.may_see_spellings(user) { warnings.holdup_in(db, entries) } else { none }
  MatchPage { summary: summarize(db, id, entries), voices, holdup }
}

// Lets a latecomer into a match, or keeps them apart. Once they've read the names, there's no going
// back.
export mutation decide(
  staff: Staff,
  edit db: State,
  edit tx: Tx,
  id: Int,
  card: CardNumber,
  is_admitted: Bool,
) {
  (owner_id, owner) = db.owners.find(it => it.card, card) else fail calls.not_found()
  if db.admission(id, owner_id) is :admitted {
    fail calls.invalid("{owner.name} isn't waiting to be let into this match.")
  }

  db.latecomers.put((id, owner_id), if is_admitted { :admitted } else { :kept_apart })
  if db.proposals.get(id) is some(proposal) and not proposal.is_too_late(day_in_india(tx.now)) {
    entries = access.visible_entries(db, User.of_staff(staff), id)
    proposals.ask_owners(db, edit tx, id, entries.filter(it => it.report.owner_id == owner_id))
  }
}

pub fn summarize(db: State, id: Int, entries: [Entry]) -> Summary {
  first = entries[0]
  Summary {
    id,
    broker: brokers.as_listed(db, first.report.complaint.broker),
    heading: first.report.complaint.heading,
    opened_on: first.opened_on,
    owner_count: owner_ids(entries).size,
    complaint_count: entries.size,
    owed: entries.sum(entry => db.balance(entry.report)),
    waiting_count: owner_ids(entries).count(owner_id => db.admission(id, owner_id) is :waiting),
    warning: db.warnings.get(id).map(warning => warnings.published(db, warning)),
  }
}

// Each owner once, beginning with the one whom it happened to first.
pub fn owner_ids(entries: [Entry]) -> List<Text> {
  claim every id in result {
    any entry in entries { entry.report.owner_id == id }
  }

  claim every entry in entries { result.has(entry.report.owner_id) }

  var ids = List<Text>()
  for entry in by_date(entries) {
    if not ids.has(entry.report.owner_id) { ids.push(entry.report.owner_id) }
  }

  ids
}

fn by_date(entries: [Entry]) -> List<Entry> {
  entries.sorted_by(entry => entry.report.complaint.details.happened_on)
}

fn voice_of(db: State, user: User, match_id: Int, owner_id: Text, entries: [Entry]) -> Voice {
  claim is_author(db, result, owner_id)
  claim every account in result.accounts { is_told_by(db, account, owner_id, entries) }

  owner = db.owners.get(owner_id) else panic("nobody is ever taken off the roll")
  theirs = by_date(entries.filter(entry => entry.report.owner_id == owner_id))
  Voice {
    card: if access.may_see_cards(user) { owner.card } else { none },
    name: owner.name,
    contact: owner.contact,
    is_me: owner_id == user.id,
    admission: db.admission(match_id, owner_id),
    accounts: theirs.map(entry => Account {
      details: entry.report.complaint.details,
      settled_on: db.settled_on(entry.report),
      payments: db.ledger(entry.report).payments,
      balance: db.balance(entry.report),
      broker: spelling_to_check(db, user, entry.report.complaint.broker),
    }),
  }
}

fn spelling_to_check(db: State, user: User, broker: Broker) -> Broker? {
  if access.may_see_spellings(user) and not brokers.is_listed(db, broker.phone) {
    broker
  } else {
    none
  }
}

// ## What the claims mean

spec fn comes_from(db: State, voice: Voice, entries: [Entry]) -> Bool {
  any entry in entries {
    is_author(db, voice, entry.report.owner_id) and every account in voice.accounts {
      is_told_by(db, account, entry.report.owner_id, entries)
    }
  }
}

spec fn is_author(db: State, voice: Voice, owner_id: Text) -> Bool {
  db.owners.row(owner_id) is some(owner)
    and (voice.card is none or voice.card == owner.card)
    and voice.name == owner.name
    and voice.contact == owner.contact
}

spec fn is_told_by(db: State, account: Account, owner_id: Text, entries: [Entry]) -> Bool {
  any entry in entries {
    entry.report.owner_id == owner_id
      and entry.report.complaint.details == account.details
      and account.payments
        == (db.ledgers.row((owner_id, entry.report.complaint.number))?.payments else [])
  }
}
