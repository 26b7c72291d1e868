// A match, as its owners and the secretary see it. Every figure is worked out from just the entries
// that the user may see.
import time { Date }
import server/backend { User }
import ../share/headings { Heading }
import ./access
import ./rows { Broker, Contact, Details, Entry }
import ./state { State }

pub data Summary {
  key id: Int,
  broker: Broker,
  heading: Heading,
  opened_on: Date,
  owner_count: Int,
  complaint_count: Int,
  owed: Int,
}

// One complaint. Its number is left out, since that says how many others its owner has filed.
pub data Account { details: Details }

// One owner, and all of their complaints in the match.
pub data Voice { key card: Int, name: Text, contact: Contact, is_me: Bool, accounts: List<Account> }

pub data MatchPage { summary: Summary, voices: List<Voice> }

export query list(user: User, db: State) -> List<Summary> {
  access.match_ids(db, user).map(id => summarize(db, id, access.match_entries(db, user, id)))
}

export query one(user: User, db: State, id: Int) -> MatchPage {
  entries = access.match_entries(db, user, id)
  voices = owner_ids(entries).map(owner_id => voice_of(db, user, owner_id, entries))
  MatchPage { summary: summarize(db, id, entries), voices }
}

fn summarize(db: State, id: Int, entries: [Entry]) -> Summary {
  first = entries[0]
  named = first.report.complaint.broker
  Summary {
    id,
    broker: db.brokers.get(named.phone.digits)?.broker else named,
    heading: first.report.complaint.heading,
    opened_on: first.opened_on,
    owner_count: owner_ids(entries).size,
    complaint_count: entries.size,
    owed: entries.sum(entry => entry.report.complaint.details.amount else 0),
  }
}

// Each owner once, beginning with the one whom it happened to first.
fn owner_ids(entries: [Entry]) -> List<Text> {
  var ids = List<Text>()
  for entry in by_date(entries) {
    if not ids.has(entry.report.owner_id) { ids.push(entry.report.owner_id) }
  }

  ids
}

fn by_date(entries: [Entry]) -> List<Entry> {
  entries.sorted_by(entry => entry.report.complaint.details.happened_on)
}

fn voice_of(db: State, user: User, owner_id: Str, entries: [Entry]) -> Voice {
  owner = db.owners.get(owner_id) else panic("nobody is ever taken off the roll")
  theirs = by_date(entries.filter(entry => entry.report.owner_id == owner_id))
  Voice {
    card: owner.card,
    name: owner.name,
    contact: owner.contact,
    is_me: owner_id == user.id,
    accounts: theirs.map(entry => Account { details: entry.report.complaint.details }),
  }
}
