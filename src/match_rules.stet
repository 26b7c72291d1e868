// What `State.rules` asks of sealed complaints, matches and warnings. This shares none of
// matching.stet's code, so that it catches a slip there.
import time { Date }
import server/private_rows { Private }
import ./anonymity
import ./brokers
import ./rows { Complaint, Entry, Envelope, Match, Report, Warning }
import ./state { State }

// A match may only grow.
pub fn keeps_entries(old_match: Private<Match>?, new_match: Private<Match>?) -> Bool {
  (earlier, entries) = (entries_in(old_match), entries_in(new_match))
  earlier.size <= entries.size and entries[..earlier.size] == earlier
}

// Each complaint that's added has to count today, and so must those of three owners in all. A
// Match's own `where` sees to the broker and the heading.
pub fn has_quorum(
  db: State,
  old_match: Private<Match>?,
  new_match: Private<Match>?,
  today: Date,
) -> Bool {
  counting = entries_in(new_match).filter(entry => {
    entry.report.complaint.counts_on(today) and db.has_voice(entry.report.owner_id)
  })

  Set.of(counting.map(entry => entry.report.owner_id)).size >= 3
    and added(old_match, new_match).all(entry => entry.opened_on == today and counting.has(entry))
}

// Each complaint that's added is the user's own, or was in its owner's envelope, word for word.
pub fn adds_only_filed(
  before: State,
  old_match: Private<Match>?,
  new_match: Private<Match>?,
  user_id: Str,
) -> Bool {
  added(old_match, new_match).all(entry => {
    Report { owner_id, complaint } = entry.report
    owner_id == user_id or complaints_in(before.envelopes.get(owner_id)).has(complaint)
  })
}

// All that someone else's change may do to an envelope is move its complaints into a match.
pub fn only_moves_to_match(before: State, after: State, owner_id: Str) -> Bool {
  matched = after.matches
    .all_with_key(it => it.owner, owner_id)
    .values()
    .flat_map(stored => entries_in(stored).map(entry => entry.report))
  unmatched = complaints_in(before.envelopes.get(owner_id))
    .filter(complaint => not matched.has(Report { owner_id, complaint }))
  complaints_in(after.envelopes.get(owner_id)) == unmatched
}

pub fn names_no_owner(db: State, stored: Private<Match>?, warning: Warning?) -> Bool {
  Warning { broker, message, .. } = warning else return true
  owners = anonymity.identities(db, entries_in(stored))
  anonymity.giveaway(message, brokers.as_listed(db, broker).name, owners) is none
}

pub fn new_owners(old_match: Private<Match>?, new_match: Private<Match>?) -> List<Text> {
  earlier = entries_in(old_match).map(entry => entry.report.owner_id)
  entries_in(new_match).map(entry => entry.report.owner_id).filter(id => not earlier.has(id))
}

fn added(old_match: Private<Match>?, new_match: Private<Match>?) -> List<Entry> {
  earlier = entries_in(old_match)
  entries_in(new_match).filter(entry => not earlier.has(entry))
}

fn entries_in(stored: Private<Match>?) -> List<Entry> {
  found = stored else return []
  found.read(private_rows.read_as(found.owner))?.entries else []
}

fn complaints_in(stored: Private<Envelope>?) -> List<Complaint> {
  found = stored else return []
  found.read(private_rows.read_as(found.owner))?.complaints else []
}
