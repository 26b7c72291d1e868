// What `State.rules` asks of a change to sealed complaints and matches. This shares none of
// matching.stet's code, so that it catches a slip there.
import time { Date }
import server/private_rows { Private }
import server/saved_state { Tx }
import ../share/calendar { day_in_india }
import ./roles
import ./rows { Complaint, Entry, Envelope, Match, Report }
import ./state { State }

// ## Complaints

pub fn envelopes_are_own(before: State, after: State, tx: Tx) -> Bool {
  after.sealed().all_changes(before.sealed(), (id, _, stored) => {
    stored?.owner == id
      and after.owners.has(id)
      and (id == tx.user_id or only_moves_to_match(before, after, id))
  })
}

// All that someone else's change may do to an envelope is move its complaints into a match.
fn only_moves_to_match(before: State, after: State, owner_id: Str) -> Bool {
  theirs = after.matches.all_with_key(it => it.owner, owner_id).values()
  matched = theirs.flat_map(stored => entries_in(stored).map(entry => entry.report))
  unmatched = complaints_in(before.sealed().get(owner_id))
    .filter(complaint => not matched.has(Report { owner_id, complaint }))
  complaints_in(after.sealed().get(owner_id)) == unmatched
}

// Each complaint keeps the day of filing that it had in its envelope, and a new one has today's.
// The one that completes a match is never in an envelope.
pub fn filing_days_stay(before: State, after: State, tx: Tx) -> Bool {
  today = day_in_india(tx.now)
  in_envelopes = after.sealed().all_changes(before.sealed(), (_, was, now) => {
    earlier = complaints_in(was)
    complaints_in(now).all(complaint => has_true_filing_day(complaint, earlier, today))
  })

  in_envelopes and after.matches.all_changes(before.matches, (_, was, now) => {
    added(was, now).all(entry => {
      Report { owner_id, complaint } = entry.report
      has_true_filing_day(complaint, complaints_in(before.sealed().get(owner_id)), today)
    })
  })
}

fn has_true_filing_day(complaint: Complaint, earlier: [Complaint], today: Date) -> Bool {
  complaint.filed_on
    == (earlier.first_where(it => it.number == complaint.number)?.filed_on else today)
}

// ## Matches

// A match may only grow.
pub fn entries_stay(before: State, after: State) -> Bool {
  after.matches.all_changes(before.matches, (_, was, now) => {
    (earlier, entries) = (entries_in(was), entries_in(now))
    earlier.size <= entries.size and entries[..earlier.size] == earlier
  })
}

// Each complaint that's added has to count today, and so must those of three owners in all. A
// Match's own `where` sees to the broker and the heading.
pub fn three_agree(before: State, after: State, tx: Tx) -> Bool {
  today = day_in_india(tx.now)
  after.matches.all_changes(before.matches, (_, was, now) => {
    counting = entries_in(now).filter(entry => {
      entry.report.complaint.counts_on(today) and after.has_voice(entry.report.owner_id)
    })

    Set.of(counting.map(entry => entry.report.owner_id)).size >= 3
      and added(was, now).all(entry => entry.opened_on == today and counting.has(entry))
  })
}

// Each complaint that's added is the user's own, or was in its owner's envelope, word for word.
pub fn only_filed(before: State, after: State, tx: Tx) -> Bool {
  after.matches.all_changes(before.matches, (_, was, now) => {
    added(was, now).all(entry => {
      Report { owner_id, complaint } = entry.report
      owner_id == tx.user_id or complaints_in(before.sealed().get(owner_id)).has(complaint)
    })
  })
}

// ## Latecomers

pub fn latecomers_wait(before: State, after: State, tx: Tx) -> Bool {
  are_held = after.matches.all_changes(before.matches, (id, was, now) => {
    was is none or new_owners(was, now).all(owner_id => after.admission(id, owner_id) is :waiting)
  })

  are_held and after.latecomers.all_changes(before.latecomers, (_, was, now) => {
    roles.is_secretary(tx.role) or (was is none and now == :waiting)
  })
}

// ## Looking inside private rows

fn new_owners(old_match: Private<Match>?, new_match: Private<Match>?) -> List<Text> {
  earlier = entries_in(old_match).map(entry => entry.report.owner_id)
  entries_in(new_match).map(entry => entry.report.owner_id).filter(id => not earlier.has(id))
}

fn added(old_match: Private<Match>?, new_match: Private<Match>?) -> List<Entry> {
  earlier = entries_in(old_match)
  entries_in(new_match).filter(entry => not earlier.has(entry))
}

pub fn entries_in(stored: Private<Match>?) -> List<Entry> {
  found = stored else return []
  found.read(private_rows.read_as(found.owner))?.entries else []
}

pub fn complaints_in(stored: Private<Envelope>?) -> List<Complaint> {
  found = stored else return []
  found.read(private_rows.read_as(found.owner))?.complaints else []
}
