// What's proved of every change to complaints and matches. None of this is ever run, so it can
// speak of all the rows at once, and it uses none of matching.stet's code or the indexes.
import server/private_rows { Private }
import ./match_rules
import ./quorum { agree, is_current }
import ./rows { Entry, Envelope, Match, Report, Topic }
import ./state { State }

// ## Where a complaint is

pub spec fn is_sealed(db: State, report: Report) -> Bool {
  is_in_envelope(db.sealed().row(report.owner_id), report)
}

spec fn is_in_envelope(stored: Private<Envelope>?, report: Report) -> Bool {
  opaque
  match_rules.complaints_in(stored).has(report.complaint)
}

pub spec fn entries_of(db: State, id: Int) -> List<Entry> { entries_in(db.matches.row(id)) }

spec fn entries_in(stored: Private<Match>?) -> List<Entry> {
  opaque
  match_rules.entries_in(stored)
}

pub spec fn is_in_match(db: State, id: Int, report: Report) -> Bool {
  has_report(entries_of(db, id), report)
}

pub spec fn has_report(entries: [Entry], report: Report) -> Bool {
  any entry in entries { entry.report == report }
}

// ## What a change may do

pub spec fn matches_only_grow(before: State, after: State) -> Bool {
  every id: Int { begins_with(entries_of(after, id), entries_of(before, id)) }
}

pub spec fn begins_with(entries: [Entry], earlier: [Entry]) -> Bool {
  earlier.size <= entries.size and every i in 0..earlier.size { entries[i] == earlier[i] }
}

pub spec fn opens_only_with_allies(before: State, after: State) -> Bool {
  every id: Int {
    every report: Report {
      if is_in_match(after, id, report) and not is_in_match(before, id, report) {
        has_allies(entries_of(after, id), report)
      }
    }
  }
}

pub spec fn has_allies(entries: [Entry], report: Report) -> Bool {
  any b: Report {
    any c: Report {
      has_report(entries, b)
        and has_report(entries, c)
        and agree(report, b)
        and agree(report, c)
        and agree(b, c)
    }
  }
}

// All that can happen to this complaint is that it moves from its envelope to a match.
pub spec fn is_at_most_opened(before: State, after: State, report: Report) -> Bool {
  if is_sealed(before, report) {
    is_sealed(after, report) or any id: Int { is_in_match(after, id, report) }
  } else {
    not is_sealed(after, report) and every id: Int {
      if is_in_match(after, id, report) { is_in_match(before, id, report) }
    }
  }
}

pub spec fn leaves_others_complaints(before: State, after: State, user_id: Str) -> Bool {
  every report: Report {
    if report.owner_id != user_id { is_at_most_opened(before, after, report) }
  }
}

pub spec fn only_opens(before: State, after: State) -> Bool {
  matches_only_grow(before, after)
    and opens_only_with_allies(before, after)
    and every report: Report { is_at_most_opened(before, after, report) }
}
