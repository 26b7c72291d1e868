// What's proved of every change to complaints and matches. None of this is ever run, so it can
// speak of all the rows at once, and it uses none of matching.stet's code or the indexes.
import time { Date }
import server/private_rows { Private }
import ./match_rules
import ./quorum { agree, is_current }
import ./rows { Entry, Envelope, Match, Report, Topic }
import ./state { State }

// ## Where a complaint is

pub spec fn is_sealed(db: State, report: Report) -> Bool {
  is_in_envelope(db.sealed().row(report.owner_id), report)
}

spec fn is_in_envelope(stored: Private<Envelope>?, report: Report) -> Bool {
  opaque
  match_rules.complaints_in(stored).has(report.complaint)
}

pub spec fn entries_of(db: State, id: Int) -> List<Entry> { entries_in(db.matches.row(id)) }

spec fn entries_in(stored: Private<Match>?) -> List<Entry> {
  opaque
  match_rules.entries_in(stored)
}

pub spec fn is_in_match(db: State, id: Int, report: Report) -> Bool {
  has_report(entries_of(db, id), report)
}

pub spec fn has_report(entries: [Entry], report: Report) -> Bool {
  any entry in entries { entry.report == report }
}

// The key is its owner's id and its number, under which its payments and lines are saved.
pub spec fn has_key(report: Report, key: (Text, Int)) -> Bool {
  report.owner_id == key.0 and report.complaint.number == key.1
}

// ## What a change may do

pub spec fn matches_only_grow(before: State, after: State) -> Bool {
  every id: Int { begins_with(entries_of(after, id), entries_of(before, id)) }
}

pub spec fn begins_with(entries: [Entry], earlier: [Entry]) -> Bool {
  earlier.size <= entries.size and every i in 0..earlier.size { entries[i] == earlier[i] }
}

pub spec fn opens_only_with_allies(before: State, after: State) -> Bool {
  every id: Int {
    every report: Report {
      if is_in_match(after, id, report) and not is_in_match(before, id, report) {
        has_allies(entries_of(after, id), report)
      }
    }
  }
}

pub spec fn has_allies(entries: [Entry], report: Report) -> Bool {
  any b: Report {
    any c: Report {
      has_report(entries, b)
        and has_report(entries, c)
        and agree(report, b)
        and agree(report, c)
        and agree(b, c)
    }
  }
}

// All that can happen to this complaint is that it moves from its envelope to a match.
pub spec fn is_at_most_opened(before: State, after: State, report: Report) -> Bool {
  if is_sealed(before, report) {
    is_sealed(after, report) or any id: Int { is_in_match(after, id, report) }
  } else {
    not is_sealed(after, report) and every id: Int {
      if is_in_match(after, id, report) { is_in_match(before, id, report) }
    }
  }
}

pub spec fn leaves_others_complaints(before: State, after: State, user_id: Str) -> Bool {
  every report: Report {
    if report.owner_id != user_id { is_at_most_opened(before, after, report) }
  }
}

pub spec fn has_owner(db: State, id: Int, owner_id: Text) -> Bool {
  any it: Report { it.owner_id == owner_id and is_in_match(db, id, it) }
}

// access.stet proves that someone who's waiting sees no other owner, and isn't seen by any.
pub spec fn newcomers_wait(before: State, after: State) -> Bool {
  every id: Int {
    every owner_id: Text {
      if entries_of(before, id).size > 0
          and has_owner(after, id, owner_id)
          and not has_owner(before, id, owner_id) {
        after.latecomers.row((id, owner_id)) == some(:waiting)
      }
    }
  }
}

// Whoever was in stays in, and whoever was waiting or kept apart still is.
pub spec fn admissions_stay(before: State, after: State) -> Bool {
  every id: Int {
    every owner_id: Text {
      if has_owner(before, id, owner_id) {
        after.latecomers.row((id, owner_id)) == before.latecomers.row((id, owner_id))
      }
    }
  }
}

pub spec fn only_opens(before: State, after: State) -> Bool {
  matches_only_grow(before, after)
    and opens_only_with_allies(before, after)
    and every report: Report { is_at_most_opened(before, after, report) }
}

// ## Three who agree are never left sealed

pub spec fn leaves_none_overdue(before: State, after: State, today: Date) -> Bool {
  every topic: Topic {
    if is_overdue(after, topic, today) { is_overdue(before, topic, today) }
  }
}

// Three owners each have a complaint that counts today, and one of those is still sealed.
pub spec fn is_overdue(db: State, topic: Topic, today: Date) -> Bool {
  any a: Text {
    any b: Text {
      any c: Text {
        a != b
          and a != c
          and b != c
          and has_sealed(db, a, topic, today)
          and is_heard(db, a, topic, today)
          and is_heard(db, b, topic, today)
          and is_heard(db, c, topic, today)
      }
    }
  }
}

pub spec fn is_heard(db: State, owner_id: Text, topic: Topic, today: Date) -> Bool {
  is_in_good_standing(db, owner_id)
    and (has_sealed(db, owner_id, topic, today) or has_matched(db, owner_id, topic, today))
}

pub spec fn is_in_good_standing(db: State, owner_id: Text) -> Bool {
  db.owners.row(owner_id) is some(owner) and not owner.is_suspended
}

pub spec fn has_sealed(db: State, owner_id: Text, topic: Topic, today: Date) -> Bool {
  opaque
  any it: Report {
    it.owner_id == owner_id and is_sealed(db, it) and is_current(it, topic, today)
  }
}

pub spec fn has_matched(db: State, owner_id: Text, topic: Topic, today: Date) -> Bool {
  opaque
  any id: Int {
    is_latest(db, id, topic) and any it: Report {
      it.owner_id == owner_id and is_in_match(db, id, it) and is_current(it, topic, today)
    }
  }
}

pub spec fn is_latest(db: State, id: Int, topic: Topic) -> Bool {
  is_about(db, id, topic) and every other: Int {
    if is_about(db, other, topic) { other <= id }
  }
}

pub spec fn is_about(db: State, id: Int, topic: Topic) -> Bool {
  begins_on(entries_of(db, id), topic)
}

spec fn begins_on(entries: [Entry], topic: Topic) -> Bool {
  opaque
  entries.size > 0
    and entries[0].report.complaint.broker.phone == topic.phone
    and entries[0].report.complaint.heading == topic.heading
}

// Without this, enrolling someone could bring a third voice.
pub spec fn are_all_by_owners(db: State) -> Bool {
  every it: Report {
    if is_sealed(db, it) or any id: Int { is_in_match(db, id, it) } { db.owners.has(it.owner_id) }
  }
}

pub spec fn gains_no_voice(before: State, after: State, topic: Topic, today: Date) -> Bool {
  every id: Text {
    (if has_sealed(after, id, topic, today) { has_sealed(before, id, topic, today) })
      and if is_heard(after, id, topic, today) { is_heard(before, id, topic, today) }
  }
}

// A change to envelopes can make a topic overdue only by adding a complaint about it.
pub proof fn only_filing_adds_a_voice(before: State, after: State, filed: Topic?, today: Date) {
  require after.differs_only_in_envelopes(before)
  require every it: Report {
    if is_sealed(after, it) and not is_sealed(before, it) and it.complaint.topic() != filed {
      any was: Report { is_sealed(before, was) and counts_alike(was, it) }
    }
  }

  claim every topic: Topic {
    if is_overdue(after, topic, today) and topic != filed { is_overdue(before, topic, today) }
  }

  prove every topic: Topic {
    if topic != filed { gains_no_voice(before, after, topic, today) }
  }
}

spec fn counts_alike(a: Report, b: Report) -> Bool {
  a.owner_id == b.owner_id
    and a.complaint.topic() == b.complaint.topic()
    and a.complaint.filed_on == b.complaint.filed_on
}

// A change to an owner's standing can make a topic overdue only if they're now heard on it.
pub proof fn only_their_voice_is_added(before: State, after: State, owner_id: Text, today: Date) {
  require identical(after.sealed(), before.sealed()) and identical(after.matches, before.matches)
  require every id: Text {
    if id != owner_id { after.owners.row(id) == before.owners.row(id) }
  }

  claim every topic: Topic {
    if is_overdue(after, topic, today) {
      is_overdue(before, topic, today) or is_heard(after, owner_id, topic, today)
    }
  }

  prove every topic: Topic {
    if not is_heard(after, owner_id, topic, today) { gains_no_voice(before, after, topic, today) }
  }
}
