// Moves complaints out of their envelopes and into a match. This reads every owner's sealed
// complaints, so all that it gives back is the id of a match that it has just added to.
part proofs/matching

import time { Date }
import server/backend { Tx }
import server/private_rows { Private }
import server/store
import ../share/calendar { day_in_india }
import ./match_claims {
  begins_with, entries_of, has_allies, has_report, is_at_most_opened, is_in_match, is_sealed,
  only_opens,
}
import ./news_mail
import ./quorum
import ./rows { Admission, Entry, Match, Report, Topic }
import ./state { State, match_keeper }

// Call this in any change that could bring a third voice to a topic.
pub fn open_if_agreed(edit db: State, edit tx: Tx, topic: Topic) -> Int? {
  claim only_opens(old db, db)
  claim db.differs_only_by_matching(old db)

  spec before = db
  today = day_in_india(tx.now)
  ongoing = ongoing_match(db, topic, today)
  earlier: List<Entry> = if ongoing is some((_, found)) { copy found.entries } else { [] }
  opened = due_reports(db, earlier, topic, today)
  if opened.is_empty() { return none }

  id = ongoing?.0 else next_id(db)
  prove identical(earlier, entries_of(db, id))
  if db.warnings.has(id) { hold_latecomers(edit db.latecomers, id, earlier, opened) }
  move_to_match(edit db, id, earlier, opened, today)
  proof moving_only_opens(before, db, id, opened)

  for report in opened { news_mail.tell(edit tx, report.owner_id) }
  news_mail.tell_secretaries(edit tx)
  id
}

// An owner's complaints count again once they're restored, which may complete a match.
pub fn reconsider_owner(edit db: State, edit tx: Tx, owner_id: Str) {
  claim only_opens(old db, db)
  claim db.differs_only_by_matching(old db)

  var topics =
    db.matches.all_with_key(it => it.owner, owner_id).map(row => unwrap(row.value()).topic())
  if db.sealed().get(owner_id) is some(stored) {
    topics.append(unwrap(stored).complaints.map(complaint => complaint.topic()))
  }

  // New matches are numbered in this order, so it mustn't depend on what else is in the envelope.
  topics.sort_by(topic => topic.key())
  for topic in topics {
    invariant only_opens(old db, db)
    invariant db.differs_only_by_matching(old db)

    spec before = db
    _ = open_if_agreed(edit db, edit tx, topic)
    proof openings_add_up(old db, before, db)
  }
}

fn next_id(db: State) -> Int {
  claim result == db.matches.size() + 1 and not db.matches.has(result)

  id = db.matches.size() + 1
  if db.matches.has(id) { panic("matches are numbered from 1, and never removed") }
  id
}

fn due_reports(db: State, earlier: [Entry], topic: Topic, today: Date) -> List<Report> {
  claim every report in result { is_sealed(db, report) and is_backed(report, result, earlier) }

  allies = earlier.map(entry => entry.report).filter(report => db.has_voice(report.owner_id))
  prove every ally in allies { has_report(earlier, ally) }
  quorum.to_open(sealed_reports(db, topic), allies, topic, today)
}

fn move_to_match(edit db: State, id: Int, earlier: [Entry], opened: [Report], today: Date) {
  proved require earlier == entries_of(db, id)
  claim are_moved(old db, db, id, opened)
  claim db.differs_only_by_matching(old db)

  take_from_envelopes(edit db, opened)
  entries = extended(earlier, opened, today)
  spec saved = entries
  db.matches.put(id, Private(match_keeper, Match { entries }))
  prove identical(entries_of(db, id), saved)
}

fn extended(earlier: [Entry], opened: [Report], today: Date) -> List<Entry> {
  claim begins_with(result, earlier)
  claim every report: Report {
    has_report(result, report) == (has_report(earlier, report) or opened.has(report))
  }

  entries = earlier + opened.map(report => Entry { report, opened_on: today })
  prove every i in 0..opened.size { entries[earlier.size + i].report == opened[i] }
  entries
}

// A match goes on for as long as any of its complaints counts, so only the latest can be ongoing.
fn ongoing_match(db: State, topic: Topic, today: Date) -> (Int, Match)? {
  claim if result is some((found_id, found)) { identical(found.entries, entries_of(db, found_id)) }

  id = try db.matches.all_with_key(it => it.topic, topic.key()).keys().max()
  latest = unwrap(try db.matches.get(id))
  if latest.entries.any(entry => entry.report.complaint.counts_on(today)) {
    (id, latest)
  } else {
    none
  }
}

// There's no index to do this, since any code could count the complaints in one.
fn sealed_reports(db: State, topic: Topic) -> List<Report> {
  claim every report in result { is_sealed(db, report) }

  var reports = List<Report>()
  for row in db.sealed().all() {
    invariant every report in reports { is_sealed(db, report) }

    owner_id = row.key()
    if not db.has_voice(owner_id) { continue }
    for complaint in unwrap(row.value()).complaints {
      invariant every report in reports { is_sealed(db, report) }

      if complaint.topic() == topic { reports.push(Report { owner_id, complaint }) }
    }
  }

  reports
}

fn hold_latecomers(
  edit latecomers: store.Table<(Int, Text), Admission>,
  match_id: Int,
  earlier: [Entry],
  opened: [Report],
) {
  for report in opened {
    is_new = not earlier.any(entry => entry.report.owner_id == report.owner_id)
    if is_new { latecomers.put((match_id, report.owner_id), :waiting) }
  }
}

fn take_from_envelopes(edit db: State, opened: [Report]) {
  claim every it: Report {
    is_sealed(db, it) == (is_sealed(old db, it) and not opened.has(it))
  }

  claim db.differs_only_in_envelopes(old db)

  for done, report in opened {
    invariant every it: Report {
      is_sealed(db, it) == (is_sealed(old db, it) and not opened[..done].has(it))
    }

    invariant db.differs_only_in_envelopes(old db)

    take_from_envelope(edit db, report)
  }
}

fn take_from_envelope(edit db: State, report: Report) {
  claim every it: Report {
    is_sealed(db, it) == (is_sealed(old db, it) and it != report)
  }

  claim db.differs_only_in_envelopes(old db)

  var envelope = unwrap(db.sealed().get(report.owner_id) else panic("it came from there"))
  envelope.complaints.retain(complaint => complaint != report.complaint)
  db.put_envelope(report.owner_id, envelope)
}

fn unwrap<T: Copy + Owned>(stored: Private<T>) -> T {
  stored.read(private_rows.read_as(stored.owner)) else panic("that's its owner")
}
