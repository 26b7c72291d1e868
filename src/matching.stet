// Moves complaints out of their envelopes and into a match. This reads every owner's sealed
// complaints, so all that it gives back is the id of a match that it has just added to.
import time { Date }
import server/backend { Tx }
import server/private_rows { Private }
import ../share/calendar { day_in_india }
import ./news_mail
import ./quorum
import ./rows { Entry, Match, Report, Topic }
import ./state { State, match_keeper }

// Call this in any change that could bring a third voice to a topic.
pub fn open_if_agreed(edit db: State, edit tx: Tx, topic: Topic) -> Int? {
  today = day_in_india(tx.now)
  ongoing = ongoing_match(db, topic, today)
  earlier: List<Entry> = if ongoing is some((_, found)) { copy found.entries } else { [] }
  allies = earlier.map(entry => entry.report).filter(report => db.has_voice(report.owner_id))
  opened = quorum.to_open(sealed_reports(db, topic), allies, topic, today)
  if opened.is_empty() { return none }

  for report in opened { take_from_envelope(edit db, report) }
  id = ongoing?.0 else db.matches.size() + 1
  if db.warnings.has(id) { hold_latecomers(edit db, id, earlier, opened) }
  entries = earlier + opened.map(report => Entry { report, opened_on: today })
  db.matches.put(id, Private(match_keeper, Match { entries }))

  for report in opened { news_mail.tell(edit tx, report.owner_id) }
  news_mail.tell_secretaries(edit tx)
  id
}

// An owner's complaints count again once they're restored, which may complete a match.
pub fn reconsider_owner(edit db: State, edit tx: Tx, owner_id: Str) {
  var topics =
    db.matches.all_with_key(it => it.owner, owner_id).map(row => unwrap(row.value()).topic())
  if db.sealed().get(owner_id) is some(stored) {
    topics.append(unwrap(stored).complaints.map(complaint => complaint.topic()))
  }

  // New matches are numbered in this order, so it mustn't depend on what else is in the envelope.
  topics.sort_by(topic => topic.key())
  for topic in topics { _ = open_if_agreed(edit db, edit tx, topic) }
}

// A match goes on for as long as any of its complaints counts, so only the latest can be ongoing.
fn ongoing_match(db: State, topic: Topic, today: Date) -> (Int, Match)? {
  id = try db.matches.all_with_key(it => it.topic, topic.key()).keys().max()
  latest = unwrap(try db.matches.get(id))
  if latest.entries.any(entry => entry.report.complaint.counts_on(today)) {
    (id, latest)
  } else {
    none
  }
}

// There's no index to do this, since any code could count the complaints in one.
fn sealed_reports(db: State, topic: Topic) -> List<Report> {
  var reports = List<Report>()
  for row in db.sealed().all() {
    owner_id = row.key()
    if not db.has_voice(owner_id) { continue }
    for complaint in unwrap(row.value()).complaints {
      if complaint.topic() == topic { reports.push(Report { owner_id, complaint }) }
    }
  }

  reports
}

fn hold_latecomers(edit db: State, match_id: Int, earlier: [Entry], opened: [Report]) {
  for report in opened {
    is_new = not earlier.any(entry => entry.report.owner_id == report.owner_id)
    if is_new { db.latecomers.put((match_id, report.owner_id), :waiting) }
  }
}

fn take_from_envelope(edit db: State, report: Report) {
  var envelope = unwrap(db.sealed().get(report.owner_id) else panic("it came from there"))
  envelope.complaints.retain(complaint => complaint != report.complaint)
  db.put_envelope(report.owner_id, envelope)
}

fn unwrap<T: Copy + Owned>(stored: Private<T>) -> T {
  stored.read(private_rows.read_as(stored.owner)) else panic("that's its owner")
}
