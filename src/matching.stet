// Moves complaints out of their envelopes and into a match. This reads every owner's sealed
// complaints, so all that it gives back is the id of a match that it has just added to.
part proofs/matching

import tasks
import time { Date }
import server/backend { Tx }
import server/private_rows { Private }
import server/rules
import server/store
import ../share/calendar { day_in_india }
import ./match_claims {
  begins_with, entries_of, has_allies, has_report, is_in_match, is_sealed, only_opens,
  gains_no_voice, has_sealed, is_about, is_heard, is_in_good_standing, is_latest, is_overdue,
  leaves_none_overdue, admissions_stay, newcomers_wait,
}
import ./news_mail
import ./quorum { is_current }
import ./rows { Admission, Entry, Match, Report, Topic }
import ./state { State, database, match_keeper }

// Call this in any change that could bring a third voice to a topic.
pub fn open_if_agreed(edit db: State, edit tx: Tx, topic: Topic) -> Int? {
  claim does_only_matching(old db, db, old tx, tx)
  claim not is_overdue(db, topic, day_in_india(tx.now))
  claim leaves_none_overdue(old db, db, day_in_india(tx.now))

  // Unless something is opened, there's no trace of what's sealed, not even a mail.
  claim if result is none { identical(db, old db) and identical(tx, old tx) }
  claim if result is not none { has_grown(old db, db) }
  claim if result is some(match_id) {
    every it: Report {
      if counts(it, old db, [], topic, day_in_india(tx.now)) { is_in_match(db, match_id, it) }
    }
  }

  claim is_numbered_next(old db, db, topic)

  spec before = db
  today = day_in_india(tx.now)
  ongoing = ongoing_match(db, topic, today)
  earlier: List<Entry> = if ongoing is some((_, found)) { copy found.entries } else { [] }
  opened = due_reports(db, earlier, topic, today)
  proof finds_what_is_overdue(db, earlier, opened, topic, today)
  if opened.is_empty() { return none }

  id = ongoing?.0 else next_id(db)
  prove identical(earlier, entries_of(db, id))
  if ongoing is not none { hold_latecomers(edit db.latecomers, id, earlier, opened) }
  move_to_match(edit db, id, earlier, opened, today)
  proof moving_only_opens(before, db, id, opened)
  prove newcomers_wait(before, db)  // This part of `does_only_matching` is too hard with the rest.
  prove every other: Int {
    every about: Topic {
      if is_about(db, other, about) and not is_about(before, other, about) {
        other == id and about == topic and earlier.is_empty()
      }
    }
  }

  proof moving_adds_no_voice(before, db, id, opened, today)
  prove if is_overdue(before, topic, today) {
    every owner_id: Text {
      not (has_sealed(db, owner_id, topic, today) and is_in_good_standing(db, owner_id))
    }
  }

  for report in opened { news_mail.tell(edit tx, report.owner_id) }
  news_mail.tell_secretaries(edit tx)
  id
}

// An owner's complaints count again once they're restored, which may complete a match.
pub fn reconsider_owner(edit db: State, edit tx: Tx, owner_id: Text) {
  claim does_only_matching(old db, db, old tx, tx)
  claim every topic: Topic {
    if is_overdue(db, topic, day_in_india(old tx.now)) {
      is_overdue(old db, topic, day_in_india(old tx.now))
        and not is_heard(old db, owner_id, topic, day_in_india(old tx.now))
    }
  }

  claim has_grown(old db, db) or (identical(db, old db) and identical(tx, old tx))

  // The new matches' numbers go by their brokers and headings alone.
  claim are_numbered_in_order(old db, db)

  topics = topics_of(db, owner_id)
  open_each(edit db, edit tx, topics)
  prove every topic: Topic {
    if is_heard(old db, owner_id, topic, day_in_india(tx.now)) { topics.has(topic) }
  }
}

// If the clock is put back, a complaint may be dated ahead. It then begins to count with no change
// that would open it, so this looks again as the server starts, and then every hour.
pub fn keep_reconsidering() {
  loop {
    database.change(rules.no_caller(), (db, tx) => reconsider_all(edit db, edit tx))
    if tasks.sleep(1h) is not :woke { return }
  }
}

fn reconsider_all(edit db: State, edit tx: Tx) {
  claim does_only_matching(old db, db, old tx, tx)
  claim leaves_none_overdue(old db, db, day_in_india(tx.now))
  claim has_grown(old db, db) or (identical(db, old db) and identical(tx, old tx))

  open_each(edit db, edit tx, promising_topics(db, day_in_india(tx.now)))
}

// Looking at a topic reads every envelope, so this leaves out those that are short of voices.
fn promising_topics(db: State, today: Date) -> List<Topic> {
  claim is_in_key_order(result)

  var voices = Map<Topic, Set<Text>>()
  for row in db.sealed().all() {
    for complaint in unwrap(row.value()).complaints {
      if complaint.counts_on(today) {
        voices.get_or_insert(complaint.topic(), Set()).add(row.key())
      }
    }
  }

  voices.retain((topic, owners) => owners.size >= 3 or ongoing_match(db, topic, today) is not none)
  var topics = voices.keys()
  topics.sort_by(topic => topic.key())
  topics
}

fn open_each(edit db: State, edit tx: Tx, topics: [Topic]) {
  proved require is_in_key_order(topics)
  claim does_only_matching(old db, db, old tx, tx)
  claim leaves_none_overdue(old db, db, day_in_india(tx.now))
  claim every topic in topics { not is_overdue(db, topic, day_in_india(tx.now)) }
  claim are_numbered_in_order(old db, db)
  claim has_grown(old db, db) or (identical(db, old db) and identical(tx, old tx))

  spec today = day_in_india(tx.now)
  for done, topic in topics {
    invariant only_opens(old db, db)
    invariant newcomers_wait(old db, db) and admissions_stay(old db, db)
    invariant leaves_none_overdue(old db, db, today)
    invariant has_grown(old db, db) or (identical(db, old db) and identical(tx, old tx))
    invariant every i in 0..done { not is_overdue(db, topics[i], today) }

    invariant every id: Int {
      every about: Topic {
        if is_new_match(old db, db, id, about) {
          id <= db.matches.size() and topics[..done].has(about)
        }
      }
    }

    spec before = db
    _ = open_if_agreed(edit db, edit tx, topic)
    proof openings_add_up(old db, before, db)
  }
}

// New matches are numbered in this order, so it mustn't depend on what else is in the envelope.
fn topics_of(db: State, owner_id: Text) -> List<Topic> {
  claim is_in_key_order(result)
  claim every it: Report {
    if it.owner_id == owner_id and is_sealed(db, it) { result.has(it.complaint.topic()) }
  }

  claim every topic: Topic {
    if has_been_matched(db, owner_id, topic) { result.has(topic) }
  }

  var topics = matched_topics(db, owner_id)
  if db.sealed().get(owner_id) is some(stored) {
    topics.append(unwrap(stored).complaints.map(complaint => complaint.topic()))
  }

  prove every it: Report {
    if it.owner_id == owner_id and is_sealed(db, it) { topics.has(it.complaint.topic()) }
  }

  topics.sort_by(topic => topic.key())
  topics
}

fn matched_topics(db: State, owner_id: Text) -> List<Topic> {
  claim every topic: Topic {
    if has_been_matched(db, owner_id, topic) { result.has(topic) }
  }

  ids = db.matches.all_with_key(it => it.owner, owner_id).keys()
  prove every id: Int {
    every it: Report {
      if it.owner_id == owner_id and is_in_match(db, id, it) { ids.has(id) }
    }
  }

  ids.map(id => topic_of(db, id))
}

fn topic_of(db: State, id: Int) -> Topic {
  claim every topic: Topic {
    if is_about(db, id, topic) { topic == result }
  }

  unwrap(db.matches.get(id) else panic("the index has it")).topic()
}

fn next_id(db: State) -> Int {
  claim result == db.matches.size() + 1 and not db.matches.has(result)

  id = db.matches.size() + 1
  if db.matches.has(id) { panic("matches are numbered from 1, and never removed") }
  id
}

fn due_reports(db: State, earlier: [Entry], topic: Topic, today: Date) -> List<Report> {
  claim every report in result { is_sealed(db, report) and is_backed(report, result, earlier) }
  claim every report in result { report.complaint.topic() == topic }
  claim if not result.is_empty() {
    every it: Report {
      if counts(it, db, [], topic, today) { result.has(it) }
    }
  }

  claim has_all_that_are_due(result, db, earlier, topic, today)

  allies = earlier.map(entry => entry.report).filter(report => db.has_voice(report.owner_id))
  prove every ally in allies { has_report(earlier, ally) }
  sealed = sealed_reports(db, topic)
  prove every it: Report {
    if counts(it, db, earlier, topic, today) { (sealed + allies).has(it) }
  }

  quorum.to_open(sealed, allies, topic, today)
}

fn move_to_match(edit db: State, id: Int, earlier: [Entry], opened: [Report], today: Date) {
  proved require earlier == entries_of(db, id)
  claim are_moved(old db, db, id, opened)
  claim entries_of(db, id).size == earlier.size + opened.size
  claim db.matches.size() == (old db).matches.size() + if (old db).matches.has(id) { 0 } else { 1 }
  claim db.differs_only_by_matching(old db) and identical(db.latecomers, (old db).latecomers)

  take_from_envelopes(edit db, opened)
  entries = extended(earlier, opened, today)
  spec saved = entries
  db.matches.put(id, Private(match_keeper, Match { entries }))
  prove identical(entries_of(db, id), saved)
}

fn extended(earlier: [Entry], opened: [Report], today: Date) -> List<Entry> {
  claim begins_with(result, earlier) and result.size == earlier.size + opened.size
  claim every report: Report {
    has_report(result, report) == (has_report(earlier, report) or opened.has(report))
  }

  entries = earlier + opened.map(report => Entry { report, opened_on: today })
  prove every i in 0..opened.size { entries[earlier.size + i].report == opened[i] }
  entries
}

// A match goes on until all of its complaints have lapsed, so only the latest can be ongoing.
fn ongoing_match(db: State, topic: Topic, today: Date) -> (Int, Match)? {
  claim if result is some((found_id, found)) {
    identical(found.entries, entries_of(db, found_id)) and found.entries.size > 0
  }

  claim every latest_id: Int {
    every it: Report {
      if is_latest(db, latest_id, topic)
          and is_in_match(db, latest_id, it)
          and is_current(it, topic, today) {
        result?.0 == latest_id
      }
    }
  }

  id = try matches_about(db, topic).max()
  latest = unwrap(try db.matches.get(id))
  if latest.entries.any(entry => not entry.report.complaint.has_lapsed(today)) {
    (id, latest)
  } else {
    none
  }
}

fn matches_about(db: State, topic: Topic) -> List<Int> {
  claim every id: Int { result.has(id) == is_about(db, id, topic) }

  db.matches.all_with_key(it => it.topic, topic.key()).keys()
}

// There's no index to do this, since any code could count the complaints in one.
fn sealed_reports(db: State, topic: Topic) -> List<Report> {
  claim every report in result {
    is_sealed(db, report) and is_in_good_standing(db, report.owner_id)
  }

  claim every it: Report {
    if is_wanted(db, it, topic) { result.has(it) }
  }

  var reports = List<Report>()
  owner_ids = db.sealed().all().keys()
  for done, owner_id in owner_ids {
    invariant every it: Report {
      if is_wanted(db, it, topic) and owner_ids[..done].has(it.owner_id) { reports.has(it) }
    }

    if db.has_voice(owner_id) { reports.append(sealed_by(db, owner_id, topic)) }
  }

  reports
}

fn sealed_by(db: State, owner_id: Text, topic: Topic) -> List<Report> {
  claim every it in result { is_sealed(db, it) and it.owner_id == owner_id }
  claim every it: Report {
    if is_wanted(db, it, topic) and it.owner_id == owner_id { result.has(it) }
  }

  envelope = unwrap(db.sealed().get(owner_id) else return [])
  envelope.complaints
    .filter(it => it.topic() == topic)
    .map(complaint => Report { owner_id, complaint })
}

fn hold_latecomers(
  edit latecomers: store.Table<(Int, Text), Admission>,
  match_id: Int,
  earlier: [Entry],
  opened: [Report],
) {
  claim every key: (Int, Text) {
    latecomers.row(key)
      == if key.0 == match_id and is_newcomer(key.1, earlier, opened) {
        some(:waiting)
      } else {
        (old latecomers).row(key)
      }
  }

  for done, report in opened {
    invariant every key: (Int, Text) {
      latecomers.row(key)
        == if key.0 == match_id and is_newcomer(key.1, earlier, opened[..done]) {
          some(:waiting)
        } else {
          (old latecomers).row(key)
        }
    }

    is_new = not earlier.any(entry => entry.report.owner_id == report.owner_id)
    if is_new { latecomers.put((match_id, report.owner_id), :waiting) }
  }
}

fn take_from_envelopes(edit db: State, opened: [Report]) {
  claim every it: Report {
    is_sealed(db, it) == (is_sealed(old db, it) and not opened.has(it))
  }

  claim db.differs_only_in_envelopes(old db)

  for done, report in opened {
    invariant every it: Report {
      is_sealed(db, it) == (is_sealed(old db, it) and not opened[..done].has(it))
    }

    invariant db.differs_only_in_envelopes(old db)

    take_from_envelope(edit db, report)
  }
}

fn take_from_envelope(edit db: State, report: Report) {
  claim every it: Report {
    is_sealed(db, it) == (is_sealed(old db, it) and it != report)
  }

  claim db.differs_only_in_envelopes(old db)

  var envelope = unwrap(db.sealed().get(report.owner_id) else panic("it came from there"))
  envelope.complaints.retain(complaint => complaint != report.complaint)
  db.put_envelope(report.owner_id, envelope)
}

fn unwrap<T: Copy + Owned>(stored: Private<T>) -> T {
  stored.read(private_rows.read_as(stored.owner)) else panic("that's its owner")
}
