// The lemmas behind matching.stet's claims.
part of matching

// All that matching may do: move complaints that have allies into matches, and make a newcomer to
// one wait. It decides no other admission, edits no other table, and leaves the time alone.
spec fn does_only_matching(before: State, after: State, tx_before: Tx, tx_after: Tx) -> Bool {
  only_opens(before, after)
    and newcomers_wait(before, after)
    and admissions_stay(before, after)
    and after.differs_only_by_matching(before)
    and tx_after.now == tx_before.now
}

// Two who agree with it are being opened too, or are already in the match.
spec fn is_backed(report: Report, opened: [Report], earlier: [Entry]) -> Bool {
  any b: Report {
    any c: Report {
      (opened.has(b) or has_report(earlier, b))
        and (opened.has(c) or has_report(earlier, c))
        and quorum.agree(report, b)
        and quorum.agree(report, c)
        and quorum.agree(b, c)
    }
  }
}

spec fn are_moved(before: State, after: State, id: Int, opened: [Report]) -> Bool {
  (every it: Report {
    is_sealed(after, it) == (is_sealed(before, it) and not opened.has(it))
  })
    and (every it: Report {
      is_in_match(after, id, it) == (is_in_match(before, id, it) or opened.has(it))
    })
    and begins_with(entries_of(after, id), entries_of(before, id))
    and every other: Int {
      if other != id {
        identical(entries_of(after, other), entries_of(before, other))
      }
    }
}

proof fn moving_only_opens(before: State, after: State, id: Int, opened: [Report]) {
  require are_moved(before, after, id, opened)
  require every report in opened {
    is_sealed(before, report) and is_backed(report, opened, entries_of(before, id))
  }

  claim only_opens(before, after)

  prove every report in opened { has_allies(entries_of(after, id), report) }
}

proof fn openings_add_up(first: State, second: State, third: State) {
  require only_opens(first, second) and only_opens(second, third)
  claim only_opens(first, third)

  // What the first opening put in a match is still there, and so are its allies.
  prove every id: Int {
    every report: Report {
      if is_in_match(second, id, report) { is_in_match(third, id, report) }
    }
  }
}

spec fn is_newcomer(owner_id: Text, earlier: [Entry], opened: [Report]) -> Bool {
  (any report in opened { report.owner_id == owner_id })
    and not any entry in earlier { entry.report.owner_id == owner_id }
}

// Some match has gained a complaint.
spec fn has_grown(before: State, after: State) -> Bool {
  any id: Int { entries_of(before, id).size < entries_of(after, id).size }
}

// ## Nothing that's due is missed

spec fn is_wanted(db: State, report: Report, topic: Topic) -> Bool {
  is_sealed(db, report)
    and is_in_good_standing(db, report.owner_id)
    and report.complaint.topic() == topic
}

spec fn has_been_matched(db: State, owner_id: Text, topic: Topic) -> Bool {
  any id: Int {
    is_about(db, id, topic)
      and any it: Report { it.owner_id == owner_id and is_in_match(db, id, it) }
  }
}

spec fn counts(it: Report, db: State, earlier: [Entry], topic: Topic, today: Date) -> Bool {
  (is_sealed(db, it) or has_report(earlier, it))
    and is_in_good_standing(db, it.owner_id)
    and is_current(it, topic, today)
}

spec fn has_all_that_are_due(
  opened: [Report],
  db: State,
  earlier: [Entry],
  topic: Topic,
  today: Date,
) -> Bool {
  every a: Report {
    every b: Report {
      every c: Report {
        if is_sealed(db, a)
            and counts(a, db, earlier, topic, today)
            and counts(b, db, earlier, topic, today)
            and counts(c, db, earlier, topic, today)
            and a.owner_id != b.owner_id
            and a.owner_id != c.owner_id
            and b.owner_id != c.owner_id {
          opened.has(a)
        }
      }
    }
  }
}

proof fn finds_what_is_overdue(
  db: State,
  earlier: [Entry],
  opened: [Report],
  topic: Topic,
  today: Date,
) {
  require has_all_that_are_due(opened, db, earlier, topic, today)
  require every id: Int {
    every it: Report {
      if is_latest(db, id, topic) and is_in_match(db, id, it) and is_current(it, topic, today) {
        has_report(earlier, it)
      }
    }
  }

  claim if is_overdue(db, topic, today) {
    not opened.is_empty() and every it: Report {
      if is_sealed(db, it) and counts(it, db, earlier, topic, today) { opened.has(it) }
    }
  }

  prove every id: Text {
    if is_heard(db, id, topic, today) {
      any it: Report { it.owner_id == id and counts(it, db, earlier, topic, today) }
    }
  }
}

proof fn moving_adds_no_voice(before: State, after: State, id: Int, opened: [Report], today: Date) {
  require are_moved(before, after, id, opened) and identical(before.owners, after.owners)
  require every report in opened { is_sealed(before, report) }
  claim leaves_none_overdue(before, after, today)

  prove every topic: Topic { gains_no_voice(before, after, topic, today) }
}

// ## Numbering

spec fn is_in_key_order(topics: [Topic]) -> Bool {
  every j in 0..topics.size {
    every i in 0..j { topics[i].key() <= topics[j].key() }
  }
}

spec fn is_new_match(before: State, after: State, id: Int, topic: Topic) -> Bool {
  is_about(after, id, topic) and not is_about(before, id, topic)
}

spec fn is_numbered_next(before: State, after: State, topic: Topic) -> Bool {
  before.matches.size() <= after.matches.size() and every id: Int {
    every about: Topic {
      if is_new_match(before, after, id, about) {
        about == topic and id == before.matches.size() + 1 and id == after.matches.size()
      }
    }
  }
}

spec fn are_numbered_in_order(before: State, after: State) -> Bool {
  every i: Int {
    every j: Int {
      every a: Topic {
        every b: Topic {
          if i < j and is_new_match(before, after, i, a) and is_new_match(before, after, j, b) {
            a.key() <= b.key()
          }
        }
      }
    }
  }
}
