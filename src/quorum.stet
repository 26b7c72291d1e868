// The rule that the app is named for, as functions of plain values.
import time { Date }
import ./rows { Report, Topic }

// Whether these were made by at least three different owners.
pub fn has_three_voices(reports: [Report]) -> Bool {
  claim result == any a in reports {
    any b in reports {
      any c in reports {
        a.owner_id != b.owner_id and a.owner_id != c.owner_id and b.owner_id != c.owner_id
      }
    }
  }

  first = reports.first() else return false
  second = reports.first_where(it => it.owner_id != first.owner_id) else return false
  reports.any(it => it.owner_id != first.owner_id and it.owner_id != second.owner_id)
}

// Returns the sealed reports that have to be opened today. `matched` are those that are already
// open, which count too.
pub fn to_open(sealed: [Report], matched: [Report], topic: Topic, today: Date) -> List<Report> {
  // Nobody is exposed alone: two other owners have made the same complaint, and all three were
  // filed within six months.
  claim every report in result {
    sealed.has(report) and has_two_allies(report, sealed + matched)
  }

  // Those two are opened with it, unless they already were.
  claim every report in result { has_two_allies(report, result + matched) }

  // It opens all that count today, or none.
  claim every report in result { is_current(report, topic, today) }
  claim result.is_empty() or every report in sealed {
    if is_current(report, topic, today) { result.has(report) }
  }

  // Nobody is left out: a report that counts today is opened if two other owners' count with it.
  claim every report in sealed {
    if is_current(report, topic, today) and has_two_others(report, sealed + matched, topic, today) {
      result.has(report)
    }
  }

  // Nobody waits in vain: on the day that the last of three owners files, within six months of the
  // other two, whichever of the three are still sealed are opened.
  claim every last in sealed {
    every a in sealed + matched {
      every b in sealed + matched {
        if last.complaint.topic() == topic
            and last.complaint.filed_on == today
            and completes(last, a, b) {
          result.has(last) and (not sealed.has(a) or result.has(a))
        }
      }
    }
  }

  current = sealed.filter(it => it.complaint.counts_toward(topic, today))
  allies = matched.filter(it => it.complaint.counts_toward(topic, today))

  // Two reports that count on the same day were filed within six months of each other.
  prove every a in current + allies {
    every b in current + allies {
      is_within_six_months(a.complaint.filed_on, b.complaint.filed_on)
    }
  }

  if has_three_voices(current + allies) { current } else { [] }
}

// ## What the claims mean
// These don't call the code that they judge, so that one slip can't change both.

pub spec fn has_two_allies(report: Report, reports: [Report]) -> Bool {
  any b in reports {
    any c in reports { agree(report, b) and agree(report, c) and agree(b, c) }
  }
}

spec fn completes(last: Report, a: Report, b: Report) -> Bool {
  agree(last, a)
    and agree(last, b)
    and agree(a, b)
    and a.complaint.filed_on <= last.complaint.filed_on
    and b.complaint.filed_on <= last.complaint.filed_on
}

pub spec fn agree(a: Report, b: Report) -> Bool {
  a.owner_id != b.owner_id
    and a.complaint.broker.phone == b.complaint.broker.phone
    and a.complaint.heading == b.complaint.heading
    and is_within_six_months(a.complaint.filed_on, b.complaint.filed_on)
    and is_within_six_months(b.complaint.filed_on, a.complaint.filed_on)
}

spec fn has_two_others(report: Report, reports: [Report], topic: Topic, today: Date) -> Bool {
  any b in reports {
    any c in reports {
      is_current(b, topic, today)
        and is_current(c, topic, today)
        and report.owner_id != b.owner_id
        and report.owner_id != c.owner_id
        and b.owner_id != c.owner_id
    }
  }
}

pub spec fn is_current(report: Report, topic: Topic, today: Date) -> Bool {
  report.complaint.broker.phone == topic.phone
    and report.complaint.heading == topic.heading
    and report.complaint.filed_on <= today
    and is_within_six_months(report.complaint.filed_on, today)
}

spec fn is_within_six_months(start: Date, end: Date) -> Bool {
  if start.plus_months(6) is some(limit) { end <= limit }
}
