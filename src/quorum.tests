import ./rows
import ./helpers/values { day_of, deccan, report_by, sharma }

// Returns whose reports about Sharma's unpaid balances are opened on 2027-03-01.
fn opened(sealed: [Report], matched: [Report] = []) -> List<Text> {
  topic = Topic { phone: sharma().phone, heading: :unpaid_balance }
  to_open(sealed, matched, topic, day_of("2027-03-01")).map(report => report.owner_id)
}

test "it takes three owners" {
  expect opened([]).is_empty()
  expect opened([report_by("anil"), report_by("bala")]).is_empty()
  expect opened([report_by("anil"), report_by("bala"), report_by("chand")])
    == ["anil", "bala", "chand"]
}

test "an owner is one voice, and all their reports are opened together" {
  fleet = ["anil", "bala", "anil", "anil", "bala"].map(name => report_by(name))
  expect opened(fleet).is_empty()
  expect opened(fleet + [report_by("chand")]).size == 6
  expect opened([report_by("anil")], [report_by("anil"), report_by("bala")]).is_empty()
}

test "another broker, another heading or a filing outside the six months doesn't count" {
  var odd = report_by("dev")
  match each(0..4) {
    0 => odd.complaint.broker.phone = deccan().phone
    1 => odd.complaint.heading = :unpaid_waiting
    2 => odd.complaint.filed_on = day_of("2026-08-31")
    else => odd.complaint.filed_on = day_of("9999-12-31")
  }

  pair: List<Report> = [report_by("anil", "2026-09-01"), report_by("bala", "2027-03-01")]
  expect opened(pair + [copy odd]).is_empty() and opened(pair, [copy odd]).is_empty()
  expect opened(pair + [odd, report_by("chand")]) == ["anil", "bala", "chand"]
}

test "a broker's name can be spelled any way" {
  var misspelled = report_by("chand")
  misspelled.complaint.broker.name = "Sarma Rodlines"
  expect opened([misspelled], [report_by("anil"), report_by("bala")]) == ["chand"]
}
