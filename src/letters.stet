// Issuing a demand, and the letter that the secretary then delivers to the broker.
import calls { Seen }
import time { Date }
import server/backend { Staff, Tx, User }
import server/private_rows { Private }
import ../share/calendar { day_in_india }
import ../share/headings { Heading }
import ./access
import ./anonymity
import ./brokers
import ./demand_claims
import ./letterhead_anonymity
import ./match_claims
import ./news_mail
import ./proposals { Tally }
import ./quorum
import ./rows
import ./rows { Broker, Entry, Letter, Letterhead, Proposal, Report, SignedLine }
import ./state { State, match_keeper }

pub type Line = rows.Line

export mutation issue(staff: Staff, edit db: State, edit tx: Tx, seen: Seen<Tally>) {
  spec without = (old db).with_no_letterhead()
  spec next = (seen.value.match_id, (old db).letters.count_under(seen.value.match_id) + 1)

  // The letter names only those who signed, with their own lines.
  claim demand_claims.names_only_signers(old db, db)

  // The lines, whose sum is the total, are exactly those that it would have with no letterhead.
  claim if succeeds {
    demand_claims.letter_in(db.letters.row(next)) is some(issued)
      and are_due(without, staff, seen.value.match_id, issued.lines)
  }

  Tally { match_id, proposal_id, .. } = seen.value
  (proposal, entries) = proposals.still_proposed(db, User.of_staff(staff), match_id, proposal_id)
  today = day_in_india(tx.now)
  if proposal.is_too_late(today) {
    fail calls.invalid("The day to pay by has passed. Cancel this proposal, and make another.")
  }

  lines = signed_lines(db, match_id, proposal, entries)
  proof letterhead_changes_no_line(db, staff, match_id, proposal, entries, lines)
  broker = brokers.as_listed(db, proposal.broker)
  advice = "Cancel this proposal, and make another without it."
  anonymity.check_words(broker, proposal.message, anonymity.identities(db, entries), advice: advice)
  check_letterhead(db, proposal, entries)
  seen.check_unchanged(proposals.tally_of(db, match_id, proposal, entries))

  letter = Letter {
    id: proposal.id,
    broker,
    heading: entries[0].report.complaint.heading,
    issued_on: today,
    message: proposal.message,
    pay_by: proposal.pay_by,
    lines,
    sender: db.office.letterhead,
  }

  prove demand_claims.is_agreed(db, match_id, letter)  // for `names_only_signers`
  for it in letter.lines { news_mail.tell(edit tx, it.complaint.0) }
  key = (match_id, db.letters.count_under(match_id) + 1)
  spec saved = letter
  db.letters.insert(key, Private(match_keeper, letter))
  db.proposals.remove(match_id)

  // Both claims are about the letter as it's read back.
  prove identical(demand_claims.letter_in(db.letters.row(key)), some(saved))
}

// A letter names only those who signed it, even as the person to ring.
fn check_letterhead(db: State, proposal: Proposal, entries: [Entry]) {
  letterhead = db.office.letterhead else return
  others = anonymity.identities(db, proposals.of_owners_with_no_line(db, proposal, entries))
  giveaway = letterhead_anonymity.giveaway(letterhead, others) else return
  fail calls.invalid(
    "“{giveaway}”, in the letterhead, would name an owner in this match who isn't signing this letter. First change the letterhead under Matches."
  )
}

fn signed_lines(
  db: State,
  match_id: Int,
  proposal: Proposal,
  entries: [Entry],
) -> List<SignedLine> {
  proved require every entry in entries { match_claims.entries_of(db, match_id).has(entry) }
  claim if succeeds { demand_claims.has_three_owners(result) }
  claim if succeeds {
    are_lines_for(db, proposals.signed_for(db, proposal, entries), result)
  }

  claim if succeeds {
    every it in result {
      demand_claims.is_signed(db, proposal, it) and demand_claims.is_true(db, match_id, it)
    }
  }

  signed = proposals.signed_for(db, proposal, entries)
  if not quorum.has_three_voices(signed) {
    fail calls.invalid("It can't be issued until three different owners' signatures stand.")
  }

  signed.map(report => signed_line(db, match_id, report))
}

fn signed_line(db: State, match_id: Int, report: Report) -> SignedLine {
  proved require match_claims.is_in_match(db, match_id, report)
  claim match_claims.has_key(report, result.complaint)
    and demand_claims.is_true(db, match_id, result)
  claim is_line_for(db, report, result)

  SignedLine { complaint: report.key(), line: proposals.line_of(db, report) }
}

// A letter as it's printed.
pub data LetterPage {
  broker: Broker,
  heading: Heading,
  issued_on: Date,
  message: Text,
  pay_by: Date,
  lines: List<Line>,
  total: Int,
  sender: Letterhead?,
}

export query one(user: User, db: State, match_id: Int, id: Text) -> LetterPage {
  // The page has the lines that the user may see, and its total is of just those.
  claim if succeeds {
    any shown in access.visible_letters(db, user, match_id) {
      shown.id == id
        and result.sender == shown.sender
        and is_permutation(result.lines, shown.lines.map(it => it.line))
        and result.total == shown.lines.sum(it => it.line.balance)
    }
  }

  access.check_in_union(db, user)
  letter = access.visible_letters(db, user, match_id).first_where(it => it.id == id)
    else fail calls.not_found("There's no such letter, or it isn't for you to see.")
  Letter { broker, heading, issued_on, message, pay_by, sender, .. } = letter
  lines = letter.lines.map(it => it.line).sorted_by(line => (line.name[..], line.happened_on))
  LetterPage { broker, heading, issued_on, message, pay_by, lines, total: total_of(letter), sender }
}

fn total_of(letter: Letter) -> Int { letter.lines.sum(it => it.line.balance) }

// ## Afterwards

pub type LetterState = open | overdue | paid

// `owed` is the present balances of its complaints.
pub data Issued {
  key id: Text,
  issued_on: Date,
  pay_by: Date,
  total: Int,
  owed: Int,
  state: LetterState,
}

// The match's letters, with the latest first. `entries` are those that the user may see.
pub fn issued_in(
  db: State,
  user: User,
  match_id: Int,
  entries: [Entry],
  today: Date,
) -> List<Issued> {
  balances = Map.of(entries, entry => (entry.report.key(), db.balance(entry.report)))
  access.visible_letters(db, user, match_id).map(letter => {
    Letter { id, issued_on, pay_by, .. } = letter
    owed = letter.lines.sum(it => balances.get(it.complaint) else panic("they may see its line"))
    state: LetterState = if owed == 0 { :paid } else if today > pay_by { :overdue } else { :open }
    Issued { id, issued_on, pay_by, total: total_of(letter), owed, state }
  })
}

// ## What the claims mean

spec fn are_due(db: State, staff: Staff, match_id: Int, lines: [SignedLine]) -> Bool {
  opaque
  entries = access.visible_entries(db, User.of_staff(staff), match_id)
  db.proposals.row(match_id) is some(proposal)
    and are_lines_for(db, proposals.signed_for(db, proposal, entries), lines)
}

spec fn are_lines_for(db: State, reports: [Report], lines: [SignedLine]) -> Bool {
  lines.size == reports.size and every i in 0..lines.size { is_line_for(db, reports[i], lines[i]) }
}

spec fn is_line_for(db: State, report: Report, it: SignedLine) -> Bool {
  details = report.complaint.details
  match_claims.has_key(report, it.complaint)
    and db.owners.row(report.owner_id)?.name == it.line.name
    and (it.line.happened_on, it.line.truck, it.line.route)
      == (details.happened_on, details.truck, details.route)
    and it.line.balance == db.balance(report)
}

// For the second claim on `issue`: nothing that goes into the lines reads the letterhead.
proof fn letterhead_changes_no_line(
  db: State,
  staff: Staff,
  match_id: Int,
  proposal: Proposal,
  entries: [Entry],
  lines: [SignedLine],
) {
  require identical(db.proposals.row(match_id), some(proposal))
  require identical(entries, access.visible_entries(db, User.of_staff(staff), match_id))
  require are_lines_for(db, proposals.signed_for(db, proposal, entries), lines)
  claim are_due(db.with_no_letterhead(), staff, match_id, lines)
}
