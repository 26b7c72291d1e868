// The demand that the secretary proposes to a match's owners, until it's cancelled or issued.
import calls { Seen }
import codec
import time { Date }
import server/backend { After, Staff, Tx, User }
import ../share/calendar { day_in_india }
import ./access
import ./anonymity
import ./brokers
import ./news_mail
import ./rows
import ./rows { Entry, Line, Proposal, Report, Rupees }
import ./state { State }

pub type Message = rows.Message

const most_days_to_pay = 60

// A random id needs a port, which a transaction can't use. So Proposing's `save` is the
// transaction.
export mutation propose(
  _: Staff,
  match_id: Int,
  message: Message,
  pay_by: Date,
) -> After<Proposing, ()> {
  After(Proposing { match_id, id: codec.hex(Random.bytes(16)), message, pay_by })
}

data Proposing { match_id: Int, id: Text, message: Message, pay_by: Date }

Proposing is backend.Change {
  fn save(self, staff: Staff, edit db: State, edit tx: Tx) {
    entries = access.match_entries(db, User.of_staff(staff), @match_id)
    if db.proposals.has(@match_id) {
      fail calls.invalid("This match already has a proposal. Cancel that one first.")
    }

    broker = brokers.listed_under(db, entries[0].report.complaint.broker.phone)
      else fail calls.invalid("This broker isn't listed. First add them under Brokers.")
    check_pay_by(@pay_by, day_in_india(tx.now))
    anonymity.check_words(broker, @message, anonymity.identities(db, entries))

    db.proposals.insert(@match_id, Proposal { id: @id, broker, message: @message, pay_by: @pay_by })
    ask_owners(db, edit tx, @match_id, entries)
  }
}

fn check_pay_by(pay_by: Date, today: Date) {
  if pay_by <= today or (today.plus_days(most_days_to_pay) is some(last) and pay_by > last) {
    fail calls.invalid("Choose a day from 1 to {most_days_to_pay} days ahead.", field: "pay_by")
  }
}

// Mails the owners of these complaints who have been let in and have a balance.
pub fn ask_owners(db: State, edit tx: Tx, match_id: Int, entries: [Entry]) {
  for entry in entries {
    owner_id = entry.report.owner_id
    if db.admission(match_id, owner_id) is :admitted and db.balance(entry.report) > 0 {
      news_mail.tell(edit tx, owner_id)
    }
  }
}

export mutation cancel(staff: Staff, edit db: State, match_id: Int, id: Text) {
  _ = still_proposed(db, User.of_staff(staff), match_id, id)
  db.proposals.remove(match_id)
}

// Returns the proposal that has this id, and the match's entries that the user may see.
pub fn still_proposed(db: State, user: User, match_id: Int, id: Str) -> (Proposal, List<Entry>) {
  entries = access.match_entries(db, user, match_id)
  if access.visible_proposal(db, user, match_id, entries) is some(proposal) and proposal.id == id {
    return (proposal, entries)
  }

  fail calls.not_found("There's no such proposal. It may have been cancelled or issued.")
}

// ## Answering

// What an owner is asked to sign: a line for each of their complaints that has a balance.
pub data Request { match_id: Int, proposal_id: Text, lines: List<OwnLine> }

pub data OwnLine { key number: Int, line: Line }

pub fn request_for(
  db: State,
  user: User,
  match_id: Int,
  proposal: Proposal,
  entries: [Entry],
) -> Request {
  owed = entries.filter(it => it.report.owner_id == user.id and db.balance(it.report) > 0)
  lines =
    owed.map(it => OwnLine { number: it.report.complaint.number, line: line_of(db, it.report) })
  Request { match_id, proposal_id: proposal.id, lines }
}

pub fn line_of(db: State, report: Report) -> Line {
  owner = db.owners.get(report.owner_id) else panic("nobody is ever taken off the roll")
  balance = Rupees.of(db.balance(report)) else panic("only a complaint with a balance has a line")
  details = report.complaint.details
  Line {
    name: owner.name,
    happened_on: details.happened_on,
    truck: details.truck,
    route: details.route,
    balance,
  }
}

export mutation sign(user: User, edit db: State, seen: Seen<Request>) {
  // The signature is on the proposal that was shown, and covers just the complaints that were.
  claim if succeeds {
    db.proposals.row(seen.value.match_id) is some(saved)
      and saved.id == seen.value.proposal_id
      and saved.answers.get(user.id) == some(:signed(seen.value.lines.map(it => it.number)))
  }

  match_id = seen.value.match_id
  var (proposal, entries) = still_proposed(db, user, match_id, seen.value.proposal_id)
  access.check_may_answer(db, user, match_id, entries)
  request = request_for(db, user, match_id, proposal, entries)
  if request.lines.is_empty() { fail calls.invalid("You have no balance to sign for.") }
  seen.check_unchanged(request)
  proposal.answers[user.id] = :signed(request.lines.map(it => it.number))
  db.proposals.put(match_id, proposal)
}

// This needs no balance, since a signature would stand again if its owner's balance came back.
export mutation decline(user: User, edit db: State, match_id: Int, id: Text) {
  var (proposal, entries) = still_proposed(db, user, match_id, id)
  access.check_may_answer(db, user, match_id, entries)
  proposal.answers[user.id] = :declined
  db.proposals.put(match_id, proposal)
}

// ## Which signatures stand

// Those of these complaints that a letter would have a line for, if it were issued now.
pub fn signed_for(db: State, proposal: Proposal, entries: [Entry]) -> List<Report> {
  entries.map(entry => entry.report).filter(report => {
    proposal.covers(report) and db.has_voice(report.owner_id) and db.balance(report) > 0
  })
}

// The complaints of the owners who would have no line at all in that letter.
pub fn of_owners_with_no_line(db: State, proposal: Proposal, entries: [Entry]) -> List<Entry> {
  signers = Set.of(signed_for(db, proposal, entries).map(report => report.owner_id))
  entries.filter(entry => not signers.has(entry.report.owner_id))
}

// What the secretary goes by in issuing a demand.
pub data Tally {
  match_id: Int,
  proposal_id: Text,
  signature_count: Int,
  total: Int,
  has_sender: Bool,
}

pub fn tally_of(db: State, match_id: Int, proposal: Proposal, entries: [Entry]) -> Tally {
  claim result.total == standing_total(db, proposal, entries)

  signed = signed_for(db, proposal, entries)
  Tally {
    match_id,
    proposal_id: proposal.id,
    signature_count: Set.of(signed.map(report => report.owner_id)).size,
    total: signed.sum(report => db.balance(report)),
    has_sender: db.office.letterhead is not none,
  }
}

// ## What the claims mean

pub spec fn standing_total(db: State, proposal: Proposal, entries: [Entry]) -> Int {
  opaque
  entries
    .map(entry => entry.report)
    .filter(report => stands_on(db, proposal, report))
    .sum(report => db.balance(report))
}

spec fn stands_on(db: State, proposal: Proposal, report: Report) -> Bool {
  proposal.answers.get(report.owner_id) is some(:signed(covered))
    and covered.has(report.complaint.number)
    and db.owners.row(report.owner_id)?.is_suspended == false
    and db.balance(report) > 0
}
