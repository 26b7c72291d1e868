// What `State.rules` asks of a change to demands and the letterhead. This shares none of the
// mutations' code, so that it catches a slip there.
import server/private_rows { Private }
import server/saved_state { Tx }
import ../share/calendar { day_in_india }
import ./match_rules
import ./roles
import ./rows { Letter, Line, Proposal, Report, Rupees, SignedLine }
import ./state { State }
import ./warning_rules

// A proposal's broker follows the list, which only the secretary changes.
pub fn secretary_proposes(before: State, after: State, tx: Tx) -> Bool {
  is_secretary = roles.is_secretary(tx.role)
  after.proposals.all_changes(before.proposals, (id, was, now) => {
    new = now else return is_secretary
    earlier = was else return is_secretary and after.matches.has(id)
    (new.id, new.message, new.pay_by) == (earlier.id, earlier.message, earlier.pay_by)
      and (is_secretary or new.broker == earlier.broker)
  })
}

// So a new proposal can't inherit the signatures on an earlier one.
pub fn answers_are_own(before: State, after: State, tx: Tx) -> Bool {
  after.proposals.all_changes(before.proposals, (id, was, now) => {
    new = now else return true
    earlier = was else return new.answers.size == 0
    is_let_in = after.latecomers.get((id, tx.user_id)) is (none | some(:admitted))
    earlier.answers.all((owner_id, _) => new.answers.has(owner_id))
      and new.answers.all((owner_id, answer) => {
        earlier.answers.get(owner_id) == answer or (owner_id == tx.user_id and is_let_in)
      })
  })
}

pub fn letters_stay(before: State, after: State, tx: Tx) -> Bool {
  after.letters.all_changes(before.letters, (_, was, _) => {
    was is none and roles.is_secretary(tx.role)
  })
}

pub fn secretary_keeps_letterhead(before: State, after: State, tx: Tx) -> Bool {
  roles.is_secretary(tx.role) or after.office.letterhead == before.office.letterhead
}

// A new letter takes the place of its proposal, and has the letterhead and the lines that were
// signed for just then.
pub fn letters_are_signed(before: State, after: State, tx: Tx) -> Bool {
  after.letters.all_changes(before.letters, (key, _, now) => {
    letter = letter_in(now) else return false
    proposal = before.proposals.get(key.0) else return false
    entries = match_rules.entries_in(before.matches.get(key.0))
    not after.proposals.has(key.0)
      and (letter.id, letter.message, letter.pay_by)
        == (proposal.id, proposal.message, proposal.pay_by)
      and letter.sender == before.office.letterhead
      and letter.issued_on == day_in_india(tx.now)
      and letter.issued_on <= letter.pay_by
      and letter.lines == entries.filter_map(entry => due_line(before, proposal, entry.report))
      and Set.of(letter.lines.map(it => it.complaint.0)).size >= 3
  })
}

fn due_line(db: State, proposal: Proposal, report: Report) -> SignedLine? {
  (number, details) = (report.complaint.number, report.complaint.details)
  key = (copy report.owner_id, number)
  owner = try db.owners.get(report.owner_id)
  :signed(covered) = try proposal.answers.get(report.owner_id) else return none
  if owner.is_suspended or not covered.has(number) or db.settlements.has(key) { return none }

  paid = db.ledgers.get(key)?.payments.sum(payment => payment.amount) else 0
  line = Line {
    name: owner.name,
    happened_on: details.happened_on,
    truck: details.truck,
    route: details.route,
    balance: try Rupees.of((try details.amount) - paid),
  }

  SignedLine { complaint: key, line }
}

pub fn demands_name_nobody(before: State, after: State) -> Bool {
  in_proposals = after.proposals.all_changes(before.proposals, (id, was, now) => {
    proposal = now else return true
    was is not none or warning_rules.are_fit_words(after, id, proposal.broker, proposal.message)
  })

  in_proposals and after.letters.all_changes(before.letters, (key, _, now) => {
    letter = letter_in(now) else return true
    warning_rules.are_fit_words(after, key.0, letter.broker, letter.message)
  })
}

pub fn letter_in(stored: Private<Letter>?) -> Letter? {
  found = try stored
  try found.read(private_rows.read_as(found.owner))
}
