// What's proved of every change to letters. None of this is ever run, and it uses none of the
// mutations' code.
import server/private_rows { Private }
import ./broker_claims
import ./demand_rules
import ./match_claims { entries_of, has_key }
import ./payment_claims { paid_on }
import ./rows { Letter, Proposal, SignedLine }
import ./state { State }

pub spec fn letter_in(stored: Private<Letter>?) -> Letter? {
  opaque
  demand_rules.letter_in(stored)
}

pub spec fn names_only_signers(before: State, after: State) -> Bool {
  every key: (Int, Int) {
    if not before.letters.has(key) and letter_in(after.letters.row(key)) is some(letter) {
      is_agreed(before, key.0, letter)
    }
  }
}

pub spec fn is_agreed(db: State, match_id: Int, letter: Letter) -> Bool {
  opaque
  db.proposals.row(match_id) is some(proposal)
    and (letter.id, letter.message, letter.pay_by)
      == (proposal.id, proposal.message, proposal.pay_by)
    and letter.broker == broker_claims.as_shown(db, proposal.broker)
    and letter.sender == db.office.letterhead
    and has_three_owners(letter.lines)
    and every it in letter.lines { is_signed(db, proposal, it) and is_true(db, match_id, it) }
}

pub spec fn has_three_owners(lines: [SignedLine]) -> Bool {
  any a in lines {
    any b in lines {
      any c in lines {
        a.complaint.0 != b.complaint.0
          and a.complaint.0 != c.complaint.0
          and b.complaint.0 != c.complaint.0
      }
    }
  }
}

// The owner whom it names isn't suspended, and has signed for that complaint.
pub spec fn is_signed(db: State, proposal: Proposal, it: SignedLine) -> Bool {
  db.owners.row(it.complaint.0) is some(owner)
    and it.line.name == owner.name
    and not owner.is_suspended
    and proposal.answers.get(it.complaint.0) is some(:signed(covered))
    and covered.has(it.complaint.1)
}

// It has the facts and the balance of a complaint in that match.
pub spec fn is_true(db: State, match_id: Int, it: SignedLine) -> Bool {
  opaque
  not db.settlements.has(it.complaint) and any entry in entries_of(db, match_id) {
    details = entry.report.complaint.details
    has_key(entry.report, it.complaint)
      and (it.line.happened_on, it.line.truck, it.line.route)
        == (details.happened_on, details.truck, details.route)
      and details.amount is some(amount)
      and it.line.balance == amount - paid_on(db, it.complaint)
  }
}
