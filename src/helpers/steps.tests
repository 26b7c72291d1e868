// What people do in a scene. A helper that returns a call leaves the test to send it, so that it
// can expect a refusal, and the others send their own. `id` is a match's.
import calls { Edit, Seen }
import server/scenarios { TestClient }
import ../../share/headings { Heading }
import ../brokers
import ../complaints { BrokerChoice }
import ../letterhead
import ../letters
import ../matches { Summary }
import ../payments
import ../proposals
import ../rows { Broker, Details, Letterhead, Message, Rupees }
import ../warnings
import ./replies { letterhead_seen_by, proposed_to }
import ./users { signed_in }
import ./values { application_of, day_of, details_by, sharma, vidarbha }

// ## Complaints

// Files a complaint as the form would, by choosing the broker from the list if they're on it.
pub fn complain(
  owner: TestClient,
  details: Details,
  broker: Broker = sharma(),
  heading: Heading = :unpaid_balance,
) {
  is_listed = owner.send(Server.brokers.list()).any(it => it.phone == broker.phone)
  choice: BrokerChoice = if is_listed { :listed(broker.phone) } else { :unlisted(broker) }
  _ = owner.send(Server.complaints.file(choice, heading, details))
}

// The call with which this owner would complain about a broker who isn't listed.
pub fn filing(
  name: Str,
  day: Str = "2027-02-10",
  broker: Broker = sharma(),
  heading: Heading = :unpaid_balance,
) -> calls.ExportCall<Int?> {
  Server.complaints.file(:unlisted(broker), heading, details_by(name, day))
}

// The same, for a broker who is.
pub fn filing_listed(name: Str, broker: Broker = sharma()) -> calls.ExportCall<Int?> {
  Server.complaints.file(:listed(broker.phone), :unpaid_balance, details_by(name))
}

pub fn payment_of(
  amount: Rupees,
  day: Str = "2027-03-01",
  complaint: Int = 1,
) -> calls.ExportCall<()> {
  Server.payments.record(complaint, amount, day_of(day))
}

// ## Matches and warnings

pub fn let_in(name: Str) {
  signed_in("secretary").send(Server.matches.decide(1, application_of(name).card, true))
}

pub fn seen_match(viewer: TestClient, id: Int = 1) -> Seen<Summary> {
  Seen.of(viewer.send(Server.matches.one(id)).summary)
}

pub fn warn(message: Message = "Take the full freight in advance.", id: Int = 1) {
  secretary = signed_in("secretary")
  secretary.send(Server.warnings.publish(seen_match(secretary, id: id), message))
}

// ## Demands

pub fn proposing(
  message: Message = "Pay what you owe.",
  pay_by: Str = "2027-03-15",
  id: Int = 1,
) -> calls.ExportCall<()> {
  Server.proposals.propose(id, message, day_of(pay_by))
}

// The call that this owner's screen would make, as it is now.
pub fn signing(owner: TestClient, id: Int = 1) -> calls.ExportCall<()> {
  Server.proposals.sign(Seen.of(proposed_to(owner, id: id).request else panic("they aren't asked")))
}

pub fn declining(owner: TestClient, id: Int = 1) -> calls.ExportCall<()> {
  Server.proposals.decline(id, proposed_to(owner, id: id).tally.proposal_id)
}

pub fn sign_as(owners: [TestClient]) {
  for owner in owners { owner.send(signing(owner)) }
}

// The call that the secretary's screen would make, as it is now.
pub fn issuing(secretary: TestClient, id: Int = 1) -> calls.ExportCall<()> {
  Server.letters.issue(Seen.of(proposed_to(secretary, id: id).tally))
}

pub fn save_letterhead(secretary: TestClient, new: Letterhead = vidarbha()) {
  _ = secretary.send(Server.letterhead.save(Edit.of(letterhead_seen_by(secretary), some(new))))
}

pub fn clear_letterhead(secretary: TestClient) {
  secretary.send(Server.letterhead.clear(Seen.of(letterhead_seen_by(secretary) else never)))
}
