// These tests break each rule in `State.rules` on purpose. The mutations never do, so nothing else
// would notice if a rule were weakened or removed.
import time
import ./proposals
import ./rows { Broker, Complaint, Entry, Report }
import ./helpers/values { application_of, day_of, deccan, report_by, sharma, vidarbha }

fn today() -> time.Date { day_of("2027-03-01") }

// Returns the name of the rule that stops `user_id` from making this edit, if one does.
fn refusal(before: State, user_id: Str, make_edit: fn(edit State)) -> Text? {
  role = if user_id == "secretary" { Role.secretary } else { Role.member }
  var after = copy before, tx = saved_state.fake_tx(user_id, today().start_of_day(), role.rank())
  make_edit(edit after)
  saved_state.run_rules(before, after, edit tx)
  tx.broken_rule.map(rule => "{rule.text()}")
}

test "only the secretary can set someone else's name" {
  expect refusal(State {}, each("anil", "secretary"), db => db.names.put("anil", "Anil")) is none
  expect refusal(State {}, "bala", db => db.names.put("anil", "Anil"))
    == "only the secretary can set someone else's name"
}

test "only the secretary changes the broker list" {
  listing = Listing { broker: sharma() }
  expect refusal(State {}, "secretary", db => db.brokers.put("1", listing)) is none
  expect refusal(State {}, "anil", db => db.brokers.put("1", listing))
    == "only the secretary changes the broker list"
}

// A union whose roll has these owners, each with one truck, whose plate is their name. Only this
// file can build a State, so this and `seal` aren't in helpers/.
pub fn union_of(names: [Str]) -> State {
  var db = State {}
  for name in names {
    db.owners.insert(name, owner_named(name))
    db.trucks.insert(name, name)
  }

  db
}

fn owner_named(name: Str) -> Owner {
  application = application_of(name)
  Owner { name, card: application.card, contact: application.contact }
}

test "only the secretary can change someone else's application" {
  applicant = Applicant { application: application_of("anil") }
  expect refusal(State {}, "anil", db => db.applicants.put("anil", applicant)) is none
  expect refusal(State {}, "bala", db => db.applicants.put("anil", applicant))
    == "only the secretary can change someone else's application"
}

test "only the secretary enrols, suspends or restores an owner" {
  rule = "only the secretary enrols, suspends or restores an owner"
  expect refusal(State {}, "secretary", db => db.owners.put("anil", owner_named("anil"))) is none
  expect refusal(State {}, "anil", db => db.owners.put("anil", owner_named("anil"))) == rule

  var union = union_of(["anil", "bala"])
  union.owners.put("anil", Owner { ..owner_named("anil"), is_suspended: true })
  expect refusal(union, "anil", db => db.owners.put("anil", owner_named("anil"))) == rule

  moved = Owner { ..owner_named("bala"), contact: owner_named("anil").contact }
  expect refusal(union, "bala", db => db.owners.put("bala", moved)) is none
  expect refusal(union, "anil", db => db.owners.put("bala", moved)) == rule
}

test "a union card stays with its account" {
  (union, rule) = (union_of(["anil"]), "a union card stays with its account")
  expect refusal(union, "secretary", db => db.owners.remove("anil")) == rule
  expect refusal(union, "secretary", db => db.owners.put("anil", owner_named("bala"))) == rule
}

test "only the secretary can change someone else's trucks" {
  (union, rule) =
    (union_of(["anil", "bala"]), "only the secretary can change someone else's trucks")
  expect refusal(union, each("anil", "secretary"), db => db.trucks.remove("anil")) is none
  expect refusal(union, "bala", db => db.trucks.remove("anil")) == rule
  expect refusal(union, "bala", db => db.trucks.put("anil", "bala")) == rule
  expect refusal(union, "bala", db => db.trucks.put("new", "anil")) == rule
}

test "an owner lists at most 1,000 trucks" {
  var union = union_of(["anil"])
  for number in 2..1_000 { union.trucks.put("{number}", "anil") }
  expect refusal(union, "anil", db => db.trucks.put("1000", "anil")) is none
  union.trucks.put("1000", "anil")
  expect refusal(union, each("anil", "secretary"), db => db.trucks.put("1001", "anil"))
    == "an owner lists at most 1,000 trucks"
}

fn complaint_by(name: Str) -> Complaint { report_by(name).complaint }

pub fn seal(edit db: State, owner_id: Str, complaints: [Complaint]) {
  db.envelopes.put(owner_id, Private(owner_id, Envelope { complaints, filed_count: 1 }))
}

test "only its owner changes a sealed complaint" {
  var union = union_of(["anil", "bala"])
  seal(edit union, "anil", [complaint_by("anil")])
  (rule, other) = ("only its owner changes a sealed complaint", each("bala", "secretary"))
  expect refusal(union, "anil", db => seal(edit db, "anil", [])) is none
  expect refusal(union, other, db => seal(edit db, "anil", [])) == rule
  expect refusal(union, other, db => seal(edit db, "anil", [complaint_by("bala")])) == rule
  expect refusal(union, other, db => db.envelopes.remove("anil")) == rule
  expect refusal(union, "stranger", db => seal(edit db, "stranger", [])) == rule
}

// Anil and Bala each have a sealed complaint, and Chand and Dev have none.
fn two_sealed() -> State {
  var union = union_of(["anil", "bala", "chand", "dev"])
  for name in ["anil", "bala"] { seal(edit union, name, [complaint_by(name)]) }
  union
}

fn put_match(edit db: State, reports: [Report]) {
  entries = reports.map(report => Entry { report, opened_on: today() })
  db.matches.put(1, Private(match_keeper, Match { entries }))
  for name in ["anil", "bala"] { seal(edit db, name, []) }
}

fn reports_by(names: [Str]) -> List<Report> { names.map(name => report_by(name)) }

test "a complaint is opened only when three owners agree" {
  (three, rule) =
    (reports_by(["anil", "bala", "chand"]), "a complaint is opened only when three owners agree")
  expect refusal(two_sealed(), "chand", db => put_match(edit db, three)) is none

  too_old = report_by("chand", "2026-08-31")
  expect refusal(two_sealed(), "chand", db => put_match(edit db, three[..2] + [copy too_old]))
    == rule
  expect refusal(two_sealed(), "chand", db => put_match(edit db, three + [copy too_old])) == rule

  var union = two_sealed()
  union.owners.put("anil", Owner { ..owner_named("anil"), is_suspended: true })
  expect refusal(union, "chand", db => put_match(edit db, three)) == rule
}

test "a match has only what its owners filed" {
  invented = reports_by(["anil", "bala", "chand"])
  expect refusal(two_sealed(), each("dev", "secretary"), db => put_match(edit db, invented))
    == "a match has only what its owners filed"
}

test "a complaint's six months run from the day it was filed" {
  var union = two_sealed()
  filed = report_by("anil", "2027-02-10").complaint
  seal(edit union, "anil", [copy filed])
  redated = Complaint { ..filed, details: report_by("anil", "2027-02-20").complaint.details }
  second = Complaint { ..filed, number: 2, filed_on: today() }
  expect refusal(union, "anil", db => seal(edit db, "anil", [copy redated, copy second])) is none

  rule = "a complaint's six months run from the day it was filed"
  renewed = Complaint { ..filed, filed_on: today() }
  backdated = Complaint { ..filed, number: 2 }
  expect refusal(union, "anil", db => seal(edit db, "anil", [copy renewed])) == rule
  expect refusal(union, "anil", db => seal(edit db, "anil", [copy filed, copy backdated])) == rule

  three = reports_by(["anil", "bala"]) + [report_by("chand", "2027-02-10")]
  expect refusal(two_sealed(), "chand", db => put_match(edit db, three)) == rule
}

test "a matched complaint is never changed or removed" {
  var union = two_sealed()
  put_match(edit union, reports_by(["anil", "bala", "chand"]))
  redated = reports_by(["anil", "bala"]) + [report_by("chand", "2027-01-01")]
  rule = "a matched complaint is never changed or removed"
  expect refusal(union, "chand", db => put_match(edit db, redated)) == rule
  expect refusal(union, "secretary", db => db.matches.remove(1)) == rule
}

fn put_warning(edit db: State, message: rows.Message) {
  db.warnings.put(1, Warning {
    broker: sharma(),
    heading: :unpaid_balance,
    owner_count: 3,
    message,
    dated: today(),
  })
}

test "only the secretary publishes a warning, only about a match, and without names" {
  var union = two_sealed()
  rule = "only the secretary publishes a warning, and only about a match"
  expect refusal(union, "secretary", db => put_warning(edit db, "Beware.")) == rule

  put_match(edit union, reports_by(["anil", "bala", "chand"]))
  expect refusal(union, "secretary", db => put_warning(edit db, "Beware.")) is none
  expect refusal(union, "anil", db => put_warning(edit db, "Beware.")) == rule
  expect refusal(union, "secretary", db => put_warning(edit db, "Ask Anil."))
    == "a warning names no owner"
}

test "a warning names no owner in its broker either, then or later" {
  var union = two_sealed()
  put_match(edit union, reports_by(["anil", "bala", "chand"]))
  union.trucks.put("GJ 12 AX 9000", "bala")
  (anil, rule) = (application_of("anil"), "a warning names no owner")
  town: rows.Town = each("{anil.truck}", "{anil.contact.phone}", "Nagpur, AX9000")
  named = Broker { ..sharma(), town }

  var listed = copy union
  list_broker(edit listed, named)
  expect refusal(listed, "secretary", db => put_warning(edit db, "Beware.")) == rule

  put_warning(edit union, "Beware.")
  expect refusal(union, "secretary", db => list_broker(edit db, sharma())) is none
  expect refusal(union, "secretary", db => list_broker(edit db, named)) == rule

  // An earlier release may have saved such a warning, which a corrected listing covers.
  _ = union.warnings.update(1, warning => { warning.broker = named })
  list_broker(edit union, sharma())
  expect refusal(union, "secretary", db => db.brokers.remove(named.phone.digits)) == rule
}

test "a broker may share a word with an owner only if the secretary listed them first" {
  var union = two_sealed()
  put_match(edit union, reports_by(["anil", "bala", "chand"]))
  union.trucks.remove("anil")  // Its plate is his name.
  namesake = Broker { ..sharma(), name: "Anil Roadlines" }
  expect refusal(union, "secretary", db => {
    list_broker(edit db, namesake)
    put_warning(edit db, "Beware.")
  }) == "a warning names no owner"

  list_broker(edit union, namesake)
  expect refusal(union, "secretary", db => put_warning(edit db, "Beware of Anil Roadlines."))
    is none
}

test "an owner's words for a broker are checked against every warning that shows them" {
  var union = two_sealed()
  put_match(edit union, reports_by(["anil", "bala", "chand"]))
  put_warning(edit union, "Beware.")
  union.trucks.remove("anil")  // Its plate is his name.

  entries = reports_by(["bala", "chand", "dev"]).map(report => Entry { report, opened_on: today() })
  union.matches.put(2, Private(match_keeper, Match { entries }))
  expect refusal(union, "secretary", db => {
    list_broker(edit db, Broker { ..sharma(), name: "Anil Roadlines" })
    db.warnings.put(2, union.warnings.get(1) else never)
  }) == "a warning names no owner"
}

test "a warning doesn't take its broker's name or town from owners who disagree" {
  var union = two_sealed(), reports = reports_by(["anil", "bala", "chand"])
  reports[each(0, 2)].complaint.broker =
    each(Broker { ..sharma(), name: "Rival Transport" }, Broker { ..sharma(), town: "Wardha" })
  put_match(edit union, reports)
  rule = "a warning doesn't take its broker's name or town from owners who disagree"
  expect refusal(union, "secretary", db => put_warning(edit db, "Beware.")) == rule

  var listed = copy union
  list_broker(edit listed, sharma())
  expect refusal(listed, "secretary", db => put_warning(edit db, "Beware.")) is none

  // One whose broker has since been taken off the list can be lifted, but can't list them again.
  put_warning(edit union, "Beware.")
  expect refusal(union, "secretary", db => put_warning(edit db, "Paid.")) is none
  expect refusal(union, "secretary", db => {
    put_warning(edit db, "Still unpaid.")
    list_broker(edit db, sharma())
  }) == rule
}

fn list_broker(edit db: State, broker: Broker) {
  db.brokers.put(broker.phone.digits, Listing { broker })
}

test "only the secretary admits an owner to an existing match" {
  var union = two_sealed()
  put_match(edit union, reports_by(["anil", "bala", "chand"]))
  if each(false, true) { put_warning(edit union, "Beware.") }
  four = reports_by(["anil", "bala", "chand", "dev"])
  rule = "only the secretary admits an owner to an existing match"
  expect refusal(union, "dev", db => put_match(edit db, four)) == rule

  put_match(edit union, four)
  union.latecomers.put((1, "dev"), :waiting)
  expect refusal(union, "secretary", db => db.latecomers.put((1, "dev"), :admitted)) is none
  expect refusal(union, "dev", db => db.latecomers.put((1, "dev"), :admitted)) == rule
  expect refusal(union, "dev", db => db.latecomers.remove((1, "dev"))) == rule
}

test "only its owner says that a complaint is settled" {
  expect refusal(State {}, "anil", db => db.settlements.put(("anil", 1), today())) is none
  expect refusal(State {}, "secretary", db => db.settlements.put(("anil", 1), today()))
    == "only its owner says that a complaint is settled"
}

fn put_payments(edit db: State, key: (Text, Int), amounts: [rows.Rupees]) {
  payments = amounts.map(amount => rows.Payment { number: 1, amount, received_on: today() })
  db.ledgers.put(key, Ledger { payments })
}

// Anil, Bala and Chand are in match 1, and each is owed ₹12,000.
fn three_matched() -> State {
  var union = two_sealed()
  put_match(edit union, reports_by(["anil", "bala", "chand"]))
  union
}

test "only its owner records or removes a complaint's payments" {
  var union = three_matched()
  rule = "only its owner records or removes a complaint's payments"
  other = each("bala", "secretary")
  expect refusal(union, "anil", db => put_payments(edit db, ("anil", 1), [500])) is none
  expect refusal(union, other, db => put_payments(edit db, ("anil", 1), [500])) == rule

  put_payments(edit union, ("anil", 1), [500])
  expect refusal(union, other, db => put_payments(edit db, ("anil", 1), [])) == rule
  expect refusal(union, other, db => db.ledgers.remove(("anil", 1))) == rule
}

test "payments are on a matched complaint, and never exceed its amount" {
  (union, rule) =
    (three_matched(), "payments are on a matched complaint, and never exceed its amount")
  expect refusal(union, "anil", db => put_payments(edit db, ("anil", 1), [11_000, 1_000])) is none
  expect refusal(union, "anil", db => put_payments(edit db, ("anil", 1), [11_000, 1_001])) == rule
  expect refusal(union, "anil", db => put_payments(edit db, ("anil", 2), [1])) == rule
  expect refusal(two_sealed(), "anil", db => put_payments(edit db, ("anil", 1), [1])) == rule
}

fn proposal() -> Proposal {
  Proposal { id: "first", broker: sharma(), message: "Pay up.", pay_by: day_of("2027-03-15") }
}

test "only the secretary proposes or ends a demand, and nobody edits one" {
  var union = three_matched()
  rule = "only the secretary proposes or ends a demand, and nobody edits one"
  expect refusal(union, "secretary", db => db.proposals.put(1, proposal())) is none
  expect refusal(union, "secretary", db => db.proposals.put(2, proposal())) == rule
  expect refusal(union, "anil", db => db.proposals.put(1, proposal())) == rule

  union.proposals.put(1, proposal())
  expect refusal(union, "secretary", db => db.proposals.remove(1)) is none
  expect refusal(union, "anil", db => db.proposals.remove(1)) == rule
  edited = each(
    Proposal { ..proposal(), message: "Pay now." },
    Proposal { ..proposal(), pay_by: today() },
    Proposal { ..proposal(), id: "second" },
  )
  expect refusal(union, "secretary", db => db.proposals.put(1, edited)) == rule
  readdressed = Proposal { ..proposal(), broker: deccan() }
  expect refusal(union, "anil", db => db.proposals.put(1, readdressed)) == rule
}

test "a proposal's message and broker name no owner" {
  town: rows.Town = "{application_of("anil").truck}"
  named = each(
    Proposal { ..proposal(), message: "Pay Chand first." },
    Proposal { ..proposal(), broker: Broker { ..sharma(), town } },
  )
  expect refusal(three_matched(), "secretary", db => db.proposals.put(1, named))
    == "a demand's message and broker name no owner"
}

fn put_answer(edit db: State, owner_id: Str, answer: rows.Answer = :signed([1])) {
  var answered = db.proposals.get(1) else proposal()
  answered.answers[owner_id] = answer
  db.proposals.put(1, answered)
}

test "nobody answers a demand for another, or before they're let in" {
  var union = three_matched()
  rule = "nobody answers a demand for another, or before they're let in"
  expect refusal(union, "secretary", db => put_answer(edit db, "anil")) == rule

  union.proposals.put(1, proposal())
  other = each("bala", "secretary")
  expect refusal(union, "anil", db => put_answer(edit db, "anil")) is none
  expect refusal(union, other, db => put_answer(edit db, "anil")) == rule
  union.latecomers.put((1, "dev"), each(:waiting, :kept_apart))
  expect refusal(union, "dev", db => put_answer(edit db, "dev")) == rule

  put_answer(edit union, "anil")
  expect refusal(union, other, db => put_answer(edit db, "anil", answer: :signed([1, 2]))) == rule
  expect refusal(union, other, db => db.proposals.put(1, proposal())) == rule
}

fn three_signed() -> State {
  var union = three_matched()
  for name in ["anil", "bala", "chand"] { put_answer(edit union, name) }
  union
}

fn letter_for(names: [Str]) -> Letter {
  Proposal { id, broker, message, pay_by, .. } = proposal()
  lines = reports_by(names).map(report => rows.SignedLine {
    complaint: report.key(),
    line: proposals.line_of(three_matched(), report),
  })

  Letter { id, broker, heading: :unpaid_balance, issued_on: today(), message, pay_by, lines }
}

fn issue(edit db: State, letter: Letter) {
  db.letters.put((1, 1), Private(match_keeper, letter))
  db.proposals.remove(1)
}

test "only the secretary issues a letter, and it never changes" {
  var union = three_signed()
  (letter, rule) = (
    letter_for(["anil", "bala", "chand"]),
    "only the secretary issues a letter, and it never changes",
  )
  expect refusal(union, "secretary", db => issue(edit db, letter)) is none
  expect refusal(union, "anil", db => db.letters.put((1, 1), Private(match_keeper, letter))) == rule

  issue(edit union, letter)
  expect refusal(union, "secretary", db => issue(edit db, Letter { ..letter, message: "Pay now." }))
    == rule
  expect refusal(union, "secretary", db => db.letters.remove((1, 1))) == rule
}

test "only the secretary changes the letterhead" {
  (saved, corrected) = (some(vidarbha()), some(vidarbha(phone: "7122554433")))
  (was, now) = each<(rows.Letterhead?, rows.Letterhead?)>(
    (none, copy saved),
    (copy saved, corrected),
    (copy saved, none),
  )
  union = State { office: Office { letterhead: was } }
  expect refusal(union, "secretary", db => { db.office.letterhead = now }) is none
  expect refusal(union, "anil", db => { db.office.letterhead = now })
    == "only the secretary changes the letterhead"
}

const unsigned_letter = "a letter has just what three owners or more have signed for"

test "a letter has no line whose signature doesn't stand, and needs three that do" {
  var union = three_signed()
  each(
    put_answer(edit union, "chand", answer: :declined),
    put_answer(edit union, "chand", answer: :signed([2])),
    union.owners.put("chand", Owner { ..owner_named("chand"), is_suspended: true }),
    union.settlements.put(("chand", 1), today()),
    put_payments(edit union, ("chand", 1), [12_000]),
    union.proposals.remove(1),
  )
  letter = each(letter_for(["anil", "bala", "chand"]), letter_for(["anil", "bala"]))
  expect refusal(union, "secretary", db => issue(edit db, letter)) == unsigned_letter
}

test "a letter is of that very proposal, is in time, has today's balances, and ends it" {
  (union, letter) = (three_signed(), letter_for(["anil", "bala", "chand"]))
  altered = each(
    Letter { ..letter, id: "second" },
    Letter { ..letter, message: "Pay now." },
    Letter { ..letter, pay_by: today() },
    Letter { ..letter, issued_on: letter.pay_by },
    Letter { ..letter, sender: vidarbha() },
  )
  expect refusal(union, "secretary", db => issue(edit db, altered)) == unsigned_letter
  expect refusal(union, "secretary", db => db.letters.put((1, 1), Private(match_keeper, letter)))
    == unsigned_letter

  var part_paid = copy union, too_late = copy union
  put_payments(edit part_paid, ("anil", 1), [1])
  expect refusal(part_paid, "secretary", db => issue(edit db, letter)) == unsigned_letter
  pay_by = day_of("2027-02-28")
  _ = too_late.proposals.update(1, it => { it.pay_by = pay_by })
  expect refusal(too_late, "secretary", db => issue(edit db, Letter { ..letter, pay_by }))
    == unsigned_letter
}

test "a letter's message and broker name no owner" {
  var union = three_signed()
  union.trucks.put("GJ 12 AX 9000", "bala")
  broker = Broker { ..sharma(), town: "Nagpur, AX9000" }
  letter = Letter { ..letter_for(["anil", "bala", "chand"]), broker }
  expect refusal(union, "secretary", db => issue(edit db, letter))
    == "a demand's message and broker name no owner"
}
