// These tests break each rule in `State.rules` on purpose. The mutations never do, so nothing else
// would notice if a rule were weakened or removed.
import ./brokers { sharma }
import ./complaints { details_by }
import ./rows { Complaint }
import ./roll { application_of }

// Returns the name of the rule that stops `user_id` from making this edit, if one does.
fn refusal(before: State, user_id: Str, make_edit: fn(edit State)) -> Text? {
  role = if user_id == "secretary" { Role.secretary } else { Role.member }
  var after = copy before, tx = saved_state.fake_tx(user_id, Moment.epoch(), role.rank())
  make_edit(edit after)
  saved_state.run_rules(before, after, edit tx)
  tx.broken_rule.map(rule => "{rule.text()}")
}

test "only the secretary can set someone else's name" {
  expect refusal(State {}, each("anil", "secretary"), db => db.names.put("anil", "Anil")) is none
  expect refusal(State {}, "bala", db => db.names.put("anil", "Anil"))
    == "only the secretary can set someone else's name"
}

test "only the secretary changes the broker list" {
  listing = Listing { broker: sharma() }
  expect refusal(State {}, "secretary", db => db.brokers.put("1", listing)) is none
  expect refusal(State {}, "anil", db => db.brokers.put("1", listing))
    == "only the secretary changes the broker list"
}

// A union whose roll has these owners, each with one truck, whose plate is their name.
fn union_of(names: [Str]) -> State {
  var db = State {}
  for name in names {
    db.owners.insert(name, owner_named(name))
    db.trucks.insert(name, name)
  }

  db
}

fn owner_named(name: Str) -> Owner {
  application = application_of(name)
  Owner { name, card: application.card, contact: application.contact }
}

test "only the secretary can change someone else's application" {
  applicant = Applicant { application: application_of("anil") }
  expect refusal(State {}, "anil", db => db.applicants.put("anil", applicant)) is none
  expect refusal(State {}, "bala", db => db.applicants.put("anil", applicant))
    == "only the secretary can change someone else's application"
}

test "only the secretary enrols, suspends or restores an owner" {
  rule = "only the secretary enrols, suspends or restores an owner"
  expect refusal(State {}, "secretary", db => db.owners.put("anil", owner_named("anil"))) is none
  expect refusal(State {}, "anil", db => db.owners.put("anil", owner_named("anil"))) == rule

  var union = union_of(["anil", "bala"])
  union.owners.put("anil", Owner { ..owner_named("anil"), is_suspended: true })
  expect refusal(union, "anil", db => db.owners.put("anil", owner_named("anil"))) == rule

  moved = Owner { ..owner_named("bala"), contact: owner_named("anil").contact }
  expect refusal(union, "bala", db => db.owners.put("bala", moved)) is none
  expect refusal(union, "anil", db => db.owners.put("bala", moved)) == rule
}

test "a union card stays with its account" {
  (union, rule) = (union_of(["anil"]), "a union card stays with its account")
  expect refusal(union, "secretary", db => db.owners.remove("anil")) == rule
  expect refusal(union, "secretary", db => db.owners.put("anil", owner_named("bala"))) == rule
}

test "only the secretary can change someone else's trucks" {
  (union, rule) =
    (union_of(["anil", "bala"]), "only the secretary can change someone else's trucks")
  expect refusal(union, each("anil", "secretary"), db => db.trucks.remove("anil")) is none
  expect refusal(union, "bala", db => db.trucks.remove("anil")) == rule
  expect refusal(union, "bala", db => db.trucks.put("anil", "bala")) == rule
  expect refusal(union, "bala", db => db.trucks.put("new", "anil")) == rule
}

fn complaint_by(name: Str, day: Str = "2027-02-10") -> Complaint {
  Complaint {
    number: 1,
    broker: sharma(),
    heading: :unpaid_balance,
    details: details_by(name, day),
  }
}

fn seal(edit db: State, owner_id: Str, complaints: [Complaint]) {
  db.envelopes.put(owner_id, Private(owner_id, Envelope { complaints, filed_count: 1 }))
}

test "only its owner changes a sealed complaint" {
  var union = union_of(["anil", "bala"])
  seal(edit union, "anil", [complaint_by("anil")])
  (rule, other) = ("only its owner changes a sealed complaint", each("bala", "secretary"))
  expect refusal(union, "anil", db => seal(edit db, "anil", [])) is none
  expect refusal(union, other, db => seal(edit db, "anil", [])) == rule
  expect refusal(union, other, db => seal(edit db, "anil", [complaint_by("bala")])) == rule
  expect refusal(union, other, db => db.envelopes.remove("anil")) == rule
  expect refusal(union, "stranger", db => seal(edit db, "stranger", [])) == rule
}
