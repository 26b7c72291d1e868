import calls { Edit, Seen }
import server/access_test { Customer }
import server/scenarios { TestClient, anonymous }
import server/two_worlds
import ./brokers { Broker }
import ./complaints
import ./main { play }
import ./matches
import ./payments
import ./people
import ./profile
import ./proposals
import ./roll
import ./warnings
import ./helpers/replies { latest_letter, proposed_to }
import ./helpers/steps {
  clear_letterhead, declining, filing, filing_listed, issuing, proposing, save_letterhead, signing,
}
import ./helpers/users { enrolled, invited, joined, signed_in }
import ./helpers/values { application_of, day_of, details_by, phone_of, sharma, truck_of }

// This fails if a user can see or change what's another's, or use what's the secretary's. It finds
// each export by itself.
test "each route keeps users apart" with scenarios {
  set_time_limit(5m)
  access_test.run(play, set_up_users, [
    :shared("/_calls/account/join"),
    :shared("/_calls/reset/*"),
    :shared("/_calls/brokers/list"),
    :shared("/_calls/warnings/board"),
    :shared_input("POST /_calls/complaints/file", "listed"),  // Anyone may complain of any broker.
  ])
}

// The test above lets a `:shared` route send anything. This one plays a scene twice, changing only
// a secret, and fails if any route then sends an outsider something different.
test "only the secretary can tell what a member's email address is" with scenarios {
  set_time_limit(5m)
  two_worlds.run(play, worlds => {
    (secretary, (bo, _)) = (signed_in("secretary"), invited("bo"))
    _ = worlds.secretly_either(
      owner: secretary,
      outsiders: [bo, anonymous()],
      () => secretary.post_call(Server.people.invite("Ann", "ann@example.com", :member)),
      () => secretary.post_call(Server.people.invite("Ann", "amy@example.com", :member)),
    )
  })
}

// It lists what they may use, so that a route that's added later has to refuse them.
const open_to_applicants = """
  /_calls/* except /_calls/account/* /_calls/reset/* /_calls/session /_calls/sign_out
  /_calls/roll/apply /_calls/roll/my_application /_calls/profile/mine
  """

const only_for_secretary: List<Text> = [
  "/_calls/people/*",
  "/_calls/roll/applications",
  "/_calls/roll/enrol",
  "/_calls/roll/decline",
  "/_calls/matches/decide",
  "/_calls/proposals/propose",
  "/_calls/proposals/cancel",
  "/_calls/letters/issue",
  "/_calls/letterhead/*",
  "/_calls/warnings/publish",
  "/_calls/warnings/lift",
  "/_calls/brokers/add",
  "/_calls/brokers/correct",
  "/_calls/brokers/remove",
]

// This is called for each of two users, on one server.
fn set_up_users(name: Str) -> Customer {
  (signed_out, secretary) = (joined("old-{name}"), signed_in("secretary"))
  expect signed_out.post("/_calls/sign_out", "").status() == 204
  (leaver, leaver_id) = invited("left-{name}", :secretary)
  applicant = joined("new-{name}")
  applicant.send(Server.roll.apply(application_of("new-{name}")))

  owner = enrolled(name)
  keep_letterhead(secretary)
  keep_trucks(owner, name)
  keep_sealed_complaint(owner, name)
  make_match(owner, secretary, name)
  Customer {
    people: [owner, copy applicant],
    staff: [copy secretary],
    staff_only: only_for_secretary,
    refused: [(signed_out, "/_calls/account/me"), (applicant, open_to_applicants)],
    leavers: [(leaver, secretary.new_call(Server.people.set_disabled(leaver_id, true)))],
  }
}

fn keep_letterhead(secretary: TestClient) {
  save_letterhead(secretary)
  clear_letterhead(secretary)
  save_letterhead(secretary)
}

fn keep_trucks(owner: TestClient, name: Str) {
  spare = truck_of("GJ 12 AX {application_of(name).card}")
  owner.send(Server.profile.add_truck(spare))
  owner.send(Server.profile.remove_truck(spare))
}

fn keep_sealed_complaint(owner: TestClient, name: Str) {
  details = details_by(name)
  for _ in 0..2 { _ = owner.send(filing(name)) }
  _ = owner.send(Server.complaints.amend(1, Edit.of(details, details)))
  owner.send(Server.complaints.withdraw(2, Seen.of(details)))
}

// Each user's match is about a broker of their own.
fn make_match(owner: TestClient, secretary: TestClient, name: Str) {
  broker = Broker { ..sharma(), phone: phone_of("900000{application_of(name).card}") }
  (first, second) = (enrolled("a-{name}"), enrolled("b-{name}"))
  _ = first.send(filing("a-{name}", broker: broker))
  _ = second.send(filing("b-{name}", broker: broker))
  id = owner.send(filing(name, broker: broker)) else panic("that's the third")
  owner.send(Server.complaints.set_settled(3, true))
  for _ in 0..2 {
    owner.send(Server.payments.record(3, 500, day_of("2027-02-20")))
  }

  owner.send(Server.payments.remove(3, 1))
  secretary.send(Server.brokers.add(broker))

  summary = owner.send(Server.matches.one(id)).summary
  secretary.send(Server.warnings.publish(Seen.of(summary), "Take care."))
  _ = enrolled("c-{name}").send(filing_listed("c-{name}", broker: broker))
  secretary.send(Server.matches.decide(id, application_of("c-{name}").card, false))
  warned = secretary.send(Server.matches.one(id)).summary
  secretary.send(Server.warnings.lift(Seen.of(warned), "It's been paid."))
  owner.send(Server.complaints.set_settled(3, false))
  make_demands([copy owner, first, second], secretary, id)
}

// One is cancelled, one is issued, and the third is still proposed.
fn make_demands(owners: [TestClient], secretary: TestClient, id: Int) {
  secretary.send(proposing(id: id))
  secretary.send(Server.proposals.cancel(id, proposed_to(secretary, id: id).tally.proposal_id))
  secretary.send(proposing(id: id))
  for owner in owners { owner.send(signing(owner, id: id)) }
  secretary.send(issuing(secretary, id: id))
  _ = latest_letter(owners[0], id: id)
  secretary.send(proposing(id: id))
  owners[0].send(declining(owners[0], id: id))
  owners[0].send(signing(owners[0], id: id))
}
