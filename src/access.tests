import calls { Edit, Seen }
import server/access_test { Customer }
import server/scenarios { anonymous }
import server/two_worlds
import ./account { joined, signed_in }
import ./brokers { Broker, phone_of, sharma }
import ./complaints { details_by, filing }
import ./main { play }
import ./people { invited }
import ./roll { application_of, enrolled, truck_of }
import ./profile

// This fails if a user can see or change what's another's, or use what's the secretary's. It finds
// each export by itself.
test "each route keeps users apart" with scenarios {
  set_time_limit(5m)
  access_test.run(play, set_up_users, [
    :shared("/_calls/account/join"),
    :shared("/_calls/reset/*"),
    :shared("/_calls/brokers/list"),
  ])
}

// The test above lets a `:shared` route send anything. This one plays a scene twice, changing only
// a secret, and fails if any route then sends an outsider something different.
test "only the secretary can tell what a member's email address is" with scenarios {
  set_time_limit(5m)
  two_worlds.run(play, worlds => {
    (secretary, (bo, _)) = (signed_in("secretary"), invited("bo"))
    _ = worlds.secretly_either(
      owner: secretary,
      outsiders: [bo, anonymous()],
      () => secretary.post_call(Server.people.invite("Ann", "ann@example.com", :member)),
      () => secretary.post_call(Server.people.invite("Ann", "amy@example.com", :member)),
    )
  })
}

// It lists what they may use, so that a route that's added later has to refuse them.
const open_to_applicants = """
  /_calls/* except /_calls/account/* /_calls/reset/* /_calls/session /_calls/sign_out
  /_calls/roll/apply /_calls/roll/my_application /_calls/profile/mine
  """

// This is called for each of two users, on one server.
fn set_up_users(name: Str) -> Customer {
  (user, signed_out, secretary) = (enrolled(name), joined("old-{name}"), signed_in("secretary"))
  expect signed_out.post("/_calls/sign_out", "").status() == 204
  (leaver, leaver_id) = invited("left-{name}", :secretary)
  applicant = joined("new-{name}")
  applicant.send(Server.roll.apply(application_of("new-{name}")))
  spare = truck_of("GJ 12 AX {application_of(name).card}")
  user.send(Server.profile.add_truck(spare))
  user.send(Server.profile.remove_truck(spare))
  _ = user.send(filing(name))
  _ = user.send(filing(name))
  _ = user.send(Server.complaints.amend(1, Edit.of(details_by(name), details_by(name))))
  user.send(Server.complaints.withdraw(2, Seen.of(details_by(name))))
  serial = access_test.names.find(name) else panic("it's one of those")
  secretary.send(Server.brokers.add(Broker { ..sharma(), phone: phone_of("900000000{serial}") }))
  Customer {
    people: [user, copy applicant],
    staff: [copy secretary],
    staff_only: [
      "/_calls/people/*",
      "/_calls/roll/applications",
      "/_calls/roll/enrol",
      "/_calls/roll/decline",
      "/_calls/brokers/add",
      "/_calls/brokers/correct",
      "/_calls/brokers/remove",
    ],
    refused: [(signed_out, "/_calls/account/me"), (applicant, open_to_applicants)],
    leavers: [(leaver, secretary.new_call(Server.people.set_disabled(leaver_id, true)))],
  }
}
