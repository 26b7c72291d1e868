import calls { Edit }
import test_tabs
import server/scenarios { kill, start }
import ./complaints
import ./demands
import ./main { play, skip_to }
import ./matches
import ./helpers/casts { complainant }
import ./helpers/replies {
  last_days, letterhead_seen_by, mailed_by, names_seen_by, proposed_to, statuses, tally_seen_by,
}
import ./helpers/screens { expect_no_sender, expect_on_letterhead, is_reminded, open_latest_letter }
import ./helpers/steps { issuing, proposing, save_letterhead, signing }
import ./helpers/users { signed_in }
import ./helpers/values { details_by, sharma }

fn spelling_of(name: Name, town: Town) -> (Text, Text) {
  Broker { ..sharma(), name, town }.spelling()
}

test "a broker's spelling leaves out capitals and spaces, and nothing else" {
  usual = spelling_of("Sharma Roadlines", "Navi Mumbai")
  expect spelling_of(" SHARMA\u{a0}road\tLines ", "navimumbai") == usual
  expect spelling_of("Émile शर्मा", "Goa") == spelling_of("éMILEशर्मा", "GOA")
  expect spelling_of(
    each("Sharma Roadline", "Sharma Road-lines", "Sharmá Roadlines"),
    "Navi Mumbai",
  ) != usual
  expect spelling_of("Sharma Roadlines Navi", "Mumbai") != usual
}

// This is data/state.1, as the release with ComplaintV1 left it on 2027-03-03. Anil, Bala and Chand
// are matched about Deccan, by complaints dated 2026-11-15. Each also has a sealed one about
// Sharma: Anil's is dated 2027-02-10, Bala's 2026-09-02 and Chand's 2027-02-20.
const old_store: [u8] = embed "../test/data/complaints_v1.store"

// This is the store as the last release to check only those who joined after a warning left it, on
// 2027-03-01. Anil, Gurpreet and Ramesh matched, Dev joined them, and there's no warning.
const four_owners: [u8] = embed "../test/data/four_owners.store"

// This is the store as the last release with no payments left it, on 2027-03-01. It has the match
// that `three_unpaid` makes, in which Ramesh has marked his complaint settled.
const ramesh_settled: [u8] = embed "../test/data/ramesh_settled.store"

// This is the store as the last release with no letterhead left it, on 2027-03-01. All three owners
// in that match have signed one demand, which was issued, and then another, which is still
// proposed.
const three_signed: [u8] = embed "../test/data/three_signed.store"

fn start_on(store: [u8]) {
  scenarios.send_sigterm()
  scenarios.write_file("old/state.0", "")
  scenarios.write_file("old/state.1", store)
  skip_to("2027-03-04")
  start(["DATA=old"])
}

test "complaints that were saved with no day of filing keep their last days, and none is opened"
    with scenarios {
  play(() => {
    start_on(old_store)
    (anil, bala, chand) = (signed_in("anil"), signed_in("bala"), signed_in("chand"))
    expect last_days(anil) == ["2027-05-15", "2027-08-10"]
    expect statuses(anil) == [:matched(1), :sealed]
    expect statuses(bala) == [:matched(1), :lapsed]
    expect statuses(chand) == [:sealed, :matched(1)]
    expect signed_in("secretary").send(Server.matches.list()).map(it => it.id) == [1]
    expect names_seen_by(anil) == ["anil", "bala", "chand"]
  })
}

test "such a complaint keeps its last day when its date is changed, and can still be matched"
    with scenarios {
  play(() => {
    start_on(old_store)
    (anil, redated) = (signed_in("anil"), details_by("anil", "2027-02-20"))
    _ = anil.send(Server.complaints.amend(1, Edit.of(details_by("anil"), redated)))
    kill()
    start(["DATA=old"])
    expect last_days(anil) == ["2027-05-15", "2027-08-10"]
    expect names_seen_by(complainant("dev"), id: 2) == ["dev", "anil", "chand"]
  })
}

test "whoever joined a match unchecked stays in, and the next owner waits" with scenarios {
  play(() => {
    start_on(four_owners)
    four: List<Text> = ["anil", "gurpreet", "ramesh", "dev"]
    for name in four { expect names_seen_by(signed_in(name)) == four }
    expect names_seen_by(complainant("farid")) == ["farid"]
    for name in four { expect names_seen_by(signed_in(name)) == four }
  })
}

test "a complaint that was settled before there were payments has no balance"
    with scenarios, test_tabs {
  play(() => {
    start_on(ramesh_settled)
    (secretary, ramesh) = (signed_in("secretary"), signed_in("ramesh"))
    page = secretary.send(Server.matches.one(1))
    expect page.summary.owed == 124_500
    expect page.voices.all(voice => voice.accounts.all(it => it.payments.is_empty()))
    expect secretary.send(Server.demands.overview()).is_empty()

    expect mailed_by(() => secretary.send(proposing())) == ["anil", "gurpreet"]
    expect proposed_to(ramesh).message == "Pay what you owe."
    expect is_reminded(signed_in("anil")) and not is_reminded(ramesh)
    expect ramesh.send(signing(ramesh)) fails e and e.message == "You have no balance to sign for."
  })
}

test "a demand that was signed before there was a letterhead gets it, and an earlier letter doesn't"
    with scenarios, test_tabs {
  play(() => {
    start_on(three_signed)
    secretary = signed_in("secretary")
    expect letterhead_seen_by(secretary) is none and tally_seen_by(secretary) == (3, 134_300)
    save_letterhead(secretary)
    expect_no_sender(open_latest_letter(secretary))
    secretary.send(issuing(secretary))
    expect_on_letterhead(open_latest_letter(secretary), issued: "4 Mar 2027")
  })
}
