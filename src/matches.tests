import test_tabs { css }
import server/scenarios { TestClient, becomes_true }
import ./complaints
import ./main { play, skip_to }
import ./rows { Rupees }
import ./helpers/casts { Cast, complainant, three_owed_alike }
import ./helpers/replies { names_seen_by }
import ./helpers/steps { complain, filing, let_in, payment_of }
import ./helpers/users { enrolled, signed_in }
import ./helpers/values { application_of, details_by }

// Its story tells it from the others on the screen.
fn dated_story(name: Str, day: Str, amount: Rupees?) -> Details {
  Details { ..details_by(name, day, amount: amount), story: "{name} on {day}" }
}

test "the owners and the secretary read each other's accounts, and the same figures"
    with scenarios, test_tabs {
  play(() => {
    (anil, bala, chand) = (enrolled("anil"), enrolled("bala"), enrolled("chand"))
    complain(anil, dated_story("anil", "2027-02-20", 90_000))
    complain(anil, dated_story("anil", "2026-12-05", 35_500))
    complain(bala, dated_story("bala", "2026-11-01", none))
    _ = bala.send(filing("bala", heading: :bounced_cheque))
    is_secretary = each(false, true)
    tab = (if is_secretary { signed_in("secretary") } else { anil }).open_tab("/matches")
    expect tab.is_visible("There are none yet. One appears here when three owners agree.")

    complain(chand, dated_story("chand", "2027-01-15", 700))
    expect becomes_true(15s, () => tab.count(css(".tile")) == 1)
    expect tab.texts(css(".facts > *")) == ["3 owners", "₹1,26,200 owed", "Opened 1 Mar 2027"]
    tab.click("Sharma Roadlines: Unpaid balance")
    expect tab.texts(css("dd")) == ["3", "4", "₹1,26,200", "1 Mar 2027"]
    expect tab.texts(css(".voice h2"))
      == ["bala", if is_secretary { "anil" } else { "anil (you)" }, "chand"]
    expect tab.texts(css(".story"))
      == ["bala on 2026-11-01", "anil on 2026-12-05", "anil on 2027-02-20", "chand on 2027-01-15"]
    expect tab.texts(css(".voice .phone"))
      == ["bala", "anil", "chand"].map(name => application_of(name).contact.phone.spaced())
    expect tab.is_visible("2 complaints, one voice")
  })
}

test "the third owner is taken straight to the match" with scenarios, test_tabs {
  play(() => {
    _ = (complainant("anil"), complainant("bala"))
    tab = enrolled("chand").open_tab("/complaints/new")
    expect tab.has_text(css("form"), "Nobody checks the other two first.")
      and tab.has_text(css("form"), "any owner who joins it waits for the secretary")
    tab.type("Broker's name", "Sharmaji")
    tab.type("Broker's town", "Nagpur")
    tab.type("Broker's phone", "+91 98220 11111")
    tab.click("Unpaid balance")
    tab.type("When it happened", "2027-03-01")
    tab.type("Route", "Goa to Pune")
    tab.type("What happened", "Not paid.")
    tab.click("Seal and file")
    expect tab.address() == "/matches/1" and tab.count(css(".voice")) == 3
    tab.click("My complaints")
    expect tab.is_visible("Matched") and not tab.is_visible("Withdraw")
  })
}

test "an owner who isn't in a match can't tell it from one that doesn't exist" with scenarios {
  play(() => {
    _ = (complainant("anil"), complainant("bala"), complainant("chand"))
    dev = enrolled("dev")
    _ = dev.send(filing("dev", heading: :unpaid_waiting))
    expect dev.send(Server.matches.list()).is_empty()
    expect dev.send(Server.matches.one(each(1, 2))) fails e
      and e.kind is :not_found
      and e.message == "There's no such match, or you aren't in it."
  })
}

test "in a long match, an owner sees only those who complained within six months of them"
    with scenarios {
  play(() => {
    _ = complainant("anil")
    skip_to("2027-03-02")
    _ = (complainant("bala", "2027-02-11"), complainant("chand", "2027-02-12"))
    skip_to("2027-09-02")
    (anil, bala, dev) = (signed_in("anil"), signed_in("bala"), complainant("dev", "2027-03-02"))
    let_in("dev")
    expect names_seen_by(anil) == ["anil", "bala", "chand"]
    expect names_seen_by(dev) == ["bala", "chand", "dev"]
    expect names_seen_by(bala).size == 4 and names_seen_by(signed_in("secretary")).size == 4
    expect anil.send(Server.matches.list())[0].owner_count == 3
  })
}

test "a complaint that's settled stays in its match, and comes off what's owed"
    with scenarios, test_tabs {
  play(() => {
    (anil, bala) = (enrolled("anil"), complainant("bala"))
    complain(anil, details_by("anil", "2027-02-20", amount: 5_000))
    expect anil.send(Server.complaints.set_settled(1, true)) fails e and e.kind is :not_found
    _ = complainant("chand")

    (tab, others) = (anil.open_tab("/complaints"), bala.open_tab("/matches/1"))
    tab.click("The broker has settled this")
    expect becomes_true(15s, () => others.texts(css("dd")) == ["3", "3", "₹24,000", "1 Mar 2027"])
    expect others.texts(css(".account .badge")) == ["Settled 1 Mar 2027"]
    tab.click("The broker has settled this")
    expect becomes_true(15s, () => others.texts(css("dd"))[2] == "₹29,000")
  })
}

test "a complaint keeps the day that it was settled until it's unmarked, and a sealed one has none"
    with scenarios, test_tabs {
  play(() => {
    Cast { anil, gurpreet, .. } = three_owed_alike()
    anil.send(Server.complaints.set_settled(1, true))
    skip_to("2027-03-05")
    anil.send(Server.complaints.set_settled(1, true))
    tab = gurpreet.open_tab("/matches/1")
    expect tab.texts(css(".account .badge")) == ["Settled 1 Mar 2027"]
    for is_settled in [false, true] { anil.send(Server.complaints.set_settled(1, is_settled)) }
    tab.reload()
    expect tab.texts(css(".account .badge")) == ["Settled 5 Mar 2027"]

    complain(anil, details_by("anil"), heading: :unpaid_waiting)
    expect anil.send(Server.complaints.set_settled(2, true)) fails e
      and e.message == "Only a matched complaint can be settled. A sealed one can be withdrawn."
    expect anil.send(payment_of(500, complaint: 2)) fails e
      and e.message == "You have no such matched complaint."
  })
}

// ## Newcomers

// The number of owners, what's owed, and how many are waiting.
fn figures_seen_by(viewer: TestClient) -> (Int, Int, Int) {
  summary = viewer.send(Server.matches.one(1)).summary
  expect viewer.send(Server.matches.list()) == [copy summary]
  (summary.owner_count, summary.owed, summary.waiting_count)
}

test "a fourth owner waits for the secretary, though there's no warning yet" with scenarios {
  play(() => {
    three = ["anil", "gurpreet", "ramesh"].map(name => complainant(name, amount: 10_000))
    for owner in three {
      expect names_seen_by(owner) == ["anil", "gurpreet", "ramesh"]
    }

    dev = complainant("dev", amount: 5_000)
    expect names_seen_by(dev) == ["dev"] and figures_seen_by(dev) == (1, 5_000, 1)
    for owner in three { expect figures_seen_by(owner) == (3, 30_000, 0) }
    expect figures_seen_by(signed_in("secretary")) == (4, 35_000, 1)

    let_in("dev")
    for owner in three + [dev] { expect figures_seen_by(owner) == (4, 35_000, 0) }
  })
}

test "a further complaint from an owner who's already in doesn't wait" with scenarios {
  play(() => {
    (anil, gurpreet, _) = (
      complainant("anil", amount: 10_000),
      complainant("gurpreet", amount: 10_000),
      complainant("ramesh", amount: 10_000),
    )
    dev = complainant("dev", amount: 5_000)
    complain(anil, details_by("anil", "2027-02-20", amount: 2_000))
    expect figures_seen_by(gurpreet) == (3, 32_000, 0) and figures_seen_by(dev) == (1, 5_000, 1)
  })
}

test "the owners who form a match see each other at once, however many they are" with scenarios {
  play(() => {
    // The clock is a day fast for the first two, whose complaints then begin to count together.
    skip_to("2027-03-03")
    _ = (complainant("anil"), complainant("bala"))
    skip_to("2027-03-02")
    _ = (complainant("chand"), complainant("dev"))
    scenarios.wait(14h)
    four: List<Text> = ["anil", "bala", "chand", "dev"]
    for name in four { expect names_seen_by(signed_in(name)).sorted() == four }
  })
}

// ## Union cards

test "only the secretary's browser is sent the card numbers in a match" with scenarios, test_tabs {
  play(() => {
    // The cards that `application_of` gives are also in its phones and plates.
    _ = enrolled("anil", card: 48213).send(filing("anil"))
    _ = enrolled("ramesh", card: 59324).send(filing("ramesh"))
    _ = complainant("gurpreet")
    viewer = each("gurpreet", "secretary")
    tab = signed_in(viewer).open_tab("/matches")
    tab.click("Sharma Roadlines: Unpaid balance")
    tab.reload()
    expect tab.count(css(".voice")) == 3
    for card in ["48213", "59324"] {
      expect tab.received_text().contains(card) == (viewer == "secretary")
    }
  })
}

test "the secretary lets in the owner whom they were asked about, though another files meanwhile"
    with scenarios, test_tabs {
  play(() => {
    _ = (complainant("anil"), complainant("bala"), complainant("chand"))
    (dev, office) = (complainant("dev"), signed_in("secretary").open_tab("/matches/1"))
    office.click("Let dev in")
    esha = complainant("esha", "2027-01-01")
    expect becomes_true(15s, () => office.received_text().contains("esha"))
    office.click("Let them in")
    expect names_seen_by(dev).size == 4 and names_seen_by(esha) == ["esha"]
  })
}
