import calls { Seen }
import test_tabs { BrowserTab, css }
import server/scenarios { TestClient, becomes_true }
import ./brokers
import ./complaints
import ./main { play, skip_to }
import ./proposals
import ./warnings
import ./helpers/casts { Cast, all_signed, complainant, long_match, three_owed_alike, three_unpaid }
import ./helpers/replies { issued_to, mailed_by, proposed_to, tally_seen_by }
import ./helpers/screens { is_reminded, open_on_phone, tap_twice }
import ./helpers/steps {
  complain, declining, issuing, let_in, payment_of, proposing, seen_match, sign_as,
}
import ./helpers/users { signed_in }
import ./helpers/values { application_of, details_by, sharma }

fn replies_on(tab: BrowserTab) -> List<Text> {
  (names, answers) = (tab.texts(css(".replies strong")), tab.texts(css(".replies span")))
  List.filled_by(names.size, i => "{names[i]}: {answers[i]}")
}

fn buttons_on(tab: BrowserTab) -> List<Text> { tab.texts(css(".proposal footer button")) }

test "the secretary proposes a demand, the owners sign it, and it's issued"
    with scenarios, test_tabs {
  play(() => {
    Cast { anil, gurpreet, ramesh, secretary } = three_unpaid()
    (office, tab) = (secretary.open_tab("/matches/1"), gurpreet.open_tab("/matches/1"))
    expect not tab.is_visible("Propose a demand")
    office.click("Propose a demand")
    office.type("Message to the broker", "Pay Ramesh first")
    office.type("Pay by", "2027-03-15")
    office.click("Propose it")
    expect office.is_visible("“ramesh” would point to an owner in this match. Please leave it out.")
    office.type("Message to the broker", "Pay what you owe.")
    office.click("Propose it")
    expect not office.is_visible("Propose a demand")

    expect becomes_true(15s, () => tab.is_visible("Pay what you owe."))
    expect tab.is_visible("To Sharma Roadlines, Nagpur · Pay by 15 Mar 2027")
    plate = application_of("gurpreet").truck.plate
    expect tab.texts(css(".lines td")) == ["₹18,500", "₹42,000"].flat_map(balance => {
      [Text("gurpreet"), "10 Feb 2027", copy plate, "Nagpur to Pune", Text(balance)]
    })

    expect buttons_on(tab) == ["Sign", "Decline"]
    tab.click("Decline")
    expect replies_on(tab) == ["You: Declined."] and buttons_on(tab) == ["Sign"]
    tab.click("Sign")
    expect tab.is_visible("Sign this demand to Sharma Roadlines, for your ₹60,500?")
    tab.click("Sign it")
    expect replies_on(tab) == ["You: Signed for ₹60,500."] and buttons_on(tab) == ["Decline"]

    sign_as([anil])
    office.reload()
    expect replies_on(office)
      == ["anil: Signed for ₹64,000.", "gurpreet: Signed for ₹60,500.", "ramesh: No answer yet."]
    office.click("Issue the demand")
    office.click("Issue it")
    expect office.is_visible("It can't be issued until three different owners' signatures stand.")

    sign_as([ramesh])
    expect becomes_true(15s, () => office.is_visible("3 signatures, for ₹1,34,300"))
    office.click("Issue the demand")
    expect office.is_visible("Issue this demand for ₹1,34,300, with 3 signatures?")
    office.click("Issue it")
    expect issued_to(secretary).map(it => it.total) == [134_300]
    expect office.is_visible("Propose a demand") and office.count(css(".proposal")) == 0
  })
}

test "nothing is issued if the total changes while the secretary is being asked"
    with scenarios, test_tabs {
  play(() => {
    Cast { anil, secretary, .. } = all_signed(three_unpaid())
    office = secretary.open_tab("/matches/1")
    office.click("Issue the demand")
    anil.send(payment_of(40_000))
    expect becomes_true(15s, () => office.received_text().contains("94300"))
    office.click("Issue it")
    expect issued_to(secretary).is_empty()
    office.click("Issue the demand")
    office.click("Issue it")
    expect issued_to(secretary).map(it => it.total) == [94_300]
  })
}

test "the secretary can tell a refusal from no answer, and another owner can't"
    with scenarios, test_tabs {
  play(() => {
    Cast { anil, secretary, .. } = three_unpaid()
    dev = complainant("dev", amount: 5_000)
    secretary.send(proposing())
    tab = dev.open_tab("/matches/1")
    expect tab.count(css(".proposal")) == 0
      and not tab.received_text().contains("Pay what you owe.")

    let_in("dev")
    expect becomes_true(15s, () => tab.is_visible("Decline"))
    (office, other) = (secretary.open_tab("/matches/1"), anil.open_tab("/matches/1"))
    expect replies_on(office).has("dev: No answer yet.")
    before = other.screen()
    tab.click("Decline")
    expect becomes_true(15s, () => replies_on(office).has("dev: Declined."))
    other.reload()
    expect other.screen() == before and replies_on(other) == ["You: No answer yet."]
  })
}

test "an owner is asked to sign again for a later complaint" with scenarios, test_tabs {
  play(() => {
    Cast { anil, secretary, .. } = all_signed(three_unpaid())
    complain(anil, details_by("anil", amount: 2_000))
    expect not is_reminded(anil)
    expect replies_on(secretary.open_tab("/matches/1"))[0]
      == "anil: Signed for ₹64,000. It leaves out 1 complaint."
    tab = anil.open_tab("/matches/1")
    expect tab.is_visible("Your signature doesn't cover all of these. Sign again if it should.")
    tab.click("Sign again")
    expect tab.is_visible("Sign this demand to Sharma Roadlines, for your ₹66,000?")
    tab.click("Sign it")
    expect tab.texts(css(".proposal .badge")) == ["3 signatures, for ₹1,36,300"]
  })
}

test "an owner with no balance has nothing to sign, but can take a signature back"
    with scenarios, test_tabs {
  play(() => {
    Cast { ramesh, secretary, .. } = three_unpaid()
    secretary.send(proposing())
    has_signed = each(false, true)
    if has_signed { sign_as([copy ramesh]) }
    ramesh.send(payment_of(9_800))
    tab = ramesh.open_tab("/matches/1")
    expect tab.is_visible("Pay what you owe.") and tab.count(css(".lines")) == 0
    if has_signed {
      expect replies_on(tab) == ["You: Signed, but the signature doesn't stand now."]
      expect buttons_on(tab) == ["Decline"]
    } else {
      expect replies_on(tab) == ["You: No balance to sign for."] and buttons_on(tab).is_empty()
    }
  })
}

test "signing asks first, so a second tap on Decline doesn't sign" with scenarios, test_tabs {
  set_time_limit(2m)
  play(() => {
    Cast { anil, gurpreet, secretary, .. } = three_owed_alike()
    secretary.send(proposing())
    other = open_on_phone(gurpreet, "/matches/1")
    other.hover("Decline")
    tap_twice(other, "Decline", other.bounding_box("Decline"))
    expect tally_seen_by(secretary) == (0, 0)

    tab = open_on_phone(anil, "/matches/1")
    tab.click("Sign")
    expect tab.is_visible("Sign this demand to Sharma Roadlines, for your ₹12,000?")
    tab.click("Cancel")
    expect replies_on(secretary.open_tab("/matches/1")) == [
      "Anil Deshmukh: No answer yet.",
      "Gurpreet Singh: Declined.",
      "Ramesh Yadav: No answer yet.",
    ]

    tab.click("Sign")
    tab.click("Sign it")
    expect tally_seen_by(secretary) == (1, 12_000)
  })
}

test "nothing is signed if the amount or the proposal changes while its owner is being asked"
    with scenarios, test_tabs {
  play(() => {
    Cast { anil, secretary, .. } = three_unpaid()
    secretary.send(proposing())
    tab = anil.open_tab("/matches/1")
    tab.click("Sign")
    news = each("66000", "Pay today.")
    if news == "66000" {
      complain(anil, details_by("anil", amount: 66_000))
    } else {
      secretary.send(Server.proposals.cancel(1, proposed_to(secretary).tally.proposal_id))
      secretary.send(proposing(message: "Pay today."))
    }

    expect becomes_true(15s, () => tab.received_text().contains(news))
    if tab.is_visible("Sign it") { tab.click("Sign it") }
    expect tally_seen_by(secretary) == (0, 0)

    tab.click("Sign")
    tab.click("Sign it")
    expect tally_seen_by(secretary) == (1, if news == "66000" { 130_000 } else { 64_000 })
  })
}

test "a press on a proposal that has just been replaced signs nothing" with scenarios, test_tabs {
  play(() => {
    Cast { anil, secretary, .. } = three_unpaid()
    secretary.send(proposing())
    tab = anil.open_tab("/matches/1")
    tab.click("Sign")
    tab.set_network(:late_request(5s))
    tab.click("Sign it")
    secretary.send(Server.proposals.cancel(1, proposed_to(secretary).tally.proposal_id))
    secretary.send(proposing())
    tab.set_network(:ok)
    expect becomes_true(15s, () => tab.screen().contains("There's no such proposal."))
    scenarios.wait(10s)  // so that the late request has arrived too
    expect tally_seen_by(secretary) == (0, 0)
  })
}

test "a proposal whose day has passed says so, until it's cancelled" with scenarios, test_tabs {
  play(() => {
    secretary = all_signed(three_unpaid()).secretary
    skip_to("2027-03-15")
    (office, notice) =
      (secretary.open_tab("/matches/1"), "The day to pay by has passed, so this can't be issued.")
    expect not office.is_visible(notice)
    skip_to("2027-03-16")
    office.reload()
    expect office.is_visible(notice) and office.is_disabled("Issue the demand")
    office.click("Cancel the proposal")
    office.click("Yes, cancel it")
    expect office.count(css(".proposal")) == 0 and office.is_visible("Propose a demand")

    secretary.send(Server.brokers.remove(Seen.of(sharma())))
    office.reload()
    expect office.is_visible("To propose a demand, first add this broker under Brokers.")
  })
}

test "a demand doesn't stop a warning that the secretary is writing, or show on the board"
    with scenarios {
  play(() => {
    Cast { anil, gurpreet, ramesh, secretary } = three_unpaid()
    seen = seen_match(secretary)
    secretary.send(proposing())
    sign_as([copy anil, gurpreet, ramesh])
    secretary.send(Server.warnings.publish(seen, "Take care."))

    board = anil.send(Server.warnings.board())
    anil.send(payment_of(64))
    secretary.send(issuing(secretary))
    expect anil.send(Server.warnings.board()) == board
  })
}

// ## Letters

fn letter_cards_on(tab: BrowserTab) -> List<Text> { tab.texts(css(".issued p, .issued .badge")) }

test "a letter has its lines and total, and nothing of anyone who declined, or of the site"
    with scenarios, test_tabs {
  play(() => {
    Cast { anil, secretary, .. } = all_signed(three_unpaid())
    dev = complainant("dev", amount: 5_000)
    let_in("dev")
    dev.send(declining(dev))
    anil.send(payment_of(40_000))
    secretary.send(issuing(secretary))

    office = secretary.open_tab("/matches/1")
    office.click("Read the letter")
    office.reload()
    expect office.texts(css(".letter h1, .letter p:not(.total), .total > *")) == [
      "Demand for payment",
      "Unpaid balance · Issued 1 Mar 2027",
      "To Sharma Roadlines, Nagpur, 98220 11111",
      "Pay what you owe.",
      "Pay by 15 Mar 2027",
      "Total ₹94,300",
    ]

    lines = [
      ("anil", "₹24,000"), ("gurpreet", "₹18,500"), ("gurpreet", "₹42,000"), ("ramesh", "₹9,800"),
    ]
    expect office.texts(css(".letter td")) == lines.flat_map(((name, balance)) => {
      [Text(name), "10 Feb 2027", application_of(name).truck.plate, "Nagpur to Pune", Text(balance)]
    })

    for left_out in [
      "dev",
      application_of("dev").truck.plate,
      "what happened",
      "97000",
      "Sign out",
    ] {
      expect not office.screen().contains(left_out)
    }

    // Every link and button is in the nav, which the next test sees left out of a printout.
    expect office.texts(css("a, button")) == ["Back to the match", "Print"]
    expect office.count(css("nav a, nav button")) == 2
  })
}

test "a printed letter has no menu or buttons, and all of its lines" with scenarios, test_tabs {
  test_tabs.browser_only()
  play(() => {
    Cast { anil, secretary, .. } = all_signed(three_unpaid())
    for _ in 0..60 { complain(anil, details_by("anil", amount: 100)) }
    sign_as([anil])
    secretary.send(issuing(secretary))
    office = secretary.open_tab("/matches/1")
    office.click("Read the letter")
    office.set_printing(true)
    expect office.texts(css("a, button")).is_empty() and office.count(css("tbody tr")) == 64
    expect office.is_visible("Total ₹1,40,300") and not office.overflows_horizontally(css(".lines"))
  })
}

test "a match shows what's still owed on each letter, and its state" with scenarios, test_tabs {
  play(() => {
    Cast { anil, gurpreet, ramesh, secretary } = all_signed(three_unpaid())
    anil.send(payment_of(40_000))
    secretary.send(issuing(secretary))
    ramesh.send(payment_of(9_800))
    terms: Text = "For ₹94,300 · Pay by 15 Mar 2027"
    skip_to("2027-03-15")
    tab = each(copy ramesh, copy secretary).open_tab("/matches/1")
    expect letter_cards_on(tab) == [copy terms, "Open", "₹84,500 still owed"]
    skip_to("2027-03-16")
    tab.reload()
    expect letter_cards_on(tab) == [copy terms, "Overdue", "₹84,500 still owed"]

    anil.send(Server.complaints.set_settled(1, true))
    for number in [1, 2] { gurpreet.send(Server.complaints.set_settled(number, true)) }
    expect becomes_true(15s, () => letter_cards_on(tab) == [copy terms, "Paid", "₹0 still owed"])
  })
}

test "in a long match, two who sign one letter aren't sent each other's names"
    with scenarios, test_tabs {
  play(() => {
    long_match()
    secretary = signed_in("secretary")
    secretary.send(proposing(pay_by: "2027-09-30"))
    sign_as(["anil", "dev", "harpal"].map(name => signed_in(name)))
    (name, hidden, total) = each(("anil", "harpal", "₹69,000"), ("harpal", "anil", "₹8,000"))
    tab = signed_in(name).open_tab("/matches/1")
    expect tab.texts(css(".proposal .badge")) == ["2 signatures, for {total}"]

    secretary.send(issuing(secretary))
    expect becomes_true(15s, () => tab.is_visible("{total} still owed"))
    tab.click("Read the letter")
    expect tab.count(css("tbody tr")) == 2 and tab.is_visible("Total {total}")
    expect tab.has_text(css(".alert"), "only the lines for complaints that you can see")
    expect tab.received_text().contains(name) and not tab.received_text().contains(hidden)
  })
}

// ## The first screen, and the list of matches

fn stage_shown_to(viewer: TestClient) -> List<Text> {
  viewer.open_tab("/matches").texts(css(".demand span"))
}

test "an owner who has a balance is reminded until they answer, once they're let in"
    with scenarios, test_tabs {
  play(() => {
    Cast { anil, ramesh, secretary, .. } = three_unpaid()
    dev = complainant("dev", amount: 5_000)
    ramesh.send(payment_of(9_800))
    expect not is_reminded(anil)
    secretary.send(proposing())
    expect is_reminded(anil) and not is_reminded(ramesh) and not is_reminded(secretary)
    expect not is_reminded(dev) and stage_shown_to(dev).is_empty()

    let_in("dev")
    tab = dev.open_tab("/")
    tab.click(css(".reminder", text: "1 demand is waiting for your answer"))
    for label in each<List<Str>>(["Sign", "Sign it"], ["Decline"]) { tab.click(label) }
    expect not is_reminded(dev) and is_reminded(anil)
  })
}

test "after its pay-by day a proposal stays, but reminds and mails nobody"
    with scenarios, test_tabs {
  play(() => {
    Cast { anil, secretary, .. } = three_unpaid()
    secretary.send(proposing())
    dev = complainant("dev", amount: 5_000)
    skip_to("2027-03-15", at: "23:50")
    expect is_reminded(anil) and stage_shown_to(anil).has("Waiting for your answer")

    skip_to("2027-03-16", at: "00:01")
    expect not is_reminded(anil) and stage_shown_to(anil) == ["Demand proposed", "0 signatures"]
    expect mailed_by(() => let_in("dev")).is_empty()
    expect not is_reminded(dev) and stage_shown_to(dev) == ["Demand proposed", "0 signatures"]
    for owner in [anil, dev] {
      expect owner.open_tab("/matches/1").is_visible("Pay what you owe.")
    }
  })
}

test "an owner who's let in on the pay-by day is still mailed and reminded"
    with scenarios, test_tabs {
  play(() => {
    three_unpaid().secretary.send(proposing())
    dev = complainant("dev", amount: 5_000)
    skip_to("2027-03-15", at: "23:50")
    expect mailed_by(() => let_in("dev")) == ["dev"] and is_reminded(dev)
  })
}

test "an owner is reminded and mailed, however old their balance is" with scenarios, test_tabs {
  play(() => {
    _ = three_unpaid()
    skip_to("2029-03-01")
    secretary = signed_in("secretary")
    expect mailed_by(() => secretary.send(proposing(pay_by: "2029-03-02")))
      == ["anil", "gurpreet", "ramesh"]
    expect is_reminded(signed_in("anil"))
  })
}

test "the list of matches has a proposal's signatures, or else the latest letter's state"
    with scenarios, test_tabs {
  play(() => {
    Cast { anil, gurpreet, ramesh, secretary } = three_unpaid()
    expect stage_shown_to(secretary).is_empty()
    secretary.send(proposing(pay_by: "2027-03-02"))
    sign_as([copy gurpreet])
    expect stage_shown_to(secretary) == ["Demand proposed", "1 signature"]
    expect stage_shown_to(anil) == ["Demand proposed", "1 signature", "Waiting for your answer"]
    sign_as([copy anil, copy ramesh])
    secretary.send(issuing(secretary))
    expect stage_shown_to(anil) == ["Demand issued", "Open"]
    skip_to("2027-03-03")
    expect stage_shown_to(secretary) == ["Demand issued", "Overdue"]

    secretary.send(proposing())
    expect stage_shown_to(secretary) == ["Demand proposed", "0 signatures"]
    sign_as([anil, gurpreet, ramesh])
    secretary.send(issuing(secretary))
    expect stage_shown_to(secretary) == ["Demand issued", "Open"]
    expect issued_to(secretary).map(it => it.state) == [:open, :overdue]
  })
}
