import calls { Seen }
import test_tabs { BrowserTab, css }
import server/scenarios { becomes_true }
import ./brokers { sharma }
import ./letters { issued_to }
import ./main { play, skip_to }
import ./matches { let_in }
import ./payments { Cast, file_unpaid, payment_of, three_unpaid, unpaid }
import ./proposals { all_signed, proposed_to, proposing, sign_as, tally_seen_by }
import ./roll { application_of }
import ./warnings { seen_match }

fn replies_on(tab: BrowserTab) -> List<Text> {
  (names, answers) = (tab.texts(css(".replies strong")), tab.texts(css(".replies span")))
  List.filled_by(names.size, i => "{names[i]}: {answers[i]}")
}

fn buttons_on(tab: BrowserTab) -> List<Text> { tab.texts(css(".proposal footer button")) }

test "the secretary proposes a demand, the owners sign it, and it's issued"
    with scenarios, test_tabs {
  play(() => {
    Cast { anil, gurpreet, ramesh, secretary } = three_unpaid()
    (office, tab) = (secretary.open_tab("/matches/1"), gurpreet.open_tab("/matches/1"))
    expect not tab.is_visible("Propose a demand")
    office.click("Propose a demand")
    office.type("Message to the broker", "Pay Ramesh first")
    office.type("Pay by", "2027-03-15")
    office.click("Propose it")
    expect office.is_visible("“ramesh” would point to an owner in this match. Please leave it out.")
    office.type("Message to the broker", "Pay what you owe.")
    office.click("Propose it")
    expect not office.is_visible("Propose a demand")

    expect becomes_true(15s, () => tab.is_visible("Pay what you owe."))
    expect tab.is_visible("To Sharma Roadlines, Nagpur · Pay by 15 Mar 2027")
    plate = application_of("gurpreet").truck.plate
    expect tab.texts(css(".lines td")) == ["₹18,500", "₹42,000"].flat_map(balance => {
      [Text("gurpreet"), "10 Feb 2027", copy plate, "Nagpur to Pune", Text(balance)]
    })

    expect buttons_on(tab) == ["Sign", "Decline"]
    tab.click("Decline")
    expect replies_on(tab) == ["You: Declined."] and buttons_on(tab) == ["Sign"]
    tab.click("Sign")
    expect replies_on(tab) == ["You: Signed for ₹60,500."] and buttons_on(tab) == ["Decline"]

    sign_as([anil])
    office.reload()
    expect replies_on(office)
      == ["anil: Signed for ₹64,000.", "gurpreet: Signed for ₹60,500.", "ramesh: No answer yet."]
    office.click("Issue the demand")
    office.click("Issue it")
    expect office.is_visible("It can't be issued until three different owners' signatures stand.")

    sign_as([ramesh])
    office.reload()
    expect office.texts(css(".proposal .badge")) == ["3 signatures, for ₹1,34,300"]
    office.click("Issue the demand")
    office.click("Issue it")
    expect issued_to(secretary).map(it => it.total) == [134_300]
    expect office.is_visible("Propose a demand") and office.count(css(".proposal")) == 0
  })
}

test "the secretary can tell a refusal from no answer, and another owner can't"
    with scenarios, test_tabs {
  play(() => {
    Cast { anil, secretary, .. } = three_unpaid()
    dev = unpaid("dev", 5_000)
    secretary.send(proposing())
    tab = dev.open_tab("/matches/1")
    expect tab.count(css(".proposal")) == 0
      and not tab.received_text().contains("Pay what you owe.")

    let_in("dev")
    expect becomes_true(15s, () => tab.is_visible("Decline"))
    (office, other) = (secretary.open_tab("/matches/1"), anil.open_tab("/matches/1"))
    expect replies_on(office).has("dev: No answer yet.")
    before = other.screen()
    tab.click("Decline")
    expect becomes_true(15s, () => replies_on(office).has("dev: Declined."))
    other.reload()
    expect other.screen() == before and replies_on(other) == ["You: No answer yet."]
  })
}

test "an owner is asked to sign again for a later complaint" with scenarios, test_tabs {
  play(() => {
    Cast { anil, secretary, .. } = all_signed()
    file_unpaid(anil, "anil", 2_000)
    expect replies_on(secretary.open_tab("/matches/1"))[0]
      == "anil: Signed for ₹64,000. It leaves out 1 complaint."
    tab = anil.open_tab("/matches/1")
    expect tab.is_visible("Your signature doesn't cover all of these. Sign again if it should.")
    tab.click("Sign again")
    expect tab.texts(css(".proposal .badge")) == ["3 signatures, for ₹1,36,300"]
  })
}

test "an owner with no balance has nothing to sign, but can take a signature back"
    with scenarios, test_tabs {
  play(() => {
    Cast { ramesh, secretary, .. } = three_unpaid()
    secretary.send(proposing())
    has_signed = each(false, true)
    if has_signed { sign_as([copy ramesh]) }
    ramesh.send(payment_of(9_800))
    tab = ramesh.open_tab("/matches/1")
    expect tab.is_visible("Pay what you owe.") and tab.count(css(".lines")) == 0
    if has_signed {
      expect replies_on(tab) == ["You: Signed, but the signature doesn't stand now."]
      expect buttons_on(tab) == ["Decline"]
    } else {
      expect replies_on(tab) == ["You: No balance to sign for."] and buttons_on(tab).is_empty()
    }
  })
}

test "a press on a proposal that has just been replaced signs nothing" with scenarios, test_tabs {
  play(() => {
    Cast { anil, secretary, .. } = three_unpaid()
    secretary.send(proposing())
    tab = anil.open_tab("/matches/1")
    tab.set_network(:late_request(5s))
    tab.click("Sign")
    secretary.send(Server.proposals.cancel(1, proposed_to(secretary).tally.proposal_id))
    secretary.send(proposing())
    tab.set_network(:ok)
    expect becomes_true(15s, () => tab.screen().contains("There's no such proposal."))
    scenarios.wait(10s)  // so that the late request has arrived too
    expect tally_seen_by(secretary) == (0, 0)
  })
}

test "a proposal whose day has passed says so, until it's cancelled" with scenarios, test_tabs {
  play(() => {
    secretary = all_signed().secretary
    skip_to("2027-03-15")
    (office, notice) =
      (secretary.open_tab("/matches/1"), "The day to pay by has passed, so this can't be issued.")
    expect not office.is_visible(notice)
    skip_to("2027-03-16")
    office.reload()
    expect office.is_visible(notice) and office.is_disabled("Issue the demand")
    office.click("Cancel the proposal")
    office.click("Yes, cancel it")
    expect office.count(css(".proposal")) == 0 and office.is_visible("Propose a demand")

    secretary.send(Server.brokers.remove(Seen.of(sharma())))
    office.reload()
    expect office.is_visible("To propose a demand, first add this broker under Brokers.")
  })
}

test "a demand doesn't stop a warning that the secretary is writing, or show on the board"
    with scenarios {
  play(() => {
    Cast { anil, gurpreet, ramesh, secretary } = three_unpaid()
    seen = seen_match(secretary)
    secretary.send(proposing())
    sign_as([copy anil, gurpreet, ramesh])
    secretary.send(Server.warnings.publish(seen, "Take care."))

    board = anil.send(Server.warnings.board())
    anil.send(payment_of(64))
    secretary.send(letters.issuing(secretary))
    expect anil.send(Server.warnings.board()) == board
  })
}
