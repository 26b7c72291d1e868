import test_tabs { css }
import server/scenarios { anonymous, kill, start, wait }
import ./brokers
import ./main { play, skip_to }
import ./profile
import ./helpers/casts { complainant, three_owed_alike }
import ./helpers/replies { last_days, statuses }
import ./helpers/steps { complain, filing }
import ./helpers/users { enrolled, joined, signed_in }
import ./helpers/values { application_of, deccan, details_by, sharma, truck_of }

test "an owner files a complaint, changes it and withdraws it" with scenarios {
  play(() => {
    anil = enrolled("anil")
    _ = anil.send(filing("anil"))
    _ = anil.send(filing("anil", broker: deccan()))
    (first, changed) = (details_by("anil"), Details { ..details_by("anil"), amount: none })
    _ = anil.send(Server.complaints.amend(1, Edit.of(first, changed)))
    expect anil.send(Server.complaints.mine()).map(it => it.details.amount) == [12_000, none]

    expect anil.send(Server.complaints.withdraw(1, Seen.of(first))) fails e
      and e.code == "changed_elsewhere"
    anil.send(Server.complaints.withdraw(1, Seen.of(changed)))
    expect anil.send(Server.complaints.mine()).map(it => it.broker.name) == ["Deccan Freight"]
  })
}

test "a complaint is dated today, or up to six months ago" with scenarios {
  play(() => {
    anil = enrolled("anil")
    _ = anil.send(filing("anil", "2027-03-01"))
    _ = anil.send(filing("anil", "2026-09-01"))
    (day, reason) = each(("2027-03-02", "hasn't come yet"), ("2026-08-31", "more than six months"))
    expect anil.send(filing("anil", day)) fails e and e.message.contains(reason)
    redated = Edit.of(details_by("anil", "2027-03-01"), details_by("anil", day))
    expect anil.send(Server.complaints.amend(1, redated)) fails e and e.message.contains(reason)

    expect statuses(anil) == [:sealed, :sealed]
  })
}

test "a complaint lapses at midnight, six months after it's filed, and then can't be changed"
    with scenarios {
  play(() => {
    _ = complainant("anil", "2026-09-01")
    skip_to("2027-03-02", at: "00:01")
    _ = signed_in("anil").send(filing("anil", "2026-09-02"))

    skip_to("2027-09-01", at: "23:59")
    anil = signed_in("anil")
    expect statuses(anil) == [:sealed, :sealed]
    wait(2m)
    expect statuses(anil) == [:sealed, :lapsed]
    revived = Edit.of(details_by("anil", "2026-09-01"), details_by("anil", "2027-09-01"))
    expect anil.send(Server.complaints.amend(1, revived)) fails e
      and e.message.contains("has lapsed")
  })
}

test "one that's filed on 31 August counts through the end of February, whatever its date"
    with scenarios {
  play(() => {
    skip_to("2027-08-31")
    expect last_days(complainant("anil", each("2027-03-01", "2027-08-31"))) == ["2028-02-29"]
  })
}

test "a change is held to the day of filing, and never moves the last day" with scenarios {
  play(() => {
    _ = complainant("anil", "2026-09-02")
    skip_to("2027-06-01")
    anil = signed_in("anil")
    var saved = details_by("anil", "2026-09-02")
    for changed in [
      Details { ..details_by("anil", "2026-09-02"), story: "He still hasn't paid." },
      details_by("anil", "2026-09-01"),
      details_by("anil", "2027-05-20"),
    ] {
      saved = anil.send(Server.complaints.amend(1, Edit.of(saved, changed)))
      expect saved == changed and last_days(anil) == ["2027-09-01"]
    }

    for (day, reason) in [
      ("2026-08-31", "more than six months"),
      ("2027-06-02", "hasn't come yet"),
    ] {
      expect anil.send(Server.complaints.amend(1, Edit.of(saved, details_by("anil", day)))) fails e
        and e.message.contains(reason)
    }
  })
}

test "only an owner files, and only about their own truck" with scenarios {
  play(() => {
    (anil, _) = (enrolled("anil"), enrolled("bala"))
    expect anil.send(filing("bala")) fails e and e.message == "That truck isn't on your list."
    for outsider in [joined("chand"), signed_in("secretary")] {
      expect outsider.send(filing("anil")) fails e and e.kind is :forbidden
    }
  })
}

test "a complaint can still be changed after its truck is sold" with scenarios {
  play(() => {
    (anil, first) = (enrolled("anil"), details_by("anil"))
    _ = anil.send(filing("anil"))
    anil.send(Server.profile.remove_truck(first.truck))
    _ = anil.send(Server.complaints.amend(1, Edit.of(first, Details { ..first, amount: 5 })))
    other_truck = Details { ..first, truck: truck_of("GJ 12 AX 9000") }
    expect anil.send(
      Server.complaints.amend(1, Edit.of(Details { ..first, amount: 5 }, other_truck))
    ) fails e and e.message == "That truck isn't on your list."
  })
}

test "naming a new broker doesn't list them, and a listed number has to be chosen" with scenarios {
  play(() => {
    (anil, secretary) = (enrolled("anil"), signed_in("secretary"))
    _ = anil.send(filing("anil"))
    expect secretary.send(Server.brokers.list()).is_empty()

    secretary.send(Server.brokers.add(deccan()))
    expect anil.send(filing("anil", broker: deccan())) fails e
      and e.message.starts_with("That number is listed for Deccan Freight.")
  })
}

test "an owner keeps at most 100 complaints, whether they're sealed or in a match" with scenarios {
  play(() => {
    anil = enrolled("anil")
    if each(false, true) { _ = (complainant("bala"), complainant("chand")) }
    for _ in 0..100 { _ = anil.send(filing("anil")) }
    expect anil.send(filing("anil")) fails e
      and e.message.contains("You have 100 complaints already.")
  })
}

test "matched complaints take up room until six months after they were filed" with scenarios {
  play(() => {
    (anil, _, _) = (enrolled("anil"), complainant("bala"), complainant("chand"))
    for _ in 0..100 { _ = anil.send(filing("anil", "2026-09-01")) }
    skip_to("2027-09-01")
    expect signed_in("anil").send(filing("anil", "2027-08-10")) fails e
      and e.message.contains("You have 100 complaints already.")
    skip_to("2027-09-02")
    expect signed_in("anil").send(filing("anil", "2027-08-10")) is none
  })
}

test "a complaint is filed once, even if it's sent again after the server is killed"
    with scenarios {
  play(() => {
    anil = enrolled("anil")
    same_call = anil.with_header("idempotency-key", "k1")
    _ = same_call.send(filing("anil"))
    kill()
    start([])
    _ = same_call.send(filing("anil"))
    expect statuses(anil) == [:sealed]
  })
}

// ## Through the page

test "an owner files about a listed broker, reads it back, changes it and withdraws it"
    with scenarios, test_tabs {
  play(() => {
    signed_in("secretary").send(Server.brokers.add(sharma()))
    tab = enrolled("anil").open_tab("/complaints")
    tab.click("New complaint")
    tab.type("Broker", "sharm")
    tab.click("Sharma Roadlines, Nagpur, 9822011111")
    tab.click("Unpaid waiting time")
    tab.type("When it happened", "2026-08-31")
    tab.type("Route", "Raipur to Surat")
    tab.type("Rupees owed, if any", "125000")
    tab.type("What happened", "Four days at the gate.")
    tab.click("Seal and file")
    expect tab.is_visible("That's more than six months before the day of filing.")
    tab.type("When it happened", "2026-12-31")
    tab.click("Seal and file")

    expect tab.texts(css("article hgroup > *"))
      == ["Sharma Roadlines", "Unpaid waiting time · Nagpur"]
    expect tab.texts(css(".facts > *"))
      == [application_of("anil").truck.plate, "31 Dec 2026", "Raipur to Surat", "₹1,25,000"]
    expect tab.is_visible("Sealed")
      and tab.is_visible("It counts toward a match through 1 Sept 2027.")

    tab.click("Change complaint 1, about Sharma Roadlines")
    tab.type("What happened", "Five days at the gate.")
    tab.click("Save")
    expect tab.texts(css(".story")) == ["Five days at the gate."]
    tab.click("Withdraw complaint 1, about Sharma Roadlines")
    tab.click("Withdraw it")
    expect tab.count(css("article")) == 0
  })
}

test "a sealed complaint's card says when it has lapsed, and a matched one's stays as it was"
    with scenarios, test_tabs {
  play(() => {
    complain(three_owed_alike().anil, details_by("anil"), heading: :unpaid_waiting)
    (day, expected): (Str, List<Text>) = each(
      (
        "2027-09-01",
        ["Sealed", "It counts toward a match through 1 Sept 2027.", "Change", "Withdraw"],
      ),
      (
        "2027-09-02",
        ["Lapsed", "It stopped counting after 1 Sept 2027, and stays sealed.", "Withdraw"],
      ),
    )
    skip_to(day)
    tab = signed_in("anil").open_tab("/complaints")
    expect tab.texts(css(".complaint:not(.matched) :is(.badge, footer p, button)")) == expected
    expect tab.texts(css(".matched :is(.badge, button)")) == ["Matched", "Record a payment"]
  })
}

test "each screen says that the six months run from filing" with scenarios, test_tabs {
  play(() => {
    expect anonymous().open_tab("/").has_text(css(".steps"), "have to file within six months")
    tab = complainant("anil", "2026-09-02").open_tab("/complaints/new")
    expect tab.is_visible("It counts for six months from the day you file it.")
    tab.click("My complaints")
    expect tab.is_visible("Each counts for six months from the day you filed it.")

    tab.click("Change complaint 1, about Sharma Roadlines")
    expect tab.is_visible(
      "Its six months run from filing, so it counts through 1 Sept 2027 whatever you change."
    )
    tab.type("When it happened", "2026-08-31")
    tab.click("Save")
    expect tab.is_visible("That's more than six months before the day of filing.")
    tab.type("When it happened", "2027-02-20")
    tab.click("Save")
    expect tab.has_text(css(".facts"), "20 Feb 2027")
    expect tab.is_visible("It counts toward a match through 1 Sept 2027.")
  })
}

test "a complaint about a new broker is filed once, whatever the network does"
    with scenarios, test_tabs {
  play(() => {
    signed_in("secretary").send(Server.brokers.add(sharma()))
    anil = enrolled("anil")
    tab = anil.open_tab("/complaints/new")
    tab.click("The broker isn't on the union's list")
    tab.type("Broker's name", "Deccan Freight")
    tab.type("Broker's town", "Hubballi")
    tab.type("Broker's phone", "098440 22222")
    tab.click("Bounced cheque")
    tab.type("When it happened", "2027-02-01")
    tab.type("Route", "Goa to Pune")
    tab.type("What happened", "चेक वापस आ गया।")
    tab.set_network(each(:ok, :lost_request(1), :lost_reply(1), :repeat(5s)))
    tab.click("Seal and file")
    wait(45s)
    expect anil.send(Server.complaints.mine()).map(it => it.broker) == [deccan()]
    expect tab.texts(css(".story")) == ["चेक वापस आ गया।"]
  })
}
