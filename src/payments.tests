import tasks
import test_tabs { css }
import server/scenarios { TestClient, becomes_true }
import ./complaints
import ./main { play }
import ./matches
import ./helpers/casts { Cast, complainant, three_unpaid }
import ./helpers/replies { statuses }
import ./helpers/steps { complain, filing, payment_of }
import ./helpers/values { deccan, details_by }

fn still_owed(viewer: TestClient) -> Int { viewer.send(Server.matches.one(1)).summary.owed }

fn payments_seen_by(viewer: TestClient) -> List<Text> {
  viewer.send(Server.matches.one(1)).voices.flat_map(voice => {
    voice.accounts
      .flat_map(it => it.payments)
      .map(it => "{voice.name} {it.amount} {it.received_on}")
  })
}

test "a part payment comes off what's owed, for everyone in the match" with scenarios {
  play(() => {
    Cast { anil, gurpreet, ramesh, secretary } = three_unpaid()
    anil.send(payment_of(40_000))
    for viewer in [copy anil, copy gurpreet, copy ramesh, copy secretary] {
      expect payments_seen_by(viewer) == ["anil 40000 2027-03-01"] and still_owed(viewer) == 94_300
    }

    expect anil.send(payment_of(24_001)) fails e and e.message.contains("more than the amount")
    expect anil.send(payment_of(1, "2027-02-09")) fails e and e.message.contains("before the day")
    expect anil.send(payment_of(1, "2027-03-02")) fails e and e.message.contains("hasn't come")

    anil.send(Server.complaints.set_settled(1, true))
    expect still_owed(secretary) == 70_300
    anil.send(Server.complaints.set_settled(1, false))
    expect still_owed(secretary) == 94_300
    anil.send(Server.payments.remove(1, 1))
    expect still_owed(secretary) == 134_300 and payments_seen_by(secretary).is_empty()
  })
}

test "nobody records or removes a payment of another owner's" with scenarios {
  play(() => {
    Cast { anil, gurpreet, secretary, .. } = three_unpaid()
    anil.send(payment_of(40_000))
    expect secretary.send(payment_of(1)) fails e and e.kind is :forbidden
    expect secretary.send(Server.payments.remove(1, 1)) fails e and e.kind is :forbidden
    expect gurpreet.send(Server.payments.remove(1, 1)) fails e and e.kind is :not_found

    // The same numbers are Gurpreet's own.
    gurpreet.send(payment_of(1))
    expect payments_seen_by(anil) == ["anil 40000 2027-03-01", "gurpreet 1 2027-03-01"]
  })
}

test "a payment needs a matched complaint that has an amount" with scenarios {
  play(() => {
    anil = three_unpaid().anil
    complain(anil, details_by("anil", amount: none))
    _ = anil.send(filing("anil", broker: deccan()))
    expect anil.send(payment_of(1, complaint: 2)) fails e and e.message.contains("no amount")
    expect anil.send(payment_of(1, complaint: each(3, 4))) fails e and e.kind is :not_found
  })
}

test "a complaint has up to 50 payments, and each is removed only once" with scenarios {
  play(() => {
    anil = three_unpaid().anil
    for _ in 0..50 { anil.send(payment_of(100, "2027-02-10")) }
    expect anil.send(payment_of(100)) fails e and e.message.contains("50 payments")
    anil.send(Server.payments.remove(1, 50))
    anil.send(payment_of(100, "2027-02-10"))
    expect anil.send(Server.payments.remove(1, 50)) fails e and e.kind is :not_found
    expect still_owed(anil) == 129_300
  })
}

test "a complaint that's paid in full still counts as a voice" with scenarios {
  play(() => {
    Cast { anil, ramesh, .. } = three_unpaid()
    anil.send(payment_of(64_000))
    ramesh.send(payment_of(9_800))
    expect anil.send(Server.matches.one(1)).summary.owner_count == 3
    expect statuses(complainant("dev", amount: 5_000)) == [:matched(1)]
  })
}

test "payments that race never exceed the amount" with scenarios {
  play(() => {
    anil = three_unpaid().anil
    simulate(only: [], () => {
      replies = tasks.map_index(3, _ => anil.post_call(payment_of(30_000)))
      expect replies.count(reply => reply.status() == 400) == 1 and still_owed(anil) == 74_300
    })
  })
}

test "an owner records a payment and removes it, while the others watch" with scenarios, test_tabs {
  play(() => {
    Cast { anil, gurpreet, secretary, .. } = three_unpaid()
    tab = anil.open_tab("/complaints")
    other = each(gurpreet, secretary).open_tab("/matches/1")
    tab.click("Record a payment on complaint 1")
    expect tab.value("Day received") == "2027-03-01"
    tab.type("Rupees received", "64001")
    tab.click("Record it")
    expect tab.is_visible("The payments can't come to more than the amount owed.")
    tab.type("Rupees received", "40000")
    tab.type("Day received", "2027-02-27")
    tab.click("Record it")

    shown: List<Text> = ["₹40,000 received 27 Feb 2027", "Balance ₹24,000"]
    expect tab.texts(css(".payments span, .payments strong")) == shown
    expect becomes_true(15s, () => other.texts(css(".payments li")) == shown)
    expect other.texts(css(".stats dd"))[2] == "₹94,300"

    tab.click("Remove the payment of ₹40,000 on 27 Feb 2027")
    tab.click("Remove it")
    expect becomes_true(15s, () => other.texts(css(".stats dd"))[2] == "₹1,34,300")
    expect tab.count(css(".payments")) == 0 and other.count(css(".payments")) == 0
  })
}

test "a complaint with no amount has no button to record a payment" with scenarios, test_tabs {
  play(() => {
    anil = three_unpaid().anil
    complain(anil, details_by("anil", amount: none))
    tab = anil.open_tab("/complaints")
    expect tab.count(css(".complaint")) == 2
      and tab.texts(css(".complaint button")) == ["Record a payment"]
  })
}
