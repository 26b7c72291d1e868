import random
import test_tabs { BrowserTab, css }
import server/scenarios { TestClient, becomes_true }
import ./main { play }
import ./helpers/casts { Cast, three_owed_alike, three_unpaid }
import ./helpers/replies { statuses }
import ./helpers/searches { drawn_search, odd_name, odd_town }
import ./helpers/steps { filing_listed, warn }
import ./helpers/users { enrolled, signed_in }
import ./helpers/values { deccan, phone_of, sharma }

fn carriers() -> Broker {
  Broker { phone: phone_of("9844033333"), name: "Sharma Carriers", town: "Raipur" }
}

test "the secretary lists a broker, corrects the name, and removes them" with scenarios, test_tabs {
  play(() => {
    tab = signed_in("secretary").open_tab("/brokers")
    tab.click("Add a broker")
    tab.type("Phone number", "+91 98220-11111")
    tab.type("Name", "Sarma Roadlines")
    tab.type("Town", "Nagpur")
    tab.click("Add to the list")
    expect tab.texts(css("tbody td"))
      == ["Sarma Roadlines", "Nagpur", "98220 11111", "None", "Edit"]

    tab.click("Edit Sarma Roadlines")
    tab.type("Name", "Sharma Roadlines")
    tab.click("Save")
    tab.click("Edit Sharma Roadlines")
    tab.click("Remove from the list")
    expect tab.is_visible("No brokers are listed yet.")
  })
}

test "a number is listed once, and a correction can't change it" with scenarios {
  play(() => {
    secretary = signed_in("secretary")
    secretary.send(Server.brokers.add(sharma()))
    expect secretary.send(Server.brokers.add(Broker { ..deccan(), phone: sharma().phone })) fails e
      and e.message == "That number is already listed, for Sharma Roadlines."
    corrected = secretary.send(Server.brokers.correct(sharma().phone, Edit.of(sharma(), deccan())))
    expect corrected.phone == sharma().phone
  })
}

test "a broker who's been removed can't be chosen or corrected from an old screen"
    with scenarios, test_tabs {
  play(() => {
    Cast { anil, secretary, .. } = three_owed_alike()
    secretary.send(Server.brokers.add(carriers()))
    tab = anil.open_tab("/complaints/new")
    tab.type("Broker", "carriers")
    tab.click("Sharma Carriers, Raipur, 9844033333")
    tab.click("Unpaid balance")
    tab.type("When it happened", "2027-02-10")
    tab.type("Route", "Raipur to Surat")
    tab.type("What happened", "Not paid.")
    tab.set_network(:late_request(5s))
    tab.click("Seal and file")
    removal = Server.brokers.remove(Seen.of(carriers()))
    secretary.send(removal)
    tab.set_network(:ok)
    expect becomes_true(15s, () => tab.is_visible("That broker is no longer listed."))
    scenarios.wait(10s)  // so that the late request has arrived too
    expect anil.send(filing_listed("anil", broker: carriers())) fails e
      and e.message == "That broker is no longer listed."
      and e.field == "broker.listed"
    expect statuses(anil) == [:matched(1)]

    correction = Edit.of(carriers(), Broker { ..carriers(), town: "Bilaspur" })
    expect secretary.send(Server.brokers.correct(carriers().phone, correction)) fails e
      and e.message == "That broker has been removed."
    secretary.send(removal)
    expect anil.send(Server.brokers.list()) == [sharma()]
  })
}

test "a member reads the list, and can't change it" with scenarios, test_tabs {
  play(() => {
    (secretary, anil) = (signed_in("secretary"), enrolled("anil"))
    secretary.send(Server.brokers.add(sharma()))
    tab = anil.open_tab("/brokers")
    expect tab.is_visible("Sharma Roadlines") and not tab.is_visible("Add a broker")
    expect anil.send(Server.brokers.add(deccan())) fails e and e.kind is :forbidden
    expect anil.send(Server.brokers.remove(Seen.of(sharma()))) fails e and e.kind is :forbidden
  })
}

test "a broker is found by their number as it's printed, or as a phone copies it"
    with scenarios, test_tabs {
  play(() => {
    secretary = signed_in("secretary")
    for broker in [sharma(), deccan()] { secretary.send(Server.brokers.add(broker)) }
    typed = each("98220 11111", "+91 98220 11111", "098220-11111", "+919822011111", "sharma")
    tab = enrolled("anil").open_tab("/complaints/new")
    tab.type("Broker", typed)
    expect tab.texts(css("[role=option]")) == ["Sharma Roadlines, Nagpur, 9822011111"]

    tab.visit("/brokers")
    tab.type("Search", typed)
    scenarios.wait(1s)
    expect tab.texts(css("tbody td")) == ["Sharma Roadlines", "Nagpur", "98220 11111", "None"]
  })
}

// ## Searching

// Sharma Roadlines has a warning. Sharma Carriers is listed too, and has none.
fn member_who_searches() -> TestClient {
  Cast { anil, secretary, .. } = three_unpaid()
  warn()
  secretary.send(Server.brokers.add(carriers()))
  anil
}

// A tab for each screen that has a search.
data Searcher { first: BrowserTab, list: BrowserTab, form: BrowserTab }

fn Searcher.new(member: TestClient) -> Searcher {
  Searcher {
    first: member.open_tab("/"),
    list: member.open_tab("/brokers"),
    form: member.open_tab("/complaints/new"),
  }
}

fn Searcher.warned_of(self, typed: Str) -> List<Text> {
  @first.type("Check a broker", typed)
  @first.texts(css(".published h2"))
}

fn Searcher.listed_for(self, typed: Str) -> List<Text> {
  @list.type("Search", typed)
  scenarios.wait(1s)
  @list.texts(css("tbody tr:has(a) > td:first-child"))
}

fn Searcher.offered_for(self, typed: Str) -> List<Text> {
  @form.type("Broker", typed)
  @form.texts(css("[role=option]")).map(label => Text(label.cut(',').0))
}

test "every screen finds a broker by their words in any order, or by a pasted number"
    with scenarios, test_tabs {
  set_time_limit(2m)
  play(() => {
    searcher = Searcher(member_who_searches())
    for typed in [
      "Sharma Roadlines, Nagpur", "nagpur sharma", "Sharma Road Lines", "Sharma  Roadlines",
      "Sharmaji 98220 11111", "(098220) 11111", "९८२२० १११११", "+91 98220",
      "+91\u{a0}98220\u{a0}11111", "\u{202a}+91 98220 11111\u{202c}",
    ] {
      expect searcher.warned_of(typed) == ["Sharma Roadlines"]
      expect searcher.listed_for(typed) == ["Sharma Roadlines"]
      expect searcher.offered_for(typed) == ["Sharma Roadlines"]
    }
  })
}

test "a search that finds no warning suggests trying the number" with scenarios, test_tabs {
  set_time_limit(2m)
  play(() => {
    searcher = Searcher(member_who_searches())
    (typed, expected): (Str, List<Text>) =
      each(("Sharma Raipur", ["Sharma Carriers"]), ("Sharma 98220 11112", []))
    expect searcher.listed_for(typed) == expected and searcher.offered_for(typed) == expected
    expect searcher.warned_of(typed).is_empty()
    expect searcher.first.has_text(css(".empty"), "Try their phone number")
  })
}

test "the list finds a broker by the heading of their warning too" with scenarios, test_tabs {
  set_time_limit(2m)
  play(() => {
    expect Searcher(member_who_searches()).listed_for(each("unpaid", "Sharma balance"))
      == ["Sharma Roadlines"]
  })
}

test "the complaint form offers a broker who's named as typed, however many have those words"
    with scenarios, test_tabs {
  set_time_limit(2m)
  play(() => {
    secretary = signed_in("secretary")
    for n in 10..70 {
      namesake = Broker { phone: phone_of("80000000{n}"), name: "Sharma Carriers", town: "Raipur" }
      secretary.send(Server.brokers.add(namesake))
    }

    secretary.send(Server.brokers.add(sharma()))
    expect Searcher(enrolled("anil")).offered_for("Sharma R")[0] == "Sharma Roadlines"
  })
}

test "each screen finds a broker just if every word is theirs, or their whole number is there"
    with scenarios, test_tabs {
  set_time_limit(5m)
  play(() => {
    Cast { anil, secretary, .. } = three_unpaid()
    renamed = Broker { ..sharma(), name: odd_name, town: odd_town }
    _ = secretary.send(Server.brokers.correct(sharma().phone, Edit.of(sharma(), renamed)))
    warn()

    var rng = random.new(0)
    searcher = Searcher(anil)
    for round in 0..12 {
      (typed, is_found) = drawn_search(edit rng, round)
      found = [searcher.warned_of(typed), searcher.listed_for(typed), searcher.offered_for(typed)]
      expect found.all(names => names.size == if is_found { 1 } else { 0 })
    }
  })
}
