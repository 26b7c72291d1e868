import test_tabs { css }
import server/scenarios
import ./account { signed_in }
import ./main { play }
import ./roll { enrolled }

pub fn phone_of(text: Str) -> Phone { Phone.read(text) else panic("not a phone number") }

pub fn sharma() -> Broker {
  Broker { phone: phone_of("9822011111"), name: "Sharma Roadlines", town: "Nagpur" }
}

pub fn deccan() -> Broker {
  Broker { phone: phone_of("9844022222"), name: "Deccan Freight", town: "Hubballi" }
}

test "the secretary lists a broker, corrects the name, and removes them" with scenarios, test_tabs {
  play(() => {
    tab = signed_in("secretary").open_tab("/brokers")
    tab.click("Add a broker")
    tab.type("Phone number", "+91 98220-11111")
    tab.type("Name", "Sarma Roadlines")
    tab.type("Town", "Nagpur")
    tab.click("Add to the list")
    expect tab.texts(css("tbody td"))
      == ["Sarma Roadlines", "Nagpur", "98220 11111", "None", "Edit"]

    tab.click("Edit Sarma Roadlines")
    tab.type("Name", "Sharma Roadlines")
    tab.click("Save")
    tab.click("Edit Sharma Roadlines")
    tab.click("Remove from the list")
    expect tab.is_visible("No brokers are listed yet.")
  })
}

test "a number is listed once, and a correction can't change it" with scenarios {
  play(() => {
    secretary = signed_in("secretary")
    secretary.send(Server.brokers.add(sharma()))
    expect secretary.send(Server.brokers.add(Broker { ..deccan(), phone: sharma().phone })) fails e
      and e.message == "That number is already listed, for Sharma Roadlines."
    corrected = secretary.send(Server.brokers.correct(sharma().phone, Edit.of(sharma(), deccan())))
    expect corrected.phone == sharma().phone
  })
}

test "a member reads the list, and can't change it" with scenarios, test_tabs {
  play(() => {
    (secretary, anil) = (signed_in("secretary"), enrolled("anil"))
    secretary.send(Server.brokers.add(sharma()))
    tab = anil.open_tab("/brokers")
    expect tab.is_visible("Sharma Roadlines") and not tab.is_visible("Add a broker")
    expect anil.send(Server.brokers.add(deccan())) fails e and e.kind is :forbidden
    expect anil.send(Server.brokers.remove(Seen.of(sharma()))) fails e and e.kind is :forbidden
  })
}

test "a broker is found by their number as it's printed, or as a phone copies it"
    with scenarios, test_tabs {
  play(() => {
    secretary = signed_in("secretary")
    for broker in [sharma(), deccan()] { secretary.send(Server.brokers.add(broker)) }
    typed = each("98220 11111", "+91 98220 11111", "098220-11111", "+919822011111", "sharma")
    tab = enrolled("anil").open_tab("/complaints/new")
    tab.type("Broker", typed)
    expect tab.texts(css("[role=option]")) == ["Sharma Roadlines, Nagpur, 9822011111"]

    tab.visit("/brokers")
    tab.type("Search", typed)
    scenarios.wait(1s)
    expect tab.texts(css("tbody td")) == ["Sharma Roadlines", "Nagpur", "98220 11111", "None"]
  })
}
