import test_tabs { css }
import server/scenarios
import ./main { play }
import ./helpers/casts { three_agree }
import ./helpers/steps { warn }
import ./helpers/users { enrolled, signed_in }
import ./helpers/values { application_of, truck_of }

test "an owner adds a truck, removes one, and changes their phone" with scenarios, test_tabs {
  play(() => {
    anil = enrolled("anil")
    (tab, first) = (anil.open_tab("/account"), application_of("anil").truck)
    tab.type("Another truck", "cg04ja77")
    tab.click("Add truck")
    expect tab.texts(css(".plate")) == ["CG 04 JA 0077", first.plate]
    tab.click("Remove {first}")
    expect tab.texts(css(".plate")) == ["CG 04 JA 0077"]

    tab.type("Phone", "+91 88888 12345")
    tab.click("Save")
    expect anil.send(Server.profile.mine())?.contact.phone.digits == "8888812345"
  })
}

test "a truck has one owner, until they or the secretary take it off their list" with scenarios {
  play(() => {
    (anil, bala, truck) = (enrolled("anil"), enrolled("bala"), truck_of("GJ 12 AX 9000"))
    anil.send(Server.profile.add_truck(truck))
    expect bala.send(Server.profile.add_truck(truck)) fails e
      and e.message.starts_with("That truck is on another member's list.")
    expect bala.send(Server.profile.remove_truck(truck)) fails e and e.kind is :not_found

    remover = if each(true, false) { anil } else { signed_in("secretary") }
    remover.send(Server.profile.remove_truck(truck))
    bala.send(Server.profile.add_truck(truck))
    expect bala.send(Server.profile.mine())?.trucks.size == 2
  })
}

test "an owner lists up to 1,000 trucks, and a warning is still checked against each"
    with scenarios {
  set_time_limit(2m)
  play(() => {
    anil = three_agree()
    for number in 1..1_000 {
      anil.send(Server.profile.add_truck(truck_of("GJ 12 AX {number}")))
    }

    one_more = Server.profile.add_truck(truck_of("GJ 12 AX 1000"))
    expect anil.send(one_more) fails e and e.message.contains("You have 1,000 trucks listed")
    expect warn("Ask about AX 999.") fails e and e.message.contains("would point to an owner")
    warn()

    // One that's already listed takes no more room, and one that's sold frees its own.
    anil.send(Server.profile.add_truck(truck_of("GJ 12 AX 1")))
    anil.send(Server.profile.remove_truck(truck_of("GJ 12 AX 1")))
    anil.send(one_more)
  })
}
