import test_tabs { css }
import server/scenarios { TestClient, anonymous, becomes_true }
import ./brokers
import ./main { play }
import ./helpers/casts { Cast, three_owed_alike }
import ./helpers/screens { open_on_phone, tap_twice }
import ./helpers/users { applicant, enrolled, invited, joined, seen_application, signed_in }
import ./helpers/values { application_of }

test "an owner applies, is sent back, corrects it and is enrolled" with scenarios, test_tabs {
  play(() => {
    (tab, office) =
      (joined("anil").open_tab("/brokers"), signed_in("secretary").open_tab("/people"))
    tab.type("Card number", "214")
    tab.type("Your phone", "97000 12345")
    tab.type("Your town", "Wardha")
    tab.type("One of your trucks", "my big truck")
    tab.click("Send to the secretary")
    expect tab.is_visible("This must be as it's on the plate, such as MH 31 CB 4521.")
    tab.type("One of your trucks", "mh31cb4521")
    tab.click("Send to the secretary")
    expect tab.is_visible("Waiting for the secretary")

    expect becomes_true(15s, () => office.is_visible("Card 214 · Wardha · 97000 12345"))
    office.click("Send back anil")
    office.type("What should they put right?", "Your card is 241.")
    office.click("Send it back")
    expect becomes_true(
      15s,
      () => tab.is_visible("The secretary sent this back: Your card is 241."),
    )
    expect tab.value("One of your trucks") == "MH 31 CB 4521"
    tab.type("Card number", "241")
    tab.click("Send to the secretary")

    expect becomes_true(15s, () => office.is_visible("Card 241 · Wardha · 97000 12345"))
    office.click("Enrol anil")
    office.click("Enrol them")
    expect becomes_true(15s, () => tab.is_visible("No brokers are listed yet."))
  })
}

test "an owner's second account isn't enrolled, by their card or by their truck"
    with scenarios, test_tabs {
  play(() => {
    (_, second, secretary) = (enrolled("anil"), joined("alias"), signed_in("secretary"))
    (anil, alias) = (application_of("anil"), application_of("alias"))
    (application, clash) = each(
      (
        Application { ..alias, card: anil.card },
        "Card {anil.card} is already on the roll, for anil.",
      ),
      (
        Application { ..alias, truck: anil.truck },
        "{anil.truck} is already on the roll, as anil's truck.",
      ),
    )
    second.send(Server.roll.apply(application))

    office = secretary.open_tab("/people")
    expect office.texts(css(".applications .danger")) == [clash]
      and office.is_disabled("Enrol alias")
    expect secretary.send(Server.roll.enrol(seen_application(secretary, "alias"))) fails e
      and e.message == clash
  })
}

test "an application that has changed since the secretary read it isn't accepted" with scenarios {
  play(() => {
    (anil, secretary) = (joined("anil"), signed_in("secretary"))
    anil.send(Server.roll.apply(application_of("anil")))
    seen = seen_application(secretary, "anil")
    anil.send(Server.roll.apply(Application { ..application_of("anil"), card: 7 }))
    expect secretary.send(Server.roll.enrol(seen)) fails e and e.code == "changed_elsewhere"
  })
}

test "an application that's been sent back isn't enrolled, and an owner can't apply again"
    with scenarios, test_tabs {
  play(() => {
    Cast { anil, secretary, .. } = three_owed_alike()
    (vikram, (other, _)) = (applicant("vikram", name: "Vikram Patil"), invited("bo", :secretary))
    (seen, office) = (seen_application(secretary, "Vikram Patil"), secretary.open_tab("/people"))
    office.click("Enrol Vikram Patil")
    other.send(Server.roll.decline(seen, "Check your card."))
    office.click("Enrol them")
    decided = "That application has already been decided."
    expect office.screen().contains(decided)
    expect secretary.send(Server.roll.enrol(seen)) fails e and e.message == decided
    expect vikram.open_tab("/").is_visible("The secretary sent this back: Check your card.")

    expect anil.send(Server.roll.apply(application_of("anil"))) fails e
      and e.message == "You're already on the roll."
  })
}

test "an applicant can't enrol themselves, or see anything meanwhile" with scenarios {
  play(() => {
    anil = joined("anil")
    anil.send(Server.roll.apply(application_of("anil")))
    seen = seen_application(signed_in("secretary"), "anil")
    expect anil.send(Server.roll.enrol(seen)) fails e and e.kind is :forbidden
    expect anil.send(Server.brokers.list()) fails e and e.code == "not_on_roll"
    expect anonymous().send(Server.brokers.list()) fails e and e.kind is :signed_out
  })
}

// ## A second tap

test "enrolling asks first, so a second tap doesn't enrol the next applicant"
    with scenarios, test_tabs {
  set_time_limit(2m)
  play(() => {
    _ = (
      applicant("vikram", name: "Vikram Patil", card: 11),
      applicant("sunil", name: "Sunil Jadhav", card: 12),
    )
    secretary = signed_in("secretary")
    office = open_on_phone(secretary, "/people")
    enrol_button = office.bounding_box("Enrol Vikram Patil")
    office.click("Enrol Vikram Patil")
    expect office.is_visible("Enrol Vikram Patil, with card 11?")
    office.click("Cancel")
    expect names_waiting(secretary) == ["Vikram Patil", "Sunil Jadhav"]

    office.click("Enrol Vikram Patil")
    tap_twice(office, "Enrol them", each(enrol_button, office.bounding_box("Enrol them")))
    expect names_waiting(secretary) == ["Sunil Jadhav"]
  })
}

test "nobody is enrolled with a card that the secretary wasn't asked about"
    with scenarios, test_tabs {
  play(() => {
    (vikram, secretary) =
      (applicant("vikram", name: "Vikram Patil", card: 11), signed_in("secretary"))
    office = secretary.open_tab("/people")
    is_asked_first = each(true, false)
    if is_asked_first { office.click("Enrol Vikram Patil") }
    changed = Application { ..application_of("vikram"), name: "Vikram Patil", card: 13 }
    vikram.send(Server.roll.apply(changed))
    expect becomes_true(15s, () => office.received_text().contains(`"card":13`))
    if not is_asked_first { office.click("Enrol Vikram Patil") }
    office.click("Enrol them")
    expect names_waiting(secretary) == ["Vikram Patil"]

    office.click("Enrol Vikram Patil")
    expect office.is_visible("Enrol Vikram Patil, with card 13?")
    office.click("Enrol them")
    expect names_waiting(secretary).is_empty()
  })
}

fn names_waiting(secretary: TestClient) -> List<Text> {
  secretary.send(Server.roll.applications()).map(it => Text(it.submitted.application.name))
}
