import tasks
import test_tabs { BrowserTab, css }
import server/scenarios { TestClient, becomes_true, kill, start }
import ./complaints
import ./letters { LetterPage }
import ./main { play }
import ./matches
import ./profile
import ./helpers/casts { Cast, all_signed, complainant, three_owed_alike, three_unpaid }
import ./helpers/replies {
  issued_to, latest_letter, letterhead_seen_by, mailed_by, proposed_to, tally_seen_by,
}
import ./helpers/screens { expect_no_sender, expect_on_letterhead, open_latest_letter }
import ./helpers/steps {
  clear_letterhead, declining, issuing, let_in, save_letterhead, sign_as, warn,
}
import ./helpers/users { enrolled, invited, signed_in }
import ./helpers/values { application_of, details_by, phone_of, sharma, truck_of, vidarbha }

fn open_editor(secretary: TestClient) -> BrowserTab {
  office = secretary.open_tab("/matches")
  office.click("Letterhead")
  office
}

fn fields_on(office: BrowserTab) -> List<Text> {
  ["Union's name", "Address", "Person to ring", "Their phone"].map(label => office.value(label))
}

test "one secretary fills in the letterhead, and another corrects and clears it"
    with scenarios, test_tabs {
  play(() => {
    (secretary, (second, _)) = (signed_in("secretary"), invited("bo", :secretary))
    office = open_editor(secretary)
    expect not office.is_visible("Clear the letterhead")
    office.click("Save")
    expect office.texts(css(".field-error")) == [
      "Enter the union's name, in up to 100 characters.",
      "Enter the address, in up to 300 characters.",
      "Name the person to ring, in up to 100 characters.",
      "Enter their phone number.",
    ]

    office.type("Union's name", "Vidarbha Truck Owners' Union")
    office.type("Address", "12 Transport Nagar\nNagpur 440008")
    office.type("Person to ring", "Sunita Kale")
    office.type("Their phone", "+91 98900 12345")
    office.click("Save")
    expect letterhead_seen_by(secretary) == vidarbha() and office.count(css("dialog")) == 0

    tab = open_editor(second)
    expect fields_on(tab)
      == [vidarbha().union_name, vidarbha().address, "Sunita Kale", "9890012345"]
    tab.type("Their phone", "0712 2554433")
    tab.click("Save")
    kill()
    start([])
    expect letterhead_seen_by(secretary) == vidarbha(phone: "7122554433")

    tab.reload()
    tab.click("Letterhead")
    tab.click("Clear the letterhead")
    expect letterhead_seen_by(secretary) is none and tab.count(css("dialog")) == 0
    tab.click("Letterhead")
    expect fields_on(tab) == ["", "", "", ""]
  })
}

test "what doesn't fit is refused at its field, and leaves the letterhead as it was"
    with scenarios, test_tabs {
  play(() => {
    secretary = signed_in("secretary")
    save_letterhead(secretary)
    (label, typed, reason): (Str, Text, Str) = each(
      ("Union's name", "   ", "union's name"),
      ("Union's name", "x".repeat(101), "union's name"),
      ("Address", " \n ", "address"),
      ("Address", "x".repeat(301), "address"),
      ("Person to ring", "", "person to ring"),
      ("Person to ring", "x".repeat(101), "person to ring"),
      ("Their phone", "", "phone"),
      ("Their phone", "98900 1234", "phone"),
    )
    office = open_editor(secretary)
    office.type(label, typed)
    office.click("Save")
    expect office.attribute(label, "aria-invalid") == "true"
    expect office.texts(css(".field-error")) is [message] and message.contains(reason)
    expect letterhead_seen_by(secretary) == vidarbha()
  })
}

test "the letterhead's limits are in characters, and a line break is one"
    with scenarios, test_tabs {
  play(() => {
    secretary = signed_in("secretary")
    (name, address): (Text, Text) = ("क".repeat(100), "{"न".repeat(150)}\n{"x".repeat(149)}")
    office = open_editor(secretary)
    for label in ["Union's name", "Person to ring"] { office.type(label, name) }
    office.type("Address", address)
    office.type("Their phone", "9890012345")
    office.click("Save")
    expect letterhead_seen_by(secretary) is some(saved)
      and saved.union_name == name
      and saved.address == address
      and saved.person == name
  })
}

test "an owner is offered no letterhead, and can't save or clear it" with scenarios, test_tabs {
  play(() => {
    (anil, secretary) = (enrolled("anil"), signed_in("secretary"))
    save_letterhead(secretary)
    expect not anil.open_tab("/matches").screen().contains("etterhead")
    change = Edit.of(some(vidarbha()), some(vidarbha(phone: "7122554433")))
    expect anil.send(Server.letterhead.save(change)) fails e and e.kind is :forbidden
    expect anil.send(Server.letterhead.clear(Seen.of(vidarbha()))) fails e and e.kind is :forbidden
    expect letterhead_seen_by(secretary) == vidarbha()
  })
}

test "saving nothing doesn't clear the letterhead, and nor does an old screen" with scenarios {
  play(() => {
    secretary = signed_in("secretary")
    save_letterhead(secretary)
    expect secretary.send(Server.letterhead.save(Edit.of(some(vidarbha()), none))) fails e
      and e.kind is :invalid
    expect secretary.send(Server.letterhead.clear(Seen.of(vidarbha(phone: "7122554433")))) fails e
      and e.code == "changed_elsewhere"
    expect letterhead_seen_by(secretary) == vidarbha()
  })
}

test "of two secretaries who save at once, one is told of the other's change" with scenarios {
  play(() => {
    secretaries = [signed_in("secretary"), invited("bo", :secretary).0]
    typed = [vidarbha(), vidarbha(phone: "7122554433")]
    simulate(only: [], () => {
      replies = tasks.map_index(2, i => {
        secretaries[i].post_call(Server.letterhead.save(Edit.of(none, some(copy typed[i]))))
      })

      expect replies.count(reply => reply.status() < 300) == 1
      expect letterhead_seen_by(secretaries[0])
        == typed[if replies[0].status() < 300 { 0 } else { 1 }]
    })
  })
}

// ## Letters

fn signed_with_letterhead() -> Cast {
  save_letterhead(signed_in("secretary"))
  all_signed(three_unpaid())
}

test "a letter begins and ends with the letterhead, on an owner's copy too"
    with scenarios, test_tabs {
  play(() => {
    Cast { anil, secretary, .. } = signed_with_letterhead()
    office = secretary.open_tab("/matches/1")
    office.click("Issue the demand")
    expect not office.screen().contains("no sender")
    office.click("Issue it")
    for viewer in [secretary, anil] { expect_on_letterhead(open_latest_letter(viewer)) }
  })
}

test "a printout has the letterhead, with its two lines and room to sign"
    with scenarios, test_tabs {
  test_tabs.browser_only()
  play(() => {
    Cast { anil, secretary, .. } = signed_with_letterhead()
    secretary.send(issuing(secretary))
    tab = open_latest_letter(each(secretary, anil))
    tab.set_printing(true)
    expect_on_letterhead(tab)
    expect tab.texts(css("a, button")).is_empty()
    line = tab.bounding_box(css(".closing p:first-child")).height
    expect (tab.bounding_box(css("address")).height / line).round() == 2.0
    expect tab.bounding_box(css(".signature")).height > 3.0 * line
  })
}

test "correcting the letterhead mails nobody and drops no signature" with scenarios, test_tabs {
  play(() => {
    secretary = signed_with_letterhead().secretary
    expect mailed_by(() => save_letterhead(secretary, new: vidarbha(phone: "0712 2554433")))
      .is_empty()
    expect tally_seen_by(secretary) == (3, 134_300)
    secretary.send(issuing(secretary))
    expect_on_letterhead(open_latest_letter(secretary), phone: "71225 54433")
  })
}

test "with the letterhead cleared, the secretary is told that there will be no sender"
    with scenarios, test_tabs {
  play(() => {
    secretary = signed_with_letterhead().secretary
    expect mailed_by(() => clear_letterhead(secretary)).is_empty()
    office = secretary.open_tab("/matches/1")
    office.click("Issue the demand")
    expect office.screen().contains("It will have no sender")
    office.click("Issue it")
    expect_no_sender(open_latest_letter(secretary))
  })
}

test "nothing is issued if the letterhead is cleared while the secretary is being asked"
    with scenarios, test_tabs {
  play(() => {
    secretary = signed_with_letterhead().secretary
    office = secretary.open_tab("/matches/1")
    office.click("Issue the demand")
    clear_letterhead(secretary)
    expect becomes_true(15s, () => office.received_text().contains(`"has_sender":false`))
    office.click("Issue it")
    expect issued_to(secretary).is_empty()
    office.click("Issue the demand")
    expect office.screen().contains("It will have no sender")
  })
}

test "a letter keeps the letterhead that it was issued with" with scenarios {
  play(() => {
    Cast { anil, secretary, .. } = signed_with_letterhead()
    secretary.send(issuing(secretary))
    letter = latest_letter(secretary)
    each(
      save_letterhead(secretary, new: vidarbha(phone: "7122554433")),
      clear_letterhead(secretary),
    )
    kill()
    start([])
    expect letter.sender == vidarbha()
    for viewer in [secretary, anil] { expect latest_letter(viewer) == letter }
  })
}

test "the letterhead can name an owner in the match only if they sign" with scenarios {
  play(() => {
    (secretary, dev) = (all_signed(three_unpaid()).secretary, complainant("dev", amount: 5_000))
    naming = each(to_ring("Dev"), at_address("Behind {application_of("dev").truck}"))
    save_letterhead(secretary, new: naming)
    expect secretary.send(issuing(secretary)) fails e and e.message.contains("in the letterhead")
    let_in("dev")
    dev.send(declining(dev))
    expect secretary.send(issuing(secretary)) fails e and e.message.contains("in the letterhead")

    sign_as([dev])
    secretary.send(issuing(secretary))
    expect latest_letter(secretary).sender == naming
  })
}

// Four more owners are in the match, and haven't signed.
fn secretary_of_seven() -> TestClient {
  secretary = all_signed(three_owed_alike()).secretary
  complainant("dev", name: "Dev Prakash Patil")
    .send(Server.profile.add_truck(truck_of("MH 31 CB 1004")))
  _ = (complainant("farid", name: "Farid Khan"), complainant("mohan", name: "Mohan Patil"))
  _ = complainant("shivaji", name: "Shivaji Gandhi")
  for login in ["dev", "farid", "mohan", "shivaji"] { let_in(login) }
  secretary
}

fn to_ring(person: rows.PersonToRing) -> Letterhead { Letterhead { ..vidarbha(), person } }

fn at_address(address: rows.Address) -> Letterhead { Letterhead { ..vidarbha(), address } }

test "a letterhead that points to an owner who hasn't signed stops the letter" with scenarios {
  play(() => {
    secretary = secretary_of_seven()
    for naming in [
      to_ring("Dev Patil"), to_ring("D. P. Patil"), to_ring("Shri Dev"), to_ring("F. Khan"),
      to_ring("Faridbhai"), to_ring("Farid Khan, Treasurer"), to_ring("Owner of MH31CB1004"),
      at_address("c/o Khan Farid, Nagpur"),
    ] {
      save_letterhead(secretary, new: naming)
      expect secretary.send(issuing(secretary)) fails e and e.message.contains("in the letterhead")
    }

    expect tally_seen_by(secretary) == (3, 36_000)
  })
}

test "a letterhead that only looks a little like such an owner doesn't" with scenarios {
  play(() => {
    secretary = secretary_of_seven()
    innocent = each(
      to_ring("Sunita Patil"),
      to_ring("Manmohan Patil"),
      to_ring("Anil Deshmukh"),
      at_address("Gandhi Chowk, Shivaji Nagar"),
      at_address("1004 Transport Nagar"),
    )
    save_letterhead(secretary, new: innocent)
    secretary.send(issuing(secretary))
    expect latest_letter(secretary) is LetterPage { total: 36_000, sender, .. }
      and sender == innocent
  })
}

test "a warning and a letterhead each have their own titles" with scenarios {
  play(() => {
    cast = three_owed_alike()
    _ = complainant("lata", name: "Lata Joshi")
    let_in("lata")
    secretary = all_signed(cast).secretary
    expect warn("Latas truck was kept.") fails e
      and e.message == "“Lata” would point to an owner in this match. Please leave it out."

    for naming in [to_ring("Latabai"), to_ring("Dr Lata")] {
      save_letterhead(secretary, new: naming)
      expect secretary.send(issuing(secretary)) fails e
        and e.message.starts_with("“Lata Joshi”, in the letterhead, would name an owner")
    }

    save_letterhead(secretary, new: to_ring("Latas"))
    secretary.send(issuing(secretary))
    expect latest_letter(secretary).sender == to_ring("Latas")
  })
}

fn give_phone(owner: TestClient, login: Str, phone: Str) {
  contact = application_of(login).contact
  changed = rows.Contact { ..contact, phone: phone_of(phone) }
  _ = owner.send(Server.profile.set_contact(Edit.of(contact, changed)))
}

test "an owner who gives the union's phone as his own stops no letter, and the secretary is told"
    with scenarios, test_tabs {
  play(() => {
    Cast { anil, secretary, .. } = all_signed(three_owed_alike())
    save_letterhead(secretary)
    dev = complainant("dev", name: "Dev Prakash Patil")
    secretary.send(Server.matches.decide(1, application_of("dev").card, false))
    give_phone(dev, "dev", "98900 12345")
    imran = enrolled("imran")
    give_phone(imran, "imran", "98900 12345")
    _ = imran.send(
      Server.complaints.file(:listed(sharma().phone), :bounced_cheque, details_by("imran"))
    )

    (tab, office) = (anil.open_tab("/matches/1"), secretary.open_tab("/matches/1"))
    office.click("Issue the demand")
    expect office.has_text(
      css("dialog"),
      "98900 12345, on the letterhead, is Dev Prakash Patil's number, and they'll have no line in this letter.",
    )
    expect not office.received_text().contains("imran")
    office.click("Issue it")
    letter = open_latest_letter(secretary)
    expect letter.is_visible("Total ₹36,000")
      and letter.is_visible("To settle this, ring Sunita Kale on 98900 12345.")
    expect becomes_true(15s, () => tab.is_visible("Read the letter"))
    expect not tab.received_text().contains("Dev")
  })
}

test "the secretary is told of each owner with no line whose phone is anywhere on the letterhead"
    with scenarios {
  play(() => {
    Cast { anil, secretary, .. } = all_signed(three_owed_alike())
    (dev, farid) = (complainant("dev", name: "Dev Patil"), complainant("farid", name: "Farid Khan"))
    for login in ["dev", "farid"] { let_in(login) }
    save_letterhead(secretary, new: at_address("Transport Nagar\nPhone ०७१२-२५५४४३३"))
    call = issuing(secretary)
    give_phone(anil, "anil", "98900 12345")
    give_phone(dev, "dev", "98900 12345")
    give_phone(farid, "farid", "0712 2554433")
    expect proposed_to(secretary).phone_holders.map(it => "{it.name} {it.phone}")
      == ["Dev Patil 9890012345", "Farid Khan 7122554433"]
    expect proposed_to(each(anil, dev)).phone_holders.is_empty()

    // Changing a phone doesn't even make the secretary look again.
    secretary.send(call)
  })
}

test "a warning doesn't have the letterhead" with scenarios, test_tabs {
  play(() => {
    anil = signed_with_letterhead().anil
    warn()
    tab = anil.open_tab("/")
    expect tab.count(css(".published")) == 1 and not tab.received_text().contains("Vidarbha")
  })
}
