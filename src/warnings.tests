import calls { Edit }
import test_tabs { css }
import server/scenarios { TestClient, becomes_true, wait }
import ./brokers
import ./complaints
import ./main { play }
import ./matches
import ./profile
import ./helpers/casts { Cast, complainant, three_agree, three_owed_alike }
import ./helpers/replies { latest_letter, mailed_by, names_seen_by }
import ./helpers/steps {
  complain, filing, filing_listed, issuing, proposing, seen_match, signing, warn,
}
import ./helpers/users { enrolled, joined, signed_in }
import ./helpers/values { application_of, day_of, deccan, details_by, sharma, truck_of }

test "members learn of a match only from its warning, which lists the broker" with scenarios {
  play(() => {
    (_, dev) = (three_agree(), enrolled("dev"))
    expect dev.send(Server.warnings.board()).is_empty()
      and dev.send(Server.brokers.list()).is_empty()
    warn()
    expect dev.send(Server.brokers.list()) == [sharma()]
    expect dev.send(Server.warnings.board()) == [
      Published {
        broker: sharma(),
        heading: :unpaid_balance,
        owner_count: 3,
        message: "Take the full freight in advance.",
        dated: day_of("2027-03-01"),
        is_lifted: false,
      },
    ]
    expect joined("stranger").send(Server.warnings.board()) fails e and e.kind is :forbidden
  })
}

test "only the secretary publishes or lifts a warning, and only about a match" with scenarios {
  play(() => {
    (anil, secretary) = (three_agree(), signed_in("secretary"))
    seen = seen_match(anil)
    expect anil.send(Server.warnings.publish(seen, "Beware.")) fails e and e.kind is :forbidden
    expect anil.send(Server.warnings.lift(seen, "Paid.")) fails e and e.kind is :forbidden
    expect secretary.send(Server.warnings.lift(seen, "Paid.")) fails e
      and e.message == "There's no warning to lift."
    invented = Seen.of(Summary { ..seen.value, id: 2 })
    expect secretary.send(Server.warnings.publish(invented, "Beware.")) fails e
      and e.kind is :not_found
  })
}

test "neither a warning nor the note that lifts it can name an owner" with scenarios {
  play(() => {
    (_, secretary, bala) = (three_agree(), signed_in("secretary"), application_of("bala"))
    warn()
    seen = seen_match(secretary)
    for detail in ["Bala", "{bala.contact.phone}", "{bala.truck}"] {
      for call in [
        Server.warnings.publish(seen, "Ask {detail}."),
        Server.warnings.lift(seen, "Ask {detail}."),
      ] {
        expect secretary.send(call) fails e and e.message.contains("would point to an owner")
      }
    }
  })
}

test "a warning isn't published from a screen that's out of date" with scenarios {
  play(() => {
    (_, secretary) = (three_agree(), signed_in("secretary"))
    seen = seen_match(secretary)
    if each(true, false) { warn() } else { _ = complainant("dev") }
    expect secretary.send(Server.warnings.publish(seen, "Beware.")) fails e
      and e.code == "changed_elsewhere"
  })
}

test "copying a warning into a complaint shows no names, until the secretary agrees"
    with scenarios {
  play(() => {
    (anil, secretary, card) = (three_agree(), signed_in("secretary"), application_of("dev").card)
    warn()
    (dev, esha) = (complainant("dev"), complainant("esha"))
    _ = (dev.send(filing_listed("dev")), anil.send(filing_listed("anil")))
    expect dev.send(Server.matches.decide(1, card, true)) fails e and e.kind is :forbidden
    if each(true, false) { secretary.send(Server.matches.decide(1, card, false)) }
    expect names_seen_by(dev) == ["dev"] and names_seen_by(anil) == ["anil", "bala", "chand"]
    expect names_seen_by(secretary).size == 5

    secretary.send(Server.matches.decide(1, card, true))
    expect names_seen_by(dev) == ["anil", "bala", "chand", "dev"]
    expect names_seen_by(anil) == names_seen_by(dev) and names_seen_by(esha) == ["esha"]
    expect secretary.send(Server.matches.decide(1, card, false)) fails e
      and e.message == "dev isn't waiting to be let into this match."
  })
}

// ## The broker's name and town

// Makes match 1 about Deccan's number. Its first owner has this name and the truck MH 31 CB 1001,
// and types the broker like this.
fn match_about_deccan(broker: Broker, name: rows.Name = "Anil Deshmukh") {
  truck = truck_of("MH 31 CB 1001")
  anil = enrolled("anil", name: name, truck: truck)
  details = complaints.Details { ..details_by("anil"), truck }
  _ = anil.send(Server.complaints.file(:unlisted(broker), :unpaid_balance, details))
  for ally in ["bala", "chand"] { _ = enrolled(ally).send(filing(ally, broker: deccan())) }
}

// The brokers on the board, and then those on the list.
fn brokers_shown(member: TestClient) -> List<Broker> {
  member.send(Server.warnings.board()).map(it => it.broker) + member.send(Server.brokers.list())
}

test "a broker whom an owner typed with his own name isn't published until the secretary lists them"
    with scenarios, test_tabs {
  play(() => {
    (name, town): (rows.Name, rows.Town) = each(
      ("Deccan Freight (Anil Deshmukh's load)", "Hubballi, MH 31 CB 1001"),
      ("Deccan Freight (Anil's load)", "Hubballi"),
      ("Deccan Freight", "Hubballi, CB1001"),
      ("Deccan Freight", "Call me on {application_of("anil").contact.phone}"),
    )
    match_about_deccan(Broker { ..deccan(), name, town })
    (dev, secretary) = (enrolled("dev"), signed_in("secretary"))
    office = secretary.open_tab("/matches/1")
    office.click("Publish")
    expect office.has_text(css("form"), "First add the broker under Brokers, in your own words.")
    expect brokers_shown(dev).is_empty()

    secretary.send(Server.brokers.add(deccan()))
    warn()
    expect brokers_shown(dev) == [deccan(), deccan()]

    // With the listing gone, the match goes by Anil's words again, and its warning mustn't.
    secretary.send(Server.brokers.remove(Seen.of(deccan())))
    expect warn() fails e and e.message.contains("would point to an owner")
    secretary.send(Server.warnings.lift(seen_match(secretary), "Paid."))
    expect brokers_shown(dev) == [deccan()]
  })
}

test "an owner's words for a broker can't name someone behind that broker's other warning"
    with scenarios {
  play(() => {
    match_about_deccan(deccan())
    warn()
    secretary = signed_in("secretary")
    secretary.send(Server.brokers.remove(Seen.of(deccan())))

    name: rows.Name = each("Deccan Freight (Anil's load)", "Deccan Freight (Anil Deshmukh's load)")
    for owner in ["dev", "esha", "faiz"] {
      call = filing(owner, broker: Broker { ..deccan(), name }, heading: :bounced_cheque)
      _ = enrolled(owner).send(call)
    }

    expect warn(id: 2) fails e and e.message.contains("First add the broker")
    expect brokers_shown(secretary) == [deccan()]

    secretary.send(Server.brokers.add(deccan()))
    warn(id: 2)
    expect brokers_shown(secretary) == [deccan(), deccan(), deccan()]
  })
}

test "a listing can't name an owner, whether it's made before the warning or after" with scenarios {
  play(() => {
    match_about_deccan(deccan())
    secretary = signed_in("secretary")
    named = each(
      Broker { ..deccan(), name: "Deccan Freight (Deshmukh, Anil)" },
      Broker { ..deccan(), town: "Hubballi, MH 31 CB 1001" },
    )
    secretary.send(Server.brokers.add(named))
    expect warn() fails e and e.message.ends_with("First put that right under Brokers.")
    _ = secretary.send(Server.brokers.correct(named.phone, Edit.of(named, deccan())))
    warn()

    refusal = "would point to an owner behind this broker's warning"
    expect secretary.send(Server.brokers.correct(named.phone, Edit.of(deccan(), named))) fails e
      and e.message.contains(refusal)
    secretary.send(Server.brokers.remove(Seen.of(deccan())))
    expect secretary.send(Server.brokers.add(named)) fails e and e.message.contains(refusal)
    expect brokers_shown(secretary) == [deccan()]
  })
}

test "a listed broker may share a surname with an owner, who still can't be named" with scenarios {
  play(() => {
    namesake = Broker { ..deccan(), name: "Deshmukh Roadlines", town: "Chandrapur" }
    match_about_deccan(namesake)
    signed_in("secretary").send(Server.brokers.add(namesake))
    warn("Deshmukh Roadlines doesn't pay.")
    expect warn(each("Deshmukhji was not paid", "CB1001 was not paid")) fails e
      and e.message.contains("would point to an owner")
  })
}

test "an owner who goes by initials and one name can't be named either" with scenarios {
  play(() => {
    match_about_deccan(deccan(), name: "A. K. Deshmukh")
    (name, message): (rows.Name, Message) = each(
      ("Deccan Freight (A. K. Deshmukh's load)", "Take care."),
      ("Deshmukh", "A. K. Deshmukh was not paid."),
    )
    signed_in("secretary").send(Server.brokers.add(Broker { ..deccan(), name }))
    expect warn(message) fails e and e.message.contains("would point to an owner")
  })
}

test "a warning keeps the secretary's correction when its broker is taken off the list"
    with scenarios {
  play(() => {
    (anil, secretary) = (three_agree(), signed_in("secretary"))
    warn()
    corrected = Broker { ..sharma(), name: "Sharma and Sons" }
    _ = secretary.send(Server.brokers.correct(sharma().phone, Edit.of(sharma(), corrected)))
    secretary.send(Server.brokers.remove(Seen.of(corrected)))
    expect brokers_shown(anil) == [corrected]
  })
}

// ## Owners who disagree about the broker

// Each of these owners files about Sharma's number, and gives this name and town for it.
fn file_as_typed(spellings: [(Str, rows.Name, rows.Town)]) {
  for (owner, name, town) in spellings {
    _ = enrolled(owner).send(filing(owner, broker: Broker { ..sharma(), name, town }))
  }
}

const disagreement =
  "The owners gave different names or towns for this number. First add the broker under Brokers."

test "a broker whose owners give different names isn't published until the secretary lists them"
    with scenarios, test_tabs {
  play(() => {
    file_as_typed([
      ("anil", "Rival Transport", "Nagpur"),
      ("gurpreet", "Sharma Roadlines", "Nagpur"),
      ("ramesh", "Sharma Roadlines", "Nagpur"),
    ])
    (dev, office) = (enrolled("dev"), signed_in("secretary").open_tab("/matches/1"))
    office.click("Publish")
    expect brokers_shown(dev).is_empty() and office.is_visible(disagreement)
    expect office.texts(css(".voice h2, .spelling strong")) == [
      "anil", "Rival Transport, Nagpur",
      "gurpreet", "Sharma Roadlines, Nagpur",
      "ramesh", "Sharma Roadlines, Nagpur",
    ]
    expect office.has_text(css("form"), "can't be published until you list 98220 11111")
      and not office.has_text(css("form"), "goes on the list as")

    signed_in("secretary").send(Server.brokers.add(sharma()))
    office.reload()
    expect office.count(css(".spelling")) == 0
    office.click("Publish")
    expect brokers_shown(dev) == [sharma(), sharma()]
  })
}

test "an owner's name in the broker's is the refusal, though the screen says that they disagree"
    with scenarios, test_tabs {
  play(() => {
    Cast { anil, gurpreet, ramesh, secretary } = three_owed_alike()
    complain(anil, details_by("anil"), Broker { ..deccan(), name: "Deshmukh's broker" })
    complain(gurpreet, details_by("gurpreet"), Broker { ..deccan(), name: "Deccan" })
    complain(ramesh, details_by("ramesh"), deccan())
    office = secretary.open_tab("/matches/2")
    expect office.has_text(css("form"), "The owners disagree about this broker's name or town")
    office.click("Publish")
    expect office.is_visible(
      "“Deshmukh”, in the broker's name or town, would point to an owner in a match about this broker. First add the broker under Brokers, in your own words."
    )

    secretary.send(Server.brokers.add(deccan()))
    warn(id: 2)
    expect anil.send(Server.warnings.board()).map(it => it.broker) == [deccan()]
  })
}

test "owners who differ only in capitals and spaces agree about the broker" with scenarios {
  play(() => {
    town: rows.Town = each("Nagpur", "Wardha")
    file_as_typed([
      ("anil", "Sharma Roadlines", "Nagpur"),
      ("gurpreet", "SHARMA ROADLINES", "Nagpur"),
      ("ramesh", "Sharma Road Lines", town),
    ])
    if town == "Nagpur" {
      warn()
      expect brokers_shown(signed_in("anil")) == [sharma(), sharma()]
    } else {
      expect warn() fails e and e.message == disagreement
    }
  })
}

test "a newcomer's spelling counts too, and only the secretary is sent it"
    with scenarios, test_tabs {
  play(() => {
    (anil, secretary) = (three_agree(), signed_in("secretary"))
    file_as_typed([("dev", "Rival Transport", "Nagpur")])
    if each(false, true) {
      secretary.send(Server.matches.decide(1, application_of("dev").card, false))
    }

    expect warn() fails e and e.message == disagreement
    expect not anil.open_tab("/matches/1").received_text().contains("Rival")
  })
}

test "once a disputed broker is taken off the list, their warning can be lifted but not replaced"
    with scenarios {
  play(() => {
    file_as_typed([("dev", "Rival Transport", "Nagpur")])
    (_, _, secretary) = (complainant("anil"), complainant("bala"), signed_in("secretary"))
    secretary.send(Server.brokers.add(sharma()))
    warn()
    secretary.send(Server.brokers.remove(Seen.of(sharma())))
    expect warn() fails e and e.message == disagreement
    secretary.send(Server.warnings.lift(seen_match(secretary), "Paid."))
    expect brokers_shown(secretary) == [sharma()]
  })
}

// ## A broker who has been taken off the list

fn file_about_deccan_chor(heading: Heading) {
  broker = Broker { ..deccan(), name: "deccan chor", town: "hubli" }
  for login in ["anil", "gurpreet", "ramesh"] {
    _ = signed_in(login).send(filing(login, broker: broker, heading: heading))
  }
}

// Makes match 2 in the owners' spelling, and then lists its broker as Deccan Freight.
fn listed_as_deccan() -> Cast {
  cast = three_owed_alike()
  file_about_deccan_chor(:unpaid_balance)
  cast.secretary.send(Server.brokers.add(deccan()))
  cast
}

const list_first = "First add the broker to the list, under Brokers."

test "a warning doesn't readdress a signed demand in the owners' spelling"
    with scenarios, test_tabs {
  play(() => {
    Cast { anil, gurpreet, ramesh, secretary } = listed_as_deccan()
    secretary.send(proposing(id: 2))
    for owner in [anil, gurpreet, ramesh] { owner.send(signing(owner, id: 2)) }
    secretary.send(Server.brokers.remove(Seen.of(deccan())))

    office = secretary.open_tab("/matches/2")
    expect mailed_by(() => office.click("Publish")).is_empty()
    expect office.has_text(css("form"), list_first) and brokers_shown(secretary) == [sharma()]
    expect office.has_text(css("form"), "can't be published until you list 98440 22222")
      and not office.has_text(css("form"), "goes on the list as")

    secretary.send(issuing(secretary, id: 2))
    expect latest_letter(secretary, id: 2).broker == deccan()
  })
}

test "no warning renames a broker who has one, even in another match or once it's lifted"
    with scenarios {
  play(() => {
    secretary = listed_as_deccan().secretary
    warn(id: 2)
    secretary.send(Server.brokers.remove(Seen.of(deccan())))
    expect warn(id: 2) fails e and e.message.ends_with(list_first)
    expect brokers_shown(secretary) == [deccan(), sharma()]

    file_about_deccan_chor(:bounced_cheque)
    expect warn(id: 3) fails e and e.message.ends_with(list_first)
    secretary.send(Server.warnings.lift(seen_match(secretary, id: 2), "Paid."))
    expect warn(id: 3) fails e and e.message.ends_with(list_first)

    secretary.send(Server.brokers.add(deccan()))
    warn(id: 3)
    expect brokers_shown(secretary) == [deccan(), deccan(), sharma(), deccan()]
  })
}

test "once its proposal is cancelled, a warning takes the owners' spelling again"
    with scenarios, test_tabs {
  play(() => {
    secretary = three_owed_alike().secretary
    typed = Broker { ..deccan(), name: "deccan cargo", town: "hubli" }
    for login in ["anil", "gurpreet", "ramesh"] {
      complain(signed_in(login), details_by(login), typed)
    }

    secretary.send(Server.brokers.add(deccan()))
    secretary.send(proposing(id: 2))
    secretary.send(Server.brokers.remove(Seen.of(deccan())))
    expect warn(id: 2) fails e and e.message.ends_with(list_first)

    (office, holdup) = (secretary.open_tab("/matches/2"), "a warning can't be published until")
    expect office.screen().contains(holdup)
    office.click("Cancel the proposal")
    office.click("Yes, cancel it")
    expect not office.screen().contains(holdup)
    office.click("Publish")
    expect secretary.send(Server.warnings.board()).map(it => it.broker) == [typed]
  })
}

// ## Through the page

test "the secretary publishes, replaces and lifts a warning, as a member watches"
    with scenarios, test_tabs {
  play(() => {
    (_, tab) = (three_agree(), enrolled("dev").open_tab("/"))
    office = signed_in("secretary").open_tab("/matches")
    expect office.is_visible("No warning yet")
      and tab.is_visible("No warnings stand at the moment.")
    office.click("Sharma Roadlines: Unpaid balance")
    office.type("Your warning", "He owes Chand money.")
    office.click("Publish")
    expect office.is_visible("“chand” would point to an owner in this match. Please leave it out.")
    office.type("Your warning", "Take the freight in advance.")
    office.click("Publish")
    expect becomes_true(15s, () => tab.texts(css(".story")) == ["Take the freight in advance."])
    expect tab.is_visible("Reported by 3 owners · Published 1 Mar 2027")
    expect tab.texts(css(".published hgroup > *, .published .badge"))
      == ["Sharma Roadlines", "Nagpur · 98220 11111", "Unpaid balance"]
    for secret in ["anil", "chand", "MH 31", "Pune", "12,000"] {
      expect not tab.screen().contains(secret)
    }

    _ = complainant("esha")
    office.reload()
    expect tab.is_visible("Reported by 3 owners · Published 1 Mar 2027")
    office.click("Write a new warning")
    office.click("Publish")
    expect becomes_true(15s, () => tab.is_visible("Reported by 4 owners · Published 1 Mar 2027"))

    wait(10h)
    office.click("Lift it")
    office.type("Why it's being lifted", "Everyone has been paid.")
    office.click("Lift the warning")
    expect becomes_true(15s, () => tab.texts(css(".lifted .story")) == ["Everyone has been paid."])
    expect tab.is_visible("Reported by 4 owners · Lifted 2 Mar 2027")
    tab.click("Brokers")
    expect tab.texts(css("tbody td")) == ["Sharma Roadlines", "Nagpur", "98220 11111", "None"]
  })
}

test "a member finds a warning by name or number, and beside the broker" with scenarios, test_tabs {
  play(() => {
    anil = three_agree()
    signed_in("secretary").send(Server.brokers.add(deccan()))
    warn()
    tab = anil.open_tab("/")
    for (search, count) in [("sharma ", 1), ("+91 98220-11111", 1), ("nagpur", 1), ("deccan", 0)] {
      tab.type("Check a broker", search)
      expect tab.count(css(".published")) == count
    }

    tab.click("Brokers")
    expect tab.texts(css("tbody td")).chunks(4).map(cells => "{cells[0]}: {cells[3]}")
      == ["Deccan Freight: None", "Sharma Roadlines: Unpaid balance"]
    tab.visit("/matches/1")
    expect tab.count(css(".published")) == 1 and not tab.is_visible("Lift it")
  })
}

test "a search shows a lifted warning apart, and the list of brokers doesn't show it"
    with scenarios, test_tabs {
  play(() => {
    Cast { anil, secretary, .. } = three_owed_alike()
    warn()
    secretary.send(Server.warnings.lift(seen_match(secretary), "All paid."))
    tab = anil.open_tab("/")
    tab.type("Check a broker", "nagpur sharma")
    expect tab.has_text(css(".empty"), "No warning stands against a broker like that.")
    expect tab.texts(css("h2.muted, .lifted h2, .lifted .story"))
      == ["Lifted", "Sharma Roadlines", "All paid."]
    tab.type("Check a broker", "deccan")
    expect not tab.screen().contains("Lifted")

    tab.click("Brokers")
    expect tab.texts(css("tbody td")) == ["Sharma Roadlines", "Nagpur", "98220 11111", "None"]
  })
}

test "a latecomer is told to wait, and the secretary lets them in" with scenarios, test_tabs {
  play(() => {
    _ = three_agree()
    if each(true, false) {
      warn()
    } else {
      signed_in("secretary").send(Server.brokers.add(sharma()))
    }

    (tab, office) = (complainant("dev").open_tab("/"), signed_in("secretary").open_tab("/matches"))
    expect tab.count(css(".reminder")) == 0
    tab.visit("/matches/1")
    expect tab.has_text(css(".voice"), "after the match formed, so the secretary checks it")
      and not tab.is_visible("Let in")
    expect office.is_visible("1 to be checked")
    office.click("Sharma Roadlines: Unpaid balance")
    expect office.has_text(css(".voice.waiting"), "This came after the match formed.")
    office.click("Keep dev apart")
    expect becomes_true(15s, () => tab.has_text(css(".voice"), "is keeping it apart"))
    office.click("Let dev in")
    office.click("Let them in")
    expect becomes_true(15s, () => tab.count(css(".voice")) == 4)
  })
}

test "a truck that's been sold since its complaint still can't be named" with scenarios {
  play(() => {
    (anil, truck) = (three_agree(), application_of("anil").truck)
    anil.send(Server.profile.remove_truck(truck))
    expect warn("Truck {truck} wasn't paid.") fails e
      and e.message.contains("would point to an owner")
  })
}

test "an owner can't stop a warning from being published or lifted with a made-up plate"
    with scenarios {
  play(() => {
    (_, secretary) = (three_agree(), signed_in("secretary"))
    warn()

    // Without its zeros, this is in "Roadlines". It stays in the complaint, whoever removes it.
    (spy, truck) = (enrolled("spy"), truck_of("RO 00 0000"))
    spy.send(Server.profile.add_truck(truck))
    details = complaints.Details { ..details_by("spy"), truck }
    _ = spy.send(Server.complaints.file(:listed(sharma().phone), :unpaid_balance, details))
    secretary.send(Server.profile.remove_truck(truck))

    warn("Take care on the road.")
    secretary.send(Server.warnings.lift(seen_match(secretary), "Paid."))
    expect spy.send(Server.warnings.board()).map(it => it.message) == ["Paid."]
  })
}
