import tasks
import test_tabs { BrowserTab, css }
import server/scenarios { TestClient, becomes_true, kill, start }
import ./account { signed_in }
import ./brokers { phone_of }
import ./main { play }
import ./people { invited }
import ./roll { enrolled }

pub fn vidarbha(phone: Str = "9890012345") -> Letterhead {
  Letterhead {
    union_name: "Vidarbha Truck Owners' Union",
    address: "12 Transport Nagar\nNagpur 440008",
    person: "Sunita Kale",
    phone: phone_of(phone),
  }
}

pub fn letterhead_seen_by(secretary: TestClient) -> Letterhead? {
  secretary.send(Server.letterhead.current())
}

pub fn save_letterhead(secretary: TestClient, new: Letterhead = vidarbha()) {
  _ = secretary.send(Server.letterhead.save(Edit.of(letterhead_seen_by(secretary), some(new))))
}

pub fn clear_letterhead(secretary: TestClient) {
  secretary.send(Server.letterhead.clear(Seen.of(letterhead_seen_by(secretary) else never)))
}

fn open_editor(secretary: TestClient) -> BrowserTab {
  office = secretary.open_tab("/matches")
  office.click("Letterhead")
  office
}

fn fields_on(office: BrowserTab) -> List<Text> {
  ["Union's name", "Address", "Person to ring", "Their phone"].map(label => office.value(label))
}

test "one secretary fills in the letterhead, and another corrects and clears it"
    with scenarios, test_tabs {
  play(() => {
    (secretary, (second, _)) = (signed_in("secretary"), invited("bo", :secretary))
    office = open_editor(secretary)
    expect not office.is_visible("Clear the letterhead")
    office.click("Save")
    expect office.texts(css(".field-error")) == [
      "Enter the union's name, in up to 100 characters.",
      "Enter the address, in up to 300 characters.",
      "Name the person to ring, in up to 100 characters.",
      "Enter their phone number.",
    ]

    office.type("Union's name", "Vidarbha Truck Owners' Union")
    office.type("Address", "12 Transport Nagar\nNagpur 440008")
    office.type("Person to ring", "Sunita Kale")
    office.type("Their phone", "+91 98900 12345")
    office.click("Save")
    expect letterhead_seen_by(secretary) == vidarbha() and office.count(css("dialog")) == 0

    tab = open_editor(second)
    expect fields_on(tab)
      == [vidarbha().union_name, vidarbha().address, "Sunita Kale", "9890012345"]
    tab.type("Their phone", "0712 2554433")
    tab.click("Save")
    kill()
    start([])
    expect letterhead_seen_by(secretary) == vidarbha(phone: "7122554433")

    tab.reload()
    tab.click("Letterhead")
    tab.click("Clear the letterhead")
    expect letterhead_seen_by(secretary) is none and tab.count(css("dialog")) == 0
    tab.click("Letterhead")
    expect fields_on(tab) == ["", "", "", ""]
  })
}

test "what doesn't fit is refused at its field, and leaves the letterhead as it was"
    with scenarios, test_tabs {
  play(() => {
    secretary = signed_in("secretary")
    save_letterhead(secretary)
    (label, typed, reason): (Str, Text, Str) = each(
      ("Union's name", "   ", "union's name"),
      ("Union's name", "x".repeat(101), "union's name"),
      ("Address", " \n ", "address"),
      ("Address", "x".repeat(301), "address"),
      ("Person to ring", "", "person to ring"),
      ("Person to ring", "x".repeat(101), "person to ring"),
      ("Their phone", "", "phone"),
      ("Their phone", "98900 1234", "phone"),
    )
    office = open_editor(secretary)
    office.type(label, typed)
    office.click("Save")
    expect office.attribute(label, "aria-invalid") == "true"
    expect office.texts(css(".field-error")) is [message] and message.contains(reason)
    expect letterhead_seen_by(secretary) == vidarbha()
  })
}

test "the letterhead's limits are in characters, and a line break is one"
    with scenarios, test_tabs {
  play(() => {
    secretary = signed_in("secretary")
    (name, address): (Text, Text) = ("क".repeat(100), "{"न".repeat(150)}\n{"x".repeat(149)}")
    office = open_editor(secretary)
    for label in ["Union's name", "Person to ring"] { office.type(label, name) }
    office.type("Address", address)
    office.type("Their phone", "9890012345")
    office.click("Save")
    expect letterhead_seen_by(secretary) is some(saved)
      and saved.union_name == name
      and saved.address == address
      and saved.person == name
  })
}

test "an owner is offered no letterhead, and can't save or clear it" with scenarios, test_tabs {
  play(() => {
    (anil, secretary) = (enrolled("anil"), signed_in("secretary"))
    save_letterhead(secretary)
    expect not anil.open_tab("/matches").screen().contains("etterhead")
    change = Edit.of(some(vidarbha()), some(vidarbha(phone: "7122554433")))
    expect anil.send(Server.letterhead.save(change)) fails e and e.kind is :forbidden
    expect anil.send(Server.letterhead.clear(Seen.of(vidarbha()))) fails e and e.kind is :forbidden
    expect letterhead_seen_by(secretary) == vidarbha()
  })
}

test "saving nothing doesn't clear the letterhead, and nor does an old screen" with scenarios {
  play(() => {
    secretary = signed_in("secretary")
    save_letterhead(secretary)
    expect secretary.send(Server.letterhead.save(Edit.of(some(vidarbha()), none))) fails e
      and e.kind is :invalid
    expect secretary.send(Server.letterhead.clear(Seen.of(vidarbha(phone: "7122554433")))) fails e
      and e.code == "changed_elsewhere"
    expect letterhead_seen_by(secretary) == vidarbha()
  })
}

test "of two secretaries who save at once, one is told of the other's change" with scenarios {
  play(() => {
    secretaries = [signed_in("secretary"), invited("bo", :secretary).0]
    typed = [vidarbha(), vidarbha(phone: "7122554433")]
    simulate(only: [], () => {
      replies = tasks.map_index(2, i => {
        secretaries[i].post_call(Server.letterhead.save(Edit.of(none, some(copy typed[i]))))
      })

      expect replies.count(reply => reply.status() < 300) == 1
      expect letterhead_seen_by(secretaries[0])
        == typed[if replies[0].status() < 300 { 0 } else { 1 }]
    })
  })
}
