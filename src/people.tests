import test_tabs { css }
import server/scenarios { TestClient, anonymous, checkpoint }
import ./account { joined, mailed_code, signed_in }
import ./main { play }
import ./people
import ./reset
import ./roles { Role }
import ./roll { application_of, enrolled, truck_of }

// Returns someone whom the secretary has invited, and their account's id.
pub fn invited(name: Str, role: Role = :member) -> (TestClient, Text) {
  secretary = signed_in("secretary")
  accept(invite_as(secretary, name, role))
  (signed_in(name), id_of(secretary, name))
}

// Returns the code in their link.
fn invite_as(secretary: TestClient, name: Str, role: Role) -> Text {
  since = checkpoint()
  secretary.send(Server.people.invite(name, "{name}@example.com", role))
  mailed_code(name, since)
}

fn accept(code: Str) {
  anonymous().send(Server.reset.set_password(code, "a-password"))
}

pub fn id_of(secretary: TestClient, name: Str) -> Text {
  everyone = secretary.send(Server.people.list())
  copy (everyone.first_where(it => it.email == "{name}@example.com") else panic("not listed")).id
}

test "the secretary invites another, demotes them, and disables them" with scenarios, test_tabs {
  play(() => {
    (office, since) = (signed_in("secretary").open_tab("/"), checkpoint())
    office.click("Members")
    office.click("Invite someone")
    office.type("Their name", "ann")
    office.type("Their email", "ann@example.com")
    office.type("Their role", "Secretary")
    office.click("Invite")
    anonymous().send(Server.reset.set_password(mailed_code("ann", since), "a-password"))

    ann = signed_in("ann")
    expect ann.send(Server.people.list()).size == 2
    office.reload()
    office.click("ann")
    office.click("Make member")
    expect ann.send(Server.people.list()) fails e and e.kind is :forbidden
    office.click("Suspend")
    expect ann.send(Server.people.list()) fails e and e.kind is :signed_out
  })
}

test "a secretary can disable another, even the first, but not themselves" with scenarios {
  play(() => {
    ((ann, ann_id), first) = (invited("ann", :secretary), signed_in("secretary"))
    ann.send(Server.people.set_disabled(id_of(ann, "secretary"), true))
    expect first.send(Server.people.list()) fails e and e.kind is :signed_out
    expect ann.send(Server.people.set_disabled(ann_id, true)) fails e and e.kind is :forbidden
  })
}

test "the list shows each person's standing, and counts just the owners who aren't suspended"
    with scenarios, test_tabs {
  play(() => {
    (anil, _, _, secretary) =
      (enrolled("anil"), enrolled("bala"), joined("chand"), signed_in("secretary"))
    anil.send(Server.profile.add_truck(truck_of("GJ 12 AX 9000")))
    secretary.send(Server.people.set_disabled(id_of(secretary, "bala"), true))

    office = secretary.open_tab("/people")
    expect office.is_visible("1 owner on the roll")
    expect office.texts(css("tbody td")).chunks(5).map(cells => cells.join("|")) == [
      "anil|{application_of("anil").card}|Wardha|2|Owner",
      "bala|{application_of("bala").card}|Wardha|1|Suspended",
      "chand|||0|Not on the roll",
      "Union secretary|||0|Secretary",
    ]
  })
}

test "the list shows everyone who has a secretary's role, even if they can't use it yet"
    with scenarios, test_tabs {
  play(() => {
    ((ann, ann_id), secretary) = (invited("ann", :secretary), signed_in("secretary"))
    ann.send(Server.people.invite("bo", "bo@example.com", :secretary))
    ann.send(Server.people.invite("cy", "cy@example.com", :member))
    secretary.send(Server.people.set_disabled(ann_id, true))
    expect secretary.open_tab("/people").texts(css("tbody td")).chunks(5).map(cells => cells[4])
      == ["Suspended secretary", "Invited as secretary", "Invited", "Secretary"]
  })
}

test "demoting or suspending a secretary withdraws the invitations to be one, and no others"
    with scenarios, test_tabs {
  play(() => {
    (farid, _) = invited("farid", :secretary)
    (first, second) = (invite_as(farid, "bo", :secretary), invite_as(farid, "cy", :member))
    office = signed_in("secretary").open_tab("/people")
    notice = "withdraws every invitation to be a secretary that hasn't been accepted"
    office.click("bo")
    expect not office.screen().contains(notice)
    office.click("Close")
    office.click("farid")
    is_told = office.screen().contains(notice)
    office.click(each("Make member", "Suspend"))
    expect accept(first) fails e and e.kind is :invalid
    expect is_told and not office.screen().contains(notice)

    office.click("Close")
    expect office.texts(css("tbody td")).chunks(5).map(cells => cells[0])
      == ["cy", "farid", "Union secretary"]
    accept(second)
    expect signed_in("cy").send(Server.account.me()).name == "cy"
  })
}
