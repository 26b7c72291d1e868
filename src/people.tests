import tasks
import test_tabs { css }
import server/scenarios { anonymous, checkpoint }
import ./account
import ./main { play }
import ./people
import ./reset
import ./roles { Role }
import ./helpers/users {
  accept, enrolled, id_of, invite_as, invited, joined, mailed_code, signed_in,
}
import ./helpers/values { application_of, truck_of }

test "the secretary invites another, demotes them, and disables them" with scenarios, test_tabs {
  play(() => {
    (office, since) = (signed_in("secretary").open_tab("/"), checkpoint())
    office.click("Members")
    office.click("Invite someone")
    office.type("Their name", "ann")
    office.type("Their email", "ann@example.com")
    office.type("Their role", "Secretary")
    office.click("Invite")
    anonymous().send(Server.reset.set_password(mailed_code("ann", since), "a-password"))

    ann = signed_in("ann")
    expect ann.send(Server.people.list()).size == 2
    office.reload()
    office.click("ann")
    office.click("Make member")
    expect ann.send(Server.people.list()) fails e and e.kind is :forbidden
    office.click("Suspend")
    expect ann.send(Server.people.list()) fails e and e.kind is :signed_out
  })
}

test "a secretary can disable another, even the first, but not themselves" with scenarios {
  play(() => {
    ((ann, ann_id), first) = (invited("ann", :secretary), signed_in("secretary"))
    ann.send(Server.people.set_disabled(id_of(ann, "secretary"), true))
    code = invite_as(ann, "bo", :secretary)
    expect first.send(Server.people.list()) fails e and e.kind is :signed_out
    expect ann.send(Server.people.set_disabled(ann_id, true)) fails e and e.kind is :forbidden
    accept(code)  // The refusal withdrew nothing.
  })
}

test "the list shows each person's standing, and counts just the owners who aren't suspended"
    with scenarios, test_tabs {
  play(() => {
    (anil, _, _, secretary) =
      (enrolled("anil"), enrolled("bala"), joined("chand"), signed_in("secretary"))
    anil.send(Server.profile.add_truck(truck_of("GJ 12 AX 9000")))
    secretary.send(Server.people.set_disabled(id_of(secretary, "bala"), true))

    office = secretary.open_tab("/people")
    expect office.is_visible("1 owner on the roll")
    expect office.texts(css("tbody td")).chunks(5).map(cells => cells.join("|")) == [
      "anil|{application_of("anil").card}|Wardha|2|Owner",
      "bala|{application_of("bala").card}|Wardha|1|Suspended",
      "chand|||0|Not on the roll",
      "Union secretary|||0|Secretary",
    ]
  })
}

test "the list shows everyone who has a secretary's role, even if they can't use it yet"
    with scenarios, test_tabs {
  play(() => {
    ((ann, ann_id), secretary) = (invited("ann", :secretary), signed_in("secretary"))
    ann.send(Server.people.invite("cy", "cy@example.com", :member))
    secretary.send(Server.people.set_disabled(ann_id, true))
    secretary.send(Server.people.invite("bo", "bo@example.com", :secretary))
    expect secretary.open_tab("/people").texts(css("tbody td")).chunks(5).map(cells => cells[4])
      == ["Suspended secretary", "Invited as secretary", "Invited", "Secretary"]
  })
}

test "demoting or suspending a secretary withdraws the invitations to be one, and no others"
    with scenarios, test_tabs {
  play(() => {
    (farid, _) = invited("farid", :secretary)
    (first, second) = (invite_as(farid, "bo", :secretary), invite_as(farid, "cy", :member))
    office = signed_in("secretary").open_tab("/people")
    notice = "withdraws every invitation to be a secretary that hasn't been accepted"
    office.click("bo")
    expect not office.screen().contains(notice)
    office.click("Close")
    office.click("farid")
    is_told = office.screen().contains(notice)
    office.click(each("Make member", "Suspend"))
    expect accept(first) fails e and e.kind is :invalid
    expect is_told and not office.screen().contains(notice)

    office.click("Close")
    expect office.texts(css("tbody td")).chunks(5).map(cells => cells[0])
      == ["cy", "farid", "Union secretary"]
    accept(second)
    expect signed_in("cy").send(Server.account.me()).name == "cy"
  })
}

// ## Against a plain model

// Each number picks one of the people who have been invited.
type Step = invite(Role, has_accepted: Bool) | set_role(who: u8, Role) | set_disabled(who: u8, Bool)

type Steps = List<Step> where it.size <= 12

data Modeled { name: Text, code: Text, role: Role, is_invited: Bool, is_disabled: Bool = false }

fn count_at_work(model: [Modeled]) -> Int {
  model.count(it => it.role is :secretary and not it.is_invited and not it.is_disabled)
}

test "an invitation to be a secretary ends when any secretary stops being one, and only then" (
  steps: Steps,
) with scenarios {
  set_time_limit(5m)
  play(() => {
    secretary = signed_in("secretary")
    var model = List<Modeled>()
    opening: List<Step> = [:invite(:secretary, true), :invite(:secretary, false)]
    for i, step in opening + steps {
      were_at_work = count_at_work(model)
      match step {
        :invite(role, has_accepted) => {
          code = invite_as(secretary, "person{i}", role)
          if has_accepted { accept(code) }
          model.push(Modeled { name: "person{i}", code, role, is_invited: not has_accepted })
        }
        :set_role(who, role) => {
          edit person = model[who % model.size]
          secretary.send(Server.people.set_role(id_of(secretary, person.name), role))
          person.role = role
        }
        :set_disabled(who, is_disabled) => {
          edit person = model[who % model.size]
          secretary.send(Server.people.set_disabled(id_of(secretary, person.name), is_disabled))
          person.is_disabled = is_disabled
        }
      }

      if count_at_work(model) < were_at_work {
        ended = model.filter(it => it.is_invited and it.role is :secretary)
        for person in ended { expect accept(person.code) fails _ }
        model.retain(it => not ended.has(it))
      }

      others = secretary.send(Server.people.list()).filter(it => it.may_change)
      expect others
          .map(it => (it.name, it.role, it.is_invited, it.is_disabled))
          .sorted_by(it => copy it.0)
        == model
          .map(it => (it.name, it.role, it.is_invited, it.is_disabled))
          .sorted_by(it => copy it.0)
    }
  })
}

test "a secretary who invites another as they're removed leaves no invitation" with scenarios {
  play(() => {
    ((farid, id), first) = (invited("farid", :secretary), signed_in("secretary"))
    removal = each(Server.people.set_role(id, :member), Server.people.set_disabled(id, true))
    invitation = Server.people.invite("bo", "bo@example.com", :secretary)
    simulate(only: [], () => {
      _ = tasks.map_index(2, i => {
        if i == 0 { farid.post_call(invitation) } else { first.post_call(removal) }
      })

      expect not first.send(Server.people.list()).any(it => it.is_invited)
    })
  })
}
