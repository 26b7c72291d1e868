import calls { Edit, Seen }
import server/scenarios { TestClient }
import ./brokers { Broker, sharma }
import ./complaints { day_of }
import ./demands { Proposed }
import ./main { play }
import ./matches { let_in }
import ./news_mail { mailed_by }
import ./payments { Cast, payment_of, three_unpaid, unpaid }
import ./roll { application_of, enrolled }

pub fn proposing(
  message: Message = "Pay what you owe.",
  pay_by: Str = "2027-03-15",
  id: Int = 1,
) -> calls.ExportCall<()> {
  Server.proposals.propose(id, message, day_of(pay_by))
}

pub fn proposed_to(viewer: TestClient, id: Int = 1) -> Proposed {
  viewer.send(Server.demands.of_match(id)).proposed else panic("they see no proposal")
}

pub fn sees_no_proposal(viewer: TestClient) -> Bool {
  viewer.send(Server.demands.of_match(1)).proposed is none
}

test "a demand is to be paid 1 to 60 days ahead, and a match has one proposal at a time"
    with scenarios {
  play(() => {
    Cast { anil, secretary, .. } = three_unpaid()
    for day in ["2027-02-28", "2027-03-01", "2027-05-01", "9999-12-31"] {
      expect secretary.send(proposing(pay_by: day)) fails e and e.message.contains("1 to 60 days")
    }

    day = each("2027-03-02", "2027-04-30")
    secretary.send(proposing(pay_by: day))
    expect (proposed_to(anil).message, proposed_to(anil).pay_by)
      == ("Pay what you owe.", day_of(day))
    expect secretary.send(proposing()) fails e and e.message.contains("already has a proposal")
  })
}

test "a proposal is refused if its words name an owner, or its broker isn't listed" with scenarios {
  play(() => {
    secretary = three_unpaid().secretary
    _ = unpaid("dev", 5_000)
    message: Message =
      each("Pay Ramesh first", "And Dev", "Ring {application_of("anil").contact.phone}")
    expect secretary.send(proposing(message: message)) fails e
      and e.message.contains("would point to an owner")

    named = Broker { ..sharma(), town: "{application_of("anil").truck}" }
    _ = secretary.send(Server.brokers.correct(sharma().phone, Edit.of(sharma(), named)))
    expect secretary.send(proposing()) fails e and e.message.contains("broker's name or town")

    secretary.send(Server.brokers.remove(Seen.of(named)))
    expect secretary.send(proposing()) fails e and e.message.contains("isn't listed")
    expect sees_no_proposal(secretary)
  })
}

test "only the secretary proposes or cancels, and cancels just the proposal that was shown"
    with scenarios {
  play(() => {
    Cast { anil, secretary, .. } = three_unpaid()
    expect anil.send(proposing()) fails e and e.kind is :forbidden
    expect secretary.send(proposing(id: 2)) fails e and e.kind is :not_found
    secretary.send(proposing())
    cancelling = Server.proposals.cancel(1, proposed_to(anil).id)
    expect anil.send(cancelling) fails e and e.kind is :forbidden
    secretary.send(cancelling)
    expect sees_no_proposal(anil)

    secretary.send(proposing())
    expect secretary.send(cancelling) fails e and e.kind is :not_found
    expect not sees_no_proposal(anil)
    expect enrolled("dev").send(Server.demands.of_match(1)) fails e and e.kind is :not_found
  })
}

test "a proposal is mailed to the owners who have a balance, once they're let in" with scenarios {
  play(() => {
    Cast { ramesh, secretary, .. } = three_unpaid()
    ramesh.send(payment_of(9_800))
    dev = unpaid("dev", 5_000)
    expect mailed_by(() => secretary.send(proposing())) == ["anil", "gurpreet"]
    expect sees_no_proposal(dev) and not sees_no_proposal(ramesh)

    keeping_apart = Server.matches.decide(1, application_of("dev").card, false)
    expect mailed_by(() => secretary.send(keeping_apart)).is_empty() and sees_no_proposal(dev)
    expect mailed_by(() => let_in("dev")) == ["dev"] and not sees_no_proposal(dev)
  })
}

test "with no proposal, letting an owner in mails nobody" with scenarios {
  play(() => {
    _ = (three_unpaid(), unpaid("dev", 5_000))
    expect mailed_by(() => let_in("dev")).is_empty()
  })
}
