import calls { Edit, Seen }
import tasks
import server/scenarios { TestClient }
import ./brokers { Broker }
import ./complaints
import ./demands
import ./main { play }
import ./matches
import ./payments
import ./people
import ./helpers/casts { Cast, all_signed, complainant, three_unpaid }
import ./helpers/replies { mailed_by, proposed_to, sees_no_proposal, tally_seen_by }
import ./helpers/steps { complain, declining, let_in, payment_of, proposing, sign_as, signing }
import ./helpers/users { enrolled, id_of, signed_in }
import ./helpers/values { application_of, day_of, details_by, sharma }

test "a demand is to be paid 1 to 60 days ahead, and a match has one proposal at a time"
    with scenarios {
  play(() => {
    Cast { anil, secretary, .. } = three_unpaid()
    for day in ["2027-02-28", "2027-03-01", "2027-05-01", "9999-12-31"] {
      expect secretary.send(proposing(pay_by: day)) fails e and e.message.contains("1 to 60 days")
    }

    day = each("2027-03-02", "2027-04-30")
    secretary.send(proposing(pay_by: day))
    expect (proposed_to(anil).message, proposed_to(anil).pay_by)
      == ("Pay what you owe.", day_of(day))
    expect secretary.send(proposing()) fails e and e.message.contains("already has a proposal")
  })
}

test "a proposal is refused if its words name an owner, or its broker isn't listed" with scenarios {
  play(() => {
    secretary = three_unpaid().secretary
    _ = complainant("dev", amount: 5_000)
    message: Message =
      each("Pay Ramesh first", "And Dev", "Ring {application_of("anil").contact.phone}")
    expect secretary.send(proposing(message: message)) fails e
      and e.message.contains("would point to an owner")

    named = Broker { ..sharma(), town: "{application_of("anil").truck}" }
    _ = secretary.send(Server.brokers.correct(sharma().phone, Edit.of(sharma(), named)))
    expect secretary.send(proposing()) fails e and e.message.contains("broker's name or town")

    secretary.send(Server.brokers.remove(Seen.of(named)))
    expect secretary.send(proposing()) fails e and e.message.contains("isn't listed")
    expect sees_no_proposal(secretary)
  })
}

test "only the secretary proposes or cancels, and cancels just the proposal that was shown"
    with scenarios {
  play(() => {
    Cast { anil, secretary, .. } = three_unpaid()
    expect anil.send(proposing()) fails e and e.kind is :forbidden
    expect secretary.send(proposing(id: 2)) fails e and e.kind is :not_found
    secretary.send(proposing())
    cancelling = Server.proposals.cancel(1, proposed_to(anil).tally.proposal_id)
    expect anil.send(cancelling) fails e and e.kind is :forbidden
    secretary.send(cancelling)
    expect sees_no_proposal(anil)

    secretary.send(proposing())
    expect secretary.send(cancelling) fails e and e.kind is :not_found
    expect not sees_no_proposal(anil)
    expect enrolled("dev").send(Server.demands.of_match(1)) fails e and e.kind is :not_found
  })
}

test "a proposal is mailed to the owners who have a balance, once they're let in" with scenarios {
  play(() => {
    Cast { ramesh, secretary, .. } = three_unpaid()
    ramesh.send(payment_of(9_800))
    dev = complainant("dev", amount: 5_000)
    expect mailed_by(() => secretary.send(proposing())) == ["anil", "gurpreet"]
    expect sees_no_proposal(dev) and not sees_no_proposal(ramesh)

    keeping_apart = Server.matches.decide(1, application_of("dev").card, false)
    expect mailed_by(() => secretary.send(keeping_apart)).is_empty() and sees_no_proposal(dev)
    expect mailed_by(() => let_in("dev")) == ["dev"] and not sees_no_proposal(dev)
  })
}

test "with no proposal, letting an owner in mails nobody" with scenarios {
  play(() => {
    _ = (three_unpaid(), complainant("dev", amount: 5_000))
    expect mailed_by(() => let_in("dev")).is_empty()
  })
}

// ## Answering

fn stances_seen_by(viewer: TestClient) -> List<(Text, demands.Stance)> {
  proposed_to(viewer).replies.map(it => (copy it.name, it.stance))
}

test "an owner is shown their own lines, and is one signature however many there are"
    with scenarios {
  play(() => {
    Cast { anil, gurpreet, secretary, .. } = three_unpaid()
    gurpreet.send(payment_of(2_000, complaint: 2))
    secretary.send(proposing())
    first = Line {
      name: "gurpreet",
      happened_on: day_of("2027-02-10"),
      truck: application_of("gurpreet").truck,
      route: "Nagpur to Pune",
      balance: 18_500,
    }

    expect proposed_to(gurpreet).request?.lines.map(it => it.line)
      == [copy first, Line { ..first, balance: 40_000 }]
    expect proposed_to(secretary).request is none
    sign_as([gurpreet])
    expect tally_seen_by(secretary) == (1, 58_500) and tally_seen_by(anil) == (1, 58_500)
  })
}

test "an owner can change their answer, and only the secretary can tell declining from silence"
    with scenarios {
  play(() => {
    Cast { anil, gurpreet, secretary, .. } = three_unpaid()
    secretary.send(proposing())
    silent = proposed_to(anil)
    sign_as([copy gurpreet])
    expect stances_seen_by(anil) == [("anil", :unanswered), ("gurpreet", :standing(60_500))]

    gurpreet.send(declining(gurpreet))
    expect proposed_to(anil) == silent
    expect stances_seen_by(gurpreet) == [("gurpreet", :declined)]
    expect stances_seen_by(secretary)
      == [("anil", :unanswered), ("gurpreet", :declined), ("ramesh", :unanswered)]
    sign_as([gurpreet])
    expect tally_seen_by(secretary) == (1, 60_500)
  })
}

test "a signature stands while its owner isn't suspended, and has a balance that it covers"
    with scenarios {
  play(() => {
    Cast { anil, ramesh, secretary, .. } = all_signed(three_unpaid())
    id = id_of(secretary, "ramesh")
    (by, lapse, revive) = each(
      (copy secretary, Server.people.set_disabled(id, true), Server.people.set_disabled(id, false)),
      (copy ramesh, payment_of(9_800), Server.payments.remove(1, 1)),
      (
        copy ramesh,
        Server.complaints.set_settled(1, true),
        Server.complaints.set_settled(1, false),
      ),
    )
    by.send(lapse)
    expect tally_seen_by(anil) == (2, 124_500) and stances_seen_by(anil).size == 2
    expect stances_seen_by(secretary)[2] == ("ramesh", :lapsed)
    by.send(revive)
    expect tally_seen_by(secretary) == (3, 134_300)
  })
}

test "a signature covers only the complaints that were shown" with scenarios {
  play(() => {
    Cast { anil, gurpreet, secretary, .. } = three_unpaid()
    secretary.send(proposing())
    gurpreet.send(Server.complaints.set_settled(2, true))
    sign_as([copy gurpreet])
    gurpreet.send(Server.complaints.set_settled(2, false))
    expect tally_seen_by(secretary) == (1, 18_500)
    expect proposed_to(secretary).replies.map(it => it.unsigned_count) == [1, 1, 1]

    earlier = signing(anil)
    complain(anil, details_by("anil", amount: 2_000))
    expect anil.send(earlier) fails e and e.code == "changed_elsewhere"
    sign_as([anil, gurpreet])
    expect tally_seen_by(secretary) == (2, 126_500)
  })
}

test "an owner with no balance can't sign, but can take a signature back" with scenarios {
  play(() => {
    Cast { ramesh, secretary, .. } = all_signed(three_unpaid())
    ramesh.send(payment_of(9_800))
    expect ramesh.send(signing(ramesh)) fails e and e.message == "You have no balance to sign for."
    ramesh.send(declining(ramesh))
    ramesh.send(Server.payments.remove(1, 1))
    expect tally_seen_by(secretary) == (2, 124_500)
  })
}

test "nobody answers for another, or before they're let in" with scenarios {
  play(() => {
    Cast { anil, gurpreet, secretary, .. } = three_unpaid()
    (dev, stranger) = (complainant("dev", amount: 5_000), enrolled("esha"))
    secretary.send(proposing())
    expect gurpreet.send(signing(anil)) fails e and e.code == "changed_elsewhere"
    answer = each(signing(anil), declining(anil))
    expect secretary.send(answer) fails e and e.kind is :forbidden
    expect dev.send(answer) fails e and e.kind is :not_found
    expect stranger.send(answer) fails e and e.kind is :not_found
    expect stances_seen_by(secretary).map(it => it.1) == [:unanswered, :unanswered, :unanswered]
  })
}

test "a secretary who's waiting as an owner can't answer" with scenarios {
  play(() => {
    Cast { anil, secretary, .. } = three_unpaid()
    _ = complainant("dev", amount: 5_000)
    secretary.send(Server.people.set_role(id_of(secretary, "dev"), :secretary))
    secretary.send(proposing())
    dev = signed_in("dev")
    expect proposed_to(dev).request is none
    expect dev.send(each(signing(anil), declining(dev))) fails e and e.kind is :forbidden
  })
}

test "the same demand, proposed again, has no signatures and can't be signed from the old screen"
    with scenarios {
  play(() => {
    Cast { anil, secretary, .. } = all_signed(three_unpaid())
    earlier = each(signing(anil), declining(anil))
    secretary.send(Server.proposals.cancel(1, proposed_to(secretary).tally.proposal_id))
    secretary.send(proposing())
    expect anil.send(earlier) fails e and e.message.contains("may have been cancelled")
    expect stances_seen_by(secretary).map(it => it.1) == [:unanswered, :unanswered, :unanswered]
  })
}

test "owners who answer at once lose none of each other's answers" with scenarios {
  play(() => {
    Cast { anil, gurpreet, ramesh, secretary } = three_unpaid()
    secretary.send(proposing())
    (owners, answers) = (
      [copy anil, copy gurpreet, copy ramesh],
      [signing(anil), declining(gurpreet), signing(ramesh)],
    )
    simulate(only: [], () => {
      _ = tasks.map_index(3, i => owners[i].post_call(answers[i]))
      expect stances_seen_by(secretary).map(it => it.1)
        == [:standing(64_000), :declined, :standing(9_800)]
    })
  })
}
