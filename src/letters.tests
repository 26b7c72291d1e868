import calls { Edit }
import tasks
import server/scenarios { TestClient, kill, start }
import ./brokers
import ./complaints
import ./main { play, skip_to }
import ./people
import ./helpers/casts { Cast, all_signed, complainant, long_match, three_unpaid }
import ./helpers/replies { issued_to, latest_letter, mailed_by, sees_no_proposal }
import ./helpers/steps { complain, declining, issuing, let_in, payment_of, proposing, sign_as }
import ./helpers/users { enrolled, id_of, signed_in }
import ./helpers/values { application_of, day_of, details_by, sharma }

fn lines_seen_by(viewer: TestClient) -> (List<Text>, Int) {
  letter = latest_letter(viewer)
  expect issued_to(viewer)[0].total == letter.total
  (letter.lines.map(line => "{line.name} {line.balance}"), letter.total)
}

fn outcomes_seen_by(viewer: TestClient) -> List<(Int, LetterState)> {
  issued_to(viewer).map(it => (it.owed, it.state))
}

test "a demand is issued with three owners' signatures, and its letter never changes"
    with scenarios {
  play(() => {
    Cast { anil, gurpreet, ramesh, secretary } = three_unpaid()
    secretary.send(proposing())
    sign_as([copy anil, copy gurpreet])
    expect secretary.send(issuing(secretary)) fails e
      and e.message.contains("three different owners")

    sign_as([copy ramesh])
    anil.send(payment_of(40_000))
    (late_refusal, call) = (declining(ramesh), issuing(secretary))
    expect anil.send(call) fails e and e.kind is :forbidden
    secretary.send(call)
    expect lines_seen_by(secretary)
      == (["anil 24000", "gurpreet 18500", "gurpreet 42000", "ramesh 9800"], 94_300)
    letter = latest_letter(secretary)
    expect (letter.broker, letter.heading, letter.message)
      == (sharma(), :unpaid_balance, "Pay what you owe.")
    expect (letter.issued_on, letter.pay_by) == (day_of("2027-03-01"), day_of("2027-03-15"))
    expect sees_no_proposal(secretary)
    expect ramesh.send(late_refusal) fails e and e.kind is :not_found
    expect secretary.send(call) fails e and e.kind is :not_found

    ramesh.send(payment_of(9_800))
    skip_to("2027-03-15", at: "23:58")
    expect outcomes_seen_by(secretary) == [(84_500, :open)]
    skip_to("2027-03-16", at: "00:01")
    expect outcomes_seen_by(secretary) == [(84_500, :overdue)]
    anil.send(Server.complaints.set_settled(1, true))
    for number in [1, 2] { gurpreet.send(Server.complaints.set_settled(number, true)) }
    expect outcomes_seen_by(secretary) == [(0, :paid)]

    renamed = Broker { ..sharma(), name: "Sharma Carriers" }
    _ = secretary.send(Server.brokers.correct(sharma().phone, Edit.of(sharma(), renamed)))
    secretary.send(proposing(pay_by: "2027-03-30"))
    kill()
    start([])
    for viewer in [secretary, ramesh] { expect latest_letter(viewer) == letter }
  })
}

type Setback = declines | is_suspended | is_paid | is_too_late

test "issuing is refused once a signature is lost or the day has passed, even from an old screen"
    with scenarios {
  play(() => {
    Cast { ramesh, secretary, .. } = all_signed(three_unpaid())
    (earlier, id) = (issuing(secretary), id_of(secretary, "ramesh"))
    setback = each(Setback.all)
    match setback {
      :declines => ramesh.send(declining(ramesh))
      :is_suspended => secretary.send(Server.people.set_disabled(id, true))
      :is_paid => ramesh.send(payment_of(9_800))
      :is_too_late => skip_to("2027-03-16", at: "00:01")
    }

    reason = if setback is :is_too_late { "has passed" } else { "three different owners" }
    for call in [copy earlier, issuing(secretary)] {
      expect secretary.send(call) fails e and e.message.contains(reason)
    }

    expect issued_to(secretary).is_empty()
    if setback is :is_suspended {
      secretary.send(Server.people.set_disabled(id, false))
      secretary.send(earlier)
      expect latest_letter(secretary).total == 134_300
    }
  })
}

test "it's issued through its pay-by day, and for the total that the secretary saw" with scenarios {
  play(() => {
    Cast { anil, secretary, .. } = all_signed(three_unpaid())
    earlier = issuing(secretary)
    anil.send(payment_of(1))
    skip_to("2027-03-15", at: "23:58")
    expect secretary.send(earlier) fails e and e.code == "changed_elsewhere"
    secretary.send(issuing(secretary))
    expect latest_letter(secretary).issued_on == day_of("2027-03-15")
  })
}

test "only those who signed are named and mailed" with scenarios {
  play(() => {
    secretary = all_signed(three_unpaid()).secretary
    dev = complainant("dev", amount: 5_000)
    is_let_in = each(false, true)
    if is_let_in {
      let_in("dev")
      dev.send(declining(dev))
    }

    expect mailed_by(() => secretary.send(issuing(secretary))) == ["anil", "gurpreet", "ramesh"]
    expect lines_seen_by(secretary)
      == (["anil 64000", "gurpreet 18500", "gurpreet 42000", "ramesh 9800"], 134_300)

    reading = Server.letters.one(1, issued_to(secretary)[0].id)
    expect enrolled("esha").send(reading) fails e and e.kind is :not_found
    if is_let_in {
      expect latest_letter(dev) == latest_letter(secretary)
    } else {
      expect issued_to(dev).is_empty()
      expect dev.send(reading) fails e and e.kind is :not_found
    }
  })
}

test "a later complaint is in the letter only if its owner has signed again" with scenarios {
  play(() => {
    Cast { anil, secretary, .. } = all_signed(three_unpaid())
    complain(anil, details_by("anil", amount: 2_000))
    (signs_again, expected) = each((false, (4, 134_300)), (true, (5, 136_300)))
    if signs_again { sign_as([anil]) }
    secretary.send(issuing(secretary))
    letter = latest_letter(secretary)
    expect (Int(letter.lines.size), letter.total) == expected
    expect outcomes_seen_by(secretary) == [(expected.1, :open)]
  })
}

test "the words are checked again on issuing" with scenarios {
  play(() => {
    Cast { anil, gurpreet, ramesh, secretary } = three_unpaid()
    secretary.send(proposing(message: "Pay at the Kamal Chowk office."))
    sign_as([anil, gurpreet, ramesh])
    reason = each("Cancel this proposal", "put that right under Brokers")
    if reason == "Cancel this proposal" {
      _ = complainant("kamal", amount: 100)
    } else {
      named = Broker { ..sharma(), town: "{application_of("anil").truck}" }
      _ = secretary.send(Server.brokers.correct(sharma().phone, Edit.of(sharma(), named)))
    }

    expect secretary.send(issuing(secretary)) fails e and e.message.contains(reason)
  })
}

test "a letter has its broker as they're listed on that day, or were last listed" with scenarios {
  play(() => {
    secretary = all_signed(three_unpaid()).secretary
    renamed = Broker { ..sharma(), name: "Sharma Carriers" }
    _ = secretary.send(Server.brokers.correct(sharma().phone, Edit.of(sharma(), renamed)))
    if each(false, true) { secretary.send(Server.brokers.remove(Seen.of(renamed))) }
    secretary.send(issuing(secretary))
    expect latest_letter(secretary).broker == renamed
  })
}

fn issue_signed_by(names: [Str]) {
  secretary = signed_in("secretary")
  secretary.send(proposing(pay_by: "2027-09-30"))
  sign_as(names.map(name => signed_in(name)))
  secretary.send(issuing(secretary))
}

test "an owner sees only the lines of complaints that they can already see" with scenarios {
  play(() => {
    long_match()
    issue_signed_by(["anil", "dev", "harpal"])
    (anil, harpal) = (signed_in("anil"), signed_in("harpal"))
    for viewer in [signed_in("secretary"), signed_in("dev")] {
      expect lines_seen_by(viewer) == (["anil 64000", "dev 5000", "harpal 3000"], 72_000)
    }

    expect lines_seen_by(anil) == (["anil 64000", "dev 5000"], 69_000)
    expect lines_seen_by(harpal) == (["dev 5000", "harpal 3000"], 8_000)

    for owner in [copy harpal, signed_in("dev")] {
      owner.send(Server.complaints.set_settled(1, true))
    }

    expect outcomes_seen_by(harpal) == [(0, :paid)] and outcomes_seen_by(anil) == [(64_000, :open)]
  })
}

test "a letter that has no line for an owner to see isn't shown to them" with scenarios {
  play(() => {
    long_match()
    issue_signed_by(["anil", "dev", "harpal"])
    issue_signed_by(["anil", "gurpreet", "ramesh"])
    (all, harpal) = (issued_to(signed_in("secretary")), signed_in("harpal"))
    expect all.map(it => it.total) == [134_300, 72_000]
    expect issued_to(harpal).map(it => it.total) == [8_000]
    expect harpal.send(Server.letters.one(1, each(all[0].id, "none such"))) fails e
      and e.message == "There's no such letter, or it isn't for you to see."
  })
}

test "a refusal that races the issuing either wins or is refused" with scenarios {
  play(() => {
    Cast { ramesh, secretary, .. } = all_signed(three_unpaid())
    (clients, racing) = (
      [copy ramesh, copy secretary, copy secretary],
      [declining(ramesh), issuing(secretary), issuing(secretary)],
    )
    simulate(only: [], () => {
      replies = tasks.map_index(3, i => clients[i].post_call(racing[i]))
      expect replies.count(reply => reply.status() < 300) == 1
      expect issued_to(secretary).size == if replies[0].status() < 300 { 0 } else { 1 }
    })
  })
}

test "a letter is made whole, and once, even if the server crashes or its disk fails"
    with scenarios {
  set_time_limit(5m)
  play(() => {
    secretary = all_signed(three_unpaid()).secretary
    (same_call, call) = (secretary.with_header("idempotency-key", "issue"), issuing(secretary))
    _ = simulate(() => same_call.post_call(call))
    same_call.send(call)
    expect outcomes_seen_by(secretary) == [(134_300, :open)] and sees_no_proposal(secretary)
  })
}
