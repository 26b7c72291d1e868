// Each of these plays a scene twice, changing only a secret, and fails if an outsider is sent
// anything different. At the end the outsiders call every query. The scenes make the writes that
// could find the secret, since those need arguments that the test can't make up.
import calls { Edit, Seen }
import server/scenarios { TestClient, anonymous }
import server/two_worlds
import ./brokers
import ./complaints
import ./main { play }
import ./people
import ./roll { Application }
import ./warnings
import ./helpers/casts { Cast, complainant, long_match, three_unpaid }
import ./helpers/steps {
  declining, filing, filing_listed, issuing, payment_of, proposing, seen_match, sign_as, signing,
  warn,
}
import ./helpers/users { enrolled, id_of, joined, seen_application, signed_in }
import ./helpers/values { application_of, deccan, details_by, sharma }

test "nobody can tell that a second owner has complained, not even the first" with scenarios {
  set_time_limit(10m)
  two_worlds.run(play, worlds => {
    (anil, bala, secretary) = (enrolled("anil"), complainant("bala"), signed_in("secretary"))
    _ = worlds.secretly(
      owner: anil,
      outsiders: [copy bala, copy secretary, anonymous()],
      () => anil.post_call(filing("anil")),
    )

    probe_as_owner(bala, "bala")
    probe_as_secretary(secretary)
  })
}

fn probe_as_owner(owner: TestClient, name: Str) {
  details = details_by(name)
  _ = owner.send(filing(name))
  _ = owner.send(Server.complaints.amend(1, Edit.of(details, details)))
  owner.send(Server.complaints.withdraw(2, Seen.of(details)))
  _ = owner.post_call(Server.profile.add_truck(application_of("anil").truck))
}

fn probe_as_secretary(secretary: TestClient) {
  secretary.send(Server.brokers.add(sharma()))
  _ = secretary.send(Server.brokers.correct(sharma().phone, Edit.of(sharma(), sharma())))
  secretary.send(Server.brokers.remove(Seen.of(sharma())))
  secretary.send(Server.profile.remove_truck(application_of("anil").truck))
  _ = secretary.post_call(Server.matches.decide(1, application_of("anil").card, true))

  // The secretary sees a new account's id, which mustn't count the changes before it.
  _ = joined("new")
}

test "a match doesn't show what else its owners have filed" with scenarios {
  set_time_limit(10m)
  two_worlds.run(play, worlds => {
    (anil, bala, secretary) = (enrolled("anil"), complainant("bala"), signed_in("secretary"))
    _ = worlds.secretly(
      owner: anil,
      outsiders: [copy bala, copy secretary],
      () => anil.post_call(filing("anil", broker: deccan())),
    )

    _ = anil.send(filing("anil"))
    owners = [copy anil, bala, complainant("chand")]
    secretary.send(Server.warnings.publish(seen_match(secretary), "Take care."))

    // Nor do its payments and demands, which are saved under each complaint's number.
    anil.send(payment_of(500, complaint: anil.send(Server.complaints.mine())[0].number))
    secretary.send(proposing())
    sign_as(owners)
    secretary.send(issuing(secretary))
    secretary.send(proposing())
    sign_as([anil])
  })
}

test "suspending and restoring an owner doesn't show what stays sealed" with scenarios {
  set_time_limit(10m)
  two_worlds.run(play, worlds => {
    (anil, bala, chand) = (enrolled("anil"), enrolled("bala"), enrolled("chand"))
    secretary = signed_in("secretary")
    _ = worlds.secretly(
      owner: anil,
      outsiders: [copy bala, copy secretary],
      () => anil.post_call(filing("anil", heading: :bounced_cheque)),
    )

    // Only two report the cheque. All three report each broker's balance, with Chand suspended.
    _ = bala.send(filing("bala", heading: :bounced_cheque))
    for (owner, name) in [(chand, "chand"), (anil, "anil"), (bala, "bala")] {
      _ = (owner.send(filing(name, broker: deccan())), owner.send(filing(name)))
      secretary.send(Server.people.set_disabled(id_of(secretary, "chand"), true))
    }

    secretary.send(Server.people.set_disabled(id_of(secretary, "chand"), false))
    expect secretary.send(Server.matches.list()).size == 2
  })
}

test "a member can't tell who is in a match by filing the same, before its warning or after"
    with scenarios {
  set_time_limit(10m)
  is_warned = each(false, true)
  two_worlds.run(play, worlds => {
    _ = (complainant("anil"), complainant("bala"))
    (chand, dev, spy) = (enrolled("chand"), enrolled("dev"), enrolled("spy"))
    _ = worlds.secretly_either(
      owner: signed_in("secretary"),
      outsiders: [copy spy],
      () => chand.post_call(filing("chand")),
      () => dev.post_call(filing("dev")),
    )

    if is_warned { warn() }
    _ = spy.send(if is_warned { filing_listed("spy") } else { filing("spy") })
  })
}

test "no owner can tell what another's card number is, even in a match with them" with scenarios {
  set_time_limit(10m)
  two_worlds.run(play, worlds => {
    (anil, bala, secretary) = (joined("anil"), complainant("bala"), signed_in("secretary"))
    _ = worlds.secretly_either(
      owner: anil,
      outsiders: [copy bala],
      () => anil.post_call(Server.roll.apply(Application {
        ..application_of("anil"),
        card: 48213,
      })),
      () => anil.post_call(Server.roll.apply(Application {
        ..application_of("anil"),
        card: 59324,
      })),
    )

    secretary.send(Server.roll.enrol(seen_application(secretary, "anil")))
    _ = (anil.send(filing("anil")), complainant("chand"))
    warn()
  })
}

// ## Demands

test "nobody who's waiting, or outside the match, can tell that there's a demand" with scenarios {
  set_time_limit(10m)
  two_worlds.run(play, worlds => {
    Cast { anil, gurpreet, ramesh, secretary } = three_unpaid()
    (dev, esha) = (complainant("dev", amount: 5_000), enrolled("esha"))
    _ = worlds.secretly(owner: secretary, outsiders: [dev, esha], () => {
      secretary.send(proposing())
      sign_as([copy anil, copy gurpreet, copy ramesh])
      secretary.send(issuing(secretary))
      secretary.post_call(proposing())
    })
  })
}

test "no owner can tell that another has declined" with scenarios {
  set_time_limit(10m)
  two_worlds.run(play, worlds => {
    Cast { anil, gurpreet, secretary, .. } = three_unpaid()
    secretary.send(proposing())
    call = declining(gurpreet)
    _ = worlds.secretly(owner: gurpreet, outsiders: [copy anil], () => gurpreet.post_call(call))
    sign_as([anil])
  })
}

// If Anil filed again he would meet Harpal, as he always could.
test "no owner can tell what someone whom they can't see has signed, or been paid" with scenarios {
  set_time_limit(10m)
  two_worlds.run(
    play,
    worlds => {
      long_match()
      (anil, harpal, secretary) = (signed_in("anil"), signed_in("harpal"), signed_in("secretary"))
      secretary.send(proposing(pay_by: "2027-09-30"))
      sign_as([copy anil, signed_in("dev"), signed_in("farid")])
      call = signing(harpal)
      _ = worlds.secretly(owner: harpal, outsiders: [anil], () => {
        harpal.send(call)
        harpal.post_call(payment_of(1_000, day: "2027-09-10"))
      })

      secretary.send(issuing(secretary))
    },
    except: ["POST /_calls/complaints/file"],
  )
}
