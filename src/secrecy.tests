// Each of these plays a scene twice, changing only a secret, and fails if an outsider is sent
// anything different. At the end the outsiders call every query. The scenes make the writes that
// could find the secret, since those need arguments that the test can't make up.
import calls { Edit, Seen }
import server/scenarios { TestClient, anonymous }
import server/two_worlds
import ./account { joined, signed_in }
import ./brokers { deccan, sharma }
import ./complaints { details_by, filing, filing_listed }
import ./main { play }
import ./matching { complainant }
import ./people { id_of }
import ./roll { Application, application_of, enrolled, seen_application }
import ./warnings { seen_match, warn }

test "nobody can tell that a second owner has complained, not even the first" with scenarios {
  set_time_limit(10m)
  two_worlds.run(play, worlds => {
    (anil, bala, secretary) = (enrolled("anil"), complainant("bala"), signed_in("secretary"))
    _ = worlds.secretly(
      owner: anil,
      outsiders: [copy bala, copy secretary, anonymous()],
      () => anil.post_call(filing("anil")),
    )

    probe_as_owner(bala, "bala")
    probe_as_secretary(secretary)
  })
}

fn probe_as_owner(owner: TestClient, name: Str) {
  details = details_by(name)
  _ = owner.send(filing(name))
  _ = owner.send(Server.complaints.amend(1, Edit.of(details, details)))
  owner.send(Server.complaints.withdraw(2, Seen.of(details)))
  _ = owner.post_call(Server.profile.add_truck(application_of("anil").truck))
}

fn probe_as_secretary(secretary: TestClient) {
  secretary.send(Server.brokers.add(sharma()))
  _ = secretary.send(Server.brokers.correct(sharma().phone, Edit.of(sharma(), sharma())))
  secretary.send(Server.brokers.remove(Seen.of(sharma())))
  secretary.send(Server.profile.remove_truck(application_of("anil").truck))
  _ = secretary.post_call(Server.matches.decide(1, application_of("anil").card, true))

  // The secretary sees a new account's id, which mustn't count the changes before it.
  _ = joined("new")
}

test "a match doesn't show what else its owners have filed" with scenarios {
  set_time_limit(10m)
  two_worlds.run(play, worlds => {
    (anil, bala, secretary) = (enrolled("anil"), complainant("bala"), signed_in("secretary"))
    _ = worlds.secretly(
      owner: anil,
      outsiders: [copy bala, copy secretary],
      () => anil.post_call(filing("anil", broker: deccan())),
    )

    _ = (anil.send(filing("anil")), complainant("chand"))
    secretary.send(Server.warnings.publish(seen_match(secretary), "Take care."))
  })
}

test "suspending and restoring an owner doesn't show what stays sealed" with scenarios {
  set_time_limit(10m)
  two_worlds.run(play, worlds => {
    (anil, bala, chand) = (enrolled("anil"), enrolled("bala"), enrolled("chand"))
    secretary = signed_in("secretary")
    _ = worlds.secretly(
      owner: anil,
      outsiders: [copy bala, copy secretary],
      () => anil.post_call(filing("anil", heading: :bounced_cheque)),
    )

    // Only two report the cheque. All three report each broker's balance, with Chand suspended.
    _ = bala.send(filing("bala", heading: :bounced_cheque))
    for (owner, name) in [(chand, "chand"), (anil, "anil"), (bala, "bala")] {
      _ = (owner.send(filing(name, broker: deccan())), owner.send(filing(name)))
      secretary.send(Server.people.set_disabled(id_of(secretary, "chand"), true))
    }

    secretary.send(Server.people.set_disabled(id_of(secretary, "chand"), false))
    expect secretary.send(Server.matches.list()).size == 2
  })
}

test "a member can't tell who is in a match by filing the same, before its warning or after"
    with scenarios {
  set_time_limit(10m)
  is_warned = each(false, true)
  two_worlds.run(play, worlds => {
    _ = (complainant("anil"), complainant("bala"))
    (chand, dev, spy) = (enrolled("chand"), enrolled("dev"), enrolled("spy"))
    _ = worlds.secretly_either(
      owner: signed_in("secretary"),
      outsiders: [copy spy],
      () => chand.post_call(filing("chand")),
      () => dev.post_call(filing("dev")),
    )

    if is_warned { warn() }
    _ = spy.send(if is_warned { filing_listed("spy") } else { filing("spy") })
  })
}

test "no owner can tell what another's card number is, even in a match with them" with scenarios {
  set_time_limit(10m)
  two_worlds.run(play, worlds => {
    (anil, bala, secretary) = (joined("anil"), complainant("bala"), signed_in("secretary"))
    _ = worlds.secretly_either(
      owner: anil,
      outsiders: [copy bala],
      () => anil.post_call(Server.roll.apply(Application {
        ..application_of("anil"),
        card: 48213,
      })),
      () => anil.post_call(Server.roll.apply(Application {
        ..application_of("anil"),
        card: 59324,
      })),
    )

    secretary.send(Server.roll.enrol(seen_application(secretary, "anil")))
    _ = (anil.send(filing("anil")), complainant("chand"))
    warn()
  })
}
