import calls { Edit, Seen }
import server/scenarios { TestClient, checkpoint, wait }
import ./complaints
import ./main { play }
import ./people
import ./helpers/steps { filing }
import ./helpers/users { enrolled, id_of, signed_in }
import ./helpers/values { details_by }

test "the log doesn't say who filed, changed or withdrew a complaint, or was refused"
    with scenarios {
  play(() => {
    (anil, details) = (enrolled("anil"), details_by("anil"))
    id = id_of(signed_in("secretary"), "anil")
    wait(1m)  // Some lines are written late.

    since = checkpoint()
    _ = anil.send(filing("anil"))
    _ = anil.send(Server.complaints.amend(1, Edit.of(details, details)))
    anil.send(Server.complaints.withdraw(1, Seen.of(details)))
    expect anil.send(filing("anil", "2027-03-09")) fails e and e.kind is :invalid
    wait(1m)
    expect since.log_lines().filter(line => line.contains(id)) == []
    expect since.log_lines() == []
  })
}

// The server turns some of these away itself, before any export sees them.
type Attempt = plain | garbled | too_large | from_another_site | with_a_reused_key

fn make_attempt(owner: TestClient, path: Str, attempt: Attempt) {
  _ = match attempt {
    :plain => owner.post(path, "\{}")
    :garbled => owner.post(path, "[")
    :too_large => owner.post(path, " ".repeat(2_000_001))
    :from_another_site => owner.with_header("origin", "https://other.example").post(path, "\{}")
    :with_a_reused_key => owner.with_header("idempotency-key", "first").post(path, "\{}")
  }
}

test "no call about complaints puts an account in the log, however it's turned away"
    with scenarios {
  play(() => {
    (anil, secretary) = (enrolled("anil"), signed_in("secretary"))
    id = id_of(secretary, "anil")
    _ = anil.with_header("idempotency-key", "first").send(filing("anil"))
    if each(false, true) { secretary.send(Server.people.set_disabled(id, true)) }
    wait(1m)

    since = checkpoint()
    paths = scenarios.served_routes().map(it => it.1).filter(it => it.contains("/complaints/"))
    expect paths.has("/_calls/complaints/file")
    attempt = each(Attempt.all)
    for path in paths { make_attempt(anil, path, attempt) }
    wait(1m)
    expect since.log_lines().filter(line => line.contains(id)) == []
  })
}

test "nor does a filing that meets a crash or a failing disk" with scenarios {
  set_time_limit(5m)
  play(() => {
    anil = enrolled("anil")
    id = id_of(signed_in("secretary"), "anil")
    wait(1m)

    since = checkpoint()
    _ = simulate(() => anil.post_call(filing("anil")))
    wait(1m)
    expect since.log_lines().filter(line => line.contains(id)) == []
  })
}
