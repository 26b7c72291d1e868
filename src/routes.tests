import calls { Edit, Seen }
import server/scenarios { checkpoint, wait }
import ./account { signed_in }
import ./complaints { details_by, filing }
import ./main { play }
import ./people { id_of }
import ./roll { enrolled }

test "the log doesn't say who filed, changed or withdrew a complaint, or was refused"
    with scenarios {
  play(() => {
    (anil, details) = (enrolled("anil"), details_by("anil"))
    id = id_of(signed_in("secretary"), "anil")
    wait(1m)  // Some lines are written late.

    since = checkpoint()
    _ = anil.send(filing("anil"))
    _ = anil.send(Server.complaints.amend(1, Edit.of(details, details)))
    anil.send(Server.complaints.withdraw(1, Seen.of(details)))
    expect anil.send(filing("anil", "2027-03-09")) fails e and e.kind is :invalid
    wait(1m)
    expect since.log_lines().filter(line => line.contains(id)) == []
    expect since.log_lines() == []
  })
}
