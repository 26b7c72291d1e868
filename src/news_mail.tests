import server/scenarios { Checkpoint, checkpoint, last_as_reply, wait }
import ./complaints { filing }
import ./main { play }
import ./warnings { warn }
import ./helpers/users { enrolled }

const everyone = ["anil", "bala", "chand", "dev", "gurpreet", "ramesh", "secretary"]

// Returns who is sent mail as a result of this step.
pub fn mailed_by(step: fn()) -> List<Text> {
  wait(1m)
  since = checkpoint()
  step()
  wait(1m)
  everyone.filter(name => was_mailed(name, since)).map(name => Text(name))
}

fn was_mailed(name: Str, since: Checkpoint) -> Bool {
  mails = since.outgoing_calls("MAIL {name}@example.com")
  if mails.is_empty() { return false }
  expect last_as_reply(mails).body.words().list().join(" ")
    == "There's something new for you on the union's site. https://app.example"
  true
}

test "a sealed complaint mails nobody, a match those who can see it, and a warning every owner"
    with scenarios {
  play(() => {
    (anil, bala, chand) = (enrolled("anil"), enrolled("bala"), enrolled("chand"))
    expect mailed_by(() => _ = enrolled("dev")) == ["dev"]
    expect mailed_by(() => _ = (anil.send(filing("anil")), bala.send(filing("bala")))).is_empty()
    expect mailed_by(() => _ = chand.send(filing("chand")))
      == ["anil", "bala", "chand", "secretary"]
    expect mailed_by(() => warn()) == ["anil", "bala", "chand", "dev"]
  })
}
