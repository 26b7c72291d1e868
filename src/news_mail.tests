import server/scenarios
import ./main { play }
import ./helpers/replies { mailed_by }
import ./helpers/steps { filing, warn }
import ./helpers/users { enrolled }

test "a sealed complaint mails nobody, a match those who can see it, and a warning every owner"
    with scenarios {
  play(() => {
    (anil, bala, chand) = (enrolled("anil"), enrolled("bala"), enrolled("chand"))
    expect mailed_by(() => _ = enrolled("dev")) == ["dev"]
    expect mailed_by(() => _ = (anil.send(filing("anil")), bala.send(filing("bala")))).is_empty()
    expect mailed_by(() => _ = chand.send(filing("chand")))
      == ["anil", "bala", "chand", "secretary"]
    expect mailed_by(() => warn()) == ["anil", "bala", "chand", "dev"]
  })
}
