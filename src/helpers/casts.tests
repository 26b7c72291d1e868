// Where a scene starts from: owners who have complained of Sharma's unpaid balance, and so make
// match 1.
import server/scenarios { TestClient }
import ../brokers
import ../main { skip_to }
import ../rows { Name, Rupees }
import ./steps { complain, let_in, proposing, sign_as }
import ./users { enrolled, signed_in }
import ./values { details_by, sharma }

// Enrols an owner, who makes that complaint.
pub fn complainant(
  login: Str,
  day: Str = "2027-02-10",
  amount: Rupees? = 12_000,
  name: Name? = none,
) -> TestClient {
  owner = enrolled(login, name: name)
  complain(owner, details_by(login, day, amount: amount))
  owner
}

// Makes match 1 of Anil, Bala and Chand, with its broker unlisted, and returns Anil.
pub fn three_agree() -> TestClient {
  anil = complainant("anil")
  _ = (complainant("bala"), complainant("chand"))
  anil
}

pub data Cast { anil: TestClient, gurpreet: TestClient, ramesh: TestClient, secretary: TestClient }

// Makes match 1, about Sharma Roadlines, who is listed and owes these three ₹1,34,300.
pub fn three_unpaid() -> Cast {
  secretary = signed_in("secretary")
  secretary.send(Server.brokers.add(sharma()))
  (anil, gurpreet) = (complainant("anil", amount: 64_000), complainant("gurpreet", amount: 18_500))
  complain(gurpreet, details_by("gurpreet", amount: 42_000))
  Cast { anil, gurpreet, ramesh: complainant("ramesh", amount: 9_800), secretary }
}

// The same match, but these have their full names, and each is owed ₹12,000.
pub fn three_owed_alike() -> Cast {
  secretary = signed_in("secretary")
  secretary.send(Server.brokers.add(sharma()))
  Cast {
    anil: complainant("anil", name: "Anil Deshmukh"),
    gurpreet: complainant("gurpreet", name: "Gurpreet Singh"),
    ramesh: complainant("ramesh", name: "Ramesh Yadav"),
    secretary,
  }
}

// The secretary proposes a demand in that match, and its three owners sign.
pub fn all_signed(cast: Cast) -> Cast {
  cast.secretary.send(proposing())
  sign_as([copy cast.anil, copy cast.gurpreet, copy cast.ramesh])
  cast
}

// Makes match 1 go on until 10 September, when Anil can't see Harpal, and Dev sees everyone.
pub fn long_match() {
  _ = three_unpaid()
  skip_to("2027-08-20")
  for (name, amount) in [("dev", 5_000), ("farid", 7_000)] {
    _ = complainant(name, "2027-08-01", amount: Rupees.of(amount))
    let_in(name)
  }

  skip_to("2027-09-10")
  _ = complainant("harpal", "2027-08-01", amount: 3_000)
  let_in("harpal")
}
