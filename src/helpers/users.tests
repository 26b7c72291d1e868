// The people in a scene, from a visitor to an owner on the roll. Each goes by a login such as
// "anil", which is also their name unless they're given another.
//
// `Server.FILE.NAME(…)` makes the call that the page would. A client's `send` sends it and returns
// the result, or fails as it would on the page. `post_call` returns the whole reply.
import calls { Seen }
import server/scenarios {
  Checkpoint, Reply, TestClient, anonymous, as_user, becomes_true, checkpoint, last_as_reply,
}
import ../../share/registration { Registration }
import ../account
import ../people
import ../reset
import ../roles { Role }
import ../roll { Submitted }
import ../rows { Application, CardNumber, Contact, Name, Town }
import ./values { application_of }

// ## Accounts

// The settings in `play` add a secretary, who is `signed_in("secretary")`.
pub fn signed_in(name: Str) -> TestClient {
  signing_in = Server.account.sign_in("{name}@example.com", "a-password")
  as_user(name).with_login(anonymous().post_call(signing_in))
}

// Returns someone who has created an account, and isn't on the roll.
pub fn joined(name: Str) -> TestClient {
  since = checkpoint()
  _ = post_join(name, none)
  as_user(name).with_login(post_join(name, mailed_code(name, since)))
}

pub fn post_join(name: Str, code: Text?) -> Reply {
  anonymous().post_call(Server.account.join(name, "{name}@example.com", "a-password", code))
}

// Returns the code in the newest mail to them, which starts with that or with a link that ends in
// it.
pub fn mailed_code(name: Str, since: Checkpoint) -> Text {
  to_them: Text = "MAIL {name.lower_ascii()}@example.com"
  expect becomes_true(20s, () => not since.outgoing_calls(to_them).is_empty())
  line = copy last_as_reply(since.outgoing_calls(to_them)).body.lines()[0]
  Text(line.cut('#').1 else line)
}

pub fn id_of(secretary: TestClient, name: Str) -> Text {
  everyone = secretary.send(Server.people.list())
  copy (everyone.first_where(it => it.email == "{name}@example.com") else panic("not listed")).id
}

// ## Invitations

// Returns someone whom the secretary has invited, and their account's id.
pub fn invited(name: Str, role: Role = :member) -> (TestClient, Text) {
  secretary = signed_in("secretary")
  accept(invite_as(secretary, name, role))
  (signed_in(name), id_of(secretary, name))
}

// Returns the code in their link.
pub fn invite_as(secretary: TestClient, name: Str, role: Role) -> Text {
  since = checkpoint()
  secretary.send(Server.people.invite(name, "{name}@example.com", role))
  mailed_code(name, since)
}

pub fn accept(code: Str) {
  anonymous().send(Server.reset.set_password(code, "a-password"))
}

// ## The roll

// Returns someone who has joined and applied. What's left out is as `application_of` has it.
pub fn applicant(
  login: Str,
  name: Name? = none,
  card: CardNumber? = none,
  town: Town? = none,
  truck: Registration? = none,
) -> TestClient {
  (client, usual) = (joined(login), application_of(login))
  client.send(Server.roll.apply(Application {
    name: name else usual.name,
    card: card else usual.card,
    contact: Contact { ..usual.contact, town: town else usual.contact.town },
    truck: truck else usual.truck,
  }))

  client
}

// Returns an applicant whom the secretary has put on the roll.
pub fn enrolled(
  login: Str,
  name: Name? = none,
  card: CardNumber? = none,
  town: Town? = none,
  truck: Registration? = none,
) -> TestClient {
  (owner, secretary) = (applicant(login, name, card, town, truck), signed_in("secretary"))
  secretary.send(Server.roll.enrol(seen_application(secretary, name else login)))
  owner
}

pub fn seen_application(secretary: TestClient, name: Str) -> Seen<Submitted> {
  waiting = secretary.send(Server.roll.applications()).map(it => it.submitted)
  Seen.of(waiting.first_where(it => it.application.name == name) else panic("not waiting"))
}
