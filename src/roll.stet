// Getting onto the union's roll. Anyone can make several accounts, so this is where an owner is
// held to one voice: the secretary enrols each union card once.
import calls { Seen }
import server/backend { Staff, Tx, User }
import ./account
import ./news_mail
import ./profile
import ./rows
import ./rows { Applicant, Owner }
import ./state { State }

pub type Application = rows.Application
pub type Reason = rows.Reason

pub type Progress =
  | not_sent(name: Text)
  | waiting(Application)
  | declined(Application, reason: Text)
  | enrolled

export query my_application(user: User, db: State) -> Progress {
  if db.owners.has(user.id) { return :enrolled }
  applicant = db.applicants.get(user.id) else return :not_sent(account.name_of(db, user.id))
  match applicant.declined {
    some(reason) => :declined(applicant.application, reason)
    none => :waiting(applicant.application)
  }
}

// This doesn't say whether the card or the truck is taken, or a stranger could find out who is in
// the union. The secretary is told instead.
export mutation apply(user: User, edit db: State, application: Application) {
  if db.owners.has(user.id) { fail calls.invalid("You're already on the roll.") }
  db.applicants.put(user.id, Applicant { application })
}

// An application as the secretary saw it when they decided.
pub data Submitted { key id: Text, application: Application }

// `clash` says why it can't be accepted, if it can't.
pub data Waiting { submitted: Submitted, clash: Text? }

export query applications(_: Staff, db: State) -> List<Waiting> {
  var waiting = List<Waiting>()
  for row in db.applicants.all() {
    Applicant { application, declined } = row.value()
    if declined is not none { continue }
    submitted = Submitted { id: row.key(), application }
    waiting.push(Waiting { submitted, clash: clash_with_roll(db, application) })
  }

  waiting
}

fn clash_with_roll(db: State, application: Application) -> Text? {
  if db.owners.find(it => it.card, application.card) is some((_, holder)) {
    return "Card {application.card} is already on the roll, for {holder.name}."
  }

  owner_id = try db.trucks.get(application.truck.plate)
  "{application.truck} is already on the roll, as {account.name_of(db, owner_id)}'s truck."
}

export mutation enrol(_: Staff, edit db: State, edit tx: Tx, seen: Seen<Submitted>) {
  id = seen.value.id
  application = waiting_application(db, seen)
  if clash_with_roll(db, application) is some(clash) { fail calls.invalid(clash) }

  Application { name, card, contact, truck } = application
  db.applicants.remove(id)
  db.owners.insert(id, Owner { name, card, contact })
  profile.list_new_truck(edit db, id, truck)
  news_mail.tell(edit tx, id)
}

export mutation decline(
  _: Staff,
  edit db: State,
  edit tx: Tx,
  seen: Seen<Submitted>,
  reason: Reason,
) {
  application = waiting_application(db, seen)
  db.applicants.put(seen.value.id, Applicant { application, declined: reason })
  news_mail.tell(edit tx, seen.value.id)
}

fn waiting_application(db: State, seen: Seen<Submitted>) -> Application {
  id = seen.value.id
  some(Applicant { application, declined: none }) =
    db.applicants.get(id) else fail calls.not_found("That application has already been decided.")
  seen.check_unchanged(Submitted { id, application })
  application
}
