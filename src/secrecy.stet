// A proof that sealed complaints make no difference to what anyone else is shown. Nothing calls it.
import server/backend { Now, Staff, User }
import server/private_rows { Private }
import ./account
import ./brokers
import ./complaints
import ./matches
import ./profile
import ./roll
import ./rows { Envelope }
import ./state { State }
import ./warnings

// This runs each query, gives another owner any envelope at all, and runs each again. Add a new
// query to both lists. `people.list` reads the accounts through a port, so it's only tested.
pub fn sealed_complaints_change_no_reply(
  edit db: State,
  user: User,
  secretary: Staff,
  now: Now,
  match_id: Int,
  owner_id: Text,
  envelope: Private<Envelope>,
) -> ProofOnly<Bool> fails nothing {
  claim result

  if owner_id == user.id { return proof_only(true) }
  before = (
    outcome(() => account.me(user, db)),
    outcome(() => brokers.list(user, db)),
    outcome(() => complaints.mine(user, db, now)),
    outcome(() => matches.list(user, db)),
    outcome(() => matches.one(user, db, match_id)),
    outcome(() => profile.mine(user, db)),
    outcome(() => roll.applications(secretary, db)),
    outcome(() => roll.my_application(user, db)),
    outcome(() => warnings.board(user, db)),
  )

  db.envelopes.put(owner_id, envelope)
  after = (
    outcome(() => account.me(user, db)),
    outcome(() => brokers.list(user, db)),
    outcome(() => complaints.mine(user, db, now)),
    outcome(() => matches.list(user, db)),
    outcome(() => matches.one(user, db, match_id)),
    outcome(() => profile.mine(user, db)),
    outcome(() => roll.applications(secretary, db)),
    outcome(() => roll.my_application(user, db)),
    outcome(() => warnings.board(user, db)),
  )

  proof_only(identical(before, after))
}

// A refusal could give a secret away too, so it's compared.
type Outcome<T, E> = replied(T) | refused(E)

fn outcome<T, E>(query: fn() -> T fails E) -> Outcome<T, E> {
  :replied(query() catch refusal { return :refused(refusal) })
}
