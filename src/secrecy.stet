// Proofs that sealed complaints make no difference to what anyone else is sent. Nothing calls them.
// `people.set_disabled` has a claim of its own. Any other export that isn't here can't reach a
// sealed complaint at all, as main.stet claims.
import calls { Edit, Seen }
import server/backend { Now, Staff, Tx, User }
import ../share/headings { Heading }
import ./account
import ./brokers
import ./complaints
import ./demands
import ./letterhead
import ./letters
import ./matches
import ./people
import ./profile
import ./roll
import ./rows { Details, Envelope }
import ./state { State }
import ./warnings

// This runs each query, gives another owner any envelope at all, and runs each again.
pub fn sealed_complaints_change_no_reply(
  edit db: State,
  user: User,
  secretary: Staff,
  now: Now,
  match_id: Int,
  letter_id: Text,
  owner_id: Text,
  envelope: Envelope,
) -> ProofOnly<Bool> fails nothing {
  claim result

  if owner_id == user.id { return proof_only(true) }
  before = (
    outcome(() => account.me(user, db)),
    outcome(() => brokers.list(user, db)),
    outcome(() => complaints.mine(user, db, now)),
    outcome(() => demands.of_match(user, db, now, match_id)),
    outcome(() => demands.overview(user, db, now)),
    outcome(() => letterhead.current(secretary, db)),
    outcome(() => letters.one(user, db, match_id, letter_id)),
    outcome(() => matches.list(user, db)),
    outcome(() => matches.one(user, db, match_id)),
    outcome(() => profile.mine(user, db)),
    outcome(() => roll.applications(secretary, db)),
    outcome(() => roll.my_application(user, db)),
    outcome(() => warnings.board(user, db)),
  )

  db.put_envelope(owner_id, envelope)
  after = (
    outcome(() => account.me(user, db)),
    outcome(() => brokers.list(user, db)),
    outcome(() => complaints.mine(user, db, now)),
    outcome(() => demands.of_match(user, db, now, match_id)),
    outcome(() => demands.overview(user, db, now)),
    outcome(() => letterhead.current(secretary, db)),
    outcome(() => letters.one(user, db, match_id, letter_id)),
    outcome(() => matches.list(user, db)),
    outcome(() => matches.one(user, db, match_id)),
    outcome(() => profile.mine(user, db)),
    outcome(() => roll.applications(secretary, db)),
    outcome(() => roll.my_application(user, db)),
    outcome(() => warnings.board(user, db)),
  )

  proof_only(identical(before, after))
}

// The rest make a write twice, the second time with any envelope at all for another owner.
fn with_envelope(db: State, owner_id: Str, envelope: Envelope) -> State {
  var other = copy db
  other.put_envelope(owner_id, envelope)
  other
}

pub fn amending_tells_nothing(
  edit db: State,
  edit tx: Tx,
  user: User,
  number: Int,
  change: Edit<Details>,
  owner_id: Text,
  envelope: Envelope,
) -> ProofOnly<Bool> fails nothing {
  claim result

  if owner_id == user.id { return proof_only(true) }
  var other = with_envelope(db, owner_id, envelope)
  first = outcome(() => complaints.amend(user, edit db, edit tx, number, change))

  // allow(lost-edit): only what it gives is compared.
  second = outcome(() => complaints.amend(user, edit other, edit tx, number, change))
  proof_only(
    identical(first, second) and identical(db.sealed().row(user.id), other.sealed().row(user.id))
  )
}

pub fn withdrawing_tells_nothing(
  edit db: State,
  user: User,
  number: Int,
  seen: Seen<Details>,
  owner_id: Text,
  envelope: Envelope,
) -> ProofOnly<Bool> fails nothing {
  claim result

  if owner_id == user.id { return proof_only(true) }
  var other = with_envelope(db, owner_id, envelope)
  first = outcome(() => complaints.withdraw(user, edit db, number, seen))

  // allow(lost-edit): only what it gives is compared.
  second = outcome(() => complaints.withdraw(user, edit other, number, seen))
  proof_only(
    identical(first, second) and identical(db.sealed().row(user.id), other.sealed().row(user.id))
  )
}

// A filing may complete a match, and the claims on `file` say what its reply then gives.
pub fn refusing_to_file_tells_nothing(
  edit db: State,
  edit tx: Tx,
  user: User,
  broker: complaints.BrokerChoice,
  heading: Heading,
  details: Details,
  owner_id: Text,
  envelope: Envelope,
) -> ProofOnly<Bool> fails nothing {
  claim result

  if owner_id == user.id { return proof_only(true) }
  var other = with_envelope(db, owner_id, envelope)
  first = outcome(() => {
    _ = complaints.file(user, edit db, edit tx, broker, heading, details)
  })

  // allow(lost-edit): only what it gives is compared.
  second = outcome(() => {
    _ = complaints.file(user, edit other, edit tx, broker, heading, details)
  })

  proof_only(identical(first, second))
}

// A refusal could give a secret away too, so it's compared.
type Outcome<T, E> = replied(T) | refused(E)

fn outcome<T, E>(query: fn() -> T fails E) -> Outcome<T, E> {
  :replied(query() catch refusal { return :refused(refusal) })
}
