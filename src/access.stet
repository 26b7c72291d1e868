// Who may see and do what. An export that takes `Staff` is for the secretary. Every other one asks
// here, and doesn't test the user itself.
import calls
import server/backend { User }
import server/private_rows
import ../share/registration { Registration }
import ./roles
import ./rows { Envelope, Owner }
import ./state { State }

// Refuses anyone but the secretary and the owners on the roll.
pub fn check_in_union(db: State, user: User) {
  claim succeeds == (roles.is_secretary(user.role) or db.owners.has(user.id))

  if not roles.is_secretary(user.role) { _ = owner(db, user) }
}

// Returns the user's own entry on the roll, and refuses anyone who has none.
pub fn owner(db: State, user: User) -> Owner {
  claim succeeds == db.owners.has(user.id)

  // The page answers this code with the form to apply.
  db.owners.get(user.id)
    else fail calls.forbidden("That's only for owners on the union's roll.")
      .with_code("not_on_roll")
}

// The secretary may remove anyone's, for when a truck has been sold or wrongly claimed.
pub fn check_may_remove_truck(db: State, user: User, truck: Registration) {
  check_in_union(db, user)
  if db.trucks.get(truck.plate) != user.id and not roles.is_secretary(user.role) {
    fail calls.not_found("That truck isn't on your list.")
  }
}

// The only way for a query to read sealed complaints. The secretary has no other.
pub fn own_envelope(db: State, user: User) -> Envelope {
  claim before private_rows.read_as(reader_id) { reader_id == user.id }

  _ = owner(db, user)
  stored = db.envelopes.get(user.id) else return Envelope {}
  stored.read(private_rows.read_as(user.id)) else panic("an envelope is saved under its owner's id")
}
