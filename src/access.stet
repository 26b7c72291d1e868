// Who may see and do what. An export that takes `Staff` is for the secretary. Every other one asks
// here, and doesn't test the user itself.
import calls
import server/backend { User }
import ./roles
import ./state { State }

// Refuses anyone but the secretary and the owners on the roll.
pub fn check_in_union(db: State, user: User) {
  claim succeeds == (roles.is_secretary(user.role) or db.owners.has(user.id))

  if not roles.is_secretary(user.role) { check_is_owner(db, user) }
}

pub fn check_is_owner(db: State, user: User) {
  claim succeeds == db.owners.has(user.id)

  // The page answers this code with the form to apply.
  if not db.owners.has(user.id) {
    fail calls.forbidden("That's only for owners on the union's roll.").with_code("not_on_roll")
  }
}
