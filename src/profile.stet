// An owner's own entry on the roll: how to reach them, and their trucks.
import calls { Edit }
import server/backend { User }
import ../share/registration { Registration }
import ./access
import ./rows
import ./rows { Owner }
import ./state { State }

pub type Contact = rows.Contact

pub data Profile { name: Text, card: Int, contact: Contact, trucks: List<Registration> }

// This is none for someone who isn't on the roll.
pub fn profile_of(db: State, id: Str) -> Profile? {
  Owner { name, card, contact, .. } = try db.owners.get(id)
  plates = db.trucks.all_with_key(it => it.owner, id).keys()
  trucks =
    plates.map(plate => Registration.read(plate) else panic("it was read before it was saved"))
  Profile { name, card, contact, trucks }
}

export query mine(user: User, db: State) -> Profile? { profile_of(db, user.id) }

export mutation set_contact(user: User, edit db: State, change: Edit<Contact>) -> Contact {
  var owner = access.owner(db, user)
  owner.contact = change.over(owner.contact)
  db.owners.put(user.id, owner)
  owner.contact
}

export mutation add_truck(user: User, edit db: State, truck: Registration) {
  _ = access.owner(db, user)
  if db.trucks.get(truck.plate) is some(owner_id) and owner_id != user.id {
    fail calls.invalid(
      "That truck is on another member's list. If it's yours now, tell the secretary.",
      field: "truck",
    )
  }

  db.trucks.put(truck.plate, user.id)
}

// A complaint keeps its own copy of the plate, so this changes none.
export mutation remove_truck(user: User, edit db: State, truck: Registration) {
  access.check_may_remove_truck(db, user, truck)
  db.trucks.remove(truck.plate)
}
