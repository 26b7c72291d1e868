// An owner's own entry on the roll: how to reach them, and their trucks.
import calls { Edit }
import server/backend { User }
import ../share/registration { Registration }
import ./access
import ./roll_rules { most_trucks }
import ./rows
import ./rows { Owner }
import ./state { State }

pub type Contact = rows.Contact

pub data Profile { name: Text, card: Int, contact: Contact, trucks: List<Registration> }

// This is none for someone who isn't on the roll.
pub fn profile_of(db: State, id: Str) -> Profile? {
  Owner { name, card, contact, .. } = try db.owners.get(id)
  plates = db.trucks.all_with_key(it => it.owner, id).keys()
  trucks =
    plates.map(plate => Registration.read(plate) else panic("it was read before it was saved"))
  Profile { name, card, contact, trucks }
}

export query mine(user: User, db: State) -> Profile? { profile_of(db, user.id) }

export mutation set_contact(user: User, edit db: State, change: Edit<Contact>) -> Contact {
  var owner = access.owner(db, user)
  owner.contact = change.over(owner.contact)
  db.owners.put(user.id, owner)
  owner.contact
}

export mutation add_truck(user: User, edit db: State, truck: Registration) {
  _ = access.owner(db, user)
  owner_id = db.trucks.get(truck.plate) else return list_new_truck(edit db, user.id, truck)
  if owner_id != user.id {
    fail calls.invalid(
      "That truck is on another member's list. If it's yours now, tell the secretary.",
      field: "truck",
    )
  }
}

pub fn list_new_truck(edit db: State, owner_id: Text, truck: Registration) {
  if db.trucks.count_by(it => it.owner, owner_id) >= most_trucks {
    fail calls.invalid(
      "You have {most_trucks.with_commas()} trucks listed. Remove one first.",
      field: "truck",
    )
  }

  db.trucks.insert(truck.plate, owner_id)
}

// A complaint keeps its own copy of the plate, so this changes none.
export mutation remove_truck(user: User, edit db: State, truck: Registration) {
  access.check_may_remove_truck(db, user, truck)
  db.trucks.remove(truck.plate)
}
