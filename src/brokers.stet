// The union's list of brokers. Only the secretary adds to it, since a broker who appeared whenever
// someone complained would give that complaint away.
import calls { Edit, Seen }
import server/backend { Staff, User }
import ../share/phone { Phone }
import ./access
import ./rows
import ./rows { Listing }
import ./state { State }

pub type Broker = rows.Broker

// The secretary's spelling is used in place of an owner's.
pub fn as_listed(db: State, broker: Broker) -> Broker {
  db.brokers.get(broker.phone.digits)?.broker else broker
}

export query list(user: User, db: State) -> List<Broker> {
  access.check_in_union(db, user)
  db.brokers.all().map(row => row.value().broker)
}

export mutation add(_: Staff, edit db: State, broker: Broker) {
  if db.brokers.get(broker.phone.digits) is some(listed) {
    fail calls.invalid("That number is already listed, for {listed.broker.name}.", field: "phone")
  }

  db.brokers.insert(broker.phone.digits, Listing { broker })
}

// The number can't be corrected, since complaints are matched by it.
export mutation correct(_: Staff, edit db: State, phone: Phone, change: Edit<Broker>) -> Broker {
  saved =
    db.brokers.get(phone.digits)?.broker else fail calls.not_found("That broker has been removed.")
  corrected = Broker { ..change.over(saved), phone }
  db.brokers.put(phone.digits, Listing { broker: corrected })
  corrected
}

export mutation remove(_: Staff, edit db: State, seen: Seen<Broker>) {
  saved = db.brokers.get(seen.value.phone.digits)?.broker else return
  seen.check_unchanged(saved)
  db.brokers.remove(saved.phone.digits)
}
