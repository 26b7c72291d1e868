// What's proved of every change to a broker's name and town. None of this is ever run, and it uses
// none of the mutations' code.
import ./rows { Broker }
import ./state { State }

// How the board, a proposal's card or a new letter gives this broker.
pub spec fn as_shown(db: State, broker: Broker) -> Broker {
  db.brokers.row(broker.phone.digits)?.broker else broker
}

// A warning or a proposal goes on showing the same name and town, until a change does nothing but
// list its broker, as a secretary does in adding or correcting one.
pub spec fn names_stay(before: State, after: State) -> Bool {
  in_warnings = every id: Int {
    if before.warnings.row(id) is some(was) and after.warnings.row(id) is some(now) {
      not before.matches.has(id) or keeps_name(before, after, was.broker, now.broker)
    }
  }

  in_warnings and every id: Int {
    if before.proposals.row(id) is some(was) and after.proposals.row(id) is some(now) {
      keeps_name(before, after, was.broker, now.broker)
    }
  }
}

spec fn keeps_name(before: State, after: State, was: Broker, now: Broker) -> Bool {
  was.phone != now.phone
    or as_shown(after, now) == as_shown(before, was)
    or (after.differs_only_in_brokers(before) and after.brokers.has(now.phone.digits))
}
