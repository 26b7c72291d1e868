// What `State.rules` asks of a change to the list of brokers. That a listing names no owner behind
// its broker's warning is a rule about the warning, in warning_rules.stet.
import server/saved_state { Tx }
import ./roles
import ./state { State }

pub fn secretary_keeps_brokers(before: State, after: State, tx: Tx) -> Bool {
  after.brokers.all_changes(before.brokers, (_, _, _) => roles.is_secretary(tx.role))
}
