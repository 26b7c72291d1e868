// What `State.rules` asks of a change to demands. This shares none of the mutations' code, so that
// it catches a slip there.
import server/saved_state { Tx }
import ./roles
import ./state { State }

// A proposal's broker follows the list, which only the secretary changes.
pub fn secretary_proposes(before: State, after: State, tx: Tx) -> Bool {
  is_secretary = roles.is_secretary(tx.role)
  after.proposals.all_changes(before.proposals, (id, was, now) => {
    new = now else return is_secretary
    earlier = was else return is_secretary and after.matches.has(id)
    (new.id, new.message, new.pay_by) == (earlier.id, earlier.message, earlier.pay_by)
      and (is_secretary or new.broker == earlier.broker)
  })
}

// So a new proposal can't inherit the signatures on an earlier one.
pub fn answers_are_own(before: State, after: State, tx: Tx) -> Bool {
  after.proposals.all_changes(before.proposals, (id, was, now) => {
    new = now else return true
    earlier = was else return new.answers.size == 0
    is_let_in = after.latecomers.get((id, tx.user_id)) is (none | some(:admitted))
    earlier.answers.all((owner_id, _) => new.answers.has(owner_id))
      and new.answers.all((owner_id, answer) => {
        earlier.answers.get(owner_id) == answer or (owner_id == tx.user_id and is_let_in)
      })
  })
}
