// What `State.rules` asks of a change to the union's lists of people and trucks.
import server/saved_state { Tx }
import ./roles
import ./rows { Owner }
import ./state { State }

fn may_act_for(tx: Tx, account_id: Str) -> Bool {
  account_id == tx.user_id or roles.is_secretary(tx.role)
}

pub fn names_are_own(before: State, after: State, tx: Tx) -> Bool {
  after.names.all_changes(before.names, (id, _, _) => may_act_for(tx, id))
}

pub fn applications_are_own(before: State, after: State, tx: Tx) -> Bool {
  after.applicants.all_changes(before.applicants, (id, _, _) => may_act_for(tx, id))
}

// All that an owner may change in their own entry is how to reach them.
pub fn secretary_keeps_roll(before: State, after: State, tx: Tx) -> Bool {
  after.owners.all_changes(before.owners, (id, was, now) => {
    roles.is_secretary(tx.role) or (id == tx.user_id and differs_only_in_contact(was, now))
  })
}

fn differs_only_in_contact(old_owner: Owner?, new_owner: Owner?) -> Bool {
  old_owner is some(was) and new_owner is some(now) and now == Owner { ..was, contact: now.contact }
}

// The index keeps two accounts from having one card at once. This keeps a card from moving to a
// second account, whose complaints would count as another voice.
pub fn cards_stay(before: State, after: State) -> Bool {
  after.owners.all_changes(before.owners, (_, was, now) => was is none or now?.card == was?.card)
}

pub fn trucks_are_own(before: State, after: State, tx: Tx) -> Bool {
  after.trucks.all_changes(before.trucks, (_, old_owner, new_owner) => {
    may_act_for(tx, old_owner else tx.user_id) and may_act_for(tx, new_owner else tx.user_id)
  })
}

// Every warning is checked against all of its owners' trucks, so one owner with no limit could make
// that fail. This is far more than a large fleet has.
pub const most_trucks = 1_000

pub fn fleets_fit(before: State, after: State) -> Bool {
  after.trucks.all_new_values(
    before.trucks,
    owner_id => copy owner_id,
    owner_id => after.trucks.count_by(it => it.owner, owner_id) <= most_trucks,
  )
}
