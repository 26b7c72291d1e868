// What the server saves, and the rules that it follows. Rows are held in memory, and each change is
// synced to a log on disk before the reply is sent.
import server/members
import server/private_rows { Private }
import server/saved_state
import server/store
import ./roles
import ./roles { Role }
import ./rows { Applicant, CardNumber, Envelope, Listing, Name, Owner }

pub type State {
  pub names: store.Table<Text, Name> = store.Table(),  // by account id
  pub applicants: store.Table<Text, Applicant> = store.Table(),  // by account id
  pub owners: store.Table<Text, Owner, store.InMemory, OwnerIndexes> = store.Table(),  // likewise

  // The id of each truck's owner, by its plate.
  pub trucks: store.Table<Text, Text, store.InMemory, TruckIndexes> = store.Table(),

  pub brokers: store.Table<Text, Listing> = store.Table(),              // by phone number
  pub envelopes: store.Table<Text, Private<Envelope>> = store.Table(),  // by owner id
}

pub State is store.Tables

pub data OwnerIndexes { card: store.Index<CardNumber> }

pub OwnerIndexes is store.Indexes<Text, Owner> {
  fn add_keys(edit self, _id: Text, owner: Owner) { @card.add_unique(owner.card) }
}

pub data TruckIndexes { owner: store.Index<Text> }

pub TruckIndexes is store.Indexes<Text, Text> {
  fn add_keys(edit self, _plate: Text, owner_id: Text) { @owner.add(owner_id) }
}

pub const database = saved_state.Database<State>.new()

// Users sign in with an email address that they've shown is theirs. Their session is in a cookie.
pub const store_options: saved_state.Options = saved_state.Options {
  members: members.Options {
    token_transport: :cookie,
    names: :confirmed_emails,
    // So that a secretary whose term has ended can be demoted by the next one.
    top_role: Role.secretary.rank(),
  },
}

pub State is saved_state.Stored {
  keeps_members = true
  keeps_jobs = true
  staff_role = Role.secretary.rank()

  // This runs after every change, whichever mutation, job or sign-up made it. If a rule is broken,
  // nothing is saved.
  fn rules(before: State, after: State, edit tx: saved_state.Tx) {
    // A new table won't compile until it's listed here.
    State { names, applicants, owners, trucks, brokers, envelopes } = after
    is_secretary = roles.is_secretary(tx.role)

    only_own_name = names.all_changes(before.names, (id, _, _) => id == tx.user_id or is_secretary)
    tx.guard_rule("only the secretary can set someone else's name", only_own_name)

    only_own_application =
      applicants.all_changes(before.applicants, (id, _, _) => id == tx.user_id or is_secretary)
    tx.guard_rule("only the secretary can change someone else's application", only_own_application)

    roll_by_secretary = owners.all_changes(before.owners, (id, old_owner, new_owner) => {
      is_secretary or (id == tx.user_id and differs_only_in_contact(old_owner, new_owner))
    })

    tx.guard_rule("only the secretary enrols, suspends or restores an owner", roll_by_secretary)

    // The index keeps two accounts from having one card at once. This keeps a card from moving to a
    // second account, whose complaints would count as another voice.
    cards_stay = owners.all_changes(before.owners, (_, old_owner, new_owner) => {
      old_owner is none or new_owner?.card == old_owner?.card
    })

    tx.guard_rule("a union card stays with its account", cards_stay)

    only_own_trucks = trucks.all_changes(before.trucks, (_, old_owner, new_owner) => {
      is_secretary
        or ((old_owner else tx.user_id) == tx.user_id and (new_owner else tx.user_id) == tx.user_id)
    })

    tx.guard_rule("only the secretary can change someone else's trucks", only_own_trucks)

    brokers_by_secretary = brokers.all_changes(before.brokers, (_, _, _) => is_secretary)
    tx.guard_rule("only the secretary changes the broker list", brokers_by_secretary)

    only_own_envelope = envelopes.all_changes(before.envelopes, (id, _, stored) => {
      id == tx.user_id and stored?.owner == id and owners.has(id)
    })

    tx.guard_rule("only its owner changes a sealed complaint", only_own_envelope)
  }
}

fn differs_only_in_contact(old_owner: Owner?, new_owner: Owner?) -> Bool {
  old_owner is some(was) and new_owner is some(now) and now == Owner { ..was, contact: now.contact }
}
