// What the server saves, and the rules that it follows. Rows are held in memory, and each change is
// synced to a log on disk before the reply is sent.
import server/members
import server/saved_state
import server/store
import ./roles
import ./roles { Role }
import ./rows { Listing, Name }

pub type State {
  pub names: store.Table<Text, Name> = store.Table(),       // by account id
  pub brokers: store.Table<Text, Listing> = store.Table(),  // by phone number
}

pub State is store.Tables

pub const database = saved_state.Database<State>.new()

// Users sign in with an email address that they've shown is theirs. Their session is in a cookie.
pub const store_options: saved_state.Options = saved_state.Options {
  members: members.Options {
    token_transport: :cookie,
    names: :confirmed_emails,
    // So that a secretary whose term has ended can be demoted by the next one.
    top_role: Role.secretary.rank(),
  },
}

pub State is saved_state.Stored {
  keeps_members = true
  keeps_jobs = true
  staff_role = Role.secretary.rank()

  // This runs after every change, whichever mutation, job or sign-up made it. If a rule is broken,
  // nothing is saved.
  fn rules(before: State, after: State, edit tx: saved_state.Tx) {
    // A new table won't compile until it's listed here.
    State { names, brokers } = after
    is_secretary = roles.is_secretary(tx.role)

    only_own_name = names.all_changes(before.names, (id, _, _) => id == tx.user_id or is_secretary)
    tx.guard_rule("only the secretary can set someone else's name", only_own_name)

    brokers_by_secretary = brokers.all_changes(before.brokers, (_, _, _) => is_secretary)
    tx.guard_rule("only the secretary changes the broker list", brokers_by_secretary)
  }
}
