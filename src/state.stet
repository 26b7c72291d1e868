// What the server saves, and the rules that it follows. Rows are held in memory, and each change is
// synced to a log on disk before the reply is sent.
import time { Date }
import server/members
import server/private_rows { Private }
import server/saved_state
import server/store
import ../share/calendar { day_in_india }
import ./match_rules
import ./roles
import ./roles { Role }
import ./rows {
  Admission, Applicant, CardNumber, Envelope, Listing, Match, Name, Owner, Report, Warning,
}

pub type State {
  pub names: store.Table<Text, Name> = store.Table(),  // by account id
  pub applicants: store.Table<Text, Applicant> = store.Table(),  // by account id
  pub owners: store.Table<Text, Owner, store.InMemory, OwnerIndexes> = store.Table(),  // likewise

  // The id of each truck's owner, by its plate.
  pub trucks: store.Table<Text, Text, store.InMemory, TruckIndexes> = store.Table(),

  pub brokers: store.Table<Text, Listing> = store.Table(),              // by phone number
  pub envelopes: store.Table<Text, Private<Envelope>> = store.Table(),  // by owner id

  // These are numbered from 1. An id from `tx.new_id` would count the sealed complaints in between.
  pub matches: store.Table<Int, Private<Match>, store.InMemory, MatchIndexes> = store.Table(),
  pub warnings: store.Table<Int, Warning> = store.Table(),  // by match id

  // By match id and owner id, for just those who joined after a warning.
  pub latecomers: store.Table<(Int, Text), Admission> = store.Table(),

  // The day that a matched complaint was settled, by its owner's id and its number.
  pub settlements: store.Table<(Text, Int), Date> = store.Table(),
}

pub State is store.Tables

pub data OwnerIndexes { card: store.Index<CardNumber> }

pub OwnerIndexes is store.Indexes<Text, Owner> {
  fn add_keys(edit self, _id: Text, owner: Owner) { @card.add_unique(owner.card) }
}

pub data TruckIndexes { owner: store.Index<Text> }

pub TruckIndexes is store.Indexes<Text, Text> {
  fn add_keys(edit self, _plate: Text, owner_id: Text) { @owner.add(owner_id) }
}

// A match has several owners, so its row is in this name, which is no account's id.
pub const match_keeper = "the union"

pub data MatchIndexes { owner: store.Index<Text>, topic: store.Index<(Text, Text)> }

pub MatchIndexes is store.Indexes<Int, Private<Match>> {
  fn add_keys(edit self, _id: Int, stored: Private<Match>) {
    @topic.add(stored.read_for_index(@topic).topic().key())
    owner_ids = stored.read_for_index(@owner).entries.map(entry => entry.report.owner_id)
    for owner_id in Set.of(owner_ids) { @owner.add(owner_id) }
  }
}

// Whether this account's complaints count toward a match.
pub fn State.has_voice(self, id: Str) -> Bool { @owners.get(id)?.is_suspended == false }

pub fn State.settled_on(self, report: Report) -> Date? {
  @settlements.get((report.owner_id, report.complaint.number))
}

pub fn State.admission(self, match_id: Int, owner_id: Str) -> Admission {
  @latecomers.get((match_id, owner_id)) else :admitted
}

pub const database = saved_state.Database<State>.new()

// Users sign in with an email address that they've shown is theirs. Their session is in a cookie.
pub const store_options: saved_state.Options = saved_state.Options {
  members: members.Options {
    token_transport: :cookie,
    names: :confirmed_emails,
    // So that a secretary whose term has ended can be demoted by the next one.
    top_role: Role.secretary.rank(),
  },
}

pub State is saved_state.Stored {
  keeps_members = true
  keeps_jobs = true
  staff_role = Role.secretary.rank()

  // This runs after every change, whichever mutation, job or sign-up made it. If a rule is broken,
  // nothing is saved.
  fn rules(before: State, after: State, edit tx: saved_state.Tx) {
    // A new table won't compile until it's listed here.
    State {
      names,
      applicants,
      owners,
      trucks,
      brokers,
      envelopes,
      matches,
      warnings,
      latecomers,
      settlements,
    } = after

    is_secretary = roles.is_secretary(tx.role)

    only_own_name = names.all_changes(before.names, (id, _, _) => id == tx.user_id or is_secretary)
    tx.guard_rule("only the secretary can set someone else's name", only_own_name)

    only_own_application =
      applicants.all_changes(before.applicants, (id, _, _) => id == tx.user_id or is_secretary)
    tx.guard_rule("only the secretary can change someone else's application", only_own_application)

    roll_by_secretary = owners.all_changes(before.owners, (id, old_owner, new_owner) => {
      is_secretary or (id == tx.user_id and differs_only_in_contact(old_owner, new_owner))
    })

    tx.guard_rule("only the secretary enrols, suspends or restores an owner", roll_by_secretary)

    // The index keeps two accounts from having one card at once. This keeps a card from moving to a
    // second account, whose complaints would count as another voice.
    cards_stay = owners.all_changes(before.owners, (_, old_owner, new_owner) => {
      old_owner is none or new_owner?.card == old_owner?.card
    })

    tx.guard_rule("a union card stays with its account", cards_stay)

    only_own_trucks = trucks.all_changes(before.trucks, (_, old_owner, new_owner) => {
      is_secretary
        or ((old_owner else tx.user_id) == tx.user_id and (new_owner else tx.user_id) == tx.user_id)
    })

    tx.guard_rule("only the secretary can change someone else's trucks", only_own_trucks)

    brokers_by_secretary = brokers.all_changes(before.brokers, (_, _, _) => is_secretary)
    tx.guard_rule("only the secretary changes the broker list", brokers_by_secretary)

    only_own_envelope = envelopes.all_changes(before.envelopes, (id, _, stored) => {
      stored?.owner == id
        and owners.has(id)
        and (id == tx.user_id or match_rules.only_moves_to_match(before, after, id))
    })

    tx.guard_rule("only its owner changes a sealed complaint", only_own_envelope)

    only_own_settlements =
      settlements.all_changes(before.settlements, (key, _, _) => key.0 == tx.user_id)
    tx.guard_rule("only its owner says that a complaint is settled", only_own_settlements)

    entries_stay =
      matches.all_changes(before.matches, (_, was, now) => match_rules.keeps_entries(was, now))
    tx.guard_rule("a matched complaint is never changed or removed", entries_stay)

    today = day_in_india(tx.now)
    three_agree = matches.all_changes(before.matches, (_, was, now) => {
      match_rules.has_quorum(after, was, now, today)
    })

    tx.guard_rule("a complaint is opened only when three owners agree", three_agree)

    only_filed = matches.all_changes(before.matches, (_, was, now) => {
      match_rules.adds_only_filed(before, was, now, tx.user_id)
    })

    tx.guard_rule("a match has only what its owners filed", only_filed)

    warned_by_secretary =
      warnings.all_changes(before.warnings, (id, _, _) => is_secretary and matches.has(id))
    tx.guard_rule(
      "only the secretary publishes a warning, and only about a match",
      warned_by_secretary,
    )

    names_nobody = warnings.all_changes(before.warnings, (id, _, warning) => {
      match_rules.names_no_owner(after, matches.get(id), warning)
    })

    tx.guard_rule("a warning names no owner", names_nobody)

    latecomers_wait = matches.all_changes(before.matches, (id, was, now) => {
      not before.warnings.has(id)
        or match_rules.new_owners(was, now)
          .all(owner_id => after.admission(id, owner_id) is :waiting)
    })

    admitted_by_secretary = latecomers.all_changes(before.latecomers, (_, was, now) => {
      is_secretary or (was is none and now == :waiting)
    })

    tx.guard_rule(
      "after a warning, only the secretary admits an owner",
      latecomers_wait and admitted_by_secretary,
    )
  }
}

fn differs_only_in_contact(old_owner: Owner?, new_owner: Owner?) -> Bool {
  old_owner is some(was) and new_owner is some(now) and now == Owner { ..was, contact: now.contact }
}
