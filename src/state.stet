// What the server saves, and the rules that it follows. Rows are held in memory, and each change is
// synced to a log on disk before the reply is sent.
import time { Date }
import server/members
import server/private_rows { Private }
import server/saved_state
import server/store
import ../share/calendar { day_in_india }
import ./broker_claims
import ./broker_rules
import ./demand_claims
import ./demand_rules
import ./match_claims
import ./match_rules
import ./payment_claims
import ./payment_rules
import ./roll_rules
import ./roles
import ./roles { Role }
import ./rows {
  Admission, Applicant, CardNumber, Envelope, Ledger, Letter, Listing, Match, Name, Office, Owner,
  Proposal, Report, Warning,
}
import ./warning_rules

pub type State {
  pub names: store.Table<Text, Name> = store.Table(),  // by account id
  pub applicants: store.Table<Text, Applicant> = store.Table(),  // by account id
  pub owners: store.Table<Text, Owner, store.InMemory, OwnerIndexes> = store.Table(),  // likewise

  // The id of each truck's owner, by its plate.
  pub trucks: store.Table<Text, Text, store.InMemory, TruckIndexes> = store.Table(),

  pub brokers: store.Table<Text, Listing> = store.Table(),  // by phone number

  // By owner id. Even which rows there are is a secret, so main.stet lists who may call `sealed`.
  envelopes: store.Table<Text, Private<Envelope>> = store.Table(),

  // These are numbered from 1. An id from `tx.new_id` would count the sealed complaints in between.
  pub matches: store.Table<Int, Private<Match>, store.InMemory, MatchIndexes> = store.Table(),
  pub warnings: store.Table<Int, Warning> = store.Table(),  // by match id

  // By match id and owner id, for just those who were made to wait. Anyone else in a match is in.
  pub latecomers: store.Table<(Int, Text), Admission> = store.Table(),

  // The day that a matched complaint was settled, by its owner's id and its number.
  pub settlements: store.Table<(Text, Int), Date> = store.Table(),
  pub ledgers: store.Table<(Text, Int), Ledger> = store.Table(),  // likewise

  pub proposals: store.Table<Int, Proposal> = store.Table(),  // by match id

  // By match id, and then numbered from 1. Like a match, each is in the name of `match_keeper`.
  pub letters: store.Table<(Int, Int), Private<Letter>> = store.Table(),

  pub office: Office = Office {},
}

pub State is store.Tables

// Nothing else in this file may read the table.
pub fn State.sealed(self) -> read store.Table<Text, Private<Envelope>> { @envelopes }

pub fn State.put_envelope(edit self, owner_id: Str, take envelope: Envelope) {
  @envelopes.put(owner_id, Private(owner_id, envelope))
}

pub spec fn State.differs_only_in_envelopes(self, was: State) -> Bool {
  identical(self, State { ..was, envelopes: @envelopes })
}

pub spec fn State.differs_only_by_matching(self, was: State) -> Bool {
  identical(self, State {
    ..was,
    envelopes: @envelopes,
    matches: @matches,
    latecomers: @latecomers,
  })
}

pub spec fn State.differs_only_in_brokers(self, was: State) -> Bool {
  identical(self, State { ..was, brokers: @brokers })
}

pub spec fn State.differs_only_in_office(self, was: State) -> Bool {
  identical(self, State { ..was, office: @office })
}

pub spec fn State.with_no_letterhead(self) -> State { State { ..self, office: Office {} } }

pub data OwnerIndexes { card: store.Index<CardNumber> }

pub OwnerIndexes is store.Indexes<Text, Owner> {
  fn add_keys(edit self, _id: Text, owner: Owner) { @card.add_unique(owner.card) }
}

pub data TruckIndexes { owner: store.Index<Text> }

pub TruckIndexes is store.Indexes<Text, Text> {
  fn add_keys(edit self, _plate: Text, owner_id: Text) { @owner.add(owner_id) }
}

// A match has several owners, so its row is in this name, which is no account's id.
pub const match_keeper = "the union"

pub data MatchIndexes { owner: store.Index<Text>, topic: store.Index<(Text, Text)> }

pub MatchIndexes is store.Indexes<Int, Private<Match>> {
  fn add_keys(edit self, _id: Int, stored: Private<Match>) {
    spec found = stored.read_for_index(old @topic)
    claim every key: (Text, Text) {
      @topic.has(key) == ((old @topic).has(key) or key == found.topic().key())
    }

    claim every id: Text {
      @owner.has(id)
        == ((old @owner).has(id) or any entry in found.entries { entry.report.owner_id == id })
    }

    @topic.add(stored.read_for_index(@topic).topic().key())
    owner_ids = stored.read_for_index(@owner).entries.map(entry => entry.report.owner_id)
    distinct = Set.of(owner_ids)
    for owner_id in distinct {
      invariant every id: Text {
        @owner.has(id) == ((old @owner).has(id) or (owner_ids.has(id) and not _rest.has(id)))
      }

      @owner.add(owner_id)
    }
  }
}

// Whether this account's complaints count toward a match.
pub fn State.has_voice(self, id: Str) -> Bool { @owners.get(id)?.is_suspended == false }

pub fn State.settled_on(self, report: Report) -> Date? {
  @settlements.get((report.owner_id, report.complaint.number))
}

pub fn State.ledger(self, report: Report) -> Ledger { @ledgers.get(report.key()) else Ledger {} }

// What's still owed on a matched complaint.
pub fn State.balance(self, report: Report) -> Int {
  amount = report.complaint.details.amount else return 0
  if @settled_on(report) is not none { return 0 }
  amount - @ledger(report).paid()
}

pub fn State.admission(self, match_id: Int, owner_id: Str) -> Admission {
  @latecomers.get((match_id, owner_id)) else :admitted
}

pub proof fn a_new_union_has_only_owners_complaints() {
  claim match_claims.are_all_by_owners(State {})
}

pub const database = saved_state.Database<State>.new()

// Users sign in with an email address that they've shown is theirs. Their session is in a cookie.
pub const store_options: saved_state.Options = saved_state.Options {
  members: members.Options {
    token_transport: :cookie,
    names: :confirmed_emails,
    // So that a secretary whose term has ended can be demoted by the next one.
    top_role: Role.secretary.rank(),
  },
}

pub State is saved_state.Stored {
  keeps_members = true
  keeps_jobs = true
  staff_role = Role.secretary.rank()

  // This runs after every change, whichever mutation, job or sign-up made it. If a rule is broken,
  // nothing is saved. One that says `proved require` is also proved for every mutation. Each
  // subject has its rules in a file that ends in _rules.stet, and its claims in one that ends in
  // _claims.stet.
  fn rules(before: State, after: State, edit tx: saved_state.Tx) {
    // A new table won't compile until it's listed here, and given a rule below.
    State {
      names: _,
      applicants: _,
      owners: _,
      trucks: _,
      brokers: _,
      envelopes: _,
      matches: _,
      warnings: _,
      latecomers: _,
      settlements: _,
      ledgers: _,
      proposals: _,
      letters: _,
      office: _,
    } = after

    // ## The roll

    tx.guard_rule(
      "only the secretary can set someone else's name",
      roll_rules.names_are_own(before, after, tx),
    )

    kept_applications = tx.keeps_rule(
      "only the secretary can change someone else's application",
      roll_rules.applications_are_own(before, after, tx),
    )
    proved require kept_applications

    kept_roll = tx.keeps_rule(
      "only the secretary enrols, suspends or restores an owner",
      roll_rules.secretary_keeps_roll(before, after, tx),
    )
    proved require kept_roll

    kept_cards =
      tx.keeps_rule("a union card stays with its account", roll_rules.cards_stay(before, after))
    proved require kept_cards

    kept_trucks = tx.keeps_rule(
      "only the secretary can change someone else's trucks",
      roll_rules.trucks_are_own(before, after, tx),
    )
    proved require kept_trucks

    kept_fleets =
      tx.keeps_rule("an owner lists at most 1,000 trucks", roll_rules.fleets_fit(before, after))
    proved require kept_fleets

    // ## The list of brokers

    kept_brokers = tx.keeps_rule(
      "only the secretary changes the broker list",
      broker_rules.secretary_keeps_brokers(before, after, tx),
    )
    proved require kept_brokers

    // ## Sealed complaints

    tx.guard_rule(
      "only its owner changes a sealed complaint",
      match_rules.envelopes_are_own(before, after, tx),
    )

    // ## Payments

    kept_settlements = tx.keeps_rule(
      "only its owner says that a complaint is settled",
      payment_rules.settlements_are_own(before, after, tx),
    )
    proved require kept_settlements

    kept_payments = tx.keeps_rule(
      "only its owner records or removes a complaint's payments",
      payment_rules.payments_are_own(before, after, tx),
    )
    proved require kept_payments

    tx.guard_rule(
      "payments are on a matched complaint, and never exceed its amount",
      payment_rules.payments_fit(before, after),
    )

    // ## Matches

    tx.guard_rule(
      "a matched complaint is never changed or removed",
      match_rules.entries_stay(before, after),
    )

    tx.guard_rule(
      "a complaint is opened only when three owners agree",
      match_rules.three_agree(before, after, tx),
    )

    tx.guard_rule(
      "a match has only what its owners filed",
      match_rules.only_filed(before, after, tx),
    )

    tx.guard_rule(
      "a complaint's six months run from the day it was filed",
      match_rules.filing_days_stay(before, after, tx),
    )

    // ## Warnings

    kept_warnings = tx.keeps_rule(
      "only the secretary publishes a warning, and only about a match",
      warning_rules.secretary_warns(before, after, tx),
    )
    proved require kept_warnings

    tx.guard_rule("a warning names no owner", warning_rules.warnings_name_nobody(before, after))
    kept_spellings = tx.keeps_rule(
      "a warning doesn't take its broker's name or town from owners who disagree",
      warning_rules.owners_agree_on_broker(before, after),
    )
    proved require kept_spellings

    // ## Latecomers to a match

    tx.guard_rule(
      "only the secretary admits an owner to an existing match",
      match_rules.latecomers_wait(before, after, tx),
    )

    // ## Demands and the letterhead

    kept_proposals = tx.keeps_rule(
      "only the secretary proposes or ends a demand, and nobody edits one",
      demand_rules.secretary_proposes(before, after, tx),
    )
    proved require kept_proposals

    kept_answers = tx.keeps_rule(
      "nobody answers a demand for another, or before they're let in",
      demand_rules.answers_are_own(before, after, tx),
    )
    proved require kept_answers

    kept_letters = tx.keeps_rule(
      "only the secretary issues a letter, and it never changes",
      demand_rules.letters_stay(before, after, tx),
    )
    proved require kept_letters

    kept_letterhead = tx.keeps_rule(
      "only the secretary changes the letterhead",
      demand_rules.secretary_keeps_letterhead(before, after, tx),
    )
    proved require kept_letterhead

    tx.guard_rule(
      "a letter has just what three owners or more have signed for",
      demand_rules.letters_are_signed(before, after, tx),
    )

    tx.guard_rule(
      "a demand's message and broker name no owner",
      demand_rules.demands_name_nobody(before, after),
    )

    // ## Proved of every change, and never run

    // Only a test that breaks a rule on purpose skips these.
    if not tx.skips_proof {
      proved require match_claims.matches_only_grow(before, after)
      proved require match_claims.opens_only_with_allies(before, after)
      proved require match_claims.newcomers_wait(before, after)
      proved require roles.is_secretary(tx.role) or match_claims.admissions_stay(before, after)
      proved require match_claims.leaves_others_complaints(before, after, tx.user_id)
      proved require broker_claims.names_stay(before, after)
      proved require payment_claims.never_overpays(before, after)
      proved require demand_claims.names_only_signers(before, after)
      proved require if match_claims.are_all_by_owners(before) {
        match_claims.are_all_by_owners(after)
      }

      proved require if match_claims.are_all_by_owners(before) {
        match_claims.leaves_none_overdue(before, after, day_in_india(tx.now))
      }
    }
  }
}
