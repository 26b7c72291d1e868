// Who may see and do what. An export that takes `Staff` is for the secretary. Every other one asks
// here, and doesn't test the user itself.
import calls
import server/backend { User }
import server/private_rows
import ../share/registration { Registration }
import ./match_claims { entries_of, has_key }
import ./roles
import ./rows { Entry, Envelope, Letter, Owner, Proposal, Report }
import ./state { State, match_keeper }

// Refuses anyone but the secretary and the owners on the roll.
pub fn check_in_union(db: State, user: User) {
  claim succeeds == (roles.is_secretary(user.role) or db.owners.has(user.id))

  if not roles.is_secretary(user.role) { _ = owner(db, user) }
}

// Returns the user's own entry on the roll, and refuses anyone who has none.
pub fn owner(db: State, user: User) -> Owner {
  claim succeeds == db.owners.has(user.id)

  // The page answers this code with the form to apply.
  db.owners.get(user.id)
    else fail calls.forbidden("That's only for owners on the union's roll.")
      .with_code("not_on_roll")
}

// The secretary may remove anyone's, for when a truck has been sold or wrongly claimed.
pub fn check_may_remove_truck(db: State, user: User, truck: Registration) {
  check_in_union(db, user)
  if db.trucks.get(truck.plate) != user.id and not roles.is_secretary(user.role) {
    fail calls.not_found("That truck isn't on your list.")
  }
}

// The only way for a query to read sealed complaints. The secretary has no other.
pub fn own_envelope(db: State, user: User) -> Envelope {
  claim before private_rows.read_as(reader_id) { reader_id == user.id }

  _ = owner(db, user)
  stored = db.sealed().get(user.id) else return Envelope {}
  stored.read(private_rows.read_as(user.id)) else panic("an envelope is saved under its owner's id")
}

// ## Matches

// The matches that the user may see some of, newest first.
pub fn match_ids(db: State, user: User) -> List<Int> {
  check_in_union(db, user)
  if roles.is_secretary(user.role) { return db.matches.all().keys().reversed() }
  db.matches.all_with_key(it => it.owner, user.id).keys().sorted().reversed()
}

// The owners in a match get each other's name, town and phone, and no more of the roll.
pub fn may_see_cards(user: User) -> Bool { roles.is_secretary(user.role) }

// Whoever publishes a warning checks what each owner called a broker who isn't listed.
pub fn may_see_spellings(user: User) -> Bool { roles.is_secretary(user.role) }

// A stranger to a match is told the same as if there were none.
pub fn match_entries(db: State, user: User, match_id: Int) -> List<Entry> {
  check_in_union(db, user)
  entries = visible_entries(db, user, match_id)
  if entries.is_empty() {
    fail calls.not_found("There's no such match, or you aren't in it.")
  }

  entries
}

// One of the user's own matched complaints. They have no way to name anyone else's.
pub fn own_report(db: State, user: User, number: Int) -> Report {
  claim if succeeds {
    has_key(result, (user.id, number)) and any id: Int { match_claims.is_in_match(db, id, result) }
  }

  _ = owner(db, user)
  for match_id in db.matches.all_with_key(it => it.owner, user.id).keys() {
    entries = visible_entries(db, user, match_id)
    if entries.first_where(it => it.report.key() == (user.id, number)) is some(entry) {
      return entry.report
    }
  }

  fail calls.not_found("You have no such matched complaint.")
}

// The only way for a query to read a match. It's empty if there's no such match, or the user isn't
// in it.
pub fn visible_entries(db: State, user: User, match_id: Int) -> List<Entry> {
  spec all = entries_of(db, match_id)
  claim every entry in result { all.has(entry) and may_see(db, user, match_id, entry) }
  claim every entry in all {
    if may_see(db, user, match_id, entry) { result.has(entry) }
  }

  // Nobody learns a name by joining a match, or has theirs shown before they're let in.
  claim every entry in result {
    if not roles.is_secretary(user.role) and entry.report.owner_id != user.id {
      db.latecomers.row((match_id, user.id)) is (none | some(:admitted))
        and db.latecomers.row((match_id, entry.report.owner_id)) is (none | some(:admitted))
    }
  }

  // One old complaint doesn't let its owner go on reading who else complains.
  claim every entry in result {
    if not roles.is_secretary(user.role) and entry.report.owner_id != user.id {
      any mine in all {
        mine.report.owner_id == user.id
          and if mine.report.complaint.filed_on.plus_months(6) is some(last) {
            entry.opened_on <= last
          }
      }
    }
  }

  stored = db.matches.get(match_id) else return []
  found = stored.read(private_rows.read_as(match_keeper)) else panic("that's who keeps a match")
  if roles.is_secretary(user.role) { return found.entries }

  prove identical(found.entries, all)
  seen_by_owner(shared_with(db, match_id, found.entries, user.id), user.id)
}

// A latecomer who hasn't been admitted sees none of the others, and isn't seen by them.
fn shared_with(db: State, match_id: Int, entries: [Entry], owner_id: Text) -> List<Entry> {
  claim every entry in result {
    entries.has(entry) and is_shared(db, match_id, entry, owner_id)
  }

  claim every entry in entries {
    if is_shared(db, match_id, entry, owner_id) { result.has(entry) }
  }

  is_admitted = db.admission(match_id, owner_id) is :admitted
  entries.filter(entry => {
    entry.report.owner_id == owner_id
      or (is_admitted and db.admission(match_id, entry.report.owner_id) is :admitted)
  })
}

fn seen_by_owner(entries: [Entry], owner_id: Text) -> List<Entry> {
  // Someone who has no complaint in a match has met nobody, and so sees none of it.
  claim every entry in result { entries.has(entry) and has_met(entries, entry, owner_id) }
  claim every entry in entries {
    if has_met(entries, entry, owner_id) { result.has(entry) }
  }

  own = entries.filter(entry => entry.report.owner_id == owner_id)
  entries.filter(entry => own.any(mine => mine == entry or were_open_together(mine, entry)))
}

// A match can go on for years, and an owner has only agreed with those who complained when they
// did.
fn were_open_together(a: Entry, b: Entry) -> Bool {
  claim result == (opened_in_time_for(a, b) and opened_in_time_for(b, a))

  a.opened_on <= b.report.complaint.last_day() and b.opened_on <= a.report.complaint.last_day()
}

// ## Demands
// `entries` are those of the match that the user may see.

// Whether the user is one of the match's owners, and has been let in.
pub fn may_answer(db: State, user: User, match_id: Int, entries: [Entry]) -> Bool {
  entries.any(entry => entry.report.owner_id == user.id)
    and db.admission(match_id, user.id) is :admitted
}

pub fn check_may_answer(db: State, user: User, match_id: Int, entries: [Entry]) {
  if not may_answer(db, user, match_id, entries) {
    fail calls.forbidden("Only an owner who has been let into this match can answer.")
  }
}

// Anyone else sees their own answer, and the signatures that stand.
pub fn may_see_every_answer(user: User) -> Bool { roles.is_secretary(user.role) }

// It names owners who haven't signed, including those who are waiting or kept apart.
pub fn may_see_phone_holders(user: User) -> Bool { roles.is_secretary(user.role) }

// An owner who's waiting or kept apart is told the same as if there were none.
pub fn visible_proposal(db: State, user: User, match_id: Int, entries: [Entry]) -> Proposal? {
  proposal = try db.proposals.get(match_id)
  if roles.is_secretary(user.role) or may_answer(db, user, match_id, entries) {
    proposal
  } else {
    none
  }
}

// The only way for a query to read letters. Each has just the lines of the complaints that the user
// may see, and is left out if that's none. The latest is first.
pub fn visible_letters(db: State, user: User, match_id: Int) -> List<Letter> {
  claim every letter in result {
    letter.lines.size > 0 and every it in letter.lines {
      any entry in visible_entries(db, user, match_id) { has_key(entry.report, it.complaint) }
    }
  }

  stored = db.letters.all().under(match_id).values()
  if stored.is_empty() { return [] }
  visible = Set.of(visible_entries(db, user, match_id).map(entry => entry.report.key()))
  letters = stored.map(row => {
    letter = row.read(private_rows.read_as(match_keeper)) else panic("that's who keeps a letter")
    Letter { ..letter, lines: letter.lines.filter(it => visible.has(it.complaint)) }
  })

  letters.filter(letter => not letter.lines.is_empty()).reversed()
}

// ## What the claims mean
// These don't call the code that they judge, so that one slip can't change both.

spec fn may_see(db: State, user: User, match_id: Int, entry: Entry) -> Bool {
  opaque
  roles.is_secretary(user.role)
    or (is_shared(db, match_id, entry, user.id)
      and has_met(entries_of(db, match_id), entry, user.id))
}

spec fn is_shared(db: State, match_id: Int, entry: Entry, owner_id: Text) -> Bool {
  entry.report.owner_id == owner_id
    or not (is_held(db, match_id, owner_id) or is_held(db, match_id, entry.report.owner_id))
}

spec fn has_met(entries: [Entry], entry: Entry, owner_id: Text) -> Bool {
  entry.report.owner_id == owner_id or any mine in entries {
    mine.report.owner_id == owner_id
      and opened_in_time_for(mine, entry)
      and opened_in_time_for(entry, mine)
  }
}

spec fn is_held(db: State, match_id: Int, owner_id: Text) -> Bool {
  db.latecomers.row((match_id, owner_id)) is some(:waiting | :kept_apart)
}

spec fn opened_in_time_for(entry: Entry, other: Entry) -> Bool {
  opaque
  if other.report.complaint.filed_on.plus_months(6) is some(last_day) {
    entry.opened_on <= last_day
  }
}
