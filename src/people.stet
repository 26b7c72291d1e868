// What a secretary does to other people's accounts, including another secretary's. Nobody can
// change their own, so a secretary is always left.
//
// Nothing here sets a password or an address, since whoever can do that can sign in as anyone, and
// read what's private to them. People choose their own passwords, by a link that's mailed to them.
import server/backend { After, Staff, Tx }
import server/members
import server/password_reset
import server/store
import ../share/calendar { day_in_india }
import ./account
import ./account { Name }
import ./account_mail
import ./match_claims
import ./matching
import ./profile { Profile, profile_of }
import ./roles
import ./roles { Role }
import ./state { database, State }

// If the role went to whoever joined first, a stranger could take over a new server. If no
// secretary can sign in, a new ADMIN_EMAIL adds another, who can then disable the old ones.
pub fn add_first_secretary() {
  members.add_admin_from_env_with(
    "ADMIN_EMAIL",
    "ADMIN_PASSWORD",
    database,
    Role.secretary.rank(),
    (draft, secretary) => { draft.state.names.insert(secretary.id, "Union secretary") },
  )
}

pub data Person {
  key id: Text,
  name: Text,
  email: Text,
  role: Role,
  is_invited: Bool,
  is_disabled: Bool,
  is_serving_secretary: Bool,
  may_change: Bool,
  entry: Profile?,  // on the roll
}

fn is_serving_secretary(member: members.Member) -> Bool {
  roles.is_secretary(member.role) and not member.invited and not member.disabled
}

export query list(staff: Staff) -> List<Person> {
  database.members().list().items.map(member => Person {
    id: member.id,
    name: account.name_of(database.state(), member.id),
    email: member.name,
    role: roles.with_rank(member.role),
    is_invited: member.invited,
    is_disabled: member.disabled,
    is_serving_secretary: is_serving_secretary(member),
    may_change: member.id != staff.id,
    entry: profile_of(database.state(), member.id),
  })
}

// Adds a member, and mails them a link. Until they've used it, inviting them again sends a new one.
// Checking the mail settings needs a port, which a transaction can't use. So this returns `After`,
// and Invitation's `save` is the transaction.
export mutation invite(_: Staff, name: Name, email: Text, role: Role) -> After<Invitation, ()> {
  account_mail.check_can_send()
  After(Invitation { name, email, role })
}

data Invitation { name: Name, email: Text, role: Role }

Invitation is backend.Change {
  fn save(self, staff: Staff, edit db: State, edit tx: Tx) {
    member = password_reset.invite(edit tx, @email, members.as_staff(staff), database)
    members.set_role(edit tx, member.id, @role.rank(), members.as_staff(staff), database)
    db.names.put(member.id, @name)
  }
}

// Removes someone who hasn't accepted, which ends their link and frees their address.
export mutation withdraw(staff: Staff, edit db: State, edit tx: Tx, id: Text) {
  withdraw_invitation(staff, edit db.names, edit tx, id)
}

fn withdraw_invitation(staff: Staff, edit names: store.Table<Text, Name>, edit tx: Tx, id: Str) {
  members.withdraw_invitation(edit tx, id, members.as_staff(staff), database)
  names.remove(id)
}

// Call this before demoting or suspending anyone. If they're a secretary, a friend whom they've
// invited could take their place. Nothing says who sent an invitation, so all such are withdrawn.
fn prepare_to_remove(staff: Staff, edit names: store.Table<Text, Name>, edit tx: Tx, id: Str) {
  leaver = tx.members.get(id) else return
  if not is_serving_secretary(leaver) { return }
  invitees = tx.members.list().items.filter(it => it.invited and roles.is_secretary(it.role))
  for invitee in invitees { withdraw_invitation(staff, edit names, edit tx, invitee.id) }
}

export mutation set_role(staff: Staff, edit db: State, edit tx: Tx, id: Text, role: Role) {
  if role is not :secretary { prepare_to_remove(staff, edit db.names, edit tx, id) }
  members.set_role(edit tx, id, role.rank(), members.as_staff(staff), database)
}

// Suspends or restores someone. They're signed out and can't sign in, and their rows stay.
export mutation set_disabled(
  staff: Staff,
  edit db: State,
  edit tx: Tx,
  id: Text,
  is_disabled: Bool,
) {
  claim match_claims.leaves_none_overdue(old db, db, day_in_india(tx.now))

  // The reply is empty, and a refusal comes before any sealed complaint is read.
  claim if fails { matching.reconsider_owner never called }

  if is_disabled {
    prepare_to_remove(staff, edit db.names, edit tx, id)
    members.disable(edit tx, id, members.as_staff(staff), database)
  } else {
    members.enable(edit tx, id, members.as_staff(staff), database)
  }

  _ = db.owners.update(id, owner => { owner.is_suspended = is_disabled })
  proof match_claims.only_their_voice_is_added(old db, db, id, day_in_india(tx.now))
  if not is_disabled { matching.reconsider_owner(edit db, edit tx, id) }
}
