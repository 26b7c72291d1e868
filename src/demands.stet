// A match's demands, as its owners and the secretary see them. Every figure is worked out from just
// the entries that the user may see. None of this is in a match's Summary, where each signature
// would stop a warning that the secretary was writing.
import time { Date }
import server/backend { Now, User }
import ../share/calendar { day_in_india }
import ../share/phone { Phone }
import ./access
import ./brokers
import ./letterhead_anonymity
import ./letters { Issued, LetterState }
import ./matches
import ./proposals { Request, Tally }
import ./roles
import ./rows { Broker, Entry, Proposal }
import ./state { State }

// A signature has lapsed while its owner is suspended, or has no balance on what it covers.
pub type Stance = unanswered | declined | standing(total: Int) | lapsed

// `unsigned_count` is how many of their complaints have a balance that they haven't signed for.
pub data Reply { name: Text, is_me: Bool, stance: Stance, unsigned_count: Int }

// An owner who would have no line in the letter, and whose phone is on the letterhead.
pub data PhoneHolder { name: Text, phone: Phone }

// `request` is for an owner who may answer, and `phone_holders` for the secretary. Those aren't in
// the tally, or an owner could stop a letter by changing their phone.
pub data Proposed {
  broker: Broker,
  message: Text,
  pay_by: Date,
  is_too_late: Bool,
  tally: Tally,
  replies: List<Reply>,
  request: Request?,
  phone_holders: List<PhoneHolder>,
}

pub data DemandPage { is_broker_listed: Bool, proposed: Proposed?, letters: List<Issued> }

export query of_match(user: User, db: State, now: Now, match_id: Int) -> DemandPage {
  // An owner who's waiting or kept apart is sent no proposal.
  claim if succeeds and result.proposed is not none and not roles.is_secretary(user.role) {
    db.latecomers.row((match_id, user.id)) is (none | some(:admitted))
  }

  // The total is of just the complaints that the user may see, and whose signatures stand.
  claim if succeeds and result.proposed is some(proposed) {
    db.proposals.row(match_id) is some(proposal)
      and proposed.tally.total
        == proposals.standing_total(db, proposal, access.visible_entries(db, user, match_id))
  }

  // An owner is told of another only if they've signed for a complaint that the owner may see.
  claim if succeeds and result.proposed is some(proposed) and not roles.is_secretary(user.role) {
    every reply in proposed.replies {
      is_fit_to_show(db, user, match_id, reply, access.visible_entries(db, user, match_id))
    }
  }

  // Only the secretary is told whose phone is on the letterhead.
  claim if succeeds and result.proposed is some(proposed) and not roles.is_secretary(user.role) {
    proposed.phone_holders.is_empty()
  }

  entries = access.match_entries(db, user, match_id)
  today = day_in_india(now)
  DemandPage {
    is_broker_listed: brokers.is_listed(db, entries[0].report.complaint.broker.phone),
    proposed: proposed_for(db, user, match_id, entries, today),
    letters: letters.issued_in(db, user, match_id, entries, today),
  }
}

fn proposed_for(db: State, user: User, match_id: Int, entries: [Entry], today: Date) -> Proposed? {
  proposal = try access.visible_proposal(db, user, match_id, entries)
  Proposed {
    broker: brokers.as_listed(db, proposal.broker),
    message: proposal.message,
    pay_by: proposal.pay_by,
    is_too_late: proposal.is_too_late(today),
    tally: proposals.tally_of(db, match_id, proposal, entries),
    replies: replies_for(db, user, match_id, proposal, entries),
    request: if access.may_answer(db, user, match_id, entries) {
      proposals.request_for(db, user, match_id, proposal, entries)
    } else {
      none
    },
    phone_holders: if access.may_see_phone_holders(user) {
      phone_holders(db, proposal, entries)
    } else {
      []
    },
  }
}

fn phone_holders(db: State, proposal: Proposal, entries: [Entry]) -> List<PhoneHolder> {
  letterhead = db.office.letterhead else return []
  written = letterhead_anonymity.searchable_for_phones(letterhead)
  matches.owner_ids(proposals.of_owners_with_no_line(db, proposal, entries)).filter_map(id => {
    owner = db.owners.get(id) else panic("nobody is ever taken off the roll")
    phone = owner.contact.phone
    if written.contains(phone.digits) { PhoneHolder { name: owner.name, phone } } else { none }
  })
}

fn replies_for(
  db: State,
  user: User,
  match_id: Int,
  proposal: Proposal,
  entries: [Entry],
) -> List<Reply> {
  proved require identical(db.proposals.row(match_id), some(proposal))
  claim roles.is_secretary(user.role)
    or every reply in result { is_fit_to_show(db, user, match_id, reply, entries) }

  matches.owner_ids(entries)
    .filter(owner_id => db.admission(match_id, owner_id) is :admitted)
    .map(owner_id => reply_of(db, user, proposal, owner_id, entries))
    .filter(it => it.is_me or it.stance is :standing(_) or access.may_see_every_answer(user))
}

fn reply_of(db: State, user: User, proposal: Proposal, owner_id: Text, entries: [Entry]) -> Reply {
  claim db.owners.row(owner_id) is some(it)
    and result.name == it.name
    and result.is_me == (owner_id == user.id)
  claim if result.stance is :standing(_) {
    any entry in entries {
      entry.report.owner_id == owner_id and proposal.covers(entry.report)
    }
  }

  owner = db.owners.get(owner_id) else panic("nobody is ever taken off the roll")
  theirs = entries.filter(entry => entry.report.owner_id == owner_id)
  signed = proposals.signed_for(db, proposal, theirs)
  Reply {
    name: owner.name,
    is_me: owner_id == user.id,
    stance: match proposal.answers.get(owner_id) {
      none => :unanswered
      some(:declined) => :declined
      some(:signed(_)) if signed.is_empty() => :lapsed
      some(:signed(_)) => :standing(signed.sum(report => db.balance(report)))
    },
    unsigned_count: theirs.count(
      it => db.balance(it.report) > 0 and not proposal.covers(it.report)
    ),
  }
}

// ## For the list of matches and the first screen

// A proposal `awaits_me` through its pay-by day, while the user has a balance and hasn't answered.
pub type Stage = proposed(signature_count: Int, awaits_me: Bool) | issued(LetterState)

pub data Progress { key match_id: Int, stage: Stage }

// This leaves out a match that has no demand for the user to see.
export query overview(user: User, db: State, now: Now) -> List<Progress> {
  access.match_ids(db, user).filter_map(match_id => {
    some(Progress { match_id, stage: try stage_of(db, user, match_id, day_in_india(now)) })
  })
}

fn stage_of(db: State, user: User, match_id: Int, today: Date) -> Stage? {
  if not db.proposals.has(match_id) and db.letters.count_under(match_id) == 0 { return none }
  entries = access.visible_entries(db, user, match_id)
  proposal = access.visible_proposal(db, user, match_id, entries)
    else return :issued(try letters.issued_in(db, user, match_id, entries, today).first()?.state)

  awaits_me = access.may_answer(db, user, match_id, entries)
    and not proposal.is_too_late(today)
    and not proposal.answers.has(user.id)
    and not proposals.request_for(db, user, match_id, proposal, entries).lines.is_empty()
  :proposed(proposals.tally_of(db, match_id, proposal, entries).signature_count, awaits_me)
}

// ## What the claims mean

spec fn is_fit_to_show(
  db: State,
  user: User,
  match_id: Int,
  reply: Reply,
  entries: [Entry],
) -> Bool {
  any entry in entries {
    db.owners.row(entry.report.owner_id) is some(owner)
      and reply.name == owner.name
      and (entry.report.owner_id == user.id
        or (reply.stance is :standing(_) and is_signed_for(db, match_id, entry)))
  }
}

spec fn is_signed_for(db: State, match_id: Int, entry: Entry) -> Bool {
  db.proposals.row(match_id) is some(proposal)
    and proposal.answers.get(entry.report.owner_id) is some(:signed(covered))
    and covered.has(entry.report.complaint.number)
}
