// A match's demands, as its owners and the secretary see them. Every figure is worked out from just
// the entries that the user may see. None of this is in a match's Summary, where each signature
// would stop a warning that the secretary was writing.
import time { Date }
import server/backend { Now, User }
import ../share/calendar { day_in_india }
import ./access
import ./brokers
import ./rows { Broker }
import ./state { State }

pub data Proposed { id: Text, broker: Broker, message: Text, pay_by: Date, is_too_late: Bool }

pub data DemandPage { is_broker_listed: Bool, proposed: Proposed? }

export query of_match(user: User, db: State, now: Now, match_id: Int) -> DemandPage {
  entries = access.match_entries(db, user, match_id)
  DemandPage {
    is_broker_listed: db.brokers.has(entries[0].report.complaint.broker.phone.digits),
    proposed: access.visible_proposal(db, user, match_id, entries).map(proposal => Proposed {
      id: proposal.id,
      broker: brokers.as_listed(db, proposal.broker),
      message: proposal.message,
      pay_by: proposal.pay_by,
      is_too_late: day_in_india(now) > proposal.pay_by,
    }),
  }
}
