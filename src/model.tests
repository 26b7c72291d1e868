// Plays a history on the real server and on a plain model of NOTES.md. After each step, it compares
// the write's reply, and what each owner and the secretary can see.
import calls { Edit, Seen }
import random
import time { Date }
import server/scenarios { TestClient }
import ../share/headings { Heading }
import ./brokers { Broker }
import ./complaints { BrokerChoice, Details, OwnComplaint }
import ./demands { DemandPage, PhoneHolder, Progress, Proposed, Reply, Stage }
import ./letterhead { Letterhead }
import ./letters { Issued, LetterPage }
import ./main { play, skip_to }
import ./matches { Account, MatchPage, Summary, Voice }
import ./payments
import ./people
import ./proposals { OwnLine, Request, Tally }
import ./rows { Admission, Line, Payment }
import ./warnings { Holdup, Published }
import ./helpers/replies { proposed_to }
import ./helpers/steps { clear_letterhead, save_letterhead, warn }
import ./helpers/users { enrolled, id_of, signed_in }
import ./helpers/values { application_of, day_of, deccan, details_by, sharma, vidarbha }

// ## The model

data Filed {
  owner: Text,
  number: Int,
  topic: (Broker, Heading),
  typed: Broker,
  details: Details,
  last_day: Date,
  opened: (Int, Date)? = none,  // in which match, and when
  turn: Int = 0,                // how many were in that match before
  settled_on: Date? = none,
  is_withdrawn: Bool = false,
  payments: List<Payment> = [],
  recorded_count: Int = 0,
}

fn Filed.unpaid(self) -> Int { (@details.amount else 0) - @payments.sum(it => it.amount) }

fn Filed.balance(self) -> Int {
  if @opened is none or @settled_on is not none { 0 } else { @unpaid() }
}

data Model {
  today: Date,
  filed: List<Filed> = [],
  match_count: Int = 0,
  suspended: Set<Text> = Set(),
  held: Map<(Int, Text), Admission> = Map(),  // until they're let in
  warnings: Map<Int, Published> = Map(),
  listed: Map<Text, Broker> = Map(),  // by phone
  demands: List<Demand> = [],         // that haven't been cancelled
  letterhead: Letterhead? = none,
}

// In the order of the broker's number, and then the heading.
fn topics() -> List<(Broker, Heading)> {
  [(sharma(), :unpaid_balance), (sharma(), :unpaid_waiting), (deccan(), :unpaid_balance)]
}

// This follows every step, whatever it was, and looks at every complaint afresh.
fn Model.open_what_is_due(edit self) {
  for topic in topics() {
    counting =
      @filed.filter(it => it.topic == topic and not it.is_withdrawn and @today <= it.last_day)
    heard = counting.filter(it => not @suspended.has(it.owner))
    if Set.of(heard.map(it => it.owner)).size < 3 { continue }

    id = counting.filter_map(it => it.opened?.0).max() else @match_count + 1
    @match_count = max(@match_count, id)
    insiders = @in_match(id).map(it => it.owner)
    for edit it in @filed {
      if it.opened is not none or not heard.has(it) { continue }
      it.opened = (id, @today)
      it.turn = insiders.size
      if not insiders.is_empty() and not insiders.has(it.owner) { @held[(id, it.owner)] = :waiting }
    }
  }
}

fn Model.in_match(self, id: Int) -> List<Filed> { @filed.filter(it => it.opened?.0 == id) }

fn Model.is_listed(self, broker: Broker) -> Bool { @listed.has(broker.phone.digits) }

// Every warning and proposal about that number takes the name, and keeps it until the next.
fn Model.list(edit self, broker: Broker) {
  @listed[broker.phone.digits] = broker
  for id in @warnings.keys() {
    if edit @warnings.get(id) is some(it) and it.broker.phone == broker.phone { it.broker = broker }
  }

  for edit it in @demands {
    if it.issued_on is none and it.broker.phone == broker.phone { it.broker = broker }
  }
}

fn Model.holdup(self, id: Int) -> Holdup? {
  spellings = @in_match(id).map(it => it.typed)
  phone = spellings[0].phone
  if @is_listed(spellings[0]) { return none }
  if spellings.any(it => it != spellings[0]) { return :owners_disagree }
  is_named = @warnings.any((_, it) => it.broker.phone == phone)
    or @demands.any(it => it.issued_on is none and it.broker.phone == phone)
  if is_named { :named_but_unlisted } else { none }
}

fn Model.seen_by(self, viewer: Str, id: Int) -> List<Filed> {
  all = @in_match(id)
  if viewer == "secretary" { return all }
  own = all.filter(it => it.owner == viewer)
  if @held.has((id, viewer)) { return own }
  all.filter(it => not @held.has((id, it.owner)) and own.any(mine => have_met(mine, it)))
}

fn opened_on(filed: Filed) -> Date { filed.opened?.1 else never }

fn have_met(a: Filed, b: Filed) -> Bool {
  max(opened_on(a), opened_on(b)) <= min(a.last_day, b.last_day)
}

// Its voices are in the order of their names, and their accounts in the order of their amounts.
fn Model.page(self, viewer: Str, id: Int) -> MatchPage? {
  seen = @seen_by(viewer, id).sorted_by(it => it.details.amount else 0)
  first = try seen.min_by(it => (it.turn, it.owner[..], it.number))
  (broker, heading) = (@listed.get(first.typed.phone.digits) else first.typed, first.topic.1)
  shows_spellings = viewer == "secretary" and not @is_listed(broker)

  voices = cast.filter(name => seen.any(it => it.owner == name)).map(name => Voice {
    card: if viewer == "secretary" { application_of(name).card } else { none },
    name,
    contact: application_of(name).contact,
    is_me: name == viewer,
    admission: @held.get((id, name)) else :admitted,
    accounts: seen.filter(it => it.owner == name).map(it => Account {
      details: it.details,
      settled_on: it.settled_on,
      payments: it.payments,
      balance: it.balance(),
      broker: if shows_spellings { it.typed } else { none },
    }),
  })

  summary = Summary {
    id,
    broker,
    heading,
    opened_on: try seen.map(opened_on).min(),
    owner_count: voices.size,
    complaint_count: seen.size,
    owed: seen.sum(it => it.balance()),
    waiting_count: voices.count(it => it.admission is :waiting),
    warning: @warnings.get(id),
  }

  MatchPage { summary, voices, holdup: if viewer == "secretary" { @holdup(id) } else { none } }
}

fn Model.own_list(self, owner: Str) -> List<OwnComplaint> {
  @filed.filter(it => it.owner == owner and not it.is_withdrawn).reversed().map(it => OwnComplaint {
    number: it.number,
    broker: it.typed,
    heading: it.topic.1,
    details: it.details,
    last_day: it.last_day,
    status: match it.opened {
      some((id, _)) => :matched(id)
      none => if @today <= it.last_day { :sealed } else { :lapsed }
    },
    settled_on: it.settled_on,
    payments: it.payments,
    balance: it.balance(),
  })
}

// ## The model's demands

// `signed` and `lines` have each complaint as it was then.
data Demand {
  match_id: Int,
  id: Text,
  broker: Broker,
  pay_by: Date,
  signed: List<Filed> = [],
  declined: List<Text> = [],
  issued_on: Date? = none,
  lines: List<Filed> = [],
  sender: Letterhead? = none,
}

fn Filed.is_among(self, others: [Filed]) -> Bool {
  others.any(it => it.owner == @owner and it.number == @number)
}

fn Filed.line(self) -> Line {
  Details { happened_on, truck, route, .. } = @details
  balance = rows.Rupees.of(@balance()) else never
  Line { name: rows.Name.of(@owner) else never, happened_on, truck, route, balance }
}

fn owners_of(filed: [Filed]) -> List<Text> {
  cast.filter(name => filed.any(it => it.owner == name)).map(name => Text(name))
}

fn Model.proposal_in(self, id: Int) -> Size? {
  @demands.find_where(it => it.match_id == id and it.issued_on is none)
}

fn Model.standing(self, viewer: Str, demand: Demand) -> List<Filed> {
  @seen_by(viewer, demand.match_id).filter(it => {
    it.is_among(demand.signed) and it.balance() > 0 and not @suspended.has(it.owner)
  })
}

fn Model.reply(self, viewer: Str, demand: Demand, name: Str) -> Reply? {
  theirs = @seen_by(viewer, demand.match_id).filter(it => it.owner == name)
  total = @standing(viewer, demand).filter(it => it.owner == name).sum(it => it.balance())
  if theirs.is_empty() or @held.has((demand.match_id, name)) { return none }
  if total == 0 and viewer != name and viewer != "secretary" { return none }
  Reply {
    name,
    is_me: name == viewer,
    stance: if total > 0 {
      :standing(total)
    } else if demand.signed.any(it => it.owner == name) {
      :lapsed
    } else if demand.declined.has(name) {
      :declined
    } else {
      :unanswered
    },
    unsigned_count: theirs.count(it => it.balance() > 0 and not it.is_among(demand.signed)),
  }
}

fn Model.proposed(self, viewer: Str, id: Int) -> Proposed? {
  (demand, seen) = (copy @demands[try @proposal_in(id)], @seen_by(viewer, id))
  if seen.is_empty() or @held.has((id, viewer)) { return none }
  standing = @standing(viewer, demand)
  lines = seen
    .filter(it => it.owner == viewer and it.balance() > 0)
    .map(it => OwnLine { number: it.number, line: it.line() })
  Proposed {
    broker: demand.broker,
    message: "Pay up.",
    pay_by: demand.pay_by,
    is_too_late: demand.pay_by < @today,
    tally: Tally {
      match_id: id,
      proposal_id: demand.id,
      signature_count: owners_of(standing).size,
      total: standing.sum(it => it.balance()),
      has_sender: @letterhead is not none,
    },
    replies: cast.filter_map(name => @reply(viewer, demand, name)),
    request: if viewer == "secretary" {
      none
    } else {
      Request { match_id: id, proposal_id: demand.id, lines }
    },
    phone_holders: owners_of(seen)
      .filter(name => viewer == "secretary" and not owners_of(standing).has(name))
      .map(name => PhoneHolder { name, phone: application_of(name).contact.phone })
      .filter(it => @letterhead?.phone == it.phone),
  }
}

// Its lines are in the order of their owners, days and balances.
fn Model.letter(self, viewer: Str, demand: Demand) -> (Issued, LetterPage)? {
  seen = @seen_by(viewer, demand.match_id)
  shown = demand.lines.filter(it => it.is_among(seen))
  (heading, issued_on) = ((try shown.first()).topic.1, try demand.issued_on)
  (total, pay_by) = (shown.sum(it => it.balance()), demand.pay_by)
  owed = seen.filter(it => it.is_among(shown)).sum(it => it.balance())
  state: letters.LetterState = if owed == 0 {
    :paid
  } else if @today <= pay_by {
    :open
  } else {
    :overdue
  }

  lines = by_owner(shown.map(it => it.line()))
  (
    Issued { id: demand.id, issued_on, pay_by, total, owed, state },
    LetterPage {
      broker: demand.broker,
      heading,
      issued_on,
      message: "Pay up.",
      pay_by,
      lines,
      total,
      sender: demand.sender,
    },
  )
}

fn by_owner(lines: [Line]) -> List<Line> {
  lines.sorted_by(it => (it.name[..], it.happened_on, it.balance))
}

fn Model.letters(self, viewer: Str, id: Int) -> List<Issued> {
  @demands.reversed().filter(it => it.match_id == id).filter_map(it => @letter(viewer, it)?.0)
}

fn Model.stage(self, viewer: Str, id: Int) -> Stage? {
  proposed = @proposed(viewer, id) else return :issued(try @letters(viewer, id).first()?.state)
  awaits_me = @today <= proposed.pay_by
    and proposed.replies.any(it => it.is_me and it.stance is :unanswered and it.unsigned_count > 0)
  :proposed(proposed.tally.signature_count, awaits_me)
}

// ## The steps

const cast = ["anil", "bala", "chand", "dev", "esha"]

// Each number picks one of the choices that there are at the time.
type Step =
  | file(who: u8, topic: u8)
  | amend(complaint: u8)
  | withdraw(complaint: u8)
  | settle(complaint: u8)
  | pay(complaint: u8, amount: u8)
  | unpay(complaint: u8)
  | suspend(who: u8)
  | restore(who: u8)
  | publish(match_id: u8)
  | lift(match_id: u8)
  | decide(latecomer: u8, is_admitted: Bool)
  | propose(match_id: u8, days: u8)
  | answer(match_id: u8, who: u8, signs: Bool)
  | cancel(match_id: u8)
  | issue(match_id: u8)
  | set_letterhead(phone: u8)
  | list(topic: u8, is_renamed: Bool)
  | unlist(topic: u8)
  | pass(days: u8)

// `clients` has everyone who can sign in. `amount` gives each account an amount of its own.
data Run { model: Model, clients: Map<Text, TestClient>, amount: rows.Rupees = 1 }

fn Run.client(self, name: Str) -> TestClient { @clients.get(name) else never }

fn Run.new_details(edit self, owner: Str) -> Details {
  @amount += 1
  day = @model.today.plus_days(-(@amount * 37 % 150)) else never
  Details { ..details_by(owner, "{day}"), amount: @amount }
}

fn Run.take_step(edit self, step: Step) {
  match step {
    :file(who, topic) => @file(cast[who % cast.size], topics()[topic % 3])
    :amend(which) | :withdraw(which) | :settle(which) => if not @model.filed.is_empty() {
      @change_complaint(which % @model.filed.size, step)
    }
    :pay(which, _) | :unpay(which) => if not @model.filed.is_empty() {
      @change_payments(which % @model.filed.size, step)
    }
    :suspend(who) | :restore(who) => @set_suspended(cast[who % cast.size], step is :suspend(_))
    :publish(which) | :lift(which) => if @model.match_count > 0 {
      @warn(1 + which % @model.match_count, step is :lift(_))
    }
    :decide(which, is_admitted) => if @model.held.size > 0 {
      (id, name) = copy @model.held.keys()[which % @model.held.size]
      @client("secretary").send(Server.matches.decide(id, application_of(name).card, is_admitted))
      @model.held[(id, name)] = :kept_apart
      if is_admitted { _ = @model.held.swap_remove((id, name)) }
    }
    :propose(which, days) => if @model.match_count > 0 {
      @propose(1 + which % @model.match_count, days % 62)
    }
    :answer(which, who, signs) => if @model.match_count > 0 {
      @answer(1 + which % @model.match_count, cast[who % cast.size], signs)
    }
    :cancel(which) | :issue(which) => if @model.match_count > 0 {
      @end_proposal(1 + which % @model.match_count, step is :issue(_))
    }
    :set_letterhead(pick) => @set_letterhead(pick % 3)
    :list(topic, is_renamed) => @list(topics()[topic % 3].0, is_renamed)
    :unlist(topic) => if @model.listed.swap_remove(topics()[topic % 3].0.phone.digits) is some(it) {
      @client("secretary").send(Server.brokers.remove(Seen.of(it)))
    }
    :pass(days) => {
      @model.today = @model.today.plus_days(1 + days / 2) else never
      skip_to("{@model.today}")
      for name in @clients.keys() { @clients[name] = signed_in(name) }
    }
  }

  @model.open_what_is_due()
}

fn Run.file(edit self, owner: Str, topic: (Broker, Heading)) {
  if @model.suspended.has(owner) { return }
  ((broker, heading), details) = (topic, @new_details(owner))
  choice: BrokerChoice = if @model.is_listed(broker) {
    :listed(broker.phone)
  } else {
    :unlisted(broker)
  }

  reply = @client(owner).send(Server.complaints.file(choice, heading, details))

  number = @model.filed.count(it => it.owner == owner) + 1
  last_day = @model.today.plus_months(6) else never
  typed = @model.listed.get(broker.phone.digits) else broker
  @model.filed.push(Filed { owner, number, topic, typed, details, last_day })
  @model.open_what_is_due()
  expect reply == @model.filed.last()?.opened?.0
}

fn Run.change_complaint(edit self, position: Int, step: Step) {
  was = copy @model.filed[position]
  if @model.suspended.has(was.owner) { return }
  (owner, is_sealed) = (@client(was.owner), was.opened is none and not was.is_withdrawn)
  if step is :amend(_) {
    details = @new_details(was.owner)
    call = Server.complaints.amend(was.number, Edit.of(was.details, details))
    if not is_sealed or was.last_day < @model.today { return expect_refused(owner.post_call(call)) }
    expect owner.send(call) == details
    @model.filed[position].details = details
  } else if step is :withdraw(_) {
    call = Server.complaints.withdraw(was.number, Seen.of(was.details))
    if not is_sealed { return expect_refused(owner.post_call(call)) }
    owner.send(call)
    @model.filed[position].is_withdrawn = true
  } else {
    call = Server.complaints.set_settled(was.number, was.settled_on is none)
    if was.opened is none { return expect_refused(owner.post_call(call)) }
    owner.send(call)
    @model.filed[position].settled_on = if was.settled_on is none { @model.today } else { none }
  }
}

// A payment is of one rupee, of all that's unpaid, or of one more than that.
fn Run.change_payments(edit self, position: Int, step: Step) {
  was = copy @model.filed[position]
  if @model.suspended.has(was.owner) { return }
  owner = @client(was.owner)
  if step is :pay(_, pick) {
    amount = rows.Rupees.of([1, was.unpaid(), was.unpaid() + 1][pick % 3]) else return
    call = Server.payments.record(was.number, amount, @model.today)
    if was.opened is none or amount > was.unpaid() { return expect_refused(owner.post_call(call)) }
    owner.send(call)
    edit filed = @model.filed[position]
    filed.recorded_count += 1
    filed.payments.push(Payment { number: filed.recorded_count, amount, received_on: @model.today })
  } else {
    call = Server.payments.remove(was.number, was.payments.first()?.number else 1)
    if was.payments.is_empty() { return expect_refused(owner.post_call(call)) }
    owner.send(call)
    _ = @model.filed[position].payments.remove(0)
  }
}

fn expect_refused(reply: scenarios.Reply) { expect reply.status() is 400 | 404 }

fn Run.set_suspended(edit self, name: Str, is_suspended: Bool) {
  secretary = @client("secretary")
  secretary.send(Server.people.set_disabled(id_of(secretary, name), is_suspended))
  if is_suspended {
    @model.suspended.add(name)
    _ = @clients.swap_remove(name)
  } else {
    _ = @model.suspended.swap_remove(name)
    @clients[name] = signed_in(name)
  }
}

fn Run.warn(edit self, id: Int, is_lifted: Bool) {
  summary = @model.page("secretary", id)?.summary else never
  (secretary, seen) = (@client("secretary"), Seen.of(summary))
  (message, dated) = ("Take care.", @model.today)
  if is_lifted {
    call = Server.warnings.lift(seen, "Paid.")
    standing = summary.warning else return expect_refused(secretary.post_call(call))
    secretary.send(call)
    @model.warnings[id] = Published { ..standing, message: "Paid.", dated, is_lifted }
  } else {
    call = Server.warnings.publish(seen, message)
    if @model.holdup(id) is not none { return expect_refused(secretary.post_call(call)) }
    secretary.send(call)
    Summary { broker, heading, owner_count, .. } = summary
    @model.listed[broker.phone.digits] = broker
    @model.warnings[id] = Published { broker, heading, owner_count, message, dated, is_lifted }
  }
}

// The secretary adds or corrects the broker, as the owners spell them or in other words.
fn Run.list(edit self, typed: Broker, is_renamed: Bool) {
  broker = if is_renamed { Broker { ..typed, name: "Konkan Cargo", town: "Thane" } } else { typed }
  if @model.listed.get(broker.phone.digits) is some(saved) {
    _ = @client("secretary").send(Server.brokers.correct(broker.phone, Edit.of(saved, broker)))
  } else {
    @client("secretary").send(Server.brokers.add(broker))
  }

  @model.list(broker)
}

fn Run.propose(edit self, id: Int, days: Int) {
  (secretary, pay_by) = (@client("secretary"), @model.today.plus_days(days) else never)
  call = Server.proposals.propose(id, "Pay up.", pay_by)
  broker = @model.listed.get(@model.in_match(id)[0].typed.phone.digits)
    else return expect_refused(secretary.post_call(call))
  if @model.proposal_in(id) is not none or days is not 1..=60 {
    return expect_refused(secretary.post_call(call))
  }

  secretary.send(call)
  new_id = proposed_to(secretary, id: id).tally.proposal_id
  expect @model.demands.all(it => it.id != new_id)
  @model.demands.push(Demand { match_id: id, id: new_id, broker, pay_by })
}

// Someone who isn't asked tries anyway, with the proposal's real id and their real lines.
fn Run.answer(edit self, id: Int, name: Str, signs: Bool) {
  position = @model.proposal_in(id) else return
  if @model.suspended.has(name) { return }
  (owner, proposal_id) = (@client(name), copy @model.demands[position].id)
  owed = @model.in_match(id).filter(it => it.owner == name and it.balance() > 0)
  lines = owed.map(it => OwnLine { number: it.number, line: it.line() })
  call = if signs {
    Server.proposals.sign(Seen.of(Request { match_id: id, proposal_id, lines }))
  } else {
    Server.proposals.decline(id, proposal_id)
  }

  if @model.proposed(name, id) is none or (signs and owed.is_empty()) {
    return expect_refused(owner.post_call(call))
  }

  owner.send(call)
  edit demand = @model.demands[position]
  demand.signed.retain(it => it.owner != name)
  demand.declined.retain(it => it != name)
  if signs { demand.signed.append(owed) } else { demand.declined.push(name) }
}

fn Run.end_proposal(edit self, id: Int, is_issued: Bool) {
  position = @model.proposal_in(id) else return
  (secretary, demand) = (@client("secretary"), copy @model.demands[position])
  if not is_issued {
    secretary.send(Server.proposals.cancel(id, demand.id))
    _ = @model.demands.remove(position)
    return
  }

  lines = @model.standing("secretary", demand)
  call = Server.letters.issue(Seen.of(@model.proposed("secretary", id)?.tally else never))
  if owners_of(lines).size < 3 or demand.pay_by < @model.today {
    return expect_refused(secretary.post_call(call))
  }

  secretary.send(call)
  @model.demands[position] = Demand {
    ..demand,
    issued_on: @model.today,
    lines,
    sender: @model.letterhead,
  }
}

// It's cleared, or given one of two phones. The second is Dev's.
fn Run.set_letterhead(edit self, pick: Int) {
  phone = if pick == 1 { "9890012341" } else { application_of("dev").contact.phone.digits }
  new = if pick == 0 { none } else { some(vidarbha(phone: phone)) }
  if new is some(saved) {
    save_letterhead(@client("secretary"), new: saved)
  } else if @model.letterhead is not none {
    clear_letterhead(@client("secretary"))
  }

  @model.letterhead = new
}

// ## Comparing

fn Run.expect_as_modeled(self) {
  ids = List.filled_by(@model.match_count, i => @model.match_count - i)
  board = ids.reversed().filter_map(id => copy @model.warnings.get(id)).sorted_by(it => it.dated)
  for name, client in @clients {
    expect client.send(Server.warnings.board()) == board.reversed()
    if name != "secretary" {
      expect client.send(Server.complaints.mine()) == @model.own_list(name)
    }

    expect client.send(Server.matches.list())
      == ids.filter_map(id => @model.page(name, id)?.summary)
    for id in ids {
      if @model.page(name, id) is some(expected) {
        expect in_order(client.send(Server.matches.one(id))) == expected
      } else {
        expect client.send(Server.matches.one(id)) fails e and e.kind is :not_found
      }
    }

    @expect_demands_as_modeled(name, ids)
  }
}

fn Run.expect_demands_as_modeled(self, name: Str, ids: [Int]) {
  client = @client(name)
  expect client.send(Server.demands.overview())
    == ids.filter_map(id => some(Progress { match_id: id, stage: try @model.stage(name, id) }))
  for id in ids {
    first = @model.seen_by(name, id).first() else continue
    var page = client.send(Server.demands.of_match(id))
    if edit page.proposed is some(proposed) { proposed.replies.sort_by(it => copy it.name) }
    expect page == DemandPage {
      is_broker_listed: @model.is_listed(first.topic.0),
      proposed: @model.proposed(name, id),
      letters: @model.letters(name, id),
    }
  }

  for demand in @model.demands {
    reading = Server.letters.one(demand.match_id, demand.id)
    if @model.letter(name, demand) is some((_, expected)) {
      letter = client.send(reading)
      expect LetterPage { ..letter, lines: by_owner(letter.lines) } == expected
    } else {
      expect client.send(reading) fails e and e.kind is :not_found
    }
  }
}

fn in_order(take page: MatchPage) -> MatchPage {
  page.voices.sort_by(voice => copy voice.name)
  for edit voice in page.voices { voice.accounts.sort_by(it => it.details.amount else 0) }
  page
}

fn follow(steps: [Step]) -> Model {
  var run = Run { model: Model { today: day_of("2027-03-01") }, clients: Map() }
  for name in cast { run.clients[name] = enrolled(name) }
  run.clients["secretary"] = signed_in("secretary")
  for step in steps {
    run.take_step(step)
    run.expect_as_modeled()
  }

  run.model
}

type Steps = List<Step> where it.size <= 20

test "everyone sees what the model says, whatever follows a fourth owner's complaint" (
  is_warned: Bool,
  steps: Steps,
) with scenarios {
  set_time_limit(5m)
  var opening: List<Step> = [:file(0, 0), :pass(200), :file(1, 0), :file(2, 0)]
  if is_warned { opening.push(:publish(0)) }
  opening.push(:file(3, 0))
  play(() => _ = follow(opening + steps))
}

// Generated lists seldom have three owners agree, so these steps are mostly filings.
fn busy_steps(seed: u64) -> List<Step> {
  var rng = random.new(seed), steps = List<Step>()
  for _ in 0..90 {
    pick = u8(rng.below(256))
    steps.push(match rng.below(27) {
      0..=4 => :file(pick, 0)
      5..=9 => :file(pick, u8(rng.below(3)))
      10 => :amend(pick)
      11 | 12 => :withdraw(pick)
      13 => :settle(pick)
      14 => :suspend(pick)
      15..=17 => :restore(pick)
      18 | 19 => :publish(pick)
      20 => :lift(pick)
      21 => :decide(pick, rng.below(2) == 0)
      22 | 23 => :pay(pick, u8(rng.below(3)))
      24 => :unpay(pick)
      else => :pass(pick)
    })
  }

  steps
}

test "everyone sees what the model says, over a long and busy history" (seed: u64) with scenarios {
  set_time_limit(5m)
  play(() => _ = follow(busy_steps(seed)))
}

// Most of these steps are about demands. They follow a match in which Anil can't see Dev, and Esha
// is waiting.
fn demanding_steps(seed: u64) -> List<Step> {
  var rng = random.new(seed)
  var steps: List<Step> = [
    :file(0, 0), :pass(200), :file(1, 0), :file(2, 0), :file(2, 0), :publish(0),
    :pass(200), :file(3, 0), :decide(0, true), :file(4, 0), :propose(0, 60),
  ]
  for _ in 0..60 {
    pick = u8(rng.below(256))
    steps.append(match rng.below(28) {
      0..=7 => [:answer(0, pick, true)]
      8..=11 => [0, 1, 2].map(i => Step.answer(0, pick % 5 + u8(i), true))
      12 => [:answer(0, pick, false)]
      13..=16 => [:issue(0), :set_letterhead(pick), :propose(0, pick), :propose(0, 60)]
      17 => [:cancel(0), :propose(0, pick)]
      18 => [:file(pick, 0)]
      19 => [:settle(pick)]
      20 | 21 => [:pay(pick, u8(rng.below(3)))]
      22 => [:unpay(pick)]
      23 => [:suspend(pick)]
      24 | 25 => [:restore(pick)]
      26 => [:decide(pick, rng.below(2) == 0)]
      else => [:pass(pick % 32)]
    })
  }

  steps
}

test "everyone sees what the model says, over a history of demands" (seed: u64) with scenarios {
  set_time_limit(5m)
  play(() => _ = follow(demanding_steps(seed)))
}

test "such a history does issue letters, which some owners see only part of" with scenarios {
  set_time_limit(5m)
  play(() => {
    model = follow(demanding_steps(6))
    expect model.letters("secretary", 1).size >= 2
    expect model.letters("anil", 1) != model.letters("secretary", 1)
    expect model.demands.any(it => it.sender is not none and it.sender != model.letterhead)
  })
}

// Most of these steps are about the broker list. They follow two matches about Sharma's number, and
// one about Deccan's.
fn listing_steps(seed: u64) -> List<Step> {
  var rng = random.new(seed), steps = List<Step>()
  for topic in 0..3 {
    steps.append([0, 1, 2].map(who => Step.file(u8(who), u8(topic))))
  }

  for _ in 0..30 {
    pick = u8(rng.below(3))
    steps.append(match rng.below(12) {
      0 | 1 => [:list(pick, rng.below(3) > 0)]
      2..=4 => [:unlist(pick)]
      5 | 6 => [:publish(pick)]
      7 => [:lift(pick)]
      8 | 9 => [:list(pick, true), :propose(pick, 30), :unlist(pick)]
      10 => [:cancel(pick)]
      else => [0, 1, 2].map(who => Step.answer(pick, u8(who), true)) + [:issue(pick)]
    })
  }

  steps
}

test "everyone sees what the model says, as brokers go on and off the list" (seed: u64)
    with scenarios {
  set_time_limit(5m)
  play(() => _ = follow(listing_steps(seed)))
}

test "latecomers to a long match see what the model says" with scenarios {
  play(() => {
    model = follow([
      :file(0, 0), :pass(200), :file(1, 0), :file(2, 0), :publish(0),
      // Anil's complaint lapses, and then Dev and Esha join.
      :pass(200), :file(3, 0), :lift(0), :file(4, 0), :decide(1, false), :decide(0, true),
    ])
    expect cast.map(name => model.seen_by(name, 1).map(it => it.owner).join(" "))
      == ["anil bala chand", "anil bala chand dev", "anil bala chand dev", "bala chand dev", "esha"]
  })
}

test "a restore opens a match about each broker, or joins one, as the model says" with scenarios {
  play(() => {
    _ = follow([
      :file(0, 2), :file(0, 1), :file(0, 0), :suspend(0),
      :file(1, 2), :file(2, 2), :file(1, 0), :file(2, 0), :restore(0),
      // Anil's voice is now in the match, and no longer in his envelope.
      :publish(0), :suspend(0), :suspend(1), :file(3, 0), :restore(0),
    ])
  })
}
