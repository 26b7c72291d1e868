// The rows that the server saves. A form shows the message that follows each `where`.
import time { Date }
import unicode
import server/store
import ../share/calendar
import ../share/headings { Heading }
import ../share/phone { Phone }
import ../share/registration { Registration }
import ./quorum

pub type Name = Text
  where not it.is_blank() and it.char_count() <= 100, "Enter a name of up to 100 characters."

pub type Town = Text
  where not it.is_blank() and it.char_count() <= 60, "Enter a town, in up to 60 characters."

pub type CardNumber = Int where it >= 1, "Enter the number on your union card."

pub type Reason = Text
  where not it.is_blank() and it.char_count() <= 300, "Give a reason, in up to 300 characters."

// ## The roll

pub data Contact { phone: Phone, town: Town }

// What someone says of themselves, for the secretary to check against the union's register.
pub data Application { name: Name, card: CardNumber, contact: Contact, truck: Registration }

// `declined` is the secretary's reason, until the application is sent again.
pub data Applicant { application: Application, declined: Reason? = none }

// One person on the roll, and so one voice.
pub data Owner { name: Name, card: CardNumber, contact: Contact, is_suspended: Bool = false }

// ## Brokers

// Two of these are the same broker if they have the same phone number, however the name is spelled.
pub data Broker { phone: Phone, name: Name, town: Town }

// Two owners agree about a broker's name and town if this is the same. It leaves out capitals and
// spaces.
pub fn Broker.spelling(self) -> (Text, Text) { (closed_up(@name), closed_up(@town)) }

fn closed_up(text: Str) -> Text { unicode.name_key(unicode.words(text).join("")) }

// A broker on the union's list.
pub data Listing { broker: Broker }

// ## Complaints

pub type Route = Text
  where not it.is_blank() and it.char_count() <= 100, "Enter the route, in up to 100 characters."

pub type Rupees = Int where 1 <= it <= 100_000_000, "Enter whole rupees, up to 10 crore."

pub type Story = Text
  where not it.is_blank() and it.char_count() <= 2_000,
    "Say what happened, in up to 2,000 characters."

// What an owner can still change while their complaint is sealed.
pub data Details {
  happened_on: Date,
  truck: Registration,
  route: Route,
  amount: Rupees?,
  story: Story,
}

// Each owner's complaints are numbered from 1. A number that all of them shared would count other
// people's.
pub data Complaint {
  number: Int,
  broker: Broker,
  heading: Heading,
  details: Details,
  filed_on: Date,
}

pub Complaint is store.Row {
  version = 2

  // One that was saved with no day of filing is taken as filed on the day it happened.
  fn upgrade(take old: ComplaintV1) -> Complaint {
    ComplaintV1 { number, broker, heading, details } = take old
    Complaint { number, broker, heading, filed_on: details.happened_on, details }
  }
}

data ComplaintV1 { number: Int, broker: Broker, heading: Heading, details: Details }

pub ComplaintV1 is store.Row

pub fn Complaint.last_day(self) -> Date { calendar.six_months_after(@filed_on) }

pub fn Complaint.counts_on(self, day: Date) -> Bool { @filed_on <= day <= @last_day() }

// One that's dated ahead, by a clock that has since been put back, doesn't count yet, but will.
pub fn Complaint.has_lapsed(self, today: Date) -> Bool { today > @last_day() }

// All of one owner's sealed complaints. They're in one row, so that showing an owner theirs never
// walks past anyone else's.
pub data Envelope { complaints: List<Complaint> = [], filed_count: Int = 0 }

// What has to be the same for complaints to match.
pub data Topic { phone: Phone, heading: Heading }

pub fn Topic.key(self) -> (Text, Text) { (@phone.digits, @heading.name) }

pub fn Complaint.topic(self) -> Topic { Topic { phone: @broker.phone, heading: @heading } }

pub fn Complaint.counts_toward(self, topic: Topic, day: Date) -> Bool {
  @topic() == topic and @counts_on(day)
}

// A complaint, and whose it is.
pub data Report { owner_id: Text, complaint: Complaint }

// What's recorded about a matched complaint is saved under this.
pub fn Report.key(self) -> (Text, Int) { (copy @owner_id, @complaint.number) }

// ## Matches

pub data Entry { report: Report, opened_on: Date }

// Its entries are in the order that they were opened.
pub data Match { entries: List<Entry> } where is_agreement(entries)

fn is_agreement(entries: [Entry]) -> Bool {
  reports = entries.map(entry => entry.report)
  quorum.has_three_voices(reports)
    and reports.all(report => report.complaint.topic() == reports[0].complaint.topic())
}

pub fn Match.topic(self) -> Topic { @entries[0].report.complaint.topic() }

// Anyone who hears of a match can file the same complaint, in the hope of reading the names in it.
// So an owner who joins one that has already formed waits for the secretary to admit them.
pub type Admission = waiting | admitted | kept_apart

// ## Payments

// Two may have the same amount and day, so each is numbered within its complaint.
pub data Payment { key number: Int, amount: Rupees, received_on: Date }

pub const most_payments = 50

// The payments on one matched complaint, in the order that they were recorded.
pub data Ledger { payments: List<Payment> = [], recorded_count: Int = 0 }

pub fn Ledger.paid(self) -> Int { @payments.sum(payment => payment.amount) }

// ## Warnings

pub type Message = Text
  where not it.is_blank() and it.char_count() <= 1_000, "Write a message of up to 1,000 characters."

// Nothing here says who complained. Once it's lifted, the message says why.
pub data Warning {
  broker: Broker,
  heading: Heading,
  owner_count: Int,
  message: Message,
  dated: Date,
  is_lifted: Bool = false,
}

// ## The letterhead

pub type UnionName = Text
  where not it.is_blank() and it.char_count() <= 100,
    "Enter the union's name, in up to 100 characters."

pub type Address = Text
  where not it.is_blank() and it.char_count() <= 300, "Enter the address, in up to 300 characters."

pub type PersonToRing = Text
  where not it.is_blank() and it.char_count() <= 100,
    "Name the person to ring, in up to 100 characters."

pub data Letterhead { union_name: UnionName, address: Address, person: PersonToRing, phone: Phone }

// What's saved of the union itself.
pub data Office { letterhead: Letterhead? = none }

// ## Demands

// A signature has the numbers of the complaints that were shown to its owner.
pub type Answer = signed(covered: List<Int>) | declined

// Its id is random, since a number would count the proposals and letters that an owner can't see.
// Its broker is only used if they're taken off the list.
pub data Proposal {
  id: Text,
  broker: Broker,
  message: Message,
  pay_by: Date,
  answers: Map<Text, Answer> = Map(),  // by owner id
}

pub fn Proposal.is_too_late(self, today: Date) -> Bool { today > @pay_by }

pub fn Proposal.covers(self, report: Report) -> Bool {
  @answers.get(report.owner_id) is some(:signed(covered)) and covered.has(report.complaint.number)
}

// All that a broker is told of a complaint.
pub data Line { name: Name, happened_on: Date, truck: Registration, route: Route, balance: Rupees }

// A line, and the owner's id and number of its complaint.
pub data SignedLine { complaint: (Text, Int), line: Line }

// It has the id of the proposal that it ended. A letter never changes, so it keeps its own copy of
// the letterhead.
pub data Letter {
  id: Text,
  broker: Broker,
  heading: Heading,
  issued_on: Date,
  message: Message,
  pay_by: Date,
  lines: List<SignedLine>,
  sender: Letterhead? = none,
}
