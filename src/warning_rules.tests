// The refusal in anonymity.stet and the rule here are written apart, and these hold them together.
// If the rule were the stricter, the secretary would get an error with no explanation.
import ./anonymity { Identity }
import ./name_titles { joined_in_warnings }
import ./helpers/values { deccan, truck_of }

const names: List<Text> = ["Anil Deshmukh", "K. Om Chand", "Bala", "राम सिंह"]
const plates: List<Text> = ["MH 31 CB 1001", "MH 04 AX 0052", "RJ 14 7788"]
const phone = "9700012345"

fn hidden() -> Hidden {
  Hidden { names: Set.of(names), phones: Set.of([Text(phone)]), plates: Set.of(plates) }
}

fn owners() -> List<Identity> { names.map(name => Identity { name, phone, plates }) }

fn expect_both_refuse(message: Str) {
  expect not is_fit_message(message, "Chand Freight", hidden())
  expect anonymity.giveaway(message, "Chand Freight", owners()) is not none
}

const pieces = [
  "ANIL", "Deshmukh", "desh", "mukh", "k", "Óm", "Chand", "Freight", "Chand Freight", "bala", "nce",
  "राम", "सिंह", "ji", "Mr", "जी", "MH", "31", "4", "CB", "ax", "1001", "१००१", "52", "0", "rj14",
  "77", "88", "97000", "12345", "unpaid",
]

const gaps = ["", "", " ", " ", "-", ", ", "_", "\n", "\u{200b}", "\u{301}"]

fn text_of(drawn: [(u8, u8)]) -> Text {
  drawn.map(((piece, gap)) => "{pieces[piece % pieces.size]}{gaps[gap % gaps.size]}").join("")
}

test "the refusal and the rule agree on any text" (drawn: List<(u8, u8)>) {
  // Nearly any long text names someone, so this takes a few pieces at a time.
  for few in drawn.chunks(3) {
    text = text_of(few)
    expect is_fit_message(text, "Chand Freight", hidden())
      == (anonymity.giveaway(text, "Chand Freight", owners()) is none)

    broker = Broker { ..deccan(), name: text, town: "Deshmukhwadi" }
    expect is_fit_broker(broker, hidden())
      == (anonymity.giveaway_in_listed(broker, owners()) is none)
  }
}

test "both find a name, a phone or a plate, whatever is around it" (front: Text, back: Text) {
  for detail in [
    "anil", "DeshmukhJi", "xchandx", "OmK", "Bala7", "97000-12345", "cb1001", "AX 52", "mh4ax52",
  ] {
    expect_both_refuse("{front} {detail} {back}")
  }
}

test "the refusal and the rule agree on any name" (own: [u8; 3], said: [u8; 3]) {
  (name, text) = (name_of(own[..each(1, 2, 3)]), name_of(said))
  (owner, of_owner) = ([Identity { name, phone, plates }], Hidden { names: Set.of([Text(name)]) })
  for message in [Text(text), text.replace(". ", "")] {
    expect is_fit_message(message, "Sharma", of_owner)
      == (anonymity.giveaway(message, "Sharma", owner) is none)
  }

  broker = Broker { ..deccan(), name: text }
  expect is_fit_broker(broker, of_owner) == (anonymity.giveaway_in_listed(broker, owner) is none)
}

test "both find initials beside a name that the broker shares, and not by themselves" {
  (message, is_fit) = each(
    ("RK Sharma wasn't paid.", false),
    ("Sharma R.K. wasn't paid.", false),
    ("Sharma keeps trucks at gate K, in row R.", true),
  )
  (name, owner) = (Text("R. K. Sharma"), Identity { name: "R. K. Sharma", phone, plates })
  expect is_fit_message(message, "Sharma", Hidden { names: Set.of([name]) }) == is_fit
  expect (anonymity.giveaway(message, "Sharma", [owner]) is none) == is_fit
}

test "both know the same titles" {
  for title in joined_in_warnings + titles.words().list().map(it => Text(it)) {
    expect_both_refuse("Anil{title}")
    expect_both_refuse("{title}Anil")
  }
}

// An owner chooses their own phone and plates, and nobody checks them.
test "no phone or plate can stop a text that has no digits" (
  letters: [u8; 5],
  series_size: u8,
  district: u8,
  number: u8,
) {
  written = letters.map(letter => "{Char(65 + letter % 26)}")
  (state, series) = (written[..2].join(""), written[2..2 + series_size % 4].join(""))
  truck = truck_of("{state} {(district % 3).zero_pad(2)} {series} {(number % 3).zero_pad(4)}")
  text = "Don't load for {state}{series} or {state} {series} Roadlines."

  plate = copy truck.plate
  expect anonymity.giveaway(text, "", [Identity { name: "", phone, plates: [copy plate] }]) is none
  expect is_fit_message(text, "", Hidden { phones: Set.of([Text(phone)]), plates: Set.of([plate]) })
}

test "both find a series and number, however they're spaced, padded or joined" {
  (front, back) = (each("", "04", "4-", "MH04"), each("", "wala", "'s"))
  expect_both_refuse("{front}AX{each("", " ", "-")}{each("52", "052", "0052", "०५२")}{back}")
}

const name_pieces = ["A.", "K", "S.", "Om", "Lakshmi", "Sharma", "राम"]

fn name_of(drawn: [u8]) -> rows.Name {
  rows.Name.of(drawn.map(piece => name_pieces[piece % name_pieces.size]).join(" ")) else never
}

// The broker's name is drawn from the same words, so it often has some of the owner's.
test "no warning has all of a name of two or more words, whatever its broker is called" (
  own: [u8; 3],
  theirs: [u8; 2],
) {
  name = name_of(own[..each(2, 3)])
  (broker, message) = each(
    (Broker { ..deccan(), name: name_of(theirs[..each(1, 2)]) }, "Ask {name} about it."),
    (Broker { ..deccan(), name: "Deccan ({name}'s load)" }, "Take care."),
  )

  owner = [Identity { name, phone, plates }]
  expect anonymity.giveaway_in_listed(broker, owner) is not none
    or anonymity.giveaway(message, broker.name, owner) is not none

  of_owner = Hidden { ..hidden(), names: Set.of([Text(name)]) }
  expect not (is_fit_broker(broker, of_owner) and is_fit_message(message, broker.name, of_owner))
}
