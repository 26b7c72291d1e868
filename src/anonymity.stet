// Looks for anything in a warning or a demand that would name an owner. It catches a secretary's
// slip, and can't catch a description, such as "the tall man from Wardha". A letterhead has a
// gentler rule, in letterhead_anonymity.stet.
import calls
import ./name_titles { joined_in_warnings }
import ./plain_words { is_separator, parted, plain, readings, runs, spaced, words_in }
import ./rows { Broker, Entry }
import ./state { State }

// The things by which a broker could recognize an owner.
pub data Identity { name: Text, phone: Text, plates: List<Text> }

pub fn identities(db: State, entries: [Entry]) -> List<Identity> {
  entries.filter_map(entry => {
    owner = try db.owners.get(entry.report.owner_id)
    var plates = db.trucks.all_with_key(it => it.owner, entry.report.owner_id).keys()
    plates.push(entry.report.complaint.details.truck.plate)
    some(Identity { name: owner.name, phone: owner.contact.phone.digits, plates })
  })
}

// Refuses a warning or a demand whose broker or message would name one of these owners.
pub fn check_words(
  broker: Broker,
  message: Str,
  owners: [Identity],
  advice: Str = "Please leave it out.",
) {
  if giveaway_in_listed(broker, owners) is some(found) {
    fail calls.invalid(
      "“{found}”, in the broker's name or town, would point to an owner in this match. First put that right under Brokers."
    )
  }

  if giveaway(message, broker.name, owners) is some(found) {
    fail calls.invalid(
      "“{found}” would point to an owner in this match. {advice}",
      field: "message",
    )
  }
}

// An owner typed an unlisted broker's name and town, and didn't write them for others to read. So
// they're held to the same test as a message.
pub fn check_unlisted(broker: Broker, owners: [Identity]) {
  found = giveaway("{broker.name} {broker.town}", "", owners) else return
  fail calls.invalid(
    "“{found}”, in the broker's name or town, would point to an owner in a match about this broker. First add the broker under Brokers, in your own words."
  )
}

// ## Finding what would name an owner

// Returns the first name, number or plate that's in the message. The broker may share a surname
// with an owner, so the broker's whole name doesn't count.
pub fn giveaway(message: Str, broker_name: Str, owners: [Identity]) -> Text? {
  for text in readings(message) {
    line = spaced(text)
    words = words_in(line.replace(spaced(broker_name), " "))
    for owner in owners {
      if parts_among(words, owner.name).first() is some(part) { return part }
      if warning_spells_out(line, owner.name) { return owner.name }
    }

    if number_in(text, owners) is some(number) { return number }
  }

  none
}

// The secretary chose a listed broker's, so they may share a word with an owner's name, as Sharma
// Roadlines does with Om Sharma. They may not have all of a longer name.
pub fn giveaway_in_listed(broker: Broker, owners: [Identity]) -> Text? {
  for text in readings("{broker.name} {broker.town}") {
    (line, words) = (spaced(text), words_in(text))
    for owner in owners {
      if warning_spells_out(line, owner.name) { return owner.name }
      parts = parts_of(owner.name)
      if parts.size > 1 and parts_among(words, owner.name) == parts { return owner.name }
    }

    if number_in(text, owners) is some(number) { return number }
  }

  none
}

// ## Names

// A shorter name is too often inside an ordinary word, as Bala is in "balance".
const long_name = 5

// A name's words as the owner spells them, without initials.
fn parts_of(name: Str) -> List<Text> {
  runs(name, c => not is_separator(c)).filter(part => part.char_count() > 1 and plain(part) != "")
}

// An initial gives nobody away by itself, but does beside the rest of the name. "R. K. Sharma" is
// also written "RK Sharma" and "Sharma R. K.".
fn warning_spells_out(line: Str, name: Str) -> Bool {
  words = words_in(name)
  if words.size < 2 { return false }
  rest = words.filter(word => word.char_count() > 1).join(" ")
  line.contains(spaced(name)) or ["", " "].any(gap => {
    initials = words.filter(word => word.char_count() == 1).join(gap)
    line.contains(spaced("{initials} {rest}")) or line.contains(spaced("{rest} {initials}"))
  })
}

fn parts_among(words: [Text], name: Str) -> List<Text> {
  pieces = words + words.flat_map(word => runs(word, c => not c.is_digit()))
  joiners = [Text("")] + joined_in_warnings + words_in(name)
  parts_of(name).filter(written => {
    part = plain(written)
    pieces.any(piece => has_part(piece, part, joiners))
  })
}

fn has_part(word: Str, part: Str, joiners: [Text]) -> Bool {
  if not word.contains(part) { return false }
  part.char_count() >= long_name or joiners.any(front => {
    word.strip_prefix("{front}{part}") is some(rest) and joiners.has(rest)
  })
}

// ## Phones and plates

fn number_in(text: Str, owners: [Identity]) -> Text? {
  words = words_in(text)
  (run_together, numbers) = (words.join(""), runs(words.join(" "), c => c.is_digit()))
  (without_zeros, apart) = (run_together.replace("0", ""), parted(words))
  for owner in owners {
    if run_together.contains(owner.phone) { return owner.phone }
    for plate in owner.plates {
      if has_plate(without_zeros, apart, numbers, plate) { return plate }
    }
  }

  none
}

// A plate is written with or without its leading zeros, and a truck is often called by its last
// four digits alone, or by its series and number, as in "CB 521".
fn has_plate(without_zeros: Str, apart: Str, numbers: [Text], plate: Str) -> Bool {
  parts = words_in(plate)
  whole = parts.join("").replace("0", "")

  // A made-up plate may have only zeros, which leaves letters that are in ordinary words.
  if whole.bytes.any(byte => byte.is_digit()) and without_zeros.contains(whole) { return true }
  if parts.last() is some(last) and numbers.has(last) { return true }

  [_, _, series, digits] = parts else return false
  number = digits.to_int() else panic("a plate ends in a number")
  apart.contains(" {series} {number} ")
}
