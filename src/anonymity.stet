// Looks for anything in a warning that would name an owner. It catches a secretary's slip, and
// can't catch a description, such as "the tall man from Wardha".
import text_search
import unicode
import ./rows { Entry }
import ./state { State }

// The things by which a broker could recognize an owner.
pub data Identity { name: Text, phone: Text, plates: List<Text> }

pub fn identities(db: State, entries: [Entry]) -> List<Identity> {
  entries.filter_map(entry => {
    owner = try db.owners.get(entry.report.owner_id)
    var plates = db.trucks.all_with_key(it => it.owner, entry.report.owner_id).keys()
    plates.push(entry.report.complaint.details.truck.plate)
    some(Identity { name: owner.name, phone: owner.contact.phone.digits, plates })
  })
}

// Returns the first name, number or plate that's in the message. The broker may share a surname
// with an owner, so the broker's whole name doesn't count.
pub fn giveaway(message: Str, broker_name: Str, owners: [Identity]) -> Text? {
  words = words_in(spaced(message).replace(spaced(broker_name), " "))
  run_together = words_in(message).join("")
  for owner in owners {
    for part in unicode.split_where(owner.name, is_separator) {
      is_initial = part.char_count() < 2
      if not is_initial and words.has(text_search.fold(part)) { return part }
    }

    if run_together.contains(owner.phone) { return owner.phone }
    for plate in owner.plates {
      if has_plate(words, run_together, plate) { return plate }
    }
  }

  none
}

// A plate is written with or without its leading zeros, and a truck is often called by its last
// four digits alone.
fn has_plate(words: [Text], run_together: Str, plate: Str) -> Bool {
  parts = words_in(plate)
  run_together.replace("0", "").contains(parts.join("").replace("0", ""))
    or (parts.last() is some(number) and words.has(number))
}

fn is_separator(c: Char) -> Bool { c == '_' or not unicode.is_word_char(c) }

fn words_in(text: Str) -> List<Text> {
  unicode.split_where(text, is_separator)
    .filter(word => not word.is_empty())
    .map(word => text_search.fold(word))
}

// The words, with one space on each side of each.
fn spaced(text: Str) -> Text { " {words_in(text).join(" ")} " }
