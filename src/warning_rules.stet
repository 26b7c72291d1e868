// What `State.rules` asks of a change to warnings. Its test of their words shares no code with
// anonymity.stet, not even the list of titles, so that one slip can't change both. That file takes
// a text apart into words, and this one searches it for each spelling that's forbidden.
import text_search
import unicode
import server/saved_state { Tx }
import ./match_rules
import ./roles
import ./rows { Broker, Warning }
import ./state { State }

pub fn secretary_warns(before: State, after: State, tx: Tx) -> Bool {
  after.warnings.all_changes(before.warnings, (id, _, _) => {
    roles.is_secretary(tx.role) and after.matches.has(id)
  })
}

// A broker who isn't listed is in the owners' words. A warning that keeps the name it had, and
// doesn't list it, takes nothing from them.
pub fn owners_agree_on_broker(before: State, after: State) -> Bool {
  after.warnings.all_changes(before.warnings, (id, was, now) => {
    broker = now?.broker else return true
    phone = broker.phone.digits
    before.brokers.has(phone)
      or (was?.broker == broker and not after.brokers.has(phone))
      or match_rules.entries_in(after.matches.get(id))
        .all(entry => entry.report.complaint.broker.spelling() == broker.spelling())
  })
}

pub fn warnings_name_nobody(before: State, after: State) -> Bool {
  in_warnings = after.warnings.all_changes(before.warnings, (id, _, _) => {
    shown = on_board(after, id) else return true
    if on_board(before, id) == shown { return true }
    are_fit_words(after, id, shown.broker, shown.message)
  })

  in_warnings and after.brokers.all_changes(before.brokers, (_, _, _) => {
    after.warnings.all().keys().all(id => is_fitly_listed(before, after, id))
  })
}

fn is_fitly_listed(before: State, after: State, id: Int) -> Bool {
  broker = on_board(after, id)?.broker else return true
  if on_board(before, id)?.broker == broker { return true }
  hidden = hidden_in(after, id)

  // A broker who's listed along with any warning is in an owner's words.
  are_warnings_unchanged = after.warnings.all_changes(before.warnings, (_, was, now) => was == now)
  is_owners_typing = not before.brokers.has(broker.phone.digits) and not are_warnings_unchanged
  is_fit_broker(broker, hidden)
    and (not is_owners_typing or is_fit_message("{broker.name} {broker.town}", "", hidden))
}

fn on_board(db: State, id: Int) -> Warning? {
  var warning = try db.warnings.get(id)
  if db.brokers.get(warning.broker.phone.digits) is some(listing) {
    warning.broker = listing.broker
  }

  warning
}

// ## The words

// A demand is held to a warning's test, so demand_rules.stet asks this too.
pub fn are_fit_words(db: State, match_id: Int, broker: Broker, message: Str) -> Bool {
  hidden = hidden_in(db, match_id)
  is_fit_broker(broker, hidden) and is_fit_message(message, broker.name, hidden)
}

// What a warning mustn't give.
data Hidden { names: Set<Text> = Set(), phones: Set<Text> = Set(), plates: Set<Text> = Set() }

fn hidden_in(db: State, match_id: Int) -> Hidden {
  var hidden = Hidden {}
  for entry in match_rules.entries_in(db.matches.get(match_id)) {
    id = entry.report.owner_id
    hidden.plates.add(entry.report.complaint.details.truck.plate)
    for plate in db.trucks.all_with_key(it => it.owner, id).keys() { hidden.plates.add(plate) }
    owner = db.owners.get(id) else continue
    hidden.names.add(owner.name)
    hidden.phones.add(owner.contact.phone.digits)
  }

  hidden
}

fn is_fit_message(message: Str, broker_name: Str, hidden: Hidden) -> Bool {
  lines_of(message).all(line => {
    rest = line.replace(flattened(broker_name), " ")
    not has_number(line, hidden)
      and not has_full_name(line, hidden)
      and hidden.names.all(name => not name_words(name).any(word => has_word(rest, word, name)))
  })
}

fn is_fit_broker(broker: Broker, hidden: Hidden) -> Bool {
  lines_of("{broker.name} {broker.town}").all(line => {
    not has_number(line, hidden) and not has_full_name(line, hidden) and hidden.names.all(name => {
      words = name_words(name)
      words.size < 2 or words.any(word => not has_word(line, word, name))
    })
  })
}

// ## The spellings

const titles =
  "anna bhai bhau garu ji mr rao s saab sahab saheb seth shri जी भाई भाऊ राव श्री साहब साहेब सेठ"

fn name_words(name: Str) -> List<Text> {
  written = unicode.split_where(name, c => not unicode.is_word_char(c))
  words = written.filter(word => word.char_count() >= 2).map(word => Text(flattened(word).trim()))
  words.filter(word => not word.is_empty())
}

// As it's on the roll, or with its initials at either end, apart or together.
fn has_full_name(line: Str, hidden: Hidden) -> Bool {
  hidden.names.any(name => {
    written = flattened(name)
    var letters = "", longer = ""
    for word in written.words() {
      if word.char_count() == 1 { letters.add(" {word}") } else { longer.add(" {word}") }
    }

    joined = " {letters.replace(" ", "")}"
    spellings =
      [copy written] + [letters, joined].flat_map(it => ["{it}{longer} ", "{longer}{it} "])
    written.trim().has(' ') and spellings.any(spelling => line.contains(spelling))
  })
}

fn has_word(line: Str, word: Str, name: Str) -> Bool {
  if word.char_count() > 4 or not line.contains(word) { return line.contains(word) }

  searched = "{line}{blanked(line, c => c.is_digit())}"
  joined = "{titles}{flattened(name)}"
  ends = joined.split(' ').list()  // The last is empty.
  ends.any(front => ends.any(back => searched.contains(" {front}{word}{back} ")))
}

fn has_number(line: Str, hidden: Hidden) -> Bool {
  (closed_up, digits) = (line.replace(" ", ""), blanked(line, c => not c.is_digit()))
  hidden.phones.any(phone => closed_up.contains(phone)) or hidden.plates.any(plate => {
    small = plate.lower_ascii()
    parts = small.split(' ').list()
    whole = small.replace(" ", "").replace("0", "")
    (whole.bytes.any(byte => byte is '1'..='9') and closed_up.replace("0", "").contains(whole))
      or digits.contains(" {parts[parts.size - 1]} ")
      or (parts is [_, _, series, last] and has_series_before(line, series, last))
  })
}

const numerals = ascii_set("0123456789")

fn has_series_before(line: Str, series: Str, number: Str) -> Bool {
  around = line.split_text(series).list()
  for i in 1..around.size {
    if around[i - 1].bytes.last() is not some(' ' | '0'..='9') { continue }
    rest = around[i].trim()
    if rest[..rest.bytes.skip(0, numerals)].to_int() == number.to_int() { return true }
  }

  false
}

// ## Flattening a text

// The text with its invisible characters, and without.
fn lines_of(text: Str) -> List<Text> {
  [flattened(text), flattened(unicode.split_where(text, unicode.is_default_ignorable).join(""))]
}

// Small letters and the digits 0 to 9, with one space for whatever is between them and at each end.
fn flattened(text: Str) -> Text {
  var line = ""
  for c in blanked(text, c => not unicode.is_word_char(c)).chars {
    line.add(if unicode.digit_value(c) is some(digit) { "{digit}" } else { "{c}" })
  }

  " {text_search.fold(line).words().list().join(" ")} "
}

fn blanked(text: Str, is_dropped: fn(Char) -> Bool) -> Text {
  unicode.split_where(text, is_dropped).join(" ")
}
