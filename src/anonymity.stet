// Looks for anything in a warning or a letterhead that would name an owner. It catches a
// secretary's slip, and can't catch a description, such as "the tall man from Wardha".
import text_search
import unicode
import ../share/registration { Registration }
import ./rows { Broker, Entry, Letterhead }
import ./state { State }

// The things by which a broker could recognize an owner.
pub data Identity { name: Text, phone: Text, plates: List<Text> }

pub fn identities(db: State, entries: [Entry]) -> List<Identity> {
  entries.filter_map(entry => {
    owner = try db.owners.get(entry.report.owner_id)
    var plates = db.trucks.all_with_key(it => it.owner, entry.report.owner_id).keys()
    plates.push(entry.report.complaint.details.truck.plate)
    some(Identity { name: owner.name, phone: owner.contact.phone.digits, plates })
  })
}

// Returns the first name, number or plate that's in the message. The broker may share a surname
// with an owner, so the broker's whole name doesn't count.
pub fn giveaway(message: Str, broker_name: Str, owners: [Identity]) -> Text? {
  for text in readings(message) {
    line = spaced(text)
    words = words_in(line.replace(spaced(broker_name), " "))
    for owner in owners {
      if parts_among(words, owner.name).first() is some(part) { return part }
      if has_in_full(line, owner.name) { return owner.name }
    }

    if number_in(text, owners) is some(number) { return number }
  }

  none
}

// An owner typed an unlisted broker's name and town, and didn't write them for others to read.
pub fn giveaway_in_unlisted(broker: Broker, owners: [Identity]) -> Text? {
  giveaway("{broker.name} {broker.town}", "", owners)
}

// The secretary chose a listed broker's, so they may share a word with an owner's name, as Sharma
// Roadlines does with Om Sharma. They may not have all of a longer name.
pub fn giveaway_in_listed(broker: Broker, owners: [Identity]) -> Text? {
  for text in readings("{broker.name} {broker.town}") {
    (line, words) = (spaced(text), words_in(text))
    for owner in owners {
      if has_in_full(line, owner.name) { return owner.name }
      parts = parts_of(owner.name)
      if parts.size > 1 and parts_among(words, owner.name) == parts { return owner.name }
    }

    if number_in(text, owners) is some(number) { return number }
  }

  none
}

// ## Names

// A shorter name is too often inside an ordinary word, as Bala is in "balance".
const long_name = 5

// What's written onto a name with no space, as in "Anilji".
pub const titles: List<Text> = [
  "anna", "bhai", "bhau", "garu", "ji", "mr", "rao", "s", "saab", "sahab", "saheb", "seth", "shri",
  "जी", "भाई", "भाऊ", "राव", "श्री", "साहब", "साहेब", "सेठ",
]

// A name's words as the owner spells them, without initials.
fn parts_of(name: Str) -> List<Text> {
  runs(name, c => not is_separator(c)).filter(part => part.char_count() > 1 and plain(part) != "")
}

// An initial gives nobody away by itself, but does beside the rest of the name. "R. K. Sharma" is
// also written "RK Sharma" and "Sharma R. K.".
fn has_in_full(line: Str, name: Str) -> Bool {
  words = words_in(name)
  if words.size < 2 { return false }
  rest = words.filter(word => word.char_count() > 1).join(" ")
  line.contains(spaced(name)) or ["", " "].any(gap => {
    initials = words.filter(word => word.char_count() == 1).join(gap)
    line.contains(spaced("{initials} {rest}")) or line.contains(spaced("{rest} {initials}"))
  })
}

fn parts_among(words: [Text], name: Str) -> List<Text> {
  pieces = words + words.flat_map(word => runs(word, c => not c.is_digit()))
  joiners = [Text("")] + titles + words_in(name)
  parts_of(name).filter(written => {
    part = plain(written)
    pieces.any(piece => has_part(piece, part, joiners))
  })
}

fn has_part(word: Str, part: Str, joiners: [Text]) -> Bool {
  if not word.contains(part) { return false }
  part.char_count() >= long_name or joiners.any(front => {
    word.strip_prefix("{front}{part}") is some(rest) and joiners.has(rest)
  })
}

// ## Phones and plates

fn number_in(text: Str, owners: [Identity]) -> Text? {
  words = words_in(text)
  (run_together, numbers) = (words.join(""), runs(words.join(" "), c => c.is_digit()))
  (without_zeros, apart) = (run_together.replace("0", ""), parted(words))
  for owner in owners {
    if run_together.contains(owner.phone) { return owner.phone }
    for plate in owner.plates {
      if has_plate(without_zeros, apart, numbers, plate) { return plate }
    }
  }

  none
}

// A plate is written with or without its leading zeros, and a truck is often called by its last
// four digits alone, or by its series and number, as in "CB 521".
fn has_plate(without_zeros: Str, apart: Str, numbers: [Text], plate: Str) -> Bool {
  parts = words_in(plate)
  whole = parts.join("").replace("0", "")

  // A made-up plate may have only zeros, which leaves letters that are in ordinary words.
  if whole.bytes.any(byte => byte.is_digit()) and without_zeros.contains(whole) { return true }
  if parts.last() is some(last) and numbers.has(last) { return true }

  [_, _, series, digits] = parts else return false
  number = digits.to_int() else panic("a plate ends in a number")
  apart.contains(" {series} {number} ")
}

// Parts letters from digits and drops leading zeros, so that "04ax052" gives " 4 ax 52 ".
fn parted(words: [Text]) -> Text {
  var line = " "
  for word in words {
    var start = 0
    for end in 1..=word.size {
      if end < word.size and word[end].is_digit() == word[start].is_digit() { continue }
      piece = word[start..end]
      line.add(if piece.to_int() is some(number) { "{number} " } else { "{piece} " })
      start = end
    }
  }

  line
}

// ## The letterhead
// It's about the union, so it may share much with an owner by chance. Only whole words count.

// Returns the name or the plate of an owner whom it points to. A phone doesn't count, since an
// owner could give the union's as their own.
pub fn giveaway_in_letterhead(letterhead: Letterhead, owners: [Identity]) -> Text? {
  Letterhead { union_name, address, person, .. } = letterhead
  to_ring = readings(person).map(text => words_in(text))
  texts = (readings(union_name) + readings(address)).map(text => words_in(text)) + to_ring
  for written in Set.of(owners.map(owner => owner.name)) {
    for reading in readings(written) {
      name = words_in(reading).filter(word => not honorifics.has(word))
      if to_ring.any(words => is_only_name(words, name))
          or texts.any(words => has_whole_name(words, name)) {
        return written
      }
    }
  }

  // `apart` also has a plate whose parts have lost their leading zeros, as in "RJ 4 788".
  plates = Set.of(texts.flat_map(words => plates_among(words)))
  apart = texts.map(words => parted(words)).join("\n")
  for plate in Set.of(owners.flat_map(owner => owner.plates)) {
    if plates.has(plate) or apart.contains(parted(words_in(plate))) { return plate }
  }

  none
}

// Each of its parts, closed up, so that a phone can be found however it's spaced.
pub fn closed_up(letterhead: Letterhead) -> Text {
  Letterhead { union_name, address, person, phone } = letterhead
  parts: [Str] = [phone.digits, union_name, address, person]
  parts.map(part => words_in(part).join("")).join(" ")
}

const honorifics: List<Text> = [
  "adv", "dr", "janab", "miss", "mr", "mrs", "ms", "sh", "shree", "shri", "shrimati", "smt", "sri",
  "डॉ", "श्री", "श्रीमती", "सौ",
]

// These may be written onto the end of a name. Some are names too, as in "Venkat Rao".
const endings: List<Text> = [
  "anna", "bai", "ben", "bhai", "bhau", "garu", "ji", "rao", "saab", "sahab", "saheb", "sahib",
  "sardar", "seth", "tai", "जी", "ताई", "बाई", "भाई", "भाऊ", "राव", "साहब", "साहेब", "सेठ",
]

// They have a word of the name, and nothing else but more of its words or their initials.
fn is_only_name(words: [Text], name: [Text]) -> Bool {
  (said, stems) = (read_against(words, name), name.map(word => stem(word)))
  said.any(word => stems.has(word) and not is_initial(word)) and said.all(word => {
    stems.any(own => own == word or (is_initial(word) and own.starts_with(word)))
  })
}

// They have a name of two words or more, side by side in any order.
fn has_whole_name(words: [Text], name: [Text]) -> Bool {
  bare = name.filter(word => not endings.has(word))
  whole = if bare.count(word => not is_initial(word)) >= 2 { bare[..] } else { name }
  (said, stems) = (read_against(words, whole), whole.map(word => stem(word)).sorted())
  if stems.size < 2 { return false }
  for end in stems.size..=said.size {
    if said[end - stems.size..end].sorted() == stems { return true }
  }

  false
}

// Leaves out the titles, unless they're in this name, and parts its initials if they're run
// together, as in "DP Patil".
fn read_against(words: [Text], name: [Text]) -> List<Text> {
  unwritten = name.filter(own => is_initial(own) or not words.has(own))
  initials = unwritten.map(own => unicode.first_graphemes(own, 1)).join("")
  var said = List<Text>()
  for word in words {
    if word.size == word.char_count() and initials.contains(word) {
      for letter in word.chars { said.push("{letter}") }
    } else if name.has(word) or not (honorifics.has(word) or endings.has(word)) {
      said.push(stem(word))
    }
  }

  said
}

fn is_initial(word: Str) -> Bool { unicode.grapheme_count(word) == 1 }

// The word without the titles on its end, so that "faridbhaiji" gives "farid".
fn stem(word: Str) -> Text {
  var rest = Text(word)
  while endings.first_where(it => rest.ends_with(it)) is some(ending) {
    shorter = Text(rest[..rest.size - ending.size])
    if unicode.grapheme_count(shorter) < 2 { break }
    rest = shorter
  }

  rest
}

// A plate has at most 11 characters, and so at most that many words.
fn plates_among(words: [Text]) -> List<Text> {
  var plates = List<Text>()
  for start in 0..words.size {
    for end in start + 1..=min(start + 11, words.size) {
      if Registration.read(words[start..end].join("")) is some(it) { plates.push(it.plate) }
    }
  }

  plates
}

// ## Words

// A character that can't be seen may be between two words, or in the middle of one.
fn readings(text: Str) -> List<Text> {
  [text, runs(text, c => not unicode.is_default_ignorable(c)).join("")]
}

fn is_separator(c: Char) -> Bool { c == '_' or not unicode.is_word_char(c) }

// Drops case and accents, and writes every script's digits as 0 to 9.
fn plain(word: Str) -> Text {
  var written = ""
  for c in word.chars {
    if unicode.digit_value(c) is some(digit) {
      written.add("{digit}")
    } else {
      written.push_char(c)
    }
  }

  text_search.fold(written)
}

fn runs(text: Str, belongs: fn(Char) -> Bool) -> List<Text> {
  unicode
    .split_where(text, c => not belongs(c))
    .filter(run => not run.is_empty())
    .map(run => Text(run))
}

fn words_in(text: Str) -> List<Text> {
  runs(text, c => not is_separator(c)).map(word => plain(word)).filter(word => not word.is_empty())
}

// The words, with one space on each side of each.
fn spaced(text: Str) -> Text { " {words_in(text).join(" ")} " }
