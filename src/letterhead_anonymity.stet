// Looks for anything in the letterhead that would point to an owner. It's about the union, so it
// may share much with an owner by chance. Unlike in a warning, only whole words count.
import unicode
import ../share/registration { Registration }
import ./anonymity { Identity }
import ./name_titles { endings_in_letterheads, honorifics_in_letterheads }
import ./plain_words { parted, readings, words_in }
import ./rows { Letterhead }

// Returns the name or the plate of an owner whom it points to. A phone doesn't count, since an
// owner could give the union's as their own.
pub fn giveaway(letterhead: Letterhead, owners: [Identity]) -> Text? {
  Letterhead { union_name, address, person, .. } = letterhead
  to_ring = readings(person).map(text => words_in(text))
  texts = (readings(union_name) + readings(address)).map(text => words_in(text)) + to_ring
  for written in Set.of(owners.map(owner => owner.name)) {
    for reading in readings(written) {
      name = words_in(reading).filter(word => not honorifics_in_letterheads.has(word))
      if to_ring.any(words => is_only_name(words, name))
          or texts.any(words => letterhead_has_every_word(words, name)) {
        return written
      }
    }
  }

  // `apart` also has a plate whose parts have lost their leading zeros, as in "RJ 4 788".
  plates = Set.of(texts.flat_map(words => plates_among(words)))
  apart = texts.map(words => parted(words)).join("\n")
  for plate in Set.of(owners.flat_map(owner => owner.plates)) {
    if plates.has(plate) or apart.contains(parted(words_in(plate))) { return plate }
  }

  none
}

// What to search for a phone's digits, which are then found however they were spaced.
pub fn searchable_for_phones(letterhead: Letterhead) -> Text {
  Letterhead { union_name, address, person, phone } = letterhead
  parts: [Str] = [phone.digits, union_name, address, person]
  parts.map(part => words_in(part).join("")).join(" ")
}

// They have a word of the name, and nothing else but more of its words or their initials.
fn is_only_name(words: [Text], name: [Text]) -> Bool {
  (said, stems) = (read_against(words, name), name.map(word => stem(word)))
  said.any(word => stems.has(word) and not is_initial(word)) and said.all(word => {
    stems.any(own => own == word or (is_initial(word) and own.starts_with(word)))
  })
}

// They have a name of two words or more, side by side in any order.
fn letterhead_has_every_word(words: [Text], name: [Text]) -> Bool {
  bare = name.filter(word => not endings_in_letterheads.has(word))
  whole = if bare.count(word => not is_initial(word)) >= 2 { bare[..] } else { name }
  (said, stems) = (read_against(words, whole), whole.map(word => stem(word)).sorted())
  if stems.size < 2 { return false }
  for end in stems.size..=said.size {
    if said[end - stems.size..end].sorted() == stems { return true }
  }

  false
}

// Leaves out the titles, unless they're in this name, and parts its initials if they're run
// together, as in "DP Patil".
fn read_against(words: [Text], name: [Text]) -> List<Text> {
  unwritten = name.filter(own => is_initial(own) or not words.has(own))
  initials = unwritten.map(own => unicode.first_graphemes(own, 1)).join("")
  var said = List<Text>()
  for word in words {
    if can_be_parted_into_initials(word) and initials.contains(word) {
      for letter in word.chars { said.push("{letter}") }
    } else if name.has(word) or not is_title(word) {
      said.push(stem(word))
    }
  }

  said
}

// Only a word that's all ASCII, and so has a byte for each character. In an Indian script an
// initial such as "दे" is several characters, and parting those would break it up.
fn can_be_parted_into_initials(word: Str) -> Bool { word.size == word.char_count() }

fn is_title(word: Str) -> Bool {
  honorifics_in_letterheads.has(word) or endings_in_letterheads.has(word)
}

fn is_initial(word: Str) -> Bool { unicode.grapheme_count(word) == 1 }

// The word without the titles on its end, so that "faridbhaiji" gives "farid".
fn stem(word: Str) -> Text {
  var rest = Text(word)
  while endings_in_letterheads.first_where(it => rest.ends_with(it)) is some(ending) {
    shorter = Text(rest[..rest.size - ending.size])
    if unicode.grapheme_count(shorter) < 2 { break }
    rest = shorter
  }

  rest
}

// A plate has at most 11 characters, and so at most that many words.
fn plates_among(words: [Text]) -> List<Text> {
  var plates = List<Text>()
  for start in 0..words.size {
    for end in start + 1..=min(start + 11, words.size) {
      if Registration.read(words[start..end].join("")) is some(it) { plates.push(it.plate) }
    }
  }

  plates
}
