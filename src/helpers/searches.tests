// Draws searches for a broker, as people type or paste them.
import random
import unicode

const gaps = [
  " ",
  "  ",
  ", ",
  ".",
  "-",
  "/",
  ") (",
  "_",
  "\u{a0}",
  "\u{2009}",
  "\u{200b}",
  "\u{202c} ",
]

// The zeros of Latin, Devanagari, Gurmukhi, Tamil and Urdu.
const zeros = [0x30, 0x966, 0xa66, 0xbe6, 0x6f0]

// In any capitals and any script's digits, and with a few marks that can't be seen.
fn as_someone_types(edit rng: random.Rng, word: Str) -> Text {
  var typed = ""
  zero = zeros[rng.below(zeros.size)]
  for c in word.chars {
    if rng.below(9) == 0 { typed.add(["\u{ad}", "\u{200e}", "\u{fe0f}"][rng.below(3)]) }
    if c.to_digit(10) is some(digit) {
      typed.push_char(Char(zero + digit))
    } else {
      typed.push_char(if rng.below(2) == 0 { unicode.upper_char(c) } else { c })
    }
  }

  typed
}

fn search_of(edit rng: random.Rng, words: [Text]) -> Text {
  var typed = ""
  for word in words {
    typed.add("{as_someone_types(edit rng, word)}{gaps[rng.below(gaps.size)]}")
  }

  typed
}

fn some_of(edit rng: random.Rng, word: Str) -> Text {
  letters = unicode.graphemes(word).list()
  start = rng.below(letters.size)
  letters[start..=start + rng.below(letters.size - start)].join("")
}

pub const odd_name = "R.K. शर्मा Road-Lines २४"

pub const odd_town = "Navi\u{a0}Mumbai"

// Gives a search, and whether it should find the broker of that name and town. Every four rounds
// have each mix of a word that isn't theirs and their whole number.
pub fn drawn_search(edit rng: random.Rng, round: Int) -> (Text, Bool) {
  theirs = ["rk", "शर्मा", "roadlines", "24", "navimumbai", "919822011111", "09822011111"]
  others = ["raipur", "वर्मा", "11112", "982201111x"]
  (has_other, has_number) = (round % 2 == 1, round % 4 >= 2)
  is_found = has_number or not has_other

  var phrases = List<Text>()
  for _ in 0..=rng.below(3) {
    // Parts of the number could add up to all of it.
    word = theirs[rng.below(if is_found { theirs.size } else { 5 })]
    phrases.push(search_of(edit rng, [some_of(edit rng, word)]))
  }

  if has_other {
    phrases.push(search_of(edit rng, [others[rng.below(others.size)]]))
  }

  (number, cut) = ("9822011111", 1 + rng.below(9))
  if has_number {
    phrases.push(search_of(edit rng, [number[..cut], number[cut..]]))
  }

  rng.shuffle(edit phrases)
  (phrases.join(""), is_found)
}
