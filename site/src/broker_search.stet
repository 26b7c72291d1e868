// The one search for a broker, which every screen uses. It leans toward finding them, since an
// owner who's shown no warning will load for that broker.
import text_search
import unicode
import ../../src/brokers { Broker }

pub type BrokerSearch { words: List<Text>, digits: Text }

pub fn BrokerSearch.new(typed: Str) -> BrokerSearch {
  words = words_in(typed)
  digits = unicode.split_where(words.join(""), c => not c.is_digit()).join("")
  BrokerSearch { words, digits }
}

// The search has the broker's whole number, or else nothing but parts of their name, town and
// number.
pub fn BrokerSearch.finds(self, broker: Broker) -> Bool {
  if @words.is_empty() or @digits.contains(broker.phone.digits) { return true }
  line = parts_of(broker).join(" ")
  @words.all(word => line.contains(word))
}

// Whether the words also follow each other as they were typed.
pub fn BrokerSearch.finds_in_order(self, broker: Broker) -> Bool {
  @digits.contains(broker.phone.digits) or parts_of(broker).join("").contains(@words.join(""))
}

// Each is closed up, so that "RK Roadlines" finds "R. K. Road Lines".
fn parts_of(broker: Broker) -> List<Text> {
  number = broker.phone.digits
  (name, town) = (words_in(broker.name).join(""), words_in(broker.town).join(""))
  [name, town, copy number, "91{number}", "0{number}"]
}

const zero_width_space = '\u{200b}'

// In small letters and the digits 0 to 9, with no accents, punctuation or invisible marks.
fn words_in(text: Str) -> List<Text> {
  var plain = ""
  for c in text_search.fold(text).chars {
    if unicode.is_default_ignorable(c) and c != zero_width_space { continue }
    if unicode.digit_value(c) is some(digit) {
      plain.add("{digit}")
    } else {
      plain.push_char(if unicode.is_word_char(c) { c } else { ' ' })
    }
  }

  plain.words().list().map(word => Text(word))
}
