// Takes a text apart into words that can be compared, for anonymity.stet and
// letterhead_anonymity.stet.
import text_search
import unicode

// A character that can't be seen may be between two words, or in the middle of one.
pub fn readings(text: Str) -> List<Text> {
  [text, runs(text, c => not unicode.is_default_ignorable(c)).join("")]
}

pub fn words_in(text: Str) -> List<Text> {
  runs(text, c => not is_separator(c)).map(word => plain(word)).filter(word => not word.is_empty())
}

// The words, with one space on each side of each.
pub fn spaced(text: Str) -> Text { " {words_in(text).join(" ")} " }

// Parts letters from digits and drops leading zeros, so that "04ax052" gives " 4 ax 52 ".
pub fn parted(words: [Text]) -> Text {
  var line = " "
  for word in words {
    var start = 0
    for end in 1..=word.size {
      if end < word.size and word[end].is_digit() == word[start].is_digit() { continue }
      piece = word[start..end]
      line.add(if piece.to_int() is some(number) { "{number} " } else { "{piece} " })
      start = end
    }
  }

  line
}

// Drops case and accents, and writes every script's digits as 0 to 9.
pub fn plain(word: Str) -> Text {
  var written = ""
  for c in word.chars {
    if unicode.digit_value(c) is some(digit) {
      written.add("{digit}")
    } else {
      written.push_char(c)
    }
  }

  text_search.fold(written)
}

pub fn runs(text: Str, belongs: fn(Char) -> Bool) -> List<Text> {
  unicode
    .split_where(text, c => not belongs(c))
    .filter(run => not run.is_empty())
    .map(run => Text(run))
}

pub fn is_separator(c: Char) -> Bool { c == '_' or not unicode.is_word_char(c) }
