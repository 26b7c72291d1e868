// A truck's registration number. A truck can be on only one owner's list, so every way of writing a
// number has to come out the same.
pub type Registration { pub readonly plate: Text }

pub Registration is Shown {
  fn text(self) -> Text { @plate }
}

pub Registration is FromText {
  misfit = "must be as it's on the plate, such as MH 31 CB 4521"

  fn read(text: Str) -> Registration? {
    written = text.replace(" ", "").replace("-", "").upper_ascii()
    (state, after_state) = leading(written, letters)
    (digits, after_digits) = leading(after_state, numerals)
    (series, after_series) = leading(after_digits, letters)

    // A plate with no series has the district's two digits and then the truck's four.
    has_no_series = after_digits.is_empty() and digits.size == 6
    (district, number) = if has_no_series {
      (digits[..2], digits[2..])
    } else {
      (digits, after_series)
    }

    if state.size != 2 or district.size > 2 or series.size > 3 or number.size > 4 { return none }

    parts: List<Text> = [state, try padded(district, 2), series, try padded(number, 4)]
    Registration { plate: parts.filter(part => not part.is_empty()).join(" ") }
  }
}

const letters = ascii_set_where(c => c is 'A'..='Z')
const numerals = ascii_set_where(c => c is '0'..='9')

// Splits the text after its first run of these characters.
fn leading(text: Str, characters: AsciiSet) -> (Str, Str) {
  end = text.bytes.skip(0, characters)
  (text[..end], text[end..])
}

fn padded(digits: Str, width: Int) -> Text? { digits.parse_digits(10)?.zero_pad(width) }

test "every way of writing a plate gives the same registration" {
  written = each("MH 04 CB 0521", "mh04cb0521", "MH-4-CB-521", " MH4 CB 521 ")
  expect Registration.read(written)?.plate == "MH 04 CB 0521"
  expect Registration.read("RJ14 7788")?.plate == "RJ 14 7788"
}

test "anything else is refused" {
  written = each("", "MH", "MH 31 CB", "MH CB 4521", "31 CB 4521", "MH 31 CB 45210", "MH 31 CB 4x")
  expect Registration.read(written) is none
}
