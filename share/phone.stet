// An Indian phone number. A broker is known by theirs, so every way of writing one has to come out
// the same.
pub type Phone { pub readonly digits: Text }

pub Phone is Shown {
  fn text(self) -> Text { @digits }
}

pub Phone is FromText {
  misfit = "must be a phone number of ten digits"

  fn read(text: Str) -> Phone? {
    written = without_gaps(text)
    if written.size < 10 or not written.bytes[written.size - 10..].all(byte => byte.is_digit()) {
      return none
    }

    prefix = written.first_bytes(written.size - 10)
    digits = try written.strip_prefix(prefix)
    if prefix is not ("" | "0" | "91" | "+91") or digits.starts_with("0") { return none }
    Phone { digits }
  }
}

// As it's usually printed, in two groups of five.
pub fn Phone.spaced(self) -> Text { "{@digits[..5]} {@digits[5..]}" }

fn without_gaps(text: Str) -> Text { text.replace(" ", "").replace("-", "") }

test "every way of writing a number gives the same phone" {
  written = each("9822011111", "+91 98220 11111", "098220-11111", "91 9822011111", " 98220 11111 ")
  expect Phone.read(written)?.spaced() == "98220 11111"
}

test "anything else is refused" {
  expect Phone.read(each("", "982201111", "98220111112", "98220 1111x", "0982201111", "९८२२०"))
    is none
}
