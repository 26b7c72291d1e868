import ./helpers/values { vidarbha }

test "a letterhead gives an owner away by their whole name, and not by a surname or their phone" {
  (name, phone, expected): (Text, Text, Text?) = each(
    ("KALE Sunita", "9700012345", some("KALE Sunita")),
    ("Dev Patil", "9890012345", none),
    ("Dev Bhosale", "9700012345", some("Dev Bhosale")),
    ("Ramesh Kale", "9700012345", none),
    ("Dev Kale", "9700012345", none),
    ("Sunita", "9700012345", none),
  )
  letterhead = Letterhead { ..vidarbha(), address: "c/o Shri Dev Bhosale\nPlot 4521, Nagpur" }
  expect giveaway(letterhead, [Identity { name, phone, plates: ["MH 31 CB 4521"] }]) == expected
}

fn is_stopped(name: Str, person: Str = "Lata Joshi", address: Str = "Nagpur") -> Bool {
  owner = Identity { name, phone: "9700012345", plates: ["UR 44 0008"] }
  giveaway(Letterhead { ..vidarbha(), person, address }, [owner]) is not none
}

test "an initial or a name isn't taken for a title, nor a title for a name" {
  for (name, person) in [
    ("Dev Prakash Patil", "DP Patil"),
    ("Shivaji Gandhi", "S. Gandhi"),
    ("Venkat Rao", "Mr Rao"),
    ("Venkat Narayan Rao", "Venkat R."),
    ("Faridbhai Khan", "Farid"),
    ("Om Sharma", "Omji"),
    ("Smt. Sunita Ramesh Kale", "Sunitatai Kale"),
    ("R. K. Sharma", "Sharma"),
    ("Dev Patil", "De\u{200b}v"),
    ("De\u{200d}v Patil", "Dev"),
    ("देव पाटील", "द. पाटील"),
  ] {
    expect is_stopped(name, person: person)
  }

  for (name, person) in [
    ("Dev Patil", "S. Patil"),
    ("Shri Dev Patil", "S. Patil"),
    ("Venkat Rao", "Sunita Rao"),
    ("Amit Shah", "Samit Shah"),
    ("Ram Patil", "Shriram Patil"),
    ("Dev Patil", "Bhausaheb Patil"),
    ("R. K. Sharma", "R. K."),
    ("Ravi Anil Mane", "Ram Mane"),
    ("Shri Dev", "Shri"),
    ("Dev Prakash Patil", "Dev Patil, Treasurer"),
  ] {
    expect not is_stopped(name, person: person)
  }
}

test "an address needs all of a name, with its initials and whatever is a name and a title too" {
  for (name, address) in [
    ("R. K. Sharma", "c/o RK Sharma"), ("M. S. Dhoni", "c/o Dhoni MS"),
    ("Saheb Singh", "Singh Saheb"), ("Venkat Rao", "c/o Venkat Rao"),
    ("Farid Bhai Khan", "c/o Farid Khan"), ("Shri Dev Patil", "c/o Dev Patil"),
  ] {
    expect is_stopped(name, address: address)
  }

  for (name, address) in [
    ("R. K. Sharma", "Sharma Road"), ("K. V. Rao", "K. V. Road"), ("Venkat Rao", "Venkat Nagar"),
    ("Shri Dev", "Shri Dev Nagar"), ("Ram Ram Singh", "Ram Singh Road"), ("Dev", "Nagpur 440008"),
  ] {
    expect not is_stopped(name, address: address)
  }
}

// ## Drawn letterheads

// What a letterhead is made of. Each number picks one of the owner's words, or one way to write it.
type Piece =
  | own_word(which: u8, ending: u8)
  | own_initial(which: u8)
  | title(which: u8)
  | own_plate(which: u8)
  | anything_else(which: u8)

const name_words = ["Dev", "Mohan", "Patil", "Shivaji", "Khan", "फ़रीद"]

const lookalikes = [
  "Manmohan", "Devendra", "Khanna", "Patilwadi", "Nagar", "Treasurer", "Z.", "1004", "CB 1004",
  "MH 31 CB 104", "MH 31 CB 10045", "AMH31CB1004", "97000 12345",
]

fn Piece.written(self, name: [Text]) -> Text {
  match self {
    :own_word(which, ending) =>
      "{name[which % name.size]}{["", "", "bhai", "ji", "rao", "जी"][ending % 6]}"
    :own_initial(which) => "{unicode.first_graphemes(name[which % name.size], 1)}."
    :title(which) => ["Shri", "Smt.", "Mr", "Dr.", "saheb", "श्री"][which % 6]
    :own_plate(which) =>
      ["MH31CB1004", "mh-31-cb-1004", "M.H. 31 C.B. १००४", "RJ 4 788", "RJ040788"][which % 5]
    :anything_else(which) => lookalikes[which % lookalikes.size]
  }
}

// The rule for the letterhead in NOTES.md, in terms of the pieces and not of their text.
fn should_stop(pieces: [Piece], word_count: Int, is_person: Bool) -> Bool {
  untitled = pieces.filter(it => it is not :title(_))
  is_only_theirs = untitled.any(it => it is :own_word(_, _))
    and untitled.all(it => it is (:own_word(_, _) | :own_initial(_)))

  var run = List<Int>(), has_whole_name = false
  for piece in untitled {
    if piece is :own_word(which, _) { run.push(which % word_count) } else { run.clear() }
    if run.size >= word_count and Set.of(run[run.size - word_count..]).size == word_count {
      has_whole_name = word_count >= 2
    }
  }

  (is_person and is_only_theirs) or has_whole_name or pieces.any(it => it is :own_plate(_))
}

test "a letterhead stops a letter just when it points to the owner" (drawn: [Piece; 4], first: u8) {
  name = List.filled_by(each(1, 2, 3), i => Text(name_words[(first + i) % name_words.size]))
  owner = Identity {
    name: name.join(" "),
    phone: each("9700012345", "9890012345"),
    plates: ["MH 31 CB 1004", "RJ 04 0788"],
  }

  for count in 1..=4 {
    for gap in [" ", ", ", "\n", "\u{a0}"] {
      text = drawn[..count].map(it => it.written(name)).join(gap)
      for (letterhead, is_person) in [
        (Letterhead { ..vidarbha(), person: text }, true),
        (Letterhead { ..vidarbha(), address: unicode.upper(text) }, false),
        (Letterhead { ..vidarbha(), union_name: text }, false),
      ] {
        expect (giveaway(letterhead, [copy owner]) is not none)
          == should_stop(drawn[..count], name.size, is_person)
      }
    }
  }
}
