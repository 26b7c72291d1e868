// The titles that go with a name. The lists overlap, but each answers a different question, so
// adding to one from another would change which warnings or letters are refused.

// What may be joined to either end of a short name in a warning or a demand, as in "Anilji" or
// "ShriAnil". A title that stands apart needn't be here, since the name is then a word by itself.
// A message is made of sentences, so this has the "s" of "Latas truck". It lacks some of the
// letterhead's endings, such as "bai". warning_rules.stet has its own copy, on purpose.
pub const joined_in_warnings: List<Text> = [
  "anna", "bhai", "bhau", "garu", "ji", "mr", "rao", "s", "saab", "sahab", "saheb", "seth", "shri",
  "जी", "भाई", "भाऊ", "राव", "श्री", "साहब", "साहेब", "सेठ",
]

// Words that are never a name, and are left out of both a letterhead and an owner's name, so that
// "Dr Lata" is "Lata". They aren't cut off a longer word, since Shriram isn't Ram.
pub const honorifics_in_letterheads: List<Text> = [
  "adv", "dr", "janab", "miss", "mr", "mrs", "ms", "sh", "shree", "shri", "shrimati", "smt", "sri",
  "डॉ", "श्री", "श्रीमती", "सौ",
]

// These follow a name in a letterhead, and are cut off it if they're joined, as in "Latabai". Some
// are names too, as in "Venkat Rao", so they're kept where an owner's name needs them. There's no
// "s", which here would be an initial.
pub const endings_in_letterheads: List<Text> = [
  "anna", "bai", "ben", "bhai", "bhau", "garu", "ji", "rao", "saab", "sahab", "saheb", "sahib",
  "sardar", "seth", "tai", "जी", "ताई", "बाई", "भाई", "भाऊ", "राव", "साहब", "साहेब", "सेठ",
]
