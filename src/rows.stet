// The rows that the server saves. A form shows the message that follows each `where`.
import ../share/phone { Phone }

pub type Name = Text
  where not it.is_blank() and it.char_count() <= 100, "Enter a name of up to 100 characters."

pub type Town = Text
  where not it.is_blank() and it.char_count() <= 60, "Enter a town, in up to 60 characters."

// Two of these are the same broker if they have the same phone number, however the name is spelled.
pub data Broker { phone: Phone, name: Name, town: Town }

// A broker on the union's list.
pub data Listing { broker: Broker }
