// Plain values for tests. None of these needs a server.
import time { Date }
import ../../share/phone { Phone }
import ../../share/registration { Registration }
import ../rows { Application, Broker, Complaint, Contact, Details, Letterhead, Report, Rupees }

pub fn phone_of(text: Str) -> Phone { Phone.read(text) else panic("not a phone number") }

pub fn truck_of(plate: Str) -> Registration { Registration.read(plate) else panic("not a plate") }

pub fn day_of(text: Str) -> Date { Date.parse(text) else panic("not a date") }

pub fn sharma() -> Broker {
  Broker { phone: phone_of("9822011111"), name: "Sharma Roadlines", town: "Nagpur" }
}

pub fn deccan() -> Broker {
  Broker { phone: phone_of("9844022222"), name: "Deccan Freight", town: "Hubballi" }
}

pub fn vidarbha(phone: Str = "9890012345") -> Letterhead {
  Letterhead {
    union_name: "Vidarbha Truck Owners' Union",
    address: "12 Transport Nagar\nNagpur 440008",
    person: "Sunita Kale",
    phone: phone_of(phone),
  }
}

// The numbers come from the name, so that each owner in a test has their own.
pub fn application_of(name: Str) -> Application {
  var card = 0
  for byte in name.bytes { card = (card * 31 + byte) % 9000 }
  card += 1000
  Application {
    name,
    card,
    contact: Contact { phone: phone_of("970000{card}"), town: "Wardha" },
    truck: truck_of("MH 31 CB {card}"),
  }
}

// A scene starts on 2027-03-01.
pub fn details_by(name: Str, day: Str = "2027-02-10", amount: Rupees? = 12_000) -> Details {
  Details {
    happened_on: day_of(day),
    truck: application_of(name).truck,
    route: "Nagpur to Pune",
    amount,
    story: "This is what happened to {name}.",
  }
}

// It's filed on the day it happened.
pub fn report_by(name: Str, day: Str = "2027-03-01") -> Report {
  details = details_by(name, day)
  Report {
    owner_id: name,
    complaint: Complaint {
      number: 1,
      broker: sharma(),
      heading: :unpaid_balance,
      details,
      filed_on: day_of(day),
    },
  }
}
