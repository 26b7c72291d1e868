// A union with realistic data, for looking at the screens (README.md says how).
import calls { Seen }
import test_tabs { BoundingBox, BrowserTab, css }
import server/scenarios
import ../share/headings { Heading }
import ./brokers
import ./main { play }
import ./matches
import ./people
import ./rows { Broker, Details, Story }
import ./warnings
import ./helpers/steps { complain }
import ./helpers/users { applicant, enrolled, id_of, signed_in }
import ./helpers/values { application_of, day_of, deccan, phone_of, sharma }

// Sign in as "gurpreet", "lakshmi" or "secretary". "vikram" is waiting to be enrolled.
pub fn load_sample() {
  secretary = signed_in("secretary")
  balaji = Broker {
    phone: phone_of("9414033333"),
    name: "Shree Balaji Transport Agency",
    town: "Jaipur",
  }

  konkan = Broker {
    phone: phone_of("9920044444"),
    name: "Konkan Cargo Movers",
    town: "Navi Mumbai",
  }

  for broker in [sharma(), deccan(), copy balaji, copy konkan] {
    secretary.send(Server.brokers.add(broker))
  }

  _ = enrolled("gurpreet", name: "Gurpreet Singh Dhillon", town: "Nagpur")
  _ = enrolled("lakshmi", name: "Lakshmi Narayanan", town: "Chandrapur")
  _ = enrolled("imran", name: "Imran Shaikh", town: "Amravati")
  _ = enrolled("ramesh", name: "Ramesh Yadav", town: "Wardha")
  _ = applicant("vikram", name: "Vikram Patil")

  for login in ["gurpreet", "lakshmi", "imran"] {
    add_complaint(login, deccan(), :unpaid_waiting, "2026-11-18", 6_000, waiting)
  }

  add_complaint("gurpreet", sharma(), :unpaid_balance, "2026-12-12", 18_500, unpaid)
  add_complaint(
    "gurpreet",
    sharma(),
    :unpaid_balance,
    "2027-01-23",
    42_000,
    "The same again, LR 7741.",
  )
  add_complaint(
    "lakshmi",
    sharma(),
    :unpaid_balance,
    "2026-10-30",
    64_000,
    "He has stopped answering.",
  )
  add_complaint(
    "imran",
    sharma(),
    :unpaid_balance,
    "2027-02-14",
    9_800,
    "POD sent twice. No payment.",
  )
  add_complaint(
    "gurpreet",
    balaji,
    :unfair_deduction,
    "2027-02-20",
    3_500,
    "He cut for a shortage that isn't on the POD.",
  )

  seen = Seen.of(secretary.send(Server.matches.one(1)).summary)
  secretary.send(Server.warnings.publish(seen, advice))
  add_complaint("ramesh", deccan(), :unpaid_waiting, "2027-02-25", 4_500, waiting)
}

const waiting =
  "The truck stood three days at the factory gate. He promised halting charges, and now denies it."

const unpaid = "We delivered on time and couriered the POD the next day. He paid the advance, and since then it's always next week."
const advice = "Trucks have been kept waiting for days with no halting charge. Get the daily rate in writing before you load."

fn add_complaint(
  login: Str,
  broker: Broker,
  heading: Heading,
  day: Str,
  amount: rows.Rupees,
  story: Story,
) {
  truck = application_of(login).truck
  details = Details { happened_on: day_of(day), truck, route: "Nagpur to Hyderabad", amount, story }
  complain(signed_in(login), details, broker, heading)
}

test "the secretary sees the sample's two matches, newest first" with scenarios, test_tabs {
  play(() => {
    load_sample()
    office = signed_in("secretary").open_tab("/matches")
    expect office.texts(css(".tile h2, .tile .badge"))
      == ["Sharma Roadlines", "No warning yet", "Deccan Freight", "1 to be checked"]
  })
}

test "the first screen reminds each person of what's waiting for them" with scenarios, test_tabs {
  play(() => {
    load_sample()
    (login, expected): (Str, List<Text>) = each(
      ("secretary", ["2 matches are waiting for you", "1 owner is waiting to be enrolled"]),
      ("gurpreet", ["You're in 1 match with no warning yet"]),
      ("ramesh", []),
    )
    expect signed_in(login).open_tab("/").texts(css(".reminder")) == expected
  })
}

test "an owner sees the newest match and the newest warning first" with scenarios, test_tabs {
  play(() => {
    load_sample()
    scenarios.wait(10h)
    secretary = signed_in("secretary")
    seen = Seen.of(secretary.send(Server.matches.one(2)).summary)
    secretary.send(Server.warnings.publish(seen, advice))

    tab = signed_in("gurpreet").open_tab("/")
    expected: List<Text> = ["Sharma Roadlines", "Deccan Freight"]
    expect tab.texts(css(".published h2")) == expected
    tab.click("Matches")
    expect tab.texts(css(".tile h2")) == expected
  })
}

test "each link in the header opens its screen" with scenarios, test_tabs {
  play(() => {
    load_sample()
    tab = signed_in(each("gurpreet", "secretary")).open_tab("/account")
    links = tab.texts(css("nav a"))
    expect links.size == 4
    for label in links {
      tab.click(css("nav a", text: label))
      expect tab.texts(css("h1, nav a[aria-current]")) == [copy label, copy label]
    }
  })
}

test "nothing in the header overlaps or spills out of it, whatever the width and the name"
    with scenarios, test_tabs {
  test_tabs.browser_only()
  set_time_limit(5m)
  play(() => {
    (written, is_secretary): (Text, Bool) = each(
      ("Gurpreet Singh Dhillon", false),
      ("W".repeat(100), true),
      ("Venkata Subramaniam ".repeat(5), true),
    )
    _ = enrolled("gurpreet", name: rows.Name.of(written) else never, town: "Nagpur")
    secretary = signed_in("secretary")
    if is_secretary {
      secretary.send(Server.people.set_role(id_of(secretary, "gurpreet"), :secretary))
    }

    // The styles change at 768, 896, 960 and 1,088.
    tab = signed_in("gurpreet").open_tab("/complaints")
    for width in [320, 390, 640, 768, 769, 780, 895, 896, 900, 959, 960, 1087, 1088, 1280, 1920] {
      tab.resize(width, 700)
      expect_tidy_header(tab)
    }
  })
}

fn expect_tidy_header(tab: BrowserTab) {
  header = tab.bounding_box(css(".shell > header"))
  nav = tab.bounding_box(css(".shell > header nav"))
  (links, others) = (
    tab.bounding_boxes(css(".shell > header nav a")),
    tab.bounding_boxes(css(".brand, .me > *, .session > button")),
  )

  // On a phone the links are along the bottom of the window.
  expect links.all(link => is_inside(link, nav)) and (is_inside(nav, header) or nav.y > 600.0)
  expect others.all(part => is_inside(part, header))
  parts = links + others
  for i, part in parts { expect not parts[..i].any(earlier => earlier.overlaps(part)) }
  expect not tab.overflows_horizontally(css("html, .shell > header, .shell > header :is(nav, a)"))
}

fn is_inside(inner: BoundingBox, outer: BoundingBox) -> Bool {
  outer.x <= inner.x
    and inner.x + inner.width <= outer.x + outer.width + 0.5
    and outer.y <= inner.y
    and inner.y + inner.height <= outer.y + outer.height + 0.5
}
