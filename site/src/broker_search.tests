import random
import ../../share/phone { Phone }
import ../../src/helpers/searches { drawn_search, odd_name, odd_town }

fn broker_of(name: Str = "Sharma Roadlines", town: Str = "Nagpur") -> Broker {
  Broker { phone: Phone.read("9822011111") else never, name, town }
}

test "a search that has the whole number finds the broker, whatever is around it" (
  front: Text,
  back: Text,
) {
  number = each("9822011111", "98220\u{a0}11111", "९८२२०-१११११")
  expect BrokerSearch("{front}{number}{back}").finds(broker_of())
}

test "any stretch of a broker's name, town and number finds them, in order" (
  name: Text,
  town: Text,
  skipped: u8,
  taken: u8,
) {
  broker = broker_of(name: "R{name.first_bytes(50)}", town: "N{town.first_bytes(50)}")
  line: Text = each("{broker.name}, {broker.town}, 9822011111", "+91 98220-11111", "098220 11111")
  rest = line.strip_prefix(line.first_bytes(skipped % line.size)) else never
  search = BrokerSearch(rest.first_bytes(taken))
  expect search.finds(broker) and search.finds_in_order(broker)
}

test "a word has to be within one of the name, the town and the number" {
  expect not BrokerSearch(each("linesnag", "nagpur9", "1111191")).finds(broker_of())
}

test "a broker is found just if every word is theirs, or their whole number is there" (seed: u64) {
  var rng = random.new(seed)
  for round in 0..8 {
    (typed, is_found) = drawn_search(edit rng, round)
    expect BrokerSearch(typed).finds(broker_of(name: odd_name, town: odd_town)) == is_found
  }
}
