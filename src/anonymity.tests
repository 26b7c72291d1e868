fn found_in(message: Str) -> Text? {
  giveaway(message, "Sharma Roadlines", [
    Identity { name: "K. Om Sharma", phone: "9700012345", plates: ["MH 04 CB 0521"] },
    Identity { name: "गुरप्रीत सिंह", phone: "9000000000", plates: ["RJ 14 7788"] },
  ])
}

test "a name, a phone or a plate is found however it's written" {
  (message, expected) = each(
    ("OM's balance is unpaid.", "Om"),
    ("Sharma Roadlines hasn't paid Mr sharma.", "Sharma"),
    ("गुरप्रीत को भुगतान नहीं मिला।", "गुरप्रीत"),
    ("Call +91 97000-12345.", "9700012345"),
    ("Truck mh-4-cb-521 waited.", "MH 04 CB 0521"),
    ("Truck 7788 waited.", "RJ 14 7788"),
  )
  expect found_in(message) == expected
}

test "the broker's own name, an initial and part of a longer word are allowed" {
  message = each("SHARMA  Roadlines owes money.", "Gate K, from 9 to 5.", "Come to the office.", "")
  expect found_in(message) is none
}

fn found_of_anil(message: Str) -> Text? {
  giveaway(message, "Deccan Freight", [
    Identity { name: "Anil Deshmukh", phone: "9700012345", plates: ["MH 31 CB 1001"] },
    Identity { name: "Bala", phone: "9700054321", plates: ["MH 04 AX 0052"] },
  ])
}

test "a name or a plate is found when it's joined to something else, or in other digits" {
  (message, expected) = each(
    ("Deshmukhji was not paid", "Deshmukh"),
    ("Ask the Deshmukhs.", "Deshmukh"),
    ("Anilbhai was not paid", "Anil"),
    ("ShriAnilji was not paid", "Anil"),
    ("Write to anildeshmukh77@example.com.", "Anil"),
    ("Desh\u{ad}mukh was not paid", "Deshmukh"),
    ("Ask\u{200b}Anil.", "Anil"),
    ("CB1001 was not paid", "MH 31 CB 1001"),
    ("The 1001wala was not paid", "MH 31 CB 1001"),
    ("गाड़ी १००१", "MH 31 CB 1001"),
    ("AX-52 was not paid", "MH 04 AX 0052"),
    ("ax52 was not paid", "MH 04 AX 0052"),
    ("04AX52 was not paid", "MH 04 AX 0052"),
    ("AX 052 was not paid", "MH 04 AX 0052"),
    ("The AX 52wala was not paid", "MH 04 AX 0052"),
    ("फ़ोन ९७००० १२३४५", "9700012345"),
  )
  expect found_of_anil(message) == expected
}

test "a short name inside an ordinary word, and part of a longer number, are allowed" {
  message = each("The balance is unpaid.", "Loads of vanilla.", "PIN 410012.", "Wait 52 days.")
  expect found_of_anil(message) is none
}
