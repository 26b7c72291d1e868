fn found_in(message: Str) -> Text? {
  giveaway(message, "Sharma Roadlines", [
    Identity { name: "K. Om Sharma", phone: "9700012345", plates: ["MH 04 CB 0521"] },
    Identity { name: "गुरप्रीत सिंह", phone: "9000000000", plates: ["RJ 14 7788"] },
  ])
}

test "a name, a phone or a plate is found however it's written" {
  (message, expected) = each(
    ("OM's balance is unpaid.", "Om"),
    ("Sharma Roadlines hasn't paid Mr sharma.", "Sharma"),
    ("गुरप्रीत को भुगतान नहीं मिला।", "गुरप्रीत"),
    ("Call +91 97000-12345.", "9700012345"),
    ("Truck mh-4-cb-521 waited.", "MH 04 CB 0521"),
    ("Truck 7788 waited.", "RJ 14 7788"),
  )
  expect found_in(message) == expected
}

test "the broker's own name, an initial and part of a longer word are allowed" {
  message = each("SHARMA  Roadlines owes money.", "Gate K, from 9 to 5.", "Come to the office.", "")
  expect found_in(message) is none
}
