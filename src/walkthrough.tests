// Follows the example in README.md, in one tab, by the labels that it gives.
import test_tabs { BrowserTab, css, open_tab }
import server/scenarios
import ./main { play }
import ./helpers/screens { join_by_form, sign_in_by_form }

const owners = [
  ("anil", "Anil Deshmukh"), ("gurpreet", "Gurpreet Singh"), ("ramesh", "Ramesh Yadav"),
]

fn switch_to(tab: BrowserTab, login: Str) {
  if tab.is_visible("Sign out") { tab.click("Sign out") }
  sign_in_by_form(tab, login, "a-password")
}

fn join_the_roll(tab: BrowserTab) {
  for i, (login, name) in owners {
    join_by_form(tab, login, name)
    tab.type("Card number", "{i + 1}")
    tab.type("Your phone", "97000 0000{i + 1}")
    tab.type("Your town", "Wardha")
    tab.type("One of your trucks", "MH 31 CB 100{i + 1}")
    tab.click("Send to the secretary")
    tab.click("Sign out")
  }

  switch_to(tab, "secretary")
  tab.click("Members")
  for (_, name) in owners {
    tab.click("Enrol {name}")
    tab.click("Enrol them")
  }
}

fn file_by_form(tab: BrowserTab, login: Str) {
  switch_to(tab, login)
  tab.click("New complaint")
  tab.type("Broker's name", "Sharma Roadlines")
  tab.type("Broker's town", "Nagpur")
  tab.type("Broker's phone", "98220 11111")
  tab.click("Unpaid balance")
  tab.type("When it happened", "2027-02-28")
  tab.type("Route", "Nagpur to Pune")
  tab.type("Rupees owed, if any", "12000")
  tab.type("What happened", "The balance never came.")
  tab.click("Seal and file")
}

fn open_match_as_secretary(tab: BrowserTab) {
  switch_to(tab, "secretary")
  tab.click("Matches")
  tab.click("Sharma Roadlines: Unpaid balance")
}

test "README.md's example goes from an empty server to a warning and a letter"
    with scenarios, test_tabs {
  set_time_limit(2m)
  play(() => {
    tab = open_tab("/")
    join_the_roll(tab)
    for login in ["anil", "gurpreet"] {
      file_by_form(tab, login)
      expect tab.is_visible("Sealed")
    }

    switch_to(tab, "secretary")
    tab.click("Matches")
    expect tab.count(css(".tile")) == 0
    file_by_form(tab, "ramesh")
    expect tab.count(css(".voice")) == 3 and tab.texts(css(".stats dd"))[2] == "₹36,000"

    open_match_as_secretary(tab)
    tab.type("Your warning", "Take the full freight in advance.")
    tab.click("Publish")
    tab.click("Propose a demand")
    tab.type("Message to the broker", "Pay what you owe.")
    tab.type("Pay by", "2027-03-15")
    tab.click("Propose it")

    for (login, _) in owners {
      switch_to(tab, login)
      expect tab.is_visible("Reported by 3 owners · Published 1 Mar 2027")
      tab.click(css(".reminder", text: "1 demand is waiting for your answer"))
      tab.click("Sign")
      tab.click("Sign it")
    }

    open_match_as_secretary(tab)
    tab.click("Issue the demand")
    tab.click("Issue it")
    tab.click("Read the letter")
    expect tab.count(css("tbody tr")) == 3 and tab.is_visible("Total ₹36,000")
  })
}
