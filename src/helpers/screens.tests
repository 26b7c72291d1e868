// What people do and see in a browser's tab.
import test_tabs { BoundingBox, BrowserTab, css }
import server/scenarios { TestClient, checkpoint }
import ./replies { issued_to }
import ./users { mailed_code }

pub fn join_by_form(tab: BrowserTab, login: Str, name: Str) {
  tab.click("Create an account")
  tab.type("Email", "{login}@example.com")
  tab.type("Name", name)
  tab.type("Password", "a-password")
  since = checkpoint()
  tab.click("Join")
  tab.type("Code", mailed_code(login, since))
  tab.click("Join")
}

pub fn sign_in_by_form(tab: BrowserTab, name: Str, password: Str) {
  tab.type("Email", "{name}@example.com")
  tab.type("Password", password)
  tab.click("Sign in")
}

pub fn is_reminded(owner: TestClient) -> Bool {
  owner.open_tab("/").is_visible("1 demand is waiting for your answer")
}

// ## A second tap

pub fn open_on_phone(client: TestClient, address: Str) -> BrowserTab {
  tab = client.open_tab(address)
  tab.resize(390, 844)
  tab
}

// The reply takes a second. Just after it has come, this taps whatever is where `spot` was.
pub fn tap_twice(tab: BrowserTab, target: Str, spot: BoundingBox) {
  tab.set_network(:late_reply(1s))
  tab.click(target)
  scenarios.wait(1100ms)
  page = tab.bounding_box(css("html"))
  (x, y) = (spot.x + spot.width / 2.0, spot.y + spot.height / 2.0)
  tab.point_at(css("html"), x - page.x, y - page.y)
  tab.pointer_down()
  tab.pointer_up()
  scenarios.wait(5s)
}

// ## Letters

pub fn open_latest_letter(viewer: TestClient) -> BrowserTab {
  viewer.open_tab("/matches/1/letters/{issued_to(viewer)[0].id}")
}

// All but the table's cells, from top to bottom.
fn words_on(tab: BrowserTab) -> List<Text> {
  tab.texts(css(".letterhead > *, .letter h1, .letter p:not(.total), .total > *"))
}

// The letter that `all_signed(three_unpaid())` leads to.
fn body_of_letter(issued: Str = "1 Mar 2027") -> List<Text> {
  [
    "Demand for payment",
    "Unpaid balance · Issued {issued}",
    "To Sharma Roadlines, Nagpur, 98220 11111",
    "Pay what you owe.",
    "Pay by 15 Mar 2027",
    "Total ₹1,34,300",
  ]
}

pub fn expect_on_letterhead(
  tab: BrowserTab,
  phone: Str = "98900 12345",
  issued: Str = "1 Mar 2027",
) {
  top: List<Text> = ["Vidarbha Truck Owners' Union", "12 Transport Nagar Nagpur 440008"]
  foot: List<Text> = [
    "To settle this, ring Sunita Kale on {phone}.",
    "For Vidarbha Truck Owners' Union",
  ]
  expect words_on(tab) == top + body_of_letter(issued: issued) + foot
  expect tab.count(css("tbody tr")) == 4
}

pub fn expect_no_sender(tab: BrowserTab) {
  expect words_on(tab) == body_of_letter() and tab.count(css("tbody tr")) == 4
}
