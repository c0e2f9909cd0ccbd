// How the scenes are set up. Each of these steps has to succeed.
import server/scenarios { TestClient, as_user }
import ./replies { due }
import ./requests {
  add_account, cheapest_off, close_season, Scan, scan, sell, set_policy, try_login, work,
}

pub fn log_in(name: Str) -> TestClient { as_user(name).with_login(try_login(name)) }

pub fn hire(by: TestClient, name: Str, role: Str) -> TestClient {
  expect add_account(by, name, role).status() == 201
  log_in(name)
}

pub data Shop { manager: TestClient, till: TestClient, ann: TestClient }

// The rates are 30% and 50%, a shift earns $20 and $10, and Ann hasn't worked yet.
pub fn open_shop() -> Shop {
  manager = hire(log_in("boss"), "mia", "manager")
  expect set_policy(manager).status() == 200
  Shop { manager, till: hire(manager, "till", "register"), ann: hire(manager, "ann", "worker") }
}

// Returns the shifts' ids.
pub fn work_days(manager: TestClient, name: Str, count: Int, first: Int = 1) -> List<Text> {
  List.filled_by(count, at => work(manager, name, first + at).text_at("id"))
}

// Ann works one shift, which earns her this much general allowance.
pub fn earn(manager: TestClient, cents: Int, day: Int = 1) {
  expect set_policy(manager, general_per_shift: cents).status() == 200
  expect work(manager, "ann", day).status() == 201
}

pub const kettle = scan("kettle", 4000)

// This has one of each kind of item. The socks are lines 3 to 5.
pub const mixed_basket: List<Scan> = [
  kettle,
  scan("lamp", 2000, sale_price: 1000),
  scan("socks", 500, quantity: 3, offer: cheapest_off(3, 100)),
  scan("scent", 6000, brand: "LUX"),
  scan("shirt", 3000, workwear: true),
]

// Sells these to Ann, who has to pay `price`, and returns the receipt's id.
pub fn buy_for(till: TestClient, scans: [Scan], price: Int) -> Text {
  sale = sell(till, scans)
  expect due(sale) == price
  expect sale.json_at("transaction.allowance_expired") == `{"general":0,"workwear":0}`
  sale.text_at("id")
}

// Closes the season, which carries on this much general allowance and none for workwear.
pub fn end_season(manager: TestClient, number: Int, general: Int) {
  expect close_season(manager, number, general).status() == 200
}
