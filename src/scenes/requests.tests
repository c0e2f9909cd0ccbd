// One function for each request that changes something. Money is in cents.
import json { Json }
import server/scenarios { Reply, TestClient, anonymous }

// The password that's sent for an account, unless a scene gives another.
pub fn password_of(name: Str) -> Text { "{name} password" }

pub fn try_login(name: Str, password: Str? = none) -> Reply {
  body = json.object().put("name", name).put("password", password else password_of(name))
  anonymous().post("/login", body.finish())
}

pub fn add_account(by: TestClient, name: Str, role: Str) -> Reply {
  body = json.object().put("name", name).put("password", password_of(name)).put("role", role)
  by.post("/accounts", body.finish())
}

pub fn disable(by: TestClient, name: Str) -> Reply { by.post("/accounts/{name}/disable", "") }

pub fn enable(by: TestClient, name: Str) -> Reply { by.post("/accounts/{name}/enable", "") }

pub fn change_password(by: TestClient, password: Str, new_password: Str) -> Reply {
  body = json.object().put("password", password).put("new_password", new_password)
  by.put("/password", body.finish())
}

pub fn reset_password(by: TestClient, name: Str, password: Str? = none) -> Reply {
  body = json.object().put("password", password else password_of(name))
  by.put("/accounts/{name}/password", body.finish())
}

// Workwear is always 50% off.
pub fn set_policy(
  by: TestClient,
  general_percent: Int = 30,
  general_per_shift: Int = 2000,
  workwear_per_shift: Int = 1000,
  excluded_brands: List<Text> = ["Lux"],
) -> Reply {
  general = json.object().put("percent", general_percent).put("per_shift", general_per_shift)
  workwear = json.object().put("percent", 50).put("per_shift", workwear_per_shift)
  terms = json.object().object("general", general).object("workwear", workwear)
  by.put("/policy", terms.put("excluded_brands", excluded_brands).finish())
}

pub fn record_shift(by: TestClient, name: Str, began: Str, ended: Str) -> Reply {
  by.post("/workers/{name}/shifts", json.object().put("start", began).put("end", ended).finish())
}

// The scenes begin on 2027-03-01, so every day of February is over.
pub fn february(day: Int, hour: Int) -> Text {
  "2027-02-{day.zero_pad(2)}T{hour.zero_pad(2)}:00:00.000Z"
}

// Records a shift on one day of February.
pub fn work(by: TestClient, name: Str, day: Int, from: Int = 9, to: Int = 17) -> Reply {
  record_shift(by, name, february(day, from), february(day, to))
}

pub fn withdraw(by: TestClient, name: Str, shift: Str) -> Reply {
  by.delete("/workers/{name}/shifts/{shift}")
}

// What's sent for an offer is its code, on each item, and its deal, once for the basket.
pub type Offer { code: Text, deal: Deal }

data Deal { kind: Text, quantity: Int, price: Int? = none, percent: Int? = none }
Deal is Json { kind as "type" }

pub fn fixed_price(quantity: Int, price: Int, code: Str? = none) -> Offer {
  Offer {
    code: code else "{quantity} for {price}",
    deal: Deal { kind: "fixed_price", quantity, price },
  }
}

pub fn cheapest_off(quantity: Int, percent: Int) -> Offer {
  Offer {
    code: "{percent}% off one of {quantity}",
    deal: Deal { kind: "cheapest_off", quantity, percent },
  }
}

// An item as a register sends it. A field that's none is left out.
pub type Scan { fields: ScanFields, offer: Offer? }

data ScanFields is Json {
  sku: Text,
  brand: Text,
  price: Int,
  sale_price: Int?,
  floor_price: Int?,
  quantity: Int?,
  workwear: Bool?,
  offer: Text?,
}

pub fn scan(
  sku: Str,
  price: Int,
  brand: Str = "Acme",
  sale_price: Int? = none,
  floor_price: Int? = none,
  quantity: Int? = none,
  workwear: Bool? = none,
  offer: Offer? = none,
) -> Scan {
  fields = ScanFields {
    sku,
    brand,
    price,
    sale_price,
    floor_price,
    quantity,
    workwear,
    offer: offer?.code,
  }

  Scan { fields, offer }
}

// A sale has no `lines`, and a return has no `items`.
data Checkout is Json {
  lines: List<Int>? = none,
  items: List<ScanFields>? = none,
  offers: Map<Text, Deal>? = none,
  preview: Bool? = none,
}

fn checkout_of(scans: [Scan]) -> Checkout {
  offers = Map.of(scans.filter_map(it => it.offer), offer => (offer.code, offer.deal))
  Checkout {
    items: scans.map(it => it.fields),
    offers: if offers.is_empty() { none } else { some(offers) },
  }
}

pub fn sell(by: TestClient, scans: [Scan], name: Str = "ann", preview: Bool? = none) -> Reply {
  by.post("/workers/{name}/receipts", json.encode(Checkout { ..checkout_of(scans), preview }))
}

pub fn give_back(
  by: TestClient,
  id: Str,
  lines: List<Int>,
  name: Str = "ann",
  preview: Bool? = none,
) -> Reply {
  by.post("/workers/{name}/receipts/{id}/returns", json.encode(Checkout { lines, preview }))
}

pub fn exchange(
  by: TestClient,
  id: Str,
  lines: List<Int>,
  scans: [Scan],
  name: Str = "ann",
  preview: Bool? = none,
) -> Reply {
  body = Checkout { ..checkout_of(scans), lines, preview }
  by.post("/workers/{name}/receipts/{id}/exchanges", json.encode(body))
}

data CarryOver { general: Int, workwear: Int }
data Close is Json { carry_over: CarryOver, preview: Bool? }

// `general` and `workwear` are the carry-over.
pub fn close_season(
  by: TestClient,
  number: Int,
  general: Int,
  workwear: Int = 0,
  preview: Bool? = none,
) -> Reply {
  body = Close { carry_over: CarryOver { general, workwear }, preview }
  by.post("/seasons/{number}/close", json.encode(body))
}

// For a body that the functions above can't make, such as one that isn't valid JSON.
pub fn object_of(fields: [Text]) -> Text { "\{{fields.join(",")}}" }
