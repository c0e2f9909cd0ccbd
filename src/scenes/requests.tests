// One function for each request that changes something. Money is in cents.
import json
import server/scenarios { Reply, TestClient, anonymous }

// The password that's sent for an account, unless a scene gives another.
pub fn password_of(name: Str) -> Text { "{name} password" }

pub fn try_login(name: Str, password: Str? = none) -> Reply {
  body = json.object().put("name", name).put("password", password else password_of(name))
  anonymous().post("/login", body.finish())
}

pub fn add_account(by: TestClient, name: Str, role: Str) -> Reply {
  body = json.object().put("name", name).put("password", password_of(name)).put("role", role)
  by.post("/accounts", body.finish())
}

pub fn disable(by: TestClient, name: Str) -> Reply { by.post("/accounts/{name}/disable", "") }

pub fn enable(by: TestClient, name: Str) -> Reply { by.post("/accounts/{name}/enable", "") }

pub fn change_password(by: TestClient, password: Str, new_password: Str) -> Reply {
  body = json.object().put("password", password).put("new_password", new_password)
  by.put("/password", body.finish())
}

pub fn reset_password(by: TestClient, name: Str, password: Str? = none) -> Reply {
  body = json.object().put("password", password else password_of(name))
  by.put("/accounts/{name}/password", body.finish())
}

// Workwear is always 50% off.
pub fn set_policy(
  by: TestClient,
  general_percent: Int = 30,
  general_per_shift: Int = 2000,
  workwear_per_shift: Int = 1000,
  excluded_brands: List<Text> = ["Lux"],
) -> Reply {
  general = json.object().put("percent", general_percent).put("per_shift", general_per_shift)
  workwear = json.object().put("percent", 50).put("per_shift", workwear_per_shift)
  terms = json.object().object("general", general).object("workwear", workwear)
  by.put("/policy", terms.put("excluded_brands", excluded_brands).finish())
}
