// What the scenes read from the server's replies. Money is in cents.
import server/scenarios { Reply, TestClient }

// The worker's general allowance, and their one for workwear.
pub fn remaining(client: TestClient, name: Str = "ann") -> (Int, Int) {
  reply = client.get("/workers/{name}")
  (reply.int_at("remaining.general"), reply.int_at("remaining.workwear"))
}

pub fn due(reply: Reply) -> Int { reply.int_at("transaction.due") }

pub fn refund(reply: Reply) -> Int { reply.int_at("transaction.refund") }

// What's due, and how much of each allowance the receipt uses.
pub fn due_and_used(reply: Reply) -> (Int, Int, Int) {
  (
    due(reply),
    reply.int_at("receipt.allowance_used.general"),
    reply.int_at("receipt.allowance_used.workwear"),
  )
}

// One field of each line of the reply's receipt.
pub fn column(reply: Reply, field: Str) -> List<Int> {
  count = reply.int_at("receipt.lines.size")
  List.filled_by(count, at => reply.int_at("receipt.lines.{at}.{field}"))
}

// Carried in, earned, used, expired and left.
pub fn row_at(reply: Reply, path: Str, pot: Str = "general") -> List<Int> {
  fields = ["carried_in", "earned", "used", "expired", "left"]
  fields.map(field => reply.int_at("{path}.{field}.{pot}"))
}

// The worker's general row for each season, newest first.
pub fn rows(client: TestClient, name: Str = "ann") -> List<List<Int>> {
  reply = client.get("/workers/{name}/seasons")
  count = reply.int_at("items.size")
  List.filled_by(count, at => {
    expect reply.int_at("items.{at}.season") == count - at
    row_at(reply, "items.{at}")
  })
}
