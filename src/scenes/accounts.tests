// Accounts, passwords, and which roles may keep them.
import server/scenarios
import /src/main { with_server }
import ./requests {
  add_account, change_password, disable, enable, password_of, reset_password, try_login,
}
import ./shop { hire, log_in, open_shop, Shop }

with scenarios

test "only a manager keeps accounts, and only those below their own" {
  with_server(() => {
    Shop { manager, till, ann } = open_shop()
    expect add_account(ann, "bo", "worker").status() == 403
    expect add_account(till, "bo", "worker").status() == 403
    expect add_account(manager, "bo", "owner").status() == 403
    expect add_account(manager, "ANN", "worker").status() == 409
    expect disable(manager, "boss").status() == 403
    expect reset_password(manager, "boss", "taken over").status() == 403
    expect manager.get("/accounts").int_at("items.size") == 4
  })
}

test "a disabled worker is shut out until they're enabled" {
  with_server(() => {
    Shop { manager, till, ann } = open_shop()
    expect disable(manager, "ann").status() == 204
    expect ann.get("/workers/ann").status() == 401
    expect till.get("/workers/ann").json_at("has_left") == "true"
    expect enable(manager, "ann").status() == 204
    expect log_in("ann").get("/workers/ann").json_at("has_left") == "false"
  })
}

test "a worker changes their password, and a manager can reset it" {
  with_server(() => {
    Shop { manager, ann, .. } = open_shop()
    expect change_password(ann, password_of("ann"), "her own secret").status() == 200
    expect try_login("ann", "her own secret").status() == 200
    expect reset_password(manager, "ann", "a fresh start").status() == 204
    expect try_login("ann", "her own secret").status() == 401
    expect try_login("ann", "a fresh start").status() == 200
  })
}

test "an account that's named by an email address is kept like any other" {
  (name, role) = ("bo@shop.test", each("worker", "register", "manager"))
  with_server(() => {
    boss = log_in("boss")
    bo = hire(boss, name, role)
    expect disable(boss, name).status() == 204
    expect bo.get("/policy").status() == 401
    expect enable(boss, name).status() == 204
    expect reset_password(boss, name, "a fresh start").status() == 204
    expect try_login(name, "a fresh start").status() == 200
    expect boss.get("/workers/{name}").status() == if role == "worker" { 200 } else { 404 }
  })
}
