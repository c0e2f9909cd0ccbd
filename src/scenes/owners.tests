// Which owners can shut out which.
import tasks
import server/scenarios { as_user, start }
import /src/main { with_server }
import ./requests { add_account, disable, enable, password_of, reset_password, try_login }
import ./shop { hire, log_in, open_shop }

with scenarios

fn restart_with_owner(name: Str) {
  start(["OWNER_NAME={name}", "OWNER_PASSWORD={password_of(name)}"])
}

test "an owner from OWNER_NAME can shut out one from POST /accounts, and nobody else can" {
  with_server(() => {
    (manager, boss) = (open_shop().manager, log_in("boss"))
    cal = hire(boss, "cal", "owner")
    _ = hire(cal, "dee", "owner")
    for name in ["boss", "dee", "cal"] {
      expect disable(cal, name).status() == 403 and reset_password(cal, name).status() == 403
    }

    expect disable(boss, "boss").status() == 403
    expect disable(manager, "cal").status() == 403

    expect disable(boss, "cal").status() == 204
    expect cal.get("/accounts").status() == 401 and try_login("cal").status() == 403
    expect enable(boss, "cal").status() == 204
    expect log_in("cal").get("/accounts").status() == 200
  })
}

test "a new OWNER_NAME can shut out the last one, whose name then doesn't bring them back" {
  with_server(() => {
    boss = log_in("boss")
    restart_with_owner("eve")
    eve = log_in("eve")
    listed = eve.get("/accounts")
    expect [0, 1].map(at => listed.text_at("items.{at}.role")) == ["owner", "owner"]
    expect disable(boss, "eve").status() == 403 and reset_password(boss, "eve").status() == 403
    expect reset_password(eve, "boss").status() == 204 and disable(eve, "boss").status() == 204

    restart_with_owner("boss")
    expect try_login("boss").status() == 403
    expect enable(eve, "boss").status() == 204
    expect disable(log_in("boss"), "eve").status() == 403
  })
}

// A start with the name of an owner who is there already adds nobody.
type Arrival = by_start | by_post(u8) | start_again(u8)
type Arrivals = List<Arrival> where it.size <= 4

data Owner { name: Text, is_from_start: Bool }

// Returns the owners in the order that they were added.
fn add_owners(arrivals: [Arrival]) -> List<Owner> {
  var owners: List<Owner> = [Owner { name: "boss", is_from_start: true }]
  for arrival in arrivals {
    name = "owner-{owners.size}"
    match arrival {
      :by_start => {
        restart_with_owner(name)
        owners.push(Owner { name, is_from_start: true })
      }
      :by_post(by) => {
        expect add_account(log_in(owners[by % owners.size].name), name, "owner").status() == 201
        owners.push(Owner { name, is_from_start: false })
      }
      :start_again(which) => restart_with_owner(owners[which % owners.size].name)
    }
  }

  owners
}

test "however the owners came, just the right ones can act on each, and a new one can shut out all" (
  arrivals: Arrivals,
) {
  set_time_limit(5m)
  with_server(() => {
    owners = add_owners(arrivals)
    for at, owner in owners {
      login = try_login(owner.name)
      client = as_user(owner.name).with_login(login)
      expect login.int_at("role") == 3
      expect client.get("/accounts").text_at("items.{at}.role") == "owner"
      for other_at, other in owners {
        may = owner.is_from_start and (other_at < at or not other.is_from_start)
        status = if may { 204 } else { 403 }
        expect disable(client, other.name).status() == status
        expect reset_password(client, other.name).status() == status
        expect enable(client, other.name).status() == status
      }
    }

    sessions = owners.map(owner => log_in(owner.name))
    restart_with_owner("rescuer")
    rescuer = log_in("rescuer")
    for at, owner in owners {
      expect disable(rescuer, owner.name).status() == 204
      expect sessions[at].get("/accounts").status() == 401
      expect try_login(owner.name).status() == 403
    }
  })
}

test "of two owners who disable each other at once, only the later one from OWNER_NAME is left" {
  with_server(() => {
    boss = log_in("boss")
    restart_with_owner("eve")
    eve = log_in("eve")
    statuses = simulate(only: [], () => tasks.map_index(2, i => {
      if i == 0 { disable(eve, "boss").status() } else { disable(boss, "eve").status() }
    }))

    // Boss gets 401 if he's shut out before his request arrives.
    expect statuses[0] == 204 and statuses[1] is 401 | 403
    expect eve.get("/accounts").status() == 200 and boss.get("/accounts").status() == 401
  })
}
