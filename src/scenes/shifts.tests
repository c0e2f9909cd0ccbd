// The policy, and the shifts that earn an allowance under it.
import server/scenarios { anonymous }
import /src/main { with_server }
import ./replies { remaining }
import ./requests { february, record_shift, set_policy, withdraw, work }
import ./shop { hire, log_in, open_shop, Shop }

with scenarios

test "there's no policy until a manager sets one, and then the latest applies" {
  with_server(() => {
    expect log_in("boss").get("/policy").text_at("error") == "no_policy"
    Shop { manager, till, ann } = open_shop()
    expect set_policy(ann, general_percent: 100).status() == 403
    expect set_policy(till, general_percent: 100).status() == 403
    expect set_policy(manager, general_percent: 101).status() == 400
    expect set_policy(manager, general_percent: 25).status() == 200
    expect ann.get("/policy").int_at("general.percent") == 25
  })
}

test "a new worker has no allowance, and no other worker can see it" {
  with_server(() => {
    Shop { manager, till, ann } = open_shop()
    for client in [ann, till, manager] {
      expect client.get("/workers/ann").json_at("remaining") == `{"general":0,"workwear":0}`
    }

    expect hire(manager, "bo", "worker").get("/workers/ann").status() == 404
    expect anonymous().get("/workers/ann").status() == 401
    expect manager.get("/workers/mia").status() == 404
  })
}

test "each shift grows both allowances, and a mistaken one can be withdrawn" {
  with_server(() => {
    Shop { manager, till, ann } = open_shop()
    first = work(manager, "ann", 1).text_at("id")
    expect work(manager, "ann", 2).status() == 201
    expect remaining(ann) == (4000, 2000)
    expect work(ann, "ann", 3).status() == 403 and work(till, "ann", 3).status() == 403

    page = ann.get("/workers/ann/shifts?limit=1")
    expect page.text_at("items.0.start") == february(2, 9)
    expect ann.get("/workers/ann/shifts?from={page.text_at("next")}").text_at("items.0.id") == first
    expect till.get("/workers/ann/shifts").status() == 403

    _ = hire(manager, "bo", "worker")
    expect withdraw(manager, "bo", first).status() == 404
    expect withdraw(manager, "ann", first).status() == 204
    expect withdraw(manager, "ann", first).status() == 404
    expect remaining(ann) == (2000, 1000)
  })
}

test "a shift counts once, and only when it's over" {
  with_server(() => {
    Shop { manager, ann, .. } = open_shop()
    expect work(manager, "ann", 1).status() == 201
    for (from, to) in [(9, 17), (8, 10), (16, 18), (10, 11), (8, 18)] {
      expect work(manager, "ann", 1, from, to).text_at("error") == "overlap"
    }

    expect work(manager, "ann", 2, 9, 9).status() == 400
    too_long = record_shift(manager, "ann", "2027-02-03T09:00:00Z", "2027-02-04T09:00:01Z")
    expect too_long.status() == 400
    unfinished = record_shift(manager, "ann", "2027-03-01T08:00:00Z", "2027-03-01T16:00:00Z")
    expect unfinished.text_at("error") == "not_completed"
    expect remaining(ann) == (2000, 1000)

    // Shifts may touch, and another worker's don't get in the way.
    expect work(manager, "ann", 1, 17, 20).status() == 201
    expect work(manager, "ann", 1, 6, 9).status() == 201
    _ = hire(manager, "bo", "worker")
    expect work(manager, "bo", 1).status() == 201
  })
}

test "a shift may last 24 hours, and keeps what it earned when the policy changes" {
  with_server(() => {
    Shop { manager, ann, .. } = open_shop()
    first = record_shift(manager, "ann", february(1, 9), february(2, 9))
    expect first.status() == 201
    expect set_policy(manager, general_per_shift: 5000, workwear_per_shift: 0).status() == 200
    expect work(manager, "ann", 3).status() == 201 and remaining(ann) == (7000, 1000)
    expect withdraw(manager, "ann", first.text_at("id")).status() == 204
    expect remaining(ann) == (5000, 0)
  })
}
