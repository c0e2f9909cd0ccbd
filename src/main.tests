// These tests run the real server on a simulated network, disk and clock.
import server/scenarios { TestClient, anonymous, as_user }

with scenarios

fn with_server(scene: fn()) { scenarios.run(main, scene) }

fn sign_up(name: Str) -> TestClient {
  as_user(name).with_login(anonymous().post("/join", "name={name}&password={name}+password", :form))
}

test "a new worker has no allowance, and no other worker can see it" {
  with_server(() => {
    (ann, bo) = (sign_up("ann"), sign_up("bo"))
    expect ann.get("/workers/ann").json_at("remaining") == `{"general":0,"workwear":0}`
    expect bo.get("/workers/ann").status() == 404
    expect anonymous().get("/workers/ann").status() == 401
  })
}
