// These tests run the real server on a simulated network, disk and clock.
import server/access_test { Customer }
import server/request_search
import server/scenarios { TestClient, anonymous, as_user, day, kill, start, wait }
import ./samples { rosettes_json }

fn with_server(scenario: fn()) { scenarios.run(main, scenario) }

fn sign_up(name: Str) -> TestClient {
  as_user(name).with_login(anonymous().post("/join", "name={name}&password={name}+password", :form))
}

fn log_in(name: Str) -> TestClient {
  as_user(name)
    .with_login(anonymous().post("/login", "name={name}&password={name}+password", :form))
}

test "a design is saved once for each idempotency key, even across a crash" with scenarios {
  with_server(() => {
    teacher = sign_up("teacher").with_header("idempotency-key", "k")
    id = teacher.post("/designs", rosettes_json).text_at("id")
    kill()
    start([])
    expect teacher.post("/designs", rosettes_json).text_at("id") == id
  })
}

test "a teacher lists, reads and deletes a design" with scenarios {
  with_server(() => {
    teacher = sign_up("teacher")
    id = teacher.post("/designs", rosettes_json).text_at("id")
    expect teacher.get("/designs").text_at("designs.0.name") == "Four rosettes"
    expect teacher.get("/designs/{id}").text_at("pieces.1.shape.sides.2.length") == "√2"
    expect teacher.delete("/designs/{id}").status() == 204
    expect teacher.get("/designs/{id}").status() == 404
  })
}

test "a design whose piece doesn't close is refused, with the reason" with scenarios {
  with_server(() => {
    reply = sign_up("teacher").post("/designs", rosettes_json.replace(`"repeat": 8`, `"repeat": 7`))
    expect reply.status() == 400 and reply.text_at("message") == "pieces[0] doesn't close"
  })
}

fn set_up_customer(name: Str) -> Customer {
  (owner, spare) = (sign_up(name), log_in(name))
  _ = owner.post("/designs", rosettes_json.replace("Four", name))
  Customer { people: [owner], leavers: [(spare, spare.new_request("POST", "/logout", ""))] }
}

// This fails if one customer can see or change another's data.
test "each route keeps customers apart" with scenarios {
  set_time_limit(5m)
  access_test.run(with_server, set_up_customer)
}

// This sends thousands of generated requests, and fails if one breaks a rule in state.stet, causes
// a panic or gets a 500.
test "no sequence of requests breaks a rule" (seed: request_search.Seed) with scenarios {
  request_search.run(with_server, seed, set_up_customer)
}

test "an old session needs the password to delete the account" with scenarios {
  with_server(() => {
    ann = sign_up("ann")
    wait(day)
    expect ann.delete("/me").status() == 403
    expect ann.call("DELETE", "/me", `{"password":"ann password"}`).status() == 204
  })
}
