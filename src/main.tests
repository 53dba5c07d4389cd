// These tests run the real server on a simulated network, disk and clock.
import json
import tasks
import server/access_test { Customer }
import server/request_search
import server/scenarios { TestClient, anonymous, as_user, day, kill, start, wait }
import ./samples { rosettes_json }

fn with_server(scenario: fn()) { scenarios.run(main, scenario) }

fn sign_up(name: Str) -> TestClient {
  as_user(name).with_login(anonymous().post("/join", "name={name}&password={name}+password", :form))
}

fn log_in(name: Str) -> TestClient {
  as_user(name)
    .with_login(anonymous().post("/login", "name={name}&password={name}+password", :form))
}

test "a design is saved once for each idempotency key, even across a crash" with scenarios {
  with_server(() => {
    teacher = sign_up("teacher").with_header("idempotency-key", "k")
    id = teacher.post("/designs", rosettes_json).text_at("id")
    kill()
    start([])
    expect teacher.post("/designs", rosettes_json).text_at("id") == id
  })
}

test "a teacher lists, reads and deletes a design" with scenarios {
  with_server(() => {
    teacher = sign_up("teacher")
    id = teacher.post("/designs", rosettes_json).text_at("id")
    expect teacher.get("/designs").text_at("designs.0.name") == "Four rosettes"
    expect teacher.get("/designs/{id}").text_at("pieces.1.shape.sides.2.length") == "√2"
    expect teacher.delete("/designs/{id}").status() == 204
    expect teacher.get("/designs/{id}").status() == 404
  })
}

test "a design whose piece doesn't close is refused, with the reason" with scenarios {
  with_server(() => {
    reply = sign_up("teacher").post("/designs", rosettes_json.replace(`"repeat": 8`, `"repeat": 7`))
    expect reply.status() == 400 and reply.text_at("message") == "pieces[0] doesn't close"
  })
}

// Returns the path of a new game, and the body that joins it.
fn open_game(teacher: TestClient, design_json: Str, seats: Int) -> (Text, Text) {
  design = teacher.post("/designs", design_json).text_at("id")
  opened = teacher.post("/games", json.object().put("design", design).put("seats", seats).finish())
  (
    "/games/{opened.text_at("id")}",
    json.object().put("invitation", opened.text_at("invitation")).finish(),
  )
}

test "apprentices join by invitation, and only the teacher ends or deletes the game"
    with scenarios {
  with_server(() => {
    (teacher, ann, bo) = (sign_up("teacher"), sign_up("ann"), sign_up("bo"))
    (game, invitation) = open_game(teacher, rosettes_json, seats: 2)
    expect ann.get(game).status() == 404
    expect ann.post("{game}/join", `{"invitation":""}`).status() == 404
    expect ann.post("{game}/join", invitation).text_at("status") == "waiting"
    expect bo.post("{game}/join", invitation).text_at("status") == "playing"
    expect ann.get(game).json_at("invitation") == "null"
    expect ann.get(game).text_at("players.1.name") == "bo"
    expect bo.get("/games").int_at("games.0.your_seat") == 1
    expect bo.get("{game}/design").text_at("name") == "Four rosettes"

    expect ann.post("{game}/end", "").status() == 403 and ann.delete(game).status() == 403
    expect ann.post("{game}/leave", "").status() == 204 and bo.get(game).int_at("turn") == 1
    expect teacher.post("{game}/end", "").status() == 204
    expect bo.get(game).text_at("ending") == "ended_by_teacher"
    expect teacher.delete(game).status() == 204 and bo.get("/games").int_at("games.size") == 0
  })
}

test "when two apprentices want the last seat, one gets it" with scenarios {
  with_server(() => {
    (game, invitation) = open_game(sign_up("teacher"), rosettes_json, seats: 1)
    rivals = [sign_up("ann"), sign_up("bo")]
    statuses = simulate(
      only: [],
      () => tasks.map_index(2, i => rivals[i].post("{game}/join", invitation).status()),
    )
    expect statuses.sorted() == [200, 409]
  })
}

test "the game goes on when a player deletes their account" with scenarios {
  with_server(() => {
    (game, invitation) = open_game(sign_up("teacher"), rosettes_json, seats: 2)
    (ann, bo) = (sign_up("ann"), sign_up("bo"))
    for player in [ann, bo] { _ = player.post("{game}/join", invitation) }
    expect ann.delete("/me").status() == 204
    wait(5m)
    expect bo.get(game).int_at("turn") == 1 and bo.get(game).json_at("players.0.name") == "null"
  })
}

fn set_up_customer(name: Str) -> Customer {
  (owner, spare) = (sign_up(name), log_in(name))
  (game, invitation) = open_game(owner, rosettes_json.replace("Four", name), seats: 1)
  _ = owner.post("{game}/join", invitation)
  Customer { people: [owner], leavers: [(spare, spare.new_request("POST", "/logout", ""))] }
}

// This fails if one customer can see or change another's data.
test "each route keeps customers apart" with scenarios {
  set_time_limit(5m)

  // An invitation is meant to work for whoever has it.
  access_test.run(with_server, set_up_customer, [
    :shared_input("POST /games/:id/join", "invitation"),
  ])
}

// This sends thousands of generated requests, and fails if one breaks a rule in state.stet, causes
// a panic or gets a 500.
test "no sequence of requests breaks a rule" (seed: request_search.Seed) with scenarios {
  request_search.run(with_server, seed, set_up_customer)
}

test "an old session needs the password to delete the account" with scenarios {
  with_server(() => {
    ann = sign_up("ann")
    wait(day)
    expect ann.delete("/me").status() == 403
    expect ann.call("DELETE", "/me", `{"password":"ann password"}`).status() == 204
  })
}
