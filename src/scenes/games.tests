// Opening, joining, leaving and ending games.
import json
import tasks
import server/scenarios { kill, start, wait }
import ../geometry/shapes { rectangle }
import ../main { with_server }
import ../samples { all_blue, blue, nth_square, one_blue_square, rosettes, three_by_three }
import ./bench { Bench, conflict, sign_up }

test "apprentices join by invitation, and only the teacher ends or deletes the game"
    with scenarios {
  with_server(() => {
    (teacher, ann, bo) = (sign_up("teacher"), sign_up("ann"), sign_up("bo"))
    bench = Bench.open(teacher, rosettes(), seats: 2)
    for part in ["", "/design", "/outline", "/picture"] {
      expect ann.get("{bench.game}{part}").status() == 404
    }

    expect ann.post("{bench.game}/join", `{"invitation":""}`).status() == 404
    expect bench.join(ann).text_at("status") == "waiting"
    expect bench.join(bo).text_at("status") == "playing"
    expect ann.get(bench.game).json_at("invitation") == "null"
    expect ann.get(bench.game).text_at("players.1.name") == "bo"
    expect bo.get("/games").int_at("games.0.your_seat") == 1
    expect bo.get("{bench.game}/design").text_at("name") == "Four rosettes"

    expect bench.end(ann).status() == 403 and ann.delete(bench.game).status() == 403
    expect bench.leave(ann).status() == 204 and bo.get(bench.game).int_at("turn") == 1
    expect bench.end(teacher).status() == 204
    expect bo.get(bench.game).text_at("ending") == "ended_by_teacher"
    expect teacher.delete(bench.game).status() == 204 and bo.get("/games").int_at("games.size") == 0
  })
}

test "a teacher's games are each opened once, come in pages, and outlast their design"
    with scenarios {
  with_server(() => {
    teacher = sign_up("teacher")
    design = teacher.post("/designs", json.encode(one_blue_square())).text_at("id")
    body = json.object().put("design", design).put("seats", 1).finish()
    keyed = List.filled_by(3, i => teacher.with_header("idempotency-key", "game-{i}"))
    opened = keyed.map(client => client.post("/games", body))
    ids = opened.map(reply => reply.text_at("id"))
    expect conflict(keyed[2].post("/games", body)) == "already_done"

    newest = teacher.get("/games?limit=2")
    expect newest.int_at("games.size") == 2
    expect newest.text_at("games.0.id") == ids[2] and newest.text_at("games.1.id") == ids[1]
    rest = teacher.get("/games?limit=2&from={newest.text_at("next")}")
    expect rest.int_at("games.size") == 1 and rest.text_at("games.0.id") == ids[0]
    expect rest.json_at("next") == "null"

    expect teacher.delete("/designs/{design}").status() == 204
    expect teacher.post("/games", body).status() == 404
    invitation = json.object().put("invitation", opened[0].text_at("invitation")).finish()
    expect teacher.post("/games/{ids[0]}/join", invitation).status() == 200
    expect teacher.post("/games/{ids[0]}/moves", json.encode(blue("square", 0, 0))).status() == 201
  })
}

test "when two apprentices want the last seat, one gets it" with scenarios {
  with_server(() => {
    bench = Bench.open(sign_up("teacher"), rosettes(), seats: 1)
    rivals = [sign_up("ann"), sign_up("bo")]
    statuses = simulate(only: [], () => tasks.map_index(2, i => bench.join(rivals[i]).status()))
    expect statuses.sorted() == [200, 409]
  })
}

test "the game goes on when a player deletes their account" with scenarios {
  with_server(() => {
    bench = Bench.open(sign_up("teacher"), rosettes(), seats: 2)
    (ann, bo) = (sign_up("ann"), sign_up("bo"))
    for player in [ann, bo] { _ = bench.join(player) }
    expect ann.delete("/me").status() == 204
    wait(5m)
    expect bo.get(bench.game).int_at("turn") == 1
      and bo.get(bench.game).json_at("players.0.name") == "null"
  })
}

test "two apprentices play a game to its end, across a crash" with scenarios {
  with_server(() => {
    players = [sign_up("ann"), sign_up("bo")]
    bench = Bench.start(players[0], three_by_three(), players)
    for move in 0..9 {
      reply = bench.move(players[move % 2], nth_square(move))
      expect reply.json_at("closed_rings") == if move == 8 { "[4]" } else { "[]" }
      if move == 4 {
        kill()
        start([])
      }

      wait(12h)
    }

    shown = players[1].get(bench.game)
    expect shown.text_at("ending") == "frame_full" and shown.json_at("winners") == "[0]"
    expect shown.int_at("players.0.score") == 1 and shown.int_at("tiles.4.ring_closed_by") == 0
    expect players[1].get("{bench.game}/outline").int_at("edge_count") == 0
  })
}

test "a teacher who plays can end the game while ahead, and wins it" with scenarios {
  with_server(() => {
    (ann, bo) = (sign_up("ann"), sign_up("bo"))
    design = all_blue(rectangle(4, 4), [("square", rectangle(1, 1))])
    bench = Bench.start(ann, design, [ann, bo])
    ninth = bench.lay(List.filled_by(9, i => blue("square", i % 3, i / 3)))
    expect ninth.int_at("game.your_seat") == 0 and ninth.json_at("closed_rings") == "[4]"
    expect bench.shown().json_at("winners") == "[]"

    expect bench.end(ann).status() == 204
    shown = bench.shown()
    expect shown.text_at("ending") == "ended_by_teacher" and shown.json_at("winners") == "[0]"
    expect conflict(bench.end(ann)) == "game_over"
  })
}
