// What a stranger, a player or a stolen session can't see or do.
import server/scenarios { anonymous, day, wait }
import server/two_worlds
import ../main { with_server }
import ../samples { rosettes, three_by_three, white }
import ./bench { Bench, sign_up }

test "a stranger can't tell that a game exists" with scenarios {
  set_time_limit(5m)

  // The made-up join would use the real invitation, which is meant to work. So the scene sends its
  // own, with the invitation to another game.
  two_worlds.run(
    with_server,
    worlds => {
      (ann, cy) = (sign_up("ann"), sign_up("cy"))
      own = Bench.open(cy, three_by_three(tray: 2), seats: 2)
      hidden = worlds.secretly(owner: ann, outsiders: [cy, anonymous()], () => {
        bench = Bench.start(ann, three_by_three(), [ann])
        expect bench.move(ann, white("star", 0, 0)).status() == 201
        ann.get(bench.game)
      })

      guessed = Bench { ..own, game: "/games/{hidden.text_at("id")}" }
      for outsider in [cy, anonymous()] {
        _ = guessed.join(outsider)
        _ = guessed.pass(outsider)
        _ = guessed.preview(outsider, white("star", 1, 0))
        _ = guessed.lift(outsider, 0)
        _ = guessed.exchange(outsider, 0, "red")
        _ = guessed.leave(outsider)
      }

      worlds.also_get(["/games?limit=1"])
    },
    except: ["POST /games/:id/join"],
  )
}

test "nothing that a player is sent has the invitation in it" with scenarios {
  with_server(() => {
    (teacher, ann) = (sign_up("teacher"), sign_up("ann"))
    bench = Bench.open(teacher, three_by_three(tray: 2), seats: 1)
    code = teacher.get(bench.game).text_at("invitation")
    expect bench.invitation == code and code.size == 36

    replies = [
      ann.post("{bench.game}/join", `{"invitation":"wrong"}`),
      bench.join(ann),
      bench.join(ann),
      bench.move(ann, white("star", 0, 0)),
      bench.move(ann, white("star", 0, 0)),
      bench.pass(ann),
      bench.lift(ann, 0),
      bench.exchange(ann, 0, "red"),
      ann.get("/games"),
      ann.get(bench.game),
      ann.get("{bench.game}/design"),
      ann.get("{bench.game}/outline"),
      ann.get("{bench.game}/picture"),
      bench.preview(ann, white("star", 1, 0)),
      bench.end(ann),
      ann.delete(bench.game),
      bench.leave(ann),
    ]

    expect replies.map(reply => reply.status())
      == [404, 200, 409, 201, 409, 200, 409, 409, 200, 200, 200, 200, 200, 200, 403, 403, 204]
    expect not replies.any(reply => reply.contains(code))
    expect teacher.get(bench.game).text_at("invitation") == code
  })
}

test "an invitation opens only its own game, and giving up a seat gives up the view"
    with scenarios {
  with_server(() => {
    (teacher, ann) = (sign_up("teacher"), sign_up("ann"))
    bench = Bench.open(teacher, rosettes(), seats: 2)
    other = Bench.open(teacher, rosettes(), seats: 2)
    expect Bench { ..other, invitation: bench.invitation }.join(ann).status() == 404
    expect bench.join(ann).status() == 200
    expect ann.get("{bench.game}/outline").status() == 200

    expect bench.leave(ann).status() == 204
    expect ann.get("{bench.game}/outline").status() == 404
      and ann.get("/games").int_at("games.size") == 0
  })
}

test "an old session needs the password to delete the account" with scenarios {
  with_server(() => {
    ann = sign_up("ann")
    wait(day)
    expect ann.delete("/me").status() == 403
    expect ann.call("DELETE", "/me", `{"password":"ann password"}`).status() == 204
  })
}
