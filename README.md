# Close the Rosette

A correspondence tiling game for mosaic apprentices, as an HTTP service. A teacher defines pieces, a
frame and color rules. Players take turns laying a piece against an open edge, and order a
replacement that takes a day to cut. Whoever closes the ring around a star scores a point.

## Run it

    stet build && tmp/main

It listens on 127.0.0.1:8080 and keeps its data in data/. HOST, PORT and DATA change those. In
another shell, this sets up the sample design and lays a petal against its first star:

```sh
field() { python3 -c "import json, sys; print(json.load(sys.stdin)['$1'])"; }
json='Content-Type: application/json'
token=$(curl -s 127.0.0.1:8080/join -H "$json" -d '{"name": "amina", "password": "a long password"}' | field token)
api() { route=$1; shift; curl -s "127.0.0.1:8080$route" -H "$json" -H "Authorization: Bearer $token" "$@"; }

design=$(api /designs -d @designs/four-rosettes.json | field id)
game=$(api /games -d "{\"design\": \"$design\", \"seats\": 1}" | field id)
api /games/$game/join -d "{\"invitation\": \"$(api /games/$game | field invitation)\"}"
api "/games/$game/outline?limit=1"
api /games/$game/moves -d '{"piece": "petal", "color": "green", "rotation": 180, "at": {"x": "0.5√2", "y": "1+0.5√2"}}'
api /games/$game/picture > board.svg
```

## Routes

| Route | What it does |
|-|-|
| `POST /join`, `/login`, `/logout`, `DELETE /me` | Accounts. The first two take `name` and `password`, and return a bearer `token` |
| `POST /designs`, `GET /designs`, `GET` or `DELETE /designs/:id` | A teacher's own designs |
| `POST /games` | Opens a game of a `design` with 1 to 8 `seats`, and returns its `id` and `invitation` |
| `POST /games/:id/join` | Takes the next seat, given the `invitation`. Play begins when all are taken |
| `GET /games` | Your games, newest first |
| `GET /games/:id`, `/games/:id/design` | The turn, trays, tiles, scores and winners; the design |
| `GET /games/:id/outline` | The open edges, each with the pieces and colors that fit there |
| `GET /games/:id/picture` | The board as SVG |
| `POST /games/:id/moves` | Lays a `piece` in a `color`, with a `rotation`, `at` a point, and returns the `closed_rings`. An `order` of `{piece, color}` chooses the replacement, which is otherwise the same again |
| `POST /games/:id/passes` | Passes, with `{}` or a `swap` of `{give, order}` |
| `POST /games/:id/leave` | Leaves a game |
| `POST /games/:id/end`, `DELETE /games/:id` | The teacher ends or deletes it |

Games and outlines come in pages: send a reply's `next` as `?from=`. A refused move gets 409, with a
`message` and an `error` such as `overlaps`, `sharp_corner` or `being_cut`. A write can be retried
safely with an `idempotency-key` header. Seats and tiles are numbered from 0.

## Shapes and numbers

Numbers are exact, and are sent as text: `"3"`, `"2√2"` or `"-1+0.5√2"`. `r2` may stand for `√2`.

A shape is a counterclockwise walk. Each side has a `length` (1 if it's left out) and the inside
`angle` at its end, and the list is walked `repeat` times. So the eight-pointed star is
`{"sides": [{"angle": 225}, {"angle": 90}], "repeat": 8}`. The frame starts at (0, 0) heading east,
with y to the north. A laid piece starts `at` its point, heading `rotation` degrees counterclockwise
from east. An open edge has the empty space on its left.

designs/four-rosettes.json shows every field of a design. `keep_apart` lists the colors that may not
share an edge, `tray` is what each player starts with, and `first_tile` is optional.

## What's proved, and what isn't

Proved:
- Comparing exact numbers never takes two different ones for equal, however close they are.
- No point is inside two pieces, or inside a piece and the wall around the frame. This is about the
  convex cells that each is cut into. That the cells match the teacher's shape is only tested. Saved
  pieces are checked for overlap again whenever the board is rebuilt.
- A ring that has scored keeps its player and never scores again, and a new one goes to the player
  who moved. Recognizing that a ring is closed is only tested.
- A piece is laid only on its player's turn, and only if one like it is ready in their tray. Its
  replacement is ready 24 hours later. A refused move changes nothing in the game.

Checked on every change: only a game's own people alter it, its design stays the same, and no laid
piece or scored ring is taken back.

Only tested: the rules on edges, corners and colors, the outline and the list of fits (largely against
a plain model, in random games); how games end and who wins; who can see a game; and that moves
survive crashes and retries.
