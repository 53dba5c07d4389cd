# Close the Rosette

Close the Rosette is a correspondence tiling game for mosaic apprentices, who learn from it how small
hand-cut shapes fit into a larger pattern. It's an HTTP service that stores its own data, and it
compares shapes exactly, so rounding never opens a gap.

A teacher makes a **design**, which has a frame, a set of pieces and rules about colors. Some of the
pieces are **stars**. Players take turns laying a piece from their **tray**, and order a replacement
that takes a day to cut. A piece that has been laid is a **tile**.

An **open edge** is a stretch of a tile's side, or of the frame, that has nothing against it yet, and
the **outline** is all of those edges. A new piece has to lie along an open edge, **flush** with one of
its ends. It may not overlap a tile, cross the frame, share an edge with a color that's kept apart from
its own, or leave a corner sharper than any piece in the set.

A star's **ring** is closed when tiles shut in every side and every corner of that star. Whoever closes
a ring scores a point, and the player with the most points wins.

## Run it

Build the server and start it:

    stet build && tmp/main

It listens on 127.0.0.1:8080 and keeps its data in data/. HOST, PORT and DATA change those.

**Whoever can reach the service can sign up,** and fill its memory with games. Keep it on the
workshop's own network.

## Play a first move

Run these commands in another shell, from this folder. They need curl and python3. The first ones sign
up Amina, save the sample design, open a game with one seat and join it.

```sh
url=http://127.0.0.1:8080
json='Content-Type: application/json'
field() { python3 -c "import json, sys; print(json.load(sys.stdin)['$1'])"; }
token=$(curl -s "$url/join" -H "$json" -d '{"name": "amina", "password": "a long password"}' | field token)
api() { route=$1; shift; curl -s -w '\n' "$url$route" -H "$json" -H "Authorization: Bearer $token" "$@"; }

design=$(api /designs -d @designs/four-rosettes.json | field id)
game=$(api /games -d "{\"design\": \"$design\", \"seats\": 1}" | field id)
invitation=$(api "/games/$game" | field invitation)
api "/games/$game/join" -d "{\"invitation\": \"$invitation\"}"
```

The reply says that play has begun, and that it's her turn. Your game will have another `id`. A name
can only sign up once, so to run this again, change `$url/join` to `$url/login`.

```json
{"id":"06648bd3944020d6c3cfdd48074726e2","design":"Four rosettes","status":"playing","your_seat":0,"turn":0}
```

The sample starts with one star on the board, which is tile 0. Ask what fits at the first open edge.

```sh
api "/games/$game/outline?limit=1"
```

There are 36 open edges. The first is a side of the star, where a petal fits in any of three colors.

```json
{"version":1,"tile_count":1,"edge_count":36,"edges":[{"from":{"x":"0.5√2","y":"1+0.5√2"},"to":{"x":"-1+0.5√2","y":"1+0.5√2"},"heading":180,"tile":0,"dead":false,"fits":[{"piece":"petal","rotation":180,"at":{"x":"0.5√2","y":"1+0.5√2"},"colors":["green","blue","black"]}]}],"next":1}
```

Lay that petal in green, and save a picture of the board as board.svg, which a browser can open.

```sh
api "/games/$game/moves" -d '{"piece": "petal", "color": "green", "rotation": 180, "at": {"x": "0.5√2", "y": "1+0.5√2"}}'
api "/games/$game/picture" > board.svg
```

The petal is now tile 1. It closes no ring, since this star needs eight petals.

```json
{"tile":1,"closed_rings":[],"score":0,"game":{"id":"06648bd3944020d6c3cfdd48074726e2","design":"Four rosettes","status":"playing","your_seat":0,"turn":0}}
```

## Routes

| Route | What it does |
|-|-|
| `POST /join`, `/login`, `/logout`, `DELETE /me` | Accounts. The first two take `name` and `password`, and return a bearer `token` |
| `POST /designs`, `GET /designs`, `GET` or `DELETE /designs/:id` | A teacher's own designs |
| `POST /games` | Opens a game of a `design` with 1 to 8 `seats`, and returns its `id` and `invitation` |
| `POST /games/:id/join` | Takes the next seat, given the `invitation`. Play begins when all are taken |
| `GET /games` | Your games, newest first |
| `GET /games/:id`, `/games/:id/design` | The turn, trays, tiles, scores and winners; the design |
| `GET /games/:id/outline` | The open edges, each with the pieces and colors that fit there, and whether it's `dead` |
| `GET /games/:id/picture` | The board as SVG, with each tile's number. Open edges are dashed, dead ones violet and scored rings red |
| `POST /games/:id/moves` | Lays a `piece` in a `color`, with a `rotation`, `at` a point, and returns the `closed_rings`. An `order` of `{piece, color}` chooses the replacement, which is otherwise the same again |
| `POST /games/:id/previews` | Says what a move would do, without making it |
| `POST /games/:id/lifts` | Spends your turn on taking a `tile` off the board, and replies as a pass does |
| `POST /games/:id/exchanges` | Spends your turn on replacing a `tile` of yours with the same piece in another `color`, and replies as a move does |
| `POST /games/:id/passes` | Passes, with `{}` or a `swap` of `{give, order}`, which gives up a ready piece for one that takes a day |
| `POST /games/:id/leave` | Leaves a game |
| `POST /games/:id/end`, `DELETE /games/:id` | The teacher ends or deletes it |

Games and outlines come in pages: send a reply's `next` as `?from=`. A refused move gets 409, with a
`message` and an `error` such as `overlaps`, `sharp_corner` or `being_cut`. A write can be retried
safely with an `idempotency-key` header. A repeated `POST /games` gets 409 `already_done`, since its
reply has a secret, so look for the game in `GET /games`. Seats and tiles are numbered from 0.

The picture's longer side is 800 pixels, and the frame takes at least half of that. A tiny piece in a
huge frame may still not show, and nor may its number.

## Shapes and numbers

Numbers are exact, and are sent as text: `"3"`, `"2√2"` or `"-1+0.5√2"`. `r2` may stand for `√2`.

A shape is a counterclockwise walk. Each side has a `length` (1 if it's left out) and the inside
`angle` at its end, and the list is walked `repeat` times. So the eight-pointed star is
`{"sides": [{"angle": 225}, {"angle": 90}], "repeat": 8}`. The frame starts at (0, 0) heading east,
with y to the north. A laid piece starts `at` its point, heading `rotation` degrees counterclockwise
from east. An open edge has the empty space on its left.

designs/four-rosettes.json shows every field of a design. `keep_apart` lists the colors that may not
share an edge, `tray` is what each player starts with, and `first_tile` is optional.

A piece's corner of angle A has a notch of 360 − A. If that's sharper than every corner in the set, and
the frame has no corner of angle A to fill it, the piece could never be laid. A new design then gets
400 `bad_design`, with the piece's name. One that's already saved can still start games. **An accepted
design may still be impossible to fill.**

## Dead edges, previews and lifts

An open edge's `fits` are all the moves that the board would accept and that would cover some stretch
of it, whichever edge they're flush with and whatever the trays hold. Touching at a point doesn't
count. An edge is dead when it has no fits. A move that leaves one is still legal. A board without dead
edges may still be impossible to finish.

A preview takes a move's body, and ignores its `order`. During play, anyone who can see the game may
ask for one, whatever the turn or the trays. It gets the refusal that the board would give the move,
or else the move's `closed_rings`, the `dead_edges` that would be new, and the `picture` as it would
then be.

A lift, such as `{"tile": 5}`, throws a piece away, whoever laid it. No tray or score changes, the other
tiles stay, and the count of passes starts afresh. The first of these that applies refuses it:
1. `no_such_tile`: it was never laid, or is already lifted.
2. `tile_set`: it's the design's first tile, a star whose ring has scored, or a tile that touches such
   a star, even at a point.
3. `no_dead_edge`: none of its own open edges is dead.

A lifted tile keeps its number, and stays in the game's `tiles` with the seat in `lifted_by`. The
outline's `tile_count` leaves it out. The outline's `version` counts the tiles ever laid and the lifts,
and its pages belong together while that stays the same.

## Exchanges

An exchange, such as `{"tile": 5, "color": "green"}`, throws away a tile that you laid. The same piece
in the new color comes from your tray and takes exactly its place, even if it touches nothing. An
`order` is as in a move, and without one you order the new piece again. The count of passes starts
afresh. There's no preview of an exchange. The first of these that applies refuses it:
1. `no_such_tile`, as for a lift.
2. `not_your_tile`: you didn't lay it. Nobody laid the design's first tile.
3. `same_color`: it has that color already.
4. `not_in_tray`, `being_cut` or `order_not_offered`, as for a move.
5. `colors_clash`: the new color is kept apart from a neighbor's.

The old tile counts as lifted by you. The new one gets the next number, and counts toward the limit of
1,000. So `version` goes up by two, and `tile_count` stays the same. No score changes: if the tile is a
star whose ring has scored, its `ring_closed_by` moves to the new star, and the ring stays set.
The new color can leave a rival's tile with a dead edge, and so let it be lifted.

## Limits

- A design has at most 16 pieces of 32 corners, 16 colors, a tray of 16 and a frame of 128 corners.
- A length is a + b√2 with whole a and b, each within 1000 of zero. The terms of the first tile's place
  are within a billion, and a move's within two billion.
- A game ends at 1,000 pieces, counting those that were thrown away.
- A member may keep 200 designs, teach 200 games and be playing 200.
- A name has at most 64 bytes. A design's JSON may take 1 MiB, and any other body 64 KiB.

## Times on large boards

A picture tries the pieces at every open edge, and a preview does so twice. These times, in seconds,
were measured with 990 tiles on an idle server with four cores. All but the sample have a set of 16
pieces, nearly all with 32 corners.

| Board | Move | Lift | Outline page | Picture | Preview |
|-|-|-|-|-|-|
| The sample's pieces, in a larger frame | 0.01 | 0.01 | 0.03 | 0.14 | 0.25 |
| Combs, stacked | 0.01 | 0.2 | 0.1 | 1.9 | 3.9 |
| Combs, in rows with room between them | 0.01 | 0.05 | 0.1 | 5.8 | 11 |
| Combs, stacked, from a set with one huge piece | 0.01 | 3.1 | 3.2 | 6.9 | 14 |
| Nested chevrons, 112 wide | 0.02 | 0.4 | 0.2 | 2.3 | 4.4 |
| Nested chevrons, 612 wide | 0.05 | 2.5 | 1.2 | 3.1 | 6.3 |

**A picture, a preview or an outline page gets 504 if it isn't done in 30 seconds.** That can still
happen when many slow ones are asked for at once, on a slower machine, or on a board that's harder than
these. Eight previews at once of the stacked combs each took 11 seconds, and of 24 at once, 15 got 504.
Such a 504 changes nothing, so ask again when the server is quieter.

## Backups

**Keep a backup, since damaged data can lose moves that were accepted.** If a data file is cut short
after a kill or a crash, the server still starts, with the games as they were at some earlier time.
Players aren't told, and what's lost can't be recovered. The only sign is a line like this in the log,
on standard error:

    journal: state has 8577 valid bytes. The 215 bytes after them weren't complete lines, so they're being removed. They were saved in state.torn

A crash in the middle of a write can leave that line with no accepted move lost, and a file that's cut
just at the end of a line leaves no sign at all.

To take a backup, stop the server with Ctrl-C or SIGTERM, and wait for it to exit. Run this in the
folder that you start it from, with the same DATA if you set one, and then start it again:

```sh
(umask 077 && tar -czf backup.new -C "${DATA:-data}" . && mv backup.new backup.tgz)
```

Copy backup.tgz to another machine under a dated name, since the next backup replaces it. Keep it
private, as it has every account and game.

To restore one, stop the server, put backup.tgz in that folder, run this, and start the server. It
sets aside any data that's there. Accounts and games go back to how they were at the backup.

```sh
[ ! -e "${DATA:-data}" ] || mv "${DATA:-data}" "old-data-$(date +%s)"
mkdir -m 700 "${DATA:-data}" && tar -xzf backup.tgz -C "${DATA:-data}"
```

## What's proved

`stet prove --thorough` proves these of the code that judges a turn or a request. They say nothing of a
request that panics or runs out of time, and they rest on the parts that the next section lists.

- **The board.** Two different numbers are never taken for equal. Pieces never overlap or cross the
  frame. An accepted piece has a side against the frame or a tile, ending at a corner that was already
  there. It keeps the rules on colors and sharp corners, and a piece is refused for a color or a corner
  only if it breaks that rule.
- **Fits.** An edge lists every accepted move that covers some of it and is flush with an open edge.
  Each fit covers some of its edge, and has just the colors that the board would accept. An edge is
  dead just when there's no such move, for the outline, lifts, previews and pictures alike.
- **Turns.** A move is accepted just when it's the player's turn, the piece is ready in their tray, the
  design offers their order and the board accepts the piece. A lift or an exchange is accepted just
  when it's their turn and none of its refusals above applies. Each changes only its own tile, and a
  lift or an exchange restarts the count of passes. A refused turn changes nothing.
- **Trays.** A player who joins gets the design's tray, ready to use. In play, each seat stays with its
  player, and only a move, an exchange or a swap changes a tray. It replaces one ready piece of the
  mover's with one that takes 24 hours.
- **Rings.** A move wins just the rings that are now closed and hadn't scored. Each is one point for the
  mover, who keeps it. No lift or exchange changes a score or breaks a scored ring.
- **Endings.** A move ends the game with `frame_full` just when it leaves no open edge, and a first tile
  can't fill the frame. No game goes past the limit on pieces, or changes once it's over. The winners
  are those who stayed and have the most rings, if they have any.
- **Previews.** In play, a preview is given just when the board accepts the piece. It has the board,
  the rings and the newly dead edges that the move would leave.
- **Saved games.** Only its teacher changes a design or deletes a game, and only its teacher and players
  change a game, counting one who joins. A game keeps its design, and every piece, lift and ring in its
  record. A board is never built while other writes wait, and a turn that was judged on a game which
  has since changed gives nothing to save.
- **Privacy.** Routes read designs and games only through src/access.stet. It shows an invitation only
  to the teacher, and nothing of another teacher's design, or of a game that you aren't in and have no
  invitation to.

Two rules are checked as the program runs. Saved pieces are checked for overlaps and against the frame
each time that they're put back on the board, and the quotas are checked on every change.

## What's only tested

`stet test --thorough --scripts` tests the rest. It compares the geometry with a plain model in floats,
on drawn shapes of up to 128 corners and in random games of up to 60 pieces. Only tests show that:

- **The board.** The right walks are accepted as shapes, and a tile is the teacher's shape, put where
  the player asked. The simple parts that it's cut into, to judge gaps, rings and contact, take up no
  more than that shape. The open edges are found correctly, and the refusals for an overlap, the frame,
  the edge rule or a notch are deserved.
- **Fits.** Every accepted move is flush with an open edge, and is listed only once at an edge. The
  rotations that are left out for a symmetrical piece add nothing.
- **Turns and trays.** The right player moves next, the right passes are accepted, and the right
  refusal comes first. A player begins with no more than the design's tray.
- **Rings.** Looking at corners, as the proofs do, finds every gap in a ring and every tile that touches
  a scored star.
- **Endings.** A game ends when all have passed or left, and doesn't end too soon.
- **Pictures.** A picture, in a preview too, draws the tiles, rings and dead edges that were found. Its
  scale is right, and each tile's number is inside it.
- **Routes.** Each passes on the real caller, request and time, saves a turn only if its game hasn't
  changed meanwhile, and reports the answer with the right tile numbers.
- **Saved games.** Moves, lifts and exchanges survive crashes and retries. Joining takes the
  invitation, and only the teacher can end a game early.
- **Privacy.** No route gives a game away by counting or searching. Timing isn't checked at all.
- **Sizes.** A game goes the same way at any size, and every place that it could reach can be sent. A
  design at every limit is saved, and a preview of nested pieces is done in time.
- **This page.** The first move and the steps for a backup work as shown.

## Finding your way in the code

src/main.stet starts the server, whose routes are in accounts.stet, designs.stet, games.stet, play.stet
and boards.stet. A game's rules are in game.stet and game/, and the board's in board.stet, rings.stet
and outline.stet, which stand on geometry/. A file of rules holds the terms that claims use, and a file
of lemmas holds their proofs. src/scenes/ tests the server over HTTP, and test/ runs the built program.
NOTES.md lists the rules that must always hold.
