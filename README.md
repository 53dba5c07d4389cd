# Close the Rosette

A correspondence tiling game for mosaic apprentices, as an HTTP service. A teacher defines pieces, a
frame and color rules. Players take turns laying a piece against an open edge, and order a
replacement that takes a day to cut. Whoever closes the ring around a star scores a point.

## Run it

    stet build && tmp/main

It listens on 127.0.0.1:8080 and keeps its data in data/. HOST, PORT and DATA change those.

**Whoever can reach the service can sign up,** and fill its memory with games. Keep it on the
workshop's own network.

In another shell, this sets up the sample design and lays a petal against its first star:

```sh
field() { python3 -c "import json, sys; print(json.load(sys.stdin)['$1'])"; }
json='Content-Type: application/json'
token=$(curl -s 127.0.0.1:8080/join -H "$json" -d '{"name": "amina", "password": "a long password"}' | field token)
api() { route=$1; shift; curl -s "127.0.0.1:8080$route" -H "$json" -H "Authorization: Bearer $token" "$@"; }

design=$(api /designs -d @designs/four-rosettes.json | field id)
game=$(api /games -d "{\"design\": \"$design\", \"seats\": 1}" | field id)
api /games/$game/join -d "{\"invitation\": \"$(api /games/$game | field invitation)\"}"
api "/games/$game/outline?limit=1"
api /games/$game/moves -d '{"piece": "petal", "color": "green", "rotation": 180, "at": {"x": "0.5√2", "y": "1+0.5√2"}}'
api /games/$game/picture > board.svg
```

## Backups

**Keep a backup, since damaged data can lose moves that were accepted.** If a data file is cut short
after a kill or a crash, the server still starts, with the games as they were at some earlier time.
Players aren't told, and what's lost can't be recovered. The only sign is a line like this in the log,
on standard error:

    journal: state has 8577 valid bytes. The 215 bytes after them weren't complete lines, so they're being removed. They were saved in state.torn

A crash in the middle of a write can leave that line with no accepted move lost, and a file that's cut
just at the end of a line leaves no sign at all.

To take a backup, stop the server with Ctrl-C or SIGTERM, and wait for it to exit. Run this in the
folder that you start it from, with the same DATA if you set one, and then start it again:

```sh
(umask 077 && tar -czf backup.new -C "${DATA:-data}" . && mv backup.new backup.tgz)
```

Copy backup.tgz to another machine under a dated name, since the next backup replaces it. Keep it
private, as it has every account and game.

To restore one, stop the server, put backup.tgz in that folder, run this, and start the server. It
sets aside any data that's there. Accounts and games go back to how they were at the backup.

```sh
[ ! -e "${DATA:-data}" ] || mv "${DATA:-data}" "old-data-$(date +%s)"
mkdir -m 700 "${DATA:-data}" && tar -xzf backup.tgz -C "${DATA:-data}"
```

## Routes

| Route | What it does |
|-|-|
| `POST /join`, `/login`, `/logout`, `DELETE /me` | Accounts. The first two take `name` and `password`, and return a bearer `token` |
| `POST /designs`, `GET /designs`, `GET` or `DELETE /designs/:id` | A teacher's own designs |
| `POST /games` | Opens a game of a `design` with 1 to 8 `seats`, and returns its `id` and `invitation` |
| `POST /games/:id/join` | Takes the next seat, given the `invitation`. Play begins when all are taken |
| `GET /games` | Your games, newest first |
| `GET /games/:id`, `/games/:id/design` | The turn, trays, tiles, scores and winners; the design |
| `GET /games/:id/outline` | The open edges, each with the pieces and colors that fit there, and whether it's `dead` |
| `GET /games/:id/picture` | The board as SVG, with each tile's number. Open edges are dashed, dead ones violet and scored rings red |
| `POST /games/:id/moves` | Lays a `piece` in a `color`, with a `rotation`, `at` a point, and returns the `closed_rings`. An `order` of `{piece, color}` chooses the replacement, which is otherwise the same again |
| `POST /games/:id/previews` | Says what a move would do, without making it |
| `POST /games/:id/lifts` | Spends your turn on taking a `tile` off the board, and replies as a pass does |
| `POST /games/:id/exchanges` | Spends your turn on replacing a `tile` of yours with the same piece in another `color`, and replies as a move does |
| `POST /games/:id/passes` | Passes, with `{}` or a `swap` of `{give, order}` |
| `POST /games/:id/leave` | Leaves a game |
| `POST /games/:id/end`, `DELETE /games/:id` | The teacher ends or deletes it |

Games and outlines come in pages: send a reply's `next` as `?from=`. A refused move gets 409, with a
`message` and an `error` such as `overlaps`, `sharp_corner` or `being_cut`. A write can be retried
safely with an `idempotency-key` header. A repeated `POST /games` gets 409 `already_done`, since its
reply has a secret, so look for the game in `GET /games`. Seats and tiles are numbered from 0.

The picture's longer side is 800 pixels, and the frame takes at least half of that. A tiny piece in a
huge frame may still not show, and nor may its number.

## Dead edges, previews and lifts

An open edge's `fits` are all the moves that the board would accept and that would cover some stretch
of it, whichever edge they're flush with and whatever the trays hold. Touching at a point doesn't
count. An edge is dead when it has no fits. A move that leaves one is still legal. A board without dead
edges may still be impossible to finish.

A preview takes a move's body, and ignores its `order`. During play, anyone who can see the game may
ask for one, whatever the turn or the trays. It gets the refusal that the board would give the move,
or else the move's `closed_rings`, the `dead_edges` that would be new, and the `picture` as it would
then be.

A lift, such as `{"tile": 5}`, throws a piece away, whoever laid it. No tray or score changes, the other
tiles stay, and the count of passes starts afresh. The first of these that applies refuses it:
1. `no_such_tile`: it was never laid, or is already lifted.
2. `tile_set`: it's the design's first tile, a star whose ring has scored, or a tile that touches such
   a star, even at a point.
3. `no_dead_edge`: none of its own open edges is dead.

A lifted tile keeps its number, and stays in the game's `tiles` with the seat in `lifted_by`. The
outline's `tile_count` leaves it out. The outline's `version` counts the tiles ever laid and the lifts,
and its pages belong together while that stays the same.

## Exchanges

An exchange, such as `{"tile": 5, "color": "green"}`, throws away a tile that you laid. The same piece
in the new color comes from your tray and takes exactly its place, even if it touches nothing. An
`order` is as in a move, and without one you order the new piece again. The count of passes starts
afresh. There's no preview of an exchange. The first of these that applies refuses it:
1. `no_such_tile`, as for a lift.
2. `not_your_tile`: you didn't lay it. Nobody laid the design's first tile.
3. `same_color`: it has that color already.
4. `not_in_tray`, `being_cut` or `order_not_offered`, as for a move.
5. `colors_clash`: the new color is kept apart from a neighbor's.

The old tile counts as lifted by you. The new one gets the next number, and counts toward the limit of
1,000. So `version` goes up by two, and `tile_count` stays the same. No score changes: if the tile is a
star whose ring has scored, its `ring_closed_by` moves to the new star, and the ring stays set.

## Times on large boards

A picture tries the pieces at every open edge, and a preview does so twice. These times, in seconds,
were measured with 990 tiles on an idle server with four cores. All but the sample have a set of 16
pieces, nearly all with 32 corners.

| Board | Move | Lift | Outline page | Picture | Preview |
|-|-|-|-|-|-|
| The sample's pieces, in a larger frame | 0.01 | 0.01 | 0.03 | 0.14 | 0.25 |
| Combs, stacked | 0.01 | 0.2 | 0.1 | 1.9 | 3.9 |
| Combs, in rows with room between them | 0.01 | 0.05 | 0.1 | 5.8 | 11 |
| Combs, stacked, from a set with one huge piece | 0.01 | 3.1 | 3.2 | 6.9 | 14 |
| Nested chevrons, 112 wide | 0.02 | 0.4 | 0.2 | 2.3 | 4.4 |
| Nested chevrons, 612 wide | 0.05 | 2.5 | 1.2 | 3.1 | 6.3 |

**A picture, a preview or an outline page gets 504 if it isn't done in 30 seconds.** That can still
happen when many slow ones are asked for at once, on a slower machine, or on a board that's harder than
these. Eight previews at once of the stacked combs each took 11 seconds, and of 24 at once, 15 got 504.
Such a 504 changes nothing, so ask again when the server is quieter.

## Shapes and numbers

Numbers are exact, and are sent as text: `"3"`, `"2√2"` or `"-1+0.5√2"`. `r2` may stand for `√2`.

A shape is a counterclockwise walk. Each side has a `length` (1 if it's left out) and the inside
`angle` at its end, and the list is walked `repeat` times. So the eight-pointed star is
`{"sides": [{"angle": 225}, {"angle": 90}], "repeat": 8}`. The frame starts at (0, 0) heading east,
with y to the north. A laid piece starts `at` its point, heading `rotation` degrees counterclockwise
from east. An open edge has the empty space on its left.

designs/four-rosettes.json shows every field of a design. `keep_apart` lists the colors that may not
share an edge, `tray` is what each player starts with, and `first_tile` is optional.

A piece's corner of angle A has a notch of 360 − A. If that's sharper than every corner in the set, and
the frame has no corner of angle A to fill it, the piece could never be laid. A new design then gets
400 `bad_design`, with the piece's name. One that's already saved can still start games. **An accepted
design may still be impossible to fill.**

## What's proved, and what isn't

These gaps apply to all the rules below:
- The proofs are about the outlines that the program draws for pieces. That an outline is the
  teacher's shape, put where the player asked, is only tested.
- To measure a gap, close a ring or tell that tiles touch, the program cuts shapes into simple parts.
  It's proved that the parts cover the whole shape, and only tested that they cover no more.
- Finding the open edges is only tested.
- The rules of the board and of a game are proved of the code that judges a turn. That a route gives
  it the real caller, request and time, and saves and reports its answer, is only tested. So are the
  tile numbers in replies, and which refusal comes first.
- The proofs say nothing of a request that panics or runs out of time.

Proved of the board:
- Two different numbers are never taken for equal, however close they are.
- Pieces never overlap or cross the frame. For saved pieces, this is checked each time that they're
  put back on the board.
- An accepted piece shares no stretch of a side with a color that's kept apart from its own.
- An accepted piece leaves no gap sharper than every piece, at any corner that it touches.
- An accepted piece has a side against the frame or a tile, which ends at a corner that was already
  there. That this is the end of an open edge is only tested.
- A move is refused for a color or a corner only if it breaks that rule. The same is only tested of
  refusals for an overlap, the frame or the edge rule.
- Each listed fit has just the colors that the board would accept there, and covers some of its edge.
- An edge lists every accepted move that covers some of it and is flush with any open edge, and if
  there's one, it isn't dead. An edge is dead if no accepted move covers it or is flush with it. It's
  only tested that every accepted move is flush with an open edge and covers it, that each is listed
  once, and that the rotations which are left out for a symmetrical piece add nothing.
- The board has just the pieces that haven't been lifted, each under its own number.

Proved of turns and trays:
- A move is accepted just when it's the player's turn, the piece is ready in their tray, the design
  offers what they order, and the board accepts the piece. That piece is the one that's added.
- A player who joins gets every piece of the design's tray, ready to use. That they begin play with
  just those is only tested.
- Once play begins, each seat stays with its player, and only a move, an exchange or a swap changes a
  tray. Each of those uses up one piece, orders one that's ready 24 hours later, and changes nothing
  else in any tray.
- A refused move, lift, exchange or pass changes nothing.

Proved of rings and endings:
- A move wins just the rings that are now closed and hadn't scored. A ring counts as closed when tiles
  surround every corner on the star's outline, its own or a neighbor's. That this leaves no gap along
  a side is only tested.
- Each ring scores once, as a point for the mover alone, who keeps it. The scores add up to the rings.
- A move ends the game with `frame_full` just when it leaves no open edge, and a design is refused if
  its first tile leaves none.
- No game goes on past the limit on pieces.
- The winners are those who stayed and have the most rings, if they have any.
- A game that's over never changes, until it's deleted.

Proved of lifts, exchanges and previews:
- A lift is accepted just when it's the player's turn, and the tile is on the board, isn't set and has
  a dead edge. Touching a scored star is judged at corners, and that this finds every contact is only
  tested.
- A lift removes that tile alone, leaves every scored ring closed, and changes no tray or score.
- An exchange is accepted just when it's the player's turn, they laid the tile, it's still on the
  board, and the color is new and may border its neighbors. The tray and the order are as for a move.
- After an exchange, the same shapes lie in the same places, and only that tile has a new color and
  number. The same rings are closed, each stays with whoever closed it, and no score changes.
- A lift or an exchange starts the count of passes afresh.
- In play, a preview is given just when the board accepts the piece. If that move is made next, it
  gives the same board and closes the rings that the preview named. The preview's `dead_edges` and
  `picture` are only tested.

Proved of every route:
- Only its teacher changes a design or deletes a game. Only its teacher and players change a game,
  counting one who joins. That joining takes the invitation, and that only the teacher can end a game
  early, are only tested.
- While a game is kept, its design stays the same, and no piece, lift or ring is dropped from its
  record. A ring moves only to the tile that takes its star's place.
- Routes can read designs and games only through src/access.stet. It gives away nothing of another
  teacher's design, or of a game that you aren't in and have no invitation to. It shows an invitation
  only to the teacher. That no route gives a game away by counting or searching is only tested, and
  timing isn't covered.
- A board, which can be slow to build, is never built while other writes have to wait. So a turn is
  judged first, and saved only if its game hasn't changed meanwhile. That check is proved, and the
  routes' use of it is only tested.

Checked on every change, and not proved: the quotas of designs and games.

Also only tested:
- Which walks are sound shapes, and their symmetries. These and the board's tested parts above are
  compared with a plain model in floats, on drawn shapes of up to 128 corners and in random games of up
  to 60 pieces.
- The picture, its scale, and that each tile's number is inside it.
- Which notches a design is refused for.
- That a preview of nested pieces is done in time, and that the steps for a backup work.
- Whose turn is next, when a pass is accepted, that a game ends when all have passed or left, and that
  it doesn't end too soon.
- That a game goes the same way at any size, that every place that it could reach can be sent, and
  that a design at every limit is saved.
- That moves, lifts and exchanges survive crashes and retries.
