# Reviews

## 2027-01-08, at cffa086

### Bug: an edge is called dead although a piece fits along it, so a sound tile can be lifted

**Input.** Open a game of two seats on this design, with A in seat 0 and B in seat 1:

```json
{"name": "Bars", "colors": [{"name": "blue", "rgb": "#23509e"}],
 "pieces": [{"name": "bar", "is_star": true, "colors": ["blue"],
   "shape": {"repeat": 2, "sides": [{"length": "3", "angle": 90}, {"angle": 90}]}}],
 "frame": {"repeat": 2, "sides": [{"length": "3", "angle": 90}, {"length": "4", "angle": 90}]},
 "tray": [{"piece": "bar", "color": "blue"}, {"piece": "bar", "color": "blue"}]}
```

A, B and A lay blue bars with rotation 90 at (1, 0), (2, 0) and (3, 0). They stand side by side, and
leave one hole along the top, which is exactly a bar.

**The right answer.** No edge is dead, and B's lift of tile 1 gets `no_dead_edge`. A bar at (0, 3)
with rotation 0 lies along the whole of tile 1's open edge. The service accepts that move, and ends
the game with `frame_full`. SPEC.md has the outline give "the pieces that fit there", rule 6 of
NOTES.md has those be the ones that the board would accept, and README.md calls an edge dead when no
piece fits it.

**What it did.** The outline gives tile 1's edge from (1, 3) to (2, 3) `"dead": true` and no fits,
while it lists that same bar for the edges on both sides of it. A preview of the second move warns of
this edge in `dead_edges`. If B sends `{"tile": 1}` to `/lifts` instead of laying the last bar, it gets
200, and the tile is thrown away from a faultless panel. So a player can lift a rival's sound tile.

It happens on designs/four-rosettes.json too. In 40 random games of it, four accepted moves lay along
an edge that the outline had just called dead. NOTES.md has a move be flush with one end of *an* edge,
but doesn't say that the other edges it covers go without that fit.

### For the owner to decide

Each of these was seen. README.md, NOTES.md or the ticket allows it, but it could hurt a player.
- **An exchange can make a rival's tile liftable.** Take unit squares in a frame of 3 by 1, with blue
  kept from blue and green from green. A lays blue (0, 0) and B blue (2, 0), and A's lift of B's tile
  gets `no_dead_edge`. A exchanges for green, B passes, and the same lift succeeds.
- **Previews of the largest boards are slow, and can time out.** With 999 pieces of 32 corners, from
  a set of 16, a picture took 10 s and a preview 17 s, where README.md says several seconds. Eight such
  previews at once, on four cores, all got 504 after 30 s. A move in another game still took under 0.1 s.
- **A teacher who plays can end the game while ahead and win,** or delete it with everyone's moves.
  The owner has already accepted this, and that anyone who reaches the service can sign up.

### What else was tried, with no bug found

All of this went through the built server. For games that need many days, a scratch build with no wait
for cutting made the moves. The large boards were then read and previewed by the committed program.
- 158 random games on four designs, on the scratch build, with about 5,900 moves, 1,500 lifts and
  1,100 exchanges. Rings and scores matched a separate model, each preview matched its move, and no
  exchange moved an edge.
- Names with control characters, markup and emoji, in the picture. Odd spellings and the limits of
  numbers, rotations, tile numbers and pages.
- A stranger and a caller with no token on each route of a game. A deleted account's name taken again.
- Idempotency keys repeated at once, after a kill, after a refusal, and with another body, game or
  caller. Exchanges racing each other, a move and a pass.
- Deleting an account that plays 200 games of a very large design, and a game in the middle of a list.

## 2027-01-08, second review, at aee69d1

The dead-edge bug above is still there, and is worse than this one.

### Bug: a large board of nested pieces has no picture and no previews, even on an idle server

**Input.** A design with one color and 16 pieces, all stars. Each side is given as length/angle.
- `V`, a chevron with six teeth: 12/135, 50√2/270, 50√2/45, 1/135, 50√2/90, 50√2/225, then five times
  (1/270, 1/90, 1/90, 1/270), then 1/270, 1/90, 1/90, 2/90.
- After it, `comb(2)` to `comb(16)` of test/run.stet, none of which is laid.
- The frame is a rectangle, 112 wide and 1000+1000√2 high. The tray is 16 of `V`.

Lay `V` at (0, 0), (0, 2), (0, 4) and so on, 990 times. Eight players could do that in eight days. Then
ask for the picture, and for a preview of `V` at (0, 1980). A scratch build with no wait for cutting
made the moves, and the committed program served the saved game.

**The right answer.** 200 for both. The design is unusual but within every limit, and README.md says
that with 16 pieces of 32 corners a picture or a preview "takes several seconds".

**What it did.** Each got 504 after 30 s, with no other caller. The first review saw that only with
eight at once. With arms of 10√2, in a frame 32 wide, the picture took 16 s and the preview still got
504. With arms of 300√2, in a frame 612 wide, it went as below, while a move or the outline's first page
took under 0.2 s. The first row needs no wait for cutting, and was played on the committed program.

| Tiles | Picture | Preview |
|-|-|-|
| 128 | 4 s | 8 s |
| 300 | 11 s | 23 s |
| 600 | 25 s | 504 |
| 990 | 504 | 504 |

### For the owner to decide

- **A design is accepted although its only star can't be laid.** Take the one piece 4/90, 2/90, 1/90,
  1/315, √2/135, 2/90, 2/90 in a square frame of 12. Its own notch is sharper than any piece, so the game
  begins with every edge dead, and a move gets `sharp_corner`. A frame with such a corner is refused.
- **A data file that's cut short after a kill loses moves, and the server still starts.** Cut to half, it
  gave a game with 1 of its 10 moves. The log says only that it removed incomplete lines. After a clean
  stop, the same cut is refused. This is the store's way, but README.md says nothing of backups.
- **Tiny lengths don't show in the picture.** A square frame of side 99-70√2 takes 2 of its 800 pixels. A
  piece of that side in a frame of 1000 is drawn as a point, with a number of size 0.

### What else was tried, with no bug found

- 600 random games on the committed program, from 17 shapes and 8 frames, with hollows, 45° and 315°
  corners and mixed lengths. There were about 12,000 moves and 3,000 lifts. A separate model agreed on
  every open edge, on the flush fits and their colors at 98,000 edges, and on which tiles are set. Each
  preview's `dead_edges` and `picture` matched what followed its move.
- Data saved by 7151f62, 34cafa2, 6064cec and fd55c1b, after a stop and after a
  kill. It read the same, a retried move got its first reply, and a scored star could be exchanged.
- A second server on the same data, data behind a link, and a data file removed or replaced in use.
- Misspelled, repeated, null and missing fields, a design sent back as it was read, each quota, and
  another member's page cursor. Members' names in Arabic and Tifinagh.
- An account deleted while its request was half sent. Deleting a player and the teacher of 200 games
  of 992 tiles with the longest names, and a kill just after a player's deletion.
- One member asking for 150 slow pictures at once. Another's moves and pictures took under a second.
- On the scratch build, twelve callers racing for three seats, and a move racing two leaves and an end.
