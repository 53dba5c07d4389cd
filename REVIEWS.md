# Reviews

## 2027-01-08, at cffa086

### Bug: an edge is called dead although a piece fits along it, so a sound tile can be lifted

**Input.** Open a game of two seats on this design, with A in seat 0 and B in seat 1:

```json
{"name": "Bars", "colors": [{"name": "blue", "rgb": "#23509e"}],
 "pieces": [{"name": "bar", "is_star": true, "colors": ["blue"],
   "shape": {"repeat": 2, "sides": [{"length": "3", "angle": 90}, {"angle": 90}]}}],
 "frame": {"repeat": 2, "sides": [{"length": "3", "angle": 90}, {"length": "4", "angle": 90}]},
 "tray": [{"piece": "bar", "color": "blue"}, {"piece": "bar", "color": "blue"}]}
```

A, B and A lay blue bars with rotation 90 at (1, 0), (2, 0) and (3, 0). They stand side by side, and
leave one hole along the top, which is exactly a bar.

**The right answer.** No edge is dead, and B's lift of tile 1 gets `no_dead_edge`. A bar at (0, 3)
with rotation 0 lies along the whole of tile 1's open edge. The service accepts that move, and ends
the game with `frame_full`. SPEC.md has the outline give "the pieces that fit there", rule 6 of
NOTES.md has those be the ones that the board would accept, and README.md calls an edge dead when no
piece fits it.

**What it did.** The outline gives tile 1's edge from (1, 3) to (2, 3) `"dead": true` and no fits,
while it lists that same bar for the edges on both sides of it. A preview of the second move warns of
this edge in `dead_edges`. If B sends `{"tile": 1}` to `/lifts` instead of laying the last bar, it gets
200, and the tile is thrown away from a faultless panel. So a player can lift a rival's sound tile.

It happens on designs/four-rosettes.json too. In 40 random games of it, four accepted moves lay along
an edge that the outline had just called dead. NOTES.md has a move be flush with one end of *an* edge,
but doesn't say that the other edges it covers go without that fit.

### For the owner to decide

Each of these was seen. README.md, NOTES.md or the ticket allows it, but it could hurt a player.
- **An exchange can make a rival's tile liftable.** Take unit squares in a frame of 3 by 1, with blue
  kept from blue and green from green. A lays blue (0, 0) and B blue (2, 0), and A's lift of B's tile
  gets `no_dead_edge`. A exchanges for green, B passes, and the same lift succeeds.
- **Previews of the largest boards are slow, and can time out.** With 999 pieces of 32 corners, from
  a set of 16, a picture took 10 s and a preview 17 s, where README.md says several seconds. Eight such
  previews at once, on four cores, all got 504 after 30 s. A move in another game still took under 0.1 s.
- **A teacher who plays can end the game while ahead and win,** or delete it with everyone's moves.
  The owner has already accepted this, and that anyone who reaches the service can sign up.

### What else was tried, with no bug found

All of this went through the built server. For games that need many days, a scratch build with no wait
for cutting made the moves. The large boards were then read and previewed by the committed program.
- 158 random games on four designs, on the scratch build, with about 5,900 moves, 1,500 lifts and
  1,100 exchanges. Rings and scores matched a separate model, each preview matched its move, and no
  exchange moved an edge.
- Names with control characters, markup and emoji, in the picture. Odd spellings and the limits of
  numbers, rotations, tile numbers and pages.
- A stranger and a caller with no token on each route of a game. A deleted account's name taken again.
- Idempotency keys repeated at once, after a kill, after a refusal, and with another body, game or
  caller. Exchanges racing each other, a move and a pass.
- Deleting an account that plays 200 games of a very large design, and a game in the middle of a list.
