# Notes

## Open questions
- May a move name the same fault as a preview does, when its body has several? Today a move names the
  first, and a preview names an unknown or repeated field before a bad value. If so, `Move` and
  `Previewing` can become one record.

## Rules that must always hold
1. Pieces never overlap, and never cross the frame.
2. Edges meet exactly or not at all. Rounding never opens or hides a gap.
3. No move or exchange leaves a corner sharper than every piece in the set, or puts forbidden colors
   side by side.
4. Each completed ring scores once, for the player who closed it, even if its star is exchanged. A ring
   that has scored is never broken.
5. I lay, lift or exchange a piece only on my turn, and exchange only one that I laid. A new piece
   comes only from my tray, and a replacement takes a full day to cut.
6. The pieces that I'm told fit are just the ones that the board would accept. If it would accept a
   piece along an edge, that edge lists it and isn't dead, and my tile can't be lifted unless one of
   its open edges is dead.
7. A move that was accepted stays in the game's record while the game is kept, even if its piece is
   lifted or exchanged. Every saved game opens with its tiles and scores, whichever version saved it.
8. Nobody outside my game can see or change it.
9. A lifted piece counts for nothing on the board: fits, refusals and rings go by the pieces that
   remain. A tile's number is never changed or used again.
10. A preview tells me just what the move would do to the board, and changes nothing.
11. An exchange happens whole or not at all. Afterward the same shapes lie in the same places, and only
    that one has changed color. One that's refused changes nothing.

## Other rules
- The frame isn't part of a ring, so a star that touches it never scores.
- "Sharper than any piece" goes by the sharpest corner in the whole set, whatever the players hold
  and whatever its color.
- Anyone with an account is a teacher, for the designs and games that they make.
- A teacher may play, and so one who is ahead can end the game and win.
- A teacher may delete a game at any time, even one that others have played.
- A piece is never flipped, since one face is glazed. A teacher defines its mirror image separately.
- A design needs a star, and its frame may have no corner sharper than any piece.
- If several pieces have a notch that nothing fills, the refusal names the first, as `pieces[1] (name)`.
- Colors that are kept apart may still meet at a point. The frame has no color.
- One move may close several rings. Laying a star in a hole that shuts it in closes its ring.
- Any piece and color of the design can be ordered, without limit. Everyone in a game sees all trays.
- A starting piece is ready whatever the date, so its `ready_at` is the start of 1970. A
  replacement's day goes by the server's clock, from when the move is judged.
- The outline isn't in a move's reply. A page of it ends at 50 edges or once it has 500 fits, and a
  move that covers several edges is counted at each.
- An edge lists first the fits that are flush with it.
- A turn has no deadline, so a player may wait for a piece. The teacher can end a stalled game.
- A game also ends when every player has passed twice since the last piece was laid, lifted or
  exchanged, or when all have left.
- A lift or an exchange of any whole number that isn't a tile's, even a negative one, gets
  `no_such_tile`.
- The picture's numbers and lines shrink with its tiles, so a large board may need zooming.
- A preview's `order` may be any JSON at all.
- Players who tie share the win.
- A player who leaves is skipped, and can still watch. Leaving before the start frees the seat.
- A game has its own copy of its design, so it goes on if the teacher deletes that.
- Deleting an account deletes its designs and the games that it teaches. It leaves the games that it
  plays in, where its tiles stay without a name.
