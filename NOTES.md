# Notes

## Open questions
The spec is a short brief. These are the readings that the program takes, for the owner to confirm.

- **When is a ring closed?** When pieces shut in every side and every corner of the star. The frame
  isn't part of a ring, so a star that touches it never scores.
- **What is "sharper than any piece"?** Sharper than the sharpest corner in the whole set, whatever
  the players hold and whatever its color.
- **What is "against an existing edge"?** Along an open edge of a piece or of the frame, and flush
  with one end of it. A piece that could slide would have endless places, and they couldn't be listed.
- **Who is a teacher?** Anyone with an account, for the designs and games that they make.
- **May a teacher play?** Yes, and so one who is ahead can end the game and win. The alternatives are
  that a teacher takes no seat, or that a game which is ended early has no winner.
- **May a teacher delete a game that others have played?** Yes, at any time, and deleting the account
  does so too. That is the one way to lose an accepted move. The alternative is to keep the game for
  its players.
- **Who may sign up?** Anyone who can reach the server, and games are all kept in memory. One account
  can take 40 MB in 400 requests. A public server would need a sign-up code or smaller quotas.

## Rules that must always hold
1. Pieces never overlap, and never cross the frame.
2. Edges meet exactly or not at all. Rounding never opens or hides a gap.
3. No move leaves a corner sharper than every piece in the set, or puts forbidden colors side by side.
4. Each completed ring scores once, for the player who closed it.
5. I lay a piece only on my turn and only from my tray, and a replacement takes a full day to cut.
6. The pieces that I'm told fit are just the ones that the board would accept.
7. A move that was accepted is never lost while its game is kept, and nobody outside my game can see
   or change it.

## Other rules
- A piece is never flipped, since one face is glazed. A teacher defines its mirror image separately.
- The teacher says which pieces are stars. A design needs one, and its frame may have no corner
  sharper than any piece. Its first tile may not fill the frame.
- A length is a + b√2 with whole a and b, each within 1000 of zero. The terms of the first
  tile's place are within a billion, and a move's within two billion.
- Colors that are kept apart may still meet at a point. The frame has no color.
- One move may close several rings. Laying a star in a hole that shuts it in closes its ring.
- Any piece and color of the design can be ordered, without limit. Everyone in a game sees all trays.
- A starting piece is ready whatever the date, so its `ready_at` is the start of 1970. A
  replacement's day goes by the server's clock, from when the move is judged.
- A swap gives up a piece that's ready, and the new one takes a day.
- The outline has its own route, and isn't in a move's reply. It lists fits for the whole design,
  whatever the trays hold, and a page ends at 50 edges or once it has 500 fits.
- A turn has no deadline, so a player may wait for a piece. The teacher can end a stalled game.
- A game ends when the frame is full, when every player has passed twice since the last piece was
  laid, when all have left, or at 1,000 pieces.
- The most rings wins, and ties are shared. It takes a ring to win, and a player who left can't.
- A player who leaves is skipped, and can still watch. Leaving before the start frees the seat.
- A game has its own copy of its design. The teacher may take a seat, and alone sees the invitation.
- Deleting an account deletes its designs and the games that it teaches. It leaves the games that it
  plays in, where its tiles stay without a name.
- A design has at most 16 pieces of 32 corners, 16 colors, a tray of 16 and a frame of 128 corners.
  A member may keep 200 designs, teach 200 games and be playing 200.
- A name has at most 64 bytes. A design's JSON may take 1 MiB, and any other body 64 KiB.
