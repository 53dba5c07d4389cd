# Notes

## Open questions
The spec is a short brief. These are the readings that the program takes, for the owner to confirm.

- **When is a ring closed?** When pieces shut in every side and every corner of the star. The frame
  isn't part of a ring, so a star that touches it never scores.
- **What is "sharper than any piece"?** Sharper than the sharpest corner in the whole set, whatever
  the players hold and whatever its color.
- **What is "against an existing edge"?** Along an open edge of a piece or of the frame, and flush
  with one end of it. A piece that could slide would have endless places, and they couldn't be listed.
- **Who is a teacher?** Anyone with an account, for the designs and games that they make.

## Rules that must always hold
1. Pieces never overlap, and never cross the frame.
2. Edges meet exactly or not at all. Rounding never opens or hides a gap.
3. No move leaves a corner sharper than every piece in the set, or puts forbidden colors side by side.
4. Each completed ring scores once, for the player who closed it.
5. I lay a piece only on my turn and only from my tray, and a replacement takes a full day to cut.
6. The pieces that I'm told fit are just the ones that the board would accept.
7. A move that was accepted is never lost, and nobody outside my game can see or change it.
