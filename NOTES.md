# Notes

## Open questions about the spec
- **Who may paint?** The spec doesn't say. If callers could sign themselves up, a new name would be a new allowance. So anyone may watch, and a moderator enrolls each painter.
- **What bounds a fill?** We take it to be a number of pixels, which the caller gives. A larger area is refused, and not clipped.
- **Can a strike be undone?** We take "removal from the history" at its word, so it can't.
- **May onlookers learn anything from a strike?** They never get a name. But they see which pixels change together, and can guess from a gap in the tiles' versions how large it was, even if its marks were covered. We take that to be allowed.
- **Does a struck drawing's shape have to be hidden?** It's never on a screen, but even a new viewer's PIXELS lists the pixels that went back to blank, so a client that looked could trace it. Hiding that would mean sending those tiles whole, which isn't the smaller update.
- **Should there be limits besides paint?** There are none. Watchers are never timed out, so behind a proxy one stranger can take every connection, and a moderator can't get in. Refused fills are free, so a painter on 300 connections can hold each stroke up for half a second, and leaves no mark to find them by. A limit for each address or painter would also turn some honest callers away.
- **Should paint recover when a fast clock is put right?** Someone who painted while it was a year ahead gets no more for a year, unless they're enrolled under another name. Refilling from the corrected time would let a clock that goes back and forth hand out paint.

## Rules that must always hold
1. Nobody spends more paint than they have, and once a painter is enrolled, only time gives them more.
2. A fill is applied whole or refused whole, and so is a line. A refusal costs nothing.
3. Every pixel shows its latest surviving mark, or is blank if it has none.
4. A strike removes just that painter's marks in that span, so it never disturbs a pixel that someone else painted afterward.
5. Panning back to a tile always brings it fully up to date, by changed pixels or the whole tile, whichever is smaller.
6. Only a moderator can strike, and nobody paints under a name without its token.
7. What the server has confirmed survives a crash.
8. Tokens are secret, and only a moderator may learn who painted a pixel.

## Other rules
- A strike gives no paint back, and doesn't ban. To lock a vandal out, enroll their name again and keep the new token.
- Marks that others made stay as they are, even where a struck line was what bounded their fill.
- A pixel that changed and then changed back still counts as changed, in an update and in its size.
- If the server's clock is set back, a painter's paint doesn't refill until it reaches the time of their last stroke again. A strike doesn't wait for the clock.
- A frame is refused for its first fault. So one with a field that's out of range gets `out_of_range`, and keeps its connection, even if it's also the wrong size.
- On a full disk, strokes are refused, but enrolling and striking work while the store's reserve lasts.
- A client that reads none of what it's being sent for a minute is disconnected.
- History is kept until it's struck, so the data folder keeps growing, by roughly 100 bytes a mark, and over 1 KB for each tile that's painted on.
