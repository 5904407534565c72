# Notes

## Open questions about the spec
None.

## Rules that must always hold
1. Nobody spends more paint than they have, and once a painter is enrolled, only time gives them more.
2. A fill is applied whole or refused whole, and so is a line. A refusal costs nothing.
3. Every pixel shows its latest surviving mark, or is blank if it has none.
4. A strike removes just that painter's marks in that span, so it never disturbs a pixel that someone else painted afterward.
5. Panning back to a tile always brings it fully up to date, by changed pixels or the whole tile, whichever is smaller.
6. Only a moderator can strike, and nobody paints under a name without its token.
7. What the server has confirmed survives a crash.
8. Tokens are secret, and only a moderator may learn who painted a pixel.
9. However many onlookers there are, and however long they stay, they leave room for a moderator to sign in and strike.
10. Onlookers never hold more than three quarters of the connections, nor a painter's token more than 8, even if callers ask at the same moment.
11. A place is never lost: once callers have gone, as many can come again.
12. Striking an area never removes a mark or changes a pixel outside it, and leaves none of the marks that it covers.
13. If nothing else is painted, undone or struck in between, STRIKE_AREA leaves exactly the picture that PREVIEW showed, and removes the number of marks that both PREVIEW and SURVEY gave.
14. A stroke is taken back whole or not at all, even in a crash, and only by its own painter.
15. UNDO never changes how much paint anyone has.
16. A painter's token only stops working when a moderator asks to replace it.
17. Nobody who's signed in or watching is closed to make room. Short of a flood, connections that are neither never keep a newcomer out.
18. UNDO never takes back a stroke from before one that may have been saved on that connection.
19. UNDO never covers later work or brings back a struck or undone color, since rule 3 holds for it too.

## Other rules
- Anyone may watch, but only a moderator enrolls a painter, since a new name is a new allowance.
- A fill with more pixels than the caller's limit is refused, and not clipped.
- A strike can't be undone.
- A stroke that got `unconfirmed` can't be undone, even if it turns out to be saved.
- A strike's 10 seconds run from the start of its first failed save since it last made progress. It gets `held_up` at the first failure after that, and is tried again each second. A batch that can't be read counts as a failed save, and a save that hangs doesn't.
- Marks that are undone while a strike is under way aren't counted in its STRUCK.
- Four surveys or previews run at a time, and any more wait their turn. The moderator's own view is brought up to date just before the reply, and not meanwhile.
- A long survey or preview gets `try_later` if the store can't keep its moment, as may happen while it compacts its files or the disk is nearly full.
- The shape of what was struck or undone isn't secret. Onlookers may see which pixels a strike or an UNDO changed, trace its shape and guess its size, but never get a name.
- A strike gives no paint back, and doesn't ban. To lock a vandal out, replace their token and keep the new one.
- Marks that others made stay as they are, even where a struck or undone line was what bounded their fill.
- A pixel that changed and then changed back still counts as changed, in an update and in its size.
- Paint doesn't recover early after a fast clock. If the server's clock is set back, a painter's paint doesn't refill until it reaches the time of their last stroke again. A strike doesn't wait for the clock.
- A frame is refused for its first fault. So one with a field that's out of range gets `out_of_range`, and keeps its connection, even if it's also the wrong size.
- On a full disk, strokes and UNDO are refused, but enrolling, replacing a token and striking work while the store's reserve lasts.
- No room is kept for moderators alone. They share with painters the quarter that onlookers leave.
- Replacing a token doesn't close its connections. They count as signed in, and can watch, until they send a stroke, UNDO or CHECK_PAINT.
- A caller whose WATCH or SIGN_IN is refused gets no more than their first 10 seconds.
- A caller who's turned away, or whose connection is closed for `malformed` or `bad_token`, may be reset if they're still sending half a second later.
- A client that reads none of what it's being sent for a minute is disconnected.
- History is kept until it's struck or undone, so the data folder keeps growing, by roughly 100 bytes a mark, and over 1 KB for each tile that's painted on.
