# Notes

## Rules that must always hold
1. Nobody spends more paint than they have, and once a painter is enrolled, only time gives them more. UNDO never changes how much anyone has.
2. A fill is applied whole or refused whole, and so is a line. A refusal costs nothing.
3. Every pixel shows its latest surviving mark, or is blank if it has none. So UNDO never covers later work, or brings back a struck or undone color.
4. A strike removes all the marks that its painter has made so far in its span and its area, and no others. So it never changes a pixel that someone else painted afterward, or one outside its area.
5. If nothing else is painted, undone or struck in between, STRIKE_AREA leaves exactly the picture that PREVIEW showed, and removes the number of marks that both PREVIEW and SURVEY gave.
6. A stroke is taken back whole or not at all, even in a crash, and only by its own painter. UNDO never reaches back past a stroke that may have been saved on its connection.
7. Panning back to a tile always brings it fully up to date, by changed pixels or the whole tile, whichever is smaller.
8. Only a moderator can strike, or learn who painted a pixel.
9. Tokens are secret, and nobody paints under a name without its token. A painter's token only stops working when a moderator asks to replace it.
10. What the server has confirmed survives a crash.
11. Onlookers never hold more than three quarters of the connections, nor a painter's token more than 8, even if callers ask at the same moment. So however many onlookers come, and however long they stay, they leave room for a moderator to sign in and strike. Short of a flood, strangers, who are neither signed in nor watching, never keep a newcomer out, and nobody else is closed to make room.
12. A place is never lost: once callers have gone, as many can come again.

## Other rules
- A strike can't be undone, and doesn't ban. To lock a vandal out, replace their token and keep the new one.
- Marks that others made stay as they are, even where a struck or undone line was what bounded their fill.
- Marks that are undone while a strike is under way aren't counted in its STRUCK.
- A stroke that got `unconfirmed` can't be undone, even if it turns out to be saved.
- A strike's 10 seconds run from the start of its first failed save since it last made progress. It gets `held_up` at the first failure after that, and is tried again each second. A batch that can't be read counts as a failed save, and a save that hangs doesn't.
- Four surveys or previews run at a time, and any more wait their turn. The moderator's own view is brought up to date just before the reply, and not meanwhile.
- A long survey or preview gets `try_later` if the store can't keep its moment, as may happen while it compacts its files or the disk is nearly full.
- A pixel that changed and then changed back still counts as changed, in an update and in its size.
- A frame is refused for its first fault. So one with a field that's out of range gets `out_of_range`, and keeps its connection, even if it's also the wrong size.
- On a full disk, strokes and UNDO are refused, but enrolling, replacing a token and striking work while the store's reserve lasts.
- A caller whose WATCH or SIGN_IN is refused gets no more than their first 10 seconds.
- A caller who's turned away, or whose connection is closed for `malformed` or `bad_token`, may be reset if they're still sending half a second later.
- A client that reads none of what it's being sent for a minute is disconnected.
