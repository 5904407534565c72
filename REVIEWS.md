# Reviews

## 2027-01-07, after UNDO was added

**No bug found.**

### What was tried
On the built server, unless it says otherwise:
- 15,000 random strokes, undos, strikes, surveys, previews, inspections, pans and restarts, against a model written from PROTOCOL.md. They ran in two corners of the canvas, with spans that begin or end on a mark's own millisecond.
- The edges of sizes and times, 4,000 random frames, pipelined requests with a half-close or a bad frame among them, five ways of giving up a place, and five minutes of silence.
- 25 kills during lines and undos, and five during a strike. Each line was there whole or not at all, confirmed work was kept, and paint added up.
- Each data file but the reserves cut short, and with a byte flipped. The server gave the right survey, refused it or wouldn't start. A second server on the same folder wouldn't start.
- Strikes of 20,000 scattered dots, of 30,000 dots on one pixel, and of a block of two million marks (32 s), with another painter waiting at most 0.4 s. Surveys of three million marks while lines were drawn (3 s).
- 200 onlookers who repeat the largest WATCH, and 190 who never read it on a server with 256 MB. A moderator could still sign in and strike, and a painter could draw.
- In the simulation, a wrong clock and a failed save. Using up a full disk's reserve wasn't tried.

### For the owner to decide
README.md or NOTES.md names each of these, and each could hurt a user.
1. **What was struck can still be read by anyone.** A painter wrote "HI" in four lines, and a moderator struck them. An onlooker who connected afterward was sent a PIXELS of exactly those 24 pixels, in color 0. Over someone's solid mural, an onlooker got the same 24 by listing the tile as held, one version back. So striking a phone number or a slur hides it only from ordinary clients. Should a strike hide its shape too? That would take larger updates than rule 5 allows.
2. **Strangers can keep moderators out without a flood.** On a server with room for 64, there were 48 onlookers, and 16 strangers who sent the greeting and reconnected whenever their 10 seconds ran out. That's under two connections a second. A moderator who tried each second got `try_later` 24 times out of 24. Should some room be kept for moderators?
3. **A vandal who's locked out keeps their connections.** On that server, a replaced token's 8 watching connections stayed open. With 48 onlookers, and 8 connections on the new token, a moderator got `try_later`. Should replacing a token close its connections?
4. **UNDO after `unconfirmed` takes back an earlier stroke.** Bob drew a line, and then a dot that got `unconfirmed`. His UNDO gave OK and removed the line, for good. He can't tell from `unconfirmed` whether the dot is there, so he may well have meant the dot. Should that UNDO get `nothing_to_undo`?
5. **A fast clock stops a painter's paint for as long as it was fast.** Bob spent his paint while the clock was a year ahead. Thirty days after it was put right he still had none, even with a new token. Should a moderator be able to reset that?

### Also noticed
A strike sent just after a line of 500 pixels or more, or just after startup, takes 1 s where it otherwise takes 50 ms, even if it removes nothing. Its answer is right.
