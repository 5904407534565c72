# Reviews

The owner has since decided every gap below, and NOTES.md and PROTOCOL.md have today's rules.

## 2027-01-07, after UNDO was added

**No bug found.**

### What was tried
On the built server, unless it says otherwise:
- 15,000 random strokes, undos, strikes, surveys, previews, inspections, pans and restarts, against a model written from PROTOCOL.md. They ran in two corners of the canvas, with spans that begin or end on a mark's own millisecond.
- The edges of sizes and times, 4,000 random frames, pipelined requests with a half-close or a bad frame among them, five ways of giving up a place, and five minutes of silence.
- 25 kills during lines and undos, and five during a strike. Each line was there whole or not at all, confirmed work was kept, and paint added up.
- Each data file but the reserves cut short, and with a byte flipped. The server gave the right survey, refused it or wouldn't start. A second server on the same folder wouldn't start.
- Strikes of 20,000 scattered dots, of 30,000 dots on one pixel, and of a block of two million marks (32 s), with another painter waiting at most 0.4 s. Surveys of three million marks while lines were drawn (3 s).
- 200 onlookers who repeat the largest WATCH, and 190 who never read it on a server with 256 MB. A moderator could still sign in and strike, and a painter could draw.
- In the simulation, a wrong clock and a failed save. Using up a full disk's reserve wasn't tried.

### For the owner to decide
README.md or NOTES.md names each of these, and each could hurt a user.
1. **What was struck can still be read by anyone.** A painter wrote "HI" in four lines, and a moderator struck them. An onlooker who connected afterward was sent a PIXELS of exactly those 24 pixels, in color 0. Over someone's solid mural, an onlooker got the same 24 by listing the tile as held, one version back. So striking a phone number or a slur hides it only from ordinary clients. Should a strike hide its shape too? That would take larger updates than rule 5 allows.
2. **Strangers can keep moderators out without a flood.** On a server with room for 64, there were 48 onlookers, and 16 strangers who sent the greeting and reconnected whenever their 10 seconds ran out. That's under two connections a second. A moderator who tried each second got `try_later` 24 times out of 24. Should some room be kept for moderators?
3. **A vandal who's locked out keeps their connections.** On that server, a replaced token's 8 watching connections stayed open. With 48 onlookers, and 8 connections on the new token, a moderator got `try_later`. Should replacing a token close its connections?
4. **UNDO after `unconfirmed` takes back an earlier stroke.** Bob drew a line, and then a dot that got `unconfirmed`. His UNDO gave OK and removed the line, for good. He can't tell from `unconfirmed` whether the dot is there, so he may well have meant the dot. Should that UNDO get `nothing_to_undo`?
5. **A fast clock stops a painter's paint for as long as it was fast.** Bob spent his paint while the clock was a year ahead. Thirty days after it was put right he still had none, even with a new token. Should a moderator be able to reset that?

### Also noticed
A strike sent just after a line of 500 pixels or more, or just after startup, takes 1 s where it otherwise takes 50 ms, even if it removes nothing. Its answer is right.

## 2027-01-07, a second look at the same code

**No bug found.** This review kept to what the one above didn't try. Its five gaps are still open.

### What was tried
All on the built server. The disk's size and its errors were faked at the system calls.
- A disk that filled up, and one where another program also took the store's reserve, each with and without a kill. Every strike finished once it had room, with the right marks left.
- 24 failed syncs among 300 lines and 150 undos. A viewer's picture and the paint agreed with the replies, before and after a kill.
- A folder from the first build that recorded its saved types, killed during a strike. It opened, the strike finished, and its tokens worked.
- A folder reached through a link, replaced while in use, copied eight times while lines were drawn, put together from two backups, or missing a part. The server refused to write, wouldn't start, or showed a picture that agreed with its survey.
- Twelve SIGTERMs, each with 60 pipelined lines and seven large surveys. The lines that were saved were just those that got DRAWN.
- 47 onlookers and a painter's 8 watching connections that vanished without closing. Their places came back in about three and a half minutes.
- Surveys that paged through 1,000 painters, 500 strikes at once, and 94 surveys of two million marks while lines were drawn and undone.
- One dot drawn and undone 44,000 times, and one line 1,500 times, with no slowing. Strikes of a million marks in columns (18 s) and in one stacked line (44 s). Nine million scattered marks drawn and struck in 64 MB, with a restart (about 8 minutes to strike).
- Floods of refused requests, 1,000 onlookers arriving with full-screen views, and 10,000 watching one busy tile. A moderator always got in and struck.
- Odd values of `MODERATORS`, `--paint` and `--refill`, and a ration that changed between starts.

### For the owner to decide
NOTES.md or PROTOCOL.md names each of these, and each could hurt a user.
1. **Enrolling a newcomer under a name that's taken locks its owner out, with no warning.** With ann signed in, a moderator enrolled "ann" and got an ordinary ENROLLED. The first ann then got `bad_token`. The newcomer has her paint and her name, so a strike of the newcomer for all time would remove her work for good. No request is meant for asking whether a name is taken, though a PREVIEW of it tells. Should replacing a token be a request of its own?
2. **Once a full disk's reserve is gone, a strike stops halfway and its moderator isn't told.** A strike of 614,400 marks stopped with 309,248 still showing. For five minutes its connection got no reply, to that or to the next request, and only the log said why. It finished 11 s after there was room. Should the moderator be told that it's held up?

### Also noticed
- The 1 s wait before a strike, noticed above, adds up on a busy canvas. While someone drew a line of 600 pixels twice a second, 100 strikes of 10 marks each, sent on one connection, took 72 s and not 5 s. Dots and short lines didn't slow them.
- With 10,000 onlookers on a tile that was being painted, a dot took up to 1.5 s, a strike of 4,000 marks took 5 s and not 0.4 s, and the largest survey of an empty area took 13 s and not 0.07 s.
- A frame that's begun has to arrive within 30 s, or the connection is closed, even if it's signed in and watching. PROTOCOL.md's limits don't mention that.
