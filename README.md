# Community Pixel Canvas

A TCP server for one shared picture, 65,536 pixels each way, in 16 colors. Anyone can watch a rectangle of it. Painters send dots, lines and flood fills, and pay for each pixel from an allowance that slowly refills. They can undo their last stroke, but don't get its paint back. Moderators enroll painters, replace their tokens, see who painted a pixel or an area, and strike a vandal's work over a span of time. A strike covers the whole canvas, or just one area, which they can preview first. [PROTOCOL.md](PROTOCOL.md) describes the binary protocol.

## Running it

    stet build
    export TOKEN=$(python3 -c 'import secrets; print(secrets.token_hex(16))')
    MODERATORS=mod:$TOKEN tmp/main --listen 127.0.0.1:7000 &

`MODERATORS` is a list of `name:token`, with commas between. The picture is saved in the folder that `DATA` names, or else in data/. A painter holds up to `--paint 4096` pixels' worth of paint, and gets one back every `--refill 1s`, which has to be a whole number of milliseconds. The server doesn't encrypt, so on a public network put a TLS proxy in front of it.

**Keep the server's clock right.** If the clock is set back, a painter's paint doesn't refill until it reaches the time of their last stroke again. So someone who painted while it was a year ahead gets no more for a year. A strike doesn't wait for the clock.

History is kept until it's struck or undone, so the data folder keeps growing, by roughly 100 bytes a mark, and over 1 KB for each tile that's painted on.

This Python script enrolls a painter, draws a line and strikes it:

```python
import os, socket, struct

server = socket.create_connection(("127.0.0.1", 7000))
incoming = server.makefile("rb")

def receive(): return incoming.read(struct.unpack(">H", incoming.read(2))[0])
def text(value): return bytes([len(value)]) + value
def ask(body):
    server.sendall(struct.pack(">H", len(body)) + body)
    return receive()

server.sendall(b"PIX\x01")
receive()                                                # HELLO
moderator = os.environ["TOKEN"].encode()
ask(b"\x01" + text(moderator))                           # SIGN_IN
ann = ask(b"\x10" + text(b"ann"))[2:]                    # ENROLL
ask(b"\x01" + text(ann))
drawn = ask(struct.pack(">BB4H", 0x05, 12, 0, 0, 9, 4))  # LINE, in blue
print(struct.unpack(">xII", drawn))                      # (10, 4086): the cost, and the paint left
ask(b"\x01" + text(moderator))
struck = ask(struct.pack(">BQQ", 0x12, 0, 2**48) + text(b"ann"))  # STRIKE
print(struct.unpack(">xQ", struck))                      # (10,): the marks removed
```

## Limits on connections

The server has room for a connection for each MiB of its memory limit (`STET_MEMORY`, or else the container's or the machine's), or fewer if `ulimit -Hn` is low. It also sets 64 connections aside, for those that are arriving or being closed. They're on top of that room, unless `ulimit -Hn` is what limits it. Then they come out of it, but never take more than an eighth.

- *Onlookers*, who watch without signing in, may hold three quarters of that room, rounded down, for as long as they like. The rest is left for painters and moderators.
- A connection that's neither signed in nor watching after 10 seconds is closed. On a full server, the earliest such connection is closed sooner, to let a newcomer in.
- A painter's token may be signed in on 8 connections at once. A moderator's has no limit.

**On a busy server, moderators should stay signed in and watching.** No room is kept for them alone, so painters can take all that onlookers leave, and a silent connection is only kept open if it's watching. Replacing a painter's token doesn't close their connections. Those count as signed in, and can watch, until they send a stroke, UNDO or CHECK_PAINT.

There's no limit by address. A flood of new connections can still keep callers out, or push them out before they sign in, and is for a proxy or a firewall to stop.

## What's proved

A *stroke* is a dot, a line or a fill, and it leaves a *mark* on each pixel that it covers. The picture is saved and sent in square *tiles*. A strike is carried out in *batches* of a few strokes.

These limits apply to every rule below:
- The proofs are about the steps that do each job, such as drawing a stroke or counting marks. The code that joins those steps to a connection is mostly just tested: that each request reaches its step with the right fields, that the result is saved, and that the reply gives the step's answer. So is reading and writing the bytes.
- "Refused" doesn't include `unconfirmed` or `held_up`. The first means that saving failed, and the request may have been done. The second means that a strike is saved, and will finish once saving works.
- The proofs trust the store library, and don't rule out a panic.
- The rules for saved data are true of a new canvas and are kept by every change, but the server doesn't check that a data folder follows them.

**Every saved change,** including any kind that's added later (src/state.stet):
- Every pixel shows its latest surviving mark, or is blank if it has none.
- A mark is only added as part of a stroke that its painter pays for, at one unit a pixel.
- Apart from refilling with time, a painter's paint only changes when they pay for a stroke, and no painter is removed. So a new token or a strike hands out no paint.
- A mark is only removed if a saved strike covers it, or if all that's left of its stroke goes at once, with no change to other marks or to paint.
- A saved strike is never dropped, or altered to cover other marks.
- The tiles keep a record of every pixel that changes.

**Strokes:**
- A line covers the nearest pixel at each step, and a fill covers just the pixels of its start's color that are joined to it.
- A stroke is applied whole. Each of its pixels, and no other, takes its color, gets its painter's mark and costs one unit. A refused stroke changes nothing.
- Drawing succeeds just when the painter's token is current, the shape is within its limit, and they have the paint.
- With a replaced token, drawing, undoing and checking paint all fail as `bad_token`.
- However a painter times their strokes, paint comes back no faster than the refill rate, by the server's clock.

**Undoing:**
- UNDO removes all that's left of its stroke in one change, and no other mark. That a crash keeps a change whole or not at all is only tested.
- It never removes another painter's mark, or changes a pixel whose latest mark is someone else's.
- It never changes anyone's paint.
- It only takes back the last stroke that got DRAWN on its connection. The connection forgets that stroke when it's undone, the connection's token changes, or saving a later stroke fails in a way that may have kept it. No other failure or refusal makes it forget. That those are just the strokes that get `unconfirmed` is only tested.
- OK is only sent once the undoing has succeeded. That every painter with a current token and a stroke to undo gets OK is only tested.

**Strikes:**
- A strike removes only its painter's marks, from its span, that were made before it began. So it never changes a pixel whose latest mark is someone else's.
- It never removes a mark or changes a pixel outside its area.
- Each batch counts just the marks that it removes, so none is counted twice. That STRUCK gives their total is only tested.
- Each batch finishes the strike, or gets past another stroke from before it began. So a vandal can't keep it going by painting more.
- By the time that the moderator is sent STRUCK, none of the marks that the strike covers is left.

**Surveys and previews:**
- If nothing else is painted, undone or struck in between, a strike leaves exactly the colors that its preview showed, and removes the number of marks that both the preview and a survey gave.
- A survey lists at most 100 painters, starting after a given name. It skips nobody who has marks in its area and span, but stops when it has 100.
- Both read an area one column of pixels at a time. That they read every column, all from one moment, is only tested.

**Viewers,** if they're truthful about which tiles they have:
- An update brings the viewer's copy of a tile fully up to date, however old it is.
- If the viewer has dropped that copy by the time that the update arrives, or has some other one, the update is either ignored or brings that fully up to date. It's never half applied.
- An update is the changed pixels or the whole tile, whichever the server works out to be smaller. That it works out their sizes correctly is only tested.
- Catching up sends an update for every tile in view that needs one, provided that the index of changed tiles misses none. That index is only tested, and so is when a connection catches up.

**Roles and secrets:**
- Only a connection that's signed in as a moderator can strike, enroll, replace a token, inspect, survey or preview.
- Enrolling a name that's taken is refused, and changes nothing. Neither enrolling nor paying for a stroke stops any token from working. A token is only replaced when a moderator sends REPLACE_TOKEN with that painter's name.
- A connection only becomes a painter's or a moderator's by giving their token. Checking a moderator's token is left to the library.
- Given the same picture, the answer to CHECK_PAINT, a stroke or UNDO doesn't depend on who painted it, or on other painters' tokens. Nor does a refusal.
- A stroke leaves each tile the same whoever draws it, and updates are made from the picture alone.
- Timing isn't covered, and **the shape of what was struck or undone isn't secret.** Onlookers may see which pixels changed, even afterward, trace the shape and guess its size, but never get a name.

**Places,** which are how connections are limited:
- Each onlooker holds one of the onlookers' places, each painter's connection holds one of its token's 8, and no other connection holds any.
- No more places are held than the limits allow, so onlookers never have all the room. A place is only refused if one more would be too many.
- Giving a place back frees that one and no other.
- A refused request leaves its caller signed in and watching as they were, except that `malformed` and `bad_token` close the connection.
- Nobody needs a free place to pan, to watch while signed in, to repeat their SIGN_IN or to sign in as a moderator.

**Seats,** which share out the server's room:
- No more seats are held than there's room for.
- A newcomer is only refused a seat if every one is *settled*, and a settled seat is never taken away. That a connection settles its seat just when it signs in or watches is only tested.
- A newcomer only takes someone's seat if none is free, and then takes just the earliest that isn't settled.
- Giving a seat back frees that one and no other.

## What's only tested

- That the limits go by the server's real room, and that a place is given back when its connection signs in or ends, and a seat when it ends. Random crowds are compared with a plain model.
- The 10 seconds, that a connection is closed when it loses its seat, and that a moderator really gets in past a full audience and strangers.
- The bytes on the wire, the list that INSPECT gives, and a survey's `more`, `showing` and times.
- That the index finds the changed tiles, and that a connection sends its updates promptly and before each reply. Random runs compare strokes, undos, strikes, surveys, previews and viewers with a plain model, and have a viewer pan and drop tiles while updates are on their way. Other tests have one stop reading while others paint and strike.
- That nothing else tells an outsider a secret. One scene is played with different painters and tokens, and a visitor and a painter have to be sent the same. Another looks for tokens in the log and on the disk.
- Callers who act at the same time, and that others can paint during a large survey or strike.
- That UNDO is refused on a full disk.
- That a small strike is answered at once, on a busy canvas and just after startup.
- That a strike gets `held_up` just when its saves have failed for 10 seconds, and never gets a second reply.
- That confirmed work survives crashes, power failures and a bad disk, and that a strike's batches are run to the end, even after an interruption, on a full disk or with the clock set back.

test/run.stet sends the largest requests to the built server. It serves on one core. When we measured it, the largest fill took 20 ms and the largest view 50 ms. Undoing the largest stroke took 50 to 140 ms, which other painters had to wait for. A strike of a million marks took 25 to 60 s and about 100 MB, and other painters waited 50 to 400 ms a stroke meanwhile. A painter who sent refused fills on all 8 connections slowed another's dots to 5 ms each. Beside 11,202 onlookers, a moderator connected, signed in and had an empty strike answered in 50 ms.

A survey of two million marks took 1 to 2 s, and other painters waited under 30 ms a stroke, or up to 120 ms beside 40 such surveys. The largest preview took 40 ms, with a mark on every pixel. Striking a million marks from an area took 55 s, with waits of about 50 ms. It reads all of the painter's strokes in the span, so a short span is quicker. A strike of either kind that emptied a solid block of a million marks, right beside others, held painters up once for 2 to 3 s, in the store's own work.

## The code

| In src/ | Job |
|-|-|
| main, talk, protocol, refusal | Startup, connections and bytes |
| seats | Lets a newcomer in, in place of a stranger if need be |
| places | Limits the onlookers' connections, and each painter's |
| striker | Runs the strikes' batches in the background, and knows which are held up |
| drawing, strikes, view | Painting, undoing, striking and watching, with no waits |
| survey, preview | Who painted an area, and what striking it would leave |
| state, painters, picture, history | The saved tables. Tiles and marks are on disk |
| geometry, shapes, paint, tile | Places, lines and fills, allowances, and one tile |
| counts | Proofs about how many marks a strike covers. It never runs |
| secrets | Proofs that replies keep the secrets. It never runs |
