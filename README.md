# Community Pixel Canvas

This is a TCP server on which an online community paints one shared picture, 65,536 pixels each way, in 16 colors.

- Anyone can watch a rectangle of the picture, and is sent its changes.
- Painters send dots, lines and flood fills, which are all called *strokes*. They pay for each pixel from an allowance of paint that slowly refills. They can undo their last stroke, but don't get its paint back.
- Moderators enroll painters, since a new name is a new allowance. They can also replace a painter's token, see who painted a pixel or survey a whole area, and *strike* a vandal's work over a span of time. A strike covers the whole canvas, or just one area, which they can preview first.

A stroke leaves a *mark* on each pixel that it covers. The server keeps the marks that get painted over, so a strike can show what was beneath.

[PROTOCOL.md](PROTOCOL.md) describes the binary protocol, and [NOTES.md](NOTES.md) lists the rules.

## Trying it

Build the server, and start it with one moderator:

    stet build
    export TOKEN=$(python3 -c 'import secrets; print(secrets.token_hex(16))')
    MODERATORS=mod:$TOKEN tmp/main --listen 127.0.0.1:7000 &

Save this script as tmp/example.py. It enrolls a new painter, who draws a line. The moderator then strikes it, while an onlooker watches.

```python
import os, secrets, socket, struct

def text(value): return bytes([len(value)]) + value

class Client:
    def __init__(self, token=None):
        self.socket = socket.create_connection(("127.0.0.1", 7000))
        self.incoming = self.socket.makefile("rb")
        self.tile = [0] * 1024  # the canvas's top left 32 by 32 pixels
        self.socket.sendall(b"PIX\x01")
        self.receive()  # HELLO
        if token: self.ask(b"\x01" + text(token))  # SIGN_IN

    def receive(self):
        frame = self.incoming.read(struct.unpack(">H", self.incoming.read(2))[0])
        if frame[0] == 0x82: raise SystemExit(f"refused, for reason {frame[1]}")
        if frame[0] == 0xA0:  # PIXELS
            for (pixel,) in struct.iter_unpack(">H", frame[21:]): self.tile[pixel // 16] = pixel % 16
        if frame[0] == 0xA1:  # TILE
            self.tile = [color for pair in frame[13:] for color in divmod(pair, 16)]
        return frame

    def ask(self, request):
        self.socket.sendall(struct.pack(">H", len(request)) + request)
        while (frame := self.receive())[0] >= 0xA0: pass  # Updates come before the reply.
        return frame

    def show(self):
        self.ask(struct.pack(">B4H", 0x03, 0, 0, 6, 3))  # WATCH
        for y in range(3): print("".join(".123456789abcdef"[self.tile[y * 32 + x]] for x in range(6)))

moderator, onlooker = Client(os.environ["TOKEN"].encode()), Client()
name = b"guest-" + secrets.token_hex(4).encode()  # A name can only be enrolled once.
painter = Client(moderator.ask(b"\x10" + text(name))[2:])  # ENROLL

drawn = painter.ask(struct.pack(">BB4H", 0x05, 12, 0, 0, 5, 2))  # LINE, in color 12
print("The line cost %d, leaving %d." % struct.unpack(">xII", drawn))
onlooker.show()

struck = moderator.ask(struct.pack(">BQQ", 0x12, 0, 2**48) + text(name))  # STRIKE, for all time
print("The strike removed %d marks." % struct.unpack(">xQ", struck))
onlooker.show()
```

Once the server says that it's listening, run `python3 tmp/example.py` in the same shell, as often as you like. It prints this:

```text
The line cost 6, leaving 4090.
cc....
..cc..
....cc
The strike removed 6 marks.
......
......
......
```

`kill %%` then stops the server.

## Running a server

`MODERATORS` is a list of `name:token`, with commas between. A painter holds up to `--paint 4096` pixels' worth of paint, and gets one back every `--refill 1s`, which has to be a whole number of milliseconds. The server doesn't encrypt, so on a public network put a TLS proxy in front of it.

The picture is saved in the folder that `DATA` names, or else in data/. History is kept until it's struck or undone, so the folder keeps growing, by roughly 100 bytes a mark, and over 1 KB for each tile of 32 by 32 pixels that's painted on.

**Keep the server's clock right.** If it's set back, a painter's paint doesn't refill until it reaches the time of their last stroke again. So someone who painted while it was a year ahead gets no more for a year. A strike doesn't wait for the clock.

The server uses one core. When we measured it, the largest fill, view, preview and UNDO each took under 150 ms, and a survey of two million marks took 1 to 2 s. A strike of a million marks took up to a minute and about 100 MB. Other painters waited up to 400 ms a stroke meanwhile, and at worst once for 3 s. A strike reads all of its painter's strokes in its span, so a short span is quicker.

### Limits on connections

The server has room for a connection for each MiB of its memory limit (`STET_MEMORY`, or else the container's or the machine's), or fewer if `ulimit -Hn` is low. It also sets 64 connections aside, for those that are arriving or being closed. They're on top of that room, unless `ulimit -Hn` is what limits it. Then they come out of it, but never take more than an eighth.

- *Onlookers*, who watch without signing in, may hold three quarters of that room, rounded down, for as long as they like. The rest is left for painters and moderators.
- A *stranger*, who is neither signed in nor watching, is closed after 10 seconds. On a full server, the earliest stranger is closed sooner, to let a newcomer in.
- A painter's token may be signed in on 8 connections at once. A moderator's has no limit.

**On a busy server, moderators should stay signed in and watching.** No room is kept for them alone, so painters can take all that onlookers leave, and a silent connection is only kept open if it's watching. Replacing a painter's token doesn't close their connections. Those count as signed in, and can watch, until they send a stroke, UNDO or CHECK_PAINT.

There's no limit by address. A flood of new connections can still keep callers out, or push them out before they sign in, and is for a proxy or a firewall to stop.

## What's proved

`stet prove` proves the rules below for every input. Read them with [the limits of the proofs](#the-limits-of-the-proofs) and [what's only tested](#whats-only-tested).

### The promises in SPEC.md

1. **A fill is applied whole or refused whole,** and so is any other stroke. Each of its pixels, and no other, takes its color, gets its painter's mark and costs one unit. A refused stroke changes nothing.
2. **Nobody spends more paint than they have.** A mark is only added as part of a stroke that its painter pays for. However they time their strokes, paint comes back no faster than the refill rate, by the server's clock.
3. **A strike never disturbs a pixel that someone else painted afterward.** It removes only its painter's marks, from its span and its area, that were made before it began. It changes no pixel outside that area, or whose latest mark is someone else's.
4. **Each pixel shows its latest surviving mark,** or is blank if it has none. By the time that a moderator is sent STRUCK, none of the marks that the strike covers is left.
5. **Panning back to a tile brings it fully up to date,** however old the viewer's copy is. That holds if the viewer is truthful about which tiles they have, and the index of changed tiles misses none.
6. **An update is the changed pixels or the whole tile,** whichever the server works out to be smaller.

### The other rules

**Every saved change,** including any kind that's added later, follows the rules in src/state.stet. Each pixel goes on showing its latest surviving mark, no mark is added for free, and the tiles keep a record of every pixel that changes. Apart from refilling, a painter's paint only changes when they pay for a stroke, and no painter is removed, so a new token, a strike or an UNDO hands out no paint. A mark is only removed if a saved strike covers it, or if all that's left of its stroke goes at once, with no change to other marks or to paint. A saved strike is never dropped, or altered to cover other marks.

**Drawing** succeeds just when the painter's token is current, the shape is within its limit, and they have the paint. A line covers the nearest pixel at each step, and a fill covers just the pixels of its start's color that are joined to it. With a replaced token, drawing, undoing and checking paint all fail as `bad_token`.

**UNDO** removes all that's left of its stroke in one change, and OK is only sent once that has succeeded. It never removes another mark, changes anyone's paint, or changes a pixel whose latest mark is someone else's. It only takes back the last stroke that got DRAWN on its connection. The connection forgets that stroke just when it's undone, the connection's token changes, or saving a later stroke fails in a way that may have kept it.

**A strike** is carried out in *batches* of a few strokes. Each batch counts just the marks that it removes, so none is counted twice. Each also finishes the strike, or gets past another stroke from before it began, so a vandal can't keep it going by painting more.

**A preview comes true.** If nothing else is painted, undone or struck in between, a strike leaves exactly the colors that its preview showed, and removes the number of marks that both the preview and a survey gave. A survey lists painters from after a given name, and skips nobody who has marks in its area and span, but stops when it has 100.

**An update is never half applied.** If a truthful viewer has dropped their copy of the tile by the time that it arrives, or has some other one, it's either ignored or brings that fully up to date.

**Only a moderator** can strike, enroll, replace a token, inspect, survey or preview. A connection only becomes a painter's or a moderator's by giving their token. Enrolling a name that's taken is refused, and changes nothing. Neither enrolling nor paying for a stroke stops any token from working, and a token is only replaced when a moderator sends REPLACE_TOKEN with that painter's name.

**Painters and viewers aren't told who painted.** Given the same picture, the answer to CHECK_PAINT, a stroke or UNDO doesn't depend on who painted it, or on other painters' tokens. Nor does a refusal. A stroke leaves each tile the same whoever draws it, and updates are made from the picture alone.

**Places** limit the onlookers and each token. Each onlooker holds one of the onlookers' places, each painter's connection holds one of its token's 8, and no other connection holds any. A place is refused just when one more would be too many, so onlookers never have all the room. Nobody needs a free one to pan, to watch while signed in, to repeat their SIGN_IN or to sign in as a moderator. A refused request leaves its caller signed in and watching as they were, except that `malformed` and `bad_token` close the connection.

**Seats** share out the server's room, and no more are held than there's room for. A newcomer is only refused a seat if every one is *settled*, and a settled seat is never taken away. A newcomer only takes someone's seat if none is free, and then takes just the earliest that isn't settled. Giving back a seat or a place frees that one and no other.

### The limits of the proofs

- The proofs are about the steps that do each job, such as drawing a stroke or counting marks, and mostly not about the code that joins those steps to a connection.
- "Refused" doesn't include `unconfirmed` or `held_up`. The first means that saving failed, and the request may have been done. The second means that a strike is saved, and will finish once saving works.
- The proofs trust the store library, leave checking a moderator's token to a library too, and don't rule out a panic.
- The rules for saved data are true of a new canvas and are kept by every change, but the server doesn't check that a data folder follows them.
- The proofs of secrecy don't cover timing, and **the shape of what was struck or undone isn't secret.** Onlookers may see which pixels changed, even afterward, trace the shape and guess its size, but never get a name.

## What's only tested

`stet test --scripts` runs the tests. Random runs compare strokes, undos, strikes, surveys, previews, viewers and crowds with plain models, and test/run.stet sends the largest requests to the built server. These things are tested, and not proved:

- **Requests.** The bytes are read and written correctly, each request reaches its step with the right fields, the result is saved, and the reply gives the step's answer. Callers can act at the same time, and others can paint during a large survey or strike.
- **Crashes.** Confirmed work survives crashes, power failures and a bad disk, and a crash keeps a change whole or not at all.
- **Viewers.** The index finds the changed tiles, and the sizes of the two kinds of update are worked out correctly. A connection sends its updates promptly and before each reply. That's tried with viewers who pan and drop tiles while updates are on their way, or who stop reading.
- **UNDO.** Every painter with a current token and a stroke to undo gets OK, but on a full disk UNDO is refused. The failed strokes that make a connection forget its last one are just those that get `unconfirmed`.
- **Strikes.** The batches are run to the end, even after an interruption, on a full disk or with the clock set back, and STRUCK gives their total. A small strike is answered at once, on a busy canvas and just after startup. A strike gets `held_up` just when its saves have failed for 10 seconds, and never gets a second reply.
- **Reading marks.** A survey or a preview reads every column of its area, all from one moment. INSPECT's list is right, and so are a survey's `more`, `showing` and times.
- **Secrets.** Nothing else tells an outsider a secret. One scene is played with different painters and tokens, and a visitor and a painter have to be sent the same. Another looks for tokens in the log and on the disk.
- **Connections.** The limits go by the server's real room. A connection settles its seat just when it signs in or watches, and is closed if it loses its seat or is still a stranger after 10 seconds. A place is given back when its connection signs in or ends, and a seat when it ends. A moderator really gets in past a full audience and strangers.

## The code

| In src/ | Job |
|-|-|
| main | Startup, and the listener's settings |
| talk, protocol, refusal | A connection's life and deadlines, and its bytes |
| session, roles | A caller's role and view, and the answer to each request |
| requests, updates | Each request's work on the database, and sending viewers their updates |
| room, seats, places | The limits on connections. room.stet says how they relate |
| striker | Runs the strikes' batches in the background, and knows which are held up |
| drawing, strikes, view | Painting, undoing, striking and watching, with no waits |
| removal | What UNDO and strikes share |
| survey, preview | Who painted an area, and what striking it would leave |
| state, painters, picture, history | The saved tables. Tiles and marks are on disk |
| geometry, shapes, paint, tile | Points and areas, lines and fills, allowances, and one tile |
| counts | Proofs about how many marks a strike covers. It never runs |
| secrets | Proofs that replies keep the secrets. It never runs |
| scenes/ | Tests of the running server, in a file for each subject |
