# Community Pixel Canvas

A TCP server for one shared picture, 65,536 pixels each way, in 16 colors. Anyone can watch a rectangle of it. Painters send dots, lines and flood fills, and pay for each pixel from an allowance that slowly refills. Moderators enroll painters, see who painted a pixel, and strike a vandal's work over a span of time. [PROTOCOL.md](PROTOCOL.md) describes the binary protocol.

## Running it

    stet build
    export TOKEN=$(python3 -c 'import secrets; print(secrets.token_hex(16))')
    MODERATORS=mod:$TOKEN tmp/main --listen 127.0.0.1:7000 &

`MODERATORS` is a list of `name:token`, with commas between. The picture is saved in the folder that `DATA` names, or else in data/. A painter holds up to `--paint 4096` pixels' worth of paint, and gets one back every `--refill 1s`. The server doesn't encrypt, so on a public network put a TLS proxy in front of it.

This Python script enrolls a painter, draws a line and strikes it:

```python
import os, socket, struct

server = socket.create_connection(("127.0.0.1", 7000))
incoming = server.makefile("rb")

def receive(): return incoming.read(struct.unpack(">H", incoming.read(2))[0])
def text(value): return bytes([len(value)]) + value
def ask(body):
    server.sendall(struct.pack(">H", len(body)) + body)
    return receive()

server.sendall(b"PIX\x01")
receive()                                                # HELLO
moderator = os.environ["TOKEN"].encode()
ask(b"\x01" + text(moderator))                           # SIGN_IN
ann = ask(b"\x10" + text(b"ann"))[2:]                    # ENROLL
ask(b"\x01" + text(ann))
drawn = ask(struct.pack(">BB4H", 0x05, 12, 0, 0, 9, 4))  # LINE, in blue
print(struct.unpack(">xII", drawn))                      # (10, 4086): the cost, and the paint left
ask(b"\x01" + text(moderator))
struck = ask(struct.pack(">BQQ", 0x12, 0, 2**48) + text(b"ann"))  # STRIKE
print(struct.unpack(">xQ", struck))                      # (10,): the marks removed
```

## What's proved

These take the store library's word for what its tables do.

- Every pixel shows its latest surviving mark, or is blank if it has none. That's true of a new canvas, and every saved change keeps it true.
- A strike removes no other painter's mark, and never changes a pixel whose latest mark is someone else's.
- A refused stroke changes nothing: not a pixel, not the history, and not anyone's paint.
- A stroke never costs more paint than its painter has, and they lose just its cost. No timing of strokes refills an allowance faster than the ration.
- A tile's update brings any earlier copy of that tile fully up to date, and is the smaller of its changed pixels and the whole tile.

## What's only tested

- Which pixels a line or a fill covers, and that all of them are painted, at one unit each.
- That a strike removes all of its painter's marks in the span, and none of theirs outside it.
- Finding the tiles that a viewer needs as they watch and pan, and the bytes on the wire, including an update's `base`. Random runs compare these, and the two points above, with a plain model.
- Who may do what, that a new token gives no new paint, and callers who act at the same time.
- That confirmed work survives crashes, power failures and a bad disk, and that an interrupted strike is finished.

test/run.stet sends the largest requests to the built server. It serves on one core. When we measured it, the largest fill took 20 ms and the largest view 50 ms. A strike of a million marks took 25 s and about 100 MB, and other painters waited about 50 ms a stroke meanwhile.

## The code

| In src/ | Job |
|-|-|
| main, talk, protocol, refusal | Startup, connections and bytes |
| drawing, strikes, view | Painting, striking and watching, with no waits |
| state, painters, picture, history | The saved tables. Tiles and marks are on disk |
| geometry, shapes, paint, tile | Places, lines and fills, allowances, and one tile |
