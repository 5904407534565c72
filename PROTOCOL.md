# The protocol

A client connects over TCP and sends the four bytes `50 49 58 01` ("PIX", and the version). The server answers HELLO. After that, both sides send *frames*: a `u16` size, and then a body of that many bytes, whose first byte is its kind.

Numbers are unsigned and big-endian. A `text` is a `u8` size and then that many bytes of UTF-8. A `time` is a `u64` of milliseconds since 1970, by the server's clock.

Each request gets one reply, in order, and a client needn't wait for it before sending the next.

## Limits on connections

A connection that's neither signed in nor watching 10 seconds after it was let in is closed, whatever it has sent. One that's silent for five minutes is closed too, unless it's watching. A frame that's begun must arrive within 30 seconds, or its connection is closed, even if it's signed in or watching. No frame says why.

When the server is full, a newcomer takes the room of the earliest connection that's neither signed in nor watching. That one is closed, whatever it has sent, and with no frame to say why. So send SIGN_IN or WATCH together with the greeting. If there's no such connection, the newcomer is sent REFUSED with `try_later` in place of HELLO, and is closed. There's no limit by address.

An *onlooker* is a connection that's watching and isn't signed in. Onlookers may hold three quarters of the connections that the server has room for, rounded down. A WATCH that would make one too many is refused as `try_later`, and its connection stays open, so that it can sign in. Someone who's already watching can always pan, and a signed-in caller can always watch. An onlooker's place is freed when it signs in, or its connection ends.

A painter's token may be signed in on 8 connections at once. One more SIGN_IN is refused as `try_later`, and leaves its connection open and as it was. Signing in again with the same token on the same connection takes no second place. A place is freed when its connection signs in with another token, or ends. A new token starts with all 8 places, and a moderator's has no limit.

## The canvas

The canvas is 65,536 pixels each way. A `point` is `x: u16, y: u16`, from the top left. An `area` is `corner: point, width: u16, height: u16`, and means exactly those pixels, and not whole tiles. It has to be on the canvas, and 1 to 2,048 pixels each way, or 1 to 256 for PREVIEW.

A `color` is a `u8` from this palette, and a pixel with no marks has color 0.

| 0 | 1 | 2 | 3 | 4 | 5 | 6 | 7 |
|-|-|-|-|-|-|-|-|
| `ffffff` | `d8d8d8` | `808080` | `1c1c1c` | `ffa8c8` | `d82020` | `f08c18` | `8c5a32` |

| 8 | 9 | 10 | 11 | 12 | 13 | 14 | 15 |
|-|-|-|-|-|-|-|-|
| `f4dc28` | `98dc50` | `209c38` | `58d8e0` | `2080d0` | `2028a8` | `c078e0` | `701888` |

## Requests

| Kind | Name | Fields | Who may send it | Reply |
|-|-|-|-|-|
| `01` | SIGN_IN | `token: text` | anyone | OK |
| `02` | CHECK_PAINT | | a painter | PAINT |
| `03` | WATCH | `corner: point`, `width: u16`, `height: u16`, and then to the end of the frame: `held: tile` | anyone | OK |
| `04` | DOT | `color`, `point` | a painter | DRAWN |
| `05` | LINE | `color`, `from: point`, `to: point` | a painter | DRAWN |
| `06` | FILL | `color`, `start: point`, `limit: u16` | a painter | DRAWN |
| `07` | UNDO | | a painter | OK |
| `10` | ENROLL | `name: text` | a moderator | ENROLLED |
| `11` | INSPECT | `point` | a moderator | MARKS |
| `12` | STRIKE | `from: time`, `until: time`, `painter: text` | a moderator | STRUCK |
| `13` | SURVEY | `area`, `from: time`, `until: time`, `after: text` | a moderator | SURVEYED |
| `14` | PREVIEW | `area`, `from: time`, `until: time`, `painter: text` | a moderator | PREVIEWED |
| `15` | STRIKE_AREA | `area`, `from: time`, `until: time`, `painter: text` | a moderator | STRUCK |
| `16` | REPLACE_TOKEN | `name: text` | a moderator | ENROLLED |

- **SIGN_IN** makes the connection a painter's or a moderator's, in place of what it was.
- **CHECK_PAINT** asks how much paint the painter has. They start with HELLO's `capacity`, and get a unit back every `refill_ms`, up to that much.
- **WATCH** subscribes to every tile that a rectangle touches, in place of the last rectangle. It has to be on the canvas, and 1 to 2,048 pixels each way.
- **DOT** is the smallest *stroke*. A stroke leaves a *mark* on each pixel that it covers, and costs a unit of paint for each, even where the pixel already has that color.
- **LINE** is a stroke of up to 4,096 pixels. It has the nearest pixel at each step along its longer side, including both ends, and a tie goes to the higher coordinate.
- **FILL** is a stroke over the pixels of `start`'s color that are joined to it by their sides. It's refused if there are more of them than `limit`, which is from 1 to 4,096.
- **UNDO** takes back the last stroke that was accepted on this connection, or whatever strikes have left of it. Its marks are gone for good, and each of its pixels shows its latest surviving mark. That's the color that it had just before the stroke, unless it has been painted over since, or the mark beneath has been struck or undone. UNDO costs no paint and gives none back. It goes back one step only, and has no time limit. The stroke is forgotten once it's undone, the connection ends, the connection signs in with a different token, or a later stroke gets `unconfirmed`. No other refusal does that, so an UNDO that got `unconfirmed` can be sent again. A replaced token gets `bad_token`, even with nothing to undo. On a full disk, it's refused as a stroke is.
- **ENROLL** adds a painter, whose name is 1 to 32 of `a-z`, `0-9`, `_` and `-`. A name that's already enrolled gets `name_taken`. So may an ENROLL that's sent again after `unconfirmed` or a lost reply, and REPLACE_TOKEN then gives the newcomer a token.
- **REPLACE_TOKEN** gives an enrolled painter a new token, and the old one stops working, even on open connections. Their paint and their marks stay as they were.
- **INSPECT** lists a pixel's latest 100 marks, with the latest first.
- **STRIKE** removes the marks that a painter has made so far in a span, which includes both of its ends. For all time, use 0 to 2^48. Each pixel then shows its latest surviving mark. The reply comes when the strike is finished. A large one goes a few strokes at a time, and carries on after a disconnection or a restart. If failed saves keep it from making any progress for 10 seconds, the reply is `held_up`, and the connection goes on to its next request. The strike finishes by itself once saving works, with no second reply. One that's merely long or slow still gets STRUCK.
- **SURVEY** lists the painters who have surviving marks in the area and the span, covered or not. It gives the first 100 whose names come after `after` in byte order, and `more` is 1 if others follow, or else 0. `after` is empty or any valid name, enrolled or not. For each painter, `marks` is how many such marks they have, `showing` is how many of those are their pixel's latest surviving mark, of any painter or time, and `first` and `last` are the lowest and highest of those marks' times.
- **PREVIEW** shows what a STRIKE_AREA with the same fields would do: how many marks it would remove, and the color that each pixel of the area would then show. That holds if nothing is painted, undone or struck in between.
- **STRIKE_AREA** is a STRIKE that removes only the marks inside the area. A line or a fill that crosses the edge keeps its marks outside, with their time and their place among other marks, and a later strike of either kind can remove them. Each removed mark is counted in just one STRUCK, even if strikes overlap or run together.

SURVEY and PREVIEW change nothing, and no viewer is sent anything for them. Each reply describes the canvas at one moment, which includes everything that was confirmed before the request. Marks that an unfinished strike hasn't yet removed still count.

## Replies

| Kind | Name | Fields |
|-|-|-|
| `80` | HELLO | `capacity: u32`, `refill_ms: u32`, `epoch: u64` |
| `81` | OK | |
| `82` | REFUSED | `reason: u8` |
| `83` | PAINT | `available: u32` |
| `84` | DRAWN | `cost: u32`, `paint_left: u32` |
| `90` | ENROLLED | `token: text` |
| `91` | MARKS | to the end of the frame: `time`, `color`, `painter: text` |
| `92` | STRUCK | `marks_removed: u64` |
| `93` | SURVEYED | `more: u8`, and then to the end of the frame: `marks: u64`, `showing: u32`, `first: time`, `last: time`, `painter: text` |
| `94` | PREVIEWED | `marks: u64`, and then the area's colors in reading order: two in each byte, the first in the high four bits. Rows aren't padded, and an odd count ends with four zero bits |

| Reason | Name | Meaning |
|-|-|-|
| 1 | malformed | That wasn't a greeting or a request. The server closes the connection. |
| 2 | bad_token | The token is wrong, or has been replaced. The server closes the connection. |
| 3 | forbidden | The connection isn't signed in with the role that the request needs. |
| 4 | out_of_range | A field has a value that isn't allowed. |
| 5 | try_later | The server is full, a limit on connections has been reached, or the disk is failing. |
| 6 | unconfirmed | Saving failed, and the request was either done whole or not at all. |
| 7 | no_paint | The stroke needs more paint than the painter has. |
| 8 | too_large | The line or the fill has more pixels than its limit. |
| 9 | no_such_painter | Nobody is enrolled with that name. |
| 10 | nothing_to_undo | The connection has no stroke to take back. |
| 11 | name_taken | Someone is already enrolled with that name. |
| 12 | held_up | The strike is saved and may be partly done, but failed saves have stopped it for 10 seconds. |

A refused request changes nothing, unless the reason is `unconfirmed` or `held_up`.

## Updates

The picture is sent in tiles of 32 by 32 pixels. A `tile` is `column: u16, row: u16, version: u64`. A tile that the client doesn't have counts as blank, with version 0.

Updates aren't replies, and may come at any time. The server sends whichever of these is smaller:

| Kind | Name | Fields |
|-|-|-|
| `a0` | PIXELS | `tile`, `base: u64`, and then a `u16` for each changed pixel: `(y * 32 + x) * 16 + color`, with x and y inside the tile |
| `a1` | TILE | `tile`, and then 512 bytes: two colors in each, in reading order, the first in the high four bits |

Apply each update, and keep its version with the tile. Ignore a PIXELS whose `base` is above the version that you have. That only happens if you dropped the tile while the update was on its way.

To pan, send another WATCH, and list the tiles in the new rectangle that you have. You're sent what has changed in those, and everything in the others. You may drop any tile that's out of view. Tiles can be kept for a later connection too, but only if its HELLO has the same `epoch`.

When any reply arrives, the tiles in view include every change that was confirmed before it was requested, and the request's own. Otherwise, updates come at most 20 times a second, and a client that reads slowly skips ahead. A stroke that crosses tiles arrives as an update for each.
