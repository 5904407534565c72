// Tests that outsiders learn nothing of tokens, or of who painted.
import codec
import server/scenarios { checkpoint, close, count_writes_containing, set_disk_fault, start }
import /test/support/client { Message }
import ./helpers {
  connect, connect_as, corner, enroll, fence, moderator_token, receive, replace_token, send,
  send_last, with_server,
}

with scenarios

// Plays a scene on a new canvas, where `under` and then `over` paint, and `over`'s latest line is
// struck. Returns all that a visitor and another painter are sent, apart from the greeting.
fn seen_by_outsiders(world: Str, under: Str, over: Str) -> List<Message> {
  start(["DATA={world}"])
  close("mod")
  connect_as("mod", moderator_token)
  (visitor, cy, first, second) = ("{world}-visitor", "{world}-cy", "{world}-1", "{world}-2")
  token = enroll(under)
  connect_as(first, token)
  connect_as(second, if over == under { token } else { enroll(over) })
  connect_as(cy, enroll("cy"))
  connect(visitor)

  probes = concat([
    client.inspect(0, 0),
    client.inspect(63, 63),
    client.strike_everything("ann"),
    client.survey(corner),
    client.preview("ann", corner),
    client.strike_area("ann", corner),
    client.enroll("ann"),
    client.replace_token("ann"),
    client.check_paint(),
    client.undo(),  // The second time, this takes back a dot from under the others' marks.
    client.fill(4, 0, 0, 1),  // The refusals come first, while the others' marks are on top.
    client.line(4, 0, 0, 200, 0),
    client.dot(4, 3, 0),
    client.fill(4, 0, 0, 6),
    client.watch(corner),
  ])

  var seen = send(visitor, probes) + send(cy, probes)
  expect send(first, fence(3) + client.fill(5, 0, 0, 6)) is [:drawn(..), :drawn(..)]
  seen.append(receive(visitor) + receive(cy))
  expect send(second, client.line(9, 0, 0, 40, 0)) is [:drawn(..)]
  seen.append(send(visitor, probes) + send(cy, probes))

  [:marks([mark])] = send("mod", client.inspect(40, 0)) else panic("there's one mark")
  expect mark.painter == over
  expect send("mod", client.strike(over, mark.time, mark.time)) == [:struck(41)]
  seen + send(visitor, probes) + send(cy, probes) + send_last(visitor, client.sign_in("ann"))
}

test "an outsider is sent the same, whoever painted and whatever the tokens are" {
  with_server(() => {
    (under, over) = each(("bob", "ann"), ("ann", "ann"), ("a-much-longer-name", "z"))
    expect seen_by_outsiders("one", "ann", "bob") == seen_by_outsiders("two", under, over)
  })
}

test "a token is never logged or saved, even when it's refused or the disk fails" {
  with_server(() => {
    since = checkpoint()
    (replaced, token) = (enroll("annabel"), replace_token("annabel"))
    connect_as("ann", token)
    expect send("ann", client.dot(1, 0, 0)) is [:drawn(..)]
    expect send("mod", client.sign_in(moderator_token)) == [:ok]
    connect("stranger")
    expect send_last("stranger", client.sign_in(replaced)) == [:refused("bad_token")]
    set_disk_fault(:full)
    expect send("ann", client.dot(1, 0, 0)) == [:refused("try_later")]

    // The name shows that these checks can find a text.
    expect since.places_reached("annabel") == [:log] and count_writes_containing("annabel") > 0
    for secret in [replaced, token, moderator_token] {
      expect since.places_reached(secret) == [] and count_writes_containing(secret) == 0
    }
  })
}

test "each token is 16 new random bytes" {
  with_server(() => {
    tokens = [enroll("ann"), replace_token("ann"), enroll("bob")]
    start(["DATA=other"])
    close("mod")
    connect_as("mod", moderator_token)
    expect Set.of(tokens[..] + [enroll("ann")]).size == 4
    expect tokens.all(token => codec.from_hex(token)?.size == 16)
  })
}
