// Tests the limits on connections, by crowding the server.
import fake_net
import tasks
import server/scenarios { checkpoint, move_clock, port, set_disk_fault, wait }
import /test/support/caller { Caller }
import /test/support/client { Message, Rectangle }
import ./helpers {
  arguments, connect, corner, moderator_token, send, send_last, signed_in, start_server, Tokens,
}

with scenarios

const try_later: Message = :refused("try_later")

// Runs `scenario` on a fresh server with room for that many connections, where ann and bob are
// enrolled and nobody is connected.
fn with_room(room: Int, scenario: fn(Tokens)) {
  start_server(arguments(paint: none, refill: 1h), room, () => {
    scenario(Tokens { ann: new_token(client.enroll("ann")), bob: new_token(client.enroll("bob")) })
  })
}

// Has a moderator connect, ask for a painter's token and leave.
fn new_token(request: List<u8>) -> Text {
  var moderator = signed_in(moderator_token)
  :enrolled(token) = moderator.ask(request) else panic("no token was given")
  leave(moderator, :hang_up)
  token
}

type Ending = hang_up | reset | half_a_frame | malformed_frame | wrong_token

// Ends a connection, and gives the server time to notice.
fn leave(take caller: Caller, ending: Ending) {
  match ending {
    :hang_up => {}
    :reset => Net.reset_on_close(caller.socket)
    :half_a_frame => caller.socket.add([0, 9, 3])
    :malformed_frame => expect caller.ask(client.frame([0x7f])) == :refused("malformed")
    :wrong_token => expect caller.ask(client.sign_in("wrong")) == :refused("bad_token")
  }

  Net.close(caller.socket)
  wait(50ms)
}

test "a full server turns a caller away until someone leaves" {
  with_room(4, _ => {
    var callers = List.filled_by(4, _ => signed_in(moderator_token))
    since = checkpoint()
    for name in ["fifth", "sixth"] { expect send_last(name, client.greeting) == [try_later] }
    expect since.log_lines() == ["the server is full, so callers are turned away"]
    leave(callers.remove(0), each(Ending.all))
    _ = signed_in(moderator_token)
  })
}

// ## Onlookers

fn onlookers(count: Size) -> List<Caller> {
  List.filled_by(count, _ => Caller(port, client.watch(corner)))
}

test "onlookers leave room for a painter to draw and a moderator to strike" {
  with_room(40, tokens => {
    var audience = onlookers(30)
    wait(each(0s, 1h))

    var ann = Caller.greet(port)
    expect ann.ask(client.watch(corner)) == try_later
    expect ann.ask(client.sign_in(tokens.ann)) == :ok
    expect ann.ask(client.watch(corner)) == :ok
    expect ann.ask(client.dot(5, 1, 2)) is :drawn(1, _)
    for edit onlooker in audience {
      expect onlooker.receive() == []
      expect onlooker.screen.color_at(1, 2) == 5
    }

    var moderator = signed_in(moderator_token)
    expect moderator.ask(client.watch(corner)) == :ok
    expect moderator.ask(client.strike_everything("ann")) == :struck(1)
    for edit onlooker in audience {
      expect onlooker.receive() == []
      expect onlooker.screen.color_at(1, 2) == 0
    }
  })
}

// Has each caller send the request at the same moment, and counts the OKs and the try_laters.
fn ask_at_once(edit callers: [Caller], request: List<u8>) -> (Int, Int) {
  for caller in callers { caller.socket.add(request) }
  var replies = List<Message>()
  for edit caller in callers { replies.append(caller.replies(1)) }
  (replies.count(reply => reply == :ok), replies.count(reply => reply == try_later))
}

fn newcomers(count: Size) -> List<Caller> { List.filled_by(count, _ => Caller.greet(port)) }

test "an onlooker can pan, and their place is freed when they sign in or leave" {
  with_room(40, tokens => {
    var audience = onlookers(30)
    expect audience[0].ask(client.watch(Rectangle { ..corner, x: 500 })) == :ok
    expect audience[1].ask(client.sign_in(tokens.bob)) == :ok
    leave(audience.remove(2), each(Ending.all))

    var three = newcomers(3)
    expect ask_at_once(edit three, client.watch(corner)) == (2, 1)
  })
}

test "a refused WATCH is sent no tiles, then or later" {
  with_room(7, tokens => {
    _audience = onlookers(5)
    var ann = signed_in(tokens.ann), latecomer = Caller.greet(port)
    ann.draw([client.dot(5, 0, 0)], 1)
    expect latecomer.ask(client.watch(corner)) == try_later
    ann.draw([client.dot(5, 1, 0)], 1)
    expect latecomer.ask(client.check_paint()) == :refused("forbidden")
    expect latecomer.screen.held() == []
  })
}

test "onlookers leave the rest of the room even to callers who share their address" {
  with_room(40, _ => {
    fake_net.at(each("10.1.2.3", "93.184.216.34"))
    _audience = onlookers(30)
    var moderators = newcomers(10)
    expect ask_at_once(edit moderators, client.sign_in(moderator_token)) == (10, 0)
  })
}

// ## Strangers, who neither sign in nor watch

test "a caller has ten seconds to sign in or watch, and may then watch for ever" {
  with_room(40, tokens => {
    var idlers = newcomers(3), onlooker = Caller(port, client.watch(corner))
    idlers[0].socket.add(client.watch(corner)[..5])
    for _ in 0..9 {
      wait(1s)
      expect idlers[1].ask(client.check_paint()) == :refused("forbidden")
    }

    for edit idler in idlers { expect idler.is_open() }
    wait(2s)
    for edit idler in idlers { expect not idler.is_open() }

    wait(1h)
    var ann = signed_in(tokens.ann)
    ann.draw([client.dot(5, 1, 2)], 1)
    expect onlooker.receive() == []
    expect onlooker.screen.color_at(1, 2) == 5
  })
}

test "a caller who is only just in time has the usual timeouts, however the clock is set" {
  with_room(4, tokens => {
    var ann = Caller.greet(port), onlooker = Caller.greet(port)
    move_clock(each(-1h, 1h))
    wait(9.5s)
    expect ann.ask(client.sign_in(tokens.ann)) == :ok
    expect onlooker.ask(client.watch(corner)) == :ok
    wait(299s)
    expect ann.is_open()
    wait(2s)
    expect not ann.is_open()
    expect onlooker.is_open()
  })
}

type Habit = silent | asking | watching | dribbling | flooding | malformed | guessing

fn Habit.bytes(self) -> List<u8> {
  match self {
    :silent => []
    :asking => client.check_paint()
    :watching => client.watch(corner)
    :dribbling => [0x7f]
    :flooding => List.filled(2000, client.check_paint()).join([])
    :malformed => client.frame([0x7f])
    :guessing => client.sign_in("wrong")
  }
}

// The stranger never reads or hangs up, so a flood leaves the server waiting to write.
test "whatever a stranger sends, the last connection is free for a moderator after 11 seconds" {
  set_time_limit(120s)
  (earlier, later) = (each(Habit.all), each(Habit.all))
  with_room(4, _ => {
    _audience = onlookers(3)
    var stranger = Caller.knock(port, [])
    greets_at = if earlier is :silent { each(0, 19, 22) } else { 0 }
    for half_second in 0..22 {
      if half_second == greets_at { stranger.socket.add(client.greeting) }
      habit = if half_second < 19 { earlier } else { later }
      _ = Net.write_some(stranger.socket, habit.bytes())
      wait(500ms)
    }

    expect not stranger.is_open()
    var moderator = signed_in(moderator_token)
    expect moderator.ask(client.strike_everything("ann")) == :struck(0)
  })
}

// Each stranger goes on sending after the server has finished with it, and never hangs up.
test "whatever strangers send, and however many have come, a moderator is let in at once" {
  set_time_limit(120s)
  (habit, greeting) = (each(Habit.all), each("PIX\u{1}", "PI", "HELO"))
  with_room(4, _ => {
    var audience = onlookers(3), strangers = List<Caller>()
    for _ in 0..100 {
      strangers.push(Caller.knock(port, concat([greeting, habit.bytes()])))
      for stranger in strangers { _ = Net.write_some(stranger.socket, [0x7f]) }
      wait(50ms)
    }

    var moderator = signed_in(moderator_token)
    expect moderator.ask(client.strike_everything("ann")) == :struck(0)
    for edit onlooker in audience { expect onlooker.is_open() }
  })
}

test "strangers who keep coming back don't keep a moderator out, or cost an onlooker their place" {
  set_time_limit(120s)
  with_room(64, tokens => {
    var audience = onlookers(48), strangers = newcomers(16)
    visit =
      concat([client.greeting, client.sign_in(moderator_token), client.strike_everything("bob")])
    for _ in 0..24 {
      var moderator = Caller.knock(port, visit)
      expect moderator.replies(3) is [:hello(..), :ok, :struck(0)]
      leave(moderator, :hang_up)
      wait(900ms)
      for edit stranger in strangers {
        if not stranger.is_open() { stranger = Caller.knock(port, client.greeting) }
      }

      wait(50ms)
    }

    var ann = signed_in(tokens.ann)
    ann.draw([client.dot(5, 1, 2)], 1)
    for edit onlooker in audience {
      expect onlooker.receive() == []
      expect onlooker.screen.color_at(1, 2) == 5
    }
  })
}

test "the earliest stranger makes way for a newcomer, until everyone is signed in or watching" {
  with_room(64, tokens => {
    var settled = onlookers(48)
    settled.append(all_eight(tokens.ann))
    settled.append(List.filled_by(6, _ => signed_in(tokens.bob)))

    var first = Caller.greet(port)
    expect first.ask(client.watch(corner)) == try_later
    wait(1s)
    var second = Caller.greet(port)
    wait(1s)
    expect first.ask(client.watch(corner)) == try_later

    var newcomer = Caller.knock(port, client.greeting)
    expect newcomer.replies(1) is [:hello(..)]
    wait(50ms)
    expect not first.is_open()
    expect second.ask(client.sign_in(tokens.bob)) == :ok
    expect newcomer.ask(client.sign_in(tokens.bob)) == :ok

    expect send_last("next", client.greeting) == [try_later]
    for edit caller in settled { expect caller.is_open() }
    expect second.is_open()
    expect newcomer.is_open()
  })
}

test "a stranger who asks to stay just as a newcomer arrives is either told OK or closed" {
  with_room(4, tokens => {
    _others = List.filled_by(3, _ => signed_in(tokens.bob))
    request = each(client.sign_in(tokens.ann), client.watch(corner))
    connect("stranger")
    (answer, welcome) = simulate(
      only: [],
      () => tasks.all(() => send("stranger", request), () => send("newcomer", client.greeting)),
    )
    if answer == [:ok] {
      expect welcome == [try_later] and send("stranger", request) == [:ok]
    } else {
      expect answer == [] and welcome is [:hello(..)] and send("newcomer", request) == [:ok]
    }
  })
}

// ## A painter's connections

fn all_eight(token: Str) -> List<Caller> { List.filled_by(8, _ => signed_in(token)) }

test "a painter can't send fills on a ninth connection" {
  with_room(40, tokens => {
    _anns = all_eight(tokens.ann)
    var ninth = Caller.greet(port)
    expect ninth.ask(client.sign_in(tokens.ann)) == try_later
    expect ninth.ask(client.fill(5, 0, 0, 4096)) == :refused("forbidden")
  })
}

test "a refused SIGN_IN leaves its connection as it was, until another gives up its place" {
  with_room(40, tokens => {
    var anns = all_eight(tokens.ann), ninth = signed_in(tokens.bob)
    expect ninth.ask(client.sign_in(tokens.ann)) == try_later
    expect ninth.ask(client.dot(5, 0, 0)) == :drawn(1, 4095)
    var moderator = signed_in(moderator_token)
    expect moderator.ask(client.inspect(0, 0)) is :marks([mark]) and mark.painter == "bob"

    expect anns[0].ask(client.sign_in(tokens.ann)) == :ok
    expect ninth.ask(client.sign_in(tokens.ann)) == try_later
    expect anns[1].ask(client.sign_in(tokens.bob)) == :ok
    expect anns[1].ask(client.check_paint()) == :paint(4095)
    expect ninth.ask(client.sign_in(tokens.ann)) == :ok
    expect ninth.ask(client.check_paint()) == :paint(4096)
  })
}

test "an onlooker whose SIGN_IN is refused keeps their place and their view" {
  with_room(40, tokens => {
    var anns = all_eight(tokens.ann), audience = onlookers(30), latecomer = Caller.greet(port)
    expect audience[0].ask(client.sign_in(tokens.ann)) == try_later
    expect latecomer.ask(client.watch(corner)) == try_later
    anns[0].draw([client.dot(5, 1, 2)], 1)
    expect audience[0].receive() == []
    expect audience[0].screen.color_at(1, 2) == 5
  })
}

test "eight of twenty get a painter's places at once, and eight more once they have gone" {
  with_room(40, tokens => {
    var twenty = newcomers(20), gone = 0
    expect ask_at_once(edit twenty, client.sign_in(tokens.ann)) == (8, 12)
    for i in reverse 0..20 {
      if twenty[i].ask(client.check_paint()) is :paint(_) {
        leave(twenty.remove(i), Ending.all[gone % Ending.all.size])
        gone += 1
      }
    }

    var nine = newcomers(9)
    expect ask_at_once(edit nine, client.sign_in(tokens.ann)) == (8, 1)
  })
}

test "a new token has places of its own, and a moderator's needs none" {
  with_room(40, tokens => {
    var earlier = all_eight(tokens.ann)
    token = new_token(client.replace_token("ann"))
    _later = all_eight(token)
    var ninth = Caller.greet(port)
    expect ninth.ask(client.sign_in(token)) == try_later
    for edit caller in earlier {
      expect caller.ask(client.dot(5, 0, 0)) == :refused("bad_token")
    }

    earlier.clear()
    wait(1s)
    expect ninth.ask(client.sign_in(token)) == try_later

    var moderators = newcomers(12)
    expect ask_at_once(edit moderators, client.sign_in(moderator_token)) == (12, 0)
  })
}

test "a place is freed when its connection is reset while a stroke waits for the disk" {
  with_room(40, tokens => {
    anns = all_eight(tokens.ann)
    set_disk_fault(:slow(1s))
    for caller in take anns {
      caller.socket.add(client.dot(5, 0, 0))
      wait(10ms)
      leave(caller, :reset)
    }

    set_disk_fault(:ok)
    wait(5s)
    var nine = newcomers(9)
    expect ask_at_once(edit nine, client.sign_in(tokens.ann)) == (8, 1)
  })
}

// ## Random crowds, against a plain model that's written from PROTOCOL.md

type Room = Int where 1 <= it <= 20
type Few = Int where 0 <= it <= 10
type Wish = watch | sign_in_as_ann | sign_in_as_bob | sign_in_as_moderator

type Step =
  | ask(wish: Wish, present: Few, arriving: Few)  // They all ask at the same moment.
  | knock(count: Few)                             // They arrive whether or not there's room.
  | leave(which: Few, ending: Ending)
  | linger
  | replace_anns_token

type Steps = List<Step> where it.size <= 12

data Standing { token: Text? = none, is_watching: Bool = false }
type Guest { caller: Caller, standing: Standing = Standing {} }
type Crowd { room: Room, tokens: Tokens, guests: List<Guest> = [] }

fn is_allowed(standings: [Standing], room: Room) -> Bool {
  4 * standings.count(each => each.is_watching and each.token is none) <= 3 * room
    and standings.filter_map(each => each.token).all(token => {
      token == moderator_token or standings.count(each => each.token == token) <= 8
    })
}

fn Tokens.needed_for(self, wish: Wish) -> Text? {
  match wish {
    :watch => none
    :sign_in_as_ann => @ann
    :sign_in_as_bob => @bob
    :sign_in_as_moderator => moderator_token
  }
}

// A caller signs in with a token, or else watches.
fn Standing.after(self, token: Text?) -> Standing {
  Standing { token: token else @token, is_watching: @is_watching or token is none }
}

fn Crowd.ask(edit self, wish: Wish, present: Size, arriving: Size) {
  first = max(@guests.size - present, 0)
  for _ in 0..min(arriving, @room - @guests.size) {
    @guests.push(Guest { caller: Caller.greet(port) })
  }

  token = @tokens.needed_for(wish)
  request = if token is some(text) { client.sign_in(text) } else { client.watch(corner) }
  tasks.each(edit @guests[first..], (_, guest) => {
    reply = guest.caller.ask(request)
    if reply == :ok {
      guest.standing = guest.standing.after(token)
    } else {
      expect reply == try_later
    }

    expect reply == :ok or guest.standing != guest.standing.after(token)
  })

  // No limit is exceeded, and one would have been if any of the refusals had been an OK.
  expect is_allowed(@guests.map(guest => guest.standing), @room)
  for i in first..@guests.size {
    var standings = @guests.map(guest => guest.standing)
    standings[i] = standings[i].after(token)
    expect standings[i] == @guests[i].standing or not is_allowed(standings, @room)
  }
}

fn Crowd.knock(edit self) {
  var newcomer = Caller.knock(port, client.greeting)
  reply = newcomer.replies(1)[0]
  wait(10ms)
  if @guests.size == @room
      and @guests.find_where(guest => guest.standing == Standing {}) is some(i) {
    var earliest = @guests.remove(i)
    expect not earliest.caller.is_open()
  }

  for edit guest in @guests { expect guest.caller.is_open() }
  if @guests.size < @room {
    expect reply is :hello(..)
    @guests.push(Guest { caller: newcomer })
  } else {
    expect reply == try_later
  }
}

fn Crowd.take_step(edit self, step: Step) {
  match step {
    :ask(wish, present, arriving) => @ask(wish, present, arriving)
    :knock(count) => for _ in 0..count { @knock() }
    :replace_anns_token => if @guests.size < @room {
      @tokens.ann = new_token(client.replace_token("ann"))
    }
    :linger => {
      wait(11s)
      for edit guest in @guests {
        expect guest.caller.is_open() == (guest.standing != Standing {})
      }

      @guests.retain(guest => guest.standing != Standing {})
    }
    :leave(which, ending) => if not @guests.is_empty() {
      leave(@guests.remove(which % @guests.size).caller, ending)
    }
  }
}

test "a caller is refused just when they would exceed a limit, and no place is lost" (
  room: Room,
  steps: Steps,
) {
  set_time_limit(120s)
  with_room(room, tokens => {
    var crowd = Crowd { room, tokens }
    for step in steps { crowd.take_step(step) }
    for wish in Wish.all {
      crowd.guests.clear()
      wait(50ms)
      crowd.ask(wish, 0, room)
      crowd.knock()
    }
  })
}
