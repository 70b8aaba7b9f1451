import controllers { Controller, Device, DeviceId, Family, Player, Session }
import ./helpers {
  board, keyboard, left_key, on, pad_1, pad_2, pad_3, playing_on, plug, right_key, tap, unplug,
  with_players, xbox_pad,
}

const back = DeviceId(50)
const returning = Controller { id: back }

// Each of these devices has been a player's, in order, and has disconnected.
fn after_losing(devices: [Device]) -> Session {
  var session = playing_on(devices)
  session.set_joining(:any_button)
  _ = unplug(edit session, List.filled_by(devices.size, index => DeviceId(1 + index)))
  session
}

test "the only missing pad goes back to its player, even with no hints" {
  var session = with_players(2)
  session.report(pad_2, :pressed(:south))
  _ = unplug(edit session, [pad_2])

  id = each(pad_2, back)
  session.connect(id, xbox_pad())
  expect tap(edit session, id)
    == [:returned(2), :input(2, :pressed(:south)), :input(2, :released(:south))]
}

test "a serial or a model tells two missing pads apart" {
  (first, second) = each(
    (xbox_pad(serial: "1"), xbox_pad(serial: "2")),
    (xbox_pad(), xbox_pad(serial: "2")),
    (xbox_pad(model: "old"), xbox_pad(model: "new")),
    (xbox_pad("0", "old"), xbox_pad("0", "new")),
    (Device { kind: :gamepad(:nintendo) }, xbox_pad()),
  )

  var session = after_losing([first, second])
  expect plug(edit session, back, second) == [:returned(2)]
}

test "a pad that could be either player's needs a claim" {
  (first, second, found, named): (Device, Device, Device, List<Player>) = each(
    (xbox_pad(), xbox_pad(), xbox_pad(), [1, 2]),
    (xbox_pad("clone", "x"), xbox_pad("clone", "x"), xbox_pad("clone", "x"), [1, 2]),
    (xbox_pad("1", "x"), xbox_pad("2", "x"), xbox_pad(model: "x"), [1, 2]),
    (xbox_pad(), xbox_pad(model: "x"), xbox_pad(model: "x"), [2, 1]),
    (Device { kind: :gamepad(:generic) }, xbox_pad(), xbox_pad(), [2, 1]),
  )

  var session = after_losing([first, second])
  expect plug(edit session, back, found) == [:claim_needed(returning, named)]
  expect session.missing_players() == [1, 2]
}

test "a socket orders the candidates, and doesn't decide" {
  var session =
    after_losing([xbox_pad(socket: "1"), xbox_pad(socket: "2"), xbox_pad(model: "other")])
  expect plug(edit session, back, xbox_pad(model: "x", socket: "2"))
    == [:claim_needed(returning, [2, 1])]
}

test "a pad that comes back on a cable is known by its serial" {
  var session = after_losing([xbox_pad("1", "radio"), xbox_pad("2", "radio")])
  expect plug(edit session, back, xbox_pad("2", "cable")) == [:returned(2)]
}

test "a stranger's device isn't given to a missing player" {
  var session = after_losing([xbox_pad("1", "x")])
  expect plug(edit session, back, each(xbox_pad("2", "x"), xbox_pad(model: "y"), keyboard)) == []
}

test "a keyboard is never taken for a pad, even a generic one with the same serial" {
  serial = each("", "0")
  gamepad = Device { kind: :gamepad(each(Family.all)), serial }
  keys = Device { kind: :keyboard, serial }
  (lost, found) = each((gamepad, keys), (keys, gamepad))

  var session = after_losing([lost])
  expect plug(edit session, back, found) == [] and session.missing_players() == [1]
}

test "another family rules a pad out, unless it was called generic either time" {
  lost = each(Family.all)
  found = each(Family.all)
  var session = after_losing([Device { kind: :gamepad(lost) }])
  session.connect(back, Device { kind: :gamepad(found) })

  fits = lost == found or lost == :generic or found == :generic
  expect session.controller_of(1) == if fits { returning } else { none }
}

test "a pad that comes back as generic could be any family's" {
  var session = after_losing([xbox_pad(), Device { kind: :gamepad(:nintendo) }])
  expect plug(edit session, back, Device { kind: :gamepad(:generic) })
    == [:claim_needed(returning, [1, 2])]
}

test "answering one claim narrows the other, and doesn't settle it" {
  var session = after_losing([xbox_pad(), xbox_pad()])
  session.connect(pad_3, xbox_pad())
  _ = plug(edit session, back, xbox_pad())

  session.assign(2, on(pad_3))
  expect session.take_events()
    == [:returned(2), :claim_ended(on(pad_3)), :claim_needed(returning, [1])]
}

test "a pad that's back before it's reported gone can be claimed by its player" {
  var session = with_players(2)
  session.connect(pad_3, xbox_pad("3", "radio"))
  _ = tap(edit session, pad_3)
  session.disconnect(pad_1)
  session.disconnect(pad_2)

  session.connect(back, xbox_pad("3", "radio"))
  _ = tap(edit session, back)
  expect unplug(edit session, [pad_3]).last() == :claim_needed(returning, [3, 1, 2])
}

test "a shared keyboard goes back to both of its players" {
  var session = with_players(0)
  _ = tap(edit session, board, right_key)
  _ = tap(edit session, board, left_key)
  _ = unplug(edit session, [board])

  expect plug(edit session, back, keyboard) == [:returned(1), :returned(2)]
  expect session.controller_of(1) == Controller { id: back, part: :right_half }
}

test "players who had halves of two keyboards aren't put on one" {
  var session = with_players(0)
  session.connect(back, keyboard)
  _ = tap(edit session, board, left_key)
  _ = tap(edit session, back, right_key)
  _ = unplug(edit session, [board, back])

  expect plug(edit session, back, keyboard) == [
    :claim_needed(Controller { id: back, part: :left_half }, [1]),
    :claim_needed(Controller { id: back, part: :right_half }, [2]),
  ]
}
