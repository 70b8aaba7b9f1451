// A pad that's plugged in may be reported on its new connection before its old one's end.
import controllers { Controller, Device, DeviceId, Family, Player, Session }
import random { Rng }
import ./helpers { board, keyboard, pad_a, pad_b, pad_c, pick, tap }

const cable = Controller { id: pad_c }

fn pad(serial: Str = "", model: Str = "M") -> Device {
  Device { kind: :gamepad(:playstation), serial, model }
}

// Player 1 has pad_a, and player 2 had pad_b, which has died.
fn after_a_loss(mine: Device, theirs: Device) -> Session {
  var session = Session.new()
  for (id, device) in [(pad_a, mine), (pad_b, theirs)] {
    session.connect(id, device)
    _ = tap(edit session, id)
  }

  session.set_joining(:closed)
  session.disconnect(pad_b)
  _ = session.take_events()
  session
}

test "a pad that's plugged in stays with its player, though a lookalike is lost" {
  var session = after_a_loss(pad("A"), pad())
  session.connect(pad_c, pad("A"))
  expect session.take_events() == [] and session.free_controllers() == [cable]

  session.disconnect(pad_a)
  expect session.take_events() == [:missing(1), :pause_requested(1, :disconnected), :returned(1)]
  expect session.controller_of(1) == cable
  expect session.missing_players() == [2] and session.claims().is_empty()
}

test "a pad that a cable turns into the model of another lost one needs a claim" {
  var session = after_a_loss(pad("A"), pad(model: "N"))
  session.connect(pad_c, pad("A", "N"))
  expect session.take_events() == []

  session.disconnect(pad_a)
  expect session.take_events()
    == [:missing(1), :pause_requested(1, :disconnected), :claim_needed(cable, [1, 2])]
  expect session.missing_players() == [1, 2]
}

fn any_pad(edit rng: Rng, serial: Str) -> Device {
  Device {
    kind: :gamepad(pick(edit rng, Family.all)),
    serial,
    model: pick(edit rng, ["", "M", "N"]),
  }
}

test "plugging in a pad with its own serial never gives it another's place" (seed: Int) {
  var rng = random.new(seed)
  var session = Session.new()
  count = 2 + rng.below(3)
  me = Player(1 + rng.below(count))
  session.connect(board, keyboard)
  for player in 1..=count {
    serial = if player == me { "mine" } else { pick(edit rng, ["", "", "0", "1"]) }
    session.connect(DeviceId(player), any_pad(edit rng, serial))
    _ = tap(edit session, DeviceId(player))
  }

  session.set_joining(:closed)
  for player in 1..=count {
    if player != me and rng.below(3) > 0 { session.disconnect(DeviceId(player)) }
  }

  // The platform reports the two connections in either order, and life goes on in between.
  if rng.below(4) == 0 { session.disconnect(DeviceId(me)) }
  session.connect(cable.id, any_pad(edit rng, "mine"))
  match rng.below(8) {
    0 => session.disconnect(DeviceId(1 + rng.below(count)))
    1 => session.connect(pad_a, any_pad(edit rng, ""))
    2 => _ = tap(edit session, cable.id)
    3 => session.leave(me)
    4 => session.assign(me, Controller { id: board, part: :left_half })
    else => {}
  }

  had_first = session.controller_of(me) == Controller { id: DeviceId(me) }
  if rng.below(2) == 0 {
    session.disconnect(DeviceId(me))
  } else {
    session.connect(DeviceId(me), keyboard)
  }

  owner = session.owner(cable.id, :button(:south))
  expect owner is none or owner == me
  if had_first and owner is none { expect (session.claims().get(cable) else []).has(me) }
}
