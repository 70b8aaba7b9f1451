// A pad that's plugged in may be reported on its new connection before its old one's end.
import controllers { Controller, Device, Session }
import ./helpers { pad_a, pad_b, pad_c, tap }

const cable = Controller { id: pad_c }

fn pad(serial: Str = "", model: Str = "M") -> Device {
  Device { kind: :gamepad(:playstation), serial, model }
}

// Player 1 has pad_a, and player 2 had pad_b, which has died.
fn after_a_loss(mine: Device, theirs: Device) -> Session {
  var session = Session.new()
  for (id, device) in [(pad_a, mine), (pad_b, theirs)] {
    session.connect(id, device)
    _ = tap(edit session, id)
  }

  session.set_joining(:closed)
  session.disconnect(pad_b)
  _ = session.take_events()
  session
}

test "a pad that's plugged in stays with its player, though a lookalike is lost" {
  var session = after_a_loss(pad("A"), pad())
  session.connect(pad_c, pad("A"))
  expect session.take_events() == [] and session.free_controllers() == [cable]

  session.disconnect(pad_a)
  expect session.take_events() == [:missing(1), :pause_requested(1, :disconnected), :returned(1)]
  expect session.controller_of(1) == cable
  expect session.missing_players() == [2] and session.claims().is_empty()
}

test "a pad that a cable turns into the model of another lost one needs a claim" {
  var session = after_a_loss(pad("A"), pad(model: "N"))
  session.connect(pad_c, pad("A", "N"))
  expect session.take_events() == []

  session.disconnect(pad_a)
  expect session.take_events()
    == [:missing(1), :pause_requested(1, :disconnected), :claim_needed(cable, [1, 2])]
  expect session.missing_players() == [1, 2]
}
