// A pad that's plugged in may be reported on its new connection before its old one's end.
import controllers { Controller, Device, DeviceId, Family, Kind, Player, Session }
import random { Rng }
import ./helpers {
  any_device, board, keyboard, left_half, on, pad_1, pad_2, pad_3, pad_4, pad_5, pad_6, pick,
  playing_on, plug, sony_pad, tap, unplug,
}

const cable = on(pad_3)

// Player 1 has pad 1, and player 2 had pad 2, which has died.
fn after_a_loss(mine: Device, theirs: Device) -> Session {
  var session = playing_on([mine, theirs])
  _ = unplug(edit session, [pad_2])
  session
}

test "a pad that's plugged in stays with its player, though a lookalike is lost" {
  var session = after_a_loss(sony_pad("A"), sony_pad())
  expect plug(edit session, pad_3, sony_pad("A")) == [] and session.free_controllers() == [cable]

  expect unplug(edit session, [pad_1])
    == [:missing(1), :pause_requested(1, :disconnected), :returned(1)]
  expect session.controller_of(1) == cable
  expect session.missing_players() == [2] and session.claims().is_empty()
}

test "a pad that a cable turns into the model of another lost one needs a claim" {
  var session = after_a_loss(sony_pad("A"), sony_pad(model: "N"))
  expect plug(edit session, pad_3, sony_pad("A", "N")) == []

  expect unplug(edit session, [pad_1])
    == [:missing(1), :pause_requested(1, :disconnected), :claim_needed(cable, [1, 2])]
  expect session.missing_players() == [1, 2]
}

test "a serial that a missing player lost too is a returning pad's" {
  var session = after_a_loss(sony_pad("0"), sony_pad("0"))
  expect plug(edit session, pad_3, sony_pad("0")) == [:returned(2)]
}

test "a serial that two connected pads have, or only a free one, is a returning pad's" {
  var session = after_a_loss(sony_pad(each("0", "A")), sony_pad())
  session.connect(pad_4, sony_pad("0", "N"))
  expect plug(edit session, pad_3, sony_pad("0")) == [:returned(2)]
}

test "a keyboard has no second connection" {
  var session = Session.new()
  session.connect(board, Device { kind: :keyboard, serial: "K" })
  _ = tap(edit session, board)
  session.connect(pad_3, Device { kind: :keyboard, serial: "K" })
  session.disconnect(board)
  expect session.missing_players() == [1]
}

test "a second connection that someone has held isn't matched" {
  var session = Session.new()
  session.connect(pad_1, sony_pad("0"))
  _ = tap(edit session, pad_1)
  session.connect(pad_3, sony_pad("0"))
  expect tap(edit session, pad_3)[0] == :joined(2)
  session.leave(2)

  session.disconnect(pad_1)
  expect session.missing_players() == [1] and session.free_controllers() == [cable]
  expect session.claims().is_empty()
}

test "a second connection isn't matched while its claim is open" {
  var session = after_a_loss(sony_pad("A"), sony_pad())
  session.connect(pad_3, sony_pad("A"))
  expect tap(edit session, pad_3) == [:claim_needed(cable, [2])]

  is_dismissed = each(true, false)
  if is_dismissed { session.dismiss_claim(cable) }
  expect unplug(edit session, [pad_1]).last()
    == if is_dismissed { :returned(1) } else { :claim_needed(cable, [1, 2]) }
}

test "a second connection stays free if nobody holds the first when it goes" {
  var session = after_a_loss(sony_pad("A"), sony_pad())
  session.connect(pad_3, sony_pad("A"))
  session.leave(1)
  expect unplug(edit session, [pad_1]) == [:left(1)] and session.free_controllers() == [cable]
}

test "a pad that takes a second connection's id isn't matched in its stead" {
  var session = after_a_loss(sony_pad("A"), sony_pad("B"))
  session.connect(pad_3, sony_pad("A"))
  expect plug(edit session, pad_3, sony_pad()) == [:returned(2)]

  session.disconnect(pad_1)
  expect session.missing_players() == [1] and session.controller_of(2) == cable
}

test "the first connection lets go, and passes the menu on, before the second takes over" {
  var session = after_a_loss(sony_pad("A"), sony_pad())
  session.connect(pad_2, sony_pad())
  session.open_menu(1)
  session.report(pad_1, :pressed(:south))
  _ = plug(edit session, pad_3, sony_pad("A"))

  if each(true, false) { session.disconnect(pad_1) } else { session.connect(pad_1, keyboard) }
  expect session.take_events() == [
    :menu_input(1, :released(:south)),
    :missing(1),
    :pause_requested(1, :disconnected),
    :menu_owner_changed(2),
    :returned(1),
  ]
}

fn pad_with_serial(edit rng: Rng, serial: Str) -> Device {
  Device { ..any_device(edit rng, Family.all.map(family => Kind.gamepad(family))), serial }
}

test "plugging in a pad with its own serial never gives it another's place" (seed: Int) {
  var rng = random.new(seed)
  var session = Session.new()
  count = 2 + rng.below(3)
  me = Player(1 + rng.below(count))
  session.connect(board, keyboard)
  for player in 1..=count {
    serial = if player == me { "mine" } else { pick(edit rng, ["", "", "0", "1"]) }
    session.connect(DeviceId(player), pad_with_serial(edit rng, serial))
    _ = tap(edit session, DeviceId(player))
  }

  session.set_joining(:closed)
  for player in 1..=count {
    if player != me and rng.below(3) > 0 { session.disconnect(DeviceId(player)) }
  }

  // The platform reports the two connections in either order, and life goes on in between.
  if rng.below(4) == 0 { session.disconnect(DeviceId(me)) }
  session.connect(pad_5, pad_with_serial(edit rng, "mine"))
  match rng.below(8) {
    0 => session.disconnect(DeviceId(1 + rng.below(count)))
    1 => session.connect(pad_6, pad_with_serial(edit rng, ""))
    2 => _ = tap(edit session, pad_5)
    3 => session.leave(me)
    4 => session.assign(me, left_half)
    else => {}
  }

  had_first = session.controller_of(me) == Controller { id: DeviceId(me) }
  if rng.below(2) == 0 {
    session.disconnect(DeviceId(me))
  } else {
    session.connect(DeviceId(me), keyboard)
  }

  owner = session.owner(pad_5, :button(:south))
  expect owner is none or owner == me
  if had_first and owner is none { expect (session.claims().get(on(pad_5)) else []).has(me) }
}
