// An extra that disconnects is remembered, so that it can go back to its player.
import controllers { Device, DeviceId, Session }
import ./helpers {
  heard, joins, on, pad_1, pad_2, pad_3, pad_4, pad_5, plug, sony_pad, tap, unplug, with_an_extra,
}

const fourth = on(pad_4)
const fifth = on(pad_5)

test "an extra that disconnects lets go of only its own share, and comes back unasked" {
  var session = with_an_extra(1)
  for id in [pad_1, pad_3] { _ = heard(edit session, id, :pressed(:south)) }
  expect heard(edit session, pad_1, :moved(:left_x, 10_000)) == [:input(1, :moved(:left_x, 10_000))]
  expect heard(edit session, pad_3, :moved(:left_x, -4000)) == []
  expect heard(edit session, pad_3, :moved(:left_x, -10_000)) == []
  expect heard(edit session, pad_3, :moved(:left_x, -30_000))
    == [:input(1, :moved(:left_x, -30_000))]

  expect unplug(edit session, [pad_3]) == [
    :input(1, :moved(:left_x, 10_000)),
    :extra_lost(1, pad_3),
    :pause_requested(1, :disconnected),
  ]

  expect session.missing_players() == [] and session.extras_of(1) == []
  expect session.lost_extras_of(1) == [sony_pad()]

  expect plug(edit session, pad_4, sony_pad()) == [:extra_attached(1, pad_4)]
    and session.lost_extras_of(1) == []
}

test "losing an extra doesn't take the menu from its player" {
  var session = with_an_extra(2)
  session.open_menu(1)
  session.disconnect(pad_3)
  expect session.menu_owner() == 1
}

test "an extra stays with a player who switches, and its loss stops nobody joining" {
  var session = with_an_extra(1)
  _ = heard(edit session, pad_3, :moved(:right_trigger, 20_000))
  session.connect(pad_2, sony_pad())
  for x in [0, 21_000] {
    expect heard(edit session, pad_2, :moved(:left_x, i16(x))) == []
  }

  expect heard(edit session, pad_2, :pressed(:south)) == [:switched(1), :input(1, :pressed(:south))]
  expect session.extras_of(1) == [pad_3]

  session.set_joining(:any_button)
  _ = unplug(edit session, [pad_3])
  expect tap(edit session, pad_1) == joins(2, :gamepad(:playstation))

  session.forget_lost_extras(1)
  expect plug(edit session, pad_4, sony_pad()) == [] and session.free_controllers() == [fourth]
}

test "losing an extra adds its player to an open claim, and to a later spare's" {
  var session = with_an_extra(2)
  for id in [pad_4, pad_5] { session.connect(id, sony_pad()) }
  session.disconnect(pad_2)
  expect tap(edit session, pad_4).last() == :claim_needed(fourth, [2])

  expect unplug(edit session, [pad_3])
    == [:extra_lost(1, pad_3), :pause_requested(1, :disconnected), :claim_needed(fourth, [1, 2])]
  expect tap(edit session, pad_5) == [:claim_needed(fifth, [1, 2])]

  session.assign(2, fifth)
  expect session.take_events() == [:returned(2), :claim_ended(fifth), :claim_needed(fourth, [1])]
  session.forget_lost_extras(1)
  expect session.take_events() == [:claim_ended(fourth)]
}

test "a lost extra alone doesn't make a spare need a claim" {
  var session = with_an_extra(2)
  session.connect(pad_4, sony_pad())
  _ = unplug(edit session, [pad_3])
  expect tap(edit session, pad_4) == []
}

test "a player who returns stays on a claim for their lost extra, in its order" {
  var session = with_an_extra(2, sony_pad(model: "pedals"))
  for id in [pad_4, pad_5] { session.connect(id, sony_pad()) }
  for id in [pad_1, pad_3, pad_2] { session.disconnect(id) }
  expect tap(edit session, pad_4).last() == :claim_needed(fourth, [1, 2])

  session.assign(1, fifth)
  expect session.take_events() == [:returned(1), :claim_needed(fourth, [2, 1])]
  expect session.lost_extras_of(1).size == 1
}

test "an attached pad replaces the likeliest lost extra, the earliest on a tie, or none" {
  lost = [sony_pad(socket: "1"), sony_pad(socket: "2"), sony_pad("A", socket: "3")]
  (found, kept): (Device, List<Int>) = each(
    (sony_pad(), [1, 2]),
    (sony_pad(socket: "2"), [0, 2]),
    (sony_pad("A", socket: "1"), [0, 1]),
    (sony_pad(model: "N"), [0, 1, 2]),
  )

  var session = with_an_extra(1)
  session.connect(pad_4, found)
  for index, device in lost {
    session.connect(DeviceId(10 + index), device)
    session.attach(1, DeviceId(10 + index))
  }

  for index in 0..lost.size { session.disconnect(DeviceId(10 + index)) }
  session.attach(1, pad_3)  // It's theirs already, so it replaces nothing.
  session.attach(1, pad_4)
  expect session.lost_extras_of(1) == kept.map(index => lost[index])
}

test "a newcomer doesn't inherit the lost extras of whoever had their number" {
  var session = with_an_extra(2)
  session.disconnect(pad_3)
  session.leave(1)
  expect session.join(on(pad_1)) == 1 and session.lost_extras_of(1) == []
}

test "a pad that could be my extra or their controller needs a claim" {
  var session = with_an_extra(2)
  _ = unplug(edit session, [pad_3, pad_2])
  expect plug(edit session, pad_4, sony_pad()) == [:claim_needed(fourth, [1, 2])]

  session.attach(1, pad_4)
  expect session.take_events() == [:extra_attached(1, pad_4), :claim_ended(fourth)]
  expect session.lost_extras_of(1) == []

  expect plug(edit session, pad_5, sony_pad()) == [:returned(2)]
}

test "a claim names each player once, by the likeliest device that they lost" {
  var session = with_an_extra(2)
  session.connect(pad_5, sony_pad(socket: "S"))
  session.attach(2, pad_5)
  _ = unplug(edit session, [pad_1, pad_3, pad_2, pad_5])
  expect plug(edit session, pad_4, sony_pad(socket: "S")) == [:claim_needed(fourth, [2, 1])]
}

test "a missing player's extra still plays, and their main controller comes back first" {
  var session = with_an_extra(2)
  expect unplug(edit session, [pad_1]) == [:missing(1), :pause_requested(1, :disconnected)]
  expect tap(edit session, pad_3) == [:input(1, :pressed(:south)), :input(1, :released(:south))]
  session.open_menu(1)
  expect session.take_events() == [:menu_owner_changed(2)]

  _ = unplug(edit session, [pad_3])
  expect plug(edit session, pad_4, sony_pad()) == [:returned(1)]
  expect plug(edit session, pad_5, sony_pad()) == [:extra_attached(1, pad_5)]
}

test "an extra that's known by its serial beats every lookalike, even its own player's" {
  var session = with_an_extra(2, sony_pad("A"))
  _ = unplug(edit session, [pad_1, pad_3, pad_2])
  expect plug(edit session, pad_4, sony_pad("A")) == [:extra_attached(1, pad_4)]
}

test "an extra that's plugged in stays with its player, though a lookalike is lost" {
  var session = with_an_extra(2, sony_pad("A"))
  _ = unplug(edit session, [pad_2])
  expect plug(edit session, pad_4, sony_pad("A")) == [] and session.free_controllers() == [fourth]

  expect unplug(edit session, [pad_3])
    == [:extra_lost(1, pad_3), :pause_requested(1, :disconnected), :extra_attached(1, pad_4)]
  expect session.missing_players() == [2] and session.claims().is_empty()
}

test "pedals that share their wheel's serial aren't taken for its second connection" {
  var session = Session.new()
  session.connect(pad_1, sony_pad("A"))
  _ = tap(edit session, pad_1)
  session.connect(pad_3, sony_pad("A"))
  session.attach(1, pad_3)
  session.disconnect(pad_3)
  session.connect(pad_4, sony_pad("A"))
  expect session.extras_of(1) == [pad_4]
}

test "a second connection that has been an extra isn't matched" {
  var session = with_an_extra(1, sony_pad("A"))
  session.connect(pad_4, sony_pad("A"))
  session.attach(1, pad_4)
  session.detach(pad_4)
  session.disconnect(pad_3)
  expect session.free_controllers() == [fourth]
}
