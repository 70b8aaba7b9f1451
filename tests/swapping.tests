// Two players can trade their main controllers, whether they're present or missing.
import controllers { Button, Event, Session }
import ../keys
import ./helpers {
  board, heard, is_in_either_order, keyboard, left_key, on, pad_1, pad_2, pad_3, pad_4, pad_5, plug,
  right_key, sony_pad, tap, two_players, unplug, xbox_pad,
}

const xbox = xbox_pad(model: "X")
const both_switched: List<Event> = [:switched(1), :switched(2)]

// Swaps players 1 and 2, in either order, and returns just the events of that.
fn swapped(edit session: Session) -> List<Event> {
  _ = session.take_events()
  if each(true, false) { session.swap(1, 2) } else { session.swap(2, 1) }
  session.take_events()
}

test "a swap corrects a claim that was answered wrongly" {
  var session = two_players()
  session.disconnect(pad_1)
  session.disconnect(pad_2)
  session.connect(pad_3, sony_pad())
  expect session.claims().has(on(pad_3))
  session.assign(2, on(pad_3))
  session.connect(pad_4, sony_pad())
  expect session.controller_of(1) == on(pad_4)
  expect session.assign(1, on(pad_3)) fails :controller_taken

  expect swapped(edit session) == both_switched
  expect heard(edit session, pad_3, :pressed(:south)) == [:input(1, :pressed(:south))]
}

test "both controllers let go first, and the pictures follow them" {
  var session = two_players(second: xbox)
  session.report(pad_1, :pressed(:south))
  session.report(pad_2, :moved(:left_x, 15_000))

  events = swapped(edit session)
  expect is_in_either_order(
    events[..2],
    :input(1, :released(:south)),
    :input(2, :moved(:left_x, 0)),
  )
  expect events[2..] == [
    :switched(1),
    :style_changed(1, :gamepad(:xbox)),
    :switched(2),
    :style_changed(2, :gamepad(:playstation)),
  ]

  expect heard(edit session, pad_1, :released(:south)) == []
  expect heard(edit session, pad_2, :moved(:left_x, 16_000)) == [:input(1, :moved(:left_x, 16_000))]
}

test "an extra stays with its player, and keeps its share" {
  var session = two_players()
  session.connect(pad_3, sony_pad())
  session.attach(1, pad_3)
  session.report(pad_3, :moved(:right_trigger, 32767))
  session.report(pad_1, :moved(:right_trigger, 5000))

  expect swapped(edit session) == both_switched
  expect session.extras_of(1) == [pad_3]
  expect heard(edit session, pad_3, :moved(:right_trigger, 0))
    == [:input(1, :moved(:right_trigger, 0))]
}

test "two players can swap the halves of a keyboard" {
  enter: Button = :key(keys.enter)
  var session = Session.new()
  session.connect(board, keyboard)
  for key in [left_key, enter] { _ = tap(edit session, board, key) }

  expect swapped(edit session) == [
    :switched(1),
    :style_changed(1, :keyboard(:right_half)),
    :switched(2),
    :style_changed(2, :keyboard(:left_half)),
  ]

  expect heard(edit session, board, :pressed(left_key)) == [:input(2, :pressed(left_key))]
  expect heard(edit session, board, :pressed(enter)) == [:input(1, :pressed(enter))]
}

test "the menu's owner drives it from the controller that they get" {
  var session = two_players()
  session.open_menu(1)

  expect swapped(edit session) == both_switched
  expect heard(edit session, pad_2, :pressed(:south)) == [:menu_input(1, :pressed(:south))]
  expect heard(edit session, pad_1, :pressed(:south)) == [:input(2, :pressed(:south))]
}

test "a missing player hands over the controller that they were waiting for" {
  var session = two_players(second: xbox)
  session.disconnect(pad_2)

  expect swapped(edit session) == [
    :missing(1),
    :pause_requested(1, :disconnected),
    :style_changed(1, :gamepad(:xbox)),
    :returned(2),
    :style_changed(2, :gamepad(:playstation)),
  ]

  expect session.controller_of(2) == on(pad_1)
  expect plug(edit session, pad_3, xbox) == [:returned(1)]
}

test "two missing players swap what they're waiting for" {
  var session = two_players(second: xbox)
  session.disconnect(pad_1)
  session.disconnect(pad_2)

  expect swapped(edit session)
    == [:style_changed(1, :gamepad(:xbox)), :style_changed(2, :gamepad(:playstation))]
  expect plug(edit session, pad_3, sony_pad()) == [:returned(2)]
}

test "swapping a player with themselves, or with nobody, changes nothing" {
  var session = two_players()
  _ = heard(edit session, pad_1, :pressed(:south))
  session.swap(1, 1)
  expect session.swap(1, 3) fails :no_such_player
  expect session.swap(3, 1) fails :no_such_player
  expect session.swap(3, 3) fails :no_such_player
  expect session.take_events() == []
  expect heard(edit session, pad_1, :released(:south)) == [:input(1, :released(:south))]
}

test "the menu passes on if a swap leaves its owner missing, and doesn't come back" {
  var session = two_players()
  session.disconnect(pad_2)
  session.open_menu(1)
  _ = heard(edit session, pad_1, :pressed(:south))

  expect swapped(edit session) == [
    :menu_input(1, :released(:south)),
    :missing(1),
    :pause_requested(1, :disconnected),
    :returned(2),
    :menu_owner_changed(2),
  ]

  session.connect(pad_3, sony_pad())
  expect swapped(edit session) == both_switched and session.menu_owner() == 2
}

test "an open claim passes to the player who is now missing" {
  var session = two_players()
  session.connect(pad_3, sony_pad())
  session.disconnect(pad_2)
  expect tap(edit session, pad_3).last() == :claim_needed(on(pad_3), [2])

  expect swapped(edit session) == [
    :missing(1),
    :pause_requested(1, :disconnected),
    :returned(2),
    :claim_needed(on(pad_3), [1]),
  ]
}

test "a lost extra stays with its player, and keeps them on a claim" {
  var session = two_players()
  session.connect(pad_3, xbox)
  session.attach(2, pad_3)
  session.connect(pad_4, sony_pad())
  session.disconnect(pad_3)
  session.disconnect(pad_2)
  _ = tap(edit session, pad_4)

  expect swapped(edit session).last() == :claim_needed(on(pad_4), [1, 2])
  expect session.lost_extras_of(1) == [] and session.lost_extras_of(2) == [xbox]
  expect plug(edit session, pad_3, xbox)[0] == :extra_attached(2, pad_3)
}

test "a missing player whom the hints left out of a claim is added by a swap with another" {
  var session = two_players(second: xbox)
  session.connect(pad_3, sony_pad())
  expect session.join(on(pad_3)) == 3
  for id in [pad_1, pad_2, pad_3] { session.disconnect(id) }
  session.connect(pad_4, sony_pad())
  session.swap(2, 2)
  expect session.take_events().last() == :claim_needed(on(pad_4), [1, 3])

  expect swapped(edit session).last() == :claim_needed(on(pad_4), [2, 3, 1])
}

test "a shared keyboard that was lost comes back with its halves swapped" {
  var session = Session.new()
  session.connect(board, keyboard)
  for key in [left_key, right_key] { _ = tap(edit session, board, key) }
  session.disconnect(board)
  _ = swapped(edit session)

  expect plug(edit session, board, keyboard) == [:returned(1), :returned(2)]
  expect session.controller_of(1)?.part == :right_half
}

test "a pad's second connection goes to the player who has that pad now" {
  var session = two_players(second: sony_pad("A"))
  session.connect(pad_3, sony_pad("A"))
  expect swapped(edit session) == both_switched

  expect unplug(edit session, [pad_2])
    == [:missing(1), :pause_requested(1, :disconnected), :returned(1)]
  expect session.controller_of(1) == on(pad_3)
}

test "a swap adds nobody who is present to a claim, even with a lost extra" {
  var session = two_players()
  session.connect(pad_3, xbox)
  session.attach(1, pad_3)
  session.connect(pad_4, sony_pad())
  session.attach(2, pad_4)
  session.connect(pad_5, sony_pad())
  expect session.join(on(pad_5)) == 3
  for id in [pad_3, pad_4, pad_5] { session.disconnect(id) }
  session.connect(pad_5, sony_pad())
  expect session.claims().get(on(pad_5)) == [2, 3]
  expect swapped(edit session) == both_switched
}
