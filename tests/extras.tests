// A player can have gamepads besides their main controller, and the game sees them all as one.
import controllers { Device, Input, Session }
import ./helpers {
  board, heard, is_in_either_order, keyboard, on, pad_1, pad_2, pad_3, pad_4, sony_pad, tap,
  with_an_extra,
}

test "an extra is its player's, and nobody can have it until it's detached" {
  var session = Session.new()
  session.connect(pad_1, sony_pad())
  _ = tap(edit session, pad_1)
  session.connect(pad_3, Device { kind: :gamepad(:generic), model: "M" })
  session.attach(1, pad_3)
  expect session.take_events() == [:extra_attached(1, pad_3)]
  expect session.extras_of(1) == [pad_3] and session.free_controllers() == []

  for input in List<Input>() + [:moved(:right_trigger, 32767), :pressed(:south)] {
    expect heard(edit session, pad_3, input) == [:input(1, input)]
  }

  expect session.players() == [1] and session.style(1) == :gamepad(:playstation)
  expect session.assign(1, on(pad_3)) fails :controller_taken
  expect session.join(on(pad_3)) fails :controller_taken
  expect session.attach(1, pad_1) fails :controller_taken
  session.connect(board, keyboard)
  expect session.attach(1, board) fails :no_such_controller

  session.detach(pad_3)
  events = session.take_events()
  expect is_in_either_order(
    events[..2],
    :input(1, :moved(:right_trigger, 0)),
    :input(1, :released(:south)),
  )

  expect events[2..] == [:extra_detached(1, pad_3)]
  expect session.free_controllers().has(on(pad_3))
}

test "a refused attachment, a repeated one and detaching a main controller change nothing" {
  var session = with_an_extra(2)
  expect session.attach(3, pad_3) fails :no_such_player
  expect session.attach(1, pad_4) fails :no_such_controller
  expect session.attach(1, pad_2) fails :controller_taken
  expect session.attach(2, pad_3) fails :controller_taken
  session.attach(1, pad_3)
  session.detach(each(pad_1, pad_4))
  expect session.take_events() == []
  expect session.extras_of(1) == [pad_3] and session.extras_of(2) == []
}

test "attaching a pad ends its claim, and leaves a missing player missing" {
  var session = with_an_extra(2)
  session.connect(pad_4, sony_pad())
  session.disconnect(pad_2)
  expect tap(edit session, pad_4).last() == :claim_needed(on(pad_4), [2])

  session.attach(2, pad_4)
  expect session.take_events() == [:extra_attached(2, pad_4), :claim_ended(on(pad_4))]
  expect session.missing_players() == [2]
}

test "leaving releases and frees a player's extras, with no event for each" {
  var session = with_an_extra(2)
  _ = heard(edit session, pad_3, :pressed(:south))
  session.leave(1)
  expect session.take_events() == [:input(1, :released(:south)), :left(1)]
  expect session.join(on(pad_3)) == 1 and session.extras_of(1) == []
}

test "a button is down from the first press until the last release, and pauses once" {
  var session = with_an_extra(1)
  expect heard(edit session, pad_1, :pressed(:south)) == [:input(1, :pressed(:south))]
  expect heard(edit session, pad_3, :pressed(:south)) == []
  expect heard(edit session, pad_1, :released(:south)) == []
  expect heard(edit session, pad_3, :released(:south)) == [:input(1, :released(:south))]

  expect heard(edit session, pad_3, :pressed(:start))
    == [:input(1, :pressed(:start)), :pause_requested(1, :pause_button)]
  expect heard(edit session, pad_1, :pressed(:start)) == []
}

test "the menu releases all of a player's devices, and resumes each axis once" {
  var session = with_an_extra(1)
  _ = heard(edit session, pad_1, :moved(:right_trigger, 5000))
  _ = heard(edit session, pad_3, :moved(:right_trigger, 32767))
  session.open_menu(1)
  expect session.take_events() == [:input(1, :moved(:right_trigger, 0)), :menu_owner_changed(1)]
  expect heard(edit session, pad_3, :pressed(:south)) == [:menu_input(1, :pressed(:south))]

  session.close_menu()
  expect session.take_events() == [
    :menu_input(1, :released(:south)),
    :menu_owner_changed(none),
    :input(1, :moved(:right_trigger, 32767)),
  ]

  expect heard(edit session, pad_3, :moved(:right_trigger, 0))
    == [:input(1, :moved(:right_trigger, 5000))]
}

test "what a pad had down before it was attached counts from a fresh press or its next report" {
  var session = with_an_extra(2)
  session.connect(pad_4, sony_pad())
  session.report(pad_4, :pressed(:south))
  session.report(pad_4, :moved(:left_x, 9000))
  session.attach(1, pad_4)
  expect heard(edit session, pad_4, :pressed(:south)) == [:extra_attached(1, pad_4)]
  expect tap(edit session, pad_1) == [:input(1, :pressed(:south)), :input(1, :released(:south))]
  expect heard(edit session, pad_1, :moved(:left_x, 100)) == [:input(1, :moved(:left_x, 100))]
  expect heard(edit session, pad_4, :moved(:left_x, 9000)) == [:input(1, :moved(:left_x, 9000))]
}

test "what's pressed on an extra keeps a lone player from a push, even while they're missing" {
  var session = with_an_extra(1)
  session.connect(pad_2, sony_pad())
  if each(true, false) { session.disconnect(pad_1) }
  _ = heard(edit session, pad_3, each(:pressed(:south), :moved(:right_trigger, 20_000)))
  session.report(pad_2, :moved(:left_x, 0))
  expect heard(edit session, pad_2, :moved(:left_x, 21_000)) == []
}
