import controllers { Session, Settings }
import ./helpers {
  heard, is_in_either_order, joins, on, pad_1, pad_2, pad_3, plug, tap, with_players, xbox_pad,
}

test "a pause button asks to pause, and then belongs to the menu" {
  var session = with_players(2)
  session.report(pad_2, :pressed(:start))
  expect session.take_events() == [:input(2, :pressed(:start)), :pause_requested(2, :pause_button)]

  // Start is still down, and mustn't close the menu that it opened.
  session.open_menu(2)
  session.report(pad_2, :pressed(:start))
  session.report(pad_2, :released(:start))
  expect session.take_events() == [:input(2, :released(:start)), :menu_owner_changed(2)]
  expect tap(edit session, pad_2, :start)
    == [:menu_input(2, :pressed(:start)), :menu_input(2, :released(:start))]
}

test "joining with Start doesn't pause, and a game can choose other buttons" {
  var session = with_players(0, Settings { pause_buttons: [:start, :select] })
  expect tap(edit session, pad_1, :start) == joins(1)
  expect tap(edit session, pad_1, :select).has(:pause_requested(1, :pause_button))
}

test "the first of two requests gets the menu, and the other player can't drive it" {
  var session = with_players(2)
  session.open_menu(2)
  session.open_menu(1)
  expect session.take_events() == [:menu_owner_changed(2)]
  expect tap(edit session, pad_1) == [:input(1, :pressed(:south)), :input(1, :released(:south))]
}

test "the press that closes the menu doesn't reach the game" {
  var session = with_players(1)
  session.open_menu(1)
  session.report(pad_1, :pressed(:south))
  _ = session.take_events()
  session.close_menu()
  session.report(pad_1, :released(:south))
  expect session.take_events() == [:menu_input(1, :released(:south)), :menu_owner_changed(none)]
  expect not session.is_menu_open()
}

test "the menu passes on when its owner goes, and isn't snatched back" {
  var session = with_players(3)
  session.open_menu(1)
  session.disconnect(pad_1)
  expect session.menu_owner() == 2
  session.connect(pad_1, xbox_pad())
  expect session.menu_owner() == 2
  session.leave(2)
  expect session.menu_owner() == 1
}

test "a menu that's opened for a player who has gone goes to someone who can drive it" {
  var session = with_players(3)
  if each(true, false) { session.disconnect(pad_3) } else { session.leave(3) }
  session.open_menu(3)
  expect session.menu_owner() == 1
}

test "with nobody present, the menu waits for the first to return" {
  var session = with_players(1)
  session.disconnect(pad_1)
  session.open_menu(1)
  expect session.is_menu_open() and session.menu_owner() is none
  expect plug(edit session, pad_1, xbox_pad()).last() == :menu_owner_changed(1)
}

// Player 1 paused at full throttle with south down, and has moved the stick in the menu.
fn paused_mid_race() -> Session {
  var session = with_players(1)
  session.set_joining(:closed)
  session.report(pad_1, :moved(:right_trigger, 32767))
  session.report(pad_1, :moved(:left_x, 9000))
  session.report(pad_1, :pressed(:south))
  session.open_menu(1)
  session.report(pad_1, :moved(:left_x, 0))
  session.report(pad_1, :moved(:left_y, -12_000))
  _ = session.take_events()
  session
}

test "closing the menu resumes its owner's axes, and not their buttons" {
  var session = paused_mid_race()
  session.close_menu()
  events = session.take_events()
  expect events[..2] == [:menu_input(1, :moved(:left_y, 0)), :menu_owner_changed(none)]
  expect is_in_either_order(
    events[2..],
    :input(1, :moved(:right_trigger, 32767)),
    :input(1, :moved(:left_y, -12_000)),
  )

  expect heard(edit session, pad_1, :moved(:right_trigger, 32767)) == []

  session.disconnect(pad_1)
  expect is_in_either_order(
    session.take_events()[..2],
    :input(1, :moved(:right_trigger, 0)),
    :input(1, :moved(:left_y, 0)),
  )
}

test "an axis isn't resumed after release_all, or from an earlier connection" {
  var session = paused_mid_race()
  if each(true, false) {
    session.release_all()
  } else {
    session.disconnect(pad_1)
    session.connect(pad_1, xbox_pad())
  }

  _ = session.take_events()
  session.close_menu()
  expect session.take_events() == [:menu_owner_changed(none)]
}

test "an axis is resumed whatever its kind, even if nobody heard it move" {
  var session = with_players(2)
  session.report(pad_3, :moved(:other(3), -5))
  session.report(pad_2, :moved(:left_x, 100))
  session.open_menu(1)
  session.assign(1, on(pad_3))
  _ = session.take_events()

  session.close_menu()
  session.close_menu()
  expect session.take_events() == [:menu_owner_changed(none), :input(1, :moved(:other(3), -5))]
}

test "no other change of hands sends an axis again" {
  var session = with_players(2)
  session.report(pad_2, :moved(:left_x, 100))
  session.report(pad_3, :moved(:left_x, 200))
  session.open_menu(1)
  _ = session.take_events()

  session.assign(1, on(pad_3))
  session.leave(1)
  expect session.take_events()
    == [:switched(1), :input(2, :moved(:left_x, 0)), :left(1), :menu_owner_changed(2)]
}
