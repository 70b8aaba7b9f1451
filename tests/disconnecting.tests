import controllers { Settings }
import ./helpers { keyboard, pad_a, pad_b, pad_c, tap, with_players, xbox_pad }

test "a disconnect releases what that device held, and then asks to pause" {
  var session = with_players(2)
  session.report(pad_a, :pressed(:north))
  session.report(pad_b, :pressed(:south))
  session.report(pad_b, :moved(:left_x, -32768))
  session.report(pad_b, :moved(:right_trigger, 32767))
  _ = session.take_events()

  session.disconnect(pad_b)
  expect session.take_events() == [
    :input(2, :released(:south)),
    :input(2, :moved(:left_x, 0)),
    :input(2, :moved(:right_trigger, 0)),
    :missing(2),
    :pause_requested(2, :disconnected),
  ]

  session.report(pad_a, :released(:north))
  expect session.take_events() == [:input(1, :released(:north))]
}

test "reports that arrive after a disconnect are ignored" {
  var session = with_players(1)
  session.disconnect(pad_a)
  _ = session.take_events()
  session.disconnect(pad_a)
  expect tap(edit session, pad_a) == []
}

test "a device that nobody holds goes without a pause" {
  var session = with_players(2)
  session.disconnect(pad_c)
  expect session.take_events() == []
}

test "a missing player keeps their place until the game removes them" {
  var session = with_players(2, Settings { max_players: 2 })
  session.disconnect(pad_a)
  _ = tap(edit session, pad_c)
  expect session.players() == [1, 2] and session.missing_players() == [1]

  session.leave(1)
  expect session.players() == [2] and session.missing_players() == []
}

test "a button that came up while the window had no focus works the next time" {
  var session = with_players(1)
  session.report(pad_a, :pressed(:south))
  session.release_all()
  expect session.take_events() == [:input(1, :pressed(:south)), :input(1, :released(:south))]
  expect tap(edit session, pad_a) == [:input(1, :pressed(:south)), :input(1, :released(:south))]
}

test "a device that's reported twice stays with its player" {
  var session = with_players(2)
  session.connect(pad_a, xbox_pad)
  expect session.take_events() == []
}

test "a different device under the same id means that the first has gone" {
  var session = with_players(2)
  session.report(pad_a, :pressed(:south))
  _ = session.take_events()
  session.connect(pad_a, keyboard)
  expect session.take_events()
    == [:input(1, :released(:south)), :missing(1), :pause_requested(1, :disconnected)]
}
