import controllers { Settings }
import ./helpers { heard, keyboard, pad_1, pad_2, pad_3, plug, tap, unplug, with_players, xbox_pad }

test "a disconnect releases what was pressed on that device, and then asks to pause" {
  var session = with_players(2)
  session.report(pad_1, :pressed(:north))
  session.report(pad_2, :pressed(:south))
  session.report(pad_2, :moved(:left_x, -32768))
  session.report(pad_2, :moved(:right_trigger, 32767))
  _ = session.take_events()

  expect unplug(edit session, [pad_2]) == [
    :input(2, :released(:south)),
    :input(2, :moved(:left_x, 0)),
    :input(2, :moved(:right_trigger, 0)),
    :missing(2),
    :pause_requested(2, :disconnected),
  ]

  expect heard(edit session, pad_1, :released(:north)) == [:input(1, :released(:north))]
}

test "reports that arrive after a disconnect are ignored" {
  var session = with_players(1)
  _ = unplug(edit session, [pad_1])
  session.disconnect(pad_1)
  expect tap(edit session, pad_1) == []
}

test "a device that nobody holds goes without a pause" {
  var session = with_players(2)
  expect unplug(edit session, [pad_3]) == []
}

test "a missing player keeps their place until the game removes them" {
  var session = with_players(2, Settings { max_players: 2 })
  session.disconnect(pad_1)
  _ = tap(edit session, pad_3)
  expect session.players() == [1, 2] and session.missing_players() == [1]

  session.leave(1)
  expect session.players() == [2] and session.missing_players() == []
}

test "a button that came up while the window had no focus works the next time" {
  var session = with_players(1)
  session.report(pad_1, :pressed(:south))
  session.release_all()
  expect session.take_events() == [:input(1, :pressed(:south)), :input(1, :released(:south))]
  expect tap(edit session, pad_1) == [:input(1, :pressed(:south)), :input(1, :released(:south))]
}

test "a device that's reported twice stays with its player" {
  var session = with_players(2)
  expect plug(edit session, pad_1, xbox_pad()) == []
}

test "a different device under the same id means that the first has gone" {
  var session = with_players(2)
  session.report(pad_1, :pressed(:south))
  _ = session.take_events()
  expect plug(edit session, pad_1, keyboard)
    == [:input(1, :released(:south)), :missing(1), :pause_requested(1, :disconnected)]
}
