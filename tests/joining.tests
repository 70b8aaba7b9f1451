import controllers { Axis, DeviceId, Settings }
import ./helpers { board, joins, left_key, pad_1, pad_2, pad_3, right_key, tap, with_players }

test "a press joins, and only later presses reach the game" {
  var session = with_players(0)
  expect tap(edit session, pad_2) == joins(1)
  expect tap(edit session, pad_1) == joins(2)
  expect tap(edit session, pad_1) == [:input(2, :pressed(:south)), :input(2, :released(:south))]
  expect session.players() == [1, 2]
}

test "no stick or trigger joins anyone" (moves: List<(Axis, i16)>) {
  var session = with_players(0)
  for (axis, value) in moves { session.report(pad_1, :moved(axis, value)) }
  expect session.take_events() == [] and session.players() == []
}

test "nobody joins a full or closed session" {
  var full = with_players(2, Settings { max_players: 2 })
  expect tap(edit full, pad_3) == []

  var closed = with_players(each(0, 2))
  closed.set_joining(:closed)
  expect tap(edit closed, pad_3) == []
}

test "four may join, unless the game says otherwise" {
  var session = with_players(3)
  _ = tap(edit session, board, left_key)
  expect tap(edit session, board, right_key)
    == [:input(4, :pressed(right_key)), :input(4, :released(right_key))]
  expect session.players() == [1, 2, 3, 4]
}

test "joining can be kept to certain buttons" {
  var session = with_players(2)
  session.set_joining(:only([:start]))
  expect tap(edit session, pad_3, :south) == []
  expect tap(edit session, pad_3, :start) == joins(3)
}

test "a player who leaves lets go first, and the next to join gets their number" {
  var session = with_players(2)
  session.report(pad_1, :pressed(:east))
  _ = session.take_events()
  session.leave(1)
  expect session.take_events() == [:input(1, :released(:east)), :left(1)]

  // The button that they left with is still down, and mustn't join them again.
  session.report(pad_1, :pressed(:east))
  expect tap(edit session, pad_3) == joins(1)
  expect session.players() == [1, 2]
  expect session.leave(3) fails :no_such_player
}

test "a game that reports every control on every frame gets only the changes" {
  var session = with_players(1)
  for _ in 0..3 {
    session.report(pad_1, :pressed(:west))
    session.report(pad_1, :released(:north))
    session.report(pad_1, :moved(:left_x, 900))
    session.report(pad_1, :moved(:left_y, 0))
  }

  expect session.take_events() == [:input(1, :pressed(:west)), :input(1, :moved(:left_x, 900))]
}

test "a device that isn't connected can't join" {
  var session = with_players(0)
  expect tap(edit session, DeviceId(99)) == []
}
