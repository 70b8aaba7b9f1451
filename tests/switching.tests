import controllers { Axis, Device, Input, Session, Settings }
import ./helpers {
  board, heard, joins, left_key, on, pad_1, pad_2, pad_3, right_key, tap, unplug, with_players,
}

fn playing_alone() -> Session {
  var session = with_players(1)
  session.set_joining(:closed)
  session
}

fn sweep(edit session: Session, axis: Axis, values: [i16]) {
  for value in values { session.report(pad_2, :moved(axis, value)) }
}

test "a lone player switches by a press, which counts, and the old pad lets go" {
  var session = if each(true, false) {
    playing_alone()
  } else {
    with_players(1, Settings { max_players: 1 })
  }

  _ = heard(edit session, pad_1, :pressed(:south))
  session.report(pad_2, :pressed(:south))
  session.report(pad_1, :released(:south))
  expect session.take_events()
    == [:input(1, :released(:south)), :switched(1), :input(1, :pressed(:south))]

  expect unplug(edit session, [pad_1]) == []
}

test "a lone player switches by pushing a stick or a trigger" {
  var session = playing_alone()
  (axis, value): (Axis, i16) = each((:left_x, -32768), (:right_y, 20_000), (:left_trigger, 32767))
  sweep(edit session, axis, [500, 15_000, value])
  expect session.take_events() == [:switched(1), :input(1, :moved(axis, value))]
}

test "drift, a stuck stick and a motion sensor switch nobody" {
  var session = playing_alone()
  sweep(edit session, :left_x, [0, 9000, -19_999, 19_999, 0])
  sweep(edit session, :left_y, [19_000, 21_000, 19_000, 32767])
  sweep(edit session, :left_trigger, [0, -32768])
  sweep(edit session, :other(0), [0, 32767])
  expect session.take_events() == []
}

test "a push has to start from under half of the threshold" {
  push_threshold = each(20_000, 9000)
  var session = with_players(1, Settings { max_players: 1, push_threshold })
  half = i16(push_threshold / 2)
  sign: i16 = each(1, -1)
  sweep(edit session, :left_x, [sign * half, 32767])
  expect session.take_events() == []

  sweep(edit session, :left_x, [sign * (half - 1), 32767])
  expect session.take_events() == [:switched(1), :input(1, :moved(:left_x, 32767))]
}

test "a new pad inherits nothing from the last one that had its id" {
  var session = with_players(1)
  session.report(pad_2, :moved(:left_x, 0))
  session.set_joining(:closed)
  if each(true, false) { session.disconnect(pad_2) }
  session.connect(pad_2, Device { kind: :gamepad(:nintendo) })

  sweep(edit session, :left_x, [32767])  // It's stuck there.
  expect session.take_events() == []
}

test "a stick stays centered when some other pad goes" {
  var session = playing_alone()
  sweep(edit session, :left_x, [0])
  session.disconnect(pad_3)
  sweep(edit session, :left_x, [32767])
  expect session.controller_of(1) == on(pad_2)
}

test "a stick that's left pushed doesn't take the player back" {
  var session = playing_alone()
  sweep(edit session, :left_x, [0, 30_000])
  _ = tap(edit session, pad_1)
  sweep(edit session, :left_x, [19_000, 31_000])
  expect session.controller_of(1) == on(pad_1)
}

test "nobody switches in a lobby that's waiting for more, or among several players" {
  var session = with_players(1)
  sweep(edit session, :left_x, [0, 32767])
  expect tap(edit session, pad_2) == joins(2)

  session.set_joining(:closed)
  expect tap(edit session, board, left_key) == []
}

test "a lone player whose battery died just picks up something else" {
  var session = playing_alone()
  _ = unplug(edit session, [pad_1])
  expect tap(edit session, pad_2)[0] == :returned(1)
}

test "a lone player has the whole keyboard and keeps it when a friend drops in" {
  var session = with_players(0)
  _ = tap(edit session, board, left_key)
  session.set_joining(:only([:start]))
  expect session.take_events() == [:style_changed(1, :keyboard(:whole))]

  session.report(board, :pressed(left_key))
  session.report(board, :pressed(right_key))
  expect session.take_events() == [:input(1, :pressed(left_key)), :input(1, :pressed(right_key))]

  expect tap(edit session, pad_1, :start) == joins(2)
  expect session.owner(board, :button(each(left_key, right_key))) == 1
}

test "a game can choose how far a push has to go" {
  var session = with_players(1, Settings { max_players: 1, push_threshold: 30_000 })
  sweep(edit session, :left_x, [0, 29_999])
  expect session.take_events() == []
  sweep(edit session, :left_x, [30_000])
  expect session.controller_of(1) == on(pad_2)
}

test "a worn spare doesn't take a lone player who is pressing a key, and its push is spent" {
  var session = with_players(0)
  _ = tap(edit session, board, left_key)
  session.set_joining(:closed)
  session.report(board, :pressed(left_key))
  _ = session.take_events()

  sweep(edit session, :left_x, [0, 21_000])
  expect session.take_events() == []

  session.report(board, :released(left_key))
  sweep(edit session, :left_x, [22_000])
  expect session.take_events() == [:input(1, :released(left_key))]

  sweep(edit session, :left_x, [0, 21_000])
  expect session.take_events()
    == [:switched(1), :style_changed(1, :gamepad(:xbox)), :input(1, :moved(:left_x, 21_000))]
}

test "a stick that's at the threshold keeps its player from a push, but not from a press" {
  var session = playing_alone()
  session.report(pad_1, :moved(:left_x, 20_000))
  _ = session.take_events()

  sweep(edit session, :left_x, [0, 21_000])
  expect session.take_events() == []
  expect tap(edit session, pad_2).has(:switched(1))
}

test "what's pressed in the menu, or through its opening, keeps a player from a push" {
  var session = playing_alone()
  input: Input = each(:pressed(:south), :moved(:right_trigger, 32767), :moved(:left_y, -20_000))
  if each(true, false) { session.open_menu(1) }
  session.report(pad_1, input)
  session.open_menu(1)
  _ = session.take_events()

  sweep(edit session, :left_x, [0, 21_000])
  expect session.take_events() == []
}

test "a slight tilt, a resting trigger or a motion sensor keeps nobody from a push" {
  var session = playing_alone()
  (axis, value): (Axis, i16) = each((:left_x, 19_999), (:left_trigger, -32768), (:other(0), 32767))
  session.report(pad_1, :moved(axis, value))
  sweep(edit session, :left_x, [0, 21_000])
  expect session.controller_of(1) == on(pad_2)
}

test "after release_all, a player is pressing nothing" {
  var session = playing_alone()
  session.report(pad_1, :pressed(:south))
  session.report(pad_1, :moved(:left_x, 32767))
  session.release_all()
  sweep(edit session, :left_x, [0, 21_000])
  expect session.controller_of(1) == on(pad_2)
}
