import ./helpers { board, joins, left_key, on, pad_1, pad_3, sony_pad, tap, unplug, with_players }

test "each player sees their own pad's pictures, even while it's gone" {
  var session = with_players(1)
  session.connect(pad_3, sony_pad(model: ""))
  expect tap(edit session, pad_3) == joins(2, :gamepad(:playstation))

  session.disconnect(pad_3)
  expect session.style(1) == :gamepad(:xbox) and session.style(2) == :gamepad(:playstation)
  expect session.style(3) is none
}

test "the pictures follow a lone player, and change before the press arrives" {
  var session = with_players(1)
  session.set_joining(:closed)
  session.report(board, :pressed(left_key))
  expect session.take_events()
    == [:switched(1), :style_changed(1, :keyboard(:whole)), :input(1, :pressed(left_key))]
}

test "the pictures follow a player to a spare" {
  var session = with_players(2)
  session.connect(pad_3, sony_pad(model: ""))
  _ = unplug(edit session, [pad_1])
  session.assign(1, on(pad_3))
  expect session.take_events() == [:returned(1), :style_changed(1, :gamepad(:playstation))]
}
