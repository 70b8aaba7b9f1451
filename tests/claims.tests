import controllers { Controller, DeviceId, Session, Settings }
import ./helpers {
  board, joins, left_half, on, pad_1, pad_2, pad_3, right_half, tap, unplug, with_players,
}

const spare = on(pad_3)

// Player 2 is missing, and someone has pressed a button on the spare pad.
fn asking(settings: Settings = Settings {}) -> Session {
  var session = with_players(2, settings)
  _ = unplug(edit session, [pad_2])
  expect tap(edit session, pad_3) == [:claim_needed(spare, [2])]
  session
}

test "a spare drives its own prompt, and the press that answers doesn't reach the game" {
  var session = asking()
  session.report(pad_3, :pressed(:south))
  session.assign(2, spare)
  session.report(pad_3, :released(:south))
  expect session.take_events() == [
    :claim_input(spare, :pressed(:south)),
    :claim_input(spare, :released(:south)),
    :returned(2),
    :claim_ended(spare),
  ]

  expect session.controller_of(2) == spare
}

test "a player who goes missing later may claim the spare too" {
  var session = asking()
  expect unplug(edit session, [pad_1])
    == [:missing(1), :pause_requested(1, :disconnected), :claim_needed(spare, [1, 2])]
}

test "a stick on a spare raises no claim" {
  var session = with_players(2)
  _ = unplug(edit session, [pad_2])
  session.report(pad_3, :moved(:left_x, 0))
  session.report(pad_3, :moved(:left_x, 32767))
  expect session.take_events() == []
}

test "whoever picked up the spare may be someone new" {
  var session = asking()
  expect session.join(spare) == 3
  expect session.take_events() == joins(3) + [:claim_ended(spare)]
  expect session.missing_players() == [2]
}

test "a dismissed claim is asked again at the next press" {
  var session = asking()
  session.dismiss_claim(spare)
  expect tap(edit session, pad_3) == [:claim_ended(spare), :claim_needed(spare, [2])]
}

test "a claim ends when its controller or its last player goes" {
  var session = asking()
  if each(true, false) { session.disconnect(pad_3) } else { session.leave(2) }
  expect session.take_events().last() == :claim_ended(spare)
  expect session.claims().is_empty()
}

test "a refused answer changes nothing" {
  var session = asking(Settings { max_players: 2 })
  expect session.join(spare) fails :full
  expect session.assign(3, spare) fails :no_such_player
  expect session.assign(2, on(pad_1)) fails :controller_taken
  expect session.assign(2, Controller { id: DeviceId(99) }) fails :no_such_controller
  expect session.assign(2, Controller { id: pad_3, part: :left_half }) fails :no_such_controller
  expect session.assign(2, Controller { id: board }) fails :no_such_controller
  expect session.take_events() == [] and session.claims() == Map.of_pairs([(spare, [2])])
}

test "the game can move a player to a free controller" {
  var session = with_players(2)
  session.assign(1, spare)
  session.assign(1, spare)
  expect session.take_events() == [:switched(1)]
  expect session.free_controllers() == [left_half, right_half, on(pad_1)]
}

test "events can be printed, for a game's log" {
  var session = asking()
  session.dismiss_claim(spare)
  expect "{session.take_events()[0]}" == "device 3 (whole) no longer needs a claim"
}
