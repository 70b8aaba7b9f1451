// Sessions in which several rules meet, and the answer may surprise a game.
import controllers { Input }
import ./helpers {
  board, generic_pad, heard, joins, keyboard, left_half, left_key, on, pad_1, pad_2, pad_3, pad_4,
  pedals, playing_on, plug, sony_pad, tap, two_players, unplug, xbox_pad,
}

const full_throttle: Input = :moved(:right_trigger, 32767)
const no_throttle: Input = :moved(:right_trigger, 0)
const xbox = xbox_pad(model: "M")

test "another player's release comes during a pause, and isn't sent again afterward" {
  var session = two_players()
  session.report(pad_2, full_throttle)
  session.open_menu(1)
  _ = session.take_events()
  expect heard(edit session, pad_2, no_throttle) == [:input(2, no_throttle)]

  session.close_menu()
  expect session.take_events() == [:menu_owner_changed(none)]
}

test "after a swap in the menu, only its owner's throttle is sent again" {
  var session = two_players()
  for id in [pad_1, pad_2] { session.report(id, full_throttle) }
  session.open_menu(1)
  _ = session.take_events()

  session.swap(1, 2)
  expect session.take_events() == [:input(2, no_throttle), :switched(1), :switched(2)]
  session.close_menu()
  expect session.take_events() == [:menu_owner_changed(none), :input(1, full_throttle)]
  expect heard(edit session, pad_1, full_throttle) == [:input(2, full_throttle)]
}

test "learning a connected pad's serial counts as a disconnect, and may need a claim" {
  var session = two_players()
  _ = unplug(edit session, [pad_2])
  expect plug(edit session, pad_1, sony_pad("A"))
    == [:missing(1), :pause_requested(1, :disconnected), :claim_needed(on(pad_1), [1, 2])]

  session.answer_claim(on(pad_1), 1)
  expect session.take_events() == [:returned(1), :claim_ended(on(pad_1))]
}

test "a lost extra with no hints takes another player's spare, until it's detached" {
  var session = two_players([(1, generic_pad())])
  _ = unplug(edit session, [pad_3, pad_2])
  expect plug(edit session, pad_4, xbox) == [:extra_attached(1, pad_4)]

  session.detach(pad_4)
  expect tap(edit session, pad_4) == [:extra_detached(1, pad_4), :claim_needed(on(pad_4), [2])]
  session.answer_claim(on(pad_4), 2)
  expect session.take_events()
    == [:returned(2), :style_changed(2, :gamepad(:xbox)), :claim_ended(on(pad_4))]
  expect session.lost_extras_of(1) == []
}

test "answering a keyboard's claim for a player who only lost an extra moves them to it" {
  var session = two_players([(1, pedals)])
  session.connect(board, keyboard)
  _ = unplug(edit session, [pad_3, pad_2])
  expect tap(edit session, board, left_key) == [:claim_needed(left_half, [1, 2])]

  session.answer_claim(left_half, 1)
  expect session.take_events()
    == [:switched(1), :style_changed(1, :keyboard(:left_half)), :claim_ended(left_half)]
  expect session.free_controllers().has(on(pad_1)) and session.lost_extras_of(1) == [pedals]
}

test "a spare's claim that's left with just a lost extra stops it joining, until it's dismissed" {
  var session = two_players([(1, pedals)])
  session.connect(pad_4, xbox)
  _ = unplug(edit session, [pad_3, pad_2])
  expect tap(edit session, pad_4) == [:claim_needed(on(pad_4), [1, 2])]
  expect plug(edit session, pad_2, sony_pad()) == [:returned(2), :claim_needed(on(pad_4), [1])]

  session.set_joining(:any_button)
  expect tap(edit session, pad_4)
    == [:claim_input(on(pad_4), :pressed(:south)), :claim_input(on(pad_4), :released(:south))]
  session.dismiss_claim(on(pad_4))
  expect tap(edit session, pad_4) == [:claim_ended(on(pad_4))] + joins(3)
}

test "a swap that corrects an answer leaves a player waiting for the other's pad" {
  var session = playing_on([sony_pad("A"), sony_pad("B")])
  _ = unplug(edit session, [pad_1, pad_2])
  expect plug(edit session, pad_3, sony_pad()) == [:claim_needed(on(pad_3), [1, 2])]
  session.answer_claim(on(pad_3), 2)
  _ = session.take_events()

  session.swap(1, 2)
  expect session.take_events() == [:returned(1), :missing(2), :pause_requested(2, :disconnected)]
  expect plug(edit session, pad_2, sony_pad("B")) == []
  expect session.free_controllers() == [on(pad_2)]
}

test "a press on a lone player's second connection switches them to it, and so comes twice" {
  var session = playing_on([sony_pad("A")])
  expect plug(edit session, pad_2, sony_pad("A")) == []

  expect heard(edit session, pad_1, :pressed(:south)) == [:input(1, :pressed(:south))]
  expect heard(edit session, pad_2, :pressed(:south))
    == [:input(1, :released(:south)), :switched(1), :input(1, :pressed(:south))]
}
