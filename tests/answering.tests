// Answering a claim by naming just the controller and the player.
import controllers { Controller, Part, Session, Settings }
import ./helpers {
  board, generic_pad, on, pad_1, pad_2, pad_3, pad_4, pad_5, pad_6, pedals, plug, tap, two_players,
  unplug, with_players, xbox_pad,
}

const wheel = generic_pad("wheel")

fn racing() -> Session { two_players([(1, pedals), (2, pedals)], wheel, wheel) }

test "an answer makes pedals an extra, and a wheel the main controller" {
  var session = racing()
  _ = unplug(edit session, [pad_1, pad_2, pad_3, pad_4])
  expect plug(edit session, pad_3, pedals) == [:claim_needed(on(pad_3), [1, 2])]
  session.answer_claim(on(pad_3), 1)
  expect session.take_events() == [:extra_attached(1, pad_3), :claim_ended(on(pad_3))]
  expect session.missing_players() == [1, 2]

  expect plug(edit session, pad_1, wheel) == [:claim_needed(on(pad_1), [1, 2])]
  session.answer_claim(on(pad_1), 1)
  expect session.take_events() == [:returned(1), :claim_ended(on(pad_1))]
  expect session.controller_of(1) == on(pad_1)

  expect plug(edit session, pad_2, wheel) == [:returned(2)]
  expect plug(edit session, pad_4, pedals) == [:extra_attached(2, pad_4)]
}

test "a spare that fits nothing is a present player's extra, and a missing one's controller" {
  var session = racing()
  for id in [pad_5, pad_6] { session.connect(id, xbox_pad(model: "M")) }

  _ = unplug(edit session, [pad_1, pad_3, pad_4])
  for id in [pad_5, pad_6] {
    expect tap(edit session, id) == [:claim_needed(on(id), [1, 2])]
  }

  expect session.answer_claim(on(pad_5), 3) fails :no_such_player
  expect session.answer_claim(on(pad_2), 1) fails :controller_taken
  session.answer_claim(on(pad_6), 2)
  expect session.take_events() == [:extra_attached(2, pad_6), :claim_ended(on(pad_6))]

  session.answer_claim(on(pad_5), 1)
  expect session.take_events()
    == [:returned(1), :style_changed(1, :gamepad(:xbox)), :claim_ended(on(pad_5))]
  expect session.controller_of(1) == on(pad_5)
  expect session.lost_extras_of(each(1, 2)) == [pedals]
}

test "an answer needs no open claim" {
  var session = racing()
  session.connect(pad_5, pedals)
  session.answer_claim(on(pad_5), 2)
  expect session.take_events() == [:extra_attached(2, pad_5)]
}

test "a keyboard is assigned, whole or in halves, even to a player who is present" {
  (split_keyboards, part): (Bool, Part) = each((true, :right_half), (false, :whole))
  var session = with_players(2, Settings { split_keyboards })
  session.answer_claim(Controller { id: board, part }, 1)
  expect session.controller_of(1) == Controller { id: board, part }
}

test "an answer is refused for half a pad, a pad that's gone or a player's own controller" {
  var session = racing()
  session.connect(pad_5, pedals)
  expect session.answer_claim(
    Controller { id: pad_5, part: :left_half },
    1,
  ) fails :no_such_controller
  expect session.answer_claim(on(pad_6), 1) fails :no_such_controller
  expect session.answer_claim(on(pad_1), 1) fails :controller_taken
  expect session.take_events() == []
}
