// Which of its player's lost devices a returning pad is taken for.
import controllers { Controller, DeviceId, Session }
import ./helpers { generic_pad, pad_3, pad_4, pad_5, plug, sony_pad, two_players, unplug }

const nameless = generic_pad()
const shifter = generic_pad("shifter")
const pedals = generic_pad("pedals")

// Player 1 has lost three extras, and all but the shifter are back.
fn waiting_for_the_shifter() -> Session {
  var session = two_players([(1, nameless), (1, shifter), (1, pedals), (2, shifter)])
  _ = unplug(edit session, [pad_3, pad_4, pad_5])
  expect plug(edit session, pad_5, pedals) == [:extra_attached(1, pad_5)]
  expect session.lost_extras_of(1) == [nameless, shifter]
  expect plug(edit session, pad_3, nameless) == [:extra_attached(1, pad_3)]
  session
}

test "a hub's extras all come back, though one has no model" {
  var session = waiting_for_the_shifter()
  expect plug(edit session, pad_4, shifter) == [:extra_attached(1, pad_4)]
  expect session.lost_extras_of(1) == []
}

test "a hub's last extra needs a claim if another player has lost one like it" {
  var session = waiting_for_the_shifter()
  _ = unplug(edit session, [DeviceId(6)])
  expect plug(edit session, pad_4, shifter) == [:claim_needed(Controller { id: pad_4 }, [1, 2])]
}

test "an extra that's plugged in as another model is known by its serial" {
  var session = two_players([(1, sony_pad(model: "N")), (1, sony_pad("A"))])
  _ = unplug(edit session, [pad_3])
  expect plug(edit session, pad_5, sony_pad("A", "N")) == []
  expect unplug(edit session, [pad_4])
    == [:extra_lost(1, pad_4), :pause_requested(1, :disconnected), :extra_attached(1, pad_5)]
  expect session.lost_extras_of(1) == [sony_pad(model: "N")]
  expect plug(edit session, pad_3, sony_pad(model: "N")) == [:extra_attached(1, pad_3)]
}
