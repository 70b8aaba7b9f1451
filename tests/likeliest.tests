// Which of its player's lost devices a returning pad is taken for.
import controllers { Device, Session }
import ./helpers {
  generic_pad, on, pad_1, pad_2, pad_3, pad_4, pad_5, pad_6, pedals, plug, sony_pad, tap,
  two_players, unplug,
}

const nameless = generic_pad()
const shifter = generic_pad("shifter")

// Player 1 has lost three extras, and all but the shifter are back.
fn waiting_for_the_shifter() -> Session {
  var session = two_players([(1, nameless), (1, shifter), (1, pedals), (2, shifter)])
  _ = unplug(edit session, [pad_3, pad_4, pad_5])
  expect plug(edit session, pad_5, pedals) == [:extra_attached(1, pad_5)]
  expect session.lost_extras_of(1) == [nameless, shifter]
  expect plug(edit session, pad_3, nameless) == [:extra_attached(1, pad_3)]
  session
}

test "a hub's extras all come back, though one has no model" {
  var session = waiting_for_the_shifter()
  expect plug(edit session, pad_4, shifter) == [:extra_attached(1, pad_4)]
  expect session.lost_extras_of(1) == []
}

test "a hub's last extra needs a claim if another player has lost one like it" {
  var session = waiting_for_the_shifter()
  _ = unplug(edit session, [pad_6])
  expect plug(edit session, pad_4, shifter) == [:claim_needed(on(pad_4), [1, 2])]
}

test "an extra that's plugged in as another model is known by its serial" {
  var session = two_players([(1, sony_pad(model: "N")), (1, sony_pad("A"))])
  _ = unplug(edit session, [pad_3])
  expect plug(edit session, pad_5, sony_pad("A", "N")) == []
  expect unplug(edit session, [pad_4])
    == [:extra_lost(1, pad_4), :pause_requested(1, :disconnected), :extra_attached(1, pad_5)]
  expect session.lost_extras_of(1) == [sony_pad(model: "N")]
  expect plug(edit session, pad_3, sony_pad(model: "N")) == [:extra_attached(1, pad_3)]
}

const found = sony_pad("A", socket: "S")

// What that could be, from the likeliest to the least likely.
const steps: List<Device> = [sony_pad("A"), sony_pad("A", ""), sony_pad("A", "N"), sony_pad()]

// Each two of those, the likelier first. The socket favors the other.
fn each_two_steps() -> (Device, Device) {
  step = each(0..3)
  (steps[step], Device { ..steps[each(step + 1..4)], socket: "S" })
}

test "a pad replaces the lost extra on the earlier step, whether it's attached or given back" {
  (likelier, other) = each_two_steps()
  var session = two_players([(1, other), (1, likelier), (2, found)])
  session.detach(pad_5)
  _ = unplug(edit session, [pad_3, pad_4])
  if each(true, false) { session.attach(1, pad_5) } else { session.connect(pad_6, found) }
  expect session.lost_extras_of(1) == [other]
}

test "a claim names the player on the earlier step first, whatever the sockets and numbers" {
  (likelier, other) = each_two_steps()
  var session = two_players([(1, found)], other, likelier)
  session.detach(pad_3)
  _ = unplug(edit session, [pad_1, pad_2])
  expect tap(edit session, pad_3) == [:claim_needed(on(pad_3), [2, 1])]
}

test "pedals that return first don't take the place of a wheel with no model" {
  var session = two_players([(1, pedals)], nameless)
  _ = unplug(edit session, [pad_1, pad_3])
  expect plug(edit session, pad_3, pedals) == [:extra_attached(1, pad_3)]
  expect session.missing_players() == [1]
  expect plug(edit session, pad_1, nameless) == [:returned(1)]
}

test "a pad takes the place of the device on the earlier step, main controller or extra" {
  (likelier, other) = each_two_steps()
  is_main = each(true, false)
  (main, extra) = if is_main { (likelier, other) } else { (other, likelier) }
  var session = two_players([(1, extra)], main)
  _ = unplug(edit session, [pad_1, pad_3])
  expect plug(edit session, pad_4, found)
    == if is_main { [:returned(1)] } else { [:extra_attached(1, pad_4)] }
}

test "a tie goes to the main controller, though the extra had that socket and was lost first" {
  lost = steps[each(0..4)]
  var session = two_players([(1, Device { ..lost, socket: "S" })], lost)
  _ = unplug(edit session, [pad_3, pad_1])
  expect plug(edit session, pad_4, found) == [:returned(1)]
}
