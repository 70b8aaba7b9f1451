// Adds up what each device is holding, so that a game sees one controller for each player.
import ./devices { Control, DeviceId, Input }
import ./events { Event, delivery }
import ./roster { Recipient }

// One device's share of a control that's down or off center: who it's for, and its last report.
pub data Hold { recipient: Recipient, input: Input }

pub type Holds = Map<(DeviceId, Control), Hold>

// Of two inputs of one control, the game hears the one that weighs more.
fn weight(input: Input) -> Int {
  match input {
    :released(_) => 0
    :pressed(_) => 1
    :moved(_, value) => if value > 0 { 2 * Int(value) + 1 } else { -2 * Int(value) }
  }
}

fn stronger(a: Input, b: Input) -> Input {
  if weight(a) >= weight(b) { a } else { b }
}

// Records one device's input, and returns what the game should hear if that changes the control.
// `partners` are the recipient's other devices.
pub fn record(edit holds: Holds, id: DeviceId, hold: Hold, partners: [DeviceId]) -> Input? {
  control = hold.input.control()
  key = (id, control)
  previous = if hold.input.is_release() { holds.swap_remove(key) } else { holds.put(key, hold) }
  var was = previous?.input else control.release(), now = hold.input
  for partner in partners {
    if holds.get((partner, control)) is some(share) and share.recipient == hold.recipient {
      was = stronger(was, share.input)
      now = stronger(now, share.input)
    }
  }

  if now == was { none } else { now }
}

// What each recipient should have last heard of each control that isn't at rest.
fn combine(holds: Holds) -> Map<(Recipient, Control), Input> {
  var combined = Map<(Recipient, Control), Input>()
  for (_, control), hold in holds {
    key = (hold.recipient, control)
    combined[key] = stronger(hold.input, combined.get(key) else control.release())
  }

  combined
}

// The input that describes a change to what's held. It has each recipient's control at most once.
pub fn changes(before: Holds, after: Holds) -> List<Event> {
  was = combine(before)
  now = combine(after)
  var events = List<Event>()
  for (recipient, control), _ in was {
    if not now.has((recipient, control)) { events.push(delivery(recipient, control.release())) }
  }

  for (recipient, control), input in now {
    if was.get((recipient, control)) != input { events.push(delivery(recipient, input)) }
  }

  events
}
