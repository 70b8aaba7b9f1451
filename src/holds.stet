// Adds up what each device is holding, so that a game sees one controller for each player.
import ./devices { Control, DeviceId, Input }
import ./events { Event, delivery, input_in, recipient_of }
import ./roster { Recipient }

// One device's share of a control that's down or off center: who it's for, and its last report.
pub data Hold { recipient: Recipient, input: Input }

pub type Holds = Map<(DeviceId, Control), Hold>

// Of two inputs of one control, the game hears the one that weighs more.
fn weight(input: Input) -> Int {
  match input {
    :released(_) => 0
    :pressed(_) => 1
    :moved(_, value) => if value > 0 { 2 * Int(value) + 1 } else { -2 * Int(value) }
  }
}

fn stronger(a: Input, b: Input) -> Input {
  claim result == a or result == b
  claim not outweighs(a, result) and not outweighs(b, result)

  if weight(a) >= weight(b) { a } else { b }
}

// Records one device's input, and returns what the game should hear if that changes the control.
// `partners` are the recipient's other devices.
pub fn record(edit holds: Holds, id: DeviceId, hold: Hold, partners: [DeviceId]) -> Input? {
  proved require is_well_formed(holds) and not partners.has(id)
  proved require every (other, control), share in holds {
    if control == hold.input.control() {
      if other == id {
        share.recipient == hold.recipient
      } else {
        share.recipient != hold.recipient or partners.has(other)
      }
    }
  }

  spec own = (id, hold.input.control())

  claim is_well_formed(holds)
  claim holds.get(own) == if hold.input.is_release() { none } else { hold }
  claim every key: (DeviceId, Control) { key == own or holds.get(key) == (old holds).get(key) }
  claim if result is some(heard) {
    heard.control() == own.1
      and is_combined(holds, hold.recipient, heard)
      and not is_combined(old holds, hold.recipient, heard)
  }

  claim if (old holds).has(own) and hold.input.is_release() {
    result == own.1.release() or any (other, control), share in old holds {
      other != id and control == own.1 and share.recipient == hold.recipient
    }
  }

  claim every recipient: Recipient {
    every input: Input {
      if is_combined(holds, recipient, input) and not is_combined(old holds, recipient, input) {
        recipient == hold.recipient and result == input
      }
    }
  }

  control = hold.input.control()
  key = (id, control)
  previous = if hold.input.is_release() { holds.swap_remove(key) } else { holds.put(key, hold) }
  var was = previous?.input else control.release(), now = hold.input
  for done, partner in partners {
    invariant was.control() == control and now.control() == control
    invariant was.is_release() or has_share(old holds, hold.recipient, was)
    invariant now.is_release() or has_share(holds, hold.recipient, now)
    invariant not outweighs(hold.input, now)
      and (previous is not some(mine) or not outweighs(mine.input, was))
    invariant every seen in partners[..done] {
      if holds.get((seen, control)) is some(share) and share.recipient == hold.recipient {
        not outweighs(share.input, was) and not outweighs(share.input, now)
      }
    }

    if holds.get((partner, control)) is some(share) and share.recipient == hold.recipient {
      was = stronger(was, share.input)
      now = stronger(now, share.input)
    }
  }

  prove is_combined(old holds, hold.recipient, was) and is_combined(holds, hold.recipient, now)
  if now == was { none } else { now }
}

// What each recipient should have last heard of each control that isn't at rest.
fn combine(holds: Holds) -> Map<(Recipient, Control), Input> {
  proved require is_well_formed(holds)

  claim every (recipient, control), input in result {
    input.control() == control and has_share(holds, recipient, input)
  }

  claim every (_, control), hold in holds {
    result.get((hold.recipient, control)) is some(input) and not outweighs(hold.input, input)
  }

  var combined = Map<(Recipient, Control), Input>()
  for (_, control), hold in holds {
    key = (hold.recipient, control)
    combined[key] = stronger(hold.input, combined.get(key) else control.release())
  }

  combined
}

// The input that describes a change to what's held. It has each recipient's control at most once.
pub fn changes(before: Holds, after: Holds) -> List<Event> {
  proved require is_well_formed(before) and is_well_formed(after)

  claim tells_changes(result, before, after)
  claim every event in result {
    input_in(event) is some(input)
      and recipient_of(event) is some(recipient)
      and is_combined(after, recipient, input)
      and not is_combined(before, recipient, input)
  }

  was = combine(before)
  now = combine(after)
  prove every recipient: Recipient {
    every input: Input {
      is_combined(before, recipient, input)
        == (input == (was.get((recipient, input.control())) else input.control().release()))
    }
  }

  prove every recipient: Recipient {
    every input: Input {
      is_combined(after, recipient, input)
        == (input == (now.get((recipient, input.control())) else input.control().release()))
    }
  }

  var events = List<Event>()
  for (recipient, control), _ in was {
    if not now.has((recipient, control)) { events.push(delivery(recipient, control.release())) }
  }

  prove every (recipient, control), _ in was {
    now.has((recipient, control)) or events.has(delivery(recipient, control.release()))
  }

  for (recipient, control), input in now {
    if was.get((recipient, control)) != input { events.push(delivery(recipient, input)) }
  }

  prove every (recipient, control), _ in was {
    now.has((recipient, control)) or events.has(delivery(recipient, control.release()))
  }

  prove every (recipient, control), input in now {
    was.get((recipient, control)) == input or events.has(delivery(recipient, input))
  }

  events
}

// Whether each share is filed under its own control, and isn't at rest.
pub spec fn is_well_formed(holds: Holds) -> Bool {
  every (_, control), hold in holds {
    hold.input.control() == control and not hold.input.is_release()
  }
}

// A press outweighs its button's release, and an axis goes to the value that's farther from 0, or
// the positive one on a tie.
pub spec fn outweighs(a: Input, b: Input) -> Bool {
  match (a, b) {
    (:pressed(button), :released(other)) => button == other
    (:moved(axis, x), :moved(other, y)) =>
      axis == other and (Int(x).abs() > Int(y).abs() or (x > 0 and Int(x) == -Int(y)))
    else => false
  }
}

pub spec fn has_share(holds: Holds, recipient: Recipient, input: Input) -> Bool {
  any _, hold in holds { hold.recipient == recipient and hold.input == input }
}

pub spec fn is_outweighed(holds: Holds, recipient: Recipient, input: Input) -> Bool {
  any _, hold in holds { hold.recipient == recipient and outweighs(hold.input, input) }
}

// Whether an input is what a recipient's devices add up to, for its control.
pub spec fn is_combined(holds: Holds, recipient: Recipient, input: Input) -> Bool {
  (input.is_release() or has_share(holds, recipient, input))
    and not is_outweighed(holds, recipient, input)
}

// Whether another of a recipient's devices holds a control as far as this input does, or farther.
pub spec fn is_covered(holds: Holds, id: DeviceId, recipient: Recipient, input: Input) -> Bool {
  any (other, _), hold in holds {
    other != id
      and hold.recipient == recipient
      and (hold.input == input or outweighs(hold.input, input))
  }
}

// Whether an event is one that letting go may call for: the release of a control that its recipient
// holds, or a share of theirs that a stronger one was hiding.
pub spec fn is_owed(holds: Holds, event: Event) -> Bool {
  input_in(event) is some(input)
    and recipient_of(event) is some(recipient)
    and (input.is_release() or has_share(holds, recipient, input))
    and is_outweighed(holds, recipient, input)
}

// Whether events tell of every control whose combined value has changed.
pub spec fn tells_changes(events: [Event], before: Holds, after: Holds) -> Bool {
  every recipient: Recipient {
    every input: Input {
      if is_combined(after, recipient, input) and not is_combined(before, recipient, input) {
        events.has(delivery(recipient, input))
      }
    }
  }
}

// Whether events release each control that was held, unless one of the devices that held it for
// that recipient still does.
pub spec fn releases_the_rest(events: [Event], before: Holds, after: Holds) -> Bool {
  every (_, control), hold in before {
    events.has(delivery(hold.recipient, control.release())) or any (id, same), share in before {
      same == control
        and share.recipient == hold.recipient
        and after.get((id, same))?.recipient == hold.recipient
    }
  }
}

// Whether no event lets go of a share that's been held throughout, even in part.
pub spec fn spares_what_is_held(events: [Event], before: Holds, after: Holds) -> Bool {
  every event in events {
    every key, hold in before {
      if after.get(key) == hold
          and recipient_of(event) == hold.recipient
          and input_in(event) is some(input) {
        not outweighs(hold.input, input)
      }
    }
  }
}

// Whether shares have only been dropped, and events have just the input that this calls for.
pub spec fn only_lets_go(events: [Event], before: Holds, after: Holds) -> Bool {
  opaque
  (every key, hold in after { before.get(key) == hold })
    and (every event in events { input_in(event) is none or is_owed(before, event) })
    and tells_changes(events, before, after)
    and releases_the_rest(events, before, after)
    and spares_what_is_held(events, before, after)
}

pub proof fn dropping_lets_go(events: [Event], before: Holds, after: Holds) {
  require is_well_formed(before), every key, hold in after { before.get(key) == hold }
  require tells_changes(events, before, after)
  require every event in events {
    if input_in(event) is some(input) and recipient_of(event) is some(recipient) {
      is_combined(after, recipient, input) and not is_combined(before, recipient, input)
    }
  }

  claim only_lets_go(events, before, after)
}

pub proof fn letting_go_twice(first: [Event], second: [Event], a: Holds, b: Holds, c: Holds) {
  require only_lets_go(first, a, b), only_lets_go(second, b, c)

  claim only_lets_go(first + second, a, c)
}
