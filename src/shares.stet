// Adds up what's pressed on each device, so that a game sees one controller for each player. An
// axis counts as pressed here whenever it's away from 0.
import ./devices { Control, DeviceId, Input }
import ./events { Event, delivery, input_in, recipient_of }
import ./roster { Recipient }

// One device's share of a control that's down or off center: who it's for, and its last report.
pub data Share { recipient: Recipient, input: Input }

pub type Shares = Map<(DeviceId, Control), Share>

// Of two inputs of one control, the game hears the one that weighs more.
fn weight(input: Input) -> Int {
  match input {
    :released(_) => 0
    :pressed(_) => 1
    :moved(_, value) => if value > 0 { 2 * Int(value) + 1 } else { -2 * Int(value) }
  }
}

fn stronger(a: Input, b: Input) -> Input {
  claim result == a or result == b
  claim not outweighs(a, result) and not outweighs(b, result)

  if weight(a) >= weight(b) { a } else { b }
}

// Records one device's input, and returns what the game should hear if that changes the control.
// `partners` are the recipient's other devices.
pub fn record(edit shares: Shares, id: DeviceId, share: Share, partners: [DeviceId]) -> Input? {
  proved require is_well_formed(shares) and not partners.has(id)
  proved require every (other, control), theirs in shares {
    if control == share.input.control() {
      if other == id {
        theirs.recipient == share.recipient
      } else {
        theirs.recipient != share.recipient or partners.has(other)
      }
    }
  }

  spec own = (id, share.input.control())

  claim is_well_formed(shares)
  claim shares.get(own) == if share.input.is_release() { none } else { share }
  claim every key: (DeviceId, Control) { key == own or shares.get(key) == (old shares).get(key) }
  claim if result is some(heard) {
    heard.control() == own.1
      and is_combined(shares, share.recipient, heard)
      and not is_combined(old shares, share.recipient, heard)
  }

  claim if (old shares).has(own) and share.input.is_release() {
    result == own.1.release() or any (other, control), theirs in old shares {
      other != id and control == own.1 and theirs.recipient == share.recipient
    }
  }

  claim every recipient: Recipient {
    every input: Input {
      if is_combined(shares, recipient, input) and not is_combined(old shares, recipient, input) {
        recipient == share.recipient and result == input
      }
    }
  }

  control = share.input.control()
  key = (id, control)
  previous = if share.input.is_release() { shares.swap_remove(key) } else { shares.put(key, share) }
  var was = previous?.input else control.release(), now = share.input
  for done, partner in partners {
    invariant was.control() == control and now.control() == control
    invariant was.is_release() or has_share(old shares, share.recipient, was)
    invariant now.is_release() or has_share(shares, share.recipient, now)
    invariant not outweighs(share.input, now)
      and (previous is not some(mine) or not outweighs(mine.input, was))
    invariant every seen in partners[..done] {
      if shares.get((seen, control)) is some(theirs) and theirs.recipient == share.recipient {
        not outweighs(theirs.input, was) and not outweighs(theirs.input, now)
      }
    }

    if shares.get((partner, control)) is some(theirs) and theirs.recipient == share.recipient {
      was = stronger(was, theirs.input)
      now = stronger(now, theirs.input)
    }
  }

  prove is_combined(old shares, share.recipient, was) and is_combined(shares, share.recipient, now)
  if now == was { none } else { now }
}

// What each recipient should have last heard of each control that isn't at rest.
fn combine(shares: Shares) -> Map<(Recipient, Control), Input> {
  proved require is_well_formed(shares)

  claim every (recipient, control), input in result {
    input.control() == control and has_share(shares, recipient, input)
  }

  claim every (_, control), share in shares {
    result.get((share.recipient, control)) is some(input) and not outweighs(share.input, input)
  }

  var combined = Map<(Recipient, Control), Input>()
  for (_, control), share in shares {
    key = (share.recipient, control)
    combined[key] = stronger(share.input, combined.get(key) else control.release())
  }

  combined
}

// The input that describes a change to the shares. It has each recipient's control at most once.
pub fn changes(before: Shares, after: Shares) -> List<Event> {
  proved require is_well_formed(before) and is_well_formed(after)

  claim tells_changes(result, before, after)
  claim every event in result {
    input_in(event) is some(input)
      and recipient_of(event) is some(recipient)
      and is_combined(after, recipient, input)
      and not is_combined(before, recipient, input)
  }

  was = combine(before)
  now = combine(after)
  prove every recipient: Recipient {
    every input: Input {
      is_combined(before, recipient, input)
        == (input == (was.get((recipient, input.control())) else input.control().release()))
    }
  }

  prove every recipient: Recipient {
    every input: Input {
      is_combined(after, recipient, input)
        == (input == (now.get((recipient, input.control())) else input.control().release()))
    }
  }

  var events = List<Event>()
  for (recipient, control), _ in was {
    if not now.has((recipient, control)) { events.push(delivery(recipient, control.release())) }
  }

  prove every (recipient, control), _ in was {
    now.has((recipient, control)) or events.has(delivery(recipient, control.release()))
  }

  for (recipient, control), input in now {
    if was.get((recipient, control)) != input { events.push(delivery(recipient, input)) }
  }

  prove every (recipient, control), _ in was {
    now.has((recipient, control)) or events.has(delivery(recipient, control.release()))
  }

  prove every (recipient, control), input in now {
    was.get((recipient, control)) == input or events.has(delivery(recipient, input))
  }

  events
}

// Whether each share is filed under its own control, and isn't at rest.
pub spec fn is_well_formed(shares: Shares) -> Bool {
  every (_, control), share in shares {
    share.input.control() == control and not share.input.is_release()
  }
}

// A press outweighs its button's release, and an axis goes to the value that's farther from 0, or
// the positive one on a tie.
pub spec fn outweighs(a: Input, b: Input) -> Bool {
  match (a, b) {
    (:pressed(button), :released(other)) => button == other
    (:moved(axis, x), :moved(other, y)) =>
      axis == other and (Int(x).abs() > Int(y).abs() or (x > 0 and Int(x) == -Int(y)))
    else => false
  }
}

pub spec fn has_share(shares: Shares, recipient: Recipient, input: Input) -> Bool {
  any _, share in shares { share.recipient == recipient and share.input == input }
}

pub spec fn is_outweighed(shares: Shares, recipient: Recipient, input: Input) -> Bool {
  any _, share in shares {
    share.recipient == recipient and outweighs(share.input, input)
  }
}

// Whether an input is what a recipient's devices add up to, for its control.
pub spec fn is_combined(shares: Shares, recipient: Recipient, input: Input) -> Bool {
  (input.is_release() or has_share(shares, recipient, input))
    and not is_outweighed(shares, recipient, input)
}

// Whether another of a recipient's devices presses a control at least as far as this input does.
pub spec fn is_covered(shares: Shares, id: DeviceId, recipient: Recipient, input: Input) -> Bool {
  any (other, _), share in shares {
    other != id
      and share.recipient == recipient
      and (share.input == input or outweighs(share.input, input))
  }
}

// Whether an event is one that letting go may call for: the release of a control that its recipient
// is pressing, or a share of theirs that a stronger one was hiding.
pub spec fn is_owed(shares: Shares, event: Event) -> Bool {
  input_in(event) is some(input)
    and recipient_of(event) is some(recipient)
    and (input.is_release() or has_share(shares, recipient, input))
    and is_outweighed(shares, recipient, input)
}

// Whether events tell of every control whose combined value has changed.
pub spec fn tells_changes(events: [Event], before: Shares, after: Shares) -> Bool {
  every recipient: Recipient {
    every input: Input {
      if is_combined(after, recipient, input) and not is_combined(before, recipient, input) {
        events.has(delivery(recipient, input))
      }
    }
  }
}

// Whether events release each control that was pressed, unless one of the devices that pressed it
// for that recipient still does.
pub spec fn releases_the_rest(events: [Event], before: Shares, after: Shares) -> Bool {
  every (_, control), share in before {
    events.has(delivery(share.recipient, control.release())) or any (id, same), theirs in before {
      same == control
        and theirs.recipient == share.recipient
        and after.get((id, same))?.recipient == share.recipient
    }
  }
}

// Whether no event lets go of a share that's been pressed throughout, even in part.
pub spec fn spares_what_is_pressed(events: [Event], before: Shares, after: Shares) -> Bool {
  every event in events {
    every key, share in before {
      if after.get(key) == share
          and recipient_of(event) == share.recipient
          and input_in(event) is some(input) {
        not outweighs(share.input, input)
      }
    }
  }
}

// Whether shares have only been dropped, and events have just the input that this calls for.
pub spec fn only_lets_go(events: [Event], before: Shares, after: Shares) -> Bool {
  opaque
  (every key, share in after { before.get(key) == share })
    and (every event in events { input_in(event) is none or is_owed(before, event) })
    and tells_changes(events, before, after)
    and releases_the_rest(events, before, after)
    and spares_what_is_pressed(events, before, after)
}

pub proof fn dropping_lets_go(events: [Event], before: Shares, after: Shares) {
  require is_well_formed(before), every key, share in after { before.get(key) == share }
  require tells_changes(events, before, after)
  require every event in events {
    if input_in(event) is some(input) and recipient_of(event) is some(recipient) {
      is_combined(after, recipient, input) and not is_combined(before, recipient, input)
    }
  }

  claim only_lets_go(events, before, after)
}

pub proof fn letting_go_twice(first: [Event], second: [Event], a: Shares, b: Shares, c: Shares) {
  require only_lets_go(first, a, b), only_lets_go(second, b, c)

  claim only_lets_go(first + second, a, c)
}
