import controllers { Button, Device, DeviceId, Event, Input, Player, Session, Settings, Style }
import random { Rng }
import ../keys

// In the sessions below, each player starts on the pad that has their number.
pub const pad_1 = DeviceId(1)
pub const pad_2 = DeviceId(2)
pub const pad_3 = DeviceId(3)
pub const pad_4 = DeviceId(4)
pub const pad_5 = DeviceId(5)
pub const pad_6 = DeviceId(6)
pub const board = DeviceId(40)

pub const xbox_pad = Device { kind: :gamepad(:xbox) }
pub const keyboard = Device { kind: :keyboard }

pub const left_key: Button = :key(keys.letter('w'))
pub const right_key: Button = :key(keys.up_arrow)

// Presses and releases a button, and returns all the events that were waiting.
pub fn tap(edit session: Session, id: DeviceId, button: Button = :south) -> List<Event> {
  session.report(id, :pressed(button))
  session.report(id, :released(button))
  session.take_events()
}

// Reports input, and returns all the events that were waiting.
pub fn heard(edit session: Session, id: DeviceId, input: Input) -> List<Event> {
  session.report(id, input)
  session.take_events()
}

// A session with a keyboard and three identical pads, of which the first few have joined.
pub fn with_players(count: Int, settings: Settings = Settings {}) -> Session {
  var session = Session.new(settings)
  session.connect(board, keyboard)
  for index, id in [pad_1, pad_2, pad_3] {
    session.connect(id, xbox_pad)
    if index < count { _ = tap(edit session, id) }
  }

  session
}

// The events of a player's joining.
pub fn joins(player: Player, style: Style = :gamepad(:xbox)) -> List<Event> {
  [:joined(player), :style_changed(player, style)]
}

pub fn pick<T: Copy>(edit rng: Rng, choices: [T]) -> T { choices[rng.below(choices.size)] }

pub fn is_in_either_order(events: [Event], a: Event, b: Event) -> Bool {
  events == [a, b] or events == [b, a]
}

// A PlayStation pad.
pub fn sony_pad(serial: Str = "", model: Str = "M", socket: Str = "") -> Device {
  Device { kind: :gamepad(:playstation), serial, model, socket }
}

// Player 1 has pad 3 as an extra, and joining is closed.
pub fn with_an_extra(players: Int, extra: Device = sony_pad()) -> Session {
  var session = Session.new()
  for id in [pad_1, pad_2][..players] {
    session.connect(id, sony_pad())
    _ = tap(edit session, id)
  }

  session.set_joining(:closed)
  session.connect(pad_3, extra)
  session.attach(1, pad_3)
  _ = session.take_events()
  session
}

// A pad of no known family, such as a wheel, a shifter or pedals.
pub fn generic_pad(model: Str = "") -> Device { Device { kind: :gamepad(:generic), model } }

// Players 1 and 2 are on pads 1 and 2, and joining is closed. The extras are pads 3 and up.
pub fn two_players(
  extras: [(Player, Device)],
  first: Device = sony_pad(),
  second: Device = sony_pad(),
) -> Session {
  var session = Session.new()
  for (id, device) in [(pad_1, first), (pad_2, second)] {
    session.connect(id, device)
    _ = tap(edit session, id)
  }

  session.set_joining(:closed)
  for index, (player, device) in extras {
    session.connect(DeviceId(3 + index), device)
    session.attach(player, DeviceId(3 + index))
  }

  _ = session.take_events()
  session
}

// Connects a device, and returns all the events that were waiting.
pub fn plug(edit session: Session, id: DeviceId, device: Device) -> List<Event> {
  session.connect(id, device)
  session.take_events()
}

// Disconnects devices in order, and returns all the events that were waiting.
pub fn unplug(edit session: Session, ids: [DeviceId]) -> List<Event> {
  for id in ids { session.disconnect(id) }
  session.take_events()
}
