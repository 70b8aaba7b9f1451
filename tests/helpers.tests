// The devices, sessions and moves that the tests share.
import controllers { Button, Controller, Device, DeviceId, Event, Input, Kind, Player, Session }
import controllers { Settings, Style }
import random { Rng }
import ../keys

// In the sessions below, each player starts on the pad that has their number.
pub const pad_1 = DeviceId(1)
pub const pad_2 = DeviceId(2)
pub const pad_3 = DeviceId(3)
pub const pad_4 = DeviceId(4)
pub const pad_5 = DeviceId(5)
pub const pad_6 = DeviceId(6)
pub const board = DeviceId(40)

pub const left_half = Controller { id: board, part: :left_half }
pub const right_half = Controller { id: board, part: :right_half }
pub const left_key: Button = :key(keys.letter('w'))
pub const right_key: Button = :key(keys.up_arrow)

// The controller that's all of a pad.
pub fn on(id: DeviceId) -> Controller { Controller { id } }

pub const keyboard = Device { kind: :keyboard }
pub const pedals = generic_pad("pedals")

// An Xbox pad, with no hints unless they're given.
pub fn xbox_pad(serial: Str = "", model: Str = "", socket: Str = "") -> Device {
  Device { kind: :gamepad(:xbox), serial, model, socket }
}

// A PlayStation pad, of model "M" unless another is given.
pub fn sony_pad(serial: Str = "", model: Str = "M", socket: Str = "") -> Device {
  Device { kind: :gamepad(:playstation), serial, model, socket }
}

// A pad of no known family, such as a wheel, a shifter or pedals.
pub fn generic_pad(model: Str = "") -> Device { Device { kind: :gamepad(:generic), model } }

// A device of one of these kinds. Its hints are often blank, and often match another's.
pub fn any_device(edit rng: Rng, kinds: [Kind]) -> Device {
  hints = ["", "", "a", "b"]
  Device {
    kind: pick(edit rng, kinds),
    serial: pick(edit rng, hints),
    model: pick(edit rng, hints),
    socket: pick(edit rng, hints),
  }
}

pub fn pick<T: Copy>(edit rng: Rng, choices: [T]) -> T { choices[rng.below(choices.size)] }

// A lobby with a keyboard and three identical Xbox pads, of which the first few have joined.
pub fn with_players(count: Int, settings: Settings = Settings {}) -> Session {
  var session = Session.new(settings)
  session.connect(board, keyboard)
  for index, id in [pad_1, pad_2, pad_3] {
    session.connect(id, xbox_pad())
    if index < count { _ = tap(edit session, id) }
  }

  session
}

// A player has joined on each of these devices, and joining is closed. The extras are pads 3 and
// up, so there's only room for them with one or two players.
pub fn playing_on(devices: [Device], extras: [(Player, Device)] = []) -> Session {
  var session = Session.new()
  for index, device in devices {
    session.connect(DeviceId(1 + index), device)
    _ = tap(edit session, DeviceId(1 + index))
  }

  session.set_joining(:closed)
  for index, (player, device) in extras {
    session.connect(DeviceId(3 + index), device)
    session.attach(player, DeviceId(3 + index))
  }

  _ = session.take_events()
  session
}

// The same with two players, who are on identical PlayStation pads unless others are given.
pub fn two_players(
  extras: [(Player, Device)] = [],
  first: Device = sony_pad(),
  second: Device = sony_pad(),
) -> Session {
  playing_on([first, second], extras)
}

// One or two players are on identical PlayStation pads, and pad 3 is player 1's extra.
pub fn with_an_extra(players: Int, extra: Device = sony_pad()) -> Session {
  playing_on(List.filled(players, sony_pad()), [(1, extra)])
}

// Connects a device, and returns all the events that were waiting.
pub fn plug(edit session: Session, id: DeviceId, device: Device) -> List<Event> {
  session.connect(id, device)
  session.take_events()
}

// Disconnects devices in order, and returns all the events that were waiting.
pub fn unplug(edit session: Session, ids: [DeviceId]) -> List<Event> {
  for id in ids { session.disconnect(id) }
  session.take_events()
}

// Reports input, and returns all the events that were waiting.
pub fn heard(edit session: Session, id: DeviceId, input: Input) -> List<Event> {
  session.report(id, input)
  session.take_events()
}

// Presses and releases a button, and returns all the events that were waiting.
pub fn tap(edit session: Session, id: DeviceId, button: Button = :south) -> List<Event> {
  session.report(id, :pressed(button))
  heard(edit session, id, :released(button))
}

// The events of a player's joining.
pub fn joins(player: Player, style: Style = :gamepad(:xbox)) -> List<Event> {
  [:joined(player), :style_changed(player, style)]
}

pub fn is_in_either_order(events: [Event], a: Event, b: Event) -> Bool {
  events == [a, b] or events == [b, a]
}
