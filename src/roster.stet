// Who is playing, and on what. A Roster knows nothing of events or of which buttons are down.
//
// This file has its state, and what's always true of that, under the names of README.md's rules.
// Each part has one topic's code, and then the terms that claims use for it.
part roster/ownership, roster/meaning, roster/seating, roster/swapping, roster/extras
part roster/connecting, roster/disconnecting, roster/cables, roster/returning
part roster/questions, roster/menu

import ./devices { Button, Control, Controller, Device, DeviceId, Part, Style }
import ./gestures { Gesture }
import ./identity { share_a_serial }
import ./matching {
  are_candidates_for, candidates_for, could_be, could_be_extra, could_own, is_one_loss,
  is_only_match, is_waiting, likeliest_first,
}
import ./seats { Loss, Player, Seat, Seats, regaining_the_main_strikes_it_off }
import ./settings { Settings }

pub type Roster {
  pub readonly settings: Settings,
  joining: Joining,
  devices: Map<DeviceId, Device>,
  // The second connections that nobody has held yet, each under the id of its first.
  pub readonly second_connections: Map<DeviceId, DeviceId> = Map(),
  pub readonly seats: Seats,
  // The pads that players have besides their main controllers, in the order they were attached.
  pub readonly extras: Map<DeviceId, Player> = Map(),
  pub readonly questions: Questions,
  disconnects: Int = 0,
  pub readonly is_menu_open: Bool = false,
  pub readonly menu_owner: Player? = none,
}
  // Ownership: There are never too many players, and no two hold the same controller.
  claim @seats.size <= @settings.max_players
  claim every player, seat in @seats {
    every other, other_seat in @seats {
      seat.is_missing() or seat.controller != other_seat.controller or player == other
    }
  }

  // Ownership: A controller that's held is connected, and a keyboard is held whole or in halves.
  claim every _, seat in @seats {
    if seat.controller is some(controller) {
      @devices.get(controller.id) is some(device) and has_part(@settings, device, controller.part)
    }
  }

  // Extras: Each is a player's connected gamepad, with no question, and nobody's main controller.
  claim every id, player in @extras {
    @seats.has(player)
      and @devices.get(id) is some(device)
      and device.kind != :keyboard
      and not @questions.has(Controller { id })
  }

  claim every _, seat in @seats {
    if seat.controller is some(controller) { not @extras.has(controller.id) }
  }

  // Returning devices: What a player lost is a part that its device has, and no later disconnect
  // will use its number. A lost extra is a gamepad.
  claim every _, seat in @seats {
    every loss in seat.losses {
      loss.number <= @disconnects
        and has_part(@settings, loss.device, loss.part)
        and (loss.role == :main or loss.device.kind != :keyboard)
    }
  }

  // Returning devices: Players who share a loss had the two halves of a keyboard.
  claim every player, seat in @seats {
    every other, other_seat in @seats {
      if player != other and seat.lost_main() is some(a) and other_seat.lost_main() is some(b) {
        a.number != b.number or (a.device == b.device and a.part != b.part)
      }
    }
  }

  // Cables: A second connection has the serial of its first, and nobody holds it.
  claim every first, second in @second_connections {
    first != second
      and @devices.get(first) is some(a)
      and @devices.get(second) is some(b)
      and share_a_serial(a, b)
  }

  claim every _, second in @second_connections {
    not @extras.has(second) and every _, seat in @seats {
      if seat.controller is some(controller) { controller.id != second }
    }
  }

  // Asking: No question outlasts its device or its players.
  claim every controller, _ in @questions { @is_connected(controller) }
  claim every _, candidates in @questions { not candidates.is_empty() }

  // Asking: A prompt never names someone who has lost nothing, or offers a controller that's in
  // use.
  claim every _, candidates in @questions {
    every player in candidates { is_waiting(@seats, player) }
  }

  claim every _, seat in @seats {
    if seat.controller is some(controller) { not @questions.has(controller) }
  }

  // Menus: The menu's owner is present, and an open menu has an owner if anyone is.
  claim if @menu_owner is some(owner) {
    @is_menu_open and @seats.get(owner)?.controller is not none
  } else {
    not @is_menu_open or every _, seat in @seats { seat.is_missing() }
  }

pub fn Roster.new(take settings: Settings) -> Roster {
  Roster { settings, joining: :any_button, devices: Map(), seats: Map(), questions: Map() }
}

// Every change to the seats goes through here, so that the open questions and the menu follow it.
// `losers` are the players whom it leaves waiting for another device. They're added to each
// question, since they may have its controller, or pick it up.
inline fn Roster.change_seats(edit self, apply: fn(edit Seats), losers: [Player] = []) {
  apply(edit @seats)
  revise(edit @questions, @seats, @devices, losers)
  if @is_menu_open { @menu_owner = stand_in(@seats, @menu_owner) }
}

pub fn Roster.players(self) -> List<Player> { @seats.keys().sorted() }

pub fn Roster.is_present(self, player: Player) -> Bool { @controller_of(player) is not none }

pub fn Roster.is_missing(self, player: Player) -> Bool {
  @seats.get(player) is some(seat) and seat.is_missing()
}

pub fn Roster.missing_players(self) -> List<Player> {
  @seats.filter_map((player, seat) => if seat.is_missing() { player } else { none }).sorted()
}

fn Roster.is_anyone_missing(self) -> Bool { @seats.any((_, seat) => seat.is_missing()) }

fn Roster.has_room(self) -> Bool { @seats.size < @settings.max_players }

pub fn Roster.controller_of(self, player: Player) -> Controller? { @seats.get(player)?.controller }

// Whether a player's main controller is on a device, or it's their extra.
pub fn Roster.has_device(self, player: Player, id: DeviceId) -> Bool {
  @controller_of(player)?.id == id or @extras.get(id) == player
}

pub fn Roster.device(self, id: DeviceId) -> Device? { @devices.get(id) }

fn Roster.parts_of(self, device: Device) -> List<Part> {
  is_split = device.kind == :keyboard and @settings.split_keyboards
  if is_split { [:left_half, :right_half] } else { [:whole] }
}

fn Roster.has_controller(self, controller: Controller) -> Bool {
  @devices.get(controller.id) is some(device) and @parts_of(device).has(controller.part)
}

// The controller that a physical control is on, or none if its device isn't connected.
pub fn Roster.controller_with(self, id: DeviceId, control: Control) -> Controller? {
  device = try @devices.get(id)
  if device.kind != :keyboard or not @settings.split_keyboards { return Controller { id } }

  is_left = control is :button(:key(key)) and @settings.left_keys.has(key)
  Controller { id, part: if is_left { :left_half } else { :right_half } }
}

pub spec fn Roster.is_connected(self, controller: Controller) -> Bool {
  @devices.get(controller.id) is some(device) and has_part(@settings, device, controller.part)
}

pub spec fn Roster.has_players_of(self, before: Roster) -> Bool {
  every player: Player { @seats.has(player) == before.seats.has(player) }
}

// Whether a player holds the main controller that they did, or is still waiting for the same one.
pub spec fn Roster.keeps_main(self, before: Roster, player: Player) -> Bool {
  @seats.get(player) is some(seat)
    and before.seats.get(player) is some(earlier)
    and seat.has_main_of(earlier)
}

// Whether that's so of every player, and nobody has joined.
pub spec fn Roster.keeps_mains(self, before: Roster) -> Bool {
  (every player, _ in before.seats { @keeps_main(before, player) })
    and every player, _ in @seats { before.seats.has(player) }
}

// A split keyboard has two halves, and any other device is whole.
spec fn has_part(settings: Settings, device: Device, part: Part) -> Bool {
  (part != :whole) == (device.kind == :keyboard and settings.split_keyboards)
}
