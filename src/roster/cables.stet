// A pad that's plugged in may connect again before its old connection is reported gone.
part of roster

// The connection that a player already has, if this device seems to be their pad over again.
pub fn Roster.first_connection(self, device: Device) -> DeviceId? {
  claim if result is some(first) { @is_second_of(first, device) }
  claim every id, _ in @devices {
    if @is_second_of(id, device) { result == id }
  }

  if @seats.any((_, seat) => seat.losses.any(loss => share_a_serial(loss.device, device))) {
    return none
  }

  [first] = @devices.keys().filter(id => share_a_serial(@devices[id], device)) else return none
  if @holder(Controller { id: first }) is none { none } else { first }
}

// The second connection to match against the lost devices when this one goes. There's none if
// nobody holds this one, since the pad could then only be given someone else's place.
pub fn Roster.successor(self, id: DeviceId) -> DeviceId? {
  // A prompt that's up is never overruled.
  claim every controller, _ in @questions { result != controller.id }
  claim if result is some(second) {
    @second_connections.get(id) == second and any player, _ in @seats { @has_device(player, id) }
  }

  second = try @second_connections.get(id)
  if @holder(Controller { id }) is none or @questions.has(Controller { id: second }) { return none }
  second
}

// Whether just one connected pad has a device's serial, a player holds it, and nobody lost another.
spec fn Roster.is_second_of(self, first: DeviceId, device: Device) -> Bool {
  @devices.has(first)
    and (every id, other in @devices { share_a_serial(other, device) == (id == first) })
    and (@extras.has(first)
      or any _, seat in @seats { seat.controller == Controller { id: first } })
    and not @has_lost_serial_of(device)
}

// Whether a player lost a pad with a device's serial, as their main controller or as an extra.
pub spec fn Roster.lost_serial_of(self, player: Player, device: Device) -> Bool {
  @seats.get(player) is some(seat)
    and any loss in seat.losses { share_a_serial(loss.device, device) }
}

pub spec fn Roster.has_lost_serial_of(self, device: Device) -> Bool {
  any player, _ in @seats { @lost_serial_of(player, device) }
}

// Whether a player lost a pad with a device's serial, or holds the only connected one that has it.
pub spec fn Roster.knows_serial_of(self, device: Device) -> Bool {
  @has_lost_serial_of(device) or any held, _ in @devices {
    (@extras.has(held) or any _, seat in @seats {
      seat.controller is some(controller) and controller.id == held
    }) and every id, other in @devices { share_a_serial(other, device) == (id == held) }
  }
}
