// A device connects.
part of roster

// A second connection waits for its first to go. Any other device may be one that was lost.
pub fn Roster.connect(edit self, id: DeviceId, device: Device) {
  proved require not @devices.has(id)

  claim never panics
  claim old @menu_owner is none or @menu_owner == old @menu_owner
  claim @has_players_of(old self) and @keeps_other_extras(old self, id)
  claim @has_placed(old self, id, device)
  claim @never_guesses(old self, id, device)
  claim @honors_hints(old self, id, device)
  claim @honors_serial(old self, id, device)
  claim every controller, _ in @questions {
    controller.id == id or @overlooks_nobody(old self, controller)
  }

  first = @first_connection(device)

  // A pad that someone is waiting for could be theirs, and is no second connection.
  prove every player, seat in @seats {
    if seat.awaited(device) > 0 { could_own(@seats, player, device) and first is none }
  }

  @devices[id] = device
  if first is some(held) { @second_connections[held] = id } else { @match_returning(id) }

  // So its player has it now, or is asked.
  prove every player, seat in old @seats {
    if device.kind != :keyboard and seat.awaited(device) > 0 {
      @has_device(player, id) or is_named(@questions, Controller { id }, player)
    }
  }
}

// Whether a second connection has gone to nobody and raised no question, and any other device has
// been matched.
pub spec fn Roster.has_placed(self, before: Roster, id: DeviceId, device: Device) -> Bool {
  opaque

  is_second = any first, _ in before.devices { before.is_second_of(first, device) }
  if is_second {
    identical(@seats, before.seats)
      and identical(@extras, before.extras)
      and identical(@questions, before.questions)
      and every first, _ in before.devices {
        if before.is_second_of(first, device) { @second_connections.get(first) == id }
      }
  } else {
    @has_matched(before, id, device)
  }
}

// Whether nobody has been picked over another player whose device this could be.
pub spec fn Roster.never_guesses(self, before: Roster, id: DeviceId, device: Device) -> Bool {
  opaque

  // If it could be one player's extra or another's device, neither is given it.
  spares_extras = every player, _ in before.seats {
    every other, _ in before.seats {
      if player != other
          and could_be_extra(before.seats, player, device)
          and could_own(before.seats, other, device) {
        not @has_device(player, id) and not @has_device(other, id)
      }
    }
  }

  // However losses are numbered, it never picks between two missing players, unless they had the
  // two halves of a keyboard.
  spares_mains = every player, seat in before.seats {
    every other, other_seat in before.seats {
      if player != other and seat.lost_main() is some(a) and other_seat.lost_main() is some(b) {
        @is_missing(player)
          or not could_be(before.seats, b, device)
          or (a.device == b.device and a.part != b.part)
      }
    }
  }

  spares_extras and spares_mains
}

// Whether a pad that's back with unchanged hints is its player's again, or they're asked. It takes
// its own place, and no other of theirs.
pub spec fn Roster.honors_hints(self, before: Roster, id: DeviceId, device: Device) -> Bool {
  opaque

  every player, seat in before.seats {
    if @has_device(player, id) {
      @has_struck_off(before, player, device)
    } else if device.kind != :keyboard and seat.awaited(device) > 0 {
      is_named(@questions, Controller { id }, player)
    } else {
      true
    }
  }
}

// Whether a pad with one player's serial has been kept from each player who didn't lose that
// serial.
pub spec fn Roster.honors_serial(self, before: Roster, id: DeviceId, device: Device) -> Bool {
  opaque

  every player, seat in before.seats {
    if before.knows_serial_of(device) and not before.lost_serial_of(player, device) {
      @seats.get(player) == seat and @extras.get(id) != player
    }
  }
}
