// Devices come and go.
part of roster

// A second connection waits for its first to go. Any other device may be one that was lost.
pub fn Roster.connect(edit self, id: DeviceId, device: Device) {
  proved require not @devices.has(id)

  claim never panics
  claim old @menu_owner is none or @menu_owner == old @menu_owner
  claim every player: Player { @seats.has(player) == (old @seats).has(player) }
  claim every controller, _ in @questions {
    controller.id == id or @overlooks_nobody(old self, controller)
  }

  claim @keeps_other_extras(old self, id)
  claim every player, _ in old @seats {
    if @has_device(player, id) { @has_struck_off(old self, player, device) }
  }

  claim every player, _ in old @seats {
    if device.kind != :keyboard and (old self).awaited(player, device) > 0 {
      @has_or_is_asked(player, id)
    }
  }

  claim every player, seat in old @seats {
    if (old self).knows_serial_of(device) and not (old self).lost_serial_of(player, device) {
      @seats.get(player) == seat and @extras.get(id) != player
    }
  }

  claim if (old self).first_connection(device) is some(first) {
    identical(@seats, old @seats)
      and identical(@extras, old @extras)
      and identical(@questions, old @questions)
      and @second_connections.get(first) == id
  } else {
    @has_matched(old self, id, device)
  }

  first = @first_connection(device)
  @devices[id] = device
  if first is some(held) { @second_connections[held] = id } else { @match_returning(id) }
}

pub fn Roster.disconnect(edit self, id: DeviceId) {
  claim every controller, _ in @questions { @overlooks_nobody(old self, controller) }
  claim not @extras.has(id) and @keeps_other_extras(old self, id)
  claim every player, seat in old @seats {
    if seat.controller is some(controller) and controller.id == id {
      @seats.get(player)?.lost_main() is some(loss)
        and loss.device == (old self).device(id)
        and loss.part == controller.part
    } else {
      @keeps_main(old self, player)
    }
  }

  // Whoever had it has now lost a pad with its serial.
  claim every player, _ in old @seats {
    if (old self).has_device(player, id) and (old self).device(id) is some(gone) {
      any loss in @seats[player].losses { loss.device == gone }
    }
  }

  device = @devices.get(id) else return
  holders = @seats.keys().filter(player => @has_device(player, id))
  @extras.retain((extra, _) => extra != id)
  @questions.retain((controller, _) => controller.id != id)
  @second_connections.retain((first, second) => first != id and second != id)
  @disconnects += 1
  number = @disconnects
  @change_seats((edit seats) => {
    for player in holders { seats[player].lose(id, device, number) }
  }, holders)

  @devices.swap_remove(id)
}
