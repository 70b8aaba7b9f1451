// A device disconnects. That takes two changes: its players lose it, and then any second connection
// of it is matched as a returning device, which is the handover.
part of roster

pub fn Roster.disconnect(edit self, id: DeviceId) {
  claim @has_players_of(old self) and @has_recorded_loss(old self, id)
  claim @is_without(old self, id)
  claim @asks_about_losers(old self, id)
  claim @keeps_menu_owner(old self, id)
  claim @has_lost(old self, id)

  device = @devices.get(id) else return
  holders = @seats.keys().filter(player => @has_device(player, id))
  @extras.retain((extra, _) => extra != id)
  @questions.retain((controller, _) => controller.id != id)
  @second_connections.retain((first, second) => first != id and second != id)
  @disconnects += 1
  number = @disconnects
  @change_seats((edit seats) => record_loss(edit seats, holders, id, device, number), holders)
  @devices.swap_remove(id)

  // No question ends for want of players, since each still has its first.
  prove every _, candidates in old @questions { is_waiting(@seats, candidates[0]) }
}

fn record_loss(edit seats: Seats, holders: [Player], id: DeviceId, device: Device, number: Int) {
  proved require every at in 0..holders.size {
    seats.has(holders[at]) and not holders[..at].has(holders[at])
  }

  claim seats.size == old seats.size
  claim every player: Player { seats.has(player) == (old seats).has(player) }
  claim every player, seat in seats {
    earlier = (old seats)[player]
    if holders.has(player) { seat.has_lost(earlier, id, device, number) } else { seat == earlier }
  }

  for done, player in holders {
    invariant every other, seat in seats {
      (old seats).get(other) is some(earlier)
        and if holders[..done].has(other) {
          seat.has_lost(earlier, id, device, number)
        } else {
          seat == earlier
        }
    }

    seats[player].lose(id, device, number)
  }
}

// Whether this is the roster once a device has gone, before any handover.
pub spec fn Roster.has_lost(self, before: Roster, id: DeviceId) -> Bool {
  opaque

  @has_players_of(before)
    and @has_recorded_loss(before, id)
    and @is_without(before, id)
    and @asks_about_losers(before, id)
    and @keeps_menu_owner(before, id)
}

// Whether the players whose main controller it was are missing, or it's the last of its player's
// lost extras. It has a number that's no other loss's, and nobody else is affected.
spec fn Roster.has_recorded_loss(self, before: Roster, id: DeviceId) -> Bool {
  every player, earlier in before.seats {
    @seats.get(player) is some(seat)
      and if before.has_device(player, id) {
        before.devices.get(id) is some(device)
          and seat.has_lost(earlier, id, device, before.disconnects + 1)
      } else {
        seat == earlier
      }
  }
}

// Whether a device is no longer connected, an extra or the subject of a question, and all the
// others are as they were.
spec fn Roster.is_without(self, before: Roster, id: DeviceId) -> Bool {
  (every other: DeviceId {
    @devices.get(other) == (if other == id { none } else { before.devices.get(other) })
      and @extras.get(other) == (if other == id { none } else { before.extras.get(other) })
  })
    and (every controller: Controller {
      @questions.has(controller) == (controller.id != id and before.questions.has(controller))
    })
    and @joining == before.joining
    and identical(@settings, before.settings)
}

// Whether every open question names the players who had a device, and has dropped nobody.
spec fn Roster.asks_about_losers(self, before: Roster, id: DeviceId) -> Bool {
  every controller, _ in @questions {
    @overlooks_nobody(before, controller) and every player, _ in before.seats {
      if before.has_device(player, id) { is_named(@questions, controller, player) }
    }
  }
}

// Whether this is the roster after the handover, given those before and after the loss.
pub spec fn Roster.has_handed_over(self, before: Roster, waiting: Roster, id: DeviceId) -> Bool {
  opaque

  if before.successor(id) is some(second) {
    before.devices.get(second) is some(device)
      and @has_matched(waiting, second, device)
      and @honors_lost_serial(waiting, second, device)
      and @has_players_of(waiting)
      and @keeps_other_extras(waiting, second)
      and identical(@devices, waiting.devices)
      and @joining == waiting.joining
      and (waiting.menu_owner is none or @menu_owner == waiting.menu_owner)
      and every controller, _ in @questions {
        controller.id == second or @overlooks_nobody(waiting, controller)
      }
  } else {
    identical(self, waiting)
  }
}

// Whether a device's going has left every other extra with its player, and has given nothing to a
// player who didn't have it, and taken nothing, unless they lost a pad with its serial.
pub spec fn Roster.spares_the_others(self, before: Roster, id: DeviceId) -> Bool {
  opaque

  (every extra, player in before.extras { extra == id or @extras.get(extra) == player })
    and every player, seat in before.seats {
      before.has_device(player, id)
        or (before.device(id) is some(gone) and before.lost_serial_of(player, gone))
        or (@seats.get(player) == seat and every extra, holder in @extras {
          holder != player or before.extras.get(extra) == player
        })
    }
}

// Neither the loss nor the handover leaves anyone out of another device's question, or affects a
// player who had nothing to do with this pad.
pub proof fn handover_harms_nobody(before: Roster, waiting: Roster, after: Roster, id: DeviceId) {
  require waiting.has_lost(before, id), after.has_handed_over(before, waiting, id)

  claim every controller, _ in after.questions {
    before.successor(id) == controller.id or after.overlooks_nobody(before, controller)
  } by {
    if before.successor(id) is not none {
      overlooks_nobody_twice(before, waiting, after, controller)
    }
  }

  claim after.spares_the_others(before, id)

  if before.successor(id) is some(second) {
    spec device = before.devices[second]
    spec gone = before.devices[id]

    // The pad that was just lost has its second connection's serial.
    prove share_a_serial(gone, device)
    prove every player, _ in before.seats {
      if before.has_device(player, id) {
        waiting.lost_serial_of(player, device)
      } else {
        not waiting.lost_serial_of(player, device) or before.lost_serial_of(player, gone)
      }
    }

    prove waiting.has_lost_serial_of(device)
  }
}
