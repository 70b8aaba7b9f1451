// The rosters that a disconnect passes through. Only claims use these.
part of roster

// This roster once a device has gone, for claims to compare with.
pub fn Roster.without(self, id: DeviceId) -> Roster {
  // Its players go missing, with a note of what they held, and nobody else is affected.
  claim every player, seat in @seats {
    if seat.controller is some(controller) and controller.id == id {
      result.seats.get(player)?.lost_main() is some(loss)
        and loss.device == @device(id)
        and loss.part == controller.part
    } else {
      result.keeps_main(self, player)
    }
  }

  // If it was an extra, it's now the last of its player's lost extras.
  claim not result.extras.has(id) and result.keeps_other_extras(self, id)
  claim if @extras.get(id) is some(player) {
    extras = result.lost_extras(player)
    extras.last() is some(last)
      and last.device == @device(id)
      and extras[..extras.size - 1] == @lost_extras(player)
  }

  // Its players are on every open question.
  claim every controller, _ in result.questions {
    every player, _ in @seats {
      if @has_device(player, id) { is_named(result.questions, controller, player) }
    }
  }

  // They count as having lost one device, which is no other player's.
  claim every player, _ in @seats {
    every other, _ in @seats {
      if @controller_of(player)?.id == id {
        is_one_loss(result.seats, player, other) == (@controller_of(other)?.id == id)
      }
    }
  }

  var next = copy self
  next.disconnect(id)
  next
}

// The same, once any second connection has been matched too.
pub fn Roster.after_handover(self, id: DeviceId) -> Roster {
  claim result.spares_the_others(self, id)
  claim every controller, _ in result.questions {
    @successor(id) == controller.id or result.overlooks_nobody(self, controller)
  }

  claim every player: Player { result.seats.has(player) == @seats.has(player) }

  var next = @without(id)
  second = @successor(id) else return next

  // The pad that was just lost has its second connection's serial.
  spec device = next.devices[second]
  spec gone = @devices[id]
  prove share_a_serial(gone, device)
  prove every player, _ in @seats {
    if @has_device(player, id) {
      next.lost_serial_of(player, device)
    } else {
      not next.lost_serial_of(player, device) or @lost_serial_of(player, gone)
    }
  }

  prove next.has_lost_serial_of(device)
  spec waiting = next
  next.match_returning(second)

  // Neither the loss nor the match leaves anyone out of another device's question.
  prove every controller, _ in next.questions {
    if controller.id != second { next.overlooks_nobody(self, controller) }
  } by {
    overlooks_nobody_twice(self, waiting, next, controller)
  }

  // It only goes to someone who had that pad, or had lost one with its serial.
  prove every player, seat in @seats {
    @has_device(player, id)
      or @lost_serial_of(player, gone)
      or (waiting.seats.get(player) == seat and not waiting.lost_serial_of(player, device))
  }

  prove every player, seat in @seats {
    @has_device(player, id)
      or @lost_serial_of(player, gone)
      or (next.seats.get(player) == seat and next.extras.get(second) != player)
  }

  prove not @extras.has(second) and every other: DeviceId {
    other == id or other == second or next.extras.get(other) == @extras.get(other)
  }

  next
}

// Whether a device's going has left every other extra with its player, and has given nothing to a
// player who didn't have it, and taken nothing, unless they lost a pad with its serial.
pub spec fn Roster.spares_the_others(self, before: Roster, id: DeviceId) -> Bool {
  opaque

  (every extra, player in before.extras { extra == id or @extras.get(extra) == player })
    and every player, seat in before.seats {
      before.has_device(player, id)
        or (before.device(id) is some(gone) and before.lost_serial_of(player, gone))
        or (@seats.get(player) == seat and every extra, holder in @extras {
          holder != player or before.extras.get(extra) == player
        })
    }
}
