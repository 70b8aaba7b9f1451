// Gives a device that has come back to its player, or asks whose it is.
part of roster

// Gives a device back if it can only be one player's, or one shared keyboard, and otherwise asks.
pub fn Roster.match_returning(edit self, id: DeviceId) {
  proved require @devices.has(id) and not @extras.has(id)
  proved require every _, seat in @seats {
    if seat.controller is some(controller) { controller.id != id }
  }

  spec device = old @devices[id]

  // A returning device always finds its controllers free.
  claim never panics

  claim old @menu_owner is none or @menu_owner == old @menu_owner
  claim @has_players_of(old self) and identical(@devices, old @devices)

  claim @has_matched(old self, id, device)
  claim @keeps_other_extras(old self, id)
  claim every player, _ in old @seats {
    if @has_device(player, id) { @has_struck_off(old self, player, device) }
  }

  claim @honors_lost_serial(old self, id, device)
  claim every controller, _ in @questions {
    controller.id == id or @overlooks_nobody(old self, controller)
  }

  candidates = candidates_for(@seats, @devices[id])
  (player, loss) = candidates.first() else return
  proof one_device_is_the_only_match(self, id, candidates, player, loss)
  if not is_one_device(candidates, player, loss) {
    ask(edit @questions, id, candidates)
  } else if loss.role == :extra {
    @attach(player, id) catch e { panic("a returning extra is free, but {e}") }
  } else {
    spec waiting = self
    @give_back(id, candidates)
    prove every (back, _) in candidates { @has_struck_off(waiting, back, device) } by {
      regaining_the_main_strikes_it_off(waiting.seats[back], @seats[back], device)
    }
  }
}

// Whether the only candidates are one player, and whoever had the other half of their keyboard.
fn is_one_device(candidates: [(Player, Loss)], player: Player, loss: Loss) -> Bool {
  candidates.all(((rival, lost)) => rival == player or lost.is_other_half_of(loss))
}

fn Roster.give_back(edit self, id: DeviceId, players: [(Player, Loss)]) {
  proved require every (player, loss) in players {
    @seats.has(player)
      and @is_open_to(player, Controller { id, part: loss.part })
      and every (other, lost) in players { (other == player) == (lost.part == loss.part) }
  }

  claim never panics
  claim old @menu_owner is none or @menu_owner == old @menu_owner
  claim identical(@extras, old @extras) and @keeps_lost_extras(old self)
  claim every (player, loss) in players {
    @controller_of(player) == Controller { id, part: loss.part }
  }

  claim every other: Player {
    @seats.get(other) == (old @seats).get(other) or players.any(((player, _)) => player == other)
  }

  claim every controller, _ in @questions { @overlooks_nobody(old self, controller) }

  for done, (player, loss) in players {
    invariant every controller, _ in @questions { @overlooks_nobody(old self, controller) }
    invariant every (other, lost) in players {
      @seats.has(other) and @is_open_to(other, Controller { id, part: lost.part })
    }

    invariant old @menu_owner is none or @menu_owner == old @menu_owner
    invariant every (seated, lost) in players[..done] {
      @controller_of(seated) == Controller { id, part: lost.part }
    }

    invariant every other: Player {
      @seats.get(other) == (old @seats).get(other) or players.any(((player, _)) => player == other)
    }

    @seat(player, Controller { id, part: loss.part }) catch e {
      panic("a returning device is free, but {e}")
    }
  }
}

// Whether a controller that's said to be a player's is their extra, and not their main one.
pub fn Roster.would_be_extra(self, controller: Controller, player: Player) -> Bool {
  device = @devices.get(controller.id) else return false
  if device.kind == :keyboard or controller.part != :whole { return false }
  seat = @seats.get(player) else return false
  not seat.is_missing() or seat.likeliest_loss(device)?.role == :extra
}

// Whether a returning device has been dealt with, given the roster that was waiting for it. A
// player whose device it could be has it back if it could be nobody else's, in the place of
// their likeliest lost device, or else is named in a question. Nobody else is affected.
pub spec fn Roster.has_matched(self, waiting: Roster, id: DeviceId, device: Device) -> Bool {
  opaque

  every player, seat in waiting.seats {
    is_unaffected = @seats.get(player) == seat and @extras.get(id) != player
    if not could_own(waiting.seats, player, device) {
      is_unaffected
    } else if seat.likeliest_loss(device) is some(loss) {
      controller = Controller { id, part: loss.part }
      if not is_only_match(waiting.seats, player, device) {
        is_unaffected and is_named(@questions, controller, player)
      } else if loss.role == :extra {
        @keeps_main(waiting, player) and @extras.get(id) == player
      } else {
        @controller_of(player) == controller
      }
    } else {
      false
    }
  }
}

// Whether a player who was waiting for a device with these very hints now waits for one fewer of
// those, and still for all of their others.
pub spec fn Roster.has_struck_off(self, before: Roster, player: Player, device: Device) -> Bool {
  opaque

  if before.seats.get(player) is some(earlier) and earlier.awaited(device) > 0 {
    @seats.get(player) is some(seat) and seat.has_struck_off(earlier, device)
  }
}

// Whether a pad with a serial that anyone lost has been given to nobody who didn't.
spec fn Roster.honors_lost_serial(self, before: Roster, id: DeviceId, device: Device) -> Bool {
  every player, seat in before.seats {
    if before.has_lost_serial_of(device) and not before.lost_serial_of(player, device) {
      @seats.get(player) == seat and @extras.get(id) != player
    }
  }
}

proof fn one_device_is_the_only_match(
  roster: Roster,
  id: DeviceId,
  candidates: [(Player, Loss)],
  player: Player,
  loss: Loss,
) {
  require roster.devices.has(id), candidates.has((player, loss))

  spec device = roster.devices[id]

  require are_candidates_for(candidates, roster.seats, device)

  claim every (rival, lost) in candidates {
    roster.is_connected(Controller { id, part: lost.part })
      and if device.kind == :keyboard { roster.seats[rival].lost_main() == lost }
  }

  claim every (a, first) in candidates {
    every (b, second) in candidates {
      a == b
        or first.is_other_half_of(second)
          == (device.kind == :keyboard and is_one_loss(roster.seats, a, b))
    }
  }

  claim every (rival, _) in candidates {
    is_only_match(roster.seats, rival, device) == is_one_device(candidates, player, loss)
  }

  claim every (rival, _) in candidates {
    if roster.has_lost_serial_of(device) and not roster.lost_serial_of(rival, device) {
      not is_only_match(roster.seats, rival, device)
    }
  }
}
