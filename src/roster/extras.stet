// The pads that players have besides their main controllers.
part of roster

pub fn Roster.extras_of(self, player: Player) -> List<DeviceId> {
  claim every id: DeviceId { result.has(id) == (@extras.get(id) == player) }

  @extras.filter_map((id, holder) => if holder == player { id } else { none })
}

pub fn Roster.lost_extras(self, player: Player) -> [Loss] {
  seat = @seats.get(player) else return []
  seat.lost_extras()
}

pub fn Roster.attach(edit self, player: Player, id: DeviceId) fails Refusal {
  claim succeeds == (old self).can_attach(player, id)
  claim if succeeds { @extras.get(id) == player }
  claim if fails or (old @extras).has(id) { identical(self, old self) }
  claim @keeps_mains(old self) and @menu_owner == old @menu_owner
  claim @keeps_other_extras(old self, id)
  claim every other: Player {
    other == player or @seats.get(other) == (old @seats).get(other)
  }

  claim every asked, _ in @questions { @overlooks_nobody(old self, asked) }

  if not @seats.has(player) { fail :no_such_player }
  if @devices.get(id)?.kind is not some(:gamepad(_)) { fail :no_such_controller }
  if @extras.get(id) == player { return }
  if @holder(Controller { id }) is not none { fail :controller_taken }

  @questions.swap_remove(Controller { id })
  @second_connections.retain((_, second) => second != id)
  @extras[id] = player
  device = @devices[id]
  @change_seats((edit seats) => seats[player].replace_lost_extra(device))
}

pub fn Roster.detach(edit self, id: DeviceId) { @extras.retain((extra, _) => extra != id) }

pub fn Roster.forget_lost_extras(edit self, player: Player) {
  if @seats.has(player) {
    @change_seats((edit seats) => seats[player].forget_lost_extras())
  }
}

// Whether a gamepad is connected, and either free or already this player's extra.
pub spec fn Roster.can_attach(self, player: Player, id: DeviceId) -> Bool {
  @seats.has(player)
    and @devices.get(id) is some(device)
    and device.kind is :gamepad(_)
    and (@extras.get(id) else player) == player
    and every _, seat in @seats { seat.controller != Controller { id } }
}

pub spec fn Roster.keeps_lost_extras(self, before: Roster) -> Bool {
  every player: Player { @lost_extras(player) == before.lost_extras(player) }
}

// Whether every other device is the same player's extra as before, or nobody's, and every other
// player has the same lost extras.
pub spec fn Roster.keeps_other_extras(self, before: Roster, id: DeviceId) -> Bool {
  (every other: DeviceId {
    other == id or @extras.get(other) == before.extras.get(other)
  })
    and every player: Player {
      @extras.get(id) == player
        or before.extras.get(id) == player
        or @lost_extras(player) == before.lost_extras(player)
    }
}
