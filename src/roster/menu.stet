// Who drives the shared menu.
part of roster

pub fn Roster.open_menu(edit self, player: Player) {
  if @is_menu_open { return }

  @is_menu_open = true
  @menu_owner = stand_in(@seats, player)
}

pub fn Roster.close_menu(edit self) {
  @is_menu_open = false
  @menu_owner = none
}

// The preferred player if they're present, or else the first who is.
fn stand_in(seats: Seats, preferred: Player?) -> Player? {
  claim if preferred is some(player) and seats.get(player)?.controller is not none {
    result == player
  }

  claim if result is some(player) {
    seats.get(player)?.controller is not none
  } else {
    every _, seat in seats { seat.is_missing() }
  }

  if preferred is some(player) and seats.get(player)?.controller is not none { return player }
  seats.keys().filter(each_player => not seats[each_player].is_missing()).min()
}

// Whether the menu is still its owner's, unless their main controller was on this device.
pub spec fn Roster.keeps_menu_owner(self, before: Roster, id: DeviceId) -> Bool {
  if before.menu_owner is some(owner) and before.controller_of(owner)?.id != id {
    @menu_owner == owner
  }
}
