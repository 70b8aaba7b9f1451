// Who drives the shared menu.
part of roster

pub fn Roster.open_menu(edit self, player: Player) {
  if @is_menu_open { return }

  @is_menu_open = true
  @menu_owner = stand_in(@seats, player)
}

pub fn Roster.close_menu(edit self) {
  @is_menu_open = false
  @menu_owner = none
}

// The preferred player if they're present, or else the first who is.
fn stand_in(seats: Seats, preferred: Player?) -> Player? {
  claim if preferred is some(player) and seats.get(player)?.controller is not none {
    result == player
  }

  claim if result is some(player) {
    seats.get(player)?.controller is not none
  } else {
    every _, seat in seats { seat.is_missing() }
  }

  if preferred is some(player) and seats.get(player)?.controller is not none { return player }
  seats.keys().filter(each_player => not seats[each_player].is_missing()).min()
}
