// Giving players their main controllers, and letting them leave.
part of roster

// Why a request from the game was refused. A refused request changes nothing.
pub type Refusal = no_such_player | no_such_controller | controller_taken | full

Refusal is Shown {
  fn text(self) -> Text {
    match self {
      :no_such_player => "there is no such player"
      :no_such_controller => "there is no such controller"
      :controller_taken => "a player already holds that controller"
      :full => "the session already has max_players players"
    }
  }
}

// Seats a new player under the lowest number that's free.
pub fn Roster.join(edit self, controller: Controller) -> Player fails Refusal {
  // A newcomer never takes anyone's place.
  claim every player, seat in old @seats { @seats.get(player) == seat }

  claim if (old self).has_room()
      and (old self).is_connected(controller)
      and not (old @extras).has(controller.id)
      and (every _, seat in old @seats { seat.controller != controller }) {
    succeeds
  }

  if not @has_room() { fail :full }

  var player: Player = 1
  numbers = @players()
  for done, taken in numbers {
    invariant not numbers[..done].has(player)

    if taken == player { player += 1 }
  }

  @seat(player, controller)
  player
}

pub fn Roster.assign(edit self, player: Player, controller: Controller) fails Refusal {
  if not @seats.has(player) { fail :no_such_player }
  @seat(player, controller)
}

pub fn Roster.leave(edit self, player: Player) fails Refusal {
  if not @seats.has(player) { fail :no_such_player }

  @extras.retain((_, holder) => holder != player)
  @change_seats((edit seats) => { seats.swap_remove(player) })
}

// This is the only way that a player gets a free controller.
fn Roster.seat(edit self, player: Player, controller: Controller) fails Refusal {
  proved require @seats.has(player) or @has_room()

  claim succeeds == (old self).is_open_to(player, controller)
  claim if succeeds { @controller_of(player) == controller } else { identical(self, old self) }

  claim every other: Player {
    other == player or @seats.get(other) == (old @seats).get(other)
  }

  claim if succeeds and not (old @seats).has(player) { @seats.size == old @seats.size + 1 }
  claim identical(@devices, old @devices) and identical(@settings, old @settings)
  claim identical(@extras, old @extras) and @keeps_lost_extras(old self)
  claim old @menu_owner is none or @menu_owner == old @menu_owner
  claim every asked, _ in @questions { @overlooks_nobody(old self, asked) }

  if not @has_controller(controller) { fail :no_such_controller }
  if @holder(controller) is some(holder) and holder != player { fail :controller_taken }
  if @extras.has(controller.id) { fail :controller_taken }

  @questions.swap_remove(controller)
  @second_connections.retain((_, second) => second != controller.id)
  @change_seats((edit seats) => seats.get_or_insert(player, Seat.new(controller)).give(controller))
}

// Whether a controller is connected, isn't an extra, and no other player holds it.
spec fn Roster.is_open_to(self, player: Player, controller: Controller) -> Bool {
  @is_connected(controller)
    and not @extras.has(controller.id)
    and every other, seat in @seats { other == player or seat.controller != controller }
}
