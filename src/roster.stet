// Who is playing, and on what. A Roster knows nothing of events or of which buttons are down.
import ./devices { Button, DeviceId }

// Players are numbered from 1, and keep their number until they leave.
pub type Player = Int where it >= 1

pub data Settings { max_players: Int = 4 } where max_players >= 1

// Which presses on a free controller add a player.
pub type Joining = any_button | only(List<Button>) | closed

// Why a request from the game was refused. A refused request changes nothing.
pub type Refusal = no_such_player

Refusal is Shown {
  fn text(self) -> Text {
    match self {
      :no_such_player => "there is no such player"
    }
  }
}

pub type Seat = present(DeviceId) | missing

pub type Roster {
  settings: Settings,
  joining: Joining,
  devices: Set<DeviceId>,
  pub readonly seats: Map<Player, Seat>,
}

pub fn Roster.new(settings: Settings) -> Roster {
  Roster { settings, joining: :any_button, devices: Set(), seats: Map() }
}

pub fn Roster.players(self) -> List<Player> { @seats.keys().sorted() }

pub fn Roster.is_present(self, player: Player) -> Bool { @seats.get(player) is some(:present(_)) }

pub fn Roster.is_missing(self, player: Player) -> Bool { @seats.get(player) is some(:missing) }

pub fn Roster.missing_players(self) -> List<Player> {
  @players().filter(player => @is_missing(player))
}

pub fn Roster.is_connected(self, id: DeviceId) -> Bool { @devices.has(id) }

pub fn Roster.holder(self, id: DeviceId) -> Player? {
  for player, seat in @seats {
    if seat == :present(id) { return player }
  }

  none
}

pub fn Roster.has_room(self) -> Bool { @seats.size < @settings.max_players }

pub fn Roster.admits(self, button: Button) -> Bool {
  @has_room() and match @joining {
    :any_button => true
    :only(buttons) => buttons.has(button)
    :closed => false
  }
}

pub fn Roster.set_joining(edit self, take joining: Joining) { @joining = joining }

pub fn Roster.connect(edit self, id: DeviceId) { @devices.add(id) }

pub fn Roster.disconnect(edit self, id: DeviceId) {
  @devices.swap_remove(id)
  if @holder(id) is some(player) { @seats[player] = :missing }
}

// Seats a new player under the lowest number that's free.
pub fn Roster.join(edit self, id: DeviceId) -> Player {
  require @has_room() and @holder(id) is none

  var player: Player = 1
  while @seats.has(player) { player += 1 }
  @seats[player] = :present(id)
  player
}

pub fn Roster.leave(edit self, player: Player) fails Refusal {
  if @seats.swap_remove(player) is none { fail :no_such_player }
}
