// Who is playing, and on what. A Roster knows nothing of events or of which buttons are down.
import ../keys { Key }
import ./devices { Button, Control, Controller, Device, DeviceId, Part }

// Players are numbered from 1, and keep their number until they leave.
pub type Player = Int where it >= 1

pub data Settings {
  max_players: Int = 4,
  // Whether two players may share a keyboard.
  split_keyboards: Bool = true,
  // The left half of a split keyboard. All else that it reports is on the right.
  left_keys: List<Key> = keys.left_half,
} where max_players >= 1

// Which presses on a free controller add a player.
pub type Joining = any_button | only(List<Button>) | closed

// Why a request from the game was refused. A refused request changes nothing.
pub type Refusal = no_such_player

Refusal is Shown {
  fn text(self) -> Text {
    match self {
      :no_such_player => "there is no such player"
    }
  }
}

pub type Seat = present(Controller) | missing

pub type Roster {
  settings: Settings,
  joining: Joining,
  devices: Map<DeviceId, Device>,
  pub readonly seats: Map<Player, Seat>,
}

pub fn Roster.new(take settings: Settings) -> Roster {
  Roster { settings, joining: :any_button, devices: Map(), seats: Map() }
}

pub fn Roster.players(self) -> List<Player> { @seats.keys().sorted() }

pub fn Roster.is_present(self, player: Player) -> Bool { @seats.get(player) is some(:present(_)) }

pub fn Roster.is_missing(self, player: Player) -> Bool { @seats.get(player) is some(:missing) }

pub fn Roster.missing_players(self) -> List<Player> {
  @players().filter(player => @is_missing(player))
}

pub fn Roster.device(self, id: DeviceId) -> Device? { @devices.get(id) }

pub fn Roster.controller_of(self, player: Player) -> Controller? {
  if @seats.get(player) is some(:present(controller)) { controller } else { none }
}

fn Roster.parts_of(self, device: Device) -> List<Part> {
  is_split = device.kind == :keyboard and @settings.split_keyboards
  if is_split { [:left_half, :right_half] } else { [:whole] }
}

// The controller that a physical control is on, or none if its device isn't connected.
pub fn Roster.controller_with(self, id: DeviceId, control: Control) -> Controller? {
  device = try @devices.get(id)
  if device.kind != :keyboard or not @settings.split_keyboards { return Controller { id } }

  is_left = control is :button(:key(key)) and @settings.left_keys.has(key)
  Controller { id, part: if is_left { :left_half } else { :right_half } }
}

// The player who gets a physical control's input.
pub fn Roster.owner(self, id: DeviceId, control: Control) -> Player? {
  @holder(try @controller_with(id, control))
}

pub fn Roster.holder(self, controller: Controller) -> Player? {
  for player, seat in @seats {
    if seat == :present(controller) { return player }
  }

  none
}

pub fn Roster.has_room(self) -> Bool { @seats.size < @settings.max_players }

pub fn Roster.admits(self, button: Button) -> Bool {
  @has_room() and match @joining {
    :any_button => true
    :only(buttons) => buttons.has(button)
    :closed => false
  }
}

pub fn Roster.set_joining(edit self, take joining: Joining) { @joining = joining }

pub fn Roster.connect(edit self, id: DeviceId, device: Device) { @devices[id] = device }

pub fn Roster.disconnect(edit self, id: DeviceId) {
  device = @devices.swap_remove(id) else return
  for part in @parts_of(device) {
    if @holder(Controller { id, part }) is some(player) { @seats[player] = :missing }
  }
}

// Seats a new player under the lowest number that's free.
pub fn Roster.join(edit self, controller: Controller) -> Player {
  require @has_room() and @holder(controller) is none

  var player: Player = 1
  while @seats.has(player) { player += 1 }
  @seats[player] = :present(controller)
  player
}

pub fn Roster.leave(edit self, player: Player) fails Refusal {
  if @seats.swap_remove(player) is none { fail :no_such_player }
}
