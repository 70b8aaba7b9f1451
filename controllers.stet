// Assigns controllers and keyboard halves to local players.
//
// Tell a Session what the platform reports, and read its events once a frame. It uses no clock and
// no port, so the same calls always give the same events.

pub module

import ./src/devices
import ./src/events
import ./src/gestures { Gestures }
import ./src/roster { Roster }

pub type Axis = devices.Axis
pub type Button = devices.Button
pub type Control = devices.Control
pub type Controller = devices.Controller
pub type Device = devices.Device
pub type DeviceId = devices.DeviceId
pub type Family = devices.Family
pub type Kind = devices.Kind
pub type Part = devices.Part
pub type Input = devices.Input
pub type Event = events.Event
pub type PauseReason = events.PauseReason
pub type Joining = roster.Joining
pub type Player = roster.Player
pub type Refusal = roster.Refusal
pub type Settings = roster.Settings

// A control that the game believes is down or off center: who was told, and what they last heard.
type Hold { player: Player, input: Input }

pub type Session {
  roster: Roster,
  gestures: Gestures,
  holds: Map<(DeviceId, Control), Hold>,
  events: List<Event>,
}

// Starts with no devices and no players, and lets any button join.
pub fn Session.new(settings: Settings = Settings {}) -> Session {
  Session { roster: Roster.new(settings), gestures: Gestures.new(), holds: Map(), events: [] }
}

// Returns what has happened since the last call, oldest first.
pub fn Session.take_events(edit self) -> List<Event> { replace(edit @events, []) }

// The players, in order.
pub fn Session.players(self) -> List<Player> { @roster.players() }

// The players whose device has gone, in order. Most games stay paused until there are none.
pub fn Session.missing_players(self) -> List<Player> { @roster.missing_players() }

// What a player holds, or none if they're missing or there's no such player.
pub fn Session.controller_of(self, player: Player) -> Controller? { @roster.controller_of(player) }

// The player that a physical control belongs to.
pub fn Session.owner(self, id: DeviceId, control: Control) -> Player? { @roster.owner(id, control) }

// Reports a device, including one that was there when the game started. Reporting it again
// changes nothing. A different device under the same id means that the first has disconnected.
pub fn Session.connect(edit self, id: DeviceId, device: Device) {
  if @roster.device(id) == device { return }

  @disconnect(id)
  @change((edit next) => next.connect(id, device))
}

// Reports that a device has gone. All that it was holding is released, and its player's place is
// kept.
pub fn Session.disconnect(edit self, id: DeviceId) {
  @gestures.forget(id)
  @change((edit next) => next.disconnect(id))
}

// Reports raw input. It may be only the changes, or every control on every frame. Input from a
// device that isn't connected is ignored, since platforms deliver some after a disconnect.
pub fn Session.report(edit self, id: DeviceId, input: Input) {
  controller = @roster.controller_with(id, input.control()) else return

  match @gestures.observe(id, input) {
    :repeat => {}
    // The press that joins isn't passed on, or it would also pick the lobby's first item.
    :press(button) if @roster.holder(controller) is none and @roster.admits(button) => {
      @change((edit next) => _ = next.join(controller))
    }
    else => @pass_on(id, input)
  }
}

// Releases everything on every device. Call it when the window loses focus, since the platform
// won't report the buttons that come up after that.
pub fn Session.release_all(edit self) {
  @gestures.forget_buttons()
  for (_, control), hold in @holds { @events.push(:input(hold.player, control.release())) }
  @holds.clear()
}

// Says which presses on a free controller add a player.
pub fn Session.set_joining(edit self, joining: Joining) {
  @change((edit next) => next.set_joining(joining))
}

// Removes a player, and frees their number and their controller.
pub fn Session.leave(edit self, player: Player) fails Refusal {
  @change((edit next) => next.leave(player))
}

// Sends input to whoever has its control, unless it tells them nothing new.
fn Session.pass_on(edit self, id: DeviceId, input: Input) {
  player = @roster.owner(id, input.control()) else return
  key = (id, input.control())
  is_news = if input.is_release() {
    @holds.swap_remove(key) is not none
  } else {
    hold = Hold { player, input }
    @holds.put(key, hold) != hold
  }

  if is_news { @events.push(:input(player, input)) }
}

// Every change to the roster goes through here. The releases come before the news, so that a game
// never gets input for a player who has left.
fn Session.change<E>(edit self, apply: fn(edit Roster) fails E) fails E {
  var next = copy @roster
  apply(edit next)

  for (id, control), hold in @holds {
    if next.owner(id, control) != hold.player {
      @events.push(:input(hold.player, control.release()))
    }
  }

  @holds.retain(((id, control), hold) => next.owner(id, control) == hold.player)
  @events.append(events.changes(@roster, next))
  @roster = next
}
