// A slow, plain session, written from README.md and NOTES.md. It shares no code with the package,
// and has to stay that way. Of the events, it only works out input and pause requests.
import controllers { Axis, Button, Control, Controller, Device, DeviceId, Event, Input, Joining }
import controllers { Part, Player, Refusal, Settings, Style }
import ./game { Listener }

// `connection` is different each time that a device is plugged in, even under the same id.
data Plugged { device: Device, connection: Int }
data Place { controller: Controller, on: Plugged, is_missing: Bool = false }

pub type Model {
  settings: Settings,
  pub joining: Joining = :any_button,
  connections: Int = 0,
  plugged: Map<DeviceId, Plugged> = Map(),
  // For each second connection, the `connection` of its first.
  first_of: Map<DeviceId, Int> = Map(),
  ever_held: Set<Int> = Set(),
  places: Map<Player, Place> = Map(),
  pub extras: Map<DeviceId, Player> = Map(),
  lost_extras: List<(Player, Plugged)> = [],
  pub claims: Map<Controller, List<Player>> = Map(),
  pub is_menu_open: Bool = false,
  pub menu_owner: Player? = none,
  down: Set<(DeviceId, Button)> = Set(),
  centered: Set<(DeviceId, Axis)> = Set(),
  // By `connection`.
  positions: Map<(Int, Axis), i16> = Map(),
  shares: Map<(DeviceId, Control), (Listener, Input)> = Map(),
  heard: Map<(Listener, Control), Input> = Map(),
  pub events: List<Event> = [],
}

pub fn Model.new(take settings: Settings) -> Model { Model { settings } }

pub fn Model.players(self) -> List<Player> { @places.keys().sorted() }

pub fn Model.missing(self) -> List<Player> {
  @players().filter(player => @places[player].is_missing)
}

pub fn Model.controller_of(self, player: Player) -> Controller? {
  place = try @places.get(player)
  if place.is_missing { none } else { place.controller }
}

pub fn Model.lost_extras_of(self, player: Player) -> List<Device> {
  @lost_extras.filter(((loser, _)) => loser == player).map(((_, extra)) => extra.device)
}

// Every device that's lost, with the main controllers first.
fn Model.losses(self) -> List<(Player, Plugged)> {
  @missing().map(player => (player, @places[player].on)) + @lost_extras
}

fn Model.holder(self, controller: Controller) -> Player? {
  if @extras.has(controller.id) { return @extras[controller.id] }
  @players().first_where(player => @controller_of(player) == controller)
}

fn Model.has_room(self) -> Bool { @places.size < @settings.max_players }

fn Model.is_alone(self) -> Bool {
  @places.size == 1 and not (@joining == :any_button and @has_room())
}

fn Model.is_split(self, id: DeviceId) -> Bool {
  @settings.split_keyboards and @plugged[id].device.kind == :keyboard
}

fn Model.controller_at(self, id: DeviceId, control: Control) -> Controller {
  if not @is_split(id) { return Controller { id } }
  is_left = @settings.left_keys.any(key => control == :button(:key(key)))
  Controller { id, part: if is_left { :left_half } else { :right_half } }
}

// Whether a keyboard's one player has all of it.
fn Model.is_undivided(self, id: DeviceId) -> Bool {
  @players().count(player => @controller_of(player)?.id == id) == 1
    and not (@joining == :any_button and @has_room())
    and @missing().is_empty()
    and @claims.all((claimed, _) => claimed.id != id)
}

pub fn Model.owner(self, id: DeviceId, control: Control) -> Player? {
  if not @plugged.has(id) { return none }
  if @is_split(id) and @is_undivided(id) {
    return @players().first_where(player => @controller_of(player)?.id == id)
  }

  @holder(@controller_at(id, control))
}

pub fn Model.style(self, player: Player) -> Style? {
  place = try @places.get(player)
  if place.on.device.kind is :gamepad(family) { return :gamepad(family) }
  is_whole = if place.is_missing { @is_alone() } else { @is_undivided(place.controller.id) }
  :keyboard(if is_whole { :whole } else { place.controller.part })
}

fn Model.listener(self, id: DeviceId, control: Control) -> Listener? {
  if @owner(id, control) is some(player) {
    return if @menu_owner == player { :menu(player) } else { :game(player) }
  }

  if not @plugged.has(id) or not @claims.has(@controller_at(id, control)) { return none }
  :prompt(@controller_at(id, control))
}

fn Model.send(edit self, listener: Listener, input: Input) {
  @events.push(match listener {
    :game(player) => :input(player, input)
    :menu(player) => :menu_input(player, input)
    :prompt(controller) => :claim_input(controller, input)
  })
}

fn at_rest(control: Control) -> Input {
  match control {
    :button(button) => :released(button)
    :axis(axis) => :moved(axis, 0)
  }
}

// Brings the claims, the menu and what's pressed into line with the places.
pub fn Model.settle(edit self) {
  for _, place in @places { @ever_held.add(place.on.connection) }
  for id, _ in @extras { @ever_held.add(@plugged[id].connection) }
  for controller, candidates in copy @claims {
    @claims.swap_remove(controller)
    if not @plugged.has(controller.id) or @holder(controller) is not none { continue }

    left = @likeliest_first(@plugged[controller.id].device).filter(player => candidates.has(player))
    if not left.is_empty() { @claims[controller] = left }
  }

  present = @players().filter(player => not @places[player].is_missing)
  if not @is_menu_open {
    @menu_owner = none
  } else if not present.any(player => @menu_owner == player) {
    @menu_owner = present.first()
  }

  @shares = @shares.filter(((id, control), (listener, _)) => @listener(id, control) == listener)
  @tell()
}

// Tells each listener whatever has changed in the sum of their devices.
fn Model.tell(edit self) {
  shared = @shares.map(((_, control), (listener, _)) => (listener, control))
  for (listener, control) in @heard.keys() + shared {
    inputs = @shares.values()
      .filter(((to, input)) => to == listener and input.control() == control)
      .map(((_, input)) => input)
    now = inputs.max_by(input => if input is :moved(_, v) {
      (Int(v).abs(), Int(v))
    } else {
      (0, 0)
    })

    if now == @heard.get((listener, control)) { continue }

    @send(listener, now else at_rest(control))
    @heard.swap_remove((listener, control))
    if now is some(input) { @heard[(listener, control)] = input }
    if now is some(:pressed(button)) and listener is :game(player) {
      if @settings.pause_buttons.has(button) {
        @events.push(:pause_requested(player, :pause_button))
      }
    }
  }
}

fn hints_differ(a: Str, b: Str) -> Bool { a != "" and b != "" and a != b }

// 0 for the very device, 1 for a lookalike and 2 for a stranger.
fn distance(lost: Device, found: Device) -> Int {
  kinds = [lost.kind, found.kind]
  if kinds.count(kind => kind == :keyboard) == 1 or hints_differ(lost.serial, found.serial) {
    return 2
  }

  families_differ = lost.kind != found.kind and not kinds.has(:gamepad(:generic))
  is_another_make = families_differ or hints_differ(lost.model, found.model)
  has_no_serial = lost.serial == "" or found.serial == ""
  [is_another_make, has_no_serial].count(doubt => doubt)
}

// Which of README.md's four steps a lost device is on, or 5 if it doesn't fit.
fn step(lost: Device, found: Device) -> Int {
  if (lost.kind, lost.model, lost.serial) == (found.kind, found.model, found.serial) { return 1 }
  match distance(lost, found) {
    0 => 2
    1 => if lost.serial != "" and lost.serial == found.serial { 3 } else { 4 }
    else => 5
  }
}

fn doubts(lost: Device, found: Device) -> (Int, Bool) {
  (step(lost, found), found.socket == "" or lost.socket != found.socket)
}

fn Model.likeliest_first(self, found: Device) -> List<Player> {
  var players = List<Player>()
  for (player, _) in @losses().sorted_by(((player, lost)) => (doubts(lost.device, found), player)) {
    players.push_unique(player)
  }

  players
}

// The sort is stable, and `losses` has the main controllers first.
fn Model.is_taken_for_an_extra(self, player: Player, found: Device) -> Bool {
  fits = @losses().filter(((loser, lost)) => loser == player and distance(lost.device, found) < 2)
  likeliest = fits.sorted_by(((_, lost)) => step(lost.device, found)).first_items(1)
  likeliest.any(loss => @lost_extras.has(loss))
}

fn share_a_serial(a: Device, b: Device) -> Bool {
  a.kind != :keyboard and b.kind != :keyboard and a.serial != "" and a.serial == b.serial
}

pub fn Model.connect(edit self, id: DeviceId, device: Device) {
  if @plugged.get(id)?.device == device { return }
  @disconnect(id)
  namesakes = @plugged.values().filter(other => share_a_serial(other.device, device))
  @connections += 1
  @plugged[id] = Plugged { device, connection: @connections }

  theirs = @places.values().map(place => place.on)
    + @extras.keys().map(extra => @plugged[extra])
    + @lost_extras.map(((_, extra)) => extra)
  alike = theirs.filter(other => share_a_serial(other.device, device))
  if namesakes.size == 1 and alike == namesakes {
    @first_of[id] = namesakes[0].connection
  } else {
    @welcome_back(id)
  }
}

fn Model.welcome_back(edit self, id: DeviceId) {
  device = @plugged[id].device
  best = @losses().map(((_, lost)) => distance(lost.device, device)).min() else return
  if best == 2 { return }

  fits = @losses().filter(((_, lost)) => distance(lost.device, device) == best)
  owners = Set.of(fits.map(((player, _)) => player))
  lost_devices = Set.of(fits.map(((_, lost)) => lost.connection))
  for player in owners {
    is_main = @places[player].is_missing and fits.has((player, @places[player].on))
    controller = Controller {
      id,
      part: if is_main { @places[player].controller.part } else { :whole },
    }

    if owners.size > 1 and lost_devices.size > 1 {
      @claims.get_or_insert(controller, []).push(player)
    } else if not @is_taken_for_an_extra(player, device) {
      @places[player] = Place { controller, on: @plugged[id] }
    } else {
      expect @attach(player, id) succeeds
    }
  }

  @settle()
}

pub fn Model.disconnect(edit self, id: DeviceId) {
  var holders = @players().filter(player => @controller_of(player)?.id == id)
  for player in holders {
    @places[player].is_missing = true
    @events.push(:pause_requested(player, :disconnected))
  }

  gone = @plugged.swap_remove(id) else return
  if @extras.get(id) is some(player) {
    @extras.retain((extra, _) => extra != id)
    holders.push(player)
    @lost_extras.push((player, gone))
    @events.push(:pause_requested(player, :disconnected))
  }

  @first_of.swap_remove(id)
  @down.retain(((device, _)) => device != id)
  @centered.retain(((device, _)) => device != id)
  @settle()
  @add_to_claims(holders)

  for second, first in copy @first_of {
    was_held = @ever_held.has(@plugged[second].connection)
    is_skipped = was_held or @claims.has(Controller { id: second }) or holders.is_empty()
    if first == gone.connection and not is_skipped { @welcome_back(second) }
  }
}

fn Model.add_to_claims(edit self, losers: [Player]) {
  for controller, candidates in copy @claims {
    everyone = @likeliest_first(@plugged[controller.id].device)
    @claims[controller] = everyone.filter(player => (candidates + losers).has(player))
  }
}

pub fn Model.press(edit self, id: DeviceId, button: Button) {
  if not @plugged.has(id) or not @down.add((id, button)) { return }

  controller = @controller_at(id, :button(button))
  if @holder(controller) is none and not @claims.has(controller) {
    may_join = @has_room()
      and (@joining == :any_button or (@joining is :only(buttons) and buttons.has(button)))
    if not may_join and @is_alone() {
      @pick_up(id, :button(button))
    } else if not @missing().is_empty() {
      @claims[controller] = @likeliest_first(@plugged[id].device)
      return
    } else if may_join {
      expect @join(controller) succeeds
      return
    }
  }

  @pass_on(id, :button(button), :pressed(button))
}

pub fn Model.release(edit self, id: DeviceId, button: Button) {
  @down.swap_remove((id, button))
  @pass_on(id, :button(button), :released(button))
}

pub fn Model.move(edit self, id: DeviceId, axis: Axis, value: i16) {
  if not @plugged.has(id) { return }

  @positions[(@plugged[id].connection, axis)] = value
  reach = @reach(axis, value)
  if reach < 0.5 { @centered.add((id, axis)) }
  if reach >= 1.0 and @centered.swap_remove((id, axis)) and axis is not :other(_) {
    if not @is_anyone_pressing_something() { @pick_up(id, :axis(axis)) }
  }

  @pass_on(id, :axis(axis), :moved(axis, value))
}

fn Model.reach(self, axis: Axis, value: i16) -> F64 {
  is_trigger = axis == :left_trigger or axis == :right_trigger
  F64(if is_trigger { Int(value) } else { Int(value).abs() }) / F64(@settings.push_threshold)
}

fn Model.is_anyone_pressing_something(self) -> Bool {
  if @down.any(((id, button)) => @owner(id, :button(button)) is not none) { return true }

  @positions.any(((connection, axis), value) => {
    is_owned = @plugged.any(
      (id, plugged) => plugged.connection == connection and @owner(id, :axis(axis)) is not none
    )
    is_owned and axis is not :other(_) and @reach(axis, value) >= 1.0
  })
}

// A lone player moves to a control that's in nobody's use.
fn Model.pick_up(edit self, id: DeviceId, control: Control) {
  if @is_alone() and @listener(id, control) is none {
    expect @assign(@players()[0], @controller_at(id, control)) succeeds
  }
}

fn Model.pass_on(edit self, id: DeviceId, control: Control, input: Input) {
  @share(id, control, input)
  @tell()
}

fn Model.share(edit self, id: DeviceId, control: Control, input: Input) {
  listener = @listener(id, control) else return
  @shares[(id, control)] = (listener, input)
  if input == at_rest(control) { @shares.swap_remove((id, control)) }
}

pub fn Model.release_all(edit self) {
  @shares.clear()
  @tell()
  @down.clear()
  @positions.clear()
}

fn Model.put(edit self, player: Player, controller: Controller) fails Refusal {
  if not @plugged.has(controller.id) or @is_split(controller.id) == (controller.part == :whole) {
    fail :no_such_controller
  }

  if (@holder(controller) else player) != player { fail :controller_taken }
  if @extras.has(controller.id) { fail :controller_taken }
  @places[player] = Place { controller, on: @plugged[controller.id] }
  @settle()
}

pub fn Model.assign(edit self, player: Player, controller: Controller) fails Refusal {
  if not @places.has(player) { fail :no_such_player }
  @put(player, controller)
}

pub fn Model.swap(edit self, a: Player, b: Player) fails Refusal {
  if not @places.has(a) or not @places.has(b) { fail :no_such_player }
  if a == b { return }

  before = copy @places
  for (player, other) in [(a, b), (b, a)] {
    @places[player] = before[other]
    if before[other].is_missing and not before[player].is_missing {
      @events.push(:pause_requested(player, :disconnected))
    }
  }

  @add_to_claims(@missing().filter(player => player == a or player == b))
  @settle()
}

pub fn Model.join(edit self, controller: Controller) -> Player fails Refusal {
  if not @has_room() { fail :full }
  var player: Player = 1
  while @places.has(player) { player += 1 }
  @put(player, controller)
  player
}

pub fn Model.attach(edit self, player: Player, id: DeviceId) fails Refusal {
  if not @places.has(player) { fail :no_such_player }
  if not @plugged.has(id) or @plugged[id].device.kind == :keyboard { fail :no_such_controller }
  if @extras.get(id) == player { return }
  if @holder(Controller { id }) is not none { fail :controller_taken }

  @extras[id] = player
  found = @plugged[id].device
  replaced = @lost_extras
    .filter(((loser, lost)) => loser == player and distance(lost.device, found) < 2)
    .sorted_by(((_, lost)) => doubts(lost.device, found))
    .first_items(1)
  @lost_extras = @lost_extras.filter(loss => not replaced.has(loss))
  @settle()
}

pub fn Model.answer_claim(edit self, controller: Controller, player: Player) fails Refusal {
  if @plugged.get(controller.id)?.device is some(found) and found.kind != :keyboard {
    is_extra = @controller_of(player) is not none or @is_taken_for_an_extra(player, found)
    if is_extra and controller.part == :whole { return @attach(player, controller.id) }
  }

  @assign(player, controller)
}

pub fn Model.forget_lost_extras(edit self, player: Player) {
  @lost_extras.retain(((loser, _)) => loser != player)
}

pub fn Model.leave(edit self, player: Player) fails Refusal {
  if @places.swap_remove(player) is none { fail :no_such_player }
  @extras.retain((_, holder) => holder != player)
  @forget_lost_extras(player)
  @settle()
}

pub fn Model.open_menu(edit self, player: Player) {
  if not @is_menu_open { @menu_owner = player }
  @is_menu_open = true
  @settle()
}

pub fn Model.close_menu(edit self) {
  owner = @menu_owner
  @is_menu_open = false
  @settle()

  for id, plugged in copy @plugged {
    for (connection, axis), value in copy @positions {
      is_theirs = owner is not none and @owner(id, :axis(axis)) == owner
      if is_theirs and connection == plugged.connection {
        @share(id, :axis(axis), :moved(axis, value))
      }
    }
  }

  @tell()
}
