// Who is playing, and on what. A Roster knows nothing of events or of which buttons are down.
import ../keys { Key }
import ./devices { Button, Control, Controller, Device, DeviceId, Part, Style }
import ./gestures { Gesture, Threshold }
import ./identity { are_twins, share_a_serial }
import ./seats {
  Loss, LostExtras, Player, Seats, could_own, fitting_loss, is_likeliest_an_extra, is_one_loss,
  is_only_match, is_waiting, likeliest_first, lost_twins, possible_owners, replace_lost_extra,
  stand_in,
}

pub data Settings {
  max_players: Int = 4,
  // Whether two players may share a keyboard.
  split_keyboards: Bool = true,
  // The left half of a split keyboard. All else that it reports is on the right.
  left_keys: List<Key> = keys.left_half,
  // How far a stick or a trigger has to go, out of 32,767, to switch a lone player to its pad.
  // Anything less may be drift.
  push_threshold: Threshold = 20_000,
  // The buttons that ask to pause. The default has one on each half of a keyboard.
  pause_buttons: List<Button> = [:start, :key(keys.escape), :key(keys.pause)],
} where max_players >= 1

// Which presses on a free controller add a player.
pub type Joining = any_button | only(List<Button>) | closed

// Why a request from the game was refused. A refused request changes nothing.
pub type Refusal = no_such_player | no_such_controller | controller_taken | full

Refusal is Shown {
  fn text(self) -> Text {
    match self {
      :no_such_player => "there is no such player"
      :no_such_controller => "there is no such controller"
      :controller_taken => "a player already holds that controller"
      :full => "the session already has max_players players"
    }
  }
}

// What a gesture does.
pub type Meaning = plain_input | join | ask | switch(Player)

// Where a control's input goes.
pub type Recipient = game(Player) | menu(Player) | prompt(Controller)

// The free controllers that are waiting for an answer to "Who are you?", and the players that each
// may be for. Games know such a question as a claim. Here that word is left to what's proved.
pub type Questions = Map<Controller, List<Player>>

pub type Roster {
  pub readonly settings: Settings,
  joining: Joining,
  devices: Map<DeviceId, Device>,
  // The second connections that nobody has held yet, each under the id of its first.
  pub readonly second_connections: Map<DeviceId, DeviceId> = Map(),
  pub readonly seats: Seats,
  // The pads that players have besides their main controllers, in the order they were attached.
  pub readonly extras: Map<DeviceId, Player> = Map(),
  pub readonly lost_extras: LostExtras = Map(),
  pub readonly questions: Questions,
  disconnects: Int = 0,
  pub readonly is_menu_open: Bool = false,
  pub readonly menu_owner: Player? = none,
}
  claim @seats.size <= @settings.max_players

  // No two players hold the same controller.
  claim every player, seat in @seats {
    every other, other_seat in @seats {
      seat is :missing(_) or seat != other_seat or player == other
    }
  }

  // Every controller that's held is connected, and a keyboard is held whole or in halves, not both.
  claim every _, seat in @seats {
    if seat is :present(controller) {
      @devices.get(controller.id) is some(device) and has_part(@settings, device, controller.part)
    }
  }

  // An extra is a player's connected gamepad. It has no question, and is nobody's main controller.
  claim every id, player in @extras {
    @seats.has(player)
      and @devices.get(id) is some(device)
      and device.kind != :keyboard
      and not @questions.has(Controller { id })
  }

  claim every _, seat in @seats {
    if seat is :present(controller) { not @extras.has(controller.id) }
  }

  // Lost extras are gamepads, and don't outlast their player.
  claim every player, extras in @lost_extras {
    @seats.has(player) and not extras.is_empty() and every lost in extras { lost.kind != :keyboard }
  }

  // What a player lost is a part that its device has, and no later disconnect will use its number.
  claim every _, seat in @seats {
    if seat is :missing(loss) {
      loss.number <= @disconnects and has_part(@settings, loss.device, loss.part)
    }
  }

  // Players who share a loss had the two halves of a keyboard.
  claim every player, seat in @seats {
    every other, other_seat in @seats {
      if player != other and seat is :missing(a) and other_seat is :missing(b) {
        a.number != b.number or (a.device == b.device and a.part != b.part)
      }
    }
  }

  // A second connection has the serial of its first, and nobody holds it.
  claim every first, second in @second_connections {
    first != second
      and @devices.get(first) is some(a)
      and @devices.get(second) is some(b)
      and share_a_serial(a, b)
  }

  claim every _, second in @second_connections {
    not @extras.has(second) and every _, seat in @seats {
      if seat is :present(controller) { controller.id != second }
    }
  }

  // No question outlasts its device.
  claim every controller, _ in @questions { @is_connected(controller) }

  claim every _, candidates in @questions { not candidates.is_empty() }

  // A prompt never names someone who has lost nothing, or offers a controller that's in use.
  claim every _, candidates in @questions {
    every player in candidates {
      @seats.get(player) is some(:missing(_)) or @lost_extras.has(player)
    }
  }

  claim every _, seat in @seats {
    if seat is :present(controller) { not @questions.has(controller) }
  }

  // The menu's owner is present, and an open menu has an owner if anyone is.
  claim if @menu_owner is some(owner) {
    @is_menu_open and @seats.get(owner) is some(:present(_))
  } else {
    not @is_menu_open or every _, seat in @seats { seat is :missing(_) }
  }

pub fn Roster.new(take settings: Settings) -> Roster {
  Roster { settings, joining: :any_button, devices: Map(), seats: Map(), questions: Map() }
}

pub fn Roster.players(self) -> List<Player> { @seats.keys().sorted() }

pub fn Roster.is_present(self, player: Player) -> Bool { @seats.get(player) is some(:present(_)) }

pub fn Roster.is_missing(self, player: Player) -> Bool { @seats.get(player) is some(:missing(_)) }

pub fn Roster.missing_players(self) -> List<Player> {
  @players().filter(player => @is_missing(player))
}

pub fn Roster.device(self, id: DeviceId) -> Device? { @devices.get(id) }

pub fn Roster.controller_of(self, player: Player) -> Controller? {
  if @seats.get(player) is some(:present(controller)) { controller } else { none }
}

// Whether a player's main controller is on a device, or it's their extra.
pub fn Roster.has_device(self, player: Player, id: DeviceId) -> Bool {
  @controller_of(player)?.id == id or @extras.get(id) == player
}

pub fn Roster.extras_of(self, player: Player) -> List<DeviceId> {
  claim every id: DeviceId { result.has(id) == (@extras.get(id) == player) }

  @extras.filter_map((id, holder) => if holder == player { id } else { none })
}

// The other devices whose input goes to the same player as this one's.
pub fn Roster.partners(self, id: DeviceId, recipient: Recipient) -> List<DeviceId> {
  claim not result.has(id)
  claim every other: DeviceId {
    every control: Control {
      if other != id
          and @recipient(id, control) == recipient
          and @recipient(other, control) == recipient {
        result.has(other)
      }
    }
  }

  if @extras.is_empty() { return [] }

  :game(player) | :menu(player) = recipient else return []
  var devices = @extras_of(player)
  if @controller_of(player) is some(controller) { devices.push(controller.id) }
  devices.retain(other => other != id)
  devices
}

fn Roster.parts_of(self, device: Device) -> List<Part> {
  is_split = device.kind == :keyboard and @settings.split_keyboards
  if is_split { [:left_half, :right_half] } else { [:whole] }
}

// The controller that a physical control is on, or none if its device isn't connected.
pub fn Roster.controller_with(self, id: DeviceId, control: Control) -> Controller? {
  device = try @devices.get(id)
  if device.kind != :keyboard or not @settings.split_keyboards { return Controller { id } }

  is_left = control is :button(:key(key)) and @settings.left_keys.has(key)
  Controller { id, part: if is_left { :left_half } else { :right_half } }
}

// The only player, unless any other controller is there for a second player to join on.
fn Roster.lone_player(self) -> Player? {
  if @seats.size != 1 or @admits_any_button() { return none }
  @seats.key_at(0)
}

// The player who gets a controller's input. A keyboard's free half plays for the other half's
// player, unless a newcomer, a missing player or a prompt may need it.
fn Roster.owner_of(self, controller: Controller) -> Player? {
  if @holder(controller) is some(player) { return player }

  other = try controller.other_half()
  if @admits_any_button() or @is_anyone_missing() or @questions.has(controller) { return none }
  @holder(other)
}

// The player who gets a physical control's input.
pub fn Roster.owner(self, id: DeviceId, control: Control) -> Player? {
  // It goes to whoever has it in their hands. So no two players do.
  claim every player, _ in @seats {
    if @has_in_hand(player, id, control) { result == player }
  }

  claim if @extras.has(id) { result == @extras.get(id) }

  // It only goes to anyone else if they hold the other half of its keyboard.
  claim if result is some(player) and not @extras.has(id) { @controller_of(player)?.id == id }

  // They get it whenever it's in nobody's hands, unless someone else may be about to take it.
  spec is_free = every holder, _ in @seats { not @has_in_hand(holder, id, control) }
  spec is_wanted = (@joining is :any_button and @seats.size < @settings.max_players)
    or (any _, seat in @seats { seat is :missing(_) })
    or any asked, _ in @questions { asked.id == id }

  claim every player, _ in @seats {
    if is_free and @controller_of(player)?.id == id { (result == player) == not is_wanted }
  }

  @owner_of(try @controller_with(id, control))
}

// A missing player has the pictures of what they're waiting for.
pub fn Roster.style(self, player: Player) -> Style? {
  (kind, part) = match try @seats.get(player) {
    :present(controller) => (@devices[controller.id].kind, controller.part)
    :missing(loss) => (loss.device.kind, loss.part)
  }

  match kind {
    :gamepad(family) => :gamepad(family)
    :keyboard => :keyboard(if @sees_both_halves(player) { :whole } else { part })
  }
}

fn Roster.sees_both_halves(self, player: Player) -> Bool {
  controller = @controller_of(player) else return @lone_player() == player
  controller.other_half() is some(other) and @owner_of(other) == player
}

pub fn Roster.recipient(self, id: DeviceId, control: Control) -> Recipient? {
  // While a question is open, its controller's input goes to the prompt, and is no player's.
  claim if @controller_with(id, control) is some(controller) and @questions.has(controller) {
    result == :prompt(controller) and @owner(id, control) is none
  }

  if @owner(id, control) is some(player) {
    return if @menu_owner == player { :menu(player) } else { :game(player) }
  }

  controller = try @controller_with(id, control)
  if @questions.has(controller) { :prompt(controller) } else { none }
}

// The player who has a controller, as their main one or as an extra.
pub fn Roster.holder(self, controller: Controller) -> Player? {
  claim if result is some(player) {
    @seats.get(player) == :present(controller) or @extras.get(controller.id) == player
  }

  claim if @extras.has(controller.id) { result == @extras.get(controller.id) }
  claim every player, seat in @seats {
    if seat == :present(controller) { result == player }
  }

  for player, seat in @seats {
    if seat == :present(controller) { return player }
  }

  @extras.get(controller.id)
}

fn Roster.has_controller(self, controller: Controller) -> Bool {
  @devices.get(controller.id) is some(device) and @parts_of(device).has(controller.part)
}

// The controllers that nobody holds.
pub fn Roster.free_controllers(self) -> List<Controller> {
  var free = List<Controller>()
  for id, device in @devices {
    for part in @parts_of(device) {
      controller = Controller { id, part }
      if @holder(controller) is none { free.push(controller) }
    }
  }

  free
}

fn Roster.has_room(self) -> Bool { @seats.size < @settings.max_players }

fn Roster.is_anyone_missing(self) -> Bool { @seats.any((_, seat) => seat is :missing(_)) }

fn Roster.admits_any_button(self) -> Bool { @joining is :any_button and @has_room() }

fn Roster.admits(self, button: Button) -> Bool {
  @has_room() and match @joining {
    :any_button => true
    :only(buttons) => buttons.has(button)
    :closed => false
  }
}

pub fn Roster.meaning(self, controller: Controller, gesture: Gesture) -> Meaning {
  proved require @is_connected(controller)

  claim result is :plain_input or every _, seat in @seats { seat != :present(controller) }
  claim result is :plain_input or not @extras.has(controller.id)
  claim result is :plain_input
    or gesture is :press(_)
    or (gesture is :push and result is :switch(_))
  claim result is :plain_input or not @questions.has(controller)
  claim if result is :ask { @is_anyone_missing() }
  claim if result is :join { @seats.size < @settings.max_players }
  claim if result is :switch(player) {
    @seats.has(player) and @seats.size == 1 and @controller_of(player)?.id != controller.id
  }

  if gesture is :repeat | :incidental { return :plain_input }
  if @holder(controller) is not none or @questions.has(controller) { return :plain_input }

  // While someone is missing it may be them, so a press never simply joins.
  is_anyone_missing = @is_anyone_missing()
  if gesture is :press(button) and @admits(button) {
    return if is_anyone_missing { :ask } else { :join }
  }

  if @lone_player() is some(player) and @owner_of(controller) is none { return :switch(player) }
  if gesture is :press(_) and is_anyone_missing { :ask } else { :plain_input }
}

pub fn Roster.set_joining(edit self, take joining: Joining) { @joining = joining }

// A second connection waits for its first to go. Any other device may be one that was lost.
pub fn Roster.connect(edit self, id: DeviceId, device: Device) {
  require not @devices.has(id)
  proved require not @devices.has(id)

  claim never panics
  claim old @menu_owner is none or @menu_owner == old @menu_owner
  claim every player: Player { @seats.has(player) == (old @seats).has(player) }
  claim every controller, _ in @questions {
    controller.id == id or @overlooks_nobody(old self, controller)
  }

  claim @keeps_other_extras(old self, id)
  claim every player, _ in old @seats {
    if @has_device(player, id) { @has_struck_off(old self, player, device) }
  }

  claim every player, _ in old @seats {
    if device.kind != :keyboard and (old self).awaited(player, device) > 0 {
      @has_or_is_asked(player, id)
    }
  }

  claim every player, seat in old @seats {
    if (old self).knows_serial_of(device) and not (old self).lost_serial_of(player, device) {
      @seats.get(player) == seat and @extras.get(id) != player
    }
  }

  claim if (old self).first_connection(device) is some(first) {
    identical(@seats, old @seats)
      and identical(@extras, old @extras)
      and identical(@questions, old @questions)
      and @second_connections.get(first) == id
  } else {
    @has_matched(old self, id, device)
  }

  first = @first_connection(device)
  @devices[id] = device
  if first is some(held) { @second_connections[held] = id } else { @match_returning(id) }
}

// The connection that a player already has, if this device seems to be their pad over again.
pub fn Roster.first_connection(self, device: Device) -> DeviceId? {
  claim if result is some(first) { @is_second_of(first, device) }
  claim every id, _ in @devices {
    if @is_second_of(id, device) { result == id }
  }

  if @seats.any((_, seat) => seat is :missing(loss) and share_a_serial(loss.device, device)) {
    return none
  }

  if @lost_extras.any((_, extras) => extras.any(lost => share_a_serial(lost, device))) {
    return none
  }

  [first] = @devices.keys().filter(id => share_a_serial(@devices[id], device)) else return none
  if @holder(Controller { id: first }) is none { none } else { first }
}

// The second connection to match against the lost devices when this one goes. There's none if
// nobody holds this one, since the pad could then only be given someone else's place.
pub fn Roster.successor(self, id: DeviceId) -> DeviceId? {
  // A prompt that's up is never overruled.
  claim every controller, _ in @questions { result != controller.id }
  claim if result is some(second) {
    @second_connections.get(id) == second and any player, _ in @seats { @has_device(player, id) }
  }

  second = try @second_connections.get(id)
  if @holder(Controller { id }) is none or @questions.has(Controller { id: second }) { return none }
  second
}

// Gives a device back if it can only be one player's, or one shared keyboard, and otherwise asks.
pub fn Roster.match_returning(edit self, id: DeviceId) {
  proved require @devices.has(id) and not @extras.has(id)
  proved require every _, seat in @seats {
    if seat is :present(controller) { controller.id != id }
  }

  spec device = old @devices[id]

  // A returning device always finds its controllers free.
  claim never panics

  claim old @menu_owner is none or @menu_owner == old @menu_owner
  claim every player: Player { @seats.has(player) == (old @seats).has(player) }

  claim @has_matched(old self, id, device)
  claim @keeps_other_extras(old self, id)
  claim every player, _ in old @seats {
    if @has_device(player, id) { @has_struck_off(old self, player, device) }
  }

  // If anyone lost a pad with this serial, it's given to nobody who didn't.
  claim every player, seat in old @seats {
    if (old self).has_lost_serial_of(device) and not (old self).lost_serial_of(player, device) {
      @seats.get(player) == seat and @extras.get(id) != player
    }
  }

  claim every controller, _ in @questions {
    controller.id == id or @overlooks_nobody(old self, controller)
  }

  owners = possible_owners(@seats, @lost_extras, @devices[id])
  (likeliest, its_loss) = owners.first() else return
  prove every (_, loss) in owners {
    @is_connected(Controller { id, part: loss?.part else :whole })
  }

  prove every (player, _) in owners {
    if @has_lost_serial_of(device) and not @lost_serial_of(player, device) {
      not is_only_match(@seats, @lost_extras, player, device)
    }
  }

  is_extra = is_likeliest_an_extra(@seats, @lost_extras, likeliest, @devices[id])
  if is_extra and owners.all(((player, _)) => player == likeliest) {
    @attach(likeliest, id) catch e { panic("a returning extra is free, but {e}") }
  } else if its_loss is some(lost) and owners.all(((_, loss)) => loss?.number == lost.number) {
    @give_back(id, owners.filter_map(((player, loss)) => (player, try loss)))
  } else {
    ask(edit @questions, id, owners)
  }
}

fn Roster.give_back(edit self, id: DeviceId, owners: [(Player, Loss)]) {
  proved require every (player, loss) in owners {
    @seats.has(player)
      and @is_open_to(player, Controller { id, part: loss.part })
      and every (other, lost) in owners { (other == player) == (lost.part == loss.part) }
  }

  claim never panics
  claim old @menu_owner is none or @menu_owner == old @menu_owner
  claim identical(@extras, old @extras) and identical(@lost_extras, old @lost_extras)
  claim every (player, loss) in owners {
    @controller_of(player) == Controller { id, part: loss.part }
  }

  claim every other: Player {
    @seats.get(other) == (old @seats).get(other) or owners.any(((player, _)) => player == other)
  }

  claim every controller, _ in @questions { @overlooks_nobody(old self, controller) }

  for done, (player, loss) in owners {
    invariant every controller, _ in @questions { @overlooks_nobody(old self, controller) }
    invariant every (owner, lost) in owners {
      @seats.has(owner) and @is_open_to(owner, Controller { id, part: lost.part })
    }

    invariant old @menu_owner is none or @menu_owner == old @menu_owner
    invariant every (seated, lost) in owners[..done] {
      @controller_of(seated) == Controller { id, part: lost.part }
    }

    invariant every other: Player {
      @seats.get(other) == (old @seats).get(other) or owners.any(((owner, _)) => owner == other)
    }

    @seat(player, Controller { id, part: loss.part }) catch e {
      panic("a returning device is free, but {e}")
    }
  }
}

pub fn Roster.disconnect(edit self, id: DeviceId) {
  claim every controller, _ in @questions { @overlooks_nobody(old self, controller) }
  claim not @extras.has(id) and @keeps_other_extras(old self, id)
  claim every player, seat in old @seats {
    if seat is :present(controller) and controller.id == id {
      @seats.get(player) is some(:missing(loss))
        and loss.device == (old self).device(id)
        and loss.part == controller.part
    } else {
      @seats.get(player) == seat
    }
  }

  // Whoever had it has now lost a pad with its serial.
  claim every player, _ in old @seats {
    if (old self).has_device(player, id) and (old self).device(id) is some(gone) {
      (@seats.get(player) is some(:missing(loss)) and loss.device == gone)
        or (@lost_extras.get(player) is some(extras) and extras.has(gone))
    }
  }

  holders = @seats.keys().filter(player => @has_device(player, id))
  device = @devices.swap_remove(id) else return
  if @extras.get(id) is some(player) { @lost_extras.get_or_insert(player, []).push(device) }
  @extras.retain((extra, _) => extra != id)
  @questions.retain((controller, _) => controller.id != id)
  @second_connections.retain((first, second) => first != id and second != id)
  @disconnects += 1
  for _, edit seat in @seats {
    if seat is :present(controller) and controller.id == id {
      seat = :missing(Loss { number: @disconnects, device, part: controller.part })
    }
  }

  // They may have an open question's controller, or pick it up.
  revise(edit @questions, @seats, @lost_extras, @devices, holders)
  if @is_menu_open { @menu_owner = stand_in(@seats, @menu_owner) }
}

// This roster once a device has gone, for claims to compare with.
pub fn Roster.without(self, id: DeviceId) -> Roster {
  // Its players go missing, with a note of what they held, and nobody else is affected.
  claim every player, seat in @seats {
    if seat is :present(controller) and controller.id == id {
      result.seats.get(player) is some(:missing(loss))
        and loss.device == @device(id)
        and loss.part == controller.part
    } else {
      result.seats.get(player) == seat
    }
  }

  // If it was an extra, it's now the last of its player's lost extras.
  claim not result.extras.has(id) and result.keeps_other_extras(self, id)
  claim if @extras.get(id) is some(player) {
    result.lost_extras.get(player) is some(extras)
      and extras.last() == @device(id)
      and extras[..extras.size - 1] == (@lost_extras.get(player) else [])
  }

  // Its players are on every open question.
  claim every controller, _ in result.questions {
    every player, _ in @seats {
      if @has_device(player, id) { is_named(result.questions, controller, player) }
    }
  }

  // They count as having lost one device, which is no other player's.
  claim every player, _ in @seats {
    every other, _ in @seats {
      if @controller_of(player)?.id == id {
        is_one_loss(result.seats, player, other) == (@controller_of(other)?.id == id)
      }
    }
  }

  var next = copy self
  next.disconnect(id)
  next
}

// The same, once any second connection has been matched too.
pub fn Roster.after_handover(self, id: DeviceId) -> Roster {
  claim result.spares_the_others(self, id)
  claim every controller, _ in result.questions {
    @successor(id) == controller.id or result.overlooks_nobody(self, controller)
  }

  claim every player: Player { result.seats.has(player) == @seats.has(player) }

  var next = @without(id)
  second = @successor(id) else return next

  // The pad that was just lost has its second connection's serial.
  spec device = next.devices[second]
  spec gone = @devices[id]
  prove share_a_serial(gone, device)
  prove every player, _ in @seats {
    if @has_device(player, id) {
      next.lost_serial_of(player, device)
    } else {
      not next.lost_serial_of(player, device) or @lost_serial_of(player, gone)
    }
  }

  prove next.has_lost_serial_of(device)
  spec waiting = next
  next.match_returning(second)

  // Neither the loss nor the match leaves anyone out of another device's question.
  prove every controller, _ in next.questions {
    if controller.id != second { next.overlooks_nobody(self, controller) }
  } by {
    overlooks_nobody_twice(self, waiting, next, controller)
  }

  // It only goes to someone who had that pad, or had lost one with its serial.
  prove every player, seat in @seats {
    @has_device(player, id)
      or @lost_serial_of(player, gone)
      or (waiting.seats.get(player) == seat and not waiting.lost_serial_of(player, device))
  }

  prove every player, seat in @seats {
    @has_device(player, id)
      or @lost_serial_of(player, gone)
      or (next.seats.get(player) == seat and next.extras.get(second) != player)
  }

  prove not @extras.has(second) and every other: DeviceId {
    other == id or other == second or next.extras.get(other) == @extras.get(other)
  }

  next
}

// Asks which of the players who have lost a device, if any, has picked up a spare controller.
pub fn Roster.ask_about_spare(edit self, controller: Controller) {
  proved require @is_connected(controller) and not @extras.has(controller.id)
  proved require every _, seat in @seats { seat != :present(controller) }
  proved require @is_anyone_missing()

  device = @devices[controller.id]
  @questions[controller] = likeliest_first(@seats.keys(), @seats, @lost_extras, device)
}

// Whether a controller that's said to be a player's is their extra, and not their main one.
pub fn Roster.would_be_extra(self, controller: Controller, player: Player) -> Bool {
  device = @devices.get(controller.id) else return false
  if device.kind == :keyboard or controller.part != :whole { return false }
  @is_present(player) or is_likeliest_an_extra(@seats, @lost_extras, player, device)
}

pub fn Roster.dismiss_question(edit self, controller: Controller) {
  @questions.swap_remove(controller)
}

// Seats a new player under the lowest number that's free.
pub fn Roster.join(edit self, controller: Controller) -> Player fails Refusal {
  // A newcomer never takes anyone's place.
  claim every player, seat in old @seats { @seats.get(player) == seat }

  claim if (old self).has_room()
      and (old self).is_connected(controller)
      and not (old @extras).has(controller.id)
      and (every _, seat in old @seats { seat != :present(controller) }) {
    succeeds
  }

  if not @has_room() { fail :full }

  var player: Player = 1
  numbers = @players()
  for done, taken in numbers {
    invariant not numbers[..done].has(player)

    if taken == player { player += 1 }
  }

  @seat(player, controller)
  player
}

pub fn Roster.assign(edit self, player: Player, controller: Controller) fails Refusal {
  if not @seats.has(player) { fail :no_such_player }
  @seat(player, controller)
}

// A missing player hands over their loss, so the other waits for that controller in their place.
pub fn Roster.swap(edit self, a: Player, b: Player) fails Refusal {
  claim if (old @seats).has(a) and (old @seats).has(b) { succeeds } else { fails :no_such_player }
  claim if fails or a == b { identical(self, old self) }
  claim if succeeds { @is_swap_of(old self, a, b) }
  claim if old @menu_owner is some(owner) and @is_present(owner) { @menu_owner == owner }
  claim every asked, _ in @questions { @overlooks_nobody(old self, asked) }
  claim every asked, _ in old @questions {
    every player in [a, b] {
      if succeeds and a != b and @is_missing(player) { is_named(@questions, asked, player) }
    }
  }

  claim if succeeds and a != b { @trades_controls(old self, a, b) }

  seat_of_a = @seats.get(a) else fail :no_such_player
  seat_of_b = @seats.get(b) else fail :no_such_player
  if a == b { return }

  @seats[a] = seat_of_b
  @seats[b] = seat_of_a

  // As after a disconnect, they may have an open question's controller, or pick it up.
  missing = [a, b].filter(player => @seats[player] is :missing(_))
  revise(edit @questions, @seats, @lost_extras, @devices, missing)
  if @is_menu_open { @menu_owner = stand_in(@seats, @menu_owner) }
  proof swapping_trades_controls(old self, self, a, b)
}

pub fn Roster.attach(edit self, player: Player, id: DeviceId) fails Refusal {
  claim succeeds == (old self).can_attach(player, id)
  claim if succeeds { @extras.get(id) == player }
  claim if fails or (old @extras).has(id) { identical(self, old self) }
  claim identical(@seats, old @seats) and @menu_owner == old @menu_owner
  claim @keeps_other_extras(old self, id)
  claim every asked, _ in @questions { @overlooks_nobody(old self, asked) }

  if not @seats.has(player) { fail :no_such_player }
  if @devices.get(id)?.kind is not some(:gamepad(_)) { fail :no_such_controller }
  if @extras.get(id) == player { return }
  if @holder(Controller { id }) is not none { fail :controller_taken }

  @questions.swap_remove(Controller { id })
  @second_connections.retain((_, second) => second != id)
  @extras[id] = player
  replace_lost_extra(edit @lost_extras, player, @devices[id])
  revise(edit @questions, @seats, @lost_extras, @devices)
}

pub fn Roster.detach(edit self, id: DeviceId) { @extras.retain((extra, _) => extra != id) }

pub fn Roster.forget_lost_extras(edit self, player: Player) {
  @lost_extras.swap_remove(player)
  revise(edit @questions, @seats, @lost_extras, @devices)
}

pub fn Roster.leave(edit self, player: Player) fails Refusal {
  if @seats.swap_remove(player) is none { fail :no_such_player }
  @extras.retain((_, holder) => holder != player)
  @lost_extras.swap_remove(player)
  revise(edit @questions, @seats, @lost_extras, @devices)
  if @is_menu_open { @menu_owner = stand_in(@seats, @menu_owner) }
}

pub fn Roster.open_menu(edit self, player: Player) {
  if @is_menu_open { return }

  @is_menu_open = true
  @menu_owner = stand_in(@seats, player)
}

pub fn Roster.close_menu(edit self) {
  @is_menu_open = false
  @menu_owner = none
}

// This is the only way that a player gets a free controller.
fn Roster.seat(edit self, player: Player, controller: Controller) fails Refusal {
  proved require @seats.has(player) or @has_room()

  claim succeeds == (old self).is_open_to(player, controller)
  claim if succeeds {
    @seats.get(player) == :present(controller)
  } else {
    identical(self, old self)
  }

  claim every other: Player {
    other == player or @seats.get(other) == (old @seats).get(other)
  }

  claim if succeeds and not (old @seats).has(player) { @seats.size == old @seats.size + 1 }
  claim identical(@devices, old @devices) and identical(@settings, old @settings)
  claim identical(@extras, old @extras) and identical(@lost_extras, old @lost_extras)
  claim old @menu_owner is none or @menu_owner == old @menu_owner
  claim every asked, _ in @questions { @overlooks_nobody(old self, asked) }

  if not @has_controller(controller) { fail :no_such_controller }
  if @holder(controller) is some(holder) and holder != player { fail :controller_taken }
  if @extras.has(controller.id) { fail :controller_taken }

  @questions.swap_remove(controller)
  @second_connections.retain((_, second) => second != controller.id)
  @seats[player] = :present(controller)
  revise(edit @questions, @seats, @lost_extras, @devices)
  if @is_menu_open { @menu_owner = stand_in(@seats, @menu_owner) }
}

// Opens a question on each part of a device, among the players who lost such a part.
fn ask(edit questions: Questions, id: DeviceId, owners: [(Player, Loss?)]) {
  claim every (player, loss) in owners {
    is_named(questions, Controller { id, part: loss?.part else :whole }, player)
  }

  claim every controller, candidates in questions {
    controller.id == id or (old questions).get(controller) == candidates
  }

  claim every controller, _ in questions {
    (old questions).has(controller) or any (_, loss) in owners {
      controller == Controller { id, part: loss?.part else :whole }
    }
  }

  claim every controller, candidates in questions {
    every named in candidates {
      is_named(old questions, controller, named) or owners.any(((player, _)) => player == named)
    }
  }

  claim every controller, candidates in questions {
    (old questions).get(controller) == candidates or not candidates.is_empty()
  }

  for done, (player, loss) in owners {
    invariant every (named, lost) in owners[..done] {
      is_named(questions, Controller { id, part: lost?.part else :whole }, named)
    }

    questions.get_or_insert(Controller { id, part: loss?.part else :whole }, []).push(player)
  }
}

// Adds players to each open question, takes off those who are no longer waiting, and keeps the
// likeliest first. A question that's left with one player stays open, since the controller may well
// have belonged to one who was taken off.
fn revise(
  edit questions: Questions,
  seats: Seats,
  lost_extras: LostExtras,
  devices: Map<DeviceId, Device>,
  added: [Player] = [],
) {
  proved require every controller, _ in questions { devices.has(controller.id) }

  claim never panics
  claim every _, candidates in questions { not candidates.is_empty() }
  claim every controller, candidates in questions {
    (old questions).get(controller) is some(earlier)
      and (every player in candidates {
        is_waiting(seats, lost_extras, player) and (earlier.has(player) or added.has(player))
      })
      and (every player in earlier {
        if is_waiting(seats, lost_extras, player) { candidates.has(player) }
      })
      and every player in added {
        if is_waiting(seats, lost_extras, player) { candidates.has(player) }
      }
  }

  claim every controller, earlier in old questions {
    every player in earlier {
      if is_waiting(seats, lost_extras, player) { questions.has(controller) }
    }
  }

  claim every controller, _ in old questions {
    every player in added {
      if is_waiting(seats, lost_extras, player) { questions.has(controller) }
    }
  }

  for controller, edit candidates in questions {
    candidates = revised(candidates, added, seats, lost_extras, devices[controller.id])
  }

  questions.retain((_, candidates) => not candidates.is_empty())
}

fn revised(
  candidates: [Player],
  added: [Player],
  seats: Seats,
  lost_extras: LostExtras,
  device: Device,
) -> List<Player> {
  claim every player in result {
    is_waiting(seats, lost_extras, player) and (candidates.has(player) or added.has(player))
  }

  claim every player in candidates {
    if is_waiting(seats, lost_extras, player) { result.has(player) }
  }

  claim every player in added {
    if is_waiting(seats, lost_extras, player) { result.has(player) }
  }

  newcomers = added.filter(player => not candidates.has(player))
  likeliest_first(candidates + newcomers, seats, lost_extras, device)
}

// Whether a physical control is on the device, or the half, that a player holds.
spec fn Roster.has_in_hand(self, player: Player, id: DeviceId, control: Control) -> Bool {
  is_left = control is :button(:key(key)) and @settings.left_keys.has(key)
  @seats.get(player) is some(:present(controller))
    and controller.id == id
    and match controller.part {
      :whole => true
      :left_half => is_left
      :right_half => not is_left
    }
}

pub spec fn Roster.is_connected(self, controller: Controller) -> Bool {
  @devices.get(controller.id) is some(device) and has_part(@settings, device, controller.part)
}

// Whether a controller is connected, isn't an extra, and no other player holds it.
spec fn Roster.is_open_to(self, player: Player, controller: Controller) -> Bool {
  @is_connected(controller)
    and not @extras.has(controller.id)
    and every other, seat in @seats { other == player or seat != :present(controller) }
}

// Whether just one connected pad has a device's serial, a player holds it, and nobody lost another.
spec fn Roster.is_second_of(self, first: DeviceId, device: Device) -> Bool {
  @devices.has(first)
    and (every id, other in @devices { share_a_serial(other, device) == (id == first) })
    and (@extras.has(first) or any _, seat in @seats { seat == :present(Controller { id: first }) })
    and not @has_lost_serial_of(device)
}

// Whether a gamepad is connected, and either free or already this player's extra.
pub spec fn Roster.can_attach(self, player: Player, id: DeviceId) -> Bool {
  @seats.has(player)
    and @devices.get(id) is some(device)
    and device.kind is :gamepad(_)
    and (@extras.get(id) else player) == player
    and every _, seat in @seats { seat != :present(Controller { id }) }
}

// Whether two players each have the other's place, and everyone else has their own.
pub spec fn Roster.is_swap_of(self, before: Roster, a: Player, b: Player) -> Bool {
  @seats.get(a) == before.seats.get(b)
    and @seats.get(b) == before.seats.get(a)
    and every other: Player {
      other == a or other == b or @seats.get(other) == before.seats.get(other)
    }
}

// Whether each of two players has the controls that the other had, apart from their extras', and
// every other control's owner is as before.
pub spec fn Roster.trades_controls(self, before: Roster, a: Player, b: Player) -> Bool {
  every id: DeviceId {
    every control: Control {
      was = before.owner(id, control)
      @owner(id, control) == if before.extras.has(id) { was } else { traded(was, a, b) }
    }
  }
}

spec fn traded(player: Player?, a: Player, b: Player) -> Player? {
  if player == a { b } else if player == b { a } else { player }
}

// A free half goes along with the other, since a swap changes none of the exceptions.
proof fn swapping_trades_controls(before: Roster, after: Roster, a: Player, b: Player) {
  require after.is_swap_of(before, a, b), before.seats.has(a), before.seats.has(b)
  require after.seats.size == before.seats.size, identical(after.extras, before.extras)
  require identical(after.devices, before.devices), identical(after.settings, before.settings)
  require after.joining == before.joining
  require every asked, _ in before.questions {
    after.questions.has(asked) or before.is_anyone_missing()
  }

  require every asked, _ in after.questions { before.questions.has(asked) }

  claim after.trades_controls(before, a, b)

  prove after.is_anyone_missing() == before.is_anyone_missing()
  prove after.admits_any_button() == before.admits_any_button()
  prove every controller: Controller {
    was = before.holder(controller)
    after.holder(controller)
      == if before.extras.has(controller.id) { was } else { traded(was, a, b) }
  }

  prove every controller: Controller {
    was = before.owner_of(controller)
    after.owner_of(controller)
      == if before.extras.has(controller.id) { was } else { traded(was, a, b) }
  }
}

// Whether every other device is the same player's extra as before, or nobody's, and every other
// player has the same lost extras.
pub spec fn Roster.keeps_other_extras(self, before: Roster, id: DeviceId) -> Bool {
  (every other: DeviceId {
    other == id or @extras.get(other) == before.extras.get(other)
  })
    and every player: Player {
      @extras.get(id) == player
        or before.extras.get(id) == player
        or @lost_extras.get(player) == before.lost_extras.get(player)
    }
}

// Whether a device's going has left every other extra with its player, and has given nothing to a
// player who didn't have it, and taken nothing, unless they lost a pad with its serial.
pub spec fn Roster.spares_the_others(self, before: Roster, id: DeviceId) -> Bool {
  opaque

  (every extra, player in before.extras { extra == id or @extras.get(extra) == player })
    and every player, seat in before.seats {
      before.has_device(player, id)
        or (before.device(id) is some(gone) and before.lost_serial_of(player, gone))
        or (@seats.get(player) == seat and every extra, holder in @extras {
          holder != player or before.extras.get(extra) == player
        })
    }
}

// Whether a player lost a pad with a device's serial, as their main controller or as an extra.
pub spec fn Roster.lost_serial_of(self, player: Player, device: Device) -> Bool {
  (@seats.get(player) is some(:missing(loss)) and share_a_serial(loss.device, device))
    or (@lost_extras.get(player) is some(extras)
      and any lost in extras { share_a_serial(lost, device) })
}

pub spec fn Roster.has_lost_serial_of(self, device: Device) -> Bool {
  any player, _ in @seats { @lost_serial_of(player, device) }
}

// Whether a player lost a pad with a device's serial, or holds the only connected one that has it.
pub spec fn Roster.knows_serial_of(self, device: Device) -> Bool {
  @has_lost_serial_of(device) or any held, _ in @devices {
    (@extras.has(held)
        or any _, seat in @seats { seat is :present(controller) and controller.id == held })
      and every id, other in @devices { share_a_serial(other, device) == (id == held) }
  }
}

// Whether a returning device has been dealt with, given the roster that was waiting for it. A
// player whose device it could be has it back if it could be nobody else's, in the place of
// their likeliest lost device, or else is named in a question. Nobody else is affected.
pub spec fn Roster.has_matched(self, waiting: Roster, id: DeviceId, device: Device) -> Bool {
  opaque

  every player, seat in waiting.seats {
    loss = fitting_loss(waiting.seats, waiting.lost_extras, player, device)
    controller = Controller { id, part: loss?.part else :whole }
    if not is_only_match(waiting.seats, waiting.lost_extras, player, device) {
      @seats.get(player) == seat
        and @extras.get(id) != player
        and if could_own(waiting.seats, waiting.lost_extras, player, device) {
          is_named(@questions, controller, player)
        }
    } else if loss is none
        or is_likeliest_an_extra(waiting.seats, waiting.lost_extras, player, device) {
      @seats.get(player) == seat and @extras.get(id) == player
    } else {
      @controller_of(player) == controller
    }
  }
}

// How many of the devices that a player is waiting for have a device's very hints.
pub spec fn Roster.awaited(self, player: Player, device: Device) -> Int {
  is_main = @seats.get(player) is some(:missing(loss)) and are_twins(loss.device, device)
  lost_twins(@lost_extras, player, device) + if is_main { 1 } else { 0 }
}

// Whether a player has a pad, or is named in its question.
pub spec fn Roster.has_or_is_asked(self, player: Player, id: DeviceId) -> Bool {
  @has_device(player, id) or is_named(@questions, Controller { id }, player)
}

// Whether a player who was waiting for a device with these very hints now waits for one fewer of
// those, and still for all of their others.
pub spec fn Roster.has_struck_off(self, before: Roster, player: Player, device: Device) -> Bool {
  opaque

  before.awaited(player, device) == 0 or every other: Device {
    @awaited(player, other)
      == before.awaited(player, other) - if are_twins(device, other) { 1 } else { 0 }
  }
}

// Whether a question names every player who is missing or has a lost extra, apart from any whom it
// had already left out while they did.
pub spec fn Roster.overlooks_nobody(self, before: Roster, controller: Controller) -> Bool {
  every player, seat in @seats {
    is_named(@questions, controller, player)
      or (seat is :present(_) and not @lost_extras.has(player))
      or ((seat is :present(_) or before.is_missing(player))
        and (not @lost_extras.has(player) or before.lost_extras.has(player))
        and before.questions.has(controller)
        and not is_named(before.questions, controller, player))
  }
}

proof fn overlooks_nobody_twice(a: Roster, b: Roster, c: Roster, controller: Controller) {
  require not b.questions.has(controller) or b.overlooks_nobody(a, controller)
  require c.overlooks_nobody(b, controller)

  claim c.overlooks_nobody(a, controller)
}

spec fn is_named(questions: Questions, controller: Controller, player: Player) -> Bool {
  questions.get(controller) is some(candidates) and candidates.has(player)
}

// A split keyboard has two halves, and any other device is whole.
spec fn has_part(settings: Settings, device: Device, part: Part) -> Bool {
  (part != :whole) == (device.kind == :keyboard and settings.split_keyboards)
}
