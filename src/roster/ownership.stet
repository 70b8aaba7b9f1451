// Whose each control is. Three words build on one another:
// - A controller's *holder* is the player who has it, as their main controller or as an extra.
// - A control's *owner* is the player whom it plays for. That's its controller's holder, except
//   that a keyboard's free half may play for the other half's.
// - A control's *recipient* is where its input goes: to its owner, in the game or in the menu, or
//   else to the prompt of its controller's question.
part of roster

// Where a control's input goes.
pub type Recipient = game(Player) | menu(Player) | prompt(Controller)

// The player who has a controller, as their main one or as an extra.
pub fn Roster.holder(self, controller: Controller) -> Player? {
  claim if result is some(player) {
    @controller_of(player) == controller or @extras.get(controller.id) == player
  }

  claim if @extras.has(controller.id) { result == @extras.get(controller.id) }
  claim every player, seat in @seats {
    if seat.controller == controller { result == player }
  }

  for player, seat in @seats {
    if seat.controller == controller { return player }
  }

  @extras.get(controller.id)
}

// The player who gets a controller's input. A keyboard's free half plays for the other half's
// player, unless a newcomer, a missing player or a prompt may need it.
fn Roster.owner_of(self, controller: Controller) -> Player? {
  if @holder(controller) is some(player) { return player }

  other = try controller.other_half()
  if @admits_any_button() or @is_anyone_missing() or @questions.has(controller) { return none }
  @holder(other)
}

// The player who gets a physical control's input.
pub fn Roster.owner(self, id: DeviceId, control: Control) -> Player? {
  // It goes to whoever has it in their hands. So no two players do.
  claim every player, _ in @seats {
    if @has_in_hand(player, id, control) { result == player }
  }

  claim if @extras.has(id) { result == @extras.get(id) }

  // It only goes to anyone else if they hold the other half of its keyboard.
  claim if result is some(player) and not @extras.has(id) { @controller_of(player)?.id == id }

  // They get it whenever it's in nobody's hands, unless someone else may be about to take it.
  spec is_free = every holder, _ in @seats { not @has_in_hand(holder, id, control) }
  spec is_wanted = (@joining is :any_button and @seats.size < @settings.max_players)
    or (any _, seat in @seats { seat.is_missing() })
    or any asked, _ in @questions { asked.id == id }

  claim every player, _ in @seats {
    if is_free and @controller_of(player)?.id == id { (result == player) == not is_wanted }
  }

  @owner_of(try @controller_with(id, control))
}

pub fn Roster.recipient(self, id: DeviceId, control: Control) -> Recipient? {
  // While a question is open, its controller's input goes to the prompt, and is no player's.
  claim if @controller_with(id, control) is some(controller) and @questions.has(controller) {
    result == :prompt(controller) and @owner(id, control) is none
  }

  if @owner(id, control) is some(player) {
    return if @menu_owner == player { :menu(player) } else { :game(player) }
  }

  controller = try @controller_with(id, control)
  if @questions.has(controller) { :prompt(controller) } else { none }
}

// The other devices whose input goes to the same player as this one's.
pub fn Roster.partners(self, id: DeviceId, recipient: Recipient) -> List<DeviceId> {
  claim not result.has(id)
  claim every other: DeviceId {
    every control: Control {
      if other != id
          and @recipient(id, control) == recipient
          and @recipient(other, control) == recipient {
        result.has(other)
      }
    }
  }

  if @extras.is_empty() { return [] }

  :game(player) | :menu(player) = recipient else return []
  var devices = @extras_of(player)
  if @controller_of(player) is some(controller) { devices.push(controller.id) }
  devices.retain(other => other != id)
  devices
}

// The controllers that nobody holds.
pub fn Roster.free_controllers(self) -> List<Controller> {
  var free = List<Controller>()
  for id, device in @devices {
    for part in @parts_of(device) {
      controller = Controller { id, part }
      if @holder(controller) is none { free.push(controller) }
    }
  }

  free
}

// A missing player has the pictures of what they're waiting for.
pub fn Roster.style(self, player: Player) -> Style? {
  seat = try @seats.get(player)
  (kind, part) = if seat.controller is some(controller) {
    (@devices[controller.id].kind, controller.part)
  } else {
    loss = seat.lost_main() else panic("a missing player has lost their main controller")
    (loss.device.kind, loss.part)
  }

  match kind {
    :gamepad(family) => :gamepad(family)
    :keyboard => :keyboard(if @sees_both_halves(player) { :whole } else { part })
  }
}

fn Roster.sees_both_halves(self, player: Player) -> Bool {
  controller = @controller_of(player) else return @lone_player() == player
  controller.other_half() is some(other) and @owner_of(other) == player
}

// Whether a physical control is on the device, or the half, that a player holds.
spec fn Roster.has_in_hand(self, player: Player, id: DeviceId, control: Control) -> Bool {
  is_left = control is :button(:key(key)) and @settings.left_keys.has(key)
  @controller_of(player) is some(controller) and controller.id == id and match controller.part {
    :whole => true
    :left_half => is_left
    :right_half => not is_left
  }
}
