// A game that learns everything from events, and objects to any event that makes no sense.
import controllers { Control, Controller, DeviceId, Event, Input, Player, Style }

pub type Listener = game(Player) | menu(Player) | prompt(Controller)

pub data Game {
  players: Set<Player> = Set(),
  missing: Set<Player> = Set(),
  extras: Map<DeviceId, Player> = Map(),
  have_lost_extras: Set<Player> = Set(),  // At any time since they joined.
  last_event: Event? = none,
  styles: Map<Player, Style> = Map(),
  claims: Map<Controller, List<Player>> = Map(),
  menu_owner: Player? = none,
  pressed: Map<(Listener, Control), Input> = Map(),
}

pub fn Game.hear(edit self, event: Event) {
  match event {
    :input(player, input) => {
      expect @has_a_device(player) and @menu_owner != player
      @hear_input(:game(player), input)
    }
    :menu_input(player, input) => {
      expect @is_present(player) and @menu_owner == player
      @hear_input(:menu(player), input)
    }
    :claim_input(controller, input) => {
      expect @claims.has(controller)
      @hear_input(:prompt(controller), input)
    }
    :joined(player) => expect @players.add(player)
    :left(player) => {
      expect @players.swap_remove(player) and @presses_nothing(player)
      @missing.swap_remove(player)
      @styles.swap_remove(player)
      @have_lost_extras.swap_remove(player)
      @extras.retain((_, holder) => holder != player)
    }
    :missing(player) =>
      expect @missing.add(player) and (@presses_nothing(player) or @has_a_device(player))
    :returned(player) => expect @missing.swap_remove(player)
    :switched(player) => expect @is_present(player)
    :style_changed(player, style) => expect @styles.put(player, style) != style
    :extra_attached(player, id) => expect @players.has(player) and @extras.put(id, player) is none
    :extra_detached(player, id) => expect @extras.swap_remove(id) == player
    :extra_lost(player, id) => {
      expect @extras.swap_remove(id) == player
      @have_lost_extras.add(player)
    }
    :pause_requested(player, :pause_button) => expect @has_a_device(player)
    :pause_requested(player, :disconnected) => {
      expect @last_event is some(:missing(loser) | :extra_lost(loser, _)) and loser == player
    }
    :menu_owner_changed(owner) => expect replace(edit @menu_owner, owner) != owner
    :claim_needed(controller, candidates) => {
      expect not candidates.is_empty() and Set.of(candidates).size == candidates.size
      expect candidates.all(player => @missing.has(player) or @have_lost_extras.has(player))
      @claims[controller] = candidates
    }
    :claim_ended(controller) => expect @claims.swap_remove(controller) is not none
  }

  @last_event = event
}

pub fn Game.is_present(self, player: Player) -> Bool {
  @players.has(player) and not @missing.has(player)
}

fn Game.has_a_device(self, player: Player) -> Bool {
  @is_present(player) or @extras.values().has(player)
}

fn Game.presses_nothing(self, player: Player) -> Bool {
  @pressed.all(((listener, _), _) => listener != :game(player) and listener != :menu(player))
}

fn Game.hear_input(edit self, listener: Listener, input: Input) {
  match input {
    :pressed(button) => expect @pressed.put((listener, :button(button)), input) is none
    :released(button) => expect @pressed.swap_remove((listener, :button(button))) is not none
    :moved(axis, 0) => expect @pressed.swap_remove((listener, :axis(axis))) is not none
    :moved(axis, _) => expect @pressed.put((listener, :axis(axis)), input) != input
  }
}
