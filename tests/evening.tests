// Plays long evenings of random events, and checks the rules in NOTES.md after each one. The checks
// use only the events, the public queries and what was physically done.
import controllers { Button, Control, Controller, Device, DeviceId, Event, Input, Part, Player }
import controllers { Joining, Session, Settings }
import random { Rng }
import ./game { Game }
import ./helpers { keyboard, left_key, pick, right_key, xbox_pad }

// The real devices in the room. The first two pairs can't be told apart.
const hardware: List<Device> = [
  xbox_pad,
  xbox_pad,
  keyboard,
  keyboard,
  Device { kind: :gamepad(:playstation), serial: "1", model: "sony" },
  Device { kind: :gamepad(:playstation), serial: "2", model: "sony" },
]

const buttons: List<Button> = [:south, :start, left_key, right_key]
const positions: List<i16> = [0, 0, 3000, -12_000, 32767, -32768]
const joinings: List<Joining> = [:any_button, :only([:start, right_key]), :closed]

type Room {
  session: Session,
  game: Game = Game {},
  plugged: Map<DeviceId, Int> = Map(),  // Positions in `hardware`.
  last_held: Map<Player, Int> = Map(),
  down: Map<(DeviceId, Control), Input> = Map(),
}

fn Room.hear(edit self) -> List<Event> {
  events = @session.take_events()
  for event in events { @game.hear(event) }
  events
}

fn Room.plug(edit self, id: DeviceId, real: Int, has_hints: Bool) {
  if @plugged.has(id) or @plugged.values().has(real) { return }

  owners = @game.missing.filter(player => @last_held[player] == real)
  @plugged[id] = real
  @session.connect(
    id,
    if has_hints { hardware[real] } else { Device { kind: hardware[real].kind } },
  )
  events = @hear()

  // A lost device is never handed to someone else, and one of its owners gets it or is asked.
  if owners.is_empty() { return }
  expect events.all(event => event is not :returned(player) or owners.has(player))
  expect events.any(event => match event {
    :returned(_) => true
    :claim_needed(_, candidates) => candidates.any(player => owners.has(player))
    else => false
  })
}

fn Room.unplug(edit self, id: DeviceId) {
  holders = @game.players.filter(player => @session.controller_of(player)?.id == id)
  @plugged.swap_remove(id)
  @down.retain(((device, _), _) => device != id)
  @session.disconnect(id)
  events = @hear()
  for player in holders { expect events.has(:pause_requested(player, :disconnected)) }
}

fn Room.is_holding_something(self, player: Player) -> Bool {
  @down.any(((id, control), input) => {
    is_slight = input is :moved(_, value) and -20_000 < value < 20_000
    @session.owner(id, control) == player and not is_slight
  })
}

fn Room.touch(edit self, id: DeviceId, control: Control, input: Input) {
  is_release = input is :released(_) | :moved(_, 0)
  is_fresh = @plugged.has(id) and not is_release and @down.put((id, control), input) is none
  if is_release { @down.swap_remove((id, control)) }

  players_before = @session.players()
  owner_before = @session.owner(id, control)
  in_use = @session.players().filter(player => @is_holding_something(player))
  @session.report(id, input)
  events = @hear()

  if input is not :pressed(_) {
    expect @session.players() == players_before
    expect in_use.all(player => not events.has(:switched(player)))
  }

  if input is :moved(_, value) and -20_000 < value < 20_000 {
    expect events.all(event => event is :input(_, _) | :menu_input(_, _) | :claim_input(_, _))
  }

  // Fresh input on a player's control reaches that player once, and nobody else.
  if is_fresh and owner_before is some(owner) and @session.players() == players_before {
    delivered = events.filter(event => event is :input(_, _) | :menu_input(_, _))
    expect delivered == [:input(owner, input)] or delivered == [:menu_input(owner, input)]
  }
}

// Whoever had the menu is back in the game with each stick where it really is.
fn Room.close_menu(edit self) {
  owner = @game.menu_owner
  @session.close_menu()
  resumed = @hear().filter(event => event is :input(_, _))

  var really_held = List<Event>()
  for (id, control), input in @down {
    if owner is some(player) and control is :axis(_) and @session.owner(id, control) == player {
      really_held.push(:input(player, input))
    }
  }

  expect resumed == really_held
}

// The game's own requests are often ones that have to be refused.
fn Room.request(edit self, edit rng: Rng, id: DeviceId) {
  player = Player(1 + rng.below(4))
  controller = Controller { id, part: pick(edit rng, Part.all) }
  match rng.below(10) {
    0 => @session.set_joining(pick(edit rng, joinings))
    1 => @session.open_menu(player)
    2 => @close_menu()
    3 => @session.dismiss_claim(controller)
    4 => _ = @session.join(controller)
    5 => {
      @session.release_all()
      @down.clear()
    }
    6 | 7 => @session.leave(player)
    else => @session.assign(player, controller)
  }

  for event in @hear() {
    if event is :left(leaver) { expect leaver == player }
  }
}

fn Room.step(edit self, edit rng: Rng) {
  id = DeviceId(rng.below(4))
  button = pick(edit rng, buttons)
  players_before = @session.players()
  match rng.below(16) {
    0..=2 => @plug(id, rng.below(hardware.size), rng.below(3) > 0)
    3 => @unplug(id)
    4..=6 => @touch(id, :button(button), :pressed(button))
    7..=9 => @touch(id, :button(button), :released(button))
    10..=12 => @touch(id, :axis(:left_x), :moved(:left_x, pick(edit rng, positions)))
    else => {
      @request(edit rng, id) catch _ { expect @hear() == [] }
      return
    }
  }

  // Nothing that a device does removes a player.
  expect players_before.all(player => @game.players.has(player))
}

fn Room.check_rules(edit self, max_players: Int) {
  // The events told the whole story.
  expect Set.of(@session.players()) == @game.players and @game.players.size <= max_players
  expect Set.of(@session.missing_players()) == @game.missing
  expect @game.players.all(player => @session.style(player) == @game.styles.get(player))
  expect @session.claims() == @game.claims and @session.menu_owner() == @game.menu_owner

  var taken = Set<Controller>()
  for player in @game.players {
    controller = @session.controller_of(player) else continue
    expect taken.add(controller) and not @game.claims.has(controller)
    @last_held[player] = @plugged[controller.id]
  }

  // Whatever the game thinks is held really is, on a device that's still that listener's.
  for (listener, control), _ in @game.held {
    expect @down.any(
      ((id, really_down), _) => really_down == control and match listener {
        :game(player) | :menu(player) => @session.owner(id, control) == player
        :prompt(controller) => controller.id == id and @game.claims.has(controller)
      }
    )
  }

  for controller, candidates in @game.claims {
    expect @plugged.has(controller.id) and candidates.all(player => @game.missing.has(player))
  }

  can_be_driven = @session.is_menu_open() and not taken.is_empty()
  expect can_be_driven == (@game.menu_owner is not none)
  if @game.menu_owner is some(owner) { expect @game.is_present(owner) }
}

test "the rules hold all evening" (seed: Int) {
  var rng = random.new(seed)
  max_players = 1 + rng.below(4)
  settings = Settings { max_players, split_keyboards: rng.below(4) > 0 }
  var room = Room { session: Session.new(settings) }
  for _ in 0..500 {
    room.step(edit rng)
    room.check_rules(max_players)
  }
}
