// Plays long evenings of random events, and checks the rules in NOTES.md after each one. The checks
// use only the events, the public queries and what was physically done.
import controllers { Button, Control, Controller, Device, DeviceId, Event, Input, Part, Player }
import controllers { Joining, Session, Settings }
import random { Rng }
import ./game { Game, Listener }
import ./helpers { keyboard, left_key, pick, right_key, xbox_pad }

// The real devices in the room. The first two pairs can't be told apart.
const hardware: List<Device> = [
  xbox_pad(),
  xbox_pad(),
  keyboard,
  keyboard,
  Device { kind: :gamepad(:playstation), serial: "1", model: "sony" },
  Device { kind: :gamepad(:playstation), serial: "2", model: "sony" },
]

const buttons: List<Button> = [:south, :start, left_key, right_key]
const positions: List<i16> = [0, 0, 3000, -12_000, 32767, -32768]
const joinings: List<Joining> = [:any_button, :only([:start, right_key]), :closed]

type Room {
  session: Session,
  game: Game = Game {},
  plugged: Map<DeviceId, Int> = Map(),  // Positions in `hardware`.
  last_held: Map<Player, Int> = Map(),
  lost_extras: List<(Player, Int)> = [],  // Some may since have been replaced.
  down: Map<(DeviceId, Control), Input> = Map(),
  // What a player has pressed or moved since it last changed hands, and not let go.
  in_hand: Map<(DeviceId, Control), Listener> = Map(),
}

fn Room.hear(edit self) -> List<Event> {
  events = @session.take_events()
  for event in events { @game.hear(event) }
  events
}

fn Room.plug(edit self, id: DeviceId, real: Int, has_hints: Bool) {
  if @plugged.has(id) or @plugged.values().has(real) { return }

  var owners = @game.missing.filter(player => @last_held[player] == real)
  var is_awaited = not owners.is_empty()
  for (player, lost) in @lost_extras {
    if lost != real { continue }

    owners.add(player)
    losses = @lost_extras.count(((loser, _)) => loser == player)
    if @session.lost_extras_of(player).size == losses { is_awaited = true }
  }

  @plugged[id] = real
  @session.connect(
    id,
    if has_hints { hardware[real] } else { Device { kind: hardware[real].kind } },
  )
  events = @hear()

  // A lost device is never handed to someone else, and one of its owners gets it or is asked.
  if not is_awaited { return }
  expect events.all(event => event is not :returned(player) or owners.has(player))
  expect events.all(event => event is not :extra_attached(player, _) or owners.has(player))
  expect events.any(event => match event {
    :returned(_) | :extra_attached(_, _) => true
    :claim_needed(_, candidates) => candidates.any(player => owners.has(player))
    else => false
  })
}

fn Room.unplug(edit self, id: DeviceId) {
  var holders = @game.players.filter(player => @session.controller_of(player)?.id == id)
  if @game.extras.get(id) is some(player) {
    holders.add(player)
    @lost_extras.push((player, @plugged[id]))
  }

  @plugged.swap_remove(id)
  @down.retain(((device, _), _) => device != id)
  @session.disconnect(id)
  events = @hear()
  for player in holders { expect events.has(:pause_requested(player, :disconnected)) }
}

fn Room.is_pressing_something(self, player: Player) -> Bool {
  @down.any(((id, control), input) => {
    is_slight = input is :moved(_, value) and -20_000 < value < 20_000
    @session.owner(id, control) == player and not is_slight
  })
}

fn Room.listener(self, id: DeviceId, control: Control) -> Listener? {
  player = try @session.owner(id, control)
  if @game.menu_owner == player { :menu(player) } else { :game(player) }
}

fn Room.touch(edit self, id: DeviceId, control: Control, input: Input) {
  is_release = input is :released(_) | :moved(_, 0)
  is_fresh = @plugged.has(id) and not is_release and @down.put((id, control), input) is none
  if is_release { @down.swap_remove((id, control)) }

  players_before = @session.players()
  owner_before = @session.owner(id, control)
  in_use = @session.players().filter(player => @is_pressing_something(player))
  @session.report(id, input)
  events = @hear()

  if input is not :pressed(_) {
    expect @session.players() == players_before
    expect in_use.all(player => not events.has(:switched(player)))
  }

  if input is :moved(_, value) and -20_000 < value < 20_000 {
    expect events.all(event => event is :input(_, _) | :menu_input(_, _) | :claim_input(_, _))
  }

  // Fresh input on a player's control reaches that player once, and nobody else, unless they're
  // pressing it on another device too.
  if is_fresh and owner_before is some(owner) and @session.players() == players_before {
    listener = @listener(id, control) else panic("the control has an owner")
    is_shared = @in_hand.any(((_, other), to) => other == control and to == listener)
    delivered = events.filter(event => event is :input(_, _) | :menu_input(_, _))
    expect delivered == [:input(owner, input)]
      or delivered == [:menu_input(owner, input)]
      or (is_shared and delivered == [])
  }

  counts = if input is :moved(_, _) { not is_release } else { is_fresh }
  if counts and @session.players() == players_before and @listener(id, control) is some(listener) {
    @in_hand[(id, control)] = listener
  }
}

// Whoever had the menu is back in the game with the stick where the farthest one really is.
fn Room.close_menu(edit self) {
  owner = @game.menu_owner
  @session.close_menu()
  resumed = @hear().filter(event => event is :input(_, _))

  player = owner else {
    expect resumed == []
    return
  }

  var really_pressed = List<i16>()
  for (id, control), input in @down {
    if input is :moved(_, value) and @session.owner(id, control) == player {
      really_pressed.push(value)
      @in_hand[(id, control)] = :game(player)
    }
  }

  really_pressed.sort_by(value => -Int(value).abs())
  expect resumed
    == really_pressed.first_items(1).map(value => Event.input(player, :moved(:left_x, value)))
}

// The game hears the releases, then of each of the two players, and then of claims and the menu.
fn Room.swap(edit self, a: Player, b: Player) {
  before = copy @session
  @session.swap(a, b)
  events = @hear()

  var expected = List<Event>()
  real_before = copy @last_held
  for player in before.players() {
    giver = if player == a { b } else if player == b { a } else { player }
    expect @session.controller_of(player) == before.controller_of(giver)
    expect @session.extras_of(player) == before.extras_of(player)
    expect @session.lost_extras_of(player) == before.lost_extras_of(player)
    if giver == player { continue }

    @last_held[player] = real_before[giver]
    match (before.controller_of(player), before.controller_of(giver)) {
      (some(_), some(_)) => expected.push(:switched(player))
      (none, some(_)) => expected.push(:returned(player))
      (some(_), none) => expected += [:missing(player), :pause_requested(player, :disconnected)]
      (none, none) => {}
    }

    if before.style(giver) is some(style) and before.style(player) != style {
      expected.push(:style_changed(player, style))
    }
  }

  news = events[events.count(event => event is :input(_, _) | :menu_input(_, _))..]
  rest = events.filter(event => event is :claim_needed(_, _) | :menu_owner_changed(_))
  expect news == expected + rest

  var undone = copy @session
  undone.swap(a, b)
  for player in before.players() {
    expect undone.controller_of(player) == before.controller_of(player)
    expect undone.style(player) == before.style(player)
  }
}

// The game's own requests are often ones that have to be refused.
fn Room.request(edit self, edit rng: Rng, id: DeviceId) {
  player = Player(1 + rng.below(4))
  controller = Controller { id, part: pick(edit rng, Part.all) }
  match rng.below(13) {
    0 => @session.set_joining(pick(edit rng, joinings))
    1 => @session.open_menu(player)
    2 => @close_menu()
    3 => @session.dismiss_claim(controller)
    4 => _ = @session.join(controller)
    5 => {
      @session.release_all()
      @down.clear()
    }
    6 | 7 => @session.leave(player)
    8 | 9 => @session.assign(player, controller)
    else => {
      numbers = @session.players() + [player]
      @swap(pick(edit rng, numbers), pick(edit rng, numbers))
    }
  }

  for event in @hear() {
    if event is :left(leaver) { expect leaver == player }
  }
}

fn Room.request_about_extras(edit self, edit rng: Rng, id: DeviceId) {
  player = Player(1 + rng.below(3))
  match rng.below(12) {
    0 => @session.detach(id)
    1 => @session.forget_lost_extras(player)
    2 | 3 =>
      @session.answer_claim(pick(edit rng, @game.claims.keys() + [Controller { id }]), player)
    else => @session.attach(player, id)
  }

  for event in @hear() {
    if event is :extra_detached(_, detached) { expect detached == id }
  }
}

fn Room.step(edit self, edit rng: Rng) {
  id = DeviceId(rng.below(4))
  button = pick(edit rng, buttons)
  players_before = @session.players()
  extras_before = copy @game.extras
  match rng.below(16) {
    0..=2 => @plug(id, rng.below(hardware.size), rng.below(3) > 0)
    3 => @unplug(id)
    4..=6 => @touch(id, :button(button), :pressed(button))
    7..=9 => @touch(id, :button(button), :released(button))
    10..=12 => @touch(id, :axis(:left_x), :moved(:left_x, pick(edit rng, positions)))
    else => {
      @request(edit rng, id) catch _ { expect @hear() == [] }
      return
    }
  }

  // Nothing that a device does removes a player, or takes an extra that's still connected.
  expect players_before.all(player => @game.players.has(player))
  expect extras_before.all(
    (extra, player) => @game.extras.get(extra) == player or not @plugged.has(extra)
  )
}

fn Room.check_rules(edit self, max_players: Int) {
  // The events told the whole story.
  expect Set.of(@session.players()) == @game.players and @game.players.size <= max_players
  expect Set.of(@session.missing_players()) == @game.missing
  expect @game.players.all(player => @session.style(player) == @game.styles.get(player))
  expect @session.claims() == @game.claims and @session.menu_owner() == @game.menu_owner

  var taken = Set<Controller>()
  for player in @game.players {
    controller = @session.controller_of(player) else continue
    expect taken.add(controller) and not @game.claims.has(controller)
    @last_held[player] = @plugged[controller.id]
  }

  can_be_driven = @session.is_menu_open() and not taken.is_empty()
  expect can_be_driven == (@game.menu_owner is not none)
  if @game.menu_owner is some(owner) { expect @game.is_present(owner) }

  for player in @game.players {
    for id in @session.extras_of(player) {
      expect @game.extras.get(id) == player and @plugged.has(id)
      expect taken.add(Controller { id }) and not @game.claims.has(Controller { id })
    }
  }

  @lost_extras =
    @lost_extras.filter(((player, _)) => not @session.lost_extras_of(player).is_empty())

  // Whatever a player is pressing is down, whatever their other devices have done.
  @in_hand = @in_hand.filter(
    ((id, control), listener) => @down.has((id, control)) and @listener(id, control) == listener
  )
  expect @in_hand.all(((_, control), listener) => @game.pressed.has((listener, control)))

  // Whatever the game thinks is pressed really is, on a device that's still that listener's.
  for (listener, control), input in @game.pressed {
    expect @down.any(
      ((id, _), reported) => reported == input and match listener {
        :game(player) | :menu(player) => @session.owner(id, control) == player
        :prompt(controller) => controller.id == id and @game.claims.has(controller)
      }
    )
  }

  // A keyboard only plays for those who hold a half of it, and a claimed half plays for nobody.
  for id, _ in @plugged {
    for (part, key) in [(Part.left_half, left_key), (Part.right_half, right_key)] {
      player = @session.owner(id, :button(key)) else continue
      expect @session.controller_of(player)?.id == id or @game.extras.get(id) == player
      expect not @game.claims.has(Controller { id, part })
    }
  }

  for controller, candidates in @game.claims {
    expect @plugged.has(controller.id)
    for player in candidates {
      expect @game.missing.has(player) or not @session.lost_extras_of(player).is_empty()
    }
  }
}

test "the rules hold all evening" (seed: Int) {
  var rng = random.new(seed)
  max_players = 1 + rng.below(4)
  settings = Settings { max_players, split_keyboards: rng.below(4) > 0 }
  has_extras = each(false, true)
  var room = Room { session: Session.new(settings) }
  for _ in 0..680 {
    if has_extras and rng.below(5) == 0 {
      room.request_about_extras(edit rng, DeviceId(rng.below(4))) catch _ {
        expect room.hear() == []
      }
    } else {
      room.step(edit rng)
    }

    room.check_rules(max_players)
  }
}
