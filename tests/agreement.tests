// Makes the same random calls on a session and on the plain model, and compares them after each.
// Unlike an evening, this draws any hints and settings, and reuses ids that are still connected.
import controllers {
  Axis, Button, Controller, DeviceId, Event, Joining, Kind, Part, Player, Refusal, Session,
  Settings,
}
import random { Rng }
import ./game { Game }
import ./helpers { any_device, left_key, pick, right_key }
import ./model { Model }

const kinds: List<Kind> = [:keyboard, :gamepad(:xbox), :gamepad(:nintendo), :gamepad(:generic)]
const buttons: List<Button> = [:south, :start, left_key, right_key]
const axes: List<Axis> = [:left_x, :left_x, :right_y, :right_trigger, :other(0)]
const joinings: List<Joining> = [:any_button, :only([:start, right_key]), :closed]
const id_count = 4

type Pair { session: Session, model: Model, game: Game = Game {} }

// At rest, at either end, or next to one of the two limits.
fn any_position(edit rng: Rng, threshold: Int) -> i16 {
  size = pick(edit rng, [0, 0, 32768, threshold / 2, threshold]) - rng.below(2)
  i16((size * pick(edit rng, [1, -1])).clamp(-32768, 32767))
}

fn refusal(request: fn() fails Refusal) -> Refusal? {
  request() catch e { return e }
  none
}

fn Pair.platform_step(edit self, edit rng: Rng, id: DeviceId, threshold: Int) {
  button = pick(edit rng, buttons)
  match rng.below(14) {
    0..=2 => {
      device = any_device(edit rng, kinds)
      @session.connect(id, device)
      @model.connect(id, device)
    }
    3 => {
      @session.disconnect(id)
      @model.disconnect(id)
    }
    4..=6 => {
      @session.report(id, :pressed(button))
      @model.press(id, button)
    }
    7..=9 => {
      @session.report(id, :released(button))
      @model.release(id, button)
    }
    else => {
      axis = pick(edit rng, axes)
      for _ in 0..=rng.below(3) {
        value = any_position(edit rng, threshold)
        @session.report(id, :moved(axis, value))
        @model.move(id, axis, value)
      }
    }
  }
}

fn Pair.game_step(edit self, edit rng: Rng, id: DeviceId) {
  player = Player(1 + rng.below(4))
  controller = Controller { id, part: pick(edit rng, Part.all) }
  match rng.below(13) {
    0 => {
      @model.joining = pick(edit rng, joinings)
      @session.set_joining(@model.joining)
    }
    1 => {
      @session.open_menu(player)
      @model.open_menu(player)
    }
    2 => {
      @session.close_menu()
      @model.close_menu()
    }
    3 => {
      @session.dismiss_claim(controller)
      @model.claims.swap_remove(controller)
    }
    4 => {
      @session.release_all()
      @model.release_all()
    }
    5 => expect refusal(() => { _ = @session.join(controller) })
      == refusal(() => { _ = @model.join(controller) })
    6 | 7 => expect refusal(() => @session.leave(player)) == refusal(() => @model.leave(player))
    8 | 9 => expect refusal(() => @session.assign(player, controller))
      == refusal(() => @model.assign(player, controller))
    else => {
      numbers = @model.players() + [player]
      a = pick(edit rng, numbers)
      b = pick(edit rng, numbers)
      expect refusal(() => @session.swap(a, b)) == refusal(() => @model.swap(a, b))
    }
  }

  @model.settle()
}

fn Pair.extras_step(edit self, edit rng: Rng, id: DeviceId) {
  player = Player(1 + rng.below(3))
  match rng.below(14) {
    0 => {
      @session.detach(id)
      @model.extras.retain((extra, _) => extra != id)
    }
    1 => {
      @session.forget_lost_extras(player)
      @model.forget_lost_extras(player)
    }
    2..=5 => {
      anything = Controller { id, part: pick(edit rng, Part.all) }
      controller = pick(edit rng, @model.claims.keys() + [anything])
      expect refusal(() => @session.answer_claim(controller, player))
        == refusal(() => @model.answer_claim(controller, player))
    }
    else =>
      expect refusal(() => @session.attach(player, id)) == refusal(() => @model.attach(player, id))
  }

  @model.settle()
}

fn Pair.compare(edit self) {
  // The model doesn't order its events, but the game objects to an order that makes no sense.
  events = @session.take_events()
  for event in events { @game.hear(event) }
  modeled = events.filter(
    event => event is :input(_, _) | :menu_input(_, _) | :claim_input(_, _) | :pause_requested(_, _)
  )
  expect as_sorted_text(modeled) == as_sorted_text(replace(edit @model.events, []))

  expect @session.players() == @model.players() and @session.missing_players() == @model.missing()
  expect @session.claims() == @model.claims and @game.claims == @model.claims
  expect @session.is_menu_open() == @model.is_menu_open
  expect @session.menu_owner() == @model.menu_owner and @game.menu_owner == @model.menu_owner
  for player in @model.players() {
    expect @session.controller_of(player) == @model.controller_of(player)
    expect @game.styles.get(player) == @model.style(player)
    expect @session.extras_of(player)
      == @model.extras.filter((_, holder) => holder == player).keys()
    expect @session.lost_extras_of(player) == @model.lost_extras_of(player)
  }

  expect @game.extras == @model.extras

  for number in 0..id_count {
    for key in [left_key, right_key] {
      expect @session.owner(DeviceId(number), :button(key))
        == @model.owner(DeviceId(number), :button(key))
    }
  }
}

fn as_sorted_text(events: [Event]) -> List<Text> { events.map(event => "{event}").sorted() }

test "a session agrees with the plain model" (seed: Int) {
  var rng = random.new(seed)
  settings = Settings {
    max_players: 1 + rng.below(4),
    split_keyboards: rng.below(4) > 0,
    push_threshold: pick(edit rng, [1, 9001, 20_000, 32767]),
    pause_buttons: [pick(edit rng, buttons)],
  }

  has_extras = each(false, true)
  var pair = Pair { session: Session.new(settings), model: Model.new(settings) }
  for _ in 0..430 {
    id = DeviceId(rng.below(id_count))
    if has_extras and rng.below(4) == 0 {
      pair.extras_step(edit rng, id)
    } else if rng.below(5) == 0 {
      pair.game_step(edit rng, id)
    } else {
      pair.platform_step(edit rng, id, settings.push_threshold)
    }

    pair.compare()
  }
}
