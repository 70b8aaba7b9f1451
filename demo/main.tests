import random
import system { FakeLog, FakeStdout }

test "everyone gets their own controller back" {
  var stdout = FakeStdout.new()
  code = with Console = edit stdout, Log = FakeLog.new() { main() }
  expect code == 0
  expect stdout.out.utf8_lossy().trim_end() == """
    A worn stick drifts.
    Everyone presses a button.
      P1 joins
      P1 sees "A to confirm"
      P2 joins
      P2 sees "A to confirm"
      P3 joins
      P3 sees "Cross to confirm"
      P4 joins
      P4 sees "Enter to confirm"
    The race starts, and P3's battery dies at full throttle.
      P3 plays: moved(right_trigger, 32767)
      P3 plays: moved(right_trigger, 0)
      P3, reconnect your controller
      P4 sees "Space to confirm"
      P1 drives the pause menu
    P3 finds a cable.
      P3 is back
      P4 sees "Enter to confirm"
    Meanwhile the two identical pads fall asleep.
      P1, reconnect your controller
      P4 sees "Space to confirm"
      P2 drives the pause menu
      P2, reconnect your controller
      P3 drives the pause menu
    One of them wakes up.
      Who are you? Press left for P1, right for P2
    Its player presses right.
      P2 is back
    The other can only be P1's.
      P1 is back
      P4 sees "Enter to confirm"
    P3 resumes the race.
      nobody drives the pause menu
    P1 plugs in pedals, and picks them in the game's options.
      P1 has pedals
    P1 steers with the pedal down, and brushes the pad's trigger.
      P1 plays: moved(left_x, -12000)
      P1 plays: moved(right_trigger, 32767)
    Someone trips on the pedals' cable.
      P1 plays: moved(right_trigger, 5000)
      P1, reconnect your pedals
      P1 plays: moved(left_x, 0)
      P1 plays: moved(right_trigger, 0)
      P1 drives the pause menu
    They're plugged back in, and P1 resumes.
      P1 has pedals
      nobody drives the pause menu
      P1 plays: moved(left_x, -12000)
      P1 plays: moved(right_trigger, 5000)
    """
}

const pad = Device { kind: :gamepad(:xbox) }
const keyboard = Device { kind: :keyboard }

// Runs a frame of the game, and returns what it showed.
fn frame(edit session: Session) -> Text {
  var stdout = FakeStdout.new()
  with Console = edit stdout { show(edit session, "") }
  stdout.out.utf8_lossy()
}

// Each player joined on the device with their number. All of those have gone, and are back.
fn all_woken(count: Int, device: Device, button: Button) -> Session {
  var session = Session.new()
  for number in 1..=count {
    session.connect(DeviceId(number), device)
    session.report(DeviceId(number), :pressed(button))
  }

  for number in 1..=count { session.disconnect(DeviceId(number)) }
  for number in 1..=count { session.connect(DeviceId(number), device) }
  session
}

test "two players who answer in one frame each get their own place" {
  var session = all_woken(3, pad, :south)
  expect frame(edit session).contains("Press left for P1, right for P2, up for P3")

  session.report(DeviceId(1), :pressed(:left))
  session.report(DeviceId(2), :pressed(:right))
  _ = frame(edit session)
  expect session.controller_of(2)?.id == DeviceId(2) and session.missing_players() == [3]
}

test "a player who answers for their pedals keeps their main controller" {
  var session = Session.new()
  for number in 1..=3 { session.connect(DeviceId(number), pad) }
  for number in 1..=2 { session.report(DeviceId(number), :pressed(:south)) }
  session.attach(1, DeviceId(3))
  for number in 2..=3 { session.disconnect(DeviceId(number)) }
  session.connect(DeviceId(4), pad)
  expect frame(edit session).contains("Press left for P1, right for P2")

  session.report(DeviceId(4), :pressed(:left))
  _ = frame(edit session)
  expect session.controller_of(1)?.id == DeviceId(1) and session.extras_of(1) == [DeviceId(4)]
}

const wheel = Device { kind: :gamepad(:generic), model: "wheel" }
const pedals = Device { kind: :gamepad(:generic), model: "pedals" }

test "a missing player who answers for their pedals still gets their wheel back" {
  var session = Session.new()
  for index, device in [wheel, wheel, pedals, pedals] {
    session.connect(DeviceId(index + 1), device)
  }

  for number in 1..=2 {
    session.report(DeviceId(number), :pressed(:south))
    session.attach(Player(number), DeviceId(number + 2))
  }

  for number in [1, 3, 4] { session.disconnect(DeviceId(number)) }
  session.connect(DeviceId(3), pedals)
  expect frame(edit session).contains("Press left for P1, right for P2")

  session.report(DeviceId(3), :pressed(:left))
  _ = frame(edit session)
  expect session.extras_of(1) == [DeviceId(3)] and session.missing_players() == [1]

  session.connect(DeviceId(1), wheel)
  expect session.controller_of(1)?.id == DeviceId(1)
}

// Each kind of controller: its device, a button that joins on it, and what its buttons are called.
data Gear { device: Device, join: Button, names: List<(Text, Button)> }

const gears: List<Gear> = [
  Gear {
    device: pad,
    join: :south,
    names: [("left", :left), ("right", :right), ("up", :up), ("down", :down)],
  },
  Gear {
    device: keyboard,
    join: :key(keys.space),
    names: [("A", :key(4)), ("D", :key(7)), ("W", :key(26)), ("S", :key(22))],
  },
  Gear {
    device: keyboard,
    join: :key(keys.enter),
    names: [("left", :key(80)), ("right", :key(79)), ("up", :key(82)), ("down", :key(81))],
  },
]

// What a person presses, given the last prompt that they've read.
fn Gear.button_for(self, player: Int, shown: Str) -> Button {
  prompt = shown.lines().last_where(line => line.contains("Who are you?")) else panic("no prompt")
  named = @names.first_where(((name, _)) => prompt.contains(" {name} for P{player}"))
  (named else panic("the prompt gives P{player} no button that they have")).1
}

test "whoever presses what a prompt said gets their own place, however late" (seed: Int) {
  var rng = random.new(seed)
  gear = gears[rng.below(gears.size)]
  count = 2 + rng.below(3)
  var session = all_woken(count, gear.device, gear.join)
  var screens: List<Text> = [frame(edit session)]
  var order = List.filled_by(count, index => index + 1)
  rng.shuffle(edit order)
  for player in order {
    seen = screens[rng.below(screens.size)]
    session.report(DeviceId(player), :pressed(gear.button_for(player, seen)))
    if rng.below(2) == 0 {
      screens.push(screens[screens.size - 1] + frame(edit session))
    }
  }

  _ = frame(edit session)
  expect order.all(player => session.controller_of(Player(player))?.id == DeviceId(player))
}

test "whoever answers truly gets all of their pads back, in any order" (seed: Int) {
  var rng = random.new(seed)
  var session = Session.new()
  var pads = List<(DeviceId, Device, Player)>()
  for number in 1..=2 + rng.below(3) {
    for index in 0..=rng.below(3) {
      id = DeviceId(pads.size)
      device = [pad, wheel, pedals][rng.below(3)]
      session.connect(id, device)
      if index == 0 {
        _ = session.join(Controller { id })
      } else {
        session.attach(Player(number), id)
      }

      pads.push((id, device, Player(number)))
    }
  }

  var lost = pads.filter(_ => rng.below(4) > 0)
  for (id, _, _) in lost { session.disconnect(id) }
  rng.shuffle(edit lost)
  for (id, device, player) in lost {
    session.connect(id, device)
    shown = frame(edit session)
    if shown.contains("Who are you?") {
      session.report(id, :pressed(gears[0].button_for(player, shown)))
      _ = frame(edit session)
    }
  }

  expect pads.all(((id, _, player)) => session.owner(id, :button(:south)) == player)
  expect session.missing_players() == []
  expect session.players().all(player => session.lost_extras_of(player) == [])
}

test "a keyboard can answer its prompt" {
  var session = all_woken(2, keyboard, :key(keys.enter))
  expect frame(edit session).contains("Press left for P1, right for P2")

  session.report(DeviceId(2), :pressed(:key(keys.right_arrow)))
  _ = frame(edit session)
  expect session.missing_players() == [1]
}

test "a player can resume with whichever button they paused with" {
  button = each(settings.pause_buttons)
  var session = all_woken(1, if button is :key(_) { keyboard } else { pad }, button)
  _ = frame(edit session)
  session.close_menu()
  for is_paused in [true, false] {
    session.report(DeviceId(1), :pressed(button))
    session.report(DeviceId(1), :released(button))
    _ = frame(edit session)
    expect session.is_menu_open() == is_paused
  }
}
