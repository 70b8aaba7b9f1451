// Four friends sit down with assorted controllers, and batteries die halfway through. `main` stands
// in for the platform and the players, and `handle` is what a game would write.
import controllers { Button, Controller, Device, DeviceId, Event, Part, Player, Session }
import controllers { Settings, Style }
import ../keys

const settings = Settings {}

fn confirm_picture(style: Style) -> Str {
  match style {
    :gamepad(:playstation) => "Cross"
    :gamepad(:nintendo) => "B"
    :gamepad(:xbox) | :gamepad(:generic) => "A"
    :keyboard(:left_half) => "Space"
    :keyboard(:right_half) | :keyboard(:whole) => "Enter"
  }
}

fn handle(edit session: Session, event: Event) {
  match event {
    :input(player, input) => say("P{player} plays: {input}")
    :joined(player) => say("P{player} joins")
    :left(player) => say("P{player} leaves")
    :missing(player) => say("P{player}, reconnect your controller")
    :returned(player) => say("P{player} is back")
    :switched(player) => say("P{player} switches devices")
    :style_changed(player, style) => say("P{player} sees \"{confirm_picture(style)} to confirm\"")
    :extra_attached(player, _) => say("P{player} has pedals")
    :extra_detached(player, _) => say("P{player} puts the pedals away")
    :extra_lost(player, _) => say("P{player}, reconnect your pedals")

    :pause_requested(player, _) => session.open_menu(player)
    :menu_owner_changed(some(player)) => say("P{player} drives the pause menu")
    :menu_owner_changed(none) => say("nobody drives the pause menu")
    :menu_input(_, :pressed(button)) if settings.pause_buttons.has(button) => {
      if session.missing_players().is_empty() { session.close_menu() }
    }
    :menu_input(_, _) => {}

    :claim_needed(controller, players) => {
      say("Who are you? Press {choices(players, controller.part)}")
    }
    :claim_input(controller, :pressed(button)) => answer(edit session, controller, button)
    :claim_input(_, _) | :claim_ended(_) => {}
  }
}

// Each of the four players has a direction of their own. A claim's list can change between a prompt
// and its answer, so a position in that list could come to mean someone else.
fn choice(player: Player, part: Part) -> (Text, Button) {
  directions: List<(Text, Button)> = match part {
    :whole => [("left", :left), ("right", :right), ("up", :up), ("down", :down)]
    :left_half => [("A", letter('a')), ("D", letter('d')), ("W", letter('w')), ("S", letter('s'))]
    :right_half => [
      ("left", :key(keys.left_arrow)),
      ("right", :key(keys.right_arrow)),
      ("up", :key(keys.up_arrow)),
      ("down", :key(keys.down_arrow)),
    ]
  }

  directions[player - 1]
}

fn letter(name: u8) -> Button { :key(keys.letter(name)) }

fn choices(players: [Player], part: Part) -> Text {
  players.map(player => "{choice(player, part).0} for P{player}").join(", ")
}

// An earlier event of the same frame may have ended the claim, so this asks the session again.
fn answer(edit session: Session, controller: Controller, button: Button) {
  candidates = session.claims().get(controller) else return
  chosen = candidates.first_where(player => choice(player, controller.part).1 == button) else return
  session.answer_claim(controller, chosen)
}

fn say(text: Str) { Console.print("  {text}") }

// Handling an event can cause more, which a game may as well leave for its next frame.
fn show(edit session: Session, title: Str) {
  Console.print(title)
  loop {
    events = session.take_events()
    if events.is_empty() { return }
    for event in events { handle(edit session, event) }
  }
}

fn main() {
  xbox = Device { kind: :gamepad(:xbox), model: "045e:0b13" }
  sony = Device { kind: :gamepad(:playstation), model: "054c:0ce6", serial: "a0:5a:5e:11:22:33" }

  var session = Session.new(settings)
  for number, device in [xbox, xbox, sony, Device { kind: :keyboard }] {
    session.connect(DeviceId(number), device)
  }

  session.report(DeviceId(0), :moved(:left_x, 4000))
  show(edit session, "A worn stick drifts.")

  for number in 0..3 { session.report(DeviceId(number), :pressed(:south)) }
  session.report(DeviceId(3), :pressed(:key(keys.space)))
  show(edit session, "Everyone presses a button.")

  session.set_joining(:closed)
  session.report(DeviceId(2), :moved(:right_trigger, 32767))
  session.disconnect(DeviceId(2))
  show(edit session, "The race starts, and P3's battery dies at full throttle.")

  session.connect(DeviceId(4), sony)
  show(edit session, "P3 finds a cable.")

  session.disconnect(DeviceId(0))
  session.disconnect(DeviceId(1))
  show(edit session, "Meanwhile the two identical pads fall asleep.")

  session.connect(DeviceId(5), xbox)
  show(edit session, "One of them wakes up.")

  session.report(DeviceId(5), :pressed(:right))
  show(edit session, "Its player presses right.")

  session.connect(DeviceId(6), xbox)
  show(edit session, "The other can only be P1's.")

  session.report(DeviceId(4), :pressed(:start))
  show(edit session, "P3 resumes the race.")

  pedals = Device { kind: :gamepad(:generic), model: "0eb7:183b" }
  session.connect(DeviceId(7), pedals)
  session.attach(1, DeviceId(7))
  show(edit session, "P1 plugs in pedals, and picks them in the game's options.")

  session.report(DeviceId(6), :moved(:left_x, -12_000))
  session.report(DeviceId(7), :moved(:right_trigger, 32767))
  session.report(DeviceId(6), :moved(:right_trigger, 5000))
  show(edit session, "P1 steers with the pedal down, and brushes the pad's trigger.")

  session.disconnect(DeviceId(7))
  show(edit session, "Someone trips on the pedals' cable.")

  session.connect(DeviceId(8), pedals)
  session.report(DeviceId(6), :pressed(:start))
  show(edit session, "They're plugged back in, and P1 resumes.")
}
