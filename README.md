# controllers
This package keeps track of who holds which controller, in a game with local players. Your game reports device connections and raw input. The package lets people join by pressing a button, keeps a player's place when their battery dies, and gives their pad back when it returns. It tells you whose each input is, who drives the shared menu, which button pictures to show and when to pause. It does no I/O and reads no clock.

Two identical pads can't be told apart. So when a controller could be more than one player's, the package raises a **claim**, which is the question "Who are you?" for your game to put on the screen.

## A first game
Add the package to a Stet program with `stet add PATH/TO/THIS/FOLDER local/controllers`. Put this in src/main.stet, and run it with `stet run src/main.stet`.

```stet
import local/controllers { Controller, Device, DeviceId, Player, Session }

fn main() {
  var session = Session.new()
  pad = Device { kind: :gamepad(:xbox), model: "045e:0b13" }

  // Two friends join on identical pads, and the lobby ends.
  for id in [DeviceId(1), DeviceId(2)] {
    session.connect(id, pad)
    session.report(id, :pressed(:south))
  }

  session.set_joining(:closed)
  session.report(DeviceId(2), :moved(:left_x, 32767))
  run_frame(edit session)

  // Both pads fall asleep, and one wakes up. It could be either player's.
  session.disconnect(DeviceId(1))
  session.disconnect(DeviceId(2))
  session.connect(DeviceId(3), pad)
  run_frame(edit session)

  // Its player answers the prompt. The other pad can then only be player 1's.
  session.report(DeviceId(3), :pressed(:right))
  run_frame(edit session)
  session.connect(DeviceId(4), pad)
  run_frame(edit session)
}

fn run_frame(edit session: Session) {
  for event in session.take_events() {
    match event {
      :claim_needed(_, _) => Console.print("Who are you? Press left for P1, or right for P2.")
      :claim_input(controller, :pressed(:left)) => answer(edit session, controller, 1)
      :claim_input(controller, :pressed(:right)) => answer(edit session, controller, 2)
      :claim_input(_, _) => {}
      else => Console.print("{event}")
    }
  }
}

// Accepts an answer only for a player whom the claim still names.
fn answer(edit session: Session, controller: Controller, player: Player) {
  players = session.claims().get(controller) else return
  if players.has(player) { session.answer_claim(controller, player) }
}
```

It prints:

```text
player 1 joined
player 1 has the style gamepad(xbox)
player 2 joined
player 2 has the style gamepad(xbox)
player 2: moved(left_x, 32767)
player 1 is missing
player 1 needs a pause: disconnected
player 2: moved(left_x, 0)
player 2 is missing
player 2 needs a pause: disconnected
Who are you? Press left for P1, or right for P2.
player 2 returned
device 3 (whole) no longer needs a claim
player 1 returned
```

A fuller game, with a pause menu, keyboards and pedals, is in demo/. Run it from this folder with `stet run demo/main.stet`.

## What every game must do
1. **Report what the platform tells you.** Give `connect` whichever of a device's `serial`, `model` and `socket` you know, since those **hints** are how it's recognized later. Call `release_all` when the window loses focus.
2. **Call `take_events` once a frame.** The events are listed in src/events.stet.
3. **Call `set_joining` when your lobby ends,** or set `max_players` to 1. Until then, a press on another device adds a player, so a lone player can't switch devices.
4. **Answer claims.** Show a prompt for `claim_needed`, and read that controller's `claim_input`. Then call `answer_claim`, or `join` for someone new, or `dismiss_claim`. A claim's list can change while your prompt is up, so tie each choice to a player, and not to a position in the list.
5. **Keep track of `input` while you're paused.** Only the menu's owner gets `menu_input`. Other input, and any release, can still come as `input`, and isn't sent again.

## Calls
A player holds one **main controller**, which is a pad, a keyboard or half of a keyboard. They're **missing** while it's disconnected. They may also hold **extras**, which are further pads, such as pedals or a second Joy-Con. A controller that nobody holds is **free**.

| To | Call |
|-|-|
| Report the platform's news | `connect`, `disconnect`, `report`, `release_all` |
| Hear what happened | `take_events` |
| Run a lobby | `set_joining`, `assign`, `leave` |
| Give a player extras | `attach`, `detach`, `forget_lost_extras` |
| Answer a claim | `answer_claim`, `join`, `dismiss_claim` |
| Correct a wrong guess or answer | `swap`, or `assign` with a free controller, or `detach` for an extra |
| Run a shared menu | `open_menu`, `close_menu` |
| Look things up | `players`, `missing_players`, `controller_of`, `extras_of`, `lost_extras_of`, `style`, `owner`, `free_controllers`, `claims`, `is_menu_open`, `menu_owner` |

Each call is described in controllers.stet. `answer_claim`, `assign`, `attach`, `join`, `leave` and `swap` can fail with a `Refusal`.

`Session.new` takes `Settings`, which are `max_players` (4), `split_keyboards` (true), `left_keys`, `pause_buttons` (Start, Escape and Pause) and `push_threshold` (20,000). `set_joining` takes `:any_button`, which is the default, `:only([:start])` for drop-in play, or `:closed`.

An axis runs from -32,768 to 32,767 and rests at 0, even if it's a trigger. Values are passed on as they are, so apply your own dead zone. A key is `:key(n)`, where n is its USB usage or SDL scancode, and `local/controllers/keys` names the common ones.

## What's proved, and what's only tested
You don't need the rest of this page to get started. It gives each rule once, and NOTES.md has the finer points.

Each rule is proved for any calls in any order, apart from what follows the words *Only tested*. The proofs know a device only by its id, so a pad that's connected twice counts as two, and two players can have it at once. What a player "lost" is what they're still waiting for, whoever really owns it.

**Ownership.** No two players hold the same controller, and there are never more than `max_players`. Each button, key or stick belongs to the player who holds its device, or its half of the keyboard. A keyboard's free half plays for the other half's player, except while any button would add a player, someone is missing, or that half has a claim open. Any other free control is nobody's. *Only tested:* which keys are on the left, and the button pictures, which follow the main controller.

**Places.** Only `leave` removes a player, and just the one that it names. `disconnect` makes just the players whose main controller it was go missing, and sends `missing` and a pause request for each. Among several players, input never moves one or gives away their place. `answer_claim`, `assign` and `join` touch no other player's place, and a refused request changes nothing. *Only tested:* A fresh press on a free controller joins, if `set_joining` allows it. Any other press there, or a push of a stick, switches a lone player to it, unless any button would add a second player.

**Input.** Input is labeled with its control's owner, and is `menu_input` just when they own the menu. Every report on a player's control counts, apart from a press that adds a player or of a button that's already down. You see one controller for each player: a button is down while any of their devices has it down, and an axis has the value farthest from 0, or the positive one on a tie. You hear every change in that, and a report on their own control sends input only if it changes that. The package makes up only releases, the value of a device that takes over when another eases off, and the axes that `close_menu` sends again.

**Nothing sticks.** Whatever you've been told is pressed is released once the last device that pressed it lets go, disconnects or changes hands. `release_all` releases everything.

**Nothing slips.** What's pressed on a device counts until that device reports otherwise, the control changes hands or you call `release_all`. Until then, nothing is sent that would release it or bring it nearer to 0.

**Drift.** No stick or trigger joins anyone. One switches a player only by a **push**, which is reaching `push_threshold` after being reported under half of that on the same connection. A push never switches a player whose main controller or extra has a button down, or a stick or a trigger at `push_threshold`, as last reported since any `release_all`. An `other` axis counts for neither.

**Returning devices.** Unless it's a second connection, as under Cables, a device that connects is matched against missing players' main controllers and lost extras together, and its socket never decides whose it is. A different serial rules one out, and so does a different model or family unless the serials match. A generic pad fits any family, and a keyboard never fits a pad. A match of serial and model beats any mere lookalike.
- If it could be only one player's, they get it, as their main controller or as an extra.
- If it could be several players', nobody gets it, and a `claim_needed` names each of them. The exception is a keyboard that could only be one that two players lost together, and each then gets their half back.
- If it could be nobody's, it stays free.

*Only tested:* `connect` records the hints that you gave. A pad takes the place of its player's likeliest lost device, by these steps:
1. It has the very same family, model and serial, blanks included.
2. It has the same serial, and a model and family that fit.
3. It has the same serial.
4. It fits in any other way.

Ties go to the main controller, then by socket, and then to the earliest lost. A claim names each player once, ordered by those steps, then by socket and then by number.

**Unchanged hints.** If a pad connects with the very family, model and serial of one that a player is waiting for, they get it or are named in its claim. When `connect` or `answer_claim` gives them a free pad like that, they wait for one fewer with those hints, and still for all of their others. *Only tested:* after a whole run of such returns and true answers, every lost pad is back.

**Cables.** A pad that's plugged in may connect again before its old connection is reported gone. It's a **second connection** if exactly one other connected pad has its serial, a player holds that one, and nobody has lost a pad with that serial. `connect` then leaves it free and raises no claim. If a player is waiting for a pad with a serial, or holds the only connected one that has it, a pad with that serial is never given unasked to someone who didn't lose that serial too, either as it connects or as it takes over from the first. When the first connection goes, its loss is reported as usual, and any match of the second is by the rules for a returning device. *Only tested:* That match is made in the same call, unless anyone has held the second, it has a claim open or nobody held the first.

**Asking.** A claim is only for a free controller, and names only players who are missing or have a lost extra. Whoever goes missing or loses an extra is added to every open claim, and stays on it until they're waiting for nothing. While a claim is open, each change on its controller comes as `claim_input`, apart from a press of a button that's already down, and none is a player's input. A claim that's raised by a press on a free controller, which is then called a **spare**, names everyone who is waiting. *Only tested:* Such a press raises one while someone is missing, unless it switches a lone player. A lost extra alone raises none.

**Answering.** `answer_claim` is accepted for any player if the controller has a claim open. When it's accepted, the controller is that player's and has no claim. A pad never replaces the main controller of a player who is present. *Only tested:* It needs no open claim. It calls `attach` for a pad whose player is present, or whose likeliest lost device is an extra, and otherwise calls `assign`.

**Extras.** `attach` is accepted just when the player exists, and the device is a gamepad that's free or already their extra. An extra is one player's, and never joins or switches anyone. Only `detach`, its player's `leave` or its own disconnect takes it from them. When it disconnects, it's listed as lost, you get `extra_lost` and a pause request, and its player keeps their place and the menu.

**Swapping.** `swap` is accepted just when both numbers are players', and swapping a player with themselves changes nothing. Each gets the main controller that the other had or was waiting for, and both controllers let go. Swapping them again gives each what they started with. No control comes to anyone else or is taken from them, and extras and lost extras stay as they were. If one of the two goes missing, you get `missing` and a pause request. Whichever is missing afterward is named in every claim that was open.

**Menus.** The menu's owner is always present, and an open menu has one whenever anyone is. Opening a closed one for a player who is present gives it to them until it's closed, or they leave or go missing. `close_menu` sends each of the owner's axes again as `input`, at the farthest of its last reported values on their devices, unless that's 0 or `release_all` has come since. *Only tested:* if the owner goes, the menu passes to the first player who is present.

**No clashes.** `report` never panics, and a returning device always finds its controllers free.

These are only tested too: when `assign` and `join` are accepted, when a claim ends, pause buttons, the events that aren't named above, the order of events, that no call sends the same input twice, the calls that look things up, and the finer points in NOTES.md.

Besides examples, two tests make long runs of random calls. One checks the rules in NOTES.md with a game that knows only the events. The other compares the session with a plain model, tests/model.tests. A third knows whose each pad really is, and brings lost ones back in any order. Nothing has been tried with real controllers.

## When the hints mislead
The package trusts the hints, so it picks the wrong player without asking in these cases. Give your players a way to `swap` or `detach`.
- Only one pad is lost, and a friend's identical one connects first. It takes the lost one's place, even as an extra, and even if the friend meant to join.
- A lost generic pad with no hints fits any pad, so it can take another player's spare.
- A pad comes back with other hints than it left with. It may take the place of another player's that fits better, or of another of its own player's. That one may then go to nobody or to someone else, while the pad that's back stays listed as lost.
- A pad with no serial is plugged in while its lookalike is lost, and connects again before its old connection is reported gone. It takes the lookalike's place.
- Cheap pads share serials, so a friend's idle pad can be taken for a second connection.
