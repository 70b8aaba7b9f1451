# controllers
Who holds which controller, for games with local players. You report device connections and raw input. The package lets people join by pressing a button, holds a missing player's place, matches returning devices and lets a lone player switch devices. You get input labeled by player, the owner of the shared menu, each player's button pictures and requests to pause. It does no I/O and reads no clock.

Add it to a Stet program with `stet add PATH/TO/THIS/FOLDER local/controllers`.

```stet
import local/controllers { Device, DeviceId, Session }

fn main() {
  var session = Session.new()

  // Pass on what the platform tells you.
  pad = DeviceId(7)
  session.connect(pad, Device { kind: :gamepad(:xbox), model: "045e:0b13" })
  session.report(pad, :pressed(:south))  // Player 1 joins.
  session.set_joining(:closed)  // The lobby is over.
  session.report(pad, :moved(:left_x, 32767))
  session.disconnect(pad)  // The stick goes back to 0, and a pause is requested.

  // Then, once a frame:
  for event in session.take_events() {
    match event {
      :input(player, input) => Console.print("player {player}: {input}")
      :pause_requested(player, _) => session.open_menu(player)
      else => Console.print("{event}")
    }
  }
}
```
demo/main.stet handles every event, including a "Who are you?" prompt. Run it with `stet run demo/main.stet`.

## Calls
| To | Call |
|-|-|
| Report the platform's news | `connect`, `disconnect`, `report`, and `release_all` when the window loses focus |
| Hear what happened | `take_events`. src/events.stet lists them |
| Run a lobby | `set_joining`, `leave` |
| Answer a claim | `assign` (it's this player), `join` (it's someone new), `dismiss_claim` |
| Run a shared menu | `open_menu`, `close_menu` |
| Ask | `players`, `missing_players`, `style`, `menu_owner`, `is_menu_open`, `claims`, `controller_of`, `owner`, `free_controllers` |

`assign`, `join` and `leave` can fail with a `Refusal`, and then change nothing. `Session.new` takes `Settings`, with `max_players` (4), `split_keyboards` (true), `left_keys`, `pause_buttons` (Start, Escape and Pause) and `push_threshold` (20,000).

An axis runs from -32,768 to 32,767 and rests at 0, triggers included. Values are passed on as they are, so apply your own dead zone. A key is `:key(n)`, where n is its USB usage or SDL scancode, and `local/controllers/keys` names the common ones.

## How it decides
**Joining.** A fresh press on a free controller joins. Each half of a keyboard is a controller. `set_joining` takes `:any_button` (the default), `:only([:start])` for drop-in play, or `:closed`.

**Playing alone.** Unless any button would add a second player, a lone player moves to whichever device they press or push a stick on, and has both halves of a keyboard. **So call `set_joining` when your lobby ends,** or set `max_players` to 1.

A push doesn't switch them while their own device has a button down, or a stick or a trigger at `push_threshold`, in play or in the menu. A press still does. While they hold nothing, a worn stick that drifts from under half of `push_threshold` to all of it counts as a push.

**Returning devices.** Give `connect` whichever of `serial`, `model` and `socket` you know. A different serial rules a missing player out, and so does a different model or family unless the serials match. A generic pad fits any family, and a keyboard never fits a pad. If serial and model both fit, that beats any mere lookalike. If one lost device is left, its players get it back. If several are, you get `claim_needed`, with the likeliest player first. The socket only affects that order.

Trusting the hints picks the wrong player, unasked, in these cases. The game can correct it with `assign`, given a free controller.
- Mine is the only pad that's lost, and a friend's identical one wakes first. It takes my place, and mine is then just a free one.
- We've both lost our pads, and mine comes back with no serial, as the model that they lost and not the one that I did.
- We've both lost our pads, mine with no serial, and it comes back with the serial that their cheap pad has too.
- Their pad is lost, and I plug in my lookalike, which connects again before its old connection is reported gone. It takes their place unless its serial makes it a second connection, as below.

**Cables.** A pad that's plugged in may connect again before its old connection is reported gone. It's a second connection if exactly one other connected pad has its serial, a player holds that one, and no missing player lost a pad with that serial. Models may differ. Connecting gives it to nobody and raises no claim, but it's a free controller, so a press on it may still join, switch or raise one.

When the first connection goes, its player goes missing and a pause is requested. Then, in the same call, the second is matched like any returning device. That's skipped if anyone has held it, if it has a claim open, or if nobody held the first any more. Cheap pads share serials, so this can pick a friend's idle pad.

**Spares.** While someone is missing, a press on any other free controller also gives `claim_needed`, unless it switches a lone player. Until you answer, that controller's input comes as `claim_input`. A claim's list can change while your prompt is up, so tie each choice to a player, and not to a position in the list.

**Menus.** The owner's input comes as `menu_input`. Everyone else's still comes as `input`, which a paused game ignores. If the owner goes, the menu passes to the first player who is present.

When `close_menu` takes the menu from its owner, each of their axes is sent again as `input`, at its last reported value on that connection, after that call's other events. An axis is left out if that's 0, or if `release_all` has come since. Buttons need a fresh press, and no other change of hands sends anything again.

## What's proved
These hold for any calls, in any order.

**Ownership.** No two players hold the same controller, and there are never more than `max_players`. A physical control belongs to the player whose device or half it's on, and to nobody else, apart from a lone player's other half.

**Input.** Input is labeled with its control's owner, and is `menu_input` just when they own the menu. The owner hears every change, apart from a press that adds a player and a second press of a button that hasn't been released. The only input that the package makes up is a release, for whoever was holding that control, and the positions that `close_menu` sends. Those are just the last positions of the menu owner's axes, and each of them is sent.

**Nothing sticks.** Each press or movement that the game is told of is recorded, and no call drops that record or hands the control over without sending its release. A disconnect releases all that's recorded on its device, and `release_all` releases everything.

**Places.** Only `leave` removes a player, and just the one that it names. A disconnect makes that device's players missing, and nobody else, before any second connection is matched. `disconnect` sends `missing` and a pause request for each. Among several players, input never moves one or gives away their place. `assign` and `join` touch no other player's place, and a refused request changes nothing.

**Returning devices.** Unless it's a second connection, `connect` gives a device to a missing player if the hints fit their lost device and no other, and only then. On a shared keyboard, each gets the half that they had. If the hints fit several, each of those players is named in a `claim_needed`. Two players count as having lost one device only if they had the halves of one keyboard when it went. Hints rule a device in or out as "How it decides" says.

**Cables.** `connect` takes a pad for a second connection just when "How it decides" says so, and then gives it to nobody and raises no claim. When `disconnect` matches one, it's by the rules for a returning device. If I've lost a pad, or hold the only connected one with its serial, a pad that connects with that serial takes nobody else's place unasked, then or when my first connection goes, unless they lost a pad with that serial too.

**Claims.** A claim on a spare names every missing player, and a player who goes missing later is added to every open claim. Nobody is taken off an open claim while they're missing. A claim only names missing players, and is never for a controller that someone holds. The order of its players is only tested.

**Drift.** No stick or trigger joins anyone. One changes who holds what only by reaching the `push_threshold` that you gave, after it was reported under half of that on the same connection. An `other` axis never does. However far one goes, it takes nobody from a device on which a button was last reported down, or a stick or a trigger at `push_threshold`, unless `release_all` has come since.

**Menus.** The menu's owner is always present, and an open menu has one whenever anyone is present. Opening a closed one for a player who is present gives it to them, and it's theirs until it's closed or they go.

**No clashes.** `report` never panics, and a returning device always finds its controllers free.

## What's only tested
The proofs are about the session's state, and the events named above. These are only tested:
- That a press does join, switch a lone player or raise a claim on a spare, that a push does switch one who holds nothing, that an ignored push is spent, and when `assign` and `join` are accepted.
- That a second connection is matched when its first goes, and when that's skipped.
- When a claim ends, and that a prompt gets its controller's input.
- Which keys are on the left, button pictures, pause buttons, and who gets the menu when its owner goes.
- The other events, the order of events, and the queries under "Ask".

Besides examples, two tests make long runs of random calls. One checks the rules in NOTES.md with a game that knows only the events. The other compares the session's state, input and pause requests with a plain model, tests/model.tests, so change that too when a rule changes. Nothing has been tried with real controllers.
