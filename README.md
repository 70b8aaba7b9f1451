# controllers
Who holds which controller, for games with local players. You report device connections and raw input. The package lets people join by pressing a button, holds a missing player's place, matches returning devices and lets a lone player switch devices. You get input labeled by player, the owner of the shared menu, each player's button pictures and requests to pause. It does no I/O and reads no clock.

Add it to a Stet program with `stet add PATH/TO/THIS/FOLDER local/controllers`.

```stet
import local/controllers { Device, DeviceId, Session }

fn main() {
  var session = Session.new()

  // Pass on what the platform tells you.
  pad = DeviceId(7)
  session.connect(pad, Device { kind: :gamepad(:xbox), model: "045e:0b13" })
  session.report(pad, :pressed(:south))  // Player 1 joins.
  session.set_joining(:closed)  // The lobby is over.
  session.report(pad, :moved(:left_x, 32767))
  session.disconnect(pad)  // The stick goes back to 0, and a pause is requested.

  // Then, once a frame:
  for event in session.take_events() {
    match event {
      :input(player, input) => Console.print("player {player}: {input}")
      :pause_requested(player, _) => session.open_menu(player)
      else => Console.print("{event}")
    }
  }
}
```
demo/main.stet handles every event, including a "Who are you?" prompt. Run it with `stet run demo/main.stet`.

## Calls
| To | Call |
|-|-|
| Report the platform's news | `connect`, `disconnect`, `report`, and `release_all` when the window loses focus |
| Hear what happened | `take_events`. src/events.stet lists them |
| Run a lobby | `set_joining`, `leave` |
| Answer a claim | `assign` (it's this player), `join` (it's someone new), `dismiss_claim` |
| Run a shared menu | `open_menu`, `close_menu` |
| Ask | `players`, `missing_players`, `style`, `menu_owner`, `is_menu_open`, `claims`, `controller_of`, `owner`, `free_controllers` |

`assign`, `join` and `leave` can fail with a `Refusal`, and then change nothing. `Session.new` takes `Settings`, with `max_players` (4), `split_keyboards` (true), `left_keys`, `pause_buttons` (Start, Escape and Pause) and `push_threshold` (20,000).

An axis runs from -32,768 to 32,767 and rests at 0, triggers included. Values are passed on as they are, so apply your own dead zone. A key is `:key(n)`, where n is its USB usage or SDL scancode, and `local/controllers/keys` names the common ones.

## How it decides
**Joining.** A fresh press on a free controller joins. Each half of a keyboard is a controller. `set_joining` takes `:any_button` (the default), `:only([:start])` for drop-in play, or `:closed`.

**Playing alone.** Unless any button would add a second player, a lone player moves to whichever device they press or push a stick on, and has both halves of a keyboard. **So call `set_joining` when your lobby ends,** or set `max_players` to 1.

**Returning devices.** Give `connect` whichever of `serial`, `model` and `socket` you know. A different serial rules a missing player out, and so does a different model or family unless the serials match. If serial and model both fit, that beats any mere lookalike. If one lost device is left, its players get it back. If several are, you get `claim_needed`, with the likeliest player first. The socket only affects that order.

**Spares.** While someone is missing, a press on any other free controller also gives `claim_needed`, unless it switches a lone player. Until you answer, that controller's input comes as `claim_input`.

**Menus.** The owner's input comes as `menu_input`. Everyone else's still comes as `input`, which a paused game ignores. If the owner goes, the menu passes to the first player who is present.

## What's proved
- No two players hold the same controller, and a physical control belongs to the player whose device or half it's on. It belongs to nobody else, apart from a lone player's other half.
- A disconnect sends a release for everything that the session has recorded as held on that device, and no record outlasts its control's change of hands. That each press is recorded is only tested.
- Connecting, disconnecting and input never remove a player. Among several players, input never moves one or gives away their place.
- A returning device goes to a missing player only if the hints fit no other lost device, and otherwise each player that they fit is named in a claim. Leaving hints out never makes a device look like a stranger. The rest of how hints are weighed, and the event that announces the claim, are only tested.
- No stick or trigger joins anyone, and one that's short of `push_threshold` changes nothing about who holds what.
- The menu's owner is always present, and an open menu has one whenever anyone is present.

All else is only tested, including joining, switching, button pictures, pauses, whose input reaches the menu, and the order of events. Besides examples, the tests play long random evenings against a game that knows only the events. That a join, a switch or a return always finds its controller free is checked at run time.
