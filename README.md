# controllers
Who holds which controller, for games with local players. You report device connections and raw input. The package lets people join by pressing a button, holds a missing player's place, matches returning devices, lets a lone player switch devices and lets one player hold several. You get input labeled by player, the owner of the shared menu, each player's button pictures and requests to pause. It does no I/O and reads no clock.

Add it to a Stet program with `stet add PATH/TO/THIS/FOLDER local/controllers`.

```stet
import local/controllers { Device, DeviceId, Session }

fn main() {
  var session = Session.new()

  // Pass on what the platform tells you.
  pad = DeviceId(7)
  session.connect(pad, Device { kind: :gamepad(:xbox), model: "045e:0b13" })
  session.report(pad, :pressed(:south))  // Player 1 joins.
  session.set_joining(:closed)  // The lobby is over.
  session.report(pad, :moved(:left_x, 32767))
  session.disconnect(pad)  // The stick goes back to 0, and a pause is requested.

  // Then, once a frame:
  for event in session.take_events() {
    match event {
      :input(player, input) => Console.print("player {player}: {input}")
      :pause_requested(player, _) => session.open_menu(player)
      else => Console.print("{event}")
    }
  }
}
```
demo/main.stet handles every event, including pedals and a "Who are you?" prompt. Run it with `stet run demo/main.stet`.

## Calls
| To | Call |
|-|-|
| Report the platform's news | `connect`, `disconnect`, `report`, and `release_all` when the window loses focus |
| Hear what happened | `take_events`. src/events.stet lists them |
| Run a lobby | `set_joining`, `assign`, `leave` |
| Give a player more devices | `attach`, `detach`, `forget_lost_extras` |
| Answer a claim | `answer_claim` (it's this player's), `join` (it's someone new), `dismiss_claim` |
| Correct a wrong guess or answer | `swap`, or `assign` given a free controller |
| Run a shared menu | `open_menu`, `close_menu` |
| Ask | `players`, `missing_players`, `style`, `menu_owner`, `is_menu_open`, `claims`, `controller_of`, `extras_of`, `lost_extras_of`, `owner`, `free_controllers` |

`answer_claim`, `assign`, `attach`, `join`, `leave` and `swap` can fail with a `Refusal`, and then change nothing. `Session.new` takes `Settings`, with `max_players` (4), `split_keyboards` (true), `left_keys`, `pause_buttons` (Start, Escape and Pause) and `push_threshold` (20,000).

An axis runs from -32,768 to 32,767 and rests at 0, triggers included. Values are passed on as they are, so apply your own dead zone. A key is `:key(n)`, where n is its USB usage or SDL scancode, and `local/controllers/keys` names the common ones.

## How it decides
**Joining.** A fresh press on a free controller joins. Each half of a keyboard is a controller. `set_joining` takes `:any_button` (the default), `:only([:start])` for drop-in play, or `:closed`.

**Keyboards.** A half that nobody holds belongs to the other half's player, who is shown the whole keyboard's pictures, however many are playing. The exceptions are while any button would add a player, while someone is missing, and while that half has a claim open. It's still a free controller: you can give it out, and a press that may join does, so choose those keys with care. It changes hands as any control does.

**Playing alone.** Unless any button would add a second player, a lone player moves to whichever device they press or push a stick on. **So call `set_joining` when your lobby ends,** or set `max_players` to 1.

A push doesn't switch them while their own device or an extra has a button down, or a stick or a trigger at `push_threshold`, in play or in the menu. A press still does. While they hold nothing, a worn stick that drifts from under half of `push_threshold` to all of it counts as a push.

**Extras.** `attach` gives a player, present or missing, any number of gamepads besides their main controller, such as pedals, a second Joy-Con or a helper's pad. It refuses a keyboard, and a pad that's anyone's main controller or another player's extra. An extra isn't free, so it never joins or switches anyone, and can't be assigned. It stays with its player until it's detached, it disconnects or they leave. Its input still comes while they're missing, though they can't drive the menu. Button pictures follow the main controller.

You see one controller for each player. A button is down from the first press on any of their devices until the last of those lets go. An axis has the value farthest from 0, and the positive one on a tie. Only changes are sent, and only a press that's sent asks for a pause. A device that disconnects or changes hands lets go of only its own share.

When an extra disconnects, you get any change of input, `extra_lost` and a pause request. Its player isn't missing, and keeps the menu. It's their lost extra until they leave, you call `forget_lost_extras`, or a pad is attached in its place. Each pad that's attached replaces the likeliest, as below, unless its hints rule them all out.

**Returning devices.** Give `connect` whichever of `serial`, `model` and `socket` you know. A pad is matched against missing players' devices and lost extras together. A different serial rules one out, and so does a different model or family unless the serials match. A generic pad fits any family, and a keyboard never fits a pad. If serial and model both fit, that beats any mere lookalike. If one lost device is left, its players get it back. If all that are left were one player's, they get it in the place of the likeliest, main controller or extra. If they were several players', you get `claim_needed`, which names each once, likeliest first. The socket never decides whose it is.

Among the lost devices that a pad fits, the likeliest is one with:
1. the very same family, model and serial, blanks included
2. the same serial, and a model and family that fit
3. the same serial
4. any other hints.

Ties go to the main controller, then by socket, and then to the earliest lost. A claim's players follow those four steps, then socket and number. So a pad with unchanged hints is taken for itself, or for one just like it. **Changed hints can still mislead:** a pad that comes back with other hints may be taken for another of its player's. That one may then go to nobody, or to another player, while the pad that's back stays listed as lost.

Trusting the hints picks the wrong player, unasked, in these cases. The game can correct it with `swap`, or with `assign`, given a free controller. For an extra, use `detach`.
- Mine is the only pad that's lost, and a friend's identical one wakes first. It takes my place, and mine is then just a free one.
- I've lost an extra, and a friend connects its lookalike in order to join. It's attached to me, until the game detaches it.
- We've both lost our pads, and mine comes back with no serial, as the model that they lost and not the one that I did.
- We've both lost our pads, mine with no serial, and it comes back with the serial that their cheap pad has too.
- Their pad is lost, and I plug in my lookalike, which connects again before its old connection is reported gone. It takes their place unless its serial makes it a second connection, as below.

**Cables.** A pad that's plugged in may connect again before its old connection is reported gone. It's a second connection if exactly one other connected pad has its serial, a player holds that one, even as an extra, and no missing player's pad or lost extra has that serial. Models may differ. Connecting gives it to nobody and raises no claim, but it's a free controller, so a press on it may still join, switch or raise one.

When the first connection goes, its player goes missing or loses that extra, and a pause is requested. Then, in the same call, the second is matched like any returning device. That's skipped if anyone has held it, if it has a claim open, or if nobody held the first any more. Cheap pads share serials, so this can pick a friend's idle pad.

**Spares.** While someone is missing, a press on any other free controller also gives `claim_needed`, unless it switches a lone player. That also names whoever has a lost extra, though a lost extra alone raises no claim on a spare. Until you answer, that controller's input comes as `claim_input`. A claim's list can change while your prompt is up, so tie each choice to a player, and not to a position in the list.

**Answering.** `answer_claim` names a controller and its player. A pad is attached if they're present, or if their likeliest lost device that it fits is an extra. Anything else is assigned. Events and refusals are those of `attach` or `assign`, and no open claim is needed. A game that knows better can call either of those instead.

**Swapping.** `swap` gives each of two players the other's main controller, whatever joining is set to. Each keeps their number, their extras and their lost extras, and the menu's owner keeps it unless they go missing. Swapping a player with themselves does nothing, and a number that isn't a player's is refused as `no_such_player`.

A missing player hands over the controller that they were waiting for. The other is then missing, and it counts as the one that they lost. Returning devices are matched against its hints, so a pad of theirs that doesn't fit those comes back as a spare.

Both controllers let go first. Then, lower number first, each player gets `switched`, `returned`, or `missing` and a pause request, and then any `style_changed`. Two missing players get only the last. Any change to a claim or to the menu's owner follows.

**Menus.** The owner's input comes as `menu_input`. Everyone else's still comes as `input`. A paused game shouldn't act on that, but must keep track of what's held, since it isn't sent again. If the owner goes, the menu passes to the first player who is present.

When `close_menu` takes the menu from its owner, each of their axes is sent again as `input`, once, at the farthest of its last reported values on their connected devices, after that call's other events. An axis is left out if that's 0, or if `release_all` has come since. Buttons need a fresh press, and no other change of hands sends anything again.

## What's proved
These rules hold for any calls, in any order. They share two limits:
- They know a device only by its id. A pad that's connected twice counts as two devices, so two players can have it at once.
- What a player "lost" is what they're still waiting for, whoever really owns it. After a swap, that's the controller that they were handed. Once a missing player takes another controller, their old one is nobody's.

**Ownership.** No two players hold the same controller, and there are never more than `max_players`. Each button, key or stick belongs to the player who has its device, or its half of the keyboard. If nobody has that, it's nobody's, except that a keyboard's free half is the other half's player's just when "How it decides" says so. It's never anyone else's.

**Extras.** An extra is one player's connected gamepad. It's nobody's main controller, has no claim, and never joins or switches anyone. Only `detach`, its player's `leave` or its own disconnect takes it from them. `attach` is accepted just when "How it decides" says so. `disconnect` records an extra as lost and sends `extra_lost` and a pause request, and its player keeps their place and the menu.

**Input.**
- Input is labeled with its control's owner, and is `menu_input` just when they own the menu.
- Every report on a player's control counts, apart from a press that adds a player and a press of a button that's already down.
- A player's devices are combined as "How it decides" says, and you hear every change in the result. A report on their own control sends no input unless it changes that.
- The package makes up only three kinds of input. It releases a control for whoever was holding it. When one of a player's devices eases off an axis or lets go of it, the value that another is still holding takes over. And `close_menu` sends the farthest last position of each of the menu owner's axes.

**Nothing sticks.** Whatever you've been told is held is released once the last device that held it lets go, disconnects or changes hands. `release_all` releases everything. A release can come as `input` while the menu is open, so a paused game must still keep track of it.

**Nothing slips.** What a device is holding counts until that device reports otherwise, the control changes hands or you call `release_all`. Until then, nothing is sent that would release that control or bring it nearer to 0.

**Places.** Only `leave` removes a player, and just the one that it names. `disconnect` makes just the players whose main controller it was go missing, and sends `missing` and a pause request for each, even if a second connection then brings them back. Among several players, input never moves one or gives away their place. `answer_claim`, `assign` and `join` touch no other player's place, and a refused request changes nothing.

**Swapping.**
- `swap` is accepted just when both numbers are players'. Swapping a player with themselves changes nothing and sends nothing.
- Each of the two gets the controller that the other had or was waiting for, and both controllers let go. Swapping the same two again gives each what they had or were waiting for.
- No control comes to anyone else or is taken from anyone else, and extras and lost extras stay as they were.
- If one of the two goes missing, `missing` and a pause request are sent. Whichever of the two is missing afterward is named in every claim that was open.

**Returning devices.** Unless it's a second connection, `connect` matches a device by its hints, as "How it decides" says.
- If it could be only one player's, they get it, as their main controller or as an extra.
- If it could be several players', extras included, nobody gets it, and each of them is named in a `claim_needed`. The one exception is a keyboard that went while both halves were held. If it could be nobody else's, each of its two players gets the half that they lost.
- If it could be nobody's, nobody gets it.

**Unchanged hints.** Say a pad connects with the very family, model and serial of one that I'm waiting for. Then I get it, or I'm named in its claim. When `connect` or `answer_claim` gives me a free pad like that, I wait for one fewer with those hints, and still for all of my others.

**Answering.** `answer_claim` is accepted for any player if the controller has a claim open. When it's accepted, the controller is that player's and has no claim. A pad never replaces the main controller of a player who is present.

**Cables.** `connect` takes a pad for a second connection just when "How it decides" says so, and then gives it to nobody and raises no claim. When `disconnect` matches one, it's by the rules for a returning device.

Say I'm still waiting for a pad that has a serial, or hold the only connected pad with that serial, even as an extra. A pad that connects with that serial is then given to nobody else unasked, either as it connects or when my first connection goes. The exception is a player who lost a pad with that serial too.

**Claims.** A claim names only players who are missing or have a lost extra, and a claim on a spare names them all. A player who goes missing or loses an extra later is added to every open claim, and nobody is taken off one while they're missing or have a lost extra. A claim is never for anyone's main controller or extra. While it's open, each change on its controller comes as `claim_input`, apart from a press of a button that's already down, and none is a player's input.

**Drift.** No stick or trigger joins anyone. One switches a player only by reaching your `push_threshold`, after it was reported under half of that on the same connection. An `other` axis never does. Nor does any axis switch a player who is holding something on their device or an extra. That means a button that's down, or a stick or a trigger at `push_threshold`, as last reported since any `release_all`. Holding an `other` axis doesn't count.

**Menus.** The menu's owner is always present, and an open menu has one whenever anyone is present. Opening a closed one for a player who is present gives it to them, and it's theirs until it's closed, or they leave or go missing.

**No clashes.** `report` never panics, and a returning device always finds its controllers free.

## What's only tested
The proofs are about the session's state, and the events named above. These are only tested:
- That `connect` records a device with the hints that you gave. The rules on returning devices and cables go by that record.
- That a press does join, switch a lone player or raise a claim on a spare, that a push does switch one who holds nothing, that an ignored push is spent, and when `assign` and `join` are accepted.
- That a second connection is matched when its first goes, and when that's skipped.
- That every lost pad is back at the end of a whole run of returns and true answers. What's proved is each call's part in it.
- Which lost device a pad replaces if its hints have changed or there's a tie, and the rest of when `answer_claim` attaches, assigns or refuses.
- That a lost extra alone raises no claim on a spare, and that no call sends the same input twice for a player's several devices.
- When a claim ends, the order of its players, and that each is named once.
- Which keys are on the left, button pictures, pause buttons, and who gets the menu when its owner goes.
- The other events, the order of events, and the queries under "Ask".

Besides examples, two tests make long runs of random calls, swaps included, with and without extras. One checks the rules in NOTES.md with a game that knows only the events. The other compares the session's state, input and pause requests with a plain model, tests/model.tests, so change that too when a rule changes. A third test knows whose each pad really is, and brings lost ones back in any order. Nothing has been tried with real controllers.
