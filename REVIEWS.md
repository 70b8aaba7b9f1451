# Reviews
Nothing below is still open. The three bugs are fixed, and so are gaps 1, 4 and 5 of the second review. The owner settled the other gaps as they stand.

## 2027-01-09, at b53aa65
One small bug, and some gaps for the owner to decide.

**Tried,** from a program that imports the package: the cases below, reused and extreme ids, odd serials, and the demo. 6,000 random sessions of 500 calls, with values at the threshold's edges, checked that nothing sticks or is sent twice, that a spare responds while someone is missing, and that every prompt gets its input and can be answered. They found only the bug below. Ten million reports take 0.3 s, and so does losing and reclaiming 1,000 identical pads.

In the cases, settings are the defaults, players 1 and 2 have joined on pads 1 and 2, and joining is closed. Pads are PlayStation pads of model "M" with no serial, unless a case says otherwise.

### Bug: a claim stays open on a lone player's other keyboard half, and its prompt gets no input
**Input.**
1. Pad 3, of model "pedals", is attached to player 1, and a keyboard is connected.
2. Pads 1, 2 and 3 disconnect.
3. W and the up arrow are each pressed and released. Each half gets a claim that names players 1 and 2.
4. The game assigns the left half to player 1, and calls `leave(2)`.
5. The up arrow is pressed.

**Right answer.** Either the right half's claim ends in step 4, since player 1 now has both halves, or the press comes as `claim_input`. README.md says of a spare's claim, "Until you answer, that controller's input comes as `claim_input`", and NOTES.md says that a press on that spare "goes to the prompt".

**What it did.** Step 4 sent `style_changed(1, keyboard(whole))`, and also `claim_needed` for the right half, naming player 1. Step 5 sent `input(1, pressed(key(82)))`, and the claim stayed open. So the game shows a "Who are you?" prompt that no key can answer, and trying to answer it plays the game, or drives the menu.

### For the owner to decide
Each of these follows a ticket or a documented rule, but could hurt a player. All were seen.

1. **A swap that corrects a wrong answer can undo itself, unasked.** Pads 1 and 2 have the serials "A" and "B", and both disconnect. Player 1's comes back by cable with no serial, and its claim is wrongly answered for player 2. The game swaps them, so player 2 now waits for "A". If "B" connects, it's only a spare. If the cable is pulled first, "A" goes to player 2 and "B" to player 1, with no claim, so they have each other's cars again. Rule 7 in NOTES.md says "never".
2. **Rule 7 has two more exceptions.** Pad 1 has the serial "A", and pad 2 is lost.
   - Player 1's pad died earlier, and they moved to a keyboard. They plug the pad in to charge, and it takes player 2's place.
   - A loose cable connects pad 1 twice more before any old connection is reported gone. The third connection takes player 2's place, and player 1 then goes missing.
3. **A game that ignores `input` while paused gets stuck controls.** Player 2 holds the throttle, and lets go while player 1 has the menu. That release comes as `input` during the pause, and `close_menu` sends nothing for it. README.md advised ignoring such input, and this review corrects that. Should `close_menu` bring the other players up to date instead?
4. **A swap in the pause menu leaves one throttle dead.** Both players hold the right trigger through `open_menu(1)`, `swap(1, 2)` and `close_menu`. Only player 1's is sent again. If the platform reports only changes, player 2's stays at 0 until it moves.
5. **A second connection can act as another pad.** Player 1 is alone, on a pad with a serial.
   - In the lobby they plug in a cable and press south. That joins a player 2. While both connections report, one button is both players'. When the first goes, player 1 is missing.
   - In play, a cable is plugged into their extra, which has a serial too, and its trigger is pushed on the new connection. That makes it their main controller in place of the one they had, and the extra is then reported lost.
6. **A lost extra with no hints takes any pad.** Player 1 loses generic pedals with no model, and pad 2 dies. Player 2 connects an Xbox spare. It's attached to player 1 unasked, so player 2's presses steer player 1, and raise no claim.
7. **Drift can take a lone player who is steering.** They hold an `other` axis at 32,767 and `left_x` at 19,999, and a spare's stick drifts from 0 to 21,000. Both are released and they're switched, since neither counts as holding something under rule 5.
8. **Player 0 is a panic, and not a refusal.** `swap(n, 1)`, with an Int that's 0 at run time, stops the caller, since a `Player` is at least 1. The ticket says that a number that isn't a player's is refused as no such player.

NOTES.md says that "whoever is missing after a swap is added to every open claim". That's only so for the two who swap. A third missing player whom the hints left out stays out, which seems right.

## 2027-01-09, at 9460dc1
Two bugs, one in the package and one in the demo, and more gaps for the owner. The code hasn't changed since the review above, so its bug is still open.

**Tried,** from a program that imports the package: README.md's example, keyboards in drop-in play, polled input, hints that change, and the demo's `handle` with other scripts. In 80,000 sessions with a known answer, up to four players lost up to four pads each. Each pad came back with the hints that it left with, and every claim was answered truly. Where all pads had a model and none shared a serial, each went back to its player. Where some had no model, about 1 session in 60 left a pad with nobody, and a few gave one to another player. Answering 256 open claims takes 0.3 s, and a million reports from 16 extras take 0.4 s.

The cases start as in the review above.

### Bug 1: a returning extra is taken for another of its player's, so a later one goes to nobody, or to another player
**Input.**
1. Three generic pads with no serial are attached to player 1. Pad 3 has no model, pad 4 is a "shifter", and pad 5 is "pedals".
2. Pads 3, 4 and 5 disconnect, in that order, as when a hub is unplugged.
3. Pads 5, 3 and 4 connect, in that order, with the same hints as before.

**Right answer.** All three are player 1's again, and they have no lost extra. README.md says that a pad replaces the likeliest lost extra, and pedals are likelier to be the lost "pedals" than a pad with no model. That's also what happens if they disconnect in the order 5, 4, 3.

**What it did.** Pads 5 and 3 were attached, and pad 4 wasn't. Connecting it sent nothing, and nor did a press on it. `lost_extras_of(1)` listed the pedals from their return onward, though they were attached and the shifter wasn't.
- If player 2 loses a "shifter" of their own just before pad 4 connects, pad 4 is attached to player 2 with no claim, and its presses are their input. Rule 4 in NOTES.md says that they're asked.
- Two extras are enough, with a cable. Player 1 has one of model "N", which dies, and one of model "M" with the serial "A". That one is plugged in, connects again as model "N" with the serial "A", and its first connection goes. It's attached, but "A" is then listed as lost, and the "N" that died isn't given back when it connects.

### Bug 2: the demo makes a missing player's pedals their main controller, and their wheel is then dead
This was run through the demo's own `handle`, which is offered as "what a game would write", with only its `main` replaced.

**Input.**
1. Pads 1 and 2 are generic pads of model "wheel". Pads 3 and 4, of model "pedals", are the extras of players 1 and 2.
2. Pads 1, 3 and 4 disconnect.
3. Pad 3 connects. The prompt says "Press left for P1, right for P2", and left is pressed on it.
4. Pad 1 connects, and south is pressed on it.

**Right answer.** Step 3 attaches the pedals to player 1, since their hints rule out the wheel and the answer was true. In step 4, player 1 returns on their wheel.

**What it did.** Step 3 said "P1 is back", with the pedals as their main controller and still listed as lost. Step 4 did nothing: the wheel stayed free, and raised no prompt. If pad 2 had gone too, player 1's wheel was given to player 2 unasked, and player 2's own was then dead. A pair of Joy-Cons each is the same case. Note that a claim doesn't say whether its pad fits a player's main controller or their extra, and no query gives the device that a missing player is waiting for.

### For the owner to decide
Each of these follows a ticket or a documented rule, but could hurt a player. All were seen.

1. **A keyboard player loses half of their keys when a friend drops in on a pad.** Player 1 is alone and steers with the arrows, having joined by the space bar. Joining is `:only([:start])`, and a pad joins. The arrows then go to nobody. Short of turning `split_keyboards` off for the whole session, no call gives them back both halves.
2. **A lone keyboard player can join against themselves.** As in 1, but Enter may join too. They're shown the whole keyboard's pictures, move through the menu with the arrows, and press Enter to confirm. That joins a player 2, who takes the arrows.
3. **A lone player's presses come twice while both connections of their pad report.** The pad has a serial, and a cable is plugged in. Each press of south switches them from one connection to the other, and comes as a press, a release and a second press.
4. **"Likeliest first" doesn't count a matching model, or a serial under another model.** Player 1 lost a pad of model "N", and player 2 one of model "M" with the serial "A". A pad connects as "N" with the serial "A", and its claim names 1 before 2. So does a claim for a pad of player 2's model, when player 1 lost a generic pad with no hints.
5. **Pedals can take a wheel's place unasked.** A generic wheel has no model, and its player's "pedals" do. Both go, and the pedals come back first. They become the main controller, so `returned` comes while the wheel is still gone, and the wheel is later attached as an extra.
6. **A button that's always down counts as a fresh press.** A spare connects with one down, such as a shifter that's in gear. Its first report takes a lone player off their keyboard while they hold W. If the platform reports every control on every frame, it does so again after each `release_all`.
7. **Learning a hint counts as a disconnect.** Pad 2 is lost, and the game calls `connect` again for pad 1, now with its serial. Player 1 goes missing, a pause is requested, and the pad in their hands needs a claim. Only the comment on `connect` warns of this, and README.md doesn't.
8. **A keyboard is never a second connection.** Player 1's keyboard has a serial, and player 2's, with none, is lost. Player 1 plugs theirs in, and it connects again before its old connection goes. It's given to player 2 unasked, and player 1 then goes missing.
9. **Drift can end a lone player's "reconnect your controller".** Their pad dies, so they hold nothing, and a spare's stick drifts from 0 to 21,000. They get `returned` on the spare, and the drift drives the menu. Their own pad isn't given back when it connects.
