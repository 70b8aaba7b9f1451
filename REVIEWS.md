# Reviews

## 2027-01-09, at b53aa65
One small bug, and some gaps for the owner to decide.

**Tried,** from a program that imports the package: the cases below, reused and extreme ids, odd serials, and the demo. 6,000 random sessions of 500 calls, with values at the threshold's edges, checked that nothing sticks or is sent twice, that a spare responds while someone is missing, and that every prompt gets its input and can be answered. They found only the bug below. Ten million reports take 0.3 s, and so does losing and reclaiming 1,000 identical pads.

In the cases, settings are the defaults, players 1 and 2 have joined on pads 1 and 2, and joining is closed. Pads are PlayStation pads of model "M" with no serial, unless a case says otherwise.

### Bug: a claim stays open on a lone player's other keyboard half, and its prompt gets no input
**Input.**
1. Pad 3, of model "pedals", is attached to player 1, and a keyboard is connected.
2. Pads 1, 2 and 3 disconnect.
3. W and the up arrow are each pressed and released. Each half gets a claim that names players 1 and 2.
4. The game assigns the left half to player 1, and calls `leave(2)`.
5. The up arrow is pressed.

**Right answer.** Either the right half's claim ends in step 4, since player 1 now has both halves, or the press comes as `claim_input`. README.md says of a spare's claim, "Until you answer, that controller's input comes as `claim_input`", and NOTES.md says that a press on that spare "goes to the prompt".

**What it did.** Step 4 sent `style_changed(1, keyboard(whole))`, and also `claim_needed` for the right half, naming player 1. Step 5 sent `input(1, pressed(key(82)))`, and the claim stayed open. So the game shows a "Who are you?" prompt that no key can answer, and trying to answer it plays the game, or drives the menu.

### For the owner to decide
Each of these follows a ticket or a documented rule, but could hurt a player. All were seen.

1. **A swap that corrects a wrong answer can undo itself, unasked.** Pads 1 and 2 have the serials "A" and "B", and both disconnect. Player 1's comes back by cable with no serial, and its claim is wrongly answered for player 2. The game swaps them, so player 2 now waits for "A". If "B" connects, it's only a spare. If the cable is pulled first, "A" goes to player 2 and "B" to player 1, with no claim, so they have each other's cars again. Rule 7 in NOTES.md says "never".
2. **Rule 7 has two more exceptions.** Pad 1 has the serial "A", and pad 2 is lost.
   - Player 1's pad died earlier, and they moved to a keyboard. They plug the pad in to charge, and it takes player 2's place.
   - A loose cable connects pad 1 twice more before any old connection is reported gone. The third connection takes player 2's place, and player 1 then goes missing.
3. **A game that ignores `input` while paused gets stuck controls.** Player 2 holds the throttle, and lets go while player 1 has the menu. That release comes as `input` during the pause, and `close_menu` sends nothing for it. README.md advised ignoring such input, and this review corrects that. Should `close_menu` bring the other players up to date instead?
4. **A swap in the pause menu leaves one throttle dead.** Both players hold the right trigger through `open_menu(1)`, `swap(1, 2)` and `close_menu`. Only player 1's is sent again. If the platform reports only changes, player 2's stays at 0 until it moves.
5. **A second connection can act as another pad.** Player 1 is alone, on a pad with a serial.
   - In the lobby they plug in a cable and press south. That joins a player 2. While both connections report, one button is both players'. When the first goes, player 1 is missing.
   - In play, a cable is plugged into their extra, which has a serial too, and its trigger is pushed on the new connection. That makes it their main controller in place of the one they had, and the extra is then reported lost.
6. **A lost extra with no hints takes any pad.** Player 1 loses generic pedals with no model, and pad 2 dies. Player 2 connects an Xbox spare. It's attached to player 1 unasked, so player 2's presses steer player 1, and raise no claim.
7. **Drift can take a lone player who is steering.** They hold an `other` axis at 32,767 and `left_x` at 19,999, and a spare's stick drifts from 0 to 21,000. Both are released and they're switched, since neither counts as holding something under rule 5.
8. **Player 0 is a panic, and not a refusal.** `swap(n, 1)`, with an Int that's 0 at run time, stops the caller, since a `Player` is at least 1. The ticket says that a number that isn't a player's is refused as no such player.

NOTES.md says that "whoever is missing after a swap is added to every open claim". That's only so for the two who swap. A third missing player whom the hints left out stays out, which seems right.
