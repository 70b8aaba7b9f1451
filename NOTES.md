# Notes

## Open questions about the spec
- **Does a lone player hold something that the game hasn't been told of,** such as a trigger that's still down after the menu opened, or the press that joined? We say yes, so a push doesn't switch them. Going only by what the game has been told would let drift take them during a pause, against rule 5.
- **What if nobody holds a pad's first connection when it goes,** because its player has left or been assigned elsewhere? The second isn't matched, and stays free. Matching it could only give it another player's place, against rule 7.
- **Should a third connection count as a second one?** It doesn't, since exactly one other pad has to have the serial. So if a cable is plugged in twice before either earlier connection is reported gone, the serial is taken for a shared one, and the pad can go to a missing lookalike's player.

## Rules that must always hold
1. No button, key or stick belongs to two players.
2. Nothing stays stuck down. When a device disconnects or changes hands, everything that it was holding is released.
3. My place is kept while my controller is gone. Only the game can remove me.
4. If a returning device could be mine or another missing player's, we're asked, and nobody guesses.
5. A drifting stick never joins anyone. Drift never takes me from a device on which I'm holding something, and short of `push_threshold` it never takes me at all.
6. Only one player drives a shared menu, and it's never stuck with someone who is missing while another could drive it.
7. If my pad reports a serial of its own, plugging it in never gives it another missing player's place unasked.
8. Apart from releases, the only input that the package makes is an axis's true last position, for its owner. That's released like any other.

## Other rules that a user would notice
- Players are numbered from 1. A newcomer gets the lowest free number, and a missing player counts toward `max_players`. A place is kept with no time limit.
- The game chooses between joining and switching, by `set_joining`. A press that may join does, and any other switches a lone player.
- The game answers claims. The package only lists the players, and passes on that controller's input for a prompt.
- A spare needs a claim, even if only one player is missing, since whoever picked it up may be someone else.
- `assign` refuses a controller that's held, so two players can only swap by way of a free controller, or `leave` and `join`.
- The press that joins or raises a claim isn't passed on. The press or push that switches a lone player is.
- When a control changes hands, as when its player opens or closes the menu, it's released first. A button then needs a fresh press, and an axis resumes at its next report, unless `close_menu` sends it again.
- Repeated reports are dropped. Input and disconnects from a device that isn't connected are ignored.
- A stick or a trigger switches a lone player only by going from under half of `push_threshold` to all of it. An `other` axis never does. A device that has just connected has to report under half first. A push that's ignored because the player is holding something is spent, so its axis has to go under half again.
- A player who goes missing is added to every open claim, whatever the hints say, since they may pick up its controller. `claim_needed` comes again with the new list.
- A claim that has shrunk to one player stays open until it's answered. It ends by itself when its controller goes or none of its players is still missing.
- A device that fits only one lost device is given back unasked, even with no hints. Hints are trusted as README.md says, and it says when that picks the wrong player.
- A claim that comes from matching a returning device, or a second connection, leaves out the missing players whose hints rule that device out. After `dismiss_claim`, a press on it asks about them all.
- After `release_all`, a button that's reported as down counts as a fresh press, even if it never came up.
- A menu that has passed to another player stays with them when its first owner returns, even if a second connection brings them back in the same call.
- A pause button's press is also passed on as input. From the menu's owner it asks for no pause. The package never resumes a game.
- A missing player keeps the button pictures of the device that they lost.
- A keyboard's left half runs up to 5, T, G and B, and has the space bar. Anything that isn't a left key is on the right.
