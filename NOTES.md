# Notes

## Open questions about the spec
None.

## Rules that must always hold
1. No button, key or stick belongs to two players.
2. Nothing stays stuck down. When a device disconnects or changes hands, it lets go of all that it was holding, and once all of my devices have let go of a control, it's released.
3. My place is kept while my controller is gone. Only the game can remove me.
4. If a returning device could be mine or another player's, as a main controller or as an extra, we're asked, and nobody guesses.
5. A drifting stick never joins anyone. Drift never takes me from a device on which I'm holding something, and short of `push_threshold` it never takes me at all.
6. Only one player drives a shared menu, and it's never stuck with someone who is missing while another could drive it.
7. If my pad reports a serial of its own, plugging it in never gives it another missing player's place unasked. The exceptions are:
   - A swap has handed it to them, or left them waiting for it. It then counts as theirs, even if the swap was to correct a wrong answer.
   - I've since moved to another controller, so it's nobody's.
   - It connects a third time before either old connection is reported gone.
   - It's a keyboard, and connects again before its old connection is reported gone. A keyboard is never a second connection.
8. Apart from releases, the only input that the package makes is an axis's true last position, for its owner. That's released like any other.
9. Letting go on one device never lets go of what I'm holding on another.
10. An extra belongs to one player, and while it's connected, only the game takes it from them.
11. A swap never gives a controller to anyone but its two players, or takes one from anyone else.
12. Swapping the same two again gives each the controller that they had, or were waiting for.
13. If just the lost pads come back, with unchanged hints, in any order, and claims are answered truly, each is its player's again, and nothing stays listed as lost.
14. While a claim is open, its controller's input goes to the prompt, and to no player.
15. A free keyboard half never plays for anyone but the other half's player.

## Other rules that a user would notice
- Players are numbered from 1, and passing a lower number is a panic, not a refusal. A newcomer gets the lowest free number, and a missing player counts toward `max_players`. A place is kept with no time limit.
- The game chooses between joining and switching, by `set_joining`. A press that may join does, and any other switches a lone player.
- The game answers claims. The package only lists the players, and passes on that controller's input for a prompt.
- A spare needs a claim, even if only one player is missing, since whoever picked it up may be someone else.
- `assign` refuses a controller that's held. Two players trade main controllers by `swap`, even if they're missing, and a lost controller then counts as lost by whoever got it.
- Whichever of a swap's two players is missing afterward is added to every open claim, even if both were missing already, and swapping back doesn't take them off. Whoever gets a controller by a swap comes off them, unless they have a lost extra.
- If a swap leaves the menu's owner missing, the menu passes on as for a disconnect, and swapping back doesn't return it.
- The press that joins or raises a claim isn't passed on. The press or push that switches a lone player is.
- When a control changes hands, as when its player opens or closes the menu, it's released first. A button then needs a fresh press, and an axis resumes at its next report, unless `close_menu` sends it again. Until then it has no share in what its player's devices add up to.
- Repeated reports are dropped. Input and disconnects from a device that isn't connected are ignored.
- A stick or a trigger switches a lone player only by going from under half of `push_threshold` to all of it. An `other` axis never does. A device that has just connected has to report under half first. A push that's ignored because the player is holding something is spent, so its axis has to go under half again.
- A lone player holds something even if the game hasn't been told of it, such as a trigger that's still down after the menu opened, or the press that joined. What's held on an extra counts, even while they're missing. One who is missing and holds nothing can be returned on a spare by a push, and so by drift.
- A second connection stays free if nobody holds the first when it goes.
- While both connections of a lone player's pad report, each press switches them between the two, and so comes twice.
- A player who goes missing or loses an extra is added to every open claim, whatever the hints say, since they may pick up its controller. `claim_needed` comes again with the new list.
- A claim that has shrunk to one player stays open until it's answered. It ends by itself when its controller goes or none of its players is still missing or has a lost extra.
- A spare's claim stays open while anyone on it has a lost extra, even once nobody on it is missing. A press on that spare goes to the prompt, and joins nobody, until the game answers or dismisses it.
- A keyboard's claim can name a player who has only lost an extra. A keyboard can't be attached, so answering for them assigns it, in place of the controller that they have.
- A claim's players are ordered by the likeliest device that each still lacks, and then by number. So the order can change when one of them gets a device back.
- A device that fits only one lost device, or only one player's, is given back unasked, even with no hints. Hints are trusted as README.md says, and it says when that picks the wrong player.
- A claim that comes from matching a returning device, or a second connection, leaves out the players whose hints rule that device out. After `dismiss_claim`, a press on it asks about them all, if anyone is missing.
- A lost extra is remembered with no time limit. `assign` never replaces one, even in answer to a claim.
- Detaching a device that isn't an extra does nothing, and so does forgetting the lost extras of a player who has none or isn't there.
- After `connect` or `release_all`, a button that's reported as down counts as a fresh press, even if it never came up.
- Calling `connect` for a connected id with other hints, even just more of them, counts as a disconnect first.
- A menu that has passed to another player stays with them when its first owner returns, even if a second connection brings them back in the same call.
- A pause button's press is also passed on as input. From the menu's owner it asks for no pause. The package never resumes a game.
- A missing player keeps the button pictures of the device that they're waiting for. For half of a keyboard, those are that half's, unless they're playing alone.
- A keyboard's left half runs up to 5, T, G and B, and has the space bar. Anything that isn't a left key is on the right.
