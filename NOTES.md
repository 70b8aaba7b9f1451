# Notes

## Open questions about the spec
None.

## Rules that must always hold
1. No button, key or stick belongs to two players. A free keyboard half never plays for anyone but the other half's player, and a controller with an open claim plays for nobody, since its input goes to the prompt.
2. A control is released once all of my devices have let go of it, and letting go on one never lets go of what I'm pressing on another. A device lets go of everything when it disconnects or changes hands.
3. Apart from releases, the only input that the package makes is an axis's true last position, for its owner. That's released like any other.
4. Only the game can take away my place, even while my controller is gone, or an extra of mine that's still connected.
5. If a returning device could be mine or another player's, as a main controller or as an extra, we're asked, and nobody guesses.
6. If just the lost pads come back, with unchanged hints, in any order, and claims are answered truly, each is its player's again, and nothing stays listed as lost.
7. If my pad reports a serial of its own, plugging it in never gives it another missing player's place unasked. The exceptions are:
   - A swap has handed it to them, or left them waiting for it. It then counts as theirs, even if the swap was to correct a wrong answer.
   - I've since moved to another controller, so it's nobody's.
   - It connects a third time before either old connection is reported gone.
   - It's a keyboard, and connects again before its old connection is reported gone. A keyboard is never a second connection.
8. A drifting stick never joins anyone. Drift never takes me from a device on which I'm pressing something, and short of `push_threshold` it never takes me at all.
9. Only one player drives a shared menu, and it's never stuck with someone who is missing while another could drive it.
10. A swap moves controllers only between its two players, and swapping them again gives each the one that they had, or were waiting for.

## Other rules that a user would notice
### Players and keyboards
- Players are numbered from 1, and passing a lower number is a panic, not a refusal. A newcomer gets the lowest free number, and a missing player counts toward `max_players`. Places and lost extras are kept with no time limit.
- `assign` refuses a controller that another player holds, and any extra.
- A keyboard's left half runs up to 5, T, G and B, and has the space bar. Anything that isn't a left key is on the right.
- A player whose keyboard's free half plays for them is shown the whole keyboard's pictures. That half is still free, so the game can give it out, and a press that may join does. If Enter may join, a lone player who confirms with it joins against themselves.
- A missing player keeps the pictures of the device that they're waiting for. For half of a keyboard, those are that half's, unless they're playing alone.

### Input
- The press that joins or raises a claim isn't passed on. The press or push that switches a lone player is.
- When a control changes hands, as when its player opens or closes the menu, it's released first. A button then needs a fresh press, and an axis resumes at its next report, unless `close_menu` sends it again. Until then it has no share in what its player's devices add up to.
- Repeated reports are dropped. Input and disconnects from a device that isn't connected are ignored.
- After `connect` or `release_all`, a button that's reported as down counts as a fresh press, even if it never came up. So a spare with a shifter in gear can join, or switch a lone player.

### Playing alone
- A push that's ignored because the player is pressing something is spent, so its axis has to go under half of `push_threshold` again.
- A player is pressing something even if the game hasn't been told of it, such as a trigger that's still down after the menu opened, or the press that joined. What's pressed on an extra counts, even while they're missing.
- A worn stick that drifts from under half of `push_threshold` to all of it is a push. So it can take a lone player who is only steering gently, or with an `other` axis. It can also return a missing one on a spare, and their own pad then isn't given back.

### Connections
- Calling `connect` again with the same hints does nothing. With other hints, even just more of them, it counts as a disconnect first, and the pad in a player's hands may then need a claim.
- A second connection is a free controller. A press on it may join another player or raise a claim, and an extra's may become a lone player's main controller.
- While both connections of a lone player's pad report, each press switches them between the two, and so comes twice.

### Extras
- A player can have any number of extras. Their input still comes while that player is missing, though it can't drive the menu.
- An extra is listed as lost until its player leaves, the game calls `forget_lost_extras` or a pad is attached in its place. Each pad that's attached replaces the likeliest, unless its hints rule them all out. `assign` never replaces one, even in answer to a claim.
- `detach` ignores a device that isn't an extra, and `forget_lost_extras` ignores a number that isn't a player's.

### Claims
- A spare needs a claim even if only one player is missing, since whoever picked it up may be someone else.
- A claim that comes from matching a device leaves out the players whose hints rule it out. After `dismiss_claim`, a press on it asks about them all, if anyone is missing.
- `claim_needed` comes again whenever its list changes. Players are ordered by what each still lacks, so the order can change when one gets a device back.
- A claim that has shrunk to one player stays open. It ends by itself when its controller goes, or none of its players is still missing or has a lost extra. So a lost extra alone can keep a spare's claim open, and that spare joins nobody until the game answers or dismisses it.
- A keyboard's claim can name a player who has only lost an extra. A keyboard can't be attached, so answering for them assigns it, in place of the controller that they have.
- A claim doesn't say whether its pad would be a main controller or an extra, and no call gives the main controller that a player is waiting for. `answer_claim` works that out.

### Swapping
- `swap` works whatever joining is set to, and refuses a number that isn't a player's as `no_such_player`.
- A player who is handed a lost controller is matched by its hints. So after a swap that corrects a wrong answer, their own pad may come back as just a spare, or the two may get each other's pads again, unasked.
- Both controllers let go first. Then, lower number first, each player gets `switched`, `returned`, or `missing` and a pause request, and then any `style_changed`. Two missing players get only the last. Any change to a claim or to the menu's owner follows.
- A player whom a swap adds to a claim stays on it after swapping back, if they're still missing. Whoever gets a controller by a swap comes off every claim, unless they have a lost extra.

### Menus
- A pause button's press is also passed on as input. It asks for a pause only if it's sent, and not from the menu's owner. The package never resumes a game.
- A menu that's already open keeps its owner when `open_menu` is called again.
- A menu that has passed to another player stays with them when its first owner returns, even by a second connection in the same call, or by swapping back.
- `close_menu` sends axes again after its other events, and only its owner's. So after a swap in the menu, the other player's throttle stays at 0 until it's reported again.
