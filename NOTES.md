# Notes

## Open questions about the spec
- **Does a press on an unused controller add a player, or switch the lone one to it?** The spec wants both, and the press looks the same. The game decides, by `set_joining`. A press that may join does, and any other switches.
- **Who answers a claim?** The game does. The package lists the players that the controller may belong to, and passes on that controller's input so that it can drive a "Who are you?" prompt.
- **May a missing player carry on with a spare controller?** Yes, by a claim, even if they're the only one missing, since whoever picked it up may be someone else.

## Rules that must always hold
1. No button, key or stick belongs to two players.
2. Nothing stays stuck down. When a device disconnects or changes hands, everything that it was holding is released.
3. My place is kept while my controller is gone. Only the game can remove me.
4. If a returning device could be mine or another missing player's, we're asked, and nobody guesses.
5. A drifting stick never joins anyone, and never takes me away from the device that I'm using.
6. Only one player drives a shared menu, and it's never stuck with someone who is missing while another could drive it.
