// What a game chooses when it starts a session.
import ../keys { Key }
import ./devices { Button }
import ./gestures { Threshold }

pub data Settings {
  max_players: Int = 4,
  // Whether two players may share a keyboard.
  split_keyboards: Bool = true,
  // The left half of a split keyboard. All else that it reports is on the right.
  left_keys: List<Key> = keys.left_half,
  // How far a stick or a trigger has to go, out of 32,767, to switch a lone player to its pad.
  // Anything less may be drift.
  push_threshold: Threshold = 20_000,
  // The buttons that ask to pause. The default has one on each half of a keyboard.
  pause_buttons: List<Button> = [:start, :key(keys.escape), :key(keys.pause)],
} where max_players >= 1
