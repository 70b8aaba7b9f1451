// Numbers for keys. They're USB HID usages, which are also SDL's scancodes, so they name a place on
// the keyboard whatever its language. Any usage works, and only the common ones have names here.

pub module

pub type Key = u16

pub const enter: Key = 40
pub const escape: Key = 41
pub const tab: Key = 43
pub const space: Key = 44
pub const pause: Key = 72
pub const right_arrow: Key = 79
pub const left_arrow: Key = 80
pub const down_arrow: Key = 81
pub const up_arrow: Key = 82

// The key that has this lower-case letter on a US keyboard.
pub fn letter(name: u8) -> Key {
  require 'a' <= name <= 'z'

  Key(name - 'a') + 4
}

// The keys up to 5, T, G and B, with the space bar.
pub const left_half: List<Key> = left_hand_keys()

fn left_hand_keys() -> List<Key> {
  var keys: List<Key> = [escape, tab, space]
  keys.extend([53, 57, 100])  // The backtick, Caps Lock, and the key beside an ISO left Shift.
  for name in "qwertasdfgzxcvb".bytes { keys.push(letter(name)) }
  for digit in 30..=34 { keys.push(Key(digit)) }          // 1 to 5
  for function in 58..=62 { keys.push(Key(function)) }    // F1 to F5
  for modifier in 224..=227 { keys.push(Key(modifier)) }  // The left Ctrl, Shift, Alt and logo.
  keys
}
