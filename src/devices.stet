// The words in which a game describes its devices and their input.
import ../keys { Key }

// The platform's number for a connected device. It may be used again after a disconnect, so it says
// nothing about which device it is.
pub type DeviceId = distinct Int

// Whose labels a gamepad's buttons have.
pub type Family = xbox | playstation | nintendo | generic

pub type Kind = keyboard | gamepad(Family)

// What the platform knows of a device. Leave a hint empty if it's unknown.
pub data Device {
  kind: Kind,
  // A serial number or a Bluetooth address. Cheap pads may all have the same one.
  serial: Text = "",
  // Whatever all devices of one model share, such as the vendor and product ids.
  model: Text = "",
  // Where it's attached, such as a USB path or a wireless slot.
  socket: Text = "",
}

pub type Part = whole | left_half | right_half

// What one player can hold: a device, or half of a keyboard.
pub data Controller { id: DeviceId, part: Part = :whole }

pub fn Controller.other_half(self) -> Controller? {
  match @part {
    :whole => none
    :left_half => Controller { id: @id, part: :right_half }
    :right_half => Controller { id: @id, part: :left_half }
  }
}

// Face buttons are named by where they are, since their labels differ from one maker to the next.
pub type Button =
  | south
  | east
  | west
  | north
  | up
  | down
  | left
  | right
  | left_shoulder
  | right_shoulder
  | left_stick
  | right_stick
  | start
  | select
  | key(Key)
  | other(Int)

pub type Axis = left_x | left_y | right_x | right_y | left_trigger | right_trigger | other(Int)

pub type Control = button(Button) | axis(Axis)

// An axis rests at 0, even if it's a trigger.
pub type Input = pressed(Button) | released(Button) | moved(Axis, i16)

pub fn Input.control(self) -> Control {
  match self {
    :pressed(button) | :released(button) => :button(button)
    :moved(axis, _) => :axis(axis)
  }
}

// The input that says this control has been let go.
pub fn Control.release(self) -> Input {
  claim result is :released(_) | :moved(_, 0) and result.control() == self

  match self {
    :button(button) => :released(button)
    :axis(axis) => :moved(axis, 0)
  }
}

pub fn Input.is_release(self) -> Bool { self is :released(_) | :moved(_, 0) }

// Which button pictures to show.
pub type Style = gamepad(Family) | keyboard(Part)
