// Tells what a person did on purpose from the rest of a device's reports.
import ./devices { Button, DeviceId, Input }

pub type Gesture =
  | press(Button)
  | repeat  // A button that was already down.
  | incidental

pub type Gestures { down: Set<(DeviceId, Button)> }

pub fn Gestures.new() -> Gestures { Gestures { down: Set() } }

pub fn Gestures.observe(edit self, id: DeviceId, input: Input) -> Gesture {
  match input {
    :pressed(button) => if @down.add((id, button)) { :press(button) } else { :repeat }
    :released(button) => {
      @down.swap_remove((id, button))
      :incidental
    }
    :moved(_, _) => :incidental
  }
}

pub fn Gestures.forget(edit self, id: DeviceId) { @down.retain(((device, _)) => device != id) }

pub fn Gestures.forget_buttons(edit self) { @down.clear() }
