// Tells what a person did on purpose from the rest of a device's reports.
import ./devices { Axis, Button, DeviceId, Input }

pub type Gesture =
  | press(Button)
  | push    // A stick or a trigger went from near its center to past the threshold.
  | repeat  // A button that was already down.
  | incidental

// How far an axis has to go to count as pushed.
pub type Threshold = Int where 1 <= it <= 32767

pub type Gestures {
  pub readonly threshold: Threshold,
  down: Set<(DeviceId, Button)>,
  // The axes that have been near their center since they were last pushed. One that's stuck far
  // out, or trembles around the threshold, doesn't get back in.
  centered: Set<(DeviceId, Axis)>,
}

pub fn Gestures.new(threshold: Threshold) -> Gestures {
  Gestures { threshold, down: Set(), centered: Set() }
}

// Other axes never count, since they may be motion sensors or throttles that rest anywhere.
fn travel(axis: Axis, value: i16) -> Int {
  match axis {
    :left_x | :left_y | :right_x | :right_y => Int(value).abs()
    :left_trigger | :right_trigger => Int(value)
    :other(_) => 0
  }
}

pub fn Gestures.observe(edit self, id: DeviceId, input: Input) -> Gesture {
  match input {
    :pressed(button) => if @down.add((id, button)) { :press(button) } else { :repeat }
    :released(button) => {
      @down.swap_remove((id, button))
      :incidental
    }
    :moved(axis, value) => {
      distance = travel(axis, value)
      if distance * 2 < @threshold { @centered.add((id, axis)) }
      if distance >= @threshold and @centered.swap_remove((id, axis)) { :push } else { :incidental }
    }
  }
}

pub fn Gestures.forget(edit self, id: DeviceId) {
  @down.retain(((device, _)) => device != id)
  @centered.retain(((device, _)) => device != id)
}

pub fn Gestures.forget_buttons(edit self) { @down.clear() }
