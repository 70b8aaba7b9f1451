// Tells what a person did on purpose from the rest of a device's reports.
import ./devices { Axis, Button, Control, DeviceId, Input }

pub type Gesture =
  | press(Button)
  | push    // A stick or a trigger went from near its center to past the threshold.
  | repeat  // A button that was already down.
  | incidental

// How far an axis has to go to count as pushed.
pub type Threshold = Int where 1 <= it <= 32767

pub type Gestures {
  pub readonly threshold: Threshold,
  pub readonly down: Set<(DeviceId, Button)>,
  // The axes that have been near their center since they were last pushed. One that's stuck far
  // out, or trembles around the threshold, doesn't get back in.
  pub readonly centered: Set<(DeviceId, Axis)>,
  // Where each axis that's away from 0 was last reported, whoever heard of it.
  pub readonly positions: Map<(DeviceId, Axis), i16>,
}

pub fn Gestures.new(threshold: Threshold) -> Gestures {
  Gestures { threshold, down: Set(), centered: Set(), positions: Map() }
}

// Other axes never count, since they may be motion sensors or throttles that rest anywhere.
fn travel(axis: Axis, value: i16) -> Int {
  match axis {
    :left_x | :left_y | :right_x | :right_y => Int(value).abs()
    :left_trigger | :right_trigger => Int(value)
    :other(_) => 0
  }
}

pub fn Gestures.observe(edit self, id: DeviceId, input: Input) -> Gesture {
  // A push takes an axis that was centered all the way to the threshold.
  claim (result is :push)
    == (input is :moved(axis, value)
      and (old @centered).has((id, axis))
      and is_pushed(axis, value, @threshold))

  // An axis is centered from when it's under half of the threshold until it's pushed.
  claim if input is :moved(axis, value) and axis is not :other(_) {
    @centered.has((id, axis))
      == (is_near_center(axis, value, @threshold)
        or ((old @centered).has((id, axis)) and not is_pushed(axis, value, @threshold)))
  }

  // No other axis is affected.
  claim every device: DeviceId {
    every axis: Axis {
      @centered.has((device, axis)) == (old @centered).has((device, axis))
        or (device == id and input is :moved(moved, _) and moved == axis)
    }
  }

  claim if result is :press(button) { input == :pressed(button) }
  claim @has_recorded(id, input, old self)
  claim every other: DeviceId {
    other == id or @is_pressed(other) == (old self).is_pressed(other)
  }

  match input {
    :pressed(button) => if @down.add((id, button)) { :press(button) } else { :repeat }
    :released(button) => {
      @down.swap_remove((id, button))
      :incidental
    }
    :moved(axis, value) => {
      if value == 0 { @positions.swap_remove((id, axis)) } else { @positions[(id, axis)] = value }

      distance = travel(axis, value)
      if distance * 2 < @threshold { @centered.add((id, axis)) }
      if distance >= @threshold and @centered.swap_remove((id, axis)) { :push } else { :incidental }
    }
  }
}

// Whether a device has a button down, or a stick or a trigger pushed to the threshold.
pub fn Gestures.is_in_use(self, id: DeviceId) -> Bool {
  claim result == @is_pressed(id)

  @down.any(((device, _)) => device == id)
    or @positions.any(((device, axis), value) => device == id and travel(axis, value) >= @threshold)
}

pub fn Gestures.forget(edit self, id: DeviceId) {
  @down.retain(((device, _)) => device != id)
  @centered.retain(((device, _)) => device != id)
  @positions.retain(((device, _), _) => device != id)
}

pub fn Gestures.forget_pressed(edit self) {
  @down.clear()
  @positions.clear()
}

// Whether one input's control is now as it was reported, and every other is as it was before.
pub spec fn Gestures.has_recorded(self, id: DeviceId, input: Input, before: Gestures) -> Bool {
  every device: DeviceId {
    every control: Control {
      is_reported = device == id and control == input.control()
      @last_report(device, control)
        == if is_reported { input } else { before.last_report(device, control) }
    }
  }
}

// Whether one device's controls are now at rest, and every other's are as they were before.
pub spec fn Gestures.has_forgotten_just(self, id: DeviceId, before: Gestures) -> Bool {
  every device: DeviceId {
    every control: Control {
      @last_report(device, control)
        == if device == id { control.release() } else { before.last_report(device, control) }
    }
  }
}

spec fn Gestures.last_report(self, id: DeviceId, control: Control) -> Input {
  match control {
    :button(button) => if @down.has((id, button)) { :pressed(button) } else { :released(button) }
    :axis(axis) => :moved(axis, @positions.get((id, axis)) else 0)
  }
}

pub spec fn Gestures.is_pressed(self, id: DeviceId) -> Bool {
  (any (device, _) in @down { device == id }) or any (device, axis), value in @positions {
    device == id and is_pushed(axis, value, @threshold)
  }
}

// A stick can be pushed either way, and a trigger only one way.
pub spec fn is_pushed(axis: Axis, value: i16, threshold: Int) -> Bool {
  is_trigger = axis is :left_trigger | :right_trigger
  axis is not :other(_) and (value >= threshold or (value <= -threshold and not is_trigger))
}

pub spec fn is_near_center(axis: Axis, value: i16, threshold: Int) -> Bool {
  is_trigger = axis is :left_trigger | :right_trigger
  2 * Int(value) < threshold and (2 * Int(value) > -threshold or is_trigger)
}
