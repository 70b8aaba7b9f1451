// Judges from imperfect hints whether a device that has just connected is one that was lost.
// There's one scale, `Fit`. `is_certain` picks out the top of it, and a `Rank` breaks its ties.
import ./devices { Device, Kind }

// How well a device fits one that was lost, likeliest first. These are README.md's steps.
pub table Fit          | step: Int {
  same_hints           | 1
  same_serial_and_make | 2
  same_serial          | 3
  lookalike            | 4
  ruled_out            | 5
}

// A fit's step, with ties broken by socket. The socket never decides whose a device is, because
// people swap sockets and platforms hand out wireless slots in the order that pads wake up.
pub data Rank { step: Int, is_another_socket: Bool }

Rank is Ordered

pub const worst_rank = Rank { step: Fit.ruled_out.step, is_another_socket: true }

pub fn fit(lost: Device, found: Device) -> Fit {
  claim (result == :same_hints) == are_twins(lost, found)

  // A device is never taken for a stranger, whichever of its hints are left out, and whichever
  // time its driver called it generic.
  claim if makes_fit(lost, found) and is_compatible(lost.serial, found.serial) {
    result != :ruled_out
  }

  // A keyboard is never taken for a gamepad, or a gamepad for a keyboard.
  claim result == :ruled_out or (lost.kind is :keyboard) == (found.kind is :keyboard)

  // A different serial always rules it out.
  claim is_compatible(lost.serial, found.serial) or result == :ruled_out

  // Another model or family does too, unless the serials match.
  claim if not makes_fit(lost, found) and (lost.kind is :keyboard) == (found.kind is :keyboard) {
    result == if serials_match(lost, found) { :same_serial } else { :ruled_out }
  }

  if (lost.kind == :keyboard) != (found.kind == :keyboard) { return :ruled_out }
  if lost.kind == found.kind and lost.model == found.model and lost.serial == found.serial {
    return :same_hints
  }

  models_conflict = compare_hints(lost.model, found.model) == :conflict
  makes_conflict = models_conflict or families_conflict(lost.kind, found.kind)
  weigh(compare_hints(lost.serial, found.serial), makes_conflict)
}

// Whether a device is known to be the one that was lost. That takes a serial, since two pads with
// none can have the very same hints.
pub fn is_certain(lost: Device, found: Device) -> Bool {
  claim result == (serials_match(lost, found) and makes_fit(lost, found))

  not found.serial.is_empty() and fit(lost, found) is :same_hints | :same_serial_and_make
}

pub fn rank(lost: Device, found: Device) -> Rank {
  Rank {
    step: fit(lost, found).step,
    is_another_socket: compare_hints(lost.socket, found.socket) != :agree,
  }
}

// Whether two pads report the same serial, whatever their models.
pub fn share_a_serial(a: Device, b: Device) -> Bool {
  claim result
    == (a.kind is :gamepad(_) and b.kind is :gamepad(_) and a.serial == b.serial and a.serial != "")

  a.kind != :keyboard and b.kind != :keyboard and compare_hints(a.serial, b.serial) == :agree
}

type Agreement = agree | unknown | conflict

fn compare_hints(a: Str, b: Str) -> Agreement {
  if a.is_empty() or b.is_empty() { :unknown } else if a == b { :agree } else { :conflict }
}

// A driver that doesn't recognize a pad calls it generic, so that rules out no family.
fn families_conflict(a: Kind, b: Kind) -> Bool {
  a != b and a != :gamepad(:generic) and b != :gamepad(:generic)
}

table weigh(serials: Agreement, makes_conflict: Bool) -> Fit {
  :conflict | _     => :ruled_out
  :agree    | false => :same_serial_and_make
  // One pad can be a different model by cable and by radio, but two makers can also both use "0".
  :agree    | true  => :same_serial
  :unknown  | false => :lookalike
  :unknown  | true  => :ruled_out
}

// Whether two devices have the very same family, model and serial, blanks included.
pub spec fn are_twins(a: Device, b: Device) -> Bool {
  a.kind == b.kind and a.model == b.model and a.serial == b.serial
}

spec fn serials_match(a: Device, b: Device) -> Bool { a.serial == b.serial and a.serial != "" }

spec fn makes_fit(a: Device, b: Device) -> Bool {
  kinds_fit(a.kind, b.kind) and is_compatible(a.model, b.model)
}

spec fn is_compatible(a: Str, b: Str) -> Bool { a == "" or b == "" or a == b }

spec fn kinds_fit(a: Kind, b: Kind) -> Bool {
  match (a, b) {
    (:gamepad(:generic), :gamepad(_)) | (:gamepad(_), :gamepad(:generic)) => true
    else => a == b
  }
}
