// Judges from imperfect hints whether a device that has just connected is one that was lost.
import ./devices { Device, Kind }

// This decides whose a device could be.
pub type Likeness = same | possible | different

// This orders the lost devices that it could be. The likeliest comes first.
pub type Fit = same_hints | same_serial_and_make | same_serial | lookalike | ruled_out

type Agreement = agree | unknown | conflict

fn compare_hints(a: Str, b: Str) -> Agreement {
  if a.is_empty() or b.is_empty() { :unknown } else if a == b { :agree } else { :conflict }
}

// A driver that doesn't recognize a pad calls it generic, so that rules out no family.
fn families_conflict(a: Kind, b: Kind) -> Bool {
  a != b and a != :gamepad(:generic) and b != :gamepad(:generic)
}

table weigh(serials: Agreement, makes_conflict: Bool) -> Likeness {
  :conflict | _     => :different
  :agree    | false => :same
  // One pad can be a different model by cable and by radio, but two makers can also both use "0".
  :agree    | true  => :possible
  :unknown  | false => :possible
  :unknown  | true  => :different
}

pub fn likeness(lost: Device, found: Device) -> Likeness {
  spec serials_match = lost.serial == found.serial and not lost.serial.is_empty()
  spec makes_fit = kinds_fit(lost.kind, found.kind) and is_compatible(lost.model, found.model)

  // A device is never taken for a stranger, whichever of its hints are left out, and whichever
  // time its driver called it generic.
  claim if makes_fit and is_compatible(lost.serial, found.serial) { result != :different }

  // A keyboard is never taken for a gamepad, or a gamepad for a keyboard.
  claim result == :different or (lost.kind is :keyboard) == (found.kind is :keyboard)

  // Only a serial makes a match certain, and a different one always rules it out.
  claim (result == :same) == (serials_match and makes_fit)
  claim is_compatible(lost.serial, found.serial) or result == :different

  // Another model or family rules it out too, unless the serials match.
  claim if not makes_fit and (lost.kind is :keyboard) == (found.kind is :keyboard) {
    (result == :possible) == serials_match
  }

  if (lost.kind == :keyboard) != (found.kind == :keyboard) { return :different }

  models_conflict = compare_hints(lost.model, found.model) == :conflict
  makes_conflict = models_conflict or families_conflict(lost.kind, found.kind)
  weigh(compare_hints(lost.serial, found.serial), makes_conflict)
}

pub fn fit(lost: Device, found: Device) -> Fit {
  claim (result == :same_hints) == are_twins(lost, found)
  claim (result == :ruled_out) == (likeness(lost, found) == :different)

  if lost.kind == found.kind and lost.model == found.model and lost.serial == found.serial {
    return :same_hints
  }

  match likeness(lost, found) {
    :same => :same_serial_and_make
    :possible if compare_hints(lost.serial, found.serial) == :agree => :same_serial
    :possible => :lookalike
    :different => :ruled_out
  }
}

// Sorts the likeliest match first. The socket counts only here, because people swap sockets and
// platforms hand out wireless slots in the order that pads wake up.
pub fn rank(lost: Device, found: Device) -> (Int, Bool) {
  (Int(fit(lost, found)), compare_hints(lost.socket, found.socket) != :agree)
}

pub const worst_rank: (Int, Bool) = (Int(Fit.ruled_out), true)

// Whether two pads report the same serial, whatever their models.
pub fn share_a_serial(a: Device, b: Device) -> Bool {
  claim result
    == (a.kind is :gamepad(_) and b.kind is :gamepad(_) and a.serial == b.serial and a.serial != "")

  a.kind != :keyboard and b.kind != :keyboard and compare_hints(a.serial, b.serial) == :agree
}

// Whether two devices have the very same family, model and serial, blanks included.
pub spec fn are_twins(a: Device, b: Device) -> Bool {
  a.kind == b.kind and a.model == b.model and a.serial == b.serial
}

spec fn is_compatible(a: Str, b: Str) -> Bool { a == "" or b == "" or a == b }

spec fn kinds_fit(a: Kind, b: Kind) -> Bool {
  match (a, b) {
    (:gamepad(:generic), :gamepad(_)) | (:gamepad(_), :gamepad(:generic)) => true
    else => a == b
  }
}
