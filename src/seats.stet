// Each player's place: the main controller that they hold, and the devices that they've lost.
import ./devices { Controller, Device, DeviceId, Part }
import ./identity { are_twins, fit, is_certain, rank }

// Players are numbered from 1, and keep their number until they leave.
pub type Player = Int where it >= 1

pub type Role = main | extra

// A device that a player is waiting for. `number` says which disconnect took it, so the two halves
// of a shared keyboard have the same one.
pub data Loss { number: Int, device: Device, part: Part, role: Role }

// A player with no controller is missing. Their losses then start with that controller. The rest
// are extras, earliest first.
pub type Seat { pub readonly controller: Controller?, pub readonly losses: List<Loss> }
  claim @controller is not none or not @losses.is_empty()
  claim every index in 0..@losses.size {
    (@losses[index].role == :main) == (index == 0 and @controller is none)
  }

pub type Seats = Map<Player, Seat>

pub fn Loss.is_other_half_of(self, other: Loss) -> Bool {
  @number == other.number and @part != other.part
}

pub fn Seat.new(controller: Controller) -> Seat { Seat { controller, losses: [] } }

pub fn Seat.is_missing(self) -> Bool { @controller is none }

// Whether its player is missing or has a lost extra, which is what keeps them in a question.
pub fn Seat.is_waiting(self) -> Bool { not @losses.is_empty() }

pub fn Seat.lost_main(self) -> read Loss? {
  claim every loss in @losses { (result == loss) == (loss.role == :main) }

  if @is_missing() { @losses[0] } else { none }
}

pub fn Seat.lost_extras(self) -> [Loss] {
  claim every loss in @losses { result.has(loss) == (loss.role == :extra) }

  @losses[@first_extra()..]
}

fn Seat.first_extra(self) -> Int {
  if @is_missing() { 1 } else { 0 }
}

// The loss that a device fits best, unless it fits none. A tie goes to the main controller,
// whatever the sockets.
pub fn Seat.likeliest_loss(self, device: Device) -> read Loss? {
  claim if result is some(likeliest) {
    @losses.has(likeliest) and fit(likeliest.device, device) != :ruled_out
  }

  claim every loss in @losses {
    if fit(loss.device, device) != :ruled_out {
      result is some(likeliest)
        and fit(likeliest.device, device).step <= fit(loss.device, device).step
    }
  }

  claim if any loss in @losses { is_certain(loss.device, device) } {
    result is some(likeliest) and is_certain(likeliest.device, device)
  }

  // A device with unchanged hints is taken for itself or its twin.
  claim if @awaited(device) > 0 {
    result is some(likeliest) and are_twins(likeliest.device, device)
  }

  at = try @losses.find_min_by(loss => fit(loss.device, device).step)
  if fit(@losses[at].device, device) == :ruled_out { none } else { @losses[at] }
}

// Its player stops waiting for any other main controller.
pub fn Seat.give(edit self, controller: Controller) {
  claim @controller == controller and @losses == (old self).lost_extras()

  if @is_missing() { @losses.remove(0) }
  @controller = controller
}

// Records that its player's main controller has gone, if it's on this device, or else an extra.
pub fn Seat.lose(edit self, id: DeviceId, device: Device, number: Int) {
  claim @has_lost(old self, id, device, number)

  if @controller is some(controller) and controller.id == id {
    @losses.insert(0, Loss { number, device, part: controller.part, role: :main })
    @controller = none
  } else {
    @losses.push(Loss { number, device, part: :whole, role: :extra })
  }
}

// This seat with another's main controller, whether that's held or lost.
pub fn Seat.with_main_of(self, other: Seat) -> Seat {
  Seat {
    controller: other.controller,
    losses: other.losses[..other.first_extra()] + @lost_extras(),
  }
}

// Forgets the lost extra that a newly attached pad is likeliest to be, unless it can be none.
pub fn Seat.replace_lost_extra(edit self, device: Device) {
  claim @has_main_of(old self)
  claim every loss in @losses { (old @losses).has(loss) }

  spec is_replaced = any loss in (old self).lost_extras() { fit(loss.device, device) != :ruled_out }

  claim @losses.size == old @losses.size - if is_replaced { 1 } else { 0 }

  // A pad with unchanged hints is taken for itself or its twin, so the others stay listed.
  claim if any loss in (old self).lost_extras() { are_twins(loss.device, device) } {
    @has_struck_off(old self, device)
  }

  likeliest = @lost_extras().find_min_by(loss => rank(loss.device, device)) else return
  at = @first_extra() + likeliest
  if fit(@losses[at].device, device) != :ruled_out { @losses.remove(at) }
}

pub fn Seat.forget_lost_extras(edit self) { @losses.truncate(@first_extra()) }

// Whether two seats hold the same main controller, or are waiting for the same one.
pub spec fn Seat.has_main_of(self, other: Seat) -> Bool {
  @controller == other.controller and @lost_main() == other.lost_main()
}

// Whether a device has been added to the losses, as the main controller if it was that, and
// otherwise as the last extra.
pub spec fn Seat.has_lost(self, before: Seat, id: DeviceId, device: Device, number: Int) -> Bool {
  if before.controller is some(controller) and controller.id == id {
    @controller is none
      and @losses == [Loss { number, device, part: controller.part, role: :main }] + before.losses
  } else {
    @controller == before.controller
      and @losses == before.losses + [Loss { number, device, part: :whole, role: :extra }]
  }
}

// How many of the devices that its player is waiting for have a device's very hints.
pub spec fn Seat.awaited(self, device: Device) -> Int {
  @losses.count(loss => are_twins(loss.device, device))
}

// Whether its player waits for one fewer with a device's very hints, and still for all the others.
pub spec fn Seat.has_struck_off(self, before: Seat, device: Device) -> Bool {
  every other: Device {
    @awaited(other) == before.awaited(other) - if are_twins(device, other) { 1 } else { 0 }
  }
}

// A device that's likeliest to be the main controller, and becomes it, has taken its own place.
pub proof fn regaining_the_main_strikes_it_off(before: Seat, after: Seat, device: Device) {
  claim if before.awaited(device) > 0
      and before.likeliest_loss(device)?.role != :extra
      and not after.is_missing()
      and after.lost_extras() == before.lost_extras() {
    after.has_struck_off(before, device)
  }
}
