// Each player's place, and the questions that need only those places.
import ./devices { Controller, Device, Part }
import ./identity { Fit, Rank, are_twins, fit, is_certain, rank, worst_rank }

// Players are numbered from 1, and keep their number until they leave.
pub type Player = Int where it >= 1

// What a missing player is waiting for. The two halves of a shared keyboard have the same number.
pub data Loss { number: Int, device: Device, part: Part }

pub type Seat = present(Controller) | missing(Loss)

pub type Seats = Map<Player, Seat>

// The extras that have disconnected, earliest first. A player who has lost none has no entry.
pub type LostExtras = Map<Player, List<Device>>

// Whether a player is missing or has a lost extra, which is what keeps them on a question.
pub fn is_waiting(seats: Seats, lost_extras: LostExtras, player: Player) -> Bool {
  seats.get(player) is some(:missing(_)) or lost_extras.has(player)
}

// Those of the players who are waiting, starting with the one who lost what's most like a device.
pub fn likeliest_first(
  players: [Player],
  seats: Seats,
  lost_extras: LostExtras,
  device: Device,
) -> List<Player> {
  claim every player in result {
    players.has(player) and is_waiting(seats, lost_extras, player)
  }

  claim every player in players {
    if is_waiting(seats, lost_extras, player) { result.has(player) }
  }

  players
    .filter(player => is_waiting(seats, lost_extras, player))
    .sorted_by(player => (best_rank(seats, lost_extras, player, device), player))
}

fn best_rank(seats: Seats, lost_extras: LostExtras, player: Player, device: Device) -> Rank {
  var best = worst_rank
  if seats.get(player) is some(:missing(loss)) { best = rank(loss.device, device) }
  if lost_extras.get(player) is some(extras) {
    for lost in extras { best = min(best, rank(lost, device)) }
  }

  best
}

// Whether the likeliest of a player's lost devices that a device fits is an extra. A tie goes to
// their main controller, whatever the sockets.
pub fn is_likeliest_an_extra(
  seats: Seats,
  lost_extras: LostExtras,
  player: Player,
  device: Device,
) -> Bool {
  extras = lost_extras.get(player) else return false
  main = if seats.get(player) is some(:missing(loss)) {
    fit(loss.device, device)
  } else {
    Fit.ruled_out
  }

  extras.any(lost => fit(lost, device).step < main.step)
}

// Forgets the lost extra that a newly attached pad is likeliest to be, unless it can be none.
pub fn replace_lost_extra(edit lost_extras: LostExtras, player: Player, device: Device) {
  claim every other: Player {
    other == player or lost_extras.get(other) == (old lost_extras).get(other)
  }

  claim if lost_extras.get(player) is some(extras) {
    (old lost_extras).get(player) is some(earlier)
      and (earlier.is_empty() or not extras.is_empty())
      and every lost in extras { earlier.has(lost) }
  }

  claim if (old lost_extras).get(player) is some(earlier) {
    is_replaced = any lost in earlier { fit(lost, device) != :ruled_out }
    (lost_extras.get(player)?.size else 0) == earlier.size - if is_replaced { 1 } else { 0 }
  }

  // A pad with unchanged hints is taken for itself or its twin, so the others stay listed.
  claim if lost_twins(old lost_extras, player, device) > 0 {
    every other: Device {
      lost_twins(lost_extras, player, other)
        == lost_twins(old lost_extras, player, other) - if are_twins(device, other) { 1 } else { 0 }
    }
  }

  edit extras = lost_extras.get(player) else return
  likeliest = extras.find_min_by(lost => rank(lost, device)) else return
  if fit(extras[likeliest], device) == :ruled_out { return }

  extras.remove(likeliest)
  if extras.is_empty() { lost_extras.swap_remove(player) }
}

// The players whose device this could be, likeliest first. Each comes with the main controller that
// they lost, or with none if it could only be their extra.
pub fn possible_owners(
  seats: Seats,
  lost_extras: LostExtras,
  device: Device,
) -> List<(Player, Loss?)> {
  claim every (player, loss) in result {
    seats.has(player)
      and loss == fitting_loss(seats, lost_extras, player, device)
      and (loss is not none or could_be_extra(seats, lost_extras, player, device))
  }

  claim every player, _ in seats {
    loss = fitting_loss(seats, lost_extras, player, device)
    if loss is not none or could_be_extra(seats, lost_extras, player, device) {
      result.has((player, loss))
    }
  }

  is_known = is_known_by_serial(seats, lost_extras, device)
  var owners = List<(Player, Loss?)>()
  waiting = likeliest_first(seats.keys(), seats, lost_extras, device)
  for done, player in waiting {
    invariant every earlier in waiting[..done] {
      if could_own(seats, lost_extras, earlier, device) {
        owners.has((earlier, fitting_loss(seats, lost_extras, earlier, device)))
      }
    }

    if seats[player] is :missing(loss) and counts(loss.device, device, is_known) {
      owners.push((player, loss))
    } else if lost_extras.get(player) is some(extras)
        and extras.any(lost => counts(lost, device, is_known)) {
      owners.push((player, none))
    }
  }

  owners
}

fn is_known_by_serial(seats: Seats, lost_extras: LostExtras, device: Device) -> Bool {
  claim result == not has_only_lookalikes(seats, lost_extras, device)

  seats.any((_, seat) => seat is :missing(loss) and is_certain(loss.device, device))
    or lost_extras.any((_, extras) => extras.any(lost => is_certain(lost, device)))
}

// A matching serial rules out mere lookalikes.
fn counts(lost: Device, device: Device, is_known: Bool) -> Bool {
  if is_known { is_certain(lost, device) } else { fit(lost, device) != :ruled_out }
}

// How many of a player's lost extras have a device's very hints.
pub spec fn lost_twins(lost_extras: LostExtras, player: Player, device: Device) -> Int {
  extras = lost_extras.get(player) else return 0
  extras.count(lost => are_twins(lost, device))
}

// Whether nothing that was lost is known by its serial to be this very device.
pub spec fn has_only_lookalikes(seats: Seats, lost_extras: LostExtras, device: Device) -> Bool {
  (every _, seat in seats {
    if seat is :missing(loss) { not is_certain(loss.device, device) }
  })
    and every _, extras in lost_extras {
      every lost in extras { not is_certain(lost, device) }
    }
}

// Whether a device could be one that was lost, given all the others that are.
pub spec fn could_be(seats: Seats, lost_extras: LostExtras, lost: Device, device: Device) -> Bool {
  is_certain(lost, device)
    or (fit(lost, device) != :ruled_out and has_only_lookalikes(seats, lost_extras, device))
}

// The main controller that a player lost, if a device could be it.
pub spec fn fitting_loss(
  seats: Seats,
  lost_extras: LostExtras,
  player: Player,
  device: Device,
) -> Loss? {
  if seats.get(player) is some(:missing(loss))
      and could_be(seats, lost_extras, loss.device, device) {
    loss
  } else {
    none
  }
}

pub spec fn could_be_extra(
  seats: Seats,
  lost_extras: LostExtras,
  player: Player,
  device: Device,
) -> Bool {
  lost_extras.get(player) is some(extras)
    and any lost in extras { could_be(seats, lost_extras, lost, device) }
}

// Whether a device could be a player's, as their main controller or as an extra.
pub spec fn could_own(
  seats: Seats,
  lost_extras: LostExtras,
  player: Player,
  device: Device,
) -> Bool {
  fitting_loss(seats, lost_extras, player, device) is not none
    or could_be_extra(seats, lost_extras, player, device)
}

// Whether a device could be this player's, and nobody else's unless they lost it together.
pub spec fn is_only_match(
  seats: Seats,
  lost_extras: LostExtras,
  player: Player,
  device: Device,
) -> Bool {
  could_own(seats, lost_extras, player, device) and every rival, _ in seats {
    if rival != player and could_own(seats, lost_extras, rival, device) {
      fitting_loss(seats, lost_extras, player, device) is some(mine)
        and fitting_loss(seats, lost_extras, rival, device) is some(theirs)
        and mine.number == theirs.number
    }
  }
}

// Whether two players are waiting for the same device, which went in one disconnect.
pub spec fn is_one_loss(seats: Seats, a: Player, b: Player) -> Bool {
  seats.get(a) is some(:missing(first))
    and seats.get(b) is some(:missing(second))
    and first.number == second.number
}
