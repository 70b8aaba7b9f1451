// Each player's place, and the questions that need only those places.
import ./devices { Controller, Device, Part }
import ./identity { likeness, rank, worst_rank }

// Players are numbered from 1, and keep their number until they leave.
pub type Player = Int where it >= 1

// What a missing player was holding. Two players who shared a keyboard have the same number.
pub data Loss { number: Int, device: Device, part: Part }

pub type Seat = present(Controller) | missing(Loss)

pub type Seats = Map<Player, Seat>

// The extras that have disconnected, earliest first. A player who has lost none has no entry.
pub type LostExtras = Map<Player, List<Device>>

// The preferred player if they're present, or else the first who is.
pub fn stand_in(seats: Seats, preferred: Player?) -> Player? {
  claim if preferred is some(player) and seats.get(player) is some(:present(_)) { result == player }
  claim if result is some(player) {
    seats.get(player) is some(:present(_))
  } else {
    every _, seat in seats { seat is :missing(_) }
  }

  if preferred is some(player) and seats.get(player) is some(:present(_)) { return player }
  seats.keys().filter(each_player => seats[each_player] is :present(_)).min()
}

// Whether a player is missing or has a lost extra, which is what keeps them on a claim.
pub fn is_waiting(seats: Seats, lost_extras: LostExtras, player: Player) -> Bool {
  seats.get(player) is some(:missing(_)) or lost_extras.has(player)
}

// Those of the players who are waiting, starting with the one who lost what's most like a device.
pub fn likeliest_first(
  players: [Player],
  seats: Seats,
  lost_extras: LostExtras,
  device: Device,
) -> List<Player> {
  claim every player in result {
    players.has(player) and is_waiting(seats, lost_extras, player)
  }

  claim every player in players {
    if is_waiting(seats, lost_extras, player) { result.has(player) }
  }

  players
    .filter(player => is_waiting(seats, lost_extras, player))
    .sorted_by(player => (best_rank(seats, lost_extras, player, device), player))
}

fn best_rank(seats: Seats, lost_extras: LostExtras, player: Player, device: Device) -> (Int, Bool) {
  var best = worst_rank
  if seats.get(player) is some(:missing(loss)) { best = rank(loss.device, device) }
  if lost_extras.get(player) is some(extras) {
    for lost in extras { best = min(best, rank(lost, device)) }
  }

  best
}

// Forgets the lost extra that a newly attached pad is likeliest to be, unless it can be none.
pub fn replace_lost_extra(edit lost_extras: LostExtras, player: Player, device: Device) {
  edit extras = lost_extras.get(player) else return
  likeliest = extras.find_min_by(lost => rank(lost, device)) else return
  if likeness(extras[likeliest], device) == :different { return }

  extras.remove(likeliest)
  if extras.is_empty() { lost_extras.swap_remove(player) }
}

// Every missing player, starting with the one whose device was most like this one.
pub fn losses_by_likeness(seats: Seats, device: Device) -> List<(Player, Loss)> {
  claim every (player, loss) in result { seats.get(player) == :missing(loss) }
  claim every player, seat in seats {
    if seat is :missing(loss) { result.has((player, loss)) }
  }

  var losses = List<(Player, Loss)>()
  for player, seat in seats {
    if seat is :missing(loss) { losses.push((player, loss)) }
  }

  losses.sorted_by(((player, loss)) => (rank(loss.device, device), player))
}

// The missing players whose device this could be. A matching serial rules out mere lookalikes.
pub fn possible_owners(seats: Seats, device: Device) -> List<(Player, Loss)> {
  claim every (player, loss) in result {
    seats.get(player) == :missing(loss) and could_be(seats, loss, device)
  }

  claim every player, seat in seats {
    if seat is :missing(loss) and could_be(seats, loss, device) { result.has((player, loss)) }
  }

  losses = losses_by_likeness(seats, device)
  same = losses.filter(((_, loss)) => likeness(loss.device, device) == :same)
  if not same.is_empty() { return same }
  losses.filter(((_, loss)) => likeness(loss.device, device) == :possible)
}

// Whether a device could be one that was lost, given all the others that are.
pub spec fn could_be(seats: Seats, loss: Loss, device: Device) -> Bool {
  match likeness(loss.device, device) {
    :same => true
    :possible => every _, seat in seats {
      if seat is :missing(rival) { likeness(rival.device, device) != :same }
    }
    :different => false
  }
}

// Whether a device could be this lost one, and no other.
pub spec fn is_only_match(seats: Seats, loss: Loss, device: Device) -> Bool {
  could_be(seats, loss, device) and every _, seat in seats {
    if seat is :missing(rival) and could_be(seats, rival, device) { rival.number == loss.number }
  }
}

// Whether two players went missing with the same device, in the same disconnect.
pub spec fn is_one_loss(seats: Seats, a: Player, b: Player) -> Bool {
  seats.get(a) is some(:missing(first))
    and seats.get(b) is some(:missing(second))
    and first.number == second.number
}
