// Works out whose a device could be, from all that the players have lost.
import ./devices { Device }
import ./identity { Rank, fit, is_certain, rank, worst_rank }
import ./seats { Loss, Player, Seat, Seats }

// The players whose device this could be, likeliest first, each with the loss of theirs that it
// fits best. A certain match rules out mere lookalikes.
pub fn candidates_for(seats: Seats, device: Device) -> List<(Player, Loss)> {
  claim are_candidates_for(result, seats, device)

  var candidates = best_fits(seats, device)
  is_known = candidates.any(((_, loss)) => is_certain(loss.device, device))
  prove is_known == not has_only_lookalikes(seats, device)
  if is_known {
    candidates.retain(((_, loss)) => is_certain(loss.device, device))
  }

  prove are_candidates_for(candidates, seats, device)
  candidates.sorted_by(((player, _)) => (best_rank(seats, player, device), player))
}

// Each player who has a loss that a device fits, with the one that it fits best.
fn best_fits(seats: Seats, device: Device) -> List<(Player, Loss)> {
  claim every (player, loss) in result { seats.get(player)?.likeliest_loss(device) == loss }
  claim every player, seat in seats {
    if seat.likeliest_loss(device) is some(loss) { result.has((player, loss)) }
  }

  seats.filter_map((player, seat) => (player, copy try seat.likeliest_loss(device)))
}

// Those of the players who are waiting, starting with the one who lost what's most like a device.
pub fn likeliest_first(players: [Player], seats: Seats, device: Device) -> List<Player> {
  claim every player in result { players.has(player) and is_waiting(seats, player) }
  claim every player in players {
    if is_waiting(seats, player) { result.has(player) }
  }

  ranked = players
    .filter(player => is_waiting(seats, player))
    .map(player => (best_rank(seats, player, device), player))
  ranked.sorted().map(((_, player)) => player)
}

pub fn is_waiting(seats: Seats, player: Player) -> Bool {
  seats.get(player) is some(seat) and seat.is_waiting()
}

fn best_rank(seats: Seats, player: Player, device: Device) -> Rank {
  seat = seats.get(player) else return worst_rank
  var best = worst_rank
  for loss in seat.losses { best = min(best, rank(loss.device, device)) }
  best
}

// Whether nothing that was lost is known by its serial to be this very device.
spec fn has_only_lookalikes(seats: Seats, device: Device) -> Bool {
  every _, seat in seats {
    every loss in seat.losses { not is_certain(loss.device, device) }
  }
}

// Whether a device could be one that was lost, given all the others that are.
pub spec fn could_be(seats: Seats, loss: Loss, device: Device) -> Bool {
  is_certain(loss.device, device)
    or (fit(loss.device, device) != :ruled_out and has_only_lookalikes(seats, device))
}

// Whether a device could be a player's, as their main controller or as an extra.
pub spec fn could_own(seats: Seats, player: Player, device: Device) -> Bool {
  seats.get(player) is some(seat) and any loss in seat.losses { could_be(seats, loss, device) }
}

pub spec fn could_be_extra(seats: Seats, player: Player, device: Device) -> Bool {
  seats.get(player) is some(seat)
    and any loss in seat.losses { loss.role == :extra and could_be(seats, loss, device) }
}

// Whether a list has just the players whose device this could be, each with their likeliest loss.
pub spec fn are_candidates_for(candidates: [(Player, Loss)], seats: Seats, device: Device) -> Bool {
  (every (player, loss) in candidates {
    could_own(seats, player, device) and seats[player].likeliest_loss(device) == loss
  })
    and every player, seat in seats {
      if could_own(seats, player, device) {
        seat.likeliest_loss(device) is some(loss) and candidates.has((player, loss))
      }
    }
}

// Whether a device could be this player's, and nobody else's unless it's a keyboard that they lost
// together.
pub spec fn is_only_match(seats: Seats, player: Player, device: Device) -> Bool {
  could_own(seats, player, device) and every rival, _ in seats {
    if rival != player and could_own(seats, rival, device) {
      device.kind == :keyboard and is_one_loss(seats, player, rival)
    }
  }
}

// Whether two players are waiting for the same main device, which went in one disconnect.
pub spec fn is_one_loss(seats: Seats, a: Player, b: Player) -> Bool {
  seats.get(a)?.lost_main() is some(first)
    and seats.get(b)?.lost_main() is some(second)
    and first.number == second.number
}
