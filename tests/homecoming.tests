// Pads come and go with unchanged hints, and every claim is answered truly. The test knows whose
// each pad really is, so it needs none of the rules for matching one.
import controllers { Controller, Device, DeviceId, Kind, Player, Session }
import random { Rng }
import ./helpers { any_device }

const kinds: List<Kind> = [
  :gamepad(:generic),
  :gamepad(:generic),
  :gamepad(:xbox),
  :gamepad(:playstation),
]

data Pad { id: DeviceId, device: Device, player: Player }

type Room {
  session: Session = Session.new(),
  pads: List<Pad> = [],
  // Each player's first main controller.
  mains: Map<Player, Device> = Map(),
}

// Each player has a main controller and up to three extras. Any of the pads may share any hints.
fn Room.new(edit rng: Rng) -> Room {
  var room = Room {}
  for number in 1..=1 + rng.below(4) {
    for index in 0..=rng.below(4) {
      device = any_device(edit rng, kinds)
      pad = Pad { id: DeviceId(room.pads.size), device, player: Player(number) }
      room.session.connect(pad.id, pad.device)
      if index == 0 {
        expect room.session.join(Controller { id: pad.id }) == pad.player
        room.mains[pad.player] = without_socket(pad.device)
      } else {
        room.session.attach(pad.player, pad.id)
      }

      room.pads.push(pad)
    }
  }

  room
}

fn Room.holder(self, pad: Pad) -> Player? { @session.owner(pad.id, :button(:south)) }

// Connects a pad that's gone, or answers the claim of one that's back.
fn Room.bring_back(edit self, pad: Pad) {
  if @session.claims().get(Controller { id: pad.id }) is some(candidates) {
    expect candidates.has(pad.player)
    @session.answer_claim(Controller { id: pad.id }, pad.player)
  } else {
    @session.connect(pad.id, pad.device)
    expect @holder(pad) is not none or @session.claims().has(Controller { id: pad.id })
  }
}

// No pad is anyone else's, and each player is waiting for just the ones that they don't have.
fn Room.check(self) {
  expect @pads.all(pad => (@holder(pad) else pad.player) == pad.player)
  for player in @session.players() {
    away = @pads.filter(pad => pad.player == player and @holder(pad) is none)
    var unlisted = away.map(pad => without_socket(pad.device))
    for lost in @session.lost_extras_of(player) {
      at = unlisted.find(without_socket(lost)) else panic("a pad that's back is listed as lost")
      unlisted.remove(at)
    }

    is_missing = @session.missing_players().has(player)
    expect unlisted.size == if is_missing { 1 } else { 0 }
    expect unlisted.all(device => device == @mains[player])
  }
}

// Two of a player's pads that differ only by socket may trade places.
fn without_socket(device: Device) -> Device { Device { ..device, socket: "" } }

test "lost pads that come back in any order are each their player's again" (seed: Int) {
  var rng = random.new(seed)
  var room = Room.new(edit rng)
  for _ in 0..3 {
    var lost = room.pads.filter(_ => rng.below(4) > 0)
    rng.shuffle(edit lost)
    for pad in lost { room.session.disconnect(pad.id) }

    // Each has two turns, so a claim may stay open while other pads come back.
    var turns = lost + lost
    rng.shuffle(edit turns)
    for pad in turns {
      room.bring_back(pad)
      room.check()
    }

    expect room.pads.all(pad => room.holder(pad) == pad.player)
  }
}
