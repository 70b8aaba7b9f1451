// Who is named in each open question.
part of roster

// The free controllers that are waiting for an answer to "Who are you?", and the players that each
// may be for. Games know such a question as a claim. Here that word is left to what's proved.
pub type Questions = Map<Controller, List<Player>>

// Asks which of the players who have lost a device, if any, has picked up a spare controller.
pub fn Roster.ask_about_spare(edit self, controller: Controller) {
  proved require @is_connected(controller) and not @extras.has(controller.id)
  proved require every _, seat in @seats { seat.controller != controller }
  proved require @is_anyone_missing()

  device = @devices[controller.id]
  @questions[controller] = likeliest_first(@seats.keys(), @seats, device)
}

pub fn Roster.dismiss_question(edit self, controller: Controller) {
  @questions.swap_remove(controller)
}

// Opens a question on each part of a device, among the players who lost such a part.
fn ask(edit questions: Questions, id: DeviceId, players: [(Player, Loss)]) {
  claim every (player, loss) in players {
    is_named(questions, Controller { id, part: loss.part }, player)
  }

  claim every controller, candidates in questions {
    controller.id == id or (old questions).get(controller) == candidates
  }

  claim every controller, _ in questions {
    (old questions).has(controller)
      or any (_, loss) in players { controller == Controller { id, part: loss.part } }
  }

  claim every controller, candidates in questions {
    every named in candidates {
      is_named(old questions, controller, named) or players.any(((player, _)) => player == named)
    }
  }

  claim every controller, candidates in questions {
    (old questions).get(controller) == candidates or not candidates.is_empty()
  }

  for done, (player, loss) in players {
    invariant every (named, lost) in players[..done] {
      is_named(questions, Controller { id, part: lost.part }, named)
    }

    questions.get_or_insert(Controller { id, part: loss.part }, []).push(player)
  }
}

// Adds players to each open question, takes off those who are no longer waiting, and keeps the
// likeliest first. A question that's left with one player stays open, since the controller may well
// have belonged to one who was taken off.
fn revise(
  edit questions: Questions,
  seats: Seats,
  devices: Map<DeviceId, Device>,
  added: [Player],
) {
  proved require every controller, _ in questions { devices.has(controller.id) }

  claim never panics
  claim every _, candidates in questions { not candidates.is_empty() }
  claim every controller, candidates in questions {
    (old questions).get(controller) is some(earlier)
      and (every player in candidates {
        is_waiting(seats, player) and (earlier.has(player) or added.has(player))
      })
      and (every player in earlier {
        if is_waiting(seats, player) { candidates.has(player) }
      })
      and every player in added {
        if is_waiting(seats, player) { candidates.has(player) }
      }
  }

  claim every controller, earlier in old questions {
    every player in earlier {
      if is_waiting(seats, player) { questions.has(controller) }
    }
  }

  claim every controller, _ in old questions {
    every player in added {
      if is_waiting(seats, player) { questions.has(controller) }
    }
  }

  for controller, edit candidates in questions {
    candidates = revised(candidates, added, seats, devices[controller.id])
  }

  questions.retain((_, candidates) => not candidates.is_empty())
}

fn revised(candidates: [Player], added: [Player], seats: Seats, device: Device) -> List<Player> {
  claim every player in result {
    is_waiting(seats, player) and (candidates.has(player) or added.has(player))
  }

  claim every player in candidates {
    if is_waiting(seats, player) { result.has(player) }
  }

  claim every player in added {
    if is_waiting(seats, player) { result.has(player) }
  }

  newcomers = added.filter(player => not candidates.has(player))
  likeliest_first(candidates + newcomers, seats, device)
}

spec fn is_named(questions: Questions, controller: Controller, player: Player) -> Bool {
  questions.get(controller) is some(candidates) and candidates.has(player)
}

// Whether a question names every player who is missing or has a lost extra, apart from any whom it
// had already left out while they did.
pub spec fn Roster.overlooks_nobody(self, before: Roster, controller: Controller) -> Bool {
  every player, seat in @seats {
    is_named(@questions, controller, player)
      or not seat.is_waiting()
      or ((not seat.is_missing() or before.is_missing(player))
        and (seat.lost_extras().is_empty() or not before.lost_extras(player).is_empty())
        and before.questions.has(controller)
        and not is_named(before.questions, controller, player))
  }
}

pub proof fn overlooks_nobody_twice(a: Roster, b: Roster, c: Roster, controller: Controller) {
  require not b.questions.has(controller) or b.overlooks_nobody(a, controller)
  require c.overlooks_nobody(b, controller)

  claim c.overlooks_nobody(a, controller)
}
