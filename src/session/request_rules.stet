// What the claims of the game's requests mean. Each compares a session with `before`, which is how
// the call found it.
part of controllers

// Whether all the other players' places and lost extras are as they were.
spec fn Session.keeps_others(self, before: Session, player: Player) -> Bool {
  every other: Player {
    other == player or @roster.seats.get(other) == before.roster.seats.get(other)
  }
}

// Whether a player's extras are free, and everyone else has their own.
spec fn Session.frees_just_extras_of(self, before: Session, player: Player) -> Bool {
  every id: DeviceId {
    holder = before.roster.extras.get(id)
    @roster.extras.get(id) == if holder == player { none } else { holder }
  }
}

// Whether a controller has an open question, which any player may answer.
spec fn Session.is_answer(self, controller: Controller, player: Player) -> Bool {
  @roster.questions.has(controller) and @roster.seats.has(player)
}

spec fn Session.has_answered(self, controller: Controller, player: Player) -> Bool {
  @roster.holder(controller) == player and not @roster.questions.has(controller)
}

// Whether a free device that's back with unchanged hints has taken its own place, and no other of
// its player's.
spec fn Session.strikes_off(self, before: Session, given: Controller, player: Player) -> Bool {
  if before.roster.holder(given) is none and before.roster.device(given.id) is some(device) {
    @roster.has_struck_off(before.roster, player, device)
  }
}

// Whether a pad hasn't taken the place of a main controller that's still there.
spec fn Session.keeps_a_present_main(
  self,
  before: Session,
  given: Controller,
  player: Player,
) -> Bool {
  if before.roster.is_present(player) and before.roster.device(given.id)?.kind != :keyboard {
    @roster.keeps_mains(before.roster)
  }
}

// Whether nobody has lost an extra, and no other device has become one.
spec fn Session.adds_just_this_extra(self, before: Session, id: DeviceId) -> Bool {
  @roster.keeps_other_extras(before.roster, id)
    and every extra, holder in before.roster.extras { @roster.extras.get(extra) == holder }
}

// Whether a new player is on a controller, and everyone else has their place.
spec fn Session.has_added(self, before: Session, player: Player, controller: Controller) -> Bool {
  @roster.controller_of(player) == controller
    and not before.roster.seats.has(player)
    and @roster.seats.size == before.roster.seats.size + 1
    and @keeps_others(before, player)
}

// Whether no control has come to anyone else or been taken from them, and none of the two players'
// has gone free.
spec fn Session.trades_only_between(self, before: Session, a: Player, b: Player) -> Bool {
  every id: DeviceId {
    every control: Control {
      was = before.roster.owner(id, control)
      now = @roster.owner(id, control)
      now == was or (was == a and now == b) or (was == b and now == a)
    }
  }
}

// Whether the game has been told of anyone who went missing, and asked to pause.
spec fn Session.tells_who_went_missing(self, before: Session) -> Bool {
  every player, _ in before.roster.seats {
    if before.roster.is_present(player) and @roster.is_missing(player) {
      tells_of_loss(@sent(before), player)
    }
  }
}

// Whether neither player's old main controller is left with a share.
spec fn Session.lets_both_go(self, before: Session, a: Player, b: Player) -> Bool {
  every (id, control), _ in @shares {
    if not before.roster.extras.has(id) {
      before.roster.owner(id, control) != a and before.roster.owner(id, control) != b
    }
  }
}

// Whether whichever of two players is missing can answer every prompt that was up.
spec fn Session.asks_the_missing(self, before: Session, a: Player, b: Player) -> Bool {
  every controller, _ in before.roster.questions {
    every player in [a, b] {
      if @roster.is_missing(player) {
        @roster.questions.get(controller) is some(candidates) and candidates.has(player)
      }
    }
  }
}

// Whether, apart from releases, just the farthest last position of each of the menu owner's axes
// has been sent.
spec fn Session.sends_only_last_positions(self, before: Session) -> Bool {
  every event in @sent(before) {
    input_in(event) is none
      or is_owed(before.shares, event)
      or any (id, axis), value in @gestures.positions {
        event is :input(player, input)
          and input == :moved(axis, value)
          and before.roster.menu_owner == player
          and @roster.owner(id, :axis(axis)) == player
          and not is_outweighed(@shares, :game(player), input)
      }
  }
}

// Whether each of the menu owner's positions is recorded, so that it will be released, and has been
// sent unless another is farther.
spec fn Session.resumes_each_axis(self, before: Session) -> Bool {
  every (id, axis), value in @gestures.positions {
    if before.roster.menu_owner is some(player) and @roster.owner(id, :axis(axis)) == player {
      (@sent(before).has(:input(player, :moved(axis, value)))
          or is_outweighed(@shares, :game(player), :moved(axis, value)))
        and @shares.get((id, :axis(axis)))?.input == :moved(axis, value)
    }
  }
}

// Whether nothing else is recorded that the game wasn't told.
spec fn Session.records_only_what_is_resumed(self, before: Session) -> Bool {
  every key, share in @shares {
    before.shares.get(key) == share
      or @sent(before).has(events.delivery(share.recipient, share.input))
      or (key.1 is :axis(axis)
        and @gestures.positions.get((key.0, axis)) is some(value)
        and share.input == :moved(axis, value)
        and is_outweighed(@shares, share.recipient, share.input))
  }
}
