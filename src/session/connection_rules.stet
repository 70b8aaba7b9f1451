// What the claims of `connect` and `disconnect` mean. Each compares a session with `before`, which
// is how the call found it. The terms that need only rosters are in src/roster/.
part of controllers

// Whether `after_loss` and `after_handover` are the rosters that a device's going leads to.
spec fn Session.has_disconnected(self, before: Session, id: DeviceId) -> Bool {
  @after_loss.has_lost(before.roster, id)
    and @after_handover.has_handed_over(before.roster, @after_loss, id)
    and @after_handover.spares_the_others(before.roster, id)
}

// Whether the game has been told of each player who had a device, and asked to pause.
spec fn Session.tells_of_losses(self, before: Session, id: DeviceId) -> Bool {
  (every player, _ in before.roster.seats {
    if before.roster.controller_of(player)?.id == id { tells_of_loss(@sent(before), player) }
  })
    and if before.roster.extras.get(id) is some(player) {
      tells_of_lost_extra(@sent(before), player, id)
    }
}

// Whether nobody has lost an extra, unless it had this id, and only this device has become one.
spec fn Session.takes_no_extra(self, before: Session, id: DeviceId) -> Bool {
  @roster.keeps_other_extras(@after_handover, id) and every extra, player in before.roster.extras {
    extra == id or @roster.extras.get(extra) == player
  }
}

// Whether the game has been told of a new device's questions. Nobody is left out of another's, even
// if it was their device that had this id.
spec fn Session.asks_about(self, before: Session, id: DeviceId) -> Bool {
  every controller, candidates in @roster.questions {
    if controller.id == id {
      @sent(before).has(:claim_needed(controller, candidates))
    } else {
      before.roster.successor(id) == controller.id
        or @roster.overlooks_nobody(before.roster, controller)
    }
  }
}

// Whether the game has been told of any question about a device's second connection. Its hints may
// rule a player out, but nobody is left out of any other question.
spec fn Session.asks_after_handover(self, before: Session, id: DeviceId) -> Bool {
  every controller, candidates in @roster.questions {
    if before.roster.successor(id) == controller.id {
      @sent(before).has(:claim_needed(controller, candidates))
    } else {
      @roster.overlooks_nobody(before.roster, controller)
    }
  }
}

// Whether a device has gone, and has no share of any control.
spec fn Session.has_let_go_of(self, id: DeviceId) -> Bool {
  @roster.device(id) is none and every (device, _), _ in @shares { device != id }
}

// Whether a share has only been dropped if its own control changed hands on the way.
spec fn Session.drops_no_other_share(self, before: Session) -> Bool {
  every key, share in before.shares {
    @shares.get(key) == share
      or changes_hands(key, share, @after_loss)
      or changes_hands(key, share, @after_handover)
      or changes_hands(key, share, @roster)
  }
}

// Whether nothing is remembered of an id's controls. The next device's sticks then have to be seen
// near their center before they can be pushed.
spec fn Session.has_forgotten(self, before: Session, id: DeviceId) -> Bool {
  @gestures.has_forgotten_just(id, before.gestures)
    and every (other, _) in @gestures.centered { other != id }
}
