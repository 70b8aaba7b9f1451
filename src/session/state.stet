// A Session's state, and the claims that cover all of its calls. Each comment starts with the rules
// in README.md that its claims back.
part of controllers

pub type Session {
  roster: Roster,
  gestures: Gestures,
  shares: Shares,
  events: List<Event>,
  // The rosters that the last disconnect passed through, for claims to compare with. No build keeps
  // them.
  after_loss: ProofOnly<Roster>,
  after_handover: ProofOnly<Roster>,
}
  // Ownership, Drift: The game's settings never change, and sticks are judged by its own threshold.
  claim every pub method { identical(@roster.settings, old @roster.settings) }
  claim @gestures.threshold == @roster.settings.push_threshold

  // Places: Only the game removes a player. The calls that may change a place each say how.
  claim every pub method except [leave] {
    every player, _ in (old @roster).seats { @roster.seats.has(player) }
  }

  claim every pub method except [
    connect,
    disconnect,
    report,
    answer_claim,
    assign,
    swap,
    join,
    leave,
  ] { @roster.keeps_mains(old @roster) }

  // Input: No event is lost before it's taken.
  claim every pub method except [take_events] { (old @events).is_prefix_of(@events) }

  // Input: Only `report` and `close_menu` add to the shares. Any other call just lets go, and tells
  // the game what that changes.
  claim every pub method except [take_events, report, close_menu] {
    only_lets_go(@sent(old self), old @shares, @shares)
  }

  // Input: Only a report can show that a button is down.
  claim every pub method except [report] {
    every key in @gestures.down { (old @gestures.down).has(key) }
  }

  // Input, Nothing sticks, Nothing slips: Every call tells of each change to a combined control. It
  // never drops or hands over the last share of one without a release, or lets go of what another
  // device is pressing.
  claim every pub method except [take_events] {
    tells_changes(@sent(old self), old @shares, @shares)
      and releases_the_rest(@sent(old self), old @shares, @shares)
      and spares_what_is_pressed(@sent(old self), old @shares, @shares)
  }

  // Nothing sticks: Nobody is left with a share of a control that's no longer theirs.
  claim every (id, control), share in @shares { @roster.recipient(id, control) == share.recipient }
  claim shares.is_well_formed(@shares)

  // Nothing slips: A share is only dropped if its own control changes hands. The calls that are
  // left out each say when else.
  claim every pub method except [connect, disconnect, report, release_all] {
    every key, share in old @shares {
      @shares.get(key) == share or changes_hands(key, share, @roster)
    }
  }

  // Drift: Only a report can show that an axis is centered.
  claim every pub method except [report] {
    every key in @gestures.centered { (old @gestures.centered).has(key) }
  }

  // Drift: What was last reported of a control is kept until its device goes or all is released.
  claim every _, value in @gestures.positions { value != 0 }
  claim every pub method except [report, connect, disconnect, release_all] {
    identical(@gestures, old @gestures)
  }

  // Drift: Nothing is remembered of a device that has gone, so the next with its id starts afresh.
  claim every (id, _) in @gestures.centered { @roster.device(id) is not none }
  claim every (id, _) in @gestures.down { @roster.device(id) is not none }
  claim every (id, _), _ in @gestures.positions { @roster.device(id) is not none }

  // Asking: No call leaves a player who is missing or has a lost extra out of an open question,
  // unless they were out of it already.
  claim every pub method except [connect, disconnect] {
    every controller, _ in @roster.questions { @roster.overlooks_nobody(old @roster, controller) }
  }

  // Extras: They come and go by these calls alone, which each say how.
  claim every pub method except [connect, disconnect, answer_claim, attach, detach, leave] {
    identical(@roster.extras, old @roster.extras)
  }

  claim every pub method except [
    connect,
    disconnect,
    answer_claim,
    attach,
    forget_lost_extras,
    leave,
  ] { @roster.keeps_lost_extras(old @roster) }

  // Menus: Nobody takes the menu from an owner who is present, unless the game closes it.
  claim every pub method except [close_menu, connect, disconnect] {
    if (old @roster).menu_owner is some(owner) and @roster.is_present(owner) {
      @roster.menu_owner == owner
    }
  }

// Whether a control's input no longer goes to the recipient of its share.
spec fn changes_hands(key: (DeviceId, Control), share: Share, after: Roster) -> Bool {
  after.recipient(key.0, key.1) != share.recipient
}

// Whether input differs from its device's share of that control.
spec fn Session.is_news(self, id: DeviceId, input: Input) -> Bool {
  input != (@shares.get((id, input.control()))?.input else input.control().release())
}

// The events since an earlier state of this session.
spec fn Session.sent(self, before: Session) -> [Event] { @events[before.events.size..] }
