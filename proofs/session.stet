// Lemmas for Session's proofs, and a rule about two calls. No build has any of this.
part of controllers

// Swapping the same two again, in either order, gives each the controller that they had, or were
// waiting for. This is here to be proved, and nothing calls it. A claim can't make calls that edit
// a session, so a rule about two of those has to be a function that makes them.
fn swapping_twice_restores(take session: Session, a: Player, b: Player, is_reversed: Bool) -> Bool {
  claim if (old session).roster.seats.has(a) and (old session).roster.seats.has(b) {
    succeeds and result
  }

  places = copy session.roster.seats
  session.swap(a, b)
  if is_reversed { session.swap(b, a) } else { session.swap(a, b) }
  prove every player, seat in session.roster.seats {
    places.get(player) is some(was)
      and seat.has_main_of(was)
      and seat.lost_extras() == was.lost_extras()
  }

  session.roster.seats == places
}

proof fn letting_go_twice(a: Session, b: Session, c: Session) {
  require a.events.is_prefix_of(b.events), b.events.is_prefix_of(c.events)
  require only_lets_go(b.events[a.events.size..], a.shares, b.shares)
  require only_lets_go(c.events[b.events.size..], b.shares, c.shares)

  claim only_lets_go(c.events[a.events.size..], a.shares, c.shares)
  claim every event in b.events[a.events.size..] { c.events[a.events.size..].has(event) }
  claim every event in c.events[b.events.size..] { c.events[a.events.size..].has(event) }

  shares.letting_go_twice(
    b.events[a.events.size..],
    c.events[b.events.size..],
    a.shares,
    b.shares,
    c.shares,
  )
}

// Nothing was pressed on the new controller, so passing its input on undoes none of the switch.
proof fn passing_on_after_a_switch(a: Session, b: Session, c: Session, own: (DeviceId, Control)) {
  require a.events.is_prefix_of(b.events), b.events.is_prefix_of(c.events)
  require only_lets_go(b.sent(a), a.shares, b.shares), not a.shares.has(own)
  require every key: (DeviceId, Control) { key == own or c.shares.get(key) == b.shares.get(key) }
  require every event in b.sent(a) {
    if input_in(event) is some(heard) and recipient_of(event) is some(recipient) {
      is_combined(b.shares, recipient, heard)
    }
  }

  claim not b.shares.has(own) and c.sent(a) == b.sent(a) + c.sent(b)
  claim every key, share in b.shares { c.shares.get(key) == share }
  claim every event in b.sent(a) {
    if input_in(event) is some(heard) and recipient_of(event) is some(recipient) {
      heard is :released(_) | :moved(_, 0) or has_share(c.shares, recipient, heard)
    }
  }

  claim releases_the_rest(c.sent(a), a.shares, c.shares)
}

proof fn assigning_strikes_off(before: Session, after: Session, given: Controller, player: Player) {
  require not before.roster.would_be_extra(given, player), before.roster.is_connected(given)
  require before.roster.seats.has(player), after.roster.is_present(player)
  require after.roster.keeps_lost_extras(before.roster)

  claim after.strikes_off(before, given, player)

  if before.roster.device(given.id) is some(device) {
    seats.regaining_the_main_strikes_it_off(
      before.roster.seats[player],
      after.roster.seats[player],
      device,
    )
  }
}

proof fn kept_shares_keep_their_owners(before: Session, after: Session) {
  require every key, share in after.shares { before.shares.get(key) == share }

  claim every (id, control), _ in after.shares {
    after.roster.owner(id, control) == before.roster.owner(id, control)
  }

  prove every (id, control), _ in after.shares {
    after.roster.recipient(id, control) == before.roster.recipient(id, control)
  }
}

// A connect that follows a disconnect leaves nobody out of another device's question.
proof fn asking_twice(a: Roster, b: Roster, c: Roster, id: DeviceId) {
  require every asked, _ in b.questions {
    a.successor(id) == asked.id or b.overlooks_nobody(a, asked)
  }

  require every asked, _ in c.questions { asked.id == id or c.overlooks_nobody(b, asked) }

  claim every asked, _ in c.questions {
    asked.id == id or a.successor(id) == asked.id or c.overlooks_nobody(a, asked)
  } by {
    roster.overlooks_nobody_twice(a, b, c, asked)
  }
}
