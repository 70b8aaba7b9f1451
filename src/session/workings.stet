// What the public calls share.
part of controllers

// Every change to the roster goes through here. It's made to a copy, so one that fails has no
// effect.
inline fn Session.change<T, E>(edit self, apply: fn(edit Roster) -> T fails E) -> T fails E {
  var next = copy @roster
  answer = apply(edit next)
  @adopt(next)
  answer
}

// The releases come before the news, so that a game never gets input for a player who has left.
fn Session.adopt(edit self, take next: Roster) {
  proved require identical(next.settings, @roster.settings)
  proved require every (id, _) in @gestures.centered { next.device(id) is not none }
  proved require every (id, _) in @gestures.down { next.device(id) is not none }
  proved require every (id, _), _ in @gestures.positions { next.device(id) is not none }

  claim identical(@roster, old next) and identical(@gestures, old @gestures)
  claim if identical(old next, old @roster) { identical(self, old self) }
  claim tells_of(@events[old @events.size..], old @roster, @roster)
  claim (old @events).is_prefix_of(@events)
  claim only_lets_go(@events[old @events.size..], old @shares, @shares)
  claim every key, share in old @shares {
    @shares.get(key) == share or changes_hands(key, share, @roster)
  }

  claim every event in @events[old @events.size..] {
    if input_in(event) is some(heard) and recipient_of(event) is some(to) {
      is_combined(@shares, to, heard)
    }
  }

  if @shares.any(((id, control), share) => next.recipient(id, control) != share.recipient) {
    kept = @shares.filter(((id, control), share) => next.recipient(id, control) == share.recipient)
    @events.append(shares.changes(@shares, kept))
    @shares = kept
  }

  @events.append(events.changes(@roster, next))
  @roster = next
  proof shares.dropping_lets_go(@events[old @events.size..], old @shares, @shares)
}

// Sends input to whoever has its control, combined with their other devices', unless it tells them
// nothing new.
fn Session.pass_on(edit self, id: DeviceId, input: Input) {
  claim identical(@roster, old @roster) and identical(@gestures, old @gestures)
  claim (old @events).is_prefix_of(@events)
  claim every key: (DeviceId, Control) {
    key == (id, input.control()) or @shares.get(key) == (old @shares).get(key)
  }

  claim if @roster.recipient(id, input.control()) is some(to) {
    @shares.get((id, input.control()))
        == (if input.is_release() { none } else { Share { recipient: to, input } })
      and if (old self).is_news(id, input) and not is_covered(@shares, id, to, input) {
        @events.size > old @events.size and @events[old @events.size] == events.delivery(to, input)
      }
  }

  claim every event in @events[old @events.size..] {
    if input_in(event) is some(heard) and recipient_of(event) is some(to) {
      heard.control() == input.control()
        and @roster.recipient(id, input.control()) == to
        and is_combined(@shares, to, heard)
        and not is_combined(old @shares, to, heard)
    }
  }

  claim if @roster.recipient(id, input.control()) is some(:prompt(asked)) {
    (every event in @events[old @events.size..] { event == :claim_input(asked, input) })
      and if (old self).is_news(id, input) {
        @events[old @events.size..].has(:claim_input(asked, input))
      }
  }

  claim tells_changes(@events[old @events.size..], old @shares, @shares)
  claim releases_the_rest(@events[old @events.size..], old @shares, @shares)
  claim spares_what_is_pressed(@events[old @events.size..], old @shares, @shares)

  recipient = @roster.recipient(id, input.control()) else return
  partners = @roster.partners(id, recipient)
  heard = shares.record(edit @shares, id, Share { recipient, input }, partners) else return
  @events.push(events.delivery(recipient, heard))
  is_pause_button = heard is :pressed(button) and @roster.settings.pause_buttons.has(button)
  if is_pause_button and recipient is :game(player) {
    @events.push(:pause_requested(player, :pause_button))
  }
}

// The shares once each of a player's axes counts in play, where it was last reported.
fn Session.with_axes_of(self, player: Player) -> Shares {
  claim every (id, axis), value in @gestures.positions {
    if @roster.owner(id, :axis(axis)) == player {
      result.get((id, :axis(axis)))
        == Share { recipient: :game(player), input: :moved(axis, value) }
    }
  }

  claim every (id, control), share in @shares {
    @roster.owner(id, control) == player or result.get((id, control)) == share
  }

  claim every (id, control), share in result {
    @shares.get((id, control)) == share
      or (control is :axis(axis)
        and @gestures.positions.get((id, axis)) is some(value)
        and @roster.owner(id, control) == player
        and share == Share { recipient: :game(player), input: :moved(axis, value) })
  }

  var resumed = copy @shares
  for (id, axis), value in @gestures.positions {
    if @roster.owner(id, :axis(axis)) == player {
      resumed[(id, :axis(axis))] = Share { recipient: :game(player), input: :moved(axis, value) }
    }
  }

  resumed
}

// This goes by what was reported, and not by `shares`. A trigger that's down through a pause has
// been released to the game, but it's still under the player's finger.
fn Session.is_pressing_something(self, player: Player) -> Bool {
  (@roster.controller_of(player) is some(controller) and @gestures.is_in_use(controller.id))
    or @roster.extras.any((id, holder) => holder == player and @gestures.is_in_use(id))
}
