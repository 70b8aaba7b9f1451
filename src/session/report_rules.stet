// What the claims of `report` mean, in their order. Each compares a session with `before`, which is
// how the call found it.
part of controllers

// Whether, among several players, input has given away no place and moved nobody.
spec fn Session.moves_nobody_among_several(self, before: Session) -> Bool {
  if before.roster.seats.size > 1 {
    every player, seat in before.roster.seats { @roster.seats.get(player) == seat }
  }
}

// Whether input has gone to its control's owner and nobody else, as what their devices now add up
// to. Any other that's sent was owed by a device that let go.
spec fn Session.labels_input(self, before: Session, id: DeviceId, input: Input) -> Bool {
  every event in @sent(before) {
    if input_in(event) is some(heard) and recipient_of(event) is some(recipient) {
      (heard.control() == input.control()
          and is_addressed_for(event, @roster, id, input.control())
          and is_combined(@shares, recipient, heard))
        or is_owed(before.shares, event)
    }
  }
}

// Whether a change has counted, unless it's a press that was already down or has just joined. The
// owner hears of it, unless another of their devices covers it.
spec fn Session.passes_on_each_change(self, before: Session, id: DeviceId, input: Input) -> Bool {
  if @roster.recipient(id, input.control()) is some(recipient)
      and recipient is not :prompt(_)
      and @roster.seats.size == before.roster.seats.size
      and not before.is_repeat(id, input)
      and before.is_news(id, input) {
    not @is_news(id, input)
      and (@sent(before).has(events.delivery(recipient, input))
        or is_covered(@shares, id, recipient, input))
  }
}

// Whether a report on a player's own control has sent only changes.
spec fn Session.sends_only_changes(self, before: Session, id: DeviceId, input: Input) -> Bool {
  every event in @sent(before) {
    if input_in(event) is some(heard) and recipient_of(event) is some(recipient) {
      before.roster.owner(id, input.control()) is none
        or (is_combined(@shares, recipient, heard)
          and not is_combined(before.shares, recipient, heard))
    }
  }
}

// Whether nothing is recorded that the game wasn't told, unless another device covers it, so no
// later change is mistaken for old news.
spec fn Session.records_only_what_is_sent(
  self,
  before: Session,
  id: DeviceId,
  input: Input,
) -> Bool {
  every key, share in @shares {
    before.shares.get(key) == share
      or (key == (id, input.control())
        and share.input == input
        and (@sent(before).has(events.delivery(share.recipient, input))
          or is_covered(@shares, id, share.recipient, input)))
  }
}

// Whether each control is remembered as it was last reported, whoever heard of it.
spec fn Session.remembers_the_report(self, before: Session, id: DeviceId, input: Input) -> Bool {
  is_recorded = if before.roster.device(id) is none {
    identical(@gestures, before.gestures)
  } else {
    @gestures.has_recorded(id, input, before.gestures)
  }

  // Only its own press makes a button count as down, so no other is dropped as a repeat.
  is_recorded and every (device, button) in @gestures.down {
    before.gestures.down.has((device, button)) or (device == id and input == :pressed(button))
  }
}

// Whether all that the game is told is down is recorded, so that it will be released, and a control
// that has been let go is ready for its next use.
spec fn Session.will_release(self, before: Session, id: DeviceId, input: Input) -> Bool {
  (every event in @sent(before) {
    if input_in(event) is some(heard) and recipient_of(event) is some(recipient) {
      heard is :released(_) | :moved(_, 0) or has_share(@shares, recipient, heard)
    }
  })
    and (if input is :released(button) { not @gestures.down.has((id, button)) })
    and if input is :released(_) | :moved(_, 0) { not @shares.has((id, input.control())) }
}

// Whether no other share has been dropped, unless its control changed hands.
spec fn Session.keeps_other_shares(self, before: Session, id: DeviceId, input: Input) -> Bool {
  every key, share in before.shares {
    key == (id, input.control()) or @shares.get(key) == share or changes_hands(key, share, @roster)
  }
}

// Whether only a press has added anyone. Drift changes nothing about who holds what, and nor does a
// stick that's stuck far out.
spec fn Session.ignores_drift(self, before: Session, id: DeviceId, input: Input) -> Bool {
  (every player, _ in @roster.seats { input is :pressed(_) or before.roster.seats.has(player) })
    and if input is :moved(axis, value) {
      identical(@roster, before.roster)
        or (is_pushed(axis, value, @roster.settings.push_threshold)
          and before.gestures.centered.has((id, axis)))
    }
}

// Whether an axis, however far it went, has taken nobody who is pressing something on their main
// controller or an extra.
spec fn Session.spares_a_busy_player(self, before: Session, input: Input) -> Bool {
  is_busy = (any _, seat in before.roster.seats {
    seat.controller is some(held) and before.gestures.is_pressed(held.id)
  }) or any extra, _ in before.roster.extras { before.gestures.is_pressed(extra) }

  if input is :moved(_, _) and is_busy { identical(@roster, before.roster) }
}

// Whether a stick only counts as centered once it has been reported under half of the threshold.
spec fn Session.centers_only_near_0(self, before: Session, id: DeviceId, input: Input) -> Bool {
  every (device, axis) in @gestures.centered {
    before.gestures.centered.has((device, axis))
      or (device == id
        and input is :moved(moved, value)
        and moved == axis
        and (axis is :other(_) or is_near_center(axis, value, @roster.settings.push_threshold)))
  }
}

// Whether an open question's prompt has heard each change on its controller, and no player has.
spec fn Session.feeds_an_open_prompt(self, before: Session, id: DeviceId, input: Input) -> Bool {
  if before.roster.controller_with(id, input.control()) is some(asked)
      and before.roster.questions.has(asked) {
    (every event in @sent(before) { event == :claim_input(asked, input) })
      and if before.is_news(id, input) and not before.is_repeat(id, input) {
        @sent(before).has(:claim_input(asked, input))
      }
  }
}

// Whether input on an extra has joined and switched nobody, and raised no question.
spec fn Session.only_plays_on_an_extra(self, before: Session, id: DeviceId) -> Bool {
  if before.roster.extras.has(id) { identical(@roster, before.roster) }
}

// Whether input is a press of a button that's already down.
spec fn Session.is_repeat(self, id: DeviceId, input: Input) -> Bool {
  input is :pressed(button) and @gestures.down.has((id, button))
}
