// Assigns controllers and keyboard halves to local players.
//
// Tell a Session what the platform reports, and read its events once a frame. It uses no clock and
// no port, so the same calls always give the same events.

pub module

part src/session/state, src/session/workings, proofs/session

import ./src/devices
import ./src/events {
  input_in, is_addressed_for, recipient_of, tells_of, tells_of_loss, tells_of_lost_extra,
}
import ./src/gestures { Gestures, is_near_center, is_pushed }
import ./src/shares {
  Share, Shares, has_share, is_combined, is_covered, is_outweighed, is_owed, only_lets_go,
  releases_the_rest, spares_what_is_pressed, tells_changes,
}
import ./src/matching { could_be, could_be_extra, could_own }
import ./src/roster { Recipient, Roster }
import ./src/seats
import ./src/settings

// What the platform reports.
pub type Axis = devices.Axis
pub type Button = devices.Button
pub type Control = devices.Control
pub type Device = devices.Device
pub type DeviceId = devices.DeviceId
pub type Family = devices.Family
pub type Input = devices.Input
pub type Kind = devices.Kind

// What the game chooses.
pub type Joining = roster.Joining
pub type Settings = settings.Settings
pub type Threshold = gestures.Threshold

// What the game is told.
pub type Controller = devices.Controller
pub type Event = events.Event
pub type Part = devices.Part
pub type PauseReason = events.PauseReason
pub type Player = seats.Player
pub type Refusal = roster.Refusal
pub type Style = devices.Style

// Starts with no devices and no players, and lets any button join.
pub fn Session.new(settings: Settings = Settings {}) -> Session {
  claim identical(result.roster.settings, settings)

  Session {
    roster: Roster.new(settings),
    gestures: Gestures.new(settings.push_threshold),
    shares: Map(),
    events: [],
  }
}

// Reports a device, including one that was there when the game started. If it can only be one
// player's lost controller or extra, they get it back. If it could be several players', a claim is
// needed. Hints that have changed since it was lost can mislead. A second connection of a pad that
// a player holds stays free until the first one goes.
//
// Reporting it again changes nothing, and a different device under the same id means that the first
// has disconnected.
pub fn Session.connect(edit self, id: DeviceId, device: Device) {
  claim every player: Player { @roster.seats.has(player) == (old @roster).seats.has(player) }

  // The roster once any earlier device with this id has gone.
  spec before = (old @roster).after_handover(id)
  spec waiting = before.seats
  spec is_new = (old @roster).device(id) != device

  claim if not is_new { identical(self, old self) }

  // A share is only dropped if its own control changes hands on the way.
  claim every key, share in old @shares {
    @shares.get(key) == share
      or changes_hands(key, share, (old @roster).without(id))
      or changes_hands(key, share, before)
      or changes_hands(key, share, @roster)
  }

  // A second connection goes to nobody and raises no question. Any other device is matched.
  claim if is_new {
    if before.first_connection(device) is some(first) {
      identical(@roster.seats, waiting)
        and identical(@roster.extras, before.extras)
        and identical(@roster.questions, before.questions)
        and @roster.second_connections.get(first) == id
    } else {
      @roster.has_matched(before, id, device)
    }
  }

  claim if is_new { @roster.keeps_other_extras(before, id) }

  // A pad that comes back with unchanged hints is its player's again, or they're asked.
  claim every player, _ in waiting {
    if is_new and device.kind != :keyboard and before.awaited(player, device) > 0 {
      @roster.has_or_is_asked(player, id)
    }
  }

  // It takes its own place, and no other of its player's.
  claim every player, _ in waiting {
    if is_new and @roster.has_device(player, id) { @roster.has_struck_off(before, player, device) }
  }

  // Nobody loses an extra, unless it was their device that had this id.
  claim every extra, player in (old @roster).extras {
    extra == id or @roster.extras.get(extra) == player
  }

  // A pad with one player's serial never goes to a player who didn't lose that serial.
  claim every player, seat in waiting {
    if is_new and before.knows_serial_of(device) and not before.lost_serial_of(player, device) {
      @roster.seats.get(player) == seat and @roster.extras.get(id) != player
    }
  }

  // If it could be one player's extra or another's device, nobody is given it.
  claim every player, _ in waiting {
    every other, _ in waiting {
      if is_new
          and player != other
          and could_be_extra(waiting, player, device)
          and could_own(waiting, other, device) {
        not @roster.has_device(player, id) and not @roster.has_device(other, id)
      }
    }
  }

  // Nobody is left out of another device's question, even if it was their device that had this id.
  claim every controller, _ in @roster.questions {
    controller.id == id
      or (old @roster).successor(id) == controller.id
      or @roster.overlooks_nobody(old @roster, controller)
  }

  // The game is told of this device's questions.
  claim every controller, candidates in @roster.questions {
    if is_new and controller.id == id {
      @events[old @events.size..].has(:claim_needed(controller, candidates))
    }
  }

  // However losses are counted, it never picks between two players, unless they had the two halves
  // of a keyboard.
  claim every player, seat in waiting {
    every other, other_seat in waiting {
      if is_new
          and player != other
          and seat.lost_main() is some(a)
          and other_seat.lost_main() is some(b) {
        @roster.is_missing(player)
          or not could_be(waiting, b, device)
          or (a.device == b.device and a.part != b.part)
      }
    }
  }

  // The menu stays with its owner, unless it was their device that had this id.
  claim if (old @roster).menu_owner is some(owner)
      and (old @roster).controller_of(owner)?.id != id {
    @roster.menu_owner == owner
  }

  // A new device's sticks have to be seen near their center before they can be pushed.
  claim if is_new {
    every (other, _) in @gestures.centered { other != id }
  }

  claim if is_new { @gestures.has_forgotten_just(id, old @gestures) }

  if @roster.device(id) == device { return }

  @disconnect(id)
  spec between = self
  @change((edit next) => next.connect(id, device))
  proof letting_go_twice(old self, between, self)
}

// Reports that a device has gone. It lets go of all that was pressed on it, and its player's place
// is kept, or it becomes their lost extra. If it has a second connection, that's then treated as a
// returning device.
pub fn Session.disconnect(edit self, id: DeviceId) {
  claim every (device, _), _ in @shares { device != id }
  claim @roster.device(id) is none and @gestures.has_forgotten_just(id, old @gestures)

  spec waiting = (old @roster).without(id)

  // It lets go of only its own share, unless another control changes hands on the way.
  claim every key, share in old @shares {
    @shares.get(key) == share
      or changes_hands(key, share, waiting)
      or changes_hands(key, share, @roster)
  }

  // Its players go missing, as `without` says, and any second connection is then matched.
  claim if (old @roster).successor(id) is some(second) {
    (old @roster).device(second) is some(device) and @roster.has_matched(waiting, second, device)
  } else {
    identical(@roster.seats, waiting.seats)
  }

  claim identical(@roster, (old @roster).after_handover(id))

  // No other player is affected, unless they lost a pad with this one's serial.
  claim @roster.spares_the_others(old @roster, id)

  // Nobody is left out of a question, unless it's the second connection's and its hints rule them
  // out.
  claim every controller, candidates in @roster.questions {
    if (old @roster).successor(id) == controller.id {
      @events[old @events.size..].has(:claim_needed(controller, candidates))
    } else {
      @roster.overlooks_nobody(old @roster, controller)
    }
  }

  // The menu stays with its owner, unless this was their device.
  claim if (old @roster).menu_owner is some(owner)
      and (old @roster).controller_of(owner)?.id != id {
    @roster.menu_owner == owner
  }

  // The game is told, and asked to pause.
  claim every player, _ in (old @roster).seats {
    if (old @roster).controller_of(player)?.id == id {
      tells_of_loss(@events[old @events.size..], player)
    }
  }

  claim if (old @roster).extras.get(id) is some(player) {
    tells_of_lost_extra(@events[old @events.size..], player, id)
  }

  claim every player: Player { @roster.seats.has(player) == (old @roster).seats.has(player) }

  successor = @roster.successor(id)
  @gestures.forget(id)
  @change((edit next) => next.disconnect(id))
  spec between = self

  // The first change deals with the loss.
  prove identical(@roster, waiting)
  prove successor is none or every controller, _ in @roster.questions { successor != controller.id }

  prove every player, _ in (old @roster).seats {
    if (old @roster).controller_of(player)?.id == id {
      tells_of_loss(@events[old @events.size..], player)
    }
  }

  prove if (old @roster).extras.get(id) is some(player) {
    tells_of_lost_extra(@events[old @events.size..], player, id)
  }

  // This is a change of its own, so that the game hears of the loss first.
  if successor is some(second) {
    @change((edit next) => next.match_returning(second))
    proof letting_go_twice(old self, between, self)
  }

  prove identical(@roster, (old @roster).after_handover(id))
}

// Reports raw input. It may be only the changes, or every control on every frame. Input from a
// device that isn't connected is ignored, since platforms deliver some after a disconnect.
pub fn Session.report(edit self, id: DeviceId, input: Input) {
  // A join or a switch always finds its controller free.
  claim never panics

  // Input goes to its control's owner and nobody else, as what their devices now add up to. Any
  // other that's sent was owed by a device that let go.
  claim every event in @events[old @events.size..] {
    if input_in(event) is some(heard) and recipient_of(event) is some(recipient) {
      (heard.control() == input.control()
          and is_addressed_for(event, @roster, id, input.control())
          and is_combined(@shares, recipient, heard))
        or is_owed(old @shares, event)
    }
  }

  // Whatever the game is told is down is recorded, so that it will be released.
  claim every event in @events[old @events.size..] {
    if input_in(event) is some(heard) and recipient_of(event) is some(recipient) {
      heard is :released(_) | :moved(_, 0) or has_share(@shares, recipient, heard)
    }
  }

  // Each change counts, apart from a press that was already down or has just joined. The owner
  // hears of it, unless another of their devices covers it.
  claim if @roster.recipient(id, input.control()) is some(recipient)
      and recipient is not :prompt(_)
      and @roster.seats.size == (old @roster).seats.size
      and not (input is :pressed(button) and (old @gestures.down).has((id, button)))
      and (old self).is_news(id, input) {
    not @is_news(id, input)
      and (@events[old @events.size..].has(events.delivery(recipient, input))
        or is_covered(@shares, id, recipient, input))
  }

  // While a question is open, its prompt hears each change on its controller, and no player hears
  // any.
  claim if (old @roster).controller_with(id, input.control()) is some(asked)
      and (old @roster).questions.has(asked) {
    is_repeat = input is :pressed(button) and (old @gestures.down).has((id, button))
    (every event in @events[old @events.size..] { event == :claim_input(asked, input) })
      and if (old self).is_news(id, input) and not is_repeat {
        @events[old @events.size..].has(:claim_input(asked, input))
      }
  }

  // An extra never joins or switches anyone, or raises a question.
  claim if (old @roster).extras.has(id) { identical(@roster, old @roster) }

  // A player's own controls only send changes.
  claim every event in @events[old @events.size..] {
    if input_in(event) is some(heard) and recipient_of(event) is some(recipient) {
      (old @roster).owner(id, input.control()) is none
        or (is_combined(@shares, recipient, heard)
          and not is_combined(old @shares, recipient, heard))
    }
  }

  // No other share is dropped, unless its control changes hands.
  claim every key, share in old @shares {
    key == (id, input.control()) or @shares.get(key) == share or changes_hands(key, share, @roster)
  }

  // A control that has been let go is ready for its next use.
  claim if input is :released(button) { not @gestures.down.has((id, button)) }
  claim if input is :released(_) | :moved(_, 0) { not @shares.has((id, input.control())) }

  // Only its own press makes a button count as down, so no other is dropped as a repeat.
  claim every (device, button) in @gestures.down {
    (old @gestures.down).has((device, button)) or (device == id and input == :pressed(button))
  }

  // Each control is remembered as it was last reported, whoever heard of it.
  claim if (old @roster).device(id) is none {
    identical(@gestures, old @gestures)
  } else {
    @gestures.has_recorded(id, input, old @gestures)
  }

  // Nothing is recorded that the game wasn't told, unless another device covers it, so no later
  // change is mistaken for old news.
  claim every key, share in @shares {
    (old @shares).get(key) == share
      or (key == (id, input.control())
        and share.input == input
        and (@events[old @events.size..].has(events.delivery(share.recipient, input))
          or is_covered(@shares, id, share.recipient, input)))
  }

  // Only a press adds anyone.
  claim every player, _ in @roster.seats { input is :pressed(_) or (old @roster).seats.has(player) }

  // Drift changes nothing about who holds what, and nor does a stick that's stuck far out.
  claim if input is :moved(axis, value) {
    identical(@roster, old @roster)
      or (is_pushed(axis, value, @roster.settings.push_threshold)
        and (old @gestures.centered).has((id, axis)))
  }

  // However far it goes, it takes nobody from a device on which they're pressing something.
  claim every _, seat in (old @roster).seats {
    if input is :moved(_, _)
        and seat.controller is some(held)
        and (old @gestures).is_pressed(held.id) {
      identical(@roster, old @roster)
    }
  }

  claim every extra, _ in (old @roster).extras {
    if input is :moved(_, _) and (old @gestures).is_pressed(extra) {
      identical(@roster, old @roster)
    }
  }

  // A stick only counts as centered once it has been reported under half of the threshold.
  claim every (device, axis) in @gestures.centered {
    (old @gestures.centered).has((device, axis))
      or (device == id
        and input is :moved(moved, value)
        and moved == axis
        and (axis is :other(_) or is_near_center(axis, value, @roster.settings.push_threshold)))
  }

  // Among several players, input never gives away a place, or moves anyone.
  claim if (old @roster).seats.size > 1 {
    every player, seat in (old @roster).seats { @roster.seats.get(player) == seat }
  }

  controller = @roster.controller_with(id, input.control()) else return

  gesture = @gestures.observe(id, input)
  if gesture is :repeat { return }

  prove @roster.is_connected(controller)
  prove if @roster.questions.has(controller) {
    @roster.recipient(id, input.control()) == :prompt(controller)
  }

  prove input is :pressed(_) or gesture is not :press(_)
  match @roster.meaning(controller, gesture) {
    :plain_input => @pass_on(id, input)
    // This is taken for drift. The push is spent, so its axis has to go under half again.
    :switch(player) if gesture is :push and @is_pressing_something(player) => {}
    :switch(player) => {
      // An axis only gets this far by a push.
      prove if input is :moved(axis, value) {
        is_pushed(axis, value, @roster.settings.push_threshold)
          and (old @gestures.centered).has((id, axis))
      }

      // The report is from another device, so theirs are pressing what they were before it.
      prove if @roster.controller_of(player) is some(held) and (old @gestures).is_pressed(held.id) {
        @gestures.is_pressed(held.id)
      }

      prove every extra, holder in @roster.extras {
        holder == player
          and extra != id
          and (old @gestures).is_pressed(extra) == @gestures.is_pressed(extra)
      }

      @assign(player, controller) catch e { panic("a switch was allowed, but {e}") }
      spec switched = self

      // Nothing was pressed on the new controller, so its input is as much news as it was before.
      prove not (old @shares).has((id, input.control())) and not @shares.has((id, input.control()))
      @pass_on(id, input)
      prove @events[old @events.size..]
        == switched.events[old @events.size..] + @events[switched.events.size..]
      prove every key, share in switched.shares { @shares.get(key) == share }
      prove every event in switched.events[old @events.size..] {
        if input_in(event) is some(heard) and recipient_of(event) is some(recipient) {
          heard is :released(_) | :moved(_, 0) or has_share(switched.shares, recipient, heard)
        }
      }
    }
    // These presses aren't passed on, or they would also pick the next screen's first item.
    :join => _ = @join(controller) catch e { panic("a press was admitted, but {e}") }
    :ask => {
      // No player is owed this press.
      prove @roster.owner(id, input.control()) is none
      @change((edit next) => next.ask_about_spare(controller))
    }
  }
}

// Releases everything on every device. Call it when the window loses focus, since the platform
// won't report the buttons that come up after that.
pub fn Session.release_all(edit self) {
  claim @shares.is_empty() and @gestures.down.is_empty() and @gestures.positions.is_empty()

  @gestures.forget_pressed()
  @events.append(shares.changes(@shares, Shares()))
  @shares.clear()
}

// Returns what has happened since the last call, oldest first.
pub fn Session.take_events(edit self) -> List<Event> {
  claim result == old @events and @events.is_empty() and identical(@shares, old @shares)

  replace(edit @events, [])
}

// Says which presses on a free controller add a player. A lone player switches devices by any
// other press, so close joining, or keep it to a few buttons, when the lobby is over.
pub fn Session.set_joining(edit self, joining: Joining) {
  @change((edit next) => next.set_joining(joining))
}

// Gives a free controller to a player, in place of any that they have. This suits a screen where
// players choose their controllers. For one that's held, see `swap`.
pub fn Session.assign(edit self, player: Player, controller: Controller) fails Refusal {
  claim if succeeds {
    @roster.controller_of(player) == controller
  } else {
    identical(self, old self)
  }

  claim @keeps_others(old self, player)

  @change((edit next) => next.assign(player, controller))
}

// Removes a player, and frees their number, their controller and their extras.
pub fn Session.leave(edit self, player: Player) fails Refusal {
  claim succeeds == (old @roster).seats.has(player)
  claim if succeeds { not @roster.seats.has(player) } else { identical(self, old self) }
  claim @keeps_others(old self, player)
  claim every id: DeviceId {
    holder = (old @roster).extras.get(id)
    @roster.extras.get(id) == if holder == player { none } else { holder }
  }

  @change((edit next) => next.leave(player))
}

// Gives a free gamepad to a player, present or missing, besides their main controller. Its input is
// then combined with that of their other devices. It replaces the lost extra of theirs that it's
// likeliest to be, if any.
pub fn Session.attach(edit self, player: Player, id: DeviceId) fails Refusal {
  claim succeeds == (old @roster).can_attach(player, id)
  claim if succeeds { @roster.extras.get(id) == player } else { identical(self, old self) }
  claim @roster.keeps_other_extras(old @roster, id)

  @change((edit next) => next.attach(player, id))
}

// Frees a device, if it's an extra.
pub fn Session.detach(edit self, id: DeviceId) {
  claim not @roster.extras.has(id) and @roster.keeps_other_extras(old @roster, id)

  @change((edit next) => next.detach(id))
}

// Stops waiting for a player's lost extras to come back.
pub fn Session.forget_lost_extras(edit self, player: Player) {
  claim @roster.lost_extras(player).is_empty() and @keeps_others(old self, player)

  @change((edit next) => next.forget_lost_extras(player))
}

// Says whose a controller is, though it needn't have a claim open. A pad is attached if that player
// is present, or if their likeliest lost device that it fits is an extra. Anything else is
// assigned.
pub fn Session.answer_claim(edit self, controller: Controller, player: Player) fails Refusal {
  spec before = old @roster

  // Any player may answer an open question, and the controller is then theirs.
  claim if before.questions.has(controller) and before.seats.has(player) { succeeds }
  claim if succeeds {
    @roster.holder(controller) == player and not @roster.questions.has(controller)
  } else {
    identical(self, old self)
  }

  claim @keeps_others(old self, player) and @roster.keeps_other_extras(before, controller.id)
  claim every id, holder in before.extras { @roster.extras.get(id) == holder }

  // A pad never takes the place of a main controller that's still there.
  claim if before.is_present(player) and before.device(controller.id)?.kind != :keyboard {
    @roster.keeps_mains(before)
  }

  // A device that comes back with unchanged hints takes its own place, and no other of its
  // player's.
  claim if succeeds
      and before.holder(controller) is none
      and before.device(controller.id) is some(device) {
    @roster.has_struck_off(before, player, device)
  }

  if @roster.would_be_extra(controller, player) {
    @attach(player, controller.id)
  } else {
    @assign(player, controller)
  }
}

// Adds a player on a free controller, even while joining is closed. This answers a claim with "I'm
// someone new".
pub fn Session.join(edit self, controller: Controller) -> Player fails Refusal {
  claim if succeeds {
    @roster.controller_of(result) == controller
      and not (old @roster).seats.has(result)
      and @roster.seats.size == (old @roster).seats.size + 1
      and @keeps_others(old self, result)
  } else {
    identical(self, old self)
  }

  @change((edit next) => next.join(controller))
}

// Ends a controller's claim, if it has one, and leaves it free. Its next press asks again.
pub fn Session.dismiss_claim(edit self, controller: Controller) {
  @change((edit next) => next.dismiss_question(controller))
}

// Gives each of two players the other's main controller, which corrects a wrong guess or a wrong
// answer to a claim. A missing player hands over the one that they were waiting for, and the other
// then waits for it. Each keeps their number, their extras and their lost extras.
pub fn Session.swap(edit self, a: Player, b: Player) fails Refusal {
  spec before = old @roster

  claim if before.seats.has(a) and before.seats.has(b) { succeeds } else { fails :no_such_player }
  claim if fails or a == b { identical(self, old self) }
  claim if succeeds { @roster.is_swap_of(before, a, b) }

  // No control comes to anyone else, or is taken from them, and none of the two players' goes free.
  claim every id: DeviceId {
    every control: Control {
      was = before.owner(id, control)
      now = @roster.owner(id, control)
      now == was or (was == a and now == b) or (was == b and now == a)
    }
  }

  // Neither controller is left with a share.
  claim every (id, control), _ in @shares {
    if succeeds and a != b and not before.extras.has(id) {
      before.owner(id, control) != a and before.owner(id, control) != b
    }
  }

  // The game is told if either goes missing, and asked to pause.
  claim every player, _ in before.seats {
    if before.is_present(player) and @roster.is_missing(player) {
      tells_of_loss(@events[old @events.size..], player)
    }
  }

  // Whichever of them is missing can answer every prompt that was up.
  claim every controller, _ in before.questions {
    every player in [a, b] {
      if succeeds and a != b and @roster.is_missing(player) {
        @roster.questions.get(controller) is some(candidates) and candidates.has(player)
      }
    }
  }

  @change((edit next) => next.swap(a, b))

  // What's still pressed has the owner that it had.
  prove every key, share in @shares { (old @shares).get(key) == share }
  prove every (id, control), _ in @shares {
    @roster.recipient(id, control) == before.recipient(id, control)
  }

  prove every (id, control), _ in @shares {
    @roster.owner(id, control) == before.owner(id, control)
  }
}

// Opens the shared menu for a player, whose input then comes as `menu_input`. If they're missing
// or have left, now or later, it passes to the first player who is present. A menu that's already
// open keeps its owner, so the first of two requests in one frame wins.
pub fn Session.open_menu(edit self, player: Player) {
  claim @roster.is_menu_open
  claim if not (old @roster).is_menu_open and @roster.is_present(player) {
    @roster.menu_owner == player
  }

  @change((edit next) => next.open_menu(player))
}

// Closes the shared menu. Its owner's axes are then sent again as `input`, where they were last
// reported, since the platform may not report them until they move. Buttons need a fresh press.
pub fn Session.close_menu(edit self) {
  claim not @roster.is_menu_open

  // Apart from releases, it sends just the farthest last position of each of the owner's axes.
  claim every event in @events[old @events.size..] {
    input_in(event) is none
      or is_owed(old @shares, event)
      or any (id, axis), value in @gestures.positions {
        event is :input(player, input)
          and input == :moved(axis, value)
          and (old @roster).menu_owner == player
          and @roster.owner(id, :axis(axis)) == player
          and not is_outweighed(@shares, :game(player), input)
      }
  }

  // Each position is recorded, so that it will be released, and sent unless another is farther.
  claim every (id, axis), value in @gestures.positions {
    if (old @roster).menu_owner is some(player) and @roster.owner(id, :axis(axis)) == player {
      (@events[old @events.size..].has(:input(player, :moved(axis, value)))
          or is_outweighed(@shares, :game(player), :moved(axis, value)))
        and @shares.get((id, :axis(axis)))?.input == :moved(axis, value)
    }
  }

  // Nothing else is recorded that the game wasn't told.
  claim every key, share in @shares {
    (old @shares).get(key) == share
      or @events[old @events.size..].has(events.delivery(share.recipient, share.input))
      or (key.1 is :axis(axis)
        and @gestures.positions.get((key.0, axis)) is some(value)
        and share.input == :moved(axis, value)
        and is_outweighed(@shares, share.recipient, share.input))
  }

  owner = @roster.menu_owner
  @change((edit next) => next.close_menu())
  player = owner else return

  prove every _, share in @shares { share.recipient != :game(player) }
  resumed = @with_axes_of(player)
  @events.append(shares.changes(@shares, resumed))
  @shares = resumed
}

// The players, in order.
pub fn Session.players(self) -> List<Player> { @roster.players() }

// The players whose device has gone, in order. Most games stay paused until there are none.
pub fn Session.missing_players(self) -> List<Player> { @roster.missing_players() }

// A player's main controller, or none if they're missing or there's no such player.
pub fn Session.controller_of(self, player: Player) -> Controller? { @roster.controller_of(player) }

// A player's extras, in the order they were attached.
pub fn Session.extras_of(self, player: Player) -> List<DeviceId> { @roster.extras_of(player) }

// A player's extras that have disconnected and haven't been replaced, earliest first.
pub fn Session.lost_extras_of(self, player: Player) -> List<Device> {
  @roster.lost_extras(player).map(loss => loss.device)
}

// Which button pictures to show a player, or none if there's no such player.
pub fn Session.style(self, player: Player) -> Style? { @roster.style(player) }

// The player that a physical control belongs to.
pub fn Session.owner(self, id: DeviceId, control: Control) -> Player? { @roster.owner(id, control) }

// The connected controllers that nobody holds.
pub fn Session.free_controllers(self) -> List<Controller> { @roster.free_controllers() }

// The claims that are waiting for an answer, each with the players that it may be for.
pub fn Session.claims(self) -> Map<Controller, List<Player>> { @roster.questions }

pub fn Session.is_menu_open(self) -> Bool { @roster.is_menu_open }

// The player who drives the shared menu. It's none if the menu is closed or nobody is present.
pub fn Session.menu_owner(self) -> Player? { @roster.menu_owner }
