// What a game is told.
import ./devices { Control, Controller, DeviceId, Input, Style }
import ./roster { Recipient, Roster }
import ./seats { Player }

pub type PauseReason = disconnected | pause_button

pub type Event =
  | input(Player, Input)
  | menu_input(Player, Input)  // In place of `input`, from the owner of the shared menu.
  | joined(Player)
  | left(Player)
  | missing(Player)               // Their device has gone, and their place is kept.
  | returned(Player)              // They were missing, and have a controller again.
  | switched(Player)              // They moved from one controller to another.
  | style_changed(Player, Style)  // This also follows `joined`.
  | extra_attached(Player, DeviceId)
  | extra_detached(Player, DeviceId)
  | extra_lost(Player, DeviceId)  // It has disconnected, which doesn't make them missing.
  | pause_requested(Player, PauseReason)
  | menu_owner_changed(Player?)
  // Ask which of these players has this controller. The likeliest is first. It comes again
  // whenever the list changes.
  | claim_needed(Controller, List<Player>)
  | claim_input(Controller, Input)  // For the prompt that asks.
  | claim_ended(Controller)

// Other packages can't print a variant that holds a list without this.
pub Event is Shown {
  fn text(self) -> Text {
    match self {
      :input(player, input) => "player {player}: {input}"
      :menu_input(player, input) => "player {player} in the menu: {input}"
      :joined(player) => "player {player} joined"
      :left(player) => "player {player} left"
      :missing(player) => "player {player} is missing"
      :returned(player) => "player {player} returned"
      :switched(player) => "player {player} switched controllers"
      :style_changed(player, style) => "player {player} has the style {style}"
      :extra_attached(player, id) => "player {player} has device {Int(id)} as an extra"
      :extra_detached(player, id) => "player {player} no longer has device {Int(id)} as an extra"
      :extra_lost(player, id) => "player {player} lost their extra, device {Int(id)}"
      :pause_requested(player, reason) => "player {player} needs a pause: {reason}"
      :menu_owner_changed(some(player)) => "player {player} owns the menu"
      :menu_owner_changed(none) => "nobody owns the menu"
      :claim_needed(controller, players) => "{describe(controller)} may be for players {players}"
      :claim_input(controller, input) => "{describe(controller)} at its prompt: {input}"
      :claim_ended(controller) => "{describe(controller)} no longer needs a claim"
    }
  }
}

fn describe(controller: Controller) -> Text { "device {Int(controller.id)} ({controller.part})" }

pub fn delivery(recipient: Recipient, input: Input) -> Event {
  claim input_in(result) == input and recipient_of(result) == recipient

  match recipient {
    :game(player) => :input(player, input)
    :menu(player) => :menu_input(player, input)
    :prompt(controller) => :claim_input(controller, input)
  }
}

// The events that describe a change. They come from comparing the two rosters, so that no way of
// changing one can forget to report it.
pub fn changes(before: Roster, after: Roster) -> List<Event> {
  claim every event in result { input_in(event) is none }
  claim tells_of(result, before, after)
  claim if identical(before, after) { result.is_empty() }

  var events =
    seat_changes(before, after) + extra_changes(before, after) + question_changes(before, after)
  if before.menu_owner != after.menu_owner { events.push(:menu_owner_changed(after.menu_owner)) }
  events
}

fn seat_changes(before: Roster, after: Roster) -> List<Event> {
  claim every event in result { input_in(event) is none }
  claim every player, _ in after.seats {
    if before.is_present(player) and after.is_missing(player) { tells_of_loss(result, player) }
  }

  claim if identical(before, after) { result.is_empty() }

  var events = List<Event>()
  for player in before.players() {
    if not after.seats.has(player) { events.push(:left(player)) }
  }

  players = after.players()
  for done, player in players {
    invariant not identical(before, after) or events.is_empty()
    invariant every earlier in players[..done] {
      if before.is_present(earlier) and after.is_missing(earlier) { tells_of_loss(events, earlier) }
    }

    if before.seats.get(player) is some(was) {
      match (was.controller, after.controller_of(player)) {
        (some(_), none) => {
          events.push(:missing(player))
          events.push(:pause_requested(player, :disconnected))
        }
        (none, some(_)) => events.push(:returned(player))
        (earlier, now) => if earlier != now { events.push(:switched(player)) }
      }
    } else {
      events.push(:joined(player))
    }

    if after.style(player) is some(style) and before.style(player) != style {
      events.push(:style_changed(player, style))
    }
  }

  events
}

fn extra_changes(before: Roster, after: Roster) -> List<Event> {
  claim every event in result { input_in(event) is none }
  claim every id, player in before.extras {
    if after.device(id) is none and after.seats.has(player) {
      tells_of_lost_extra(result, player, id)
    }
  }

  var events = List<Event>(), gone = 0
  for id, player in before.extras {
    if after.extras.has(id) { continue }

    // A player who leaves gives up their extras without an event for each.
    gone += 1
    if not after.seats.has(player) { continue }

    if after.device(id) is none {
      events.push(:extra_lost(player, id))
      events.push(:pause_requested(player, :disconnected))
    } else {
      events.push(:extra_detached(player, id))
    }
  }

  // If none is new, this saves looking each one up again.
  if after.extras.size == before.extras.size - gone { return events }

  for id, player in after.extras {
    if not before.extras.has(id) { events.push(:extra_attached(player, id)) }
  }

  events
}

fn question_changes(before: Roster, after: Roster) -> List<Event> {
  claim every event in result { input_in(event) is none }
  claim every controller, candidates in after.questions {
    before.questions.get(controller) == candidates
      or result.has(:claim_needed(controller, candidates))
  }

  var events = List<Event>()
  for controller, _ in before.questions {
    if not after.questions.has(controller) { events.push(:claim_ended(controller)) }
  }

  for controller, candidates in after.questions {
    if before.questions.get(controller) != candidates {
      events.push(:claim_needed(controller, candidates))
    }
  }

  events
}

pub spec fn input_in(event: Event) -> Input? {
  match event {
    :input(_, input) | :menu_input(_, input) | :claim_input(_, input) => input
    else => none
  }
}

pub spec fn recipient_of(event: Event) -> Recipient? {
  match event {
    :input(player, _) => :game(player)
    :menu_input(player, _) => :menu(player)
    :claim_input(controller, _) => :prompt(controller)
    else => none
  }
}

// Whether an event is labeled as a physical control's input should be: with its owner, and for the
// menu just if they drive it. A control that's nobody's can only drive its own question's prompt.
pub spec fn is_addressed_for(event: Event, roster: Roster, id: DeviceId, control: Control) -> Bool {
  owner = roster.owner(id, control)
  match event {
    :input(player, _) => owner == player and roster.menu_owner != player
    :menu_input(player, _) => owner == player and roster.menu_owner == player
    :claim_input(controller, _) => owner is none
      and roster.controller_with(id, control) == controller
      and roster.questions.has(controller)
    else => false
  }
}

// Whether events tell of each player who has gone missing, each extra that's lost, and each
// question that's new or changed.
pub spec fn tells_of(events: [Event], before: Roster, after: Roster) -> Bool {
  (every player, _ in after.seats {
    if before.is_present(player) and after.is_missing(player) { tells_of_loss(events, player) }
  })
    and (every id, player in before.extras {
      if after.device(id) is none and after.seats.has(player) {
        tells_of_lost_extra(events, player, id)
      }
    })
    and every controller, candidates in after.questions {
      before.questions.get(controller) == candidates
        or events.has(:claim_needed(controller, candidates))
    }
}

pub spec fn tells_of_loss(events: [Event], player: Player) -> Bool {
  events.has(:missing(player)) and events.has(:pause_requested(player, :disconnected))
}

pub spec fn tells_of_lost_extra(events: [Event], player: Player, id: DeviceId) -> Bool {
  events.has(:extra_lost(player, id)) and events.has(:pause_requested(player, :disconnected))
}

// Whatever is sent to a control's recipient is labeled with its owner. That covers the releases.
pub proof fn delivery_is_labeled(roster: Roster, id: DeviceId, control: Control, input: Input) {
  claim if roster.recipient(id, control) is some(recipient) {
    is_addressed_for(delivery(recipient, input), roster, id, control)
  } else {
    roster.owner(id, control) is none
  }
}
