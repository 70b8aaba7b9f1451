// Two players trade their main controllers.
part of roster

// A missing player hands over their loss, so the other waits for that controller in their place.
pub fn Roster.swap(edit self, a: Player, b: Player) fails Refusal {
  claim if (old @seats).has(a) and (old @seats).has(b) { succeeds } else { fails :no_such_player }
  claim if fails or a == b { identical(self, old self) }
  claim if succeeds { @is_swap_of(old self, a, b) }
  claim if old @menu_owner is some(owner) and @is_present(owner) { @menu_owner == owner }
  claim every asked, _ in @questions { @overlooks_nobody(old self, asked) }
  claim every asked, _ in old @questions {
    every player in [a, b] {
      if succeeds and a != b and @is_missing(player) { is_named(@questions, asked, player) }
    }
  }

  claim if succeeds and a != b { @trades_controls(old self, a, b) }

  if not @seats.has(a) or not @seats.has(b) { fail :no_such_player }
  if a == b { return }

  losers = [a, b].filter(player => @is_missing(if player == a { b } else { a }))
  @change_seats((edit seats) => trade_mains(edit seats, a, b), losers)
  proof swapping_trades_controls(old self, self, a, b)
}

fn trade_mains(edit seats: Seats, a: Player, b: Player) {
  (seats[a], seats[b]) = (seats[a].with_main_of(seats[b]), seats[b].with_main_of(seats[a]))
}

// Whether two players each have the other's main controller, and nobody else is affected.
pub spec fn Roster.is_swap_of(self, before: Roster, a: Player, b: Player) -> Bool {
  @has_main_of(a, before, b) and @has_main_of(b, before, a) and every other: Player {
    other == a or other == b or @seats.get(other) == before.seats.get(other)
  }
}

spec fn Roster.has_main_of(self, player: Player, before: Roster, giver: Player) -> Bool {
  @seats.get(player) is some(seat)
    and before.seats.get(giver) is some(given)
    and seat.has_main_of(given)
}

// Whether each of two players has the controls that the other had, apart from their extras', and
// every other control's owner is as before.
pub spec fn Roster.trades_controls(self, before: Roster, a: Player, b: Player) -> Bool {
  every id: DeviceId {
    every control: Control {
      was = before.owner(id, control)
      @owner(id, control) == if before.extras.has(id) { was } else { traded(was, a, b) }
    }
  }
}

spec fn traded(player: Player?, a: Player, b: Player) -> Player? {
  if player == a { b } else if player == b { a } else { player }
}

// A free half goes along with the other, since a swap changes none of the exceptions.
proof fn swapping_trades_controls(before: Roster, after: Roster, a: Player, b: Player) {
  require after.is_swap_of(before, a, b), before.seats.has(a), before.seats.has(b)
  require after.seats.size == before.seats.size, identical(after.extras, before.extras)
  require identical(after.devices, before.devices), identical(after.settings, before.settings)
  require after.joining == before.joining
  require every asked, _ in before.questions {
    after.questions.has(asked) or before.is_anyone_missing()
  }

  require every asked, _ in after.questions { before.questions.has(asked) }

  claim after.trades_controls(before, a, b)

  prove after.is_anyone_missing() == before.is_anyone_missing()
  prove after.admits_any_button() == before.admits_any_button()
  prove every controller: Controller {
    was = before.holder(controller)
    after.holder(controller)
      == if before.extras.has(controller.id) { was } else { traded(was, a, b) }
  }

  prove every controller: Controller {
    was = before.owner_of(controller)
    after.owner_of(controller)
      == if before.extras.has(controller.id) { was } else { traded(was, a, b) }
  }
}
