// What a game is told.
import ./devices { Input }
import ./roster { Player, Roster }

pub type Event = input(Player, Input) | joined(Player) | left(Player)

// The events that describe a change. They come from comparing the two rosters, so that no way of
// changing one can forget to report it.
pub fn changes(before: Roster, after: Roster) -> List<Event> {
  var events = List<Event>()
  for player in before.players() {
    if not after.seats.has(player) { events.push(:left(player)) }
  }

  for player in after.players() {
    if not before.seats.has(player) { events.push(:joined(player)) }
  }

  events
}
