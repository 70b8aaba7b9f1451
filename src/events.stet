// What a game is told.
import ./devices { Input }
import ./roster { Player, Roster }

pub type PauseReason = disconnected

pub type Event =
  | input(Player, Input)
  | joined(Player)
  | left(Player)
  | missing(Player)  // Their device has gone, and their place is kept.
  | pause_requested(Player, PauseReason)

// The events that describe a change. They come from comparing the two rosters, so that no way of
// changing one can forget to report it.
pub fn changes(before: Roster, after: Roster) -> List<Event> {
  var events = List<Event>()
  for player in before.players() {
    if not after.seats.has(player) { events.push(:left(player)) }
  }

  for player in after.players() {
    if not before.seats.has(player) {
      events.push(:joined(player))
    } else if before.is_present(player) and after.is_missing(player) {
      events.push(:missing(player))
      events.push(:pause_requested(player, :disconnected))
    }
  }

  events
}
