import controllers { Button, DeviceId, Event, Session, Settings }

pub const pad_a = DeviceId(10)
pub const pad_b = DeviceId(20)
pub const pad_c = DeviceId(30)

// Presses and releases a button, and returns all the events that were waiting.
pub fn tap(edit session: Session, id: DeviceId, button: Button = :south) -> List<Event> {
  session.report(id, :pressed(button))
  session.report(id, :released(button))
  session.take_events()
}

// A session with three pads connected, of which the first few have joined.
pub fn with_players(count: Int, settings: Settings = Settings {}) -> Session {
  var session = Session.new(settings)
  for index, id in [pad_a, pad_b, pad_c] {
    session.connect(id)
    if index < count { _ = tap(edit session, id) }
  }

  session
}
