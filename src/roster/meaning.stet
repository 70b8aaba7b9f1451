// What a gesture on a free controller does: it joins, switches a lone player or raises a question.
part of roster

// Which presses on a free controller add a player.
pub type Joining = any_button | only(List<Button>) | closed

// What a gesture does.
pub type Meaning = plain_input | join | ask | switch(Player)

pub fn Roster.set_joining(edit self, take joining: Joining) { @joining = joining }

pub fn Roster.meaning(self, controller: Controller, gesture: Gesture) -> Meaning {
  proved require @is_connected(controller)

  claim result is :plain_input or every _, seat in @seats { seat.controller != controller }
  claim result is :plain_input or not @extras.has(controller.id)
  claim result is :plain_input
    or gesture is :press(_)
    or (gesture is :push and result is :switch(_))
  claim result is :plain_input or not @questions.has(controller)
  claim if result is :ask { @is_anyone_missing() }
  claim if result is :join { @seats.size < @settings.max_players }
  claim if result is :switch(player) {
    @seats.has(player) and @seats.size == 1 and @controller_of(player)?.id != controller.id
  }

  if gesture is :repeat | :incidental { return :plain_input }
  if @holder(controller) is not none or @questions.has(controller) { return :plain_input }

  // While someone is missing it may be them, so a press never simply joins.
  is_anyone_missing = @is_anyone_missing()
  if gesture is :press(button) and @admits(button) {
    return if is_anyone_missing { :ask } else { :join }
  }

  if @lone_player() is some(player) and @owner_of(controller) is none { return :switch(player) }
  if gesture is :press(_) and is_anyone_missing { :ask } else { :plain_input }
}

// The only player, unless any other controller is there for a second player to join on.
fn Roster.lone_player(self) -> Player? {
  if @seats.size != 1 or @admits_any_button() { return none }
  @seats.key_at(0)
}

fn Roster.admits_any_button(self) -> Bool { @joining is :any_button and @has_room() }

fn Roster.admits(self, button: Button) -> Bool {
  @has_room() and match @joining {
    :any_button => true
    :only(buttons) => buttons.has(button)
    :closed => false
  }
}
