// Assigns controllers and keyboard halves to local players.
//
// Tell a Session what the platform reports, and read its events once a frame. It uses no clock and
// no port, so the same calls always give the same events.
//
// This file has every public call, in the order of README.md's table. A game can skip the lines
// that begin with `claim`, `spec`, `proof` or `prove`, which never run. Each `claim` is a proved
// statement, and names the rule in README.md's "What's proved" that it backs. Their terms are in
// src/session/*_rules.stet, and the claims that cover all the calls are in src/session/state.stet.
//
// The claim in `answer_claim` and other names is something else: the question "Who are you?", which
// a game asks of whoever has a controller. Comments call it a question.

pub module

part src/session/state, src/session/workings, proofs/session
part src/session/connection_rules, src/session/report_rules, src/session/request_rules

import ./src/devices
import ./src/events {
  input_in, is_addressed_for, recipient_of, tells_of, tells_of_loss, tells_of_lost_extra,
}
import ./src/gestures { Gestures, is_near_center, is_pushed }
import ./src/roster { Recipient, Roster }
import ./src/seats
import ./src/settings
import ./src/shares {
  Share, Shares, has_share, is_combined, is_covered, is_outweighed, is_owed, only_lets_go,
  releases_the_rest, spares_what_is_pressed, tells_changes,
}

// What the platform reports.
pub type Axis = devices.Axis
pub type Button = devices.Button
pub type Control = devices.Control
pub type Device = devices.Device
pub type DeviceId = devices.DeviceId
pub type Family = devices.Family
pub type Input = devices.Input
pub type Kind = devices.Kind

// What the game chooses.
pub type Joining = roster.Joining
pub type Settings = settings.Settings
pub type Threshold = gestures.Threshold

// What the game is told.
pub type Controller = devices.Controller
pub type Event = events.Event
pub type Part = devices.Part
pub type PauseReason = events.PauseReason
pub type Player = seats.Player
pub type Refusal = roster.Refusal
pub type Style = devices.Style

// Starts with no devices and no players, and lets any button join.
pub fn Session.new(settings: Settings = Settings {}) -> Session {
  claim identical(result.roster.settings, settings)  // Ownership, Drift

  roster = Roster.new(settings)
  Session {
    after_loss: proof_only(roster),
    after_handover: proof_only(roster),
    roster,
    gestures: Gestures.new(settings.push_threshold),
    shares: Map(),
    events: [],
  }
}

// Reports a device, including one that was there when the game started. If it can only be one
// player's lost controller or extra, they get it back. If it could be several players', a question
// is asked. Hints that have changed since it was lost can mislead. A second connection of a pad
// that a player holds stays free until the first one goes.
//
// Reporting it again changes nothing, and a different device under the same id means that the first
// has disconnected.
pub fn Session.connect(edit self, id: DeviceId, device: Device) {
  spec is_repeat = (old @roster).device(id) == device

  claim if is_repeat { identical(self, old self) }                       // Places
  claim is_repeat or @has_disconnected(old self, id)                     // Places
  claim @roster.has_players_of(old @roster)                              // Places
  claim @drops_no_other_share(old self)                                  // Nothing slips
  claim is_repeat or @has_forgotten(old self, id)                        // Drift
  claim is_repeat or @roster.has_placed(@after_handover, id, device)     // Returning devices
  claim is_repeat or @roster.never_guesses(@after_handover, id, device)  // Returning devices
  claim is_repeat or @roster.honors_hints(@after_handover, id, device)   // Unchanged hints
  claim is_repeat or @roster.honors_serial(@after_handover, id, device)  // Cables
  claim is_repeat or @asks_about(old self, id)                           // Asking
  claim is_repeat or @takes_no_extra(old self, id)                       // Extras
  claim @roster.keeps_menu_owner(old @roster, id)                        // Menus

  if @roster.device(id) == device { return }

  @disconnect(id)
  spec between = self
  @change((edit next) => next.connect(id, device))
  proof letting_go_twice(old self, between, self)
  proof asking_twice(old @roster, between.roster, @roster, id)
}

// Reports that a device has gone. It lets go of all that was pressed on it, and its player's place
// is kept, or it becomes their lost extra. If it has a second connection, that's then treated as a
// returning device.
pub fn Session.disconnect(edit self, id: DeviceId) {
  claim @has_disconnected(old self, id)            // Places, Cables, Extras
  claim identical(@roster, @after_handover)        // Places, Cables, Extras
  claim @roster.has_players_of(old @roster)        // Places
  claim @tells_of_losses(old self, id)             // Places, Extras
  claim @has_let_go_of(id)                         // Nothing sticks
  claim @drops_no_other_share(old self)            // Nothing slips
  claim @has_forgotten(old self, id)               // Drift
  claim @asks_after_handover(old self, id)         // Asking
  claim @roster.keeps_menu_owner(old @roster, id)  // Menus

  successor = @roster.successor(id)
  @gestures.forget(id)
  @change((edit next) => next.disconnect(id))
  @after_loss = proof_only(@roster)
  spec between = self

  // This is a change of its own, so that the game hears of the loss first.
  if successor is some(second) {
    @change((edit next) => next.match_returning(second))
    proof letting_go_twice(old self, between, self)
  }

  @after_handover = proof_only(@roster)
  proof roster.handover_harms_nobody(old @roster, @after_loss, @roster, id)
}

// Reports raw input. It may be only the changes, or every control on every frame. Input from a
// device that isn't connected is ignored, since platforms deliver some after a disconnect.
pub fn Session.report(edit self, id: DeviceId, input: Input) {
  claim @moves_nobody_among_several(old self)            // Places
  claim @labels_input(old self, id, input)               // Input
  claim @passes_on_each_change(old self, id, input)      // Input
  claim @sends_only_changes(old self, id, input)         // Input
  claim @records_only_what_is_sent(old self, id, input)  // Input
  claim @remembers_the_report(old self, id, input)       // Input, Drift
  claim @will_release(old self, id, input)               // Nothing sticks
  claim @keeps_other_shares(old self, id, input)         // Nothing slips
  claim @ignores_drift(old self, id, input)              // Drift
  claim @spares_a_busy_player(old self, input)           // Drift
  claim @centers_only_near_0(old self, id, input)        // Drift
  claim @feeds_an_open_prompt(old self, id, input)       // Asking
  claim @only_plays_on_an_extra(old self, id)            // Extras
  claim never panics                                     // No clashes

  controller = @roster.controller_with(id, input.control()) else return
  gesture = @gestures.observe(id, input)
  if gesture is :repeat { return }

  match @roster.meaning(controller, gesture) {
    :plain_input => @pass_on(id, input)
    // This is taken for drift. The push is spent, so its axis has to go under half again.
    :switch(player) if gesture is :push and @is_pressing_something(player) => {}
    :switch(player) => {
      @assign(player, controller) catch e { panic("a switch was allowed, but {e}") }
      spec switched = self
      @pass_on(id, input)
      proof passing_on_after_a_switch(old self, switched, self, (id, input.control()))
    }
    // These presses aren't passed on, or they would also pick the next screen's first item.
    :join => _ = @join(controller) catch e { panic("a press was admitted, but {e}") }
    :ask => @change((edit next) => next.ask_about_spare(controller))
  }
}

// Releases everything on every device. Call it when the window loses focus, since the platform
// won't report the buttons that come up after that.
pub fn Session.release_all(edit self) {
  claim @shares.is_empty()                                            // Nothing sticks
  claim @gestures.down.is_empty() and @gestures.positions.is_empty()  // Nothing sticks

  @gestures.forget_pressed()
  @events.append(shares.changes(@shares, Shares()))
  @shares.clear()
}

// Returns what has happened since the last call, oldest first.
pub fn Session.take_events(edit self) -> List<Event> {
  claim result == old @events and @events.is_empty()  // Input
  claim identical(@shares, old @shares)               // Nothing slips

  replace(edit @events, [])
}

// Says which presses on a free controller add a player. A lone player switches devices by any
// other press, so close joining, or keep it to a few buttons, when the lobby is over.
pub fn Session.set_joining(edit self, joining: Joining) {
  @change((edit next) => next.set_joining(joining))
}

// Gives a free controller to a player, in place of any that they have. This suits a screen where
// players choose their controllers. For one that's held, see `swap`.
pub fn Session.assign(edit self, player: Player, controller: Controller) fails Refusal {
  claim if succeeds { @roster.controller_of(player) == controller }  // Places
  claim if fails { identical(self, old self) }                       // Places
  claim @keeps_others(old self, player)                              // Places

  @change((edit next) => next.assign(player, controller))
}

// Removes a player, and frees their number, their controller and their extras.
pub fn Session.leave(edit self, player: Player) fails Refusal {
  claim succeeds == (old @roster).seats.has(player)    // Places
  claim if succeeds { not @roster.seats.has(player) }  // Places
  claim if fails { identical(self, old self) }         // Places
  claim @keeps_others(old self, player)                // Places
  claim @frees_just_extras_of(old self, player)        // Extras

  @change((edit next) => next.leave(player))
}

// Gives a free gamepad to a player, present or missing, besides their main controller. Its input is
// then combined with that of their other devices. It replaces the lost extra of theirs that it's
// likeliest to be, if any.
pub fn Session.attach(edit self, player: Player, id: DeviceId) fails Refusal {
  claim if fails { identical(self, old self) }            // Places
  claim succeeds == (old @roster).can_attach(player, id)  // Extras
  claim if succeeds { @roster.extras.get(id) == player }  // Extras
  claim @roster.keeps_other_extras(old @roster, id)       // Extras

  @change((edit next) => next.attach(player, id))
}

// Frees a device, if it's an extra.
pub fn Session.detach(edit self, id: DeviceId) {
  claim not @roster.extras.has(id) and @roster.keeps_other_extras(old @roster, id)  // Extras

  @change((edit next) => next.detach(id))
}

// Stops waiting for a player's lost extras to come back.
pub fn Session.forget_lost_extras(edit self, player: Player) {
  claim @roster.lost_extras(player).is_empty() and @keeps_others(old self, player)  // Extras

  @change((edit next) => next.forget_lost_extras(player))
}

// Says whose a controller is, though it needn't have a question open. A pad is attached if that
// player is present, or if their likeliest lost device that it fits is an extra. Anything else is
// assigned.
pub fn Session.answer_claim(edit self, controller: Controller, player: Player) fails Refusal {
  claim if fails { identical(self, old self) }                      // Places
  claim @keeps_others(old self, player)                             // Places
  claim if succeeds { @strikes_off(old self, controller, player) }  // Unchanged hints
  claim if (old self).is_answer(controller, player) { succeeds }    // Answering
  claim if succeeds { @has_answered(controller, player) }           // Answering
  claim @keeps_a_present_main(old self, controller, player)         // Answering
  claim @adds_just_this_extra(old self, controller.id)              // Extras

  if @roster.would_be_extra(controller, player) {
    @attach(player, controller.id)
  } else {
    @assign(player, controller)
    proof assigning_strikes_off(old self, self, controller, player)
  }
}

// Adds a player on a free controller, even while joining is closed. This answers a question with
// "I'm someone new".
pub fn Session.join(edit self, controller: Controller) -> Player fails Refusal {
  claim if succeeds { @has_added(old self, result, controller) }  // Places
  claim if fails { identical(self, old self) }                    // Places

  @change((edit next) => next.join(controller))
}

// Ends a controller's question, if it has one, and leaves it free. Its next press asks again.
pub fn Session.dismiss_claim(edit self, controller: Controller) {
  @change((edit next) => next.dismiss_question(controller))
}

// Gives each of two players the other's main controller, which corrects a wrong guess or a wrong
// answer to a question. A missing player hands over the one that they were waiting for, and the
// other then waits for it. Each keeps their number, their extras and their lost extras.
pub fn Session.swap(edit self, a: Player, b: Player) fails Refusal {
  spec are_players = (old @roster).seats.has(a) and (old @roster).seats.has(b)

  claim if are_players { succeeds } else { fails :no_such_player }    // Swapping
  claim if fails or a == b { identical(self, old self) }              // Swapping
  claim if succeeds { @roster.is_swap_of(old @roster, a, b) }         // Swapping
  claim @trades_only_between(old self, a, b)                          // Swapping
  claim @tells_who_went_missing(old self)                             // Swapping
  claim if succeeds and a != b { @lets_both_go(old self, a, b) }      // Swapping
  claim if succeeds and a != b { @asks_the_missing(old self, a, b) }  // Swapping

  @change((edit next) => next.swap(a, b))
  proof kept_shares_keep_their_owners(old self, self)
}

// Opens the shared menu for a player, whose input then comes as `menu_input`. If they're missing
// or have left, now or later, it passes to the first player who is present. A menu that's already
// open keeps its owner, so the first of two requests in one frame wins.
pub fn Session.open_menu(edit self, player: Player) {
  spec can_take_it = not (old @roster).is_menu_open and (old @roster).is_present(player)

  claim @roster.is_menu_open                             // Menus
  claim if can_take_it { @roster.menu_owner == player }  // Menus

  @change((edit next) => next.open_menu(player))
}

// Closes the shared menu. Its owner's axes are then sent again as `input`, where they were last
// reported, since the platform may not report them until they move. Buttons need a fresh press.
pub fn Session.close_menu(edit self) {
  claim @sends_only_last_positions(old self)     // Input
  claim @resumes_each_axis(old self)             // Input, Nothing sticks
  claim @records_only_what_is_resumed(old self)  // Input
  claim not @roster.is_menu_open                 // Menus

  owner = @roster.menu_owner
  @change((edit next) => next.close_menu())
  player = owner else return

  prove every _, share in @shares { share.recipient != :game(player) }
  resumed = @with_axes_of(player)
  @events.append(shares.changes(@shares, resumed))
  @shares = resumed
}

// The players, in order.
pub fn Session.players(self) -> List<Player> { @roster.players() }

// The players whose device has gone, in order. Most games stay paused until there are none.
pub fn Session.missing_players(self) -> List<Player> { @roster.missing_players() }

// A player's main controller, or none if they're missing or there's no such player.
pub fn Session.controller_of(self, player: Player) -> Controller? { @roster.controller_of(player) }

// A player's extras, in the order they were attached.
pub fn Session.extras_of(self, player: Player) -> List<DeviceId> { @roster.extras_of(player) }

// A player's extras that have disconnected and haven't been replaced, earliest first.
pub fn Session.lost_extras_of(self, player: Player) -> List<Device> {
  @roster.lost_extras(player).map(loss => loss.device)
}

// Which button pictures to show a player, or none if there's no such player.
pub fn Session.style(self, player: Player) -> Style? { @roster.style(player) }

// The player that a physical control belongs to.
pub fn Session.owner(self, id: DeviceId, control: Control) -> Player? { @roster.owner(id, control) }

// The connected controllers that nobody holds.
pub fn Session.free_controllers(self) -> List<Controller> { @roster.free_controllers() }

// The questions that are waiting for an answer, each with the players that it may be for.
pub fn Session.claims(self) -> Map<Controller, List<Player>> { @roster.questions }

pub fn Session.is_menu_open(self) -> Bool { @roster.is_menu_open }

// The player who drives the shared menu. It's none if the menu is closed or nobody is present.
pub fn Session.menu_owner(self) -> Player? { @roster.menu_owner }
