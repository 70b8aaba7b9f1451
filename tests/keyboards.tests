import controllers { Event, Player, Session, Settings }
import ../keys
import ./helpers {
  board, heard, joins, keyboard, left_half, left_key, pad_1, pad_2, pad_3, plug, right_half,
  right_key, sony_pad, tap, two_players, unplug, with_players,
}

test "two players share a keyboard" {
  var session = with_players(0)
  expect tap(edit session, board, right_key) == joins(1, :keyboard(:right_half))
  expect tap(edit session, board, left_key) == joins(2, :keyboard(:left_half))
  expect session.controller_of(2) == left_half

  session.report(board, :pressed(left_key))
  session.report(board, :pressed(right_key))
  expect session.take_events() == [:input(2, :pressed(left_key)), :input(1, :pressed(right_key))]

  expect unplug(edit session, [board])[..2]
    == [:input(2, :released(left_key)), :input(1, :released(right_key))]
  expect session.missing_players() == [1, 2]
}

test "the halves meet between T and Y" {
  var session = with_players(0)
  _ = tap(edit session, board, left_key)
  _ = tap(edit session, board, right_key)
  expect session.owner(board, :button(:key(keys.letter(each('t', 'g', 'b', 'a'))))) == 1
  expect session.owner(board, :button(:key(keys.letter(each('y', 'h', 'n', 'l'))))) == 2
  expect session.owner(board, :button(:key(keys.space))) == 1
  expect session.owner(board, :button(:key(keys.enter))) == 2
}

test "the left half is just the keys that a left hand covers" {
  expect keys.left_half.sorted() == [
    4, 5, 6, 7, 8, 9, 10, 20, 21, 22, 23, 25, 26, 27, 29,  // A to G, Q to T, V to X, and Z
    30, 31, 32, 33, 34,  // 1 to 5
    41, 43, 44, 53, 57,  // Escape, Tab, Space, the backtick and Caps Lock
    58, 59, 60, 61, 62,  // F1 to F5
    100, 224, 225, 226, 227,  // The key beside an ISO left Shift, and the left modifiers
  ]
}

test "each half has a key that asks to pause" {
  var session = with_players(0)
  _ = tap(edit session, board, left_key)
  _ = tap(edit session, board, right_key)
  (key, player): (keys.Key, Player) = each((keys.escape, 1), (keys.pause, 2))
  expect tap(edit session, board, :key(key)).has(:pause_requested(player, :pause_button))
}

test "letters have their USB numbers" {
  expect (keys.letter('a'), keys.letter('w'), keys.letter('z')) == (4, 26, 29)
}

test "a game can draw the line elsewhere" {
  var session = with_players(0, Settings { left_keys: [keys.up_arrow] })
  _ = tap(edit session, board, :key(keys.up_arrow))
  expect session.controller_of(1)?.part == :left_half
  expect session.owner(board, :button(left_key)) is none
}

test "a keyboard that isn't split has one player" {
  var session = with_players(1, Settings { split_keyboards: false })
  expect tap(edit session, board, left_key) == joins(2, :keyboard(:whole))
  expect tap(edit session, board, right_key)
    == [:input(2, :pressed(right_key)), :input(2, :released(right_key))]
}

test "a claim on a lone player's other half keeps its keys until it ends" {
  var session = two_players([(1, sony_pad(model: "pedals"))])
  session.connect(board, keyboard)
  _ = unplug(edit session, [pad_1, pad_2, pad_3])
  expect tap(edit session, board, left_key) == [:claim_needed(left_half, [1, 2])]
  expect tap(edit session, board, right_key) == [:claim_needed(right_half, [1, 2])]
  session.assign(1, left_half)
  _ = session.take_events()

  session.leave(2)
  expect session.take_events() == [:left(2), :claim_needed(right_half, [1])]
  expect tap(edit session, board, right_key) == [
    :claim_input(right_half, :pressed(right_key)),
    :claim_input(right_half, :released(right_key)),
  ]

  session.dismiss_claim(right_half)
  expect session.take_events() == [:style_changed(1, :keyboard(:whole)), :claim_ended(right_half)]
  expect tap(edit session, board, right_key)
    == [:input(1, :pressed(right_key)), :input(1, :released(right_key))]
}

// Player 1 has joined by the space bar, and pad 1 is free.
fn on_the_space_bar() -> Session {
  var session = Session.new()
  session.connect(board, keyboard)
  session.connect(pad_1, sony_pad())
  _ = tap(edit session, board, :key(keys.space))
  session
}

test "a keyboard player keeps the arrows when a friend joins on a pad, until one joins on them" {
  var session = on_the_space_bar()
  session.set_joining(:only([:start, :key(keys.enter)]))
  _ = session.take_events()
  expect heard(edit session, board, :pressed(right_key)) == [:input(1, :pressed(right_key))]
  expect tap(edit session, pad_1, :start) == joins(2, :gamepad(:playstation))
  expect heard(edit session, board, :released(right_key)) == [:input(1, :released(right_key))]
  expect heard(edit session, board, :pressed(right_key)) == [:input(1, :pressed(right_key))]

  expect tap(edit session, board, :key(keys.enter)) == [
    :input(1, :released(right_key)),
    :style_changed(1, :keyboard(:left_half)),
    :joined(3),
    :style_changed(3, :keyboard(:right_half)),
  ]
}

test "a keyboard player's free half is a spare while someone is missing" {
  var session = on_the_space_bar()
  _ = tap(edit session, pad_1)
  session.set_joining(:closed)
  expect session.take_events() == [:style_changed(1, :keyboard(:whole))]
  expect heard(edit session, board, :pressed(right_key)) == [:input(1, :pressed(right_key))]

  expect unplug(edit session, [pad_1]) == [
    :input(1, :released(right_key)),
    :style_changed(1, :keyboard(:left_half)),
    :missing(2),
    :pause_requested(2, :disconnected),
  ]

  session.report(board, :released(right_key))
  expect tap(edit session, board, right_key) == [:claim_needed(right_half, [2])]
  expect plug(edit session, pad_1, sony_pad())
    == [:style_changed(1, :keyboard(:whole)), :returned(2), :claim_ended(right_half)]
  expect heard(edit session, board, :pressed(right_key)) == [:input(1, :pressed(right_key))]
}

// Player 2 is on pad 1, joining is closed, and player 1 is pressing a key on their free half.
fn steering() -> Session {
  var session = on_the_space_bar()
  _ = tap(edit session, pad_1)
  session.set_joining(:closed)
  _ = heard(edit session, board, :pressed(right_key))
  session
}

const loses_the_arrows: List<Event> = [
  :input(1, :released(right_key)),
  :style_changed(1, :keyboard(:left_half)),
]

test "the game can give out a half that's playing for the other half's player" {
  var session = steering()
  expect session.free_controllers() == [right_half]
  session.assign(2, right_half)
  expect session.take_events()
    == loses_the_arrows + [:switched(2), :style_changed(2, :keyboard(:right_half))]
}

test "a free half is nobody's while any button would add a player" {
  var session = steering()
  session.set_joining(:any_button)
  expect session.take_events() == loses_the_arrows

  for id in [pad_2, pad_3] {
    session.connect(id, sony_pad())
    _ = tap(edit session, id)
  }

  expect session.owner(board, :button(right_key)) == 1  // The session is full.
}

test "a free half goes along with the other in a swap" {
  var session = steering()
  session.swap(1, 2)
  expect session.take_events()[0] == :input(1, :released(right_key))
  expect session.owner(board, :button(right_key)) == 2 and session.style(2) == :keyboard(:whole)
}

test "a missing player is shown the whole keyboard only if they're alone" {
  var session = steering()
  session.disconnect(board)
  expect session.style(1) == :keyboard(:left_half)
  session.leave(2)
  expect session.style(1) == :keyboard(:whole)
}
