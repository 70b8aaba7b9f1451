import controllers { Controller, Settings }
import ../keys
import ./helpers { board, joins, left_key, right_key, tap, with_players }

test "two players share a keyboard" {
  var session = with_players(0)
  expect tap(edit session, board, right_key) == joins(1, :keyboard(:right_half))
  expect tap(edit session, board, left_key) == joins(2, :keyboard(:left_half))
  expect session.controller_of(2) == Controller { id: board, part: :left_half }

  session.report(board, :pressed(left_key))
  session.report(board, :pressed(right_key))
  expect session.take_events() == [:input(2, :pressed(left_key)), :input(1, :pressed(right_key))]

  session.disconnect(board)
  expect session.take_events()[..2]
    == [:input(2, :released(left_key)), :input(1, :released(right_key))]
  expect session.missing_players() == [1, 2]
}

test "the halves meet between T and Y" {
  var session = with_players(0)
  _ = tap(edit session, board, left_key)
  _ = tap(edit session, board, right_key)
  expect session.owner(board, :button(:key(keys.letter(each('t', 'g', 'b', 'a'))))) == 1
  expect session.owner(board, :button(:key(keys.letter(each('y', 'h', 'n', 'l'))))) == 2
  expect session.owner(board, :button(:key(keys.space))) == 1
  expect session.owner(board, :button(:key(keys.enter))) == 2
}

test "letters have their USB numbers" {
  expect (keys.letter('a'), keys.letter('w'), keys.letter('z')) == (4, 26, 29)
}

test "a game can draw the line elsewhere" {
  var session = with_players(0, Settings { left_keys: [keys.up_arrow] })
  _ = tap(edit session, board, :key(keys.up_arrow))
  expect session.controller_of(1)?.part == :left_half
  expect session.owner(board, :button(left_key)) is none
}

test "a keyboard that isn't split has one player" {
  var session = with_players(1, Settings { split_keyboards: false })
  expect tap(edit session, board, left_key) == joins(2, :keyboard(:whole))
  expect tap(edit session, board, right_key)
    == [:input(2, :pressed(right_key)), :input(2, :released(right_key))]
}
