// Each device in turn holds one of these for player 1.
fn holding(inputs: [Input]) -> Holds {
  var holds = Holds()
  for index, input in inputs {
    holds[(DeviceId(index), input.control())] = Hold { recipient: :game(1), input }
  }

  holds
}

test "a button that two devices hold is pressed once, and released when both have let go" {
  one = holding([:pressed(:south)])
  both = holding([:pressed(:south), :pressed(:south)])
  expect changes(Holds(), both) == [:input(1, :pressed(:south))]
  expect changes(one, both) == [] and changes(both, one) == []
  expect changes(both, Holds()) == [:input(1, :released(:south))]
}

test "an axis has the value farthest from 0, and the positive one on a tie" {
  (winner, loser): (i16, i16) = each((5, 4), (-5, 4), (5, -4), (5, -5), (-32768, 32767), (7, 7))
  var inputs: List<Input> = [:moved(:left_x, winner), :moved(:left_x, loser)]
  if each(true, false) { inputs.reverse() }
  expect changes(Holds(), holding(inputs)) == [:input(1, :moved(:left_x, winner))]
}

test "two players' holds aren't added up" {
  mine = holding([:pressed(:south)])
  var ours = copy mine
  ours[(DeviceId(1), :button(:south))] = Hold { recipient: :game(2), input: :pressed(:south) }
  expect changes(ours, mine) == [:input(2, :released(:south))]
}
