// Each device in turn presses one of these for player 1.
fn pressing(inputs: [Input]) -> Shares {
  var shares = Shares()
  for index, input in inputs {
    shares[(DeviceId(index), input.control())] = Share { recipient: :game(1), input }
  }

  shares
}

test "a button that two devices press is sent once, and released when both have let go" {
  one = pressing([:pressed(:south)])
  both = pressing([:pressed(:south), :pressed(:south)])
  expect changes(Shares(), both) == [:input(1, :pressed(:south))]
  expect changes(one, both) == [] and changes(both, one) == []
  expect changes(both, Shares()) == [:input(1, :released(:south))]
}

test "an axis has the value farthest from 0, and the positive one on a tie" {
  (winner, loser): (i16, i16) = each((5, 4), (-5, 4), (5, -4), (5, -5), (-32768, 32767), (7, 7))
  var inputs: List<Input> = [:moved(:left_x, winner), :moved(:left_x, loser)]
  if each(true, false) { inputs.reverse() }
  expect changes(Shares(), pressing(inputs)) == [:input(1, :moved(:left_x, winner))]
}

test "two players' shares aren't added up" {
  mine = pressing([:pressed(:south)])
  var ours = copy mine
  ours[(DeviceId(1), :button(:south))] = Share { recipient: :game(2), input: :pressed(:south) }
  expect changes(ours, mine) == [:input(2, :released(:south))]
}
