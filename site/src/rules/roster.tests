test "a bird that's been trodden on goes round, and becomes the far end of the bridge" {
  var roster = Roster()
  expect roster.duty(0) == :plank(:weaver, 0)
  roster.release(:weaver)
  expect roster.duty(0) == :flying(:weaver, 7)
  expect roster.duty(1) == :plank(:weaver, 0)
  expect roster.duty(14) == :plank(:cowherd, 0)
  for _ in 0..8 { roster.land(:weaver) }
  expect roster.duty(0) == :plank(:weaver, 13)
}

test "the crews take turns to give up a bird, and to get one back" {
  var roster = Roster()
  expect not roster.recall_one()
  for _ in 0..3 { expect roster.rest_one() }
  expect roster.resting == [13, 27, 12]
  expect roster.duty(27) == :resting(1)
  expect roster.recall_one()
  expect roster.duty(12) == :flying(:weaver, 5)
  expect roster.at_work() == 26
}

test "planks can't rest until they've been trodden on, and ten birds never can" {
  var roster = Roster()
  while roster.rest_one() {}
  expect roster.at_work() == 18
  for lover in Lover.all {
    for _ in 0..5 { roster.release(lover) }
  }

  while roster.rest_one() {}
  expect roster.at_work() == 10
}

test "a chosen bird can leave from the middle of the queue, but not from the bridge" {
  var roster = Roster()
  expect not roster.rest(6) and roster == Roster()
  expect roster.rest(22) and roster.rest(9) and not roster.rest(9)
  expect roster.resting == [22, 9] and roster.duty(10) == :flying(:weaver, 2)
}
