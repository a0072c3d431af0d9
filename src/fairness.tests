import ./pretend { Pretend }

// Evens out loads that all arrive together, and returns their weights. Each is given as its room
// and the weights of its packages.
fn evened(packed: [(Kg, List<Kg>)]) -> List<Kg> {
  names = packed.map(((_, weights)) => weights.map(weight => "routine {weight}").join(", "))
  var case =
    Pretend.of(List.filled_by(packed.size, at => (packed[at].0, names[at][..])), days_apart: 0)
  even_out(case.order, edit case.draft.loads, :routine_goods)
  case.draft.loads.map(load => load.cargo.weight(case.order))
}

test "no trade leaves two loads further apart than they were" {
  // Moving 4 kg would take the shares from 80% and 68% to 40% and 78%.
  expect evened([(10, [4, 4]), (40, [27])]) == [8, 27]
}

test "a trade may overshoot if that brings two loads closer, but never overloads anyone" {
  // The shares go from 40% and 5% to 28% and 40%.
  expect evened([(30, [4, 4, 4]), (10, [0.5])]) == [8.5, 4]
  expect evened([(33, [11, 11, 11]), (11, [0.5])]) == [22.5, 11]
  expect evened([(33, [11, 11, 11]), (10.999, [0.5])]) == [33, 0.5]
}

test "several packages are traded for several if no simpler trade helps" {
  expect evened([(25, [10, 10]), (25, [4, 4, 4, 4])]) == [18, 18]
  expect evened([(25, [5, 5, 5, 5]), (25, [9, 9])]) == [19, 19]
  expect evened([(40, [9, 9, 9, 9]), (40, [5.5, 5.5, 5.5, 5.5, 5.5, 5.5])]) == [34.5, 34.5]
}
