import ./pretend { Pretend }

const boxes = "Blue | 2 | 4 | 7 | 96; Flask | 2 | 1 | 3 | 96"

// Offers a package to loads that arrive a day apart, and returns what each then has.
fn after_offering(
  package: Str,
  packed: [(Kg, Str)],
  rests_moved_above: Kg = 0,
  kinds: Str = boxes,
) -> List<Text> {
  var case =
    Pretend.of(packed, left_behind: package, boxes: kinds, rests_moved_above: rests_moved_above)
  went = give_way(case.order, edit case.draft)
  expect went == case.draft.unsent.is_empty()
  case.contents()
}

test "routine goods give way before soon ones, and what still fits stays" {
  expect after_offering("urgent 5", [(11, "Blue: soon 7"), (11, "Blue: routine 3, routine 1")])
    == ["Blue: soon 7", "Blue: urgent 5, routine 1"]
  expect after_offering("urgent 2", [(11, "Blue: soon 3, soon 4"), (11, "Blue: soon 7")])
    == ["Blue: urgent 2, soon 4", "Blue: soon 7"]
}

test "nothing gives way to goods that are no more urgent, or that the porter can't carry" {
  expect after_offering("soon 5", [(11, "Blue: soon 3, routine 1")]) == ["Blue: soon 3, routine 1"]
  expect after_offering("soon 5", [(8.999, "Blue: routine 3")]) == ["Blue: routine 3"]
  expect after_offering("soon 5", [(9, "Blue: routine 3")]) == ["Blue: soon 5"]
}

test "goods in the load's other boxes give way too, and an empty box stays behind" {
  expect after_offering("soon 5", [(11, "Flask: routine 3; Blue: urgent 2")])
    == ["Blue: urgent 2, soon 5"]
}

test "a spare box may take the place of one that's too small, if it lasts" {
  (hours, expected) = each((24, "Blue: soon 5"), (23, "Flask: routine 3"))
  kinds = boxes.replace("7 | 96", "7 | {hours}")
  expect after_offering("soon 5", [(9, "Flask: routine 3")], kinds: kinds) == [expected]
}

test "a load keeps one package that needs its moved rests, unless the new one does" {
  (package, rests_moved_above, expected) = each<(Str, Kg, Str)>(
    ("urgent 2", 9, "Blue: routine 6, routine 1"),
    ("urgent 2", 6, "Blue: routine 6, routine 1"),
    ("urgent 2", 5.999, "Blue: urgent 2, routine 1"),
  )
  expect after_offering(package, [(11, "Blue: routine 6, routine 1")], rests_moved_above)
    == [expected]
  expect after_offering("urgent 2", [(11, "Blue: routine 3, soon 4")], rests_moved_above: 7)
    == ["Blue: soon 4, urgent 2"]
  expect after_offering("urgent 2", [(11, "Blue: soon 3, soon 4")], rests_moved_above: 6)
    == ["Blue: urgent 2, soon 3"]
}
