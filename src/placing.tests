import ./pretend { Pretend }

// Offers an unchilled package to loads that arrive a day apart, and returns what each then has.
fn offer_unchilled(package: Str, packed: [(Kg, Str)], rests_moved_above: Kg = 0) -> List<Text> {
  var case = Pretend.of(packed, left_behind: package, rests_moved_above: rests_moved_above)
  lot = case.draft.unsent[0].lot
  _ = displace_for_unchilled(case.order, edit case.draft, lot)
  case.contents()
}

test "unchilled goods use spare room first, to the last gram, and in the load that arrives first" {
  expect offer_unchilled("urgent 5", [(8.999, "routine 4"), (9, "routine 4"), (9, "routine 1")])
    == ["routine 4", "routine 4, urgent 5", "routine 1"]
}

test "loose routine goods give way before soon ones, and what still fits stays" {
  expect offer_unchilled("urgent 5", [(9, "soon 9"), (9, "routine 6, routine 3")])
    == ["soon 9", "routine 3, urgent 5"]
  expect offer_unchilled("urgent 5", [(11, "routine 3, soon 4, soon 3, routine 1")])
    == ["routine 1, soon 4, urgent 5"]
}

test "no loose goods give way to ones that are no more urgent" {
  expect offer_unchilled("soon 5", [(9, "soon 5, routine 4"), (9, "urgent 5")])
    == ["routine 4, soon 5", "urgent 5"]
}

test "a load keeps one loose package that needs its moved rests, unless the new one does" {
  expect offer_unchilled("urgent 2", [(9, "routine 5, routine 4")], rests_moved_above: 3)
    == ["routine 4, urgent 2"]
  expect offer_unchilled("urgent 3", [(9, "routine 9")], rests_moved_above: 3) == ["routine 9"]
  expect offer_unchilled("urgent 3.001", [(9, "routine 9")], rests_moved_above: 3)
    == ["urgent 3.001"]
}

test "a loose package that's kept for its rests is listed ahead of the new one" {
  var case = Pretend.of([(9, "routine 5, routine 4")], "urgent 2", rests_moved_above: 3)
  expect displace_for_unchilled(case.order, edit case.draft, case.draft.unsent[0].lot)
  expect case.draft.loads[0].cargo.loose.map(lot => case.order.items[lot.item].weight) == [4, 2]
}

const boxes = "Blue | 2 | 4 | 7 | 96; Flask | 2 | 1 | 3 | 96"

// Offers a chilled package to loads that arrive a day apart, and returns what each then has.
fn offer_chilled(
  package: Str,
  packed: [(Kg, Str)],
  rests_moved_above: Kg = 0,
  kinds: Str = boxes,
) -> List<Text> {
  var case =
    Pretend.of(packed, left_behind: package, boxes: kinds, rests_moved_above: rests_moved_above)
  went = displace_for_chilled(case.order, edit case.draft)
  expect went == case.draft.unsent.is_empty()
  case.contents()
}

test "chilled routine goods give way before soon ones, and what still fits stays" {
  expect offer_chilled("urgent 5", [(11, "Blue: soon 7"), (11, "Blue: routine 3, routine 1")])
    == ["Blue: soon 7", "Blue: urgent 5, routine 1"]
  expect offer_chilled("urgent 2", [(11, "Blue: soon 3, soon 4"), (11, "Blue: soon 7")])
    == ["Blue: urgent 2, soon 4", "Blue: soon 7"]
}

test "no chilled goods give way to ones that are no more urgent, or that the porter can't carry" {
  expect offer_chilled("soon 5", [(11, "Blue: soon 3, routine 1")]) == ["Blue: soon 3, routine 1"]
  expect offer_chilled("soon 5", [(8.999, "Blue: routine 3")]) == ["Blue: routine 3"]
  expect offer_chilled("soon 5", [(9, "Blue: routine 3")]) == ["Blue: soon 5"]
}

test "chilled goods in any of a load's boxes give way, and an empty box stays behind" {
  expect offer_chilled("soon 5", [(11, "Flask: routine 3; Blue: urgent 2")])
    == ["Blue: urgent 2, soon 5"]
}

test "a spare box may take the place of one that's too small, if it lasts" {
  (hours, expected) = each((24, "Blue: soon 5"), (23, "Flask: routine 3"))
  kinds = boxes.replace("7 | 96", "7 | {hours}")
  expect offer_chilled("soon 5", [(9, "Flask: routine 3")], kinds: kinds) == [expected]
}

test "a load keeps one chilled package that needs its moved rests, unless the new one does" {
  (package, rests_moved_above, expected) = each<(Str, Kg, Str)>(
    ("urgent 2", 9, "Blue: routine 6, routine 1"),
    ("urgent 2", 6, "Blue: routine 6, routine 1"),
    ("urgent 2", 5.999, "Blue: urgent 2, routine 1"),
  )
  expect offer_chilled(package, [(11, "Blue: routine 6, routine 1")], rests_moved_above)
    == [expected]
  expect offer_chilled("urgent 2", [(11, "Blue: routine 3, soon 4")], rests_moved_above: 7)
    == ["Blue: soon 4, urgent 2"]
  expect offer_chilled("urgent 2", [(11, "Blue: soon 3, soon 4")], rests_moved_above: 6)
    == ["Blue: urgent 2, soon 3"]
}
