import ./pretend { Pretend }
import ./units { Kg }

// Squeezes a package into loads that arrive a day apart, and returns what each then has.
fn squeezed(package: Str, packed: [(Kg, Str)], rests_moved_above: Kg = 0) -> List<Text> {
  var case = Pretend.of(packed, left_behind: package, rests_moved_above: rests_moved_above)
  lot = case.draft.unsent[0].lot
  _ = squeeze_in(case.order, edit case.draft.loads, lot)
  case.contents()
}

test "spare room is used first, to the last gram, and in the load that arrives first" {
  expect squeezed("urgent 5", [(8.999, "routine 4"), (9, "routine 4"), (9, "routine 1")])
    == ["routine 4", "routine 4, urgent 5", "routine 1"]
}

test "routine goods give way before soon ones, and what still fits stays" {
  expect squeezed("urgent 5", [(9, "soon 9"), (9, "routine 6, routine 3")])
    == ["soon 9", "routine 3, urgent 5"]
  expect squeezed("urgent 5", [(11, "routine 3, soon 4, soon 3, routine 1")])
    == ["routine 1, soon 4, urgent 5"]
}

test "nothing gives way to goods that are no more urgent" {
  expect squeezed("soon 5", [(9, "soon 5, routine 4"), (9, "urgent 5")])
    == ["routine 4, soon 5", "urgent 5"]
}

test "a load keeps one package that needs its moved rests, unless the new one does" {
  expect squeezed("urgent 2", [(9, "routine 5, routine 4")], rests_moved_above: 3)
    == ["routine 4, urgent 2"]
  expect squeezed("urgent 3", [(9, "routine 9")], rests_moved_above: 3) == ["routine 9"]
  expect squeezed("urgent 3.001", [(9, "routine 9")], rests_moved_above: 3) == ["urgent 3.001"]
}
