import ./pretend { Pretend }

// Brings goods forward among loads that arrive a day apart, and returns what each then has.
fn expedited(packed: [(Kg, Str)]) -> List<Text> {
  var case = Pretend.of(packed)
  _ = bring_forward(case.order, edit case.draft.loads)
  case.contents()
}

test "spare room is used before anything is delayed, to the last gram" {
  expect expedited([(9, "routine 4"), (9, "soon 5, routine 1")])
    == ["routine 4, soon 5", "routine 1"]
  expect expedited([(8.999, "routine 4"), (9, "soon 5, routine 1")])
    == ["soon 5", "routine 1, routine 4"]
}

test "one package goes for several, even if they're of two urgencies" {
  expect expedited([(9, "soon 4, routine 5"), (9, "urgent 9")]) == ["urgent 9", "routine 5, soon 4"]
}

test "nothing is delayed for goods that are no more urgent" {
  expect expedited([(9, "soon 4"), (9, "soon 9")]) == ["soon 4", "soon 9"]
  expect expedited([(9, "urgent 4"), (9, "soon 9")]) == ["urgent 4", "soon 9"]
}

test "routine goods give way before soon ones" {
  expect expedited([(9, "soon 4, routine 5"), (5, "urgent 4")]) == ["soon 4, urgent 4", "routine 5"]
}

test "no load is emptied, so its last package goes only for another" {
  expect expedited([(20, "urgent 4"), (9, "urgent 5")]) == ["urgent 4", "urgent 5"]
  expect expedited([(20, "urgent 4, routine 1"), (9, "urgent 5")])
    == ["urgent 4, urgent 5", "routine 1"]
}

test "urgent goods have first call, though the soon ones would gain more days" {
  // If the soon package went first, the urgent one's porter couldn't take it in exchange.
  expect expedited([(9, "routine 5"), (5, "urgent 5"), (9, "soon 9")])
    == ["urgent 5", "routine 5", "soon 9"]
}

test "an urgent package has first call even if it can only go along with a soon one" {
  expect expedited([(9, "routine 8"), (8, "urgent 4, soon 4"), (9, "soon 9")])
    == ["soon 4, urgent 4", "routine 8", "soon 9"]
  expect expedited([(9, "routine 9"), (18, "urgent 4, soon 4, soon 9")])
    == ["soon 4, urgent 4", "routine 9, soon 9"]
}
