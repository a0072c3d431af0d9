// Road - Bridge - Camp - Hospital, with a side path from Bridge to Farm.
const valley = """
  [terms]
  road end | Road
  hospital | hospital
  [stages]
  from     | to     | food | max kg
  Road     | Bridge | yes  |
  Hospital | Camp   | no   | 22.5
  bridge   | Camp   | no   |
  Farm     | Bridge | yes  |
  """

fn read_trail(text: Str) -> Trail {
  sheet = Sheet.read(text, ["terms", "stages", "lodges"])
  Trail.read(sheet, sheet.settings("terms", ["road end", "hospital"]))
}

fn Trail.id(self, name: Str) -> PlaceId { find_place(@places, name) else panic("no such place") }

fn way(from: Str, to: Str) -> Text {
  trail = read_trail(valley)
  trail.path(trail.id(from), trail.id(to)).map(step => trail.name(step.to)).join(" ")
}

test "a path goes up, down or along a side path" {
  expect way("Road", "Hospital") == "Bridge Camp Hospital"
  expect way("Hospital", "Road") == "Camp Bridge Road"
  expect way("Farm", "Road") == "Bridge Road"
  expect way("Camp", "Farm") == "Bridge Farm"
  expect way("Farm", "Farm") == ""
}

test "each step of a path takes the stage between its two places" {
  trail = read_trail(valley)
  from = PlaceId(each(0..5))
  to = PlaceId(each(0..5))
  var place = from
  for step in trail.path(from, to) {
    expect trail.stages[step.stage].joins(place, step.to)
    place = step.to
  }

  expect place == to
}

test "a lodge may or may not sell food" {
  trail = read_trail("{valley}\n[lodges]\nplace | beds | food\nBridge | 4 | yes\nCamp | 2 | no")
  expect trail.sells_food(trail.id("Bridge"))
  expect trail.has_lodge(trail.id("Camp")) and not trail.sells_food(trail.id("Camp"))
  expect not trail.has_lodge(trail.id("Farm")) and not trail.sells_food(trail.id("Farm"))
}

test "a loop, a stage on its own and a misspelled place are refused" {
  expect read_trail(
    "{valley}\n{each("Farm | Camp", "Camp | Bridge", "Farm | Farm")} | no |"
  ) fails Mistake { message: "this stage makes a loop in the trail", .. }
  expect read_trail("{valley}\nBrige | Mill | no |") fails Mistake {
    line: 10,
    message: "there's no way from this stage to the hospital",
  }

  expect read_trail(valley.replace("| hospital", "| Clinic")) fails Mistake {
    line: 3,
    message: `hospital "Clinic": no stage leads there`,
  }

  expect read_trail(valley.replace("| hospital", "| Road")) fails Mistake { line: 3, .. }
}

test "a place has one lodge, with at least one bed" {
  lodges = "{valley}\n[lodges]\nplace | beds | food\nCamp | 2 | no"
  expect read_trail("{lodges}\n{each("Camp | 1", "Farm | 0", "Mill | 1")} | no") fails Mistake {
    line: 13,
    ..,
  }
}
