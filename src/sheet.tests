fn goods(text: Str) -> List<Row> { Sheet.read(text, ["goods"]).rows("goods", ["item", "kg"]) }

fn cell(text: Str) -> Row { goods("[goods]\nitem | kg\nRice | {text}")[0] }

test "columns are found by name, whatever their order and case" {
  rows = goods("\u{feff}# March\r\n[ Goods ]\r\nKG | Item\r\n\r\n 2.5\t| Gloves, size 7 \r\n")
  expect rows.size == 1 and rows[0].line == 5
  expect rows[0].text("item") == "Gloves, size 7" and rows[0].weight("kg") == 2.5
}

test "a name that starts with # or [ is still a row" {
  rows = goods("[goods]\nkg | item\n# 1 | Rice\n#1 | Blades\n[2 | Salt]")
  expect rows.map(row => row.line) == [4, 5]
}

test "a table that's missing or empty has no rows" {
  expect goods("").is_empty() and goods("[goods]").is_empty() and goods("[goods]\nitem").is_empty()
}

test "a mistake in the layout names its line" {
  expect goods("item | kg") fails Mistake { line: 1, message: "expected a [heading] first" }
  expect goods("[gods]") fails Mistake {
    line: 1,
    message: `unknown table "gods" (expected one of: goods)`,
  }

  expect goods("[goods]\n[goods]") fails Mistake {
    line: 2,
    message: `the table "goods" is given twice`,
  }

  expect goods("[goods]\nitem | kilos") fails Mistake { line: 2, .. }
  expect goods("[goods]\nitem | Item") fails Mistake { line: 2, .. }
  expect goods("[goods]\nitem | kg\nRice") fails Mistake {
    line: 3,
    message: "expected 2 cells, but found 1",
  }

  expect goods("[goods]\nitem\nRi\u{1b}ce") fails Mistake { line: 3, .. }
}

test "a cell has to hold what its column needs" {
  expect cell("").text("kg") fails Mistake { line: 3, message: "kg: this is missing" }
  expect cell(each("-1", "10000.001", "0.0005", "2 kg", "1,5")).weight("kg") fails Mistake { .. }
  expect cell(each("-1", "10000000.01", "0.005")).price("kg") fails Mistake { .. }
  expect cell(each("0", "1.5", "1000001")).count("kg", at_least: 1) fails Mistake { .. }
  expect cell("maybe").yes_or_no("kg") fails Mistake {
    line: 3,
    message: `kg "maybe": expected yes or no`,
  }
}

test "the ends of each range are accepted" {
  expect cell("0").weight("kg") == 0 and cell("10000").weight("kg") == 10_000
  expect cell("10000000").price("kg") == 10_000_000
  expect cell("1000000").count("kg", at_least: 1) == 1_000_000
  expect cell("Yes").yes_or_no("kg") and not cell("no").yes_or_no("kg")
}

fn terms(text: Str) -> Row {
  Sheet.read(text, ["terms"]).settings("terms", ["wage", "ration"])
}

test "each setting keeps its own line" {
  row = terms("[terms]\nWage | 1500\nration | lots")
  expect row.price("wage") == 1500
  expect row.weight("ration") fails Mistake { line: 3, .. }
  expect terms("") fails Mistake { line: none, message: "[terms] is missing" }
  expect terms("[terms]\nwage | 1\nwage | 2") fails Mistake { line: 3, .. }
  expect terms("[terms]\nwage 1") fails Mistake { line: 2, .. }
}
