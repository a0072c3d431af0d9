// These tests run the real main on a simulated machine.
import tasks
import server/scenarios { CommandResult, run_command, start_command }
import ./valley { extras_text, valley_text }

const readme: [u8] = embed "../README.md"
const small: [u8] = embed "../examples/small.txt"
const spring: [u8] = embed "../examples/spring.txt"
const calendar: [u8] = embed "../examples/calendar.txt"
const extras: [u8] = embed "../examples/extras.txt"
const spring_plan: [u8] = embed "../examples/spring-plan.txt"

// Each order NAME.txt with no mistake has its whole plan in NAME-plan.txt.
const cases = embed "../test/cases/"

fn with_tool(scene: fn()) {
  scenarios.run(main, autostart: false, files: [("order", rice_order())], scene)
}

fn rice_order() -> Text {
  valley_text("Ang | Road | 30 | 4", "Rice | 2 | 10 | routine | no")
}

fn as_shown_in_readme(text: Str) -> Text {
  text.lines().map(line => if line.is_empty() { "\n" } else { "    {line}\n" }).join("")
}

test "the small order and its plan are just as README.md shows them" with scenarios {
  with_tool(() => {
    result = run_command("-", input: small.utf8_lossy())
    expect result.exit_code == 0 and result.stdout.starts_with("SUMMARY")
    expect readme.contains("\n\n{as_shown_in_readme(small.utf8_lossy())}\n")
    expect readme.contains("\n\n{as_shown_in_readme(result.stdout)}\n")
  })
}

test "the example gives the plan that's kept beside it" with scenarios {
  with_tool(() => {
    expect run_command("-", input: spring.utf8_lossy())
      == CommandResult { exit_code: 1, stdout: spring_plan.utf8_lossy() }
  })
}

test "the example's calendar does what README.md says" with scenarios {
  with_tool(() => {
    result = run_command("-", input: spring.utf8_lossy() + calendar.utf8_lossy())
    expect result.exit_code == 1 and result.stdout.contains("The last load arrives on day 21.")
    expect result.stdout.contains("Rice          routine         2  the calendar leaves no relay")
  })
}

test "the example's extras do what README.md says" with scenarios {
  with_tool(() => {
    result = run_command("-", input: spring.utf8_lossy() + extras.utf8_lossy())
    expect result.exit_code == 1
    expect result.stdout.contains("Spectacles         extra      2 of 2    5  1\n")
    expect result.stdout.contains("Post               extra      1 of 1    7  3\n")
    expect result.stdout.contains("Stove         extra           1  no load can take it\n")
  })
}

fn case_text(file: Str) -> Text {
  (_, bytes) = cases.first_where(((name, _)) => name == file) else panic("there's no such case")
  bytes.utf8_lossy()
}

fn expect_case(name: Str, exit_code: u8) {
  with_tool(() => {
    expect run_command("-", input: case_text("{name}.txt"))
      == CommandResult { exit_code, stdout: case_text("{name}-plan.txt") }
  })
}

test "a rest that gains nothing doesn't make the load late" with scenarios {
  expect_case(each("insulin-just-in-time", "porter-from-the-hospital", "rest-between-camps"), 0)
}

test "a box that's an hour short of the quickest trip isn't sent" with scenarios {
  expect_case("insulin-an-hour-late", 1)
}

test "an early rest stays if it spares one with the load or in a camp" with scenarios {
  expect_case(each("rest-before-pick-up", "rest-before-camps"), 0)
}

test "chilled goods go in a box that leaves with room, as far as they fit" with scenarios {
  expect_case("room-for-both-reagents", 0)
  expect_case("room-for-one-reagent", 1)
}

test "blood takes the place of routine reagents in the box" with scenarios {
  expect_case("blood-before-reagents", 1)
}

test "urgent and soon goods take the place of rice in an earlier load" with scenarios {
  expect_case(each("oxygen-before-rice", "two-saline-for-one-rice"), 0)
}

test "urgent goods don't trade with rice that would overload the later porter" with scenarios {
  expect_case("rice-too-heavy-to-trade", 0)
}

test "a rest is moved so that a heavy package can go" with scenarios {
  expect_case(each("rest-moved-to-the-road-end", "rest-moved-with-the-load"), 0)
}

test "the weight limit counts moved rests, and lighter goods travel without them" with scenarios {
  expect_case("too-heavy-wherever-the-rest", 1)
}

test "a rest isn't moved to a camp for a heavy package" with scenarios {
  expect_case("no-camp-for-a-generator", 1)
}

test "nobody rests in a camp so that a box can go" with scenarios {
  expect_case("no-camp-for-a-box", 1)
}

test "a trip is put off until all of it fits the calendar" with scenarios {
  expect_case(each("away-for-the-closing-rest", "shut-on-the-way-home", "beds-booked-by-others"), 0)
}

test "a load may wait with a lodge keeper, but a box waits in the fridge" with scenarios {
  expect_case("box-waits-too-long", 1)
  expect_case("box-leaves-later", 0)
}

test "no load sets out unless its porters can get home and rested" with scenarios {
  expect_case(each("shut-for-good", "everyone-away-for-good"), 1)
}

test "a small parcel doesn't cost an urgent cylinder its trip" with scenarios {
  expect_case("cylinders-before-a-parcel", 0)
}

test "a longer-lived box goes by the relay that a shorter-lived one has" with scenarios {
  hours = each(336, 432, 456, 480, 504)
  with_tool(() => {
    order = case_text("a-longer-lived-box.txt").replace("| 480", "| {hours}")
    expect run_command("-", input: order) == CommandResult {
      exit_code: 0,
      stdout: case_text("a-longer-lived-box-plan.txt").replace("of 480", "of {hours}"),
    }
  })
}

test "extras ride loose in the first load to arrive, and count like other packages" with scenarios {
  expect_case(each("extra-is-paid-for", "extras-move-nothing", "extras-beside-a-box"), 0)
  expect_case(each("extra-in-the-first-to-arrive", "extras-on-a-tie"), 0)
}

test "goods that aren't sent keep their reasons, and extras have their own" with scenarios {
  expect_case(each("extra-passes-rice-left-behind", "extra-with-no-load"), 1)
}

test "an extra that stays behind is enough for exit code 1" with scenarios {
  with_tool(() => {
    result = run_command("-", input: rice_order() + extras_text("Post | 2 | 2"))
    expect result.exit_code == 1 and result.stdout.contains("Sent: 3 packages, 22 kg, in 1 load.")
    expect result.stdout.contains("Post  extra           1  no load can take it\n")
  })
}

test "a porter who isn't needed is still listed" with scenarios {
  with_tool(() => {
    order = valley_text("Ang | Road | 30 | 4; Bal | Farm | 30 | 4", "Rice | 1 | 10 | soon | no")
    expect run_command("-", input: order).stdout.contains("Bal of Farm has no trips.")
  })
}

test "a plan that sends everything exits with 0, from a file or standard input" with scenarios {
  with_tool(() => {
    from_file = run_command("order")
    expect from_file.exit_code == 0 and from_file.stderr == ""
    expect from_file.stdout.contains("Sent: 2 packages, 20 kg, in 1 load.")
    expect run_command("-", input: rice_order()) == from_file
  })
}

test "goods that stay behind are listed, and the exit code is 1" with scenarios {
  with_tool(() => {
    result = run_command("-", input: rice_order().replace("2 | 10", "2 | 24"))
    expect result.exit_code == 1 and result.stdout.contains("Nothing can be sent.")
    expect result.stdout.contains("too heavy: no load over 23 kg can go the whole way")
  })
}

test "a mistake prints no plan, and exits with 2" with scenarios {
  with_tool(() => {
    expect run_command("x")
      == CommandResult { exit_code: 2, stderr: "porters: \"x\": no such file or folder\n" }
    expect run_command("-")
      == CommandResult { exit_code: 2, stderr: "porters: [terms] is missing\n" }
    expect run_command("-", input: rice_order().replace("routine", "later")) == CommandResult {
      exit_code: 2,
      stderr: "porters: line 26: urgency \"later\": expected urgent, soon or routine\n",
    }

    scenarios.write_file("latin", [u8(0xff)])
    expect run_command("latin")
      == CommandResult { exit_code: 2, stderr: "porters: the order isn't UTF-8 text\n" }
    expect run_command("").exit_code == 2
    expect run_command("--help").stdout.contains("usage")
  })
}

test "a mistake in the calendar names its line" with scenarios {
  with_tool(() => {
    expect run_command("-", input: case_text("last-day-before-first.txt")) == CommandResult {
      exit_code: 2,
      stderr: "porters: line 22: last day \"6\": that's before the first day\n",
    }
  })
}

test "a mistake in the extras names its line" with scenarios {
  with_tool(() => {
    expect run_command("-", input: case_text("extra-with-no-weight.txt")) == CommandResult {
      exit_code: 2,
      stderr: "porters: line 22: kg each \"0\": expected more than 0\n",
    }
  })
}

fn expect_refusal(name: Str, message: Str) {
  with_tool(() => {
    expect run_command("-", input: case_text("{name}.txt"))
      == CommandResult { exit_code: 2, stderr: "porters: {message}\n" }
  })
}

test "an extra that's named like chilled goods is refused" with scenarios {
  expect_refusal(
    "extra-that-is-chilled",
    `line 23: item "insulin": that's chilled, and chilled goods belong in [goods]`,
  )
}

test "an extra that's named like unchilled goods rides along" with scenarios {
  expect_case("extra-named-like-unchilled-goods", 0)
}

test "a damaged order is refused or planned, and never hangs or panics" (
  position: u16,
  new_byte: u8?,
  has_calendar: Bool,
  has_extras: Bool,
) {
  var input = if has_calendar { concat([spring, calendar]) } else { copy spring }
  if has_extras { input.extend(extras) }
  index = Int(position) % input.size
  if new_byte is some(byte) { input[index] = byte } else { input.truncate(index) }
  text = input.utf8() else return
  order = Order.read(text) catch _ { return }
  _ = tasks.isolated(
    limits: tasks.Limits { cpu: :total(10s), memory: 1 << 28 },
    () => report(audit.approve(order, planner.propose(order))).size,
  )
}

test "a reader that goes away ends the tool with 141" with scenarios {
  with_tool(() => {
    process = start_command("order")
    process.close_output()
    expect process.wait_for_exit(1m) == 141
  })
}

test "a load says which packages and box it means, when rows share a name" with scenarios {
  with_tool(() => {
    order = valley_text(
      "Ang | Road | 30 | 4; Bal | Road | 16 | 4",
      "Rice | 1 | 20 | soon | no; Rice | 1 | 5 | soon | no; Serum | 1 | 1 | urgent | yes",
      boxes: "Blue | 1 | 4 | 3 | 96; Blue | 1 | 12 | 9 | 96",
    )
    printed = run_command("-", input: order).stdout
    expect printed.contains("1 x Rice (20 kg)\n") and printed.contains("1 x Rice (5 kg)\n")
    expect printed.contains("Blue (4 kg, holds 3 kg, 96 hours), packed on day 1")
  })
}

test "rows that differ are refused if they'd still print under one name" with scenarios {
  problem = "a row that differs from this one would print under this name too, so please rename it"
  (name, cell) = each(
    ("one-name-for-two-weights", `item "Milk powder (1 kg)"`),
    ("one-name-for-two-boxes", `name "Box (5 kg, holds 7 kg, 48 hours)"`),
  )
  expect_refusal(name, "line 17: {cell}: {problem}")
}

test "equal weights may share a name" with scenarios {
  expect_case("one-name-for-equal-weights", 0)
}

test "rations and lodge beds are paid for at their prices" with scenarios {
  expect_case("priced-food-and-beds", 1)
}

test "the plan says when no box fits, the boxes run out or no relay gets through" with scenarios {
  expect_case(each("no-box-big-or-light-enough", "boxes-run-out", "nobody-to-hand-over-to"), 1)
}

test "routine rice gives way to urgent saline that the calendar leaves no relay for"
    with scenarios {
  expect_case("saline-before-rice", 1)
}

test "an extra is spread over two loads, and what's left of it is listed" with scenarios {
  expect_case("extra-over-two-loads", 1)
}

test "a file is read whatever its case, its order of columns and its line ends" with scenarios {
  with_tool(() => {
    scenarios.write_file("order.txt", case_text("loosely-written.txt"))
    expect run_command("order.txt")
      == CommandResult { exit_code: 0, stdout: case_text("loosely-written-plan.txt") }
  })
}

test "a stage that leads nowhere is refused at its line" with scenarios {
  expect_refusal(
    "stage-that-leads-nowhere",
    "line 10: there's no way from this stage to the hospital",
  )
}
