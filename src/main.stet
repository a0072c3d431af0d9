// porters FILE
//
// Reads the storekeeper's order, and prints a plan for carrying it to the hospital.
import cli
import io
import system
import ./audit
import ./order { Order }
import ./planner
import ./report { report }

// Divides a hospital's supplies into porter loads, and plans the relays that carry them.
data Options {
  file: cli.FileOrDash,  // the order: terms, stages, lodges, porters, cold boxes, goods and extras
}

Options is cli.Cli { file as "FILE" }

const some_not_sent: u8 = 1
const bad_input: u8 = 2
const output_lost: u8 = 3

fn complain(exit_code: u8, message: Str) -> u8 {
  io.report(exit_code, "porters: {system.unquoted_line(message)}")
}

fn main() -> u8 {
  options = cli.read<Options>("porters") catch e { return cli.report(e) }
  bytes = io.reader_or_stdin(options.file.path()).read_all() catch e {
    return complain(bad_input, "{e}")
  }

  text = bytes.utf8() else return complain(bad_input, "the order isn't UTF-8 text")
  order = Order.read(text) catch mistake {
    line = if mistake.line is some(number) { "line {number}: " } else { "" }
    return complain(bad_input, "{line}{mistake.message}")
  }

  proposal = planner.propose(order)
  approved = audit.approve(order, proposal) catch rule {
    panic("the planner broke the rule that {rule.description}")
  }

  io.with_stdout(print => print(report(approved))) catch e {
    return complain(output_lost, "the plan is incomplete: {e.text()}")
  }

  if approved.plan.unsent.is_empty() { 0 } else { some_not_sent }
}
