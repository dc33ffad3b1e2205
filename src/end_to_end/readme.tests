// The examples in README.md run as they're shown.
import server/scenarios { CommandResult }
import ./harness { run_with, with_example }

const readme: [u8] = embed "../../README.md"
const example_report: [u8] = embed "../../example/report.txt"
const example_sheet: [u8] = embed "../../example/sheet.txt"

// Does README.md have these lines, indented as a block?
fn is_shown(printed: Str) -> Bool {
  lines = printed.lines().map(line => if line.is_empty() { "" } else { "    {line}" })
  readme.contains("\n" + lines.join("\n") + "\n")
}

fn is_command_shown(options: Str) -> Bool {
  is_shown("tmp/burnplan example/units.csv example/forecast.csv example/places.csv {options}")
}

test "the README's example" with scenarios {
  set_max_claim_steps(2_000_000_000)
  (options, report) = ("--earliest 10:00 --latest 15:00", example_report.utf8_lossy())
  with_example(() => { expect run_with(options) == CommandResult { stdout: report } })

  best_each_day = report.split_text("\n\n").get(1) else panic("it follows the summary")
  expect is_command_shown(options) and is_shown(best_each_day)
}

test "the README's sheet" with scenarios {
  (options, sheet) = (`--start "2027-04-10 10:00"`, example_sheet.utf8_lossy())
  with_example(() => { expect run_with(options) == CommandResult { stdout: sheet } })
  expect is_command_shown(options) and is_shown(sheet)
}
