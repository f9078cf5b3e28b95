// Runs the real main on a simulated machine, for this folder's tests.
import server/scenarios { CommandResult, run_command }
import ../main

pub fn expect_result(farm: Str, options: Str, expected: CommandResult) {
  scenarios.run(main.main, autostart: false, files: [("farm", farm.bytes)], () => {
    expect run_command("farm {options}") == expected
  })
}

pub fn expect_first_sheet(farm: Str, from: Str, stdout: Str) {
  expect_result(farm, "--from {from} --weeks 1", CommandResult { stdout })
}
