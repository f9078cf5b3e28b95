// Runs the real main on a simulated machine, with a farm file that's named "farm".
import server/scenarios { CommandResult, run_command }
import ../main

pub fn with_farm(farm: Str, scene: fn()) {
  scenarios.run(main.main, autostart: false, files: [("farm", farm.bytes)], scene)
}

// A run that's refused prints one line, and no plan.
pub fn refusal(exit_code: Int, message: Str) -> CommandResult {
  CommandResult { exit_code, stderr: "mushplan: {message}\n" }
}

pub fn expect_plan(farm: Str, options: Str, stdout: Str) {
  with_farm(farm, () => {
    expect run_command("farm {options}") == CommandResult { stdout }
  })
}

pub fn expect_mistake(farm: Str, options: Str, message: Str) {
  with_farm(farm, () => { expect run_command("farm {options}") == refusal(1, message) })
}
