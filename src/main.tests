// Helpers for the tests in runs/, which run the real main on a simulated machine.
import server/scenarios { CommandResult }

pub fn with_tool(scene: fn()) { scenarios.run(main, autostart: false, scene) }

pub fn refusal(message: Str) -> CommandResult {
  CommandResult { exit_code: 2, stderr: "colorwheel: {message}\n" }
}

// What a run gives if every box of the default window is uncertain for this reason.
pub fn uncertain_all_over(why: Str) -> CommandResult {
  stdout = """
    0 zeros, 0 poles, 16,641 uncertain boxes

    uncertain     left  right  bottom  top  why
    16,641 boxes  -2    2      -2      2    {why}

    """

  CommandResult { stdout }
}
