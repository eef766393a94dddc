// These tests run the real main on a simulated machine.
import server/scenarios { CommandResult, run_command }

test "it counts the wins for one setting" with scenarios {
  scenarios.run(main, autostart: false, () => {
    expect run_command("--gold 0 --reinforcements 0 --timing 1 --games 10")
      == CommandResult { stdout: "The bot won 0 of 10 games.\n" }
  })
}
