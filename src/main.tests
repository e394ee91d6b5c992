// These tests run the real main on a simulated machine.
import server/scenarios { CommandResult, run_command }

test "breaks the sentence on the command line" with scenarios {
  scenarios.run(main, autostart: false, () => {
    expect run_command("Zoë Bell") == CommandResult { stdout: "Heap: b ee ll o z\n" }
    expect run_command("да").exit_code == 2
  })
}
