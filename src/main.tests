// These tests run the real main on a simulated machine.
import server/scenarios { run_command }

test "a seed chooses the evening" with scenarios {
  scenarios.run(main, autostart: false, () => {
    first = run_command("--seed 1")
    expect first.exit_code == 0 and first.stdout.contains("You bowed to the Duchess.")
    expect run_command("--seed 1") == first
    expect run_command("--seed 2") != first
    expect run_command("--seed soon").exit_code == 2
  })
}
