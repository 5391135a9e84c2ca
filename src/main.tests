// These tests run the real main on a simulated machine.
import server/scenarios { run_command }

test "a seed chooses the evening" with scenarios {
  scenarios.run(main, autostart: false, () => {
    first = run_command("--seed 1")
    expect first.exit_code == 0 and first.stdout.contains("You bowed to the Duchess.")
    expect run_command("--seed 1") == first
    expect run_command("--seed 2") != first
    expect run_command("--seed soon").exit_code == 2
  })
}

test "the game stops reading at quit, and at the verdict" with scenarios {
  scenarios.run(main, autostart: false, () => {
    left_early = run_command("--seed 1", input: "\n \nquit\nhelp\n")
    expect left_early.exit_code == 0 and left_early.stdout.ends_with("boats to Boulogne.\n\n")
    silent = run_command("--seed 1", input: "wait\r\n".repeat(6) + "help\n")
    expect silent.exit_code == 0 and silent.stdout.contains("NEVER INVITED AGAIN")
    expect not silent.stdout.contains("ETIQUETTE")
  })
}

test "bytes that aren't text are just an unknown word" with scenarios {
  scenarios.run(main, autostart: false, () => {
    outcome = run_command("", input: [0xff, 0x1b, '\n'])
    expect outcome.exit_code == 0 and outcome.stdout.contains("\"\u{fffd}\u{fffd}\" is not in your")
  })
}
