// These tests run the real main on a simulated machine.
import server/scenarios { becomes_true, run_command, start_command }

fn with_game(scene: fn()) { scenarios.run(main, autostart: false, scene) }

test "each line is answered before the next is read" with scenarios {
  with_game(() => {
    process = start_command("--seed 1")
    expect becomes_true(1s, () => process.stdout().count("Your slide") == 1)
    process.type_text("show\n")
    expect becomes_true(1s, () => process.stdout().count("Your slide") == 2)
    process.type_text("quit\n")
    expect process.wait_for_exit(1s) == 0
  })
}

test "options choose the game, and the end of input leaves it" with scenarios {
  with_game(() => {
    result = run_command("--seed 5 --level easy --second", input: "help\nc3\n")
    expect result.exit_code == 0 and result.stderr == ""
    expect result.stdout.starts_with("Two Pictures, One Gap (level easy, seed 5)\n")
    expect result.stdout.cut_text("Your slide").0.contains("The computer pushes")
    expect result.stdout.contains("You left the game.")
    expect not result.stdout.contains("\u{1b}")
  })
}

test "a bad option exits with 2" with scenarios {
  arguments = each("--level expert", "--seed -1", "--seed x", "extra")
  with_game(() => { expect run_command(arguments).exit_code == 2 })
}

test "a terminal gets colors" with scenarios {
  with_game(() => {
    process = start_command("", has_terminal: true)
    process.type_text("quit\n")
    expect process.wait_for_exit(1s) == 0
    expect process.terminal_output().contains("\u{1b}[38;5;16")
  })
}
