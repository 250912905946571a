// These tests run the real main on a simulated machine.
import server/scenarios { becomes_true, run_command, start_command }

fn with_game(scene: fn()) { scenarios.run(main, autostart: false, scene) }

test "each line is answered before the next is read" with scenarios {
  with_game(() => {
    process = start_command("--seed 1")
    expect becomes_true(1s, () => process.stdout().count("Your slide") == 1)
    process.type_text("show\n")
    expect becomes_true(1s, () => process.stdout().count("Your slide") == 2)
    process.type_text("quit\n")
    expect process.wait_for_exit(1s) == 0
  })
}

test "options choose the game, and the end of input leaves it" with scenarios {
  with_game(() => {
    result = run_command("--seed 5 --level easy --second", input: "help\nc3\n")
    expect result.exit_code == 0 and result.stderr == ""
    expect result.stdout.starts_with("Two Pictures, One Gap (level easy, seed 5)\n")
    expect result.stdout.cut_text("Your slide").0.contains("The computer pushes")
    expect result.stdout.contains("You left the game.")
    expect not result.stdout.contains("\u{1b}")
  })
}

test "the level is normal unless one is chosen, and the player goes first" with scenarios {
  (option, level) = each(("", "normal"), ("--level normal", "normal"), ("--level hard", "hard"))
  with_game(() => {
    stdout = run_command("--seed 5 {option}").stdout
    expect stdout.starts_with("Two Pictures, One Gap (level {level}, seed 5)\n")
    expect not stdout.contains("The computer pushes")
  })
}

test "the seed that a game prints replays it" with scenarios {
  with_game(() => {
    stdout = run_command("--second").stdout
    seed = stdout.cut_text("seed ").1?.cut(')').0 else panic("no seed was printed")
    expect run_command("--second --seed {seed}").stdout == stdout
  })
}

test "a line that isn't UTF-8 is refused like any other" with scenarios {
  with_game(() => {
    result = run_command("--seed 1", input: [0xff, '\n'])
    expect result.exit_code == 0 and result.stdout.contains("That isn't a tile or a command.")
  })
}

test "a bad option exits with 2" with scenarios {
  arguments = each("--level expert", "--seed -1", "--seed x", "extra")
  with_game(() => { expect run_command(arguments).exit_code == 2 })
}

test "a terminal gets colors" with scenarios {
  with_game(() => {
    process = start_command("", has_terminal: true)
    process.type_text("quit\n")
    expect process.wait_for_exit(1s) == 0
    expect process.terminal_output().contains("\u{1b}[38;5;16")
  })
}

test "NO_COLOR turns colors off, unless it's empty" with scenarios {
  value = each("1", "")
  with_game(() => {
    result = run_command("NO_COLOR={value}", input: "quit\n", has_terminal: true)
    expect result.exit_code == 0 and result.stdout.contains("\u{1b}[") == value.is_empty()
  })
}

// A transcript has a line that says what it shows, a line with the command, and then the whole
// game. There, a line that's typed begins with "> ", and any other is printed.
const transcripts = embed "../test/transcripts/"

test "each game goes as its transcript shows" with scenarios {
  name = each(transcripts.map(file => file.0))
  text = transcripts.first_where(file => file.0 == name)?.1.utf8() else panic("it isn't UTF-8")
  lines = text.lines()
  arguments = lines[1].strip_prefix("$ tmp/main ") else panic("the command is missing")
  var typed = "", printed = ""
  for line in lines[2..] {
    if line.strip_prefix("> ") is some(input) {
      typed.add("{input}\n")
    } else {
      printed.add("{line}\n")
    }
  }

  with_game(() => {
    result = run_command(arguments, input: typed)
    expect result.exit_code == 0 and result.stderr == ""
    expect result.stdout == printed
  })
}
