// Connects a session to the terminal.
import cli
import io
import system
import ./computer { Level }
import ./game { Player }
import ./session { Session }
import ./view { Style }

// A seed that we choose is short, so that it's easy to type for a rematch.
const fresh_seeds = 1_000_000

// Two Pictures, One Gap: a sliding-tile duel against the computer.
data Options {
  level: Level = :normal,  // how well the computer plays
  seed: u64?,              // replay the game that has this seed
  second: Bool,            // let the computer slide first
}

Options is cli.Cli { level as "--level" }

fn terminal_style() -> Style {
  refuses_color = Env.get("NO_COLOR") is some(value) and not value.is_empty()
  if Terminal.is_terminal(:output) and not refuses_color { :colored } else { :plain }
}

fn play(options: Options) {
  seed = options.seed else u64(Random.below(fresh_seeds))
  first: Player = if options.second { :computer } else { :human }
  var session = Session.new(seed, options.level, first, terminal_style())
  loop {
    // Each line is read on the player's turn, or after the verdict.
    invariant session.awaits_player()

    // The game is the one that the slides and the flip that still stand lead to.
    invariant session.follows_history()

    for line in session.take_output() { Console.print(line) }
    if session.has_quit { return }

    match io.read_stdin_line(system.no_limit) {
      some(line) => session.respond(line.utf8_lossy())
      none => session.respond("quit")
    }
  }
}

fn main() -> u8 {
  options = cli.read<Options>("one-gap") catch e { return cli.report(e) }
  play(options) catch e { return io.report(1, "one-gap: {e}") }
  0
}
