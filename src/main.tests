// These tests run the real main on a simulated machine.
import server/scenarios { becomes_true, run_command, start_command }

fn with_game(scene: fn()) { scenarios.run(main, autostart: false, scene) }

test "each line is answered before the next is read" with scenarios {
  with_game(() => {
    process = start_command("--seed 1")
    expect becomes_true(1s, () => process.stdout().count("Your slide") == 1)
    process.type_text("show\n")
    expect becomes_true(1s, () => process.stdout().count("Your slide") == 2)
    process.type_text("quit\n")
    expect process.wait_for_exit(1s) == 0
  })
}

test "options choose the game, and the end of input leaves it" with scenarios {
  with_game(() => {
    result = run_command("--seed 5 --level easy --second", input: "help\nc3\n")
    expect result.exit_code == 0 and result.stderr == ""
    expect result.stdout.starts_with("Two Pictures, One Gap (level easy, seed 5)\n")
    expect result.stdout.cut_text("Your slide").0.contains("The computer pushes")
    expect result.stdout.contains("You left the game.")
    expect not result.stdout.contains("\u{1b}")
  })
}

test "the level is normal unless one is chosen, and the player goes first" with scenarios {
  (option, level) = each(("", "normal"), ("--level normal", "normal"), ("--level hard", "hard"))
  with_game(() => {
    stdout = run_command("--seed 5 {option}").stdout
    expect stdout.starts_with("Two Pictures, One Gap (level {level}, seed 5)\n")
    expect not stdout.contains("The computer pushes")
  })
}

test "the seed that a game prints replays it" with scenarios {
  with_game(() => {
    stdout = run_command("--second").stdout
    seed = stdout.cut_text("seed ").1?.cut(')').0 else panic("no seed was printed")
    expect run_command("--second --seed {seed}").stdout == stdout
  })
}

test "a line that isn't UTF-8 is refused like any other" with scenarios {
  with_game(() => {
    result = run_command("--seed 1", input: [0xff, '\n'])
    expect result.exit_code == 0 and result.stdout.contains("That isn't a tile or a command.")
  })
}

test "a bad option exits with 2" with scenarios {
  arguments = each("--level expert", "--seed -1", "--seed x", "extra")
  with_game(() => { expect run_command(arguments).exit_code == 2 })
}

test "a terminal gets colors" with scenarios {
  with_game(() => {
    process = start_command("", has_terminal: true)
    process.type_text("quit\n")
    expect process.wait_for_exit(1s) == 0
    expect process.terminal_output().contains("\u{1b}[38;5;16")
  })
}

test "NO_COLOR turns colors off, unless it's empty" with scenarios {
  value = each("1", "")
  with_game(() => {
    result = run_command("NO_COLOR={value}", input: "quit\n", has_terminal: true)
    expect result.exit_code == 0 and result.stdout.contains("\u{1b}[") == value.is_empty()
  })
}

fn expect_transcript(arguments: Str, input: Str, transcript: [u8]) {
  with_game(() => {
    result = run_command(arguments, input: input)
    expect result.exit_code == 0 and result.stderr == ""
    expect result.stdout == transcript.utf8()
  })
}

const try_transcript: [u8] = embed "../test/transcripts/try.txt"

test "slides are tried, and the game stays as it was" with scenarios {
  input = "try b1\nTRY  b1 b5 a5 zz\ntry c3 c1\ntry c3 c3\ntry c3 f9\n"
    + "try\nhint\ntry c2 a2\nreview\nback\nhint\nhelp\n"
  expect_transcript("--seed 1", input, try_transcript)
}

const back_transcript: [u8] = embed "../test/transcripts/back.txt"

test "turns are taken back, and played again" with scenarios {
  input = "a1\ne4\nhint\nback\nhint\ne4\nback 3\nback 0\nback 2\nreview\nquit\n"
  expect_transcript("--seed 94", input, back_transcript)
}

const review_of_a_loss_transcript: [u8] = embed "../test/transcripts/review_of_a_loss.txt"

test "a lost game is reviewed, and played on from a mistake" with scenarios {
  input = "a1\ne4\nd5\nb4\nd3\na4\nreview\nhint\na1\nback 4\na4\nreview\n"
  expect_transcript("--seed 94", input, review_of_a_loss_transcript)
}

const both_pictures_transcript: [u8] = embed "../test/transcripts/both_pictures.txt"

test "a game that ends with both pictures is tried, replayed and reviewed" with scenarios {
  input = "d2\ne1\na3\ne3\ne1\na1\na4\ntry b2 e2\nb2\nback\nb2\nreview\nq\nreview\n"
  expect_transcript("--seed 864 --level easy", input, both_pictures_transcript)
}

const passed_up_point_transcript: [u8] = embed "../test/transcripts/passed_up_point.txt"

test "a review faults the point that a hint passed up" with scenarios {
  input = "e2\nb1\na2\nd4\ne1\nhint\nhint\nb5\nreview\nback 7\nback 6\n"
  expect_transcript("--seed 395 --level hard --second", input, passed_up_point_transcript)
}

const last_slide_transcript: [u8] = embed "../test/transcripts/last_slide.txt"

test "the last slide is tried, reviewed and taken back" with scenarios {
  input = "d4\nb3\nc2\nd5\nc2\nb1\na5\ne2\na2\na5\ne5\ne1\nd3\na4\nb5\ne5\ne1\n"
    + "c3\nd5\nb3\nc4\ne1\na3\nc4\nc1\ne5\nd4\nc5\ne3\ntry a1 a2\na5\nreview\nback\na1\n"
  expect_transcript("--seed 21 --level easy --second", input, last_slide_transcript)
}

const flip_transcript: [u8] = embed "../test/transcripts/flip.txt"

test "hints and try follow a flip" with scenarios {
  input = "hint\nflip 1\ntry flip\n FLIP \nhint\nflip\nhint\ntry c5\nback\nreview\nshow\nquit\n"
  expect_transcript("--seed 5", input, flip_transcript)
}

const refused_flip_transcript: [u8] = embed "../test/transcripts/refused_flip.txt"

test "a refused flip is kept for a later picture" with scenarios {
  input = "flip\na1\nd1\nflip\nhint\nreview\n"
  expect_transcript("--seed 25 --level easy", input, refused_flip_transcript)
}

const flip_again_transcript: [u8] = embed "../test/transcripts/flip_again.txt"

test "a flip is reviewed, taken back and made again" with scenarios {
  input = "flip\nb3\nflip\nreview\nback\nb3\nreview\nback\nflip\nb3\nq\n"
  expect_transcript("--seed 5 --level hard", input, flip_again_transcript)
}

const winning_flip_transcript: [u8] = embed "../test/transcripts/winning_flip.txt"

test "a flip wins the game, and is taken back after the verdict" with scenarios {
  input = "a1\ne1\ne5\na5\na1\nd4\nflip\nc1\nflip\nreview\nback\nhint\n"
  expect_transcript("--seed 28 --level easy", input, winning_flip_transcript)
}

const flip_then_back_transcript: [u8] = embed "../test/transcripts/flip_then_back.txt"

test "a flip is taken back before its slide" with scenarios {
  input = "a5\nflip\nback\na5\nflip\na2\nreview\nback 2\nquit\n"
  expect_transcript("--seed 76 --level easy", input, flip_then_back_transcript)
}

const earlier_flip_transcript: [u8] = embed "../test/transcripts/earlier_flip.txt"

test "a flip stands when a later turn is taken back" with scenarios {
  input = "flip\ne1\nb1\nreview\nback\nflip\nreview\nquit\n"
  expect_transcript("--seed 5 --second", input, earlier_flip_transcript)
}

const clinch_transcript: [u8] = embed "../test/transcripts/clinch.txt"

test "a hint advises a clinch, and a review faults passing it up" with scenarios {
  input = "e5\ne2\na2\nc1\nhint\nhint\nd2\nreview\nback\nd4\nreview\n"
  expect_transcript("--seed 553", input, clinch_transcript)
}

const forced_win_transcript: [u8] = embed "../test/transcripts/forced_win.txt"

test "a hint finds a forced win that ends with both pictures" with scenarios {
  input = "e1\ne4\na5\nc1\nd2\nb4\na5\nd5\ne1\na1\nd2\nhint\nhint\n"
  expect_transcript("--seed 228 --level easy", input, forced_win_transcript)
}

const forced_loss_transcript: [u8] = embed "../test/transcripts/forced_loss.txt"

test "a hint avoids a forced loss that ends with both pictures" with scenarios {
  input = "a5\nb1\ne1\nd5\na5\nb1\ne2\nd5\na1\ne1\ne5\na2\nb1\nc2\nb4\nhint\nhint\n"
  expect_transcript("--seed 365 --level hard --second", input, forced_loss_transcript)
}

const win_over_draw_transcript: [u8] = embed "../test/transcripts/win_over_draw.txt"

test "at 2-2, a hint passes up the draw for a forced win" with scenarios {
  input = "d3\na5\ne5\na3\nhint\nhint\na5\nreview\n"
  expect_transcript("--seed 8193 --level easy", input, win_over_draw_transcript)
}

const draw_transcript: [u8] = embed "../test/transcripts/draw.txt"

test "at 2-2, a hint says that it draws, and a review allows playing on" with scenarios {
  input = "e4\na4\nc2\ne5\na1\ne1\ne5\nb4\nhint\nhint\na2\nreview\nback\ne2\nreview\n"
  expect_transcript("--seed 530 --level hard", input, draw_transcript)
}

const lost_route_transcript: [u8] = embed "../test/transcripts/lost_route.txt"

test "a hint's route stops at the slide that would lose" with scenarios {
  input = "e1\na2\nc5\nb1\nhint\nhint\n"
  expect_transcript("--seed 550 --second", input, lost_route_transcript)
}

const lost_at_end_of_route_transcript: [u8] = embed "../test/transcripts/lost_at_end_of_route.txt"

test "a hint puts off a loss, and says that its route's last slide would lose" with scenarios {
  input = "a1\nc3\na1\na3\na5\ne4\nd1\na2\ne1\na1\nb3\ne5\nhint\nhint\n"
  expect_transcript("--seed 171 --level easy --second", input, lost_at_end_of_route_transcript)
}

const first_flip_transcript: [u8] = embed "../test/transcripts/first_flip.txt"

test "a flip in the first turn is taken back" with scenarios {
  input = "flip\nhint\nback 2\nback\nhint\nback\nflip\nback 1\nd1\nreview\nquit\n"
  expect_transcript("--seed 2", input, first_flip_transcript)
}
