// Loading a game with --load, and going back in it with --turn.
import server/scenarios { CommandResult, read_file, run_command, write_file }
import ../game { Game }
import ./games { board_11, corner_board, five_pegs_game, own_board, own_moves, typed_with_save }
import ./tool { transcript, with_tool }

test "a loaded game plays on, and undo reaches back into it" with scenarios {
  with_tool(() => {
    _ = run_command("--board 11 --blue easy", input: typed_with_save)
    run = run_command("--load 'My Game.txt' --save 'My Game.txt'", input: "undo\npull F\nmoves\n")
    expect run == CommandResult { stdout: transcript("resumed") }
    expect read_file("My Game.txt")
      == board_11.replace("blue human", "blue easy") + "pull H\npull p\npull F\npull q\n"
  })
}

test "a board that's written by hand is played to its end, and saved tidily" with scenarios {
  own = "RED human\r\nblue  human\r\nshifts 1\r\n\r\npeg o 8 4\r\npeg D 2 2\r\npeg c 10 2\r\n"
    + "peg B 10 8\r\npeg A 2 8\r\npeg N 6 5\r\npeg E 4 7\r\n\r\na\r\nshift o to 8, 3\r\n"
  typed = "save\nsave letter.txt\nsave nowhere/game.txt\n"
    + "shift n 7 5\npull C\npull o\npull B\npull n\n"
  with_tool(() => {
    write_file("own.txt", own)
    write_file("letter.txt", "Keep this.\n")
    expect run_command("--load own.txt --save played.txt", input: typed)
      == CommandResult { stdout: transcript("own_board") }
    expect read_file("played.txt") == own_board + own_moves
    expect read_file("own.txt") == own and read_file("letter.txt") == "Keep this.\n"
  })
}

test "a finished game is shown with its result" with scenarios {
  with_tool(() => {
    write_file("played.txt", own_board + own_moves)
    expect run_command("--load played.txt", input: each("", "undo\n"))
      == CommandResult { stdout: transcript("finished") }
  })
}

test "--red and --blue override the file's seats, and are saved" with scenarios {
  (options, seats) = each(
    ("", "red hard\nblue easy"),
    ("--red human", "red human\nblue easy"),
    ("--blue normal", "red hard\nblue normal"),
  )
  with_tool(() => {
    write_file("a", own_board.replace("red human\nblue human", "red hard\nblue easy") + own_moves)
    _ = run_command("--load a --save b {options}")
    expect read_file("b") == own_board.replace("red human\nblue human", seats) + own_moves
  })
}

test "a file that's unsound or unreadable is refused, with its name and the reason" with scenarios {
  (text, reason) = each(
    (
      own_board + "\npull A\nshift o 8 3\nshift n 7 5\nshift o 8 4\n",
      "line 15: You have no shifts left.",
    ),
    (own_board + own_moves + "pass\n", "line 19: The game is over."),
    (own_board + "shift o 13 3\n", "line 11: Columns run from 1 to 12, and rows from 1 to 9."),
    (own_board + "peg e 1 1\n", "line 11: There's already a peg E."),
    (own_board + "peg F 2 2\n", "line 11: There's already a peg at (2, 2)."),
    (corner_board + "\npeg B 5 1\npeg A 9 9\n", "line 9: There's already a peg at (5, 1)."),
    (
      own_board.replace("shifts 1", "shifts 1\nhold 5"),
      "line 4: Expected \"hold\", and then a number from 0 to 4.",
    ),
    ("blue easy\n", "line 1: Expected \"red\", and then human, easy, normal or hard."),
    ("red human\nblue easy\n", "The file ends before it has given both seats and the shifts."),
    (
      "red human\nblue hard\nshifts 2\npeg A 1 1\npeg n 3 2\npeg B 7 4\n",
      "The pegs enclose no area.",
    ),
    ("", "no such file or folder"),
  )
  with_tool(() => {
    if not text.is_empty() { write_file("My Game", text) }
    expect run_command("--load 'My Game' --save b")
      == CommandResult { exit_code: 2, stderr: "pull-a-peg: My Game: {reason}\n" }
    expect read_file("b") is none
  })
}

test "a file that's cut to the first letter of its last line is refused" with scenarios {
  with_tool(() => {
    _ = run_command("--board 11 --blue human --save g", input: "h\nn\n")
    whole = read_file("g") else panic("the game wasn't saved")
    write_file("cut", whole[..whole.size - 6])
    stderr = "pull-a-peg: cut: line 23: "
      + "The last line stops after one letter, so the file may be cut short.\n"
    expect run_command("--load cut") == CommandResult { exit_code: 2, stderr }
  })
}

test "--turn resumes before a move, and undo skips the computer's loaded moves" with scenarios {
  with_tool(() => {
    write_file("played.txt", own_board + own_moves)
    expect run_command("--load played.txt --turn 5 --red easy", input: "undo\nundo\nmoves\n")
      == CommandResult { stdout: transcript("retried") }
    expect read_file("played.txt") == own_board + own_moves
  })
}

test "--turn takes each move's number, and keeps just the moves before it" with scenarios {
  turn = each(1..=8)
  with_tool(() => {
    write_file("a", own_board + own_moves)
    write_file("cut", own_board + own_moves.lines()[..turn - 1].join("\n"))
    run = run_command("--load a --turn {turn} --save b")
    expect run.stdout.replace("from a.", "from cut.") == run_command("--load cut --save cut").stdout
    expect run.exit_code == 0 and read_file("b") == read_file("cut")
    expect read_file("a") == own_board + own_moves
  })
}

test "--turn can't name the move that's still to be made" with scenarios {
  with_tool(() => {
    write_file("five", five_pegs_game)
    expect run_command("--load five --turn 4")
      == CommandResult { exit_code: 2, stderr: "pull-a-peg: --turn must be 1 to 3\n" }
  })
}

test "a --turn that's refused changes no file" with scenarios {
  (moves, options, reason) = each(
    (own_moves, "--load a --turn {each(0, -1, 9)}", "--turn must be 1 to 8"),
    (own_moves, "--load a --turn x", "--turn has to be an integer (see --help)"),
    (own_moves, "--turn 1", "--turn needs --load (see --help)"),
    ("", "--load a --turn 1", "--turn needs a move, and a has none"),
    (
      "\npull A\nshift o 8 3\nshift n 7 5\nshift o 8 4\n",
      "--load a --turn 2",
      "a: line 15: You have no shifts left.",
    ),
  )
  with_tool(() => {
    write_file("a", own_board + moves)
    expect run_command("{options} --save {each("a", "b")}")
      == CommandResult { exit_code: 2, stderr: "pull-a-peg: {reason}\n" }
    expect read_file("a") == own_board + moves and read_file("b") is none
  })
}
