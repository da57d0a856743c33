// Endgames from real games, in which the computer has a win or a draw to keep.
import server/scenarios { CommandResult, run_command, write_file }
import ./games { five_pegs_game }
import ./tool { transcript, with_tool }

const board_81_game = "red hard\nblue hard\nshifts 2\n"
  + "peg A 9 9\npeg B 4 8\npeg C 5 8\npeg D 6 8\npeg E 12 7\npeg F 1 5\npeg G 3 5\n"
  + "peg H 11 4\npeg I 5 3\npeg n 10 9\npeg o 7 8\npeg p 5 5\npeg q 4 4\npeg r 1 3\n"
  + "peg s 7 3\npeg t 5 2\npeg u 1 1\npeg v 11 1\n"
  + "pull E\npull u\npull B\npull t\npull C\npull r\npull D\npull n\npull F\nshift p 10 4\n"
  + "shift p 6 5\nshift p 10 4\nshift p 6 5\npull v\npull I\npull q\npull G\npull p\n"
  + "pull H\npull o\n"

const board_70_game = "red normal\nblue hard\nshifts 2\n"
  + "peg A 1 8\npeg B 3 8\npeg C 12 8\npeg D 8 7\npeg E 10 7\npeg F 3 5\npeg G 9 5\n"
  + "peg H 2 4\npeg I 6 1\npeg n 8 9\npeg o 9 9\npeg p 9 8\npeg q 11 7\npeg r 12 7\n"
  + "peg s 3 6\npeg t 12 6\npeg u 4 5\npeg v 12 1\n"
  + "pull H\npull n\npull F\npull o\npull I\npull t\nshift D 11 2\npull r\npull B\npull u\n"
  + "shift q 7 5\nshift D 11 7\npull C\npull v\npull A\npull p\npull D\npull s\npull E\n"

const eleven_pegs_game = "red human\nblue human\nshifts 2\nhold 3\n"
  + "peg A 4 8\npeg B 7 9\npeg C 9 7\npeg D 11 2\npeg E 8 6\npeg F 6 3\npeg G 2 6\n"
  + "peg H 11 6\npeg I 3 3\npeg n 11 1\npeg o 11 9\npeg p 2 2\npeg q 11 3\npeg r 5 8\n"
  + "peg s 8 8\npeg t 2 1\npeg u 10 1\npeg v 3 8\n"
  + "pull G\nshift A 3 6\npull D\nshift E 8 2\npull H\npull q\npull B\npull u\npass\n"
  + "pull p\n"

const drawn_game = "red human\nblue human\nshifts 2\nhold 4\n"
  + "peg A 1 2\npeg B 11 8\npeg C 3 4\npeg D 9 3\npeg E 12 5\npeg F 3 6\npeg G 6 7\n"
  + "peg H 2 5\npeg I 4 2\npeg n 11 1\npeg o 6 5\npeg p 3 5\npeg q 1 1\npeg r 10 9\n"
  + "peg s 4 7\npeg t 1 3\npeg u 8 2\npeg v 4 4\n"
  + "pull H\nshift D 11 7\npull A\nshift u 9 2\npull F\npull r\npull B\npull s\npull G\n"
  + "pull n\n"

test "a hint keeps a win or a draw that needs a shift on a later turn" with scenarios {
  (game, options, move) = each(
    (board_81_game, "--turn 13 --red human", "pull I"),
    (board_70_game, "--turn 12 --blue human", "shift q 11 7"),
    (eleven_pegs_game, "", "shift F 10 8"),
    (drawn_game, "", "shift o 8 2"),
  )
  with_tool(() => {
    write_file("g", game)
    run = run_command("--load g {options}", input: "hint\nquit\n")
    expect run.exit_code == 0
    expect run.stdout.lines().filter(line => line.starts_with("The computer"))
      == ["The computer would {move}."]
  })
}

test "hard goes on to win the games that it could have won" with scenarios {
  (game, turn, winner) = each((board_81_game, 13, "Red"), (board_70_game, 12, "Blue"))
  with_tool(() => {
    write_file("g", game)
    run = run_command("--load g --turn {turn} --red hard --blue hard")
    expect run.stdout.lines().last()?.cut(',').0 == "{winner} wins"
  })
}

test "normal finds its only winning move with five pegs left" with scenarios {
  with_tool(() => {
    write_file("five", five_pegs_game)
    expect run_command("--load five", input: "quit\n")
      == CommandResult { stdout: transcript("normal_wins") }
  })
}
