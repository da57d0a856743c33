// The command line. The comments on Options are the text of --help.
import cli
import ./deal { PegCount }
import ./game { Hold, ShiftCount, max_hold, max_shifts }
import ./session { Seat }

// Pull a Peg: pull your pegs from a stretched rubber band, and score the area that it sweeps.
//
// In play, "moves" lists the moves, and "save FILE" saves as --save does.
// A save replaces a file only if it still holds just what this run last loaded
// from it or saved to it, by that name, and never one that's loaded with --turn.
// If the last move can't be saved, you're asked to save elsewhere. A run that
// ends with its save out of date exits with 1.
// A file has the lines "red human", "blue easy" and "shifts 2", then pegs such
// as "peg A 5 9" (column, row), then moves such as "pull A". You may write one.
// For holds, it has a line such as "hold 2" straight after the shifts.
// --load can't be used with --board, --pegs, --shifts or --hold.
pub data Options {
  red: Seat?,           // who plays Red, and moves first (human by default)
  blue: Seat?,          // who plays Blue (normal by default)
  board: Int?,          // which board to play (default: a random one)
  pegs: PegCount?,      // pegs of each color (9 by default)
  shifts: ShiftCount?,  // shifts for each player (2 by default)
  hold: Hold?,          // turns before a shifted peg can shift again (0 by default)
  save: cli.File?,      // save to this file, now and after every move and undo
  load: cli.File?,      // resume this saved game, with its own seats unless you give them
  turn: Int?,           // with --load, resume just before move N, and drop it and the later ones
}
  where load is none or board is none, "--board can't be used with --load",
    load is none or pegs is none, "--pegs can't be used with --load",
    load is none or shifts is none, "--shifts can't be used with --load",
    load is none or hold is none, "--hold can't be used with --load",
    load is not none or turn is none, "--turn needs --load"

Options is cli.Cli {
  red as "--red",
  blue as "--blue",
  board as "--board N",
  pegs as "--pegs N",
  shifts as "--shifts N",
  hold as "--hold N",
  save as "--save FILE",
  load as "--load FILE",
  turn as "--turn N"
}

pub fn read() -> Options {
  cli.read<Options>("pull-a-peg") catch e { fail with_range(e) }
}

// std/cli leaves the range out for a value that isn't an Int, such as 2.5 or one of 20 digits.
fn with_range(take error: cli.Error) -> cli.Error {
  if error.reason is not :bad_number | :invalid { return error }
  match error.name {
    "--shifts" => cli.invalid("pull-a-peg", "--shifts must be 0 to {max_shifts}")
    "--hold" => cli.invalid("pull-a-peg", "--hold must be 0 to {max_hold}")
    else => error
  }
}
