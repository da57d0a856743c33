import ./boards { crowded_positions }
import ./model

test "the report of a pull names just the pegs that it exposes, on one line" {
  for game in crowded_positions().filter(it => not it.is_over()) {
    for peg in game.outer_pegs(game.turn) {
      report = move_report(game, :pull(peg.letter))
      exposed = model.exposed(game.pegs, peg)
      expect not report.contains("\n")
      if exposed.is_empty() {
        expect not report.contains("snaps")
      } else {
        expect report.ends_with(", and the band snaps onto {exposed.join(" ")}.")
      }
    }
  }
}

expect help.lines().all(line => line.char_count() <= 79)
