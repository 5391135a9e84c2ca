import cli
import io
import ./game { Game }

// Apologies to the Duchess: a game of letters, played a line at a time.
data Options {
  seed: Int?,  // play evening N again
}

Options is cli.Cli { seed as "--seed N" }

// The end of the input ends the game, as "quit" does.
fn play(seed: Int) {
  var sitting = Game(seed), input = io.stdin()
  io.write_stdout("{sitting.opening()}\n")
  while not sitting.is_finished() {
    bytes = input.read_line() else return
    line = bytes.utf8_lossy()
    if not line.is_blank() { io.write_stdout("\n{sitting.respond(line)}\n") }
  }
}

fn main() -> u8 {
  options = cli.read<Options>("apologies") catch e { return cli.report(e) }
  play(options.seed else Random.below(100_000)) catch e { return io.report(1, "apologies: {e}") }
  0
}
