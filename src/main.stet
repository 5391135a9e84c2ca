import cli
import io
import ./briefing
import ./evening { Evening }

// Apologies to the Duchess: a game of letters, played a line at a time.
data Options {
  seed: Int?,  // play evening N again
}

Options is cli.Cli { seed as "--seed N" }

fn main() -> u8 {
  options = cli.read<Options>("apologies") catch e { return cli.report(e) }
  seed = options.seed else Random.below(100_000)
  io.write_stdout(briefing.disaster(Evening(seed))) catch e {
    return io.report(1, "apologies: {e}")
  }

  0
}
