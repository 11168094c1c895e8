// dust-keeper PLANT
//
// Checks a plant file.
import cli
import io
import ./plant

// Keeps enough air moving through a factory's dust extraction ducts.
data Options {
  plant: cli.File,  // the ducts, machines, gates and fans, in JSON
}

Options is cli.Cli { plant as "PLANT" }

fn main() -> u8 {
  options = cli.read<Options>("dust-keeper") catch e { return cli.report(e) }
  text = io.read(options.plant.path()) catch e { return io.report(2, "dust-keeper: {e}") }
  _ = plant.parse(text) catch e { return io.report(2, "dust-keeper: {options.plant}: {e}") }
  0
}
