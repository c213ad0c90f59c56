// The command line. This is the only module that reads files or prints.
import cli
import io
import system
import ./report
import ./tracks { Harmonics, Track, Window }
import ./train { Train }

// Tracks gear orders through a speed sweep, to name the gears that whine.
data Options { command: Command }

type Command =
  | orders(gears: cli.File, Orders)  // list the exact shaft ratios and mesh orders

data Orders {
  tach_shaft: Text?,         // the shaft that the tachometer is on (default: the first driver)
  harmonics: Harmonics = 3,  // how many multiples of each mesh order to follow
  window: Window = 32,       // revolutions in each spectrum: more of them separate closer orders
}

Options is cli.Cli { command as "COMMAND" }
Orders is cli.Cli { tach_shaft as "--tach-shaft NAME" }

// The input could be read, but can't be analyzed.
data BadInput { message: Text }

fn read_gears(file: cli.File, options: Orders) -> (Train, List<Track>) {
  text = io.read_text(file.path())
  {
    gears = train.parse(text, options.tach_shaft)
    (gears, tracks.group(tracks.sources_of(gears, options.harmonics), options.window))
  } catch e {
    fail BadInput { message: "{file.text()}: {e}" }
  }
}

fn run(command: Command) -> Text {
  match command {
    :orders(file, options) => {
      (gears, followed) = read_gears(file, options)
      report.orders(gears, followed, options.window)
    }
  }
}

fn main() -> u8 {
  options = cli.read<Options>("ordertrack") catch e { return cli.report(e) }
  output = run(options.command) catch e {
    return match e {
      BadInput(bad) => io.report(1, "ordertrack: {system.unquoted_line(bad.message)}")
      io.Error(reason) => io.report(2, "ordertrack: {reason}")
    }
  }

  io.write_stdout(output) catch e { return io.report(3, "ordertrack: output was lost: {e}") }
  0
}
