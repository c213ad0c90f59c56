// The command line. This is the only module that reads files or prints.
import cli
import io
import system
import ./analysis
import ./cautions
import ./column { Column }
import ./listing
import ./others { Other }
import ./plot
import ./rank_lines
import ./report
import ./resample { Rate, Recording }
import ./revolutions { PulsesPerRevolution }
import ./tracks { Harmonics, Track, Window }
import ./train { Train }

// Tracks gear orders through a speed sweep, to name the gears that whine.
data Options { command: Command }

type Command =
  | orders(gears: cli.File, Orders)    // list the exact shaft ratios and mesh orders
  | analyze(gears: cli.File, Analyze)  // report each mesh's level against speed

data Orders {
  tach_shaft: Text?,         // the shaft that the tachometer is on (default: the first driver)
  sources: cli.File?,        // the engine, the pump and other sources that aren't gears, as CSV
  harmonics: Harmonics = 3,  // how many multiples of each mesh order to follow
  window: Window = 32,       // revolutions in each spectrum: more of them separate closer orders
}

data Analyze {
  vibration: cli.File,  // the samples, one to a line, starting at time 0
  rate: Rate,  // samples per second
  tach: cli.File,  // the pulses' times in seconds, one to a line
  pulses_per_rev: PulsesPerRevolution,  // pulses in one turn of the tachometer's shaft
  max_repaired: Size?,  // leave out a revolution with more repaired pulses (default: a tenth, or 1)
  csv: Bool,  // print each curve's points as CSV, and the counts on standard error
  rank: Bool,  // print a line for each mesh, loudest first, and the counts on standard error
  orders: Orders,
} where not (rank and csv), "--rank can't be used with --csv"

Options is cli.Cli { command as "COMMAND" }
Orders is cli.Cli { tach_shaft as "--tach-shaft NAME" }
Analyze is cli.Cli { rate as "--rate HZ" }

// The input could be read, but can't be analyzed.
data BadInput { message: Text }

fn read_lists(file: cli.File, options: Orders) -> (Train, List<Other>, List<Track>) {
  claim if succeeds {
    tracks.covers(result.2, result.0, result.1, options.harmonics, options.window)
      and every other in result.1 { others.is_exact(other, result.0) }
  }

  text = io.read_text(file.path())
  gears = train.parse(text, options.tach_shaft) catch e {
    fail BadInput { message: "{file.text()}: {e}" }
  }

  listed = read_others(options, gears)
  followed = tracks.of_train(gears, options.harmonics, options.window, listed) catch e {
    fail BadInput { message: "{file.text()}: {e}" }
  }

  (gears, listed, followed)
}

fn read_others(options: Orders, gears: Train) -> List<Other> {
  file = options.sources else return []
  text = io.read_text(file.path())
  others.parse(text, gears, options.harmonics) catch e {
    fail BadInput { message: "{file.text()}: {e}" }
  }
}

fn read_column(file: cli.File, content: column.Content) -> List<F64> {
  var numbers = Column(content)
  io.reader(file.path()).each_line(line => {
    numbers.add(line) catch e { fail BadInput { message: "{file.text()}: {e}" } }
  })

  values = numbers.finish()
  if values.is_empty() {
    fail BadInput { message: "{file.text()}: there are no numbers in it" }
  }

  values
}

fn analyze(file: cli.File, options: Analyze) -> Text {
  (gears, _, followed) = read_lists(file, options.orders)
  pulse_times = read_column(options.tach, :pulse_times)
  recording = Recording { samples: read_column(options.vibration, :samples), rate: options.rate }
  settings = analysis.Settings {
    per_revolution: options.pulses_per_rev,
    max_repaired: options.max_repaired
      else revolutions.default_max_repaired(options.pulses_per_rev),
    window: options.orders.window,
  }

  found = analysis.analyze(recording, pulse_times, followed, settings) catch e {
    fail BadInput { message: "{options.tach.text()}: {e}" }
  }

  (low_rpm, high_rpm) = found.rpm_range else fail BadInput {
    message: "no window can be used: {report.coverage(found).lines().join("; ")}",
  }

  if not (options.csv or options.rank) { return report.sweep(gears, found, low_rpm, high_rpm) }
  doubts = if options.rank { cautions.of_ranking(gears, found) } else { cautions.of_verdict(found) }
  io.print_error((doubts + report.coverage(found)).trim_end())
  if options.rank { rank_lines.ranked(gears, found) } else { plot.curves_csv(found) }
}

fn run(command: Command) -> Text {
  match command {
    :orders(file, options) => {
      (gears, listed, followed) = read_lists(file, options)
      listing.orders(gears, listed, followed, options.window)
    }
    :analyze(file, options) => analyze(file, options)
  }
}

fn main() -> u8 {
  options = cli.read<Options>("ordertrack") catch e { return cli.report(e) }
  output = run(options.command) catch e {
    return match e {
      BadInput(bad) => io.report(1, "ordertrack: {system.unquoted_line(bad.message)}")
      io.Error(reason) => io.report(2, "ordertrack: {reason}")
    }
  }

  io.write_stdout(output) catch e { return io.report(3, "ordertrack: output was lost: {e}") }
  0
}
