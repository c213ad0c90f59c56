// The command line. This is the only module that reads files or prints.
import cli
import io
import system
import ./report
import ./train { Train }

// Tracks gear orders through a speed sweep, to name the gears that whine.
data Options { command: Command }

type Command =
  | orders(gears: cli.File, Orders)  // list the exact shaft ratios and mesh orders

data Orders {
  tach_shaft: Text?,  // the shaft that the tachometer is on (default: the first driver)
}

Options is cli.Cli { command as "COMMAND" }
Orders is cli.Cli { tach_shaft as "--tach-shaft NAME" }

// The input could be read, but can't be analyzed.
data BadInput { message: Text }

fn read_train(file: cli.File, tach_shaft: Text?) -> Train {
  text = io.read_text(file.path())
  train.parse(text, tach_shaft) catch e { fail BadInput { message: "{file.text()}: {e}" } }
}

fn run(command: Command) -> Text {
  match command {
    :orders(gears, options) => report.orders(read_train(gears, options.tach_shaft))
  }
}

fn main() -> u8 {
  options = cli.read<Options>("ordertrack") catch e { return cli.report(e) }
  output = run(options.command) catch e {
    return match e {
      BadInput(bad) => io.report(1, "ordertrack: {system.unquoted_line(bad.message)}")
      io.Error(reason) => io.report(2, "ordertrack: {reason}")
    }
  }

  io.write_stdout(output) catch e { return io.report(3, "ordertrack: output was lost: {e}") }
  0
}
