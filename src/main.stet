// The command itself. Only this module touches files and streams.
import cli
import io
import system
import ./convert

// Converts a menu with nested choices into a flat one.
data Options { menu: cli.FileOrDash }

Options is cli.Cli { menu as "MENU" }

data Failure { exit_code: u8, message: Text }

fn run(options: Options) {
  source = io.reader_or_stdin(options.menu.path()).read_all() catch e {
    fail Failure { exit_code: 2, message: "{e}" }
  }

  menu = convert.convert(source) catch e { fail Failure { exit_code: 1, message: e.message } }
  io.write_stdout(menu.to_json()) catch e { fail Failure { exit_code: 3, message: "{e}" } }
}

fn main() -> u8 {
  options = cli.read<Options>("flatmenu") catch e { return cli.report(e) }
  run(options) catch failure {
    return io.report(failure.exit_code, "flatmenu: {system.unquoted_line(failure.message)}")
  }

  0
}
