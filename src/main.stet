// The command itself. Only this module touches files and streams.
import cli
import io
import system
import ./convert { Settings }
import ./layout { Limit, Limits }
import ./report

// Converts a menu with nested choices into a flat one.
data Options {
  menu: cli.FileOrDash,      // the old menu, or - for standard input
  max_options: Limit = 20,   // the most options that a group may have
  max_listings: Limit = 12,  // the most listings that a dish may be split into
  max_listed: Size = 1000,   // the most removed combinations to spell out for one group
}

Options is cli.Cli { menu as "MENU" }

data Failure { exit_code: u8, message: Text }

fn run(options: Options) {
  source = io.reader_or_stdin(options.menu.path()).read_all() catch e {
    fail Failure { exit_code: 2, message: "{e}" }
  }

  limits = Limits { max_options: options.max_options, max_listings: options.max_listings }
  settings = Settings { limits, max_listed: options.max_listed }
  conversion = convert.convert(source, settings) catch e {
    fail Failure { exit_code: 1, message: e.message }
  }

  io.print_error(report.to_text(conversion.reports).trim_end())
  io.write_stdout(conversion.menu.to_json()) catch e {
    fail Failure { exit_code: 3, message: "{e}" }
  }
}

fn main() -> u8 {
  options = cli.read<Options>("flatmenu") catch e { return cli.report(e) }
  run(options) catch failure {
    return io.report(failure.exit_code, "flatmenu: {system.unquoted_line(failure.message)}")
  }

  0
}
