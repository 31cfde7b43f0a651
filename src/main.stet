// The command itself. Only this module touches files and streams.
import cli
import io
import json
import system
import ./convert { Settings }
import ./layout { Limit, Limits }
import ./printing
import ./promises
import ./sales { Entry }

// The claims on `run` are about these two functions, and nothing else can change a file.
claim never uses files except [files.read, write_report, write_menu]
claim never uses write_report except [run]
claim never uses write_menu except [run]

// Converts a menu with nested choices into a flat one, and reports the orders that it loses.
data Options {
  menu: cli.File,              // the old menu, as JSON
  sales: List<cli.File>,       // what has sold, as JSON, so as to lose the fewest sales
  out: cli.File?,              // where to write the new menu, in place of standard output
  report: cli.File?,           // where to write the report, in place of standard error
  max_options: Limit = 20,     // the most options that a group may have
  max_listings: Limit = 12,    // the most listings that a dish may be split into
  max_reported: Limit = 1000,  // the most removed combinations or lost sales in one list
}

Options is cli.Cli {
  menu as "MENU"
  sales as "--sales FILE"
  out as "-o --out FILE"
  report as "-r --report FILE"
}

table Problem   | exit_code: u8 {
  invalid_input | 1
  bad_argument  | 2
  lost_output   | 3
}

data Failure { problem: Problem, message: Text? }

// A file that the run reads, and must never change.
data Input { file: cli.File, role: Role }

// What messages call each input's contents, and its file.
table Role | contents: Str  | file_name: Str {
  menu     | "the old menu" | "the old menu"
  sales    | "the sales"    | "the sales file"
}

// Everywhere that a run can write. A stream goes wherever the shell has sent it.
type Output = out | report | standard_output | standard_error
type Stream = output | error

fn inputs_of(options: Options) -> List<Input> {
  claim any input in result { input.file == options.menu }
  claim every given in options.sales {
    any input in result { input.file == given }
  }

  [Input { file: options.menu, role: :menu }]
    + options.sales.map(file => Input { file, role: :sales })
}

// The run has found that this output doesn't reach this file.
spec fn is_apart(file: cli.File, output: Output, options: Options) -> Bool {
  match output {
    :out => refuse_same_file(file, options.out, _) returned _
    :report => refuse_same_file(file, options.report, _) returned _
    :standard_output => options.out is not none or is_redirected(:output, file) returned false
    :standard_error => is_redirected(:error, file) returned false
  }
}

spec fn spares_inputs(output: Output, options: Options) -> Bool {
  is_apart(options.menu, output, options)
    and every given in options.sales { is_apart(given, output, options) }
}

fn run(options: Options) {
  // The new menu and its report keep their promises about the file that was read, and nobody gets
  // the menu without being told what it loses.
  claim before write_menu(file, text) {
    file == options.out and any io.read(path, _) returned source {
      path == options.menu.path() and any convert.convert(_, _, _) returned conversion {
        promises.is_flattened(source, conversion.menu, conversion.reports, options.max_options)
          and json.means(text, conversion.menu)
          and write_report(
            options.report,
            printing.report_text(conversion.reports, conversion.captions, conversion.sales),
          ) returned _
      }
    }
  }

  claim if succeeds { write_menu returned _ }

  // Every file that's given as --sales goes into the conversion that's reported.
  claim before write_report(_, text) {
    every given in options.sales {
      any read_sales(file) returned entries {
        file == given and any convert.convert(_, _, counted) returned conversion {
          counted == entries
            and text
              == printing.report_text(conversion.reports, conversion.captions, conversion.sales)
        }
      }
    }
  }

  // Every input is checked against every output before anything is written.
  claim before write_report(_, _) {
    every output in Output.all { spares_inputs(output, options) }
  }

  // Neither output replaces the old menu or the sales, and the new menu doesn't replace its report.
  claim before write_report(file, _) { refuse_same_file(options.menu, file, _) returned _ }
  claim before write_menu(file, _) { refuse_same_file(options.menu, file, _) returned _ }
  claim before write_report(file, _) {
    every given in options.sales { refuse_same_file(given, file, _) returned _ }
  }

  claim before write_menu(file, _) {
    every given in options.sales { refuse_same_file(given, file, _) returned _ }
  }

  claim before write_menu(file, _) {
    after write_report(report_file, _) returned _ {
      refuse_same_file(report_file, file, _) returned _
    }
  }

  // This comes first, since any other mistake would be printed there.
  protect_inputs(options, [:standard_error])

  sales_file = only_sales_file(options.sales)
  source = io.read(options.menu.path()) catch e {
    fail Failure { problem: :bad_argument, message: "{e}" }
  }

  // Of several mistakes, one in the options is reported before one in the shell's redirections.
  protect_inputs(options, [:out, :report])
  protect_inputs(options, [:standard_output])
  refuse_shared_output(options)
  refuse_shared_stream(options)

  entries = read_sales(sales_file)
  limits = Limits { max_options: options.max_options, max_listings: options.max_listings }
  settings = Settings { limits, max_reported: options.max_reported }
  conversion = convert.convert(source, settings, entries) catch e {
    fail Failure { problem: :invalid_input, message: e.message }
  }

  write_report(
    options.report,
    printing.report_text(conversion.reports, conversion.captions, conversion.sales),
  )

  // A link to a new file can only be recognized once that file exists.
  refuse_shared_output(options)
  write_menu(options.out, conversion.menu.to_json())
}

// A repeated option usually keeps its last value, which would leave the earlier sales uncounted.
fn only_sales_file(given: [cli.File]) -> cli.File? {
  if given.size > 1 {
    fail Failure {
      problem: :bad_argument,
      message: "--sales can only be given once, so put all the entries in one file",
    }
  }

  given.first()
}

fn read_sales(file: cli.File?) -> List<Entry>? {
  claim if succeeds and file is some(named) {
    result is some(entries) and any io.read(path, _) returned source {
      path == named.path() and sales.parse(source) returned entries
    }
  }

  source = io.read((try file).path()) catch e {
    fail Failure { problem: :bad_argument, message: "{e}" }
  }

  sales.parse(source) catch e { fail Failure { problem: :invalid_input, message: e.message } }
}

// Refuses the run if any of these outputs would reach any input.
fn protect_inputs(options: Options, outputs: [Output]) {
  claim if succeeds {
    every output in outputs { spares_inputs(output, options) }
  }

  inputs = inputs_of(options)
  for at, input in inputs {
    invariant every done in inputs[..at] {
      every output in outputs { is_apart(done.file, output, options) }
    }

    for next, output in outputs {
      invariant every done in outputs[..next] { is_apart(input.file, done, options) }

      refuse_overwrite(input, output, options)
    }
  }
}

fn refuse_overwrite(input: Input, output: Output, options: Options) {
  claim if succeeds { is_apart(input.file, output, options) }

  Input { file, role } = input
  match output {
    :out => refuse_same_file(file, options.out, "--out would overwrite {role.contents}")
    :report => refuse_same_file(file, options.report, "--report would overwrite {role.contents}")
    :standard_output => if options.out is none and is_redirected(:output, file) {
      fail Failure { problem: :bad_argument, message: "standard output is {role.file_name}" }
    }
    // A message would itself damage the input. Messages go here even with --report.
    :standard_error => if is_redirected(:error, file) {
      fail Failure { problem: :bad_argument, message: none }
    }
  }
}

fn refuse_shared_output(options: Options) {
  refuse_same_file(options.report, options.out, "--out and --report are the same file")
}

// An output that no option names goes to its stream, which may be the other option's file.
fn refuse_shared_stream(options: Options) {
  if options.out is none and is_redirected(:output, options.report) {
    fail Failure {
      problem: :bad_argument,
      message: "standard output and --report are the same file",
    }
  }

  if options.report is none and is_redirected(:error, options.out) {
    fail Failure { problem: :bad_argument, message: "--out and standard error are the same file" }
  }
}

fn refuse_same_file(first: cli.File?, second: cli.File?, message: Str) {
  claim if succeeds and first is some(one) and second is some(other) {
    io.is_same_file(one.path(), other.path()) returned false
  }

  (some(one), some(other)) = (first, second) else return
  is_same = io.is_same_file(one.path(), other.path()) catch e {
    fail Failure { problem: :bad_argument, message: "{e}" }
  }

  if is_same or is_same_path(one.path(), other.path()) {
    fail Failure { problem: :bad_argument, message }
  }
}

// Unlike `io.is_same_file`, this recognizes a file that doesn't exist yet.
fn is_same_path(one: Path, other: Path) -> Bool {
  // A pipe such as /dev/fd/3 has no full path but may still be written, and a bad path is reported
  // where it's used.
  (io.is_within(one, other) and io.is_within(other, one)) catch _ { false }
}

// Only a regular file counts, since a terminal or a pipe can be shared.
fn is_redirected(stream: Stream, to: cli.File?) -> Bool {
  file = to else return false
  path: Path = if stream is :output { "/dev/stdout" } else { "/dev/stderr" }

  // A stream that can't be examined may still be written, and a bad path is reported where it's
  // used.
  (io.stat(path)?.kind == :file and io.is_same_file(path, file.path())) catch _ { false }
}

fn write_report(file: cli.File?, text: Str) {
  claim never uses files except [io.save_or_print]
  claim before io.save_or_print(path, _) { path == file?.path() }
  claim if succeeds {
    io.save_or_print returned _ or Stderr.write(text) returned :done
  }

  if file is some(named) {
    io.save_or_print(named.path(), add => add(text)) catch e {
      fail Failure { problem: :lost_output, message: "can't write the report: {e}" }
    }
  } else if Stderr.write(text) is not :done {
    fail Failure { problem: :lost_output, message: "can't write the report" }
  }
}

fn write_menu(file: cli.File?, text: Str) {
  claim never uses files except [io.save_or_print]
  claim before io.save_or_print(path, _) { path == file?.path() }
  claim if succeeds { io.save_or_print returned _ }

  io.save_or_print(file?.path(), add => add(text)) catch e {
    fail Failure { problem: :lost_output, message: "can't write the new menu: {e}" }
  }
}

fn main() -> u8 {
  options = cli.read<Options>("flatmenu", prints_help: false) catch e {
    if e.reason is not :help { return cli.report(e) }

    // --sales is only a list so that a second one can be refused.
    for line in e.help { Console.print("{line}".replace(" (can be repeated)", "")) }
    return 0
  }

  run(options) catch failure {
    code = failure.problem.exit_code
    message = failure.message else return code
    return io.report(code, "flatmenu: {system.unquoted_line(message)}")
  }

  0
}
