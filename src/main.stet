import cli
import io
import system
import ./library
import ./report

// Fills each music stand's concert folder with the parts that its players need.
type Command =
  | parts(library: cli.File)  // show how the name of each file in the library is read

Command is cli.Cli

const exit_bad_input: u8 = 2

fn run(command: Command) -> u8 {
  match command {
    :parts(folder) => Console.print(report.catalog(library.all_editions(folder.path())).trim_end())
  }

  0
}

fn report_error(exit_code: u8, message: Str) -> u8 {
  io.report(exit_code, "stands: {system.unquoted_line(message)}")
}

fn main() -> u8 {
  command = cli.read<Command>("stands") catch e { return cli.report(e) }
  run(command) catch e { report_error(exit_bad_input, "{e}") }
}
