// The command line. The rules are in the other modules, which use no files.
import cli
import io
import printf
import ./history
import ./lines { LogFile, Mistakes }
import ./reports

// Expands a field log of instrument installations and swaps into dated channel descriptions.
data Options { command: Command }

type Command =
  | check(logs: Logs)  // look for mistakes, and for periods with no conversion factor

type Logs = List<cli.File> where it.size > 0

Options is cli.Cli { command as "COMMAND" }

fn run(command: Command) {
  :check(logs) = command
  found = history.read(logs.map(log => LogFile { name: "{log}", contents: io.read(log.path()) }))
  for line in reports.summary(found) { Console.print(printf.replace_control_chars(line)) }
}

fn main() -> u8 {
  options = cli.read<Options>("stationlog") catch e { return cli.report(e) }
  run(options.command) catch failure {
    match failure {
      Mistakes(mistakes) => {
        for mistake in mistakes.list { io.print_error(printf.replace_control_chars("{mistake}")) }
        return 1
      }
      io.Error(e) => return io.report(2, "stationlog: {e}")
    }
  }

  0
}
