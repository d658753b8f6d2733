// The command line. Only this module and `output` use files.
import cli
import error
import io
import printf
import system
import ./export_checks { Unexportable }
import ./history { History }
import ./inventory { Code }
import ./lines { LogFile, Mistakes }
import ./output
import ./permissions { Obstacle }
import ./reports
import ./stationxml

// Expands a field log of instrument installations and swaps into dated channel descriptions.
data Options { command: Command }

type Command =
  | check(logs: Logs)               // look for mistakes, and for periods with no conversion factor
  | build(logs: Logs, Build)        // do the same, and write the files
  | stationxml(logs: Logs, Export)  // print the stations and their periods as StationXML

type Logs = List<cli.File> where it.size > 0

data Build {
  out: cli.File,  // the folder to write, in place of an earlier build's
}

data Export {
  network: Code,    // the network's code, of one to eight capital letters or digits
  location: Code?,  // for channels that have no location: one to eight capital letters or digits
}

data NotSaved { reason: Text }

Options is cli.Cli { command as "COMMAND" }
Build is cli.Cli { out as "-o --out FOLDER" }

Export is cli.Cli {
  network as "--network CODE", location as "--location LOCATION"
}

// Nothing else is ever written or removed.
claim never uses files except [files.read, output.save]

fn read_history(logs: Logs) -> History { history.read(logs.map(log => read_log(log))) }

fn read_log(log: cli.File) -> LogFile {
  file = LogFile { name: "{log}", contents: io.read(log.path()) }

  // This isn't a mistake, since some editors save whole files that way.
  if file.unended_line() is some(last) {
    warning = "{last}: warning: this line has no line end, so the file may be cut off"
    io.print_error(printf.replace_control_chars(warning))
  }

  file
}

fn save(found: History, folder: cli.File) {
  output.save(found, folder.path()) catch failure {
    reason = match failure {
      output.ForeignFile(file) => "{folder} holds {file.name}, which no build wrote"
      Obstacle(obstacle) => "its permissions would be lost: {folder} {obstacle.message}"
      io.Error(e) => e.unquoted()
      error.Error(e) => e.operator_message()
    }

    fail NotSaved { reason: "can't write the folder: {reason}" }
  }
}

fn print_summary(found: History) {
  for line in reports.summary(found) { Console.print(printf.replace_control_chars(line)) }
}

fn run(command: Command) {
  // Nothing is saved but the history of a log that was read without a mistake.
  claim before output.save(saved, _) {
    last history.read returned found and identical(saved, found)
  }

  claim if command is :check(_) | :stationxml(_, _) { output.save never called }

  match command {
    :check(logs) => print_summary(read_history(logs))
    :build(logs, build) => {
      found = read_history(logs)
      save(found, build.out)
      print_summary(found)
    }
    :stationxml(logs, export) => {
      exported = inventory.of(read_history(logs), export.location)
      Console.print(stationxml.document(exported, export.network))
    }
  }
}

fn main() -> u8 {
  options = cli.read<Options>("stationlog") catch e { return cli.report(e) }
  run(options.command) catch failure {
    match failure {
      Mistakes(mistakes) => {
        for mistake in mistakes.list { io.print_error(printf.replace_control_chars("{mistake}")) }
        return 1
      }
      Unexportable(refusal) => {
        for problem in refusal.problems { io.print_error("stationlog: can't export: {problem}") }
        return 1
      }
      io.Error(e) => return io.report(2, "stationlog: {e}")
      NotSaved(e) => return io.report(3, "stationlog: {system.unquoted_line(e.reason)}")
    }
  }

  0
}
