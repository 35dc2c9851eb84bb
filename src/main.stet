// The command line of lifeof. README.md says what each command prints.
import cli
import io
import ./archive
import ./listing { Completion }
import ./survey { Survey }
import ./timeline

// Tells the history of each dataset in a folder of daily snapshots.
type Command =
  // list all that happened to each dataset
  | timeline(archive: cli.File, paths: List<Text>, Options)

type Marker = Text where is_file_name(it), "must be a file's name, with no slash"

data Options {
  marker: Marker = ".complete",  // the file that the collector writes when it has finished
  assume_complete: Bool,         // trust snapshots that have no marker
}

Command is cli.Cli
Options is cli.Cli { marker as "--marker NAME" }

const exit_partly_unreadable: u8 = 1
const exit_no_report: u8 = 2

fn is_file_name(name: Str) -> Bool { name is not "" | "." | ".." and not name.has('/') }

fn run(command: Command) -> u8 {
  :timeline(folder, paths, options) = command
  completion = Completion { marker: options.marker, is_assumed: options.assume_complete }
  surveyed = survey.run(archive.open(folder.path()), completion, paths)
  io.with_stdout(add => add(timeline.text(surveyed.datasets, surveyed.snapshots)))
  warn(surveyed, completion)
}

// Says what limits the report, and returns the exit code.
fn warn(surveyed: Survey, completion: Completion) -> u8 {
  if not completion.is_assumed and not surveyed.snapshots.any(snapshot => snapshot.is_finished()) {
    complain(
      "no snapshot is marked by a {completion.marker} file, so nothing is called removed. See --marker and --assume-complete"
    )
  }

  var code: u8 = 0
  for snapshot in surveyed.snapshots {
    for problem in snapshot.problems {
      complain("{snapshot.name}/{problem.path}: {problem.reason}")
      code = exit_partly_unreadable
    }
  }

  code
}

fn complain(message: Str) { io.print_error("lifeof: {timeline.printable(message)}") }

fn main() -> u8 {
  command = cli.read<Command>("lifeof") catch e { return cli.report(e) }
  run(command) catch failure {
    complain(match failure {
      io.Error(e) => e.unquoted()
      survey.Refusal(:no_snapshots) => "the archive has no folders named like 2027-01-31"
      survey.Refusal(:no_such_dataset(path)) => "no snapshot has a readable dataset at {path}"
    })

    exit_no_report
  }
}
