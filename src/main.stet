// The command line of lifeof. README.md says what each command prints.
import cli
import io
import system
import time { Date }
import ./absences { Patience }
import ./archive { Archive }
import ./digest
import ./export
import ./listing { Completion }
import ./losses { Extent, Request }
import ./reports
import ./survey { Survey, SurveyWithStints }
import ./updates
import ./wording

// Tells the history of each dataset in a folder of daily snapshots.
type Command =
  | timeline(Options)          // list all that happened to each dataset
  | digest(Options)            // list altered history and failed collections
  | rows(Options, RowOptions)  // list lost rows and failed collections

type Marker = Text where is_file_name(it), "must be a file's name, with no slash"
type Count = Text where is_count(it), "must be a whole number, 1 or more"

data Options {
  archive: cli.File,             // the folder that holds the snapshots
  paths: List<Text>,             // survey only the datasets that have been at or below these
  since: Date?,                  // leave out what happened before this day
  marker: Marker = ".complete",  // the file that the collector writes when it has finished
  assume_complete: Bool,         // trust snapshots that have no marker
  removed_after: Count = "1",    // call a dataset removed once this many complete snapshots lack it
  json: Bool,                    // print JSON
}

data RowOptions {
  ignore: List<cli.AnyText>,  // don't take lines that start with this for rows
} where ignore.all(start => not start.text().is_empty()), "--ignore can't be empty"

Command is cli.Cli
RowOptions is cli.Cli { ignore as "--ignore TEXT" }

Options is cli.Cli {
  archive as "ARCHIVE",
  paths as "PATH",
  since as "--since DATE",
  marker as "--marker NAME",
  removed_after as "--removed-after N"
}

const exit_partly_unreadable: u8 = 1
const exit_no_report: u8 = 2

fn is_file_name(name: Str) -> Bool { name is not "" | "." | ".." and not name.has('/') }

fn is_count(text: Str) -> Bool {
  text.bytes.all(byte => byte.is_digit()) and text.bytes.any(byte => byte != '0')
}

// No archive has as many snapshots as the largest Int, so a larger count gives the same report.
fn patience_of(count: Count) -> Patience { count.to_int() else Int.max_value() }

fn run(command: Command) -> u8 {
  // The timeline and the digest don't pay for finding updates.
  claim if command is not :rows(_, _) { updates.of never called }

  options = match command {
    :timeline(given) | :digest(given) | :rows(given, _) => given
  }

  completion = Completion { marker: options.marker, is_assumed: options.assume_complete }
  opened = archive.open(options.archive.path())
  removed_after = patience_of(options.removed_after)
  traced = survey.run(opened, completion, options.paths, removed_after)
  match command {
    :timeline(_) => {
      surveyed = traced.into_survey()
      print(timeline_report(surveyed, options), surveyed, completion)
    }
    :digest(_) => {
      surveyed = traced.into_survey()
      print(digest_report(surveyed, options), surveyed, completion)
    }
    :rows(_, _) if not traced.survey.has_finished_snapshot() => refuse_rows(traced.survey)
    :rows(_, row_options) =>
      print(rows_report(traced, opened, options, row_options), traced.survey, completion)
  }
}

fn timeline_report(surveyed: Survey, options: Options) -> Text {
  datasets = surveyed.datasets_since(options.since)
  if options.json { return export.timeline_json(datasets, surveyed.snapshots) }
  reports.timeline_text(datasets, surveyed.snapshots)
}

fn digest_report(surveyed: Survey, options: Options) -> Text {
  found = digest.of(surveyed, options.since)
  if options.json { return export.digest_json(found, surveyed.snapshots) }
  reports.digest_text(found, surveyed)
}

fn rows_report(
  traced: SurveyWithStints,
  opened: Archive,
  options: Options,
  row_options: RowOptions,
) -> Text {
  surveyed = traced.survey
  ignored = row_options.ignore.map(start => system.raw_name_bytes(start.text()))
  extent: Extent = if options.json { :whole } else { :excerpt }
  request = Request { since: options.since, ignored, extent }
  (lost, digested) = (losses.of(traced, opened, request), digest.of(surveyed, options.since))
  if options.json { return export.rows_json(lost, digested, surveyed.snapshots) }
  reports.rows_text(lost, digested, surveyed)
}

fn refuse_rows(surveyed: Survey) -> u8 {
  name_problems(surveyed)  // One of them may have hidden a marker.
  complain(
    "no snapshot is finished, so no rows can be compared. See --marker and --assume-complete"
  )
  exit_no_report
}

// Prints the report and whatever limits it, and returns the exit code.
fn print(report: Str, surveyed: Survey, completion: Completion) -> u8 {
  io.with_stdout(add => add(report))
  if not completion.is_assumed and not surveyed.has_finished_snapshot() {
    complain(
      "no snapshot is marked by a {completion.marker} file, so altered history leaves out "
        + "removals, rows withdrawn from a file's end and lengthened last lines. "
        + "See --marker and --assume-complete"
    )
  }

  name_problems(surveyed)
  if surveyed.snapshots.all(snapshot => snapshot.problems.is_empty()) {
    0
  } else {
    exit_partly_unreadable
  }
}

fn name_problems(surveyed: Survey) {
  for snapshot in surveyed.snapshots {
    for problem in snapshot.problems {
      complain("{snapshot.name}/{problem.path}: {problem.reason}")
    }
  }
}

fn complain(message: Str) { io.print_error("lifeof: {wording.printable(message)}") }

fn main() -> u8 {
  claim never uses files except [files.read]

  command = cli.read<Command>("lifeof") catch e { return cli.report(e) }
  run(command) catch failure {
    complain(match failure {
      io.Error(e) => e.unquoted()
      survey.Refusal(:no_snapshots) => "the archive has no folders named like 2027-01-31"
      survey.Refusal(:no_such_dataset(path)) => "no snapshot has a readable dataset at {path}"
    })

    exit_no_report
  }
}
