// Runs a whole survey: scans the archive, and then tells each dataset's history.
import cores
import time { Date }
import ./absences { Patience }
import ./archive { Archive }
import ./evidence { changes_are_shown, changes_are_true, removals_are_shown }
import ./history { Event }
import ./lineage
import ./listing { Completion }
import ./snapshots { Position, Snapshot }
import ./stints { Stint, StintId, Tracker }
import ./updates { Update, are_between_finished_copies }

// `path` is the dataset's latest name, and `chain` has its stints, oldest first.
pub data Dataset { path: Text, events: List<Event>, chain: List<StintId> }

// The datasets are in order of their latest names. `unidentified` has the newest snapshot's
// unreadable files that are in no history, because it takes a file's contents to tell whose it is.
pub data Survey { snapshots: List<Snapshot>, datasets: List<Dataset>, unidentified: List<Event> }

// A survey, and the stints that its datasets' chains refer to. Only `rows` needs those.
pub type SurveyWithStints { pub readonly survey: Survey, stints: List<Stint> }
  claim every stint in @stints { stint.is_faithful(@survey.snapshots) }

pub type Refusal = no_snapshots | no_such_dataset(path: Text)

// Surveys the datasets that have ever been at or below one of `paths`, or all if it's empty.
pub fn run(
  archive: Archive,
  completion: Completion,
  paths: [Text],
  removed_after: Patience = 1,
) -> SurveyWithStints {
  claim never uses files except [files.read]

  // Absence from an incomplete or unreadable snapshot is never called a removal, and nor is a file
  // that the snapshot has. Enough complete snapshots have lacked it since its last copy.
  claim if succeeds {
    every dataset in result.survey.datasets {
      removals_are_shown(dataset.events, result.survey.snapshots, removed_after)
    }
  }

  // A change is judged by the event's own file and an earlier copy of the version before it.
  claim if succeeds {
    every dataset in result.survey.datasets {
      changes_are_shown(dataset.events, result.survey.snapshots)
    }
  }

  // It's an addition only if the bytes of that copy are an exact prefix of that file's.
  claim if succeeds {
    every dataset in result.survey.datasets { changes_are_true(dataset.events, archive) }
  }

  var tracker = Tracker.new()
  archive.scan(completion, scan => tracker.add(scan))
  if tracker.snapshots.is_empty() { fail Refusal.no_snapshots }
  for path in paths {
    if not tracker.stints.any(stint => is_within(stint.path, path)) {
      fail Refusal.no_such_dataset(path)
    }
  }

  var chains = lineage.trace_datasets(tracker, archive)
  if not paths.is_empty() {
    chains.retain(chain => {
      chain.any(id => paths.any(path => is_within(tracker.stints[id].path, path)))
    })
  }

  chains.sort_by(chain => tracker.stints[chain[chain.size - 1]].path[..])
  datasets = tell_all(chains, tracker, archive, removed_after)
  unidentified = unidentified_files(tracker, datasets, paths)
  SurveyWithStints {
    survey: Survey { snapshots: tracker.snapshots, datasets, unidentified },
    stints: tracker.stints,
  }
}

fn unidentified_files(tracker: Tracker, datasets: [Dataset], paths: [Text]) -> List<Event> {
  newest = tracker.snapshots.size - 1
  var unread = copy tracker.unread_since

  // A path that was only absent is in no stint, but its dataset's history still tells of it.
  for dataset in datasets {
    if dataset.events.last() is some(last) and last.what is :unreadable and last.through == newest {
      _ = unread.swap_remove(last.path)
    }
  }

  events = unread.map((path, at) => Event { at, through: newest, path, what: :unreadable })
  events.filter(event => paths.is_empty() or paths.any(path => is_within(event.path, path)))
}

fn tell_all(
  chains: [List<StintId>],
  tracker: Tracker,
  archive: Archive,
  removed_after: Patience,
) -> List<Dataset> {
  claim if succeeds {
    every dataset in result {
      removals_are_shown(dataset.events, tracker.snapshots, removed_after)
    }
  }

  claim if succeeds {
    every dataset in result { changes_are_shown(dataset.events, tracker.snapshots) }
  }

  claim if succeeds {
    every dataset in result { changes_are_true(dataset.events, archive) }
  }

  cores.map(chains, chain => {
    stints = chain.map(id => tracker.stints[id])
    events = history.tell(stints, tracker.snapshots, archive, removed_after)
    Dataset { path: stints[stints.size - 1].path, events, chain }
  })
}

// This frees the stints, so that a report that doesn't need them has that memory.
pub fn SurveyWithStints.into_survey(take self) -> Survey { @survey }

// Takes one of this survey's datasets.
pub fn SurveyWithStints.updates_of(self, dataset: Dataset) -> List<Update> {
  // Nothing in an unfinished snapshot is ever picked to have its rows compared.
  claim are_between_finished_copies(result, @survey.snapshots)

  updates.of(dataset.chain.map(id => @stints[Int(id)]), @survey.snapshots)
}

pub fn Survey.has_finished_snapshot(self) -> Bool {
  @snapshots.any(snapshot => snapshot.is_finished())
}

// Whether the snapshot at this position isn't from before `since`.
pub fn Survey.is_since(self, at: Position, since: Date?) -> Bool {
  date = since else return true
  @snapshots[at].date >= date
}

// Leaves out the events that ended before `since`, and the datasets that have no others.
pub fn Survey.datasets_since(self, since: Date?) -> List<Dataset> {
  @datasets.filter_map(dataset => {
    events = dataset.events.filter(event => @is_since(event.through, since))
    if events.is_empty() {
      none
    } else {
      Dataset { path: dataset.path, events, chain: dataset.chain }
    }
  })
}

fn is_within(path: Str, wanted: Str) -> Bool {
  rest = path.strip_prefix(wanted.trim_suffix("/")) else return false
  rest.is_empty() or rest.starts_with("/")
}

test is_within {
  "roads/a.csv", "roads/a.csv" => true
  "roads/a.csv", "roads"       => true
  "roads/a.csv", "roads/"      => true
  "roads/a.csv", "road"        => false
  "roads/a.csv", "a.csv"       => false
}
