// What a snapshot's name means, and how far the snapshot can be trusted.
import time { Date }
import ./archive { Capture }
import ./contents { Content }

// A position in the list of snapshots, which has the oldest first.
pub type Position = Size

// What's known of the collector's run.
pub type Collection =
  | finished    // The snapshot has its marker, or the user vouches for it.
  | unmarked    // It has no marker, so the collector may have stopped at any point.
  | unfinished  // Its name says that the collector didn't finish.

// Something that couldn't be read. An empty path means the snapshot's own folder. It's a dataset
// if it was listed as a regular file.
pub data Problem { path: Text, reason: Text, is_dataset: Bool = false }

pub data Snapshot {
  name: Text,
  date: Date,
  collection: Collection,
  file_count: Size,
  problems: List<Problem> = [],  // These are in order of path.
  listed_paths: ProofOnly<List<Text>> = proof_only([]),  // Every file that the walk came upon.
  captures: ProofOnly<Map<Text, Capture>> = proof_only(Map()),  // Those that were read.
}

// Whether the files that are in this snapshot are known to be just what was published.
pub fn Snapshot.is_finished(self) -> Bool { @collection == :finished }

// Whether a file that isn't in this snapshot is known to be gone. An empty snapshot never shows
// that, since a collector with no network can finish without fetching anything.
pub fn Snapshot.is_complete(self) -> Bool {
  @is_finished() and @problems.is_empty() and @file_count > 0
}

pub fn Snapshot.has_problem_at(self, path: Str) -> Bool {
  index = @problems.partition_point(problem => problem.path < path)
  @problems.get(index) is some(problem) and problem.path == path
}

// Whether a snapshot is complete and lacks this path. It doesn't call is_complete, so a slip there
// breaks the proofs.
pub spec fn shows_absence(snapshots: [Snapshot], at: Position, path: Str) -> Bool {
  at < snapshots.size
    and snapshots[at].collection == :finished
    and snapshots[at].problems.size == 0
    and snapshots[at].file_count > 0
    and not snapshots[at].listed_paths.has(path)
}

// Whether no copy was read at this path, and none was listed unless something couldn't be read.
pub spec fn Snapshot.has_no_copy(self, path: Str) -> Bool {
  not @captures.has(path) and (@problems.size > 0 or not @listed_paths.has(path))
}

// How many of the snapshots before `end` show a path's absence, since the last that had a copy of
// it.
pub spec fn absences_before(snapshots: [Snapshot], end: Int, path: Str) -> Int {
  claim result >= 0

  if end <= 0 or end > snapshots.size or snapshots[end - 1].captures.has(path) { return 0 }
  absences_before(snapshots, end - 1, path) + Int(shows_absence(snapshots, end - 1, path))
}

// Whether the scan found these contents at this path.
pub spec fn shows_content(snapshots: [Snapshot], at: Int, path: Str, content: Content) -> Bool {
  0 <= at < snapshots.size
    and snapshots[at].captures.get(path) is some(capture)
    and capture.content == content
}

const unfinished_suffixes: List<Text> = [".partial", ".incomplete", ".failed", ".tmp"]

// Returns the date that a snapshot's name starts with, or none if it isn't a snapshot's name.
pub fn date_in(name: Str) -> Date? {
  date = name.first_bytes("YYYY-MM-DD".size)
  if name.get(date.size) is some(next) and next.is_digit() { return none }
  Date.parse(date)
}

fn without_unfinished_suffix(name: Str) -> Str {
  for suffix in unfinished_suffixes {
    if name.strip_suffix(suffix) is some(stem) { return stem }
  }

  name
}

pub fn is_named_unfinished(name: Str) -> Bool { without_unfinished_suffix(name) != name }

// Sorts by name, except that a failed attempt comes before the retry that has the plain name.
pub fn oldest_first(names: [Text]) -> List<Text> {
  names.sorted().sorted_by(name => (without_unfinished_suffix(name), not is_named_unfinished(name)))
}
