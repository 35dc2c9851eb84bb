// Finds where a dataset's contents differ from one finished snapshot to the next that holds it.
import ./snapshots { Snapshot }
import ./stints { Sighting, Stint }

// Two finished copies that differ, with no other finished copy between them.
pub data Update { earlier: Sighting, later: Sighting }

// Takes one dataset's stints, oldest first, and reads no file. The timeline's changes wouldn't do,
// since they count what unfinished snapshots hold.
pub fn of(stints: [Stint], snapshots: [Snapshot]) -> List<Update> {
  var found = List<Update>()
  var previous: Sighting? = none
  for stint in stints {
    for span in stint.spans {
      later = span.first_sighting(stint.path) else continue
      if not snapshots[later.at].is_finished() { continue }
      if previous is some(earlier) and earlier.content != later.content {
        found.push(Update { earlier, later })
      }

      previous = span.last_sighting(stint.path)
    }
  }

  found
}
