// Finds where a dataset's contents differ from one finished snapshot to the next that holds it.
import ./snapshots { Snapshot, shows_content }
import ./stints { Sighting, Stint }

// Two finished copies that differ, with no other finished copy between them.
pub data Update { earlier: Sighting, later: Sighting }

spec fn is_finished_copy(sighting: Sighting, snapshots: [Snapshot]) -> Bool {
  shows_content(snapshots, sighting.at, sighting.path, sighting.content)
    and snapshots[sighting.at].collection == :finished
}

// Whether the scan found each update's copies in finished snapshots, and with different contents.
pub spec fn are_between_finished_copies(updates: [Update], snapshots: [Snapshot]) -> Bool {
  every update in updates {
    is_finished_copy(update.earlier, snapshots)
      and is_finished_copy(update.later, snapshots)
      and update.earlier.content != update.later.content
  }
}

// Takes one dataset's stints, oldest first, and reads no file. The timeline's changes wouldn't do,
// since they count what unfinished snapshots hold.
pub fn of(stints: [Stint], snapshots: [Snapshot]) -> List<Update> {
  proved require every stint in stints { stint.is_faithful(snapshots) }
  claim are_between_finished_copies(result, snapshots)

  var found = List<Update>()
  var previous: Sighting? = none
  for stint in stints {
    invariant are_between_finished_copies(found, snapshots)

    for span in stint.spans {
      invariant if previous is some(earlier) { is_finished_copy(earlier, snapshots) }

      later = span.first_sighting(stint.path) else continue
      if not later.is_finished { continue }
      if previous is some(earlier) and earlier.content != later.content {
        found.push(Update { earlier, later })
      }

      previous = span.last_sighting(stint.path)
    }
  }

  found
}
