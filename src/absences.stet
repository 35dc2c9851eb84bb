// Decides when a dataset that has gone is called removed, and what it's called until then.
import ./history { Event, Happening }
import ./snapshots { Position, Snapshot, absences_before, shows_absence }

// How many complete snapshots in a row have to lack a dataset for it to be removed.
pub type Patience = Int where it >= 1

// `doubts` cover the snapshots before the removal, or all of them if there's none.
pub data Absence { doubts: List<Event> = [], removed_at: Position? = none }

// Follows a path of which no copy was read from `gone_at` until just before `end`.
pub fn follow(
  path: Str,
  gone_at: Position,
  end: Position,
  snapshots: [Snapshot],
  removed_after: Patience,
) -> Absence {
  proved require every at in gone_at..end {
    at < snapshots.size and snapshots[at].has_no_copy(path)
  }

  claim every doubt in result.doubts {
    doubt.what is :absent | :missing | :unreadable and not doubt.is_unconfirmed
  }

  claim if result.removed_at is some(at) {
    shows_absence(snapshots, at, path) and absences_before(snapshots, at + 1, path) >= removed_after
  }

  var absence = Absence {}, in_a_row = 0
  for at in gone_at..end {
    invariant absence.removed_at is none and in_a_row <= absences_before(snapshots, at, path)

    if snapshots[at].is_complete() {
      in_a_row += 1
      if in_a_row == removed_after {
        absence.removed_at = at
        break
      }

      absence.add_doubt(at, path, :absent)
    } else if snapshots[at].has_problem_at(path) {
      in_a_row = 0  // The name is there, so this snapshot doesn't lack it.
      absence.add_doubt(at, path, :unreadable)
    } else {
      // A failed collection shows neither that the dataset is gone nor that it's back.
      absence.add_doubt(at, path, :missing)
    }
  }

  absence
}

fn Absence.add_doubt(edit self, at: Position, path: Str, take what: Happening) {
  if edit @doubts.last() is some(last) and last.what.kind() == what.kind() {
    last.through = at
  } else {
    @doubts.push(Event { at, through: at, path, what })
  }
}
