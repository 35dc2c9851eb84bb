// What the archive has to show for a timeline to be true. These are the terms of the survey's
// claims.
import ./archive { Archive }
import ./changes { Version }
import ./contents { Content }
import ./history { Event, Revision }
import ./snapshots { Snapshot, absences_before, shows_absence, shows_content }
import ./stints { Stint }

pub spec fn removals_are_shown(events: [Event], snapshots: [Snapshot], removed_after: Int) -> Bool {
  every event in events {
    event.what is not :removed(_)
      or (shows_absence(snapshots, event.at, event.path)
        and absences_before(snapshots, event.at + 1, event.path) >= removed_after)
  }
}

// Each change starts from the version that the timeline had got to, and is judged by the right
// files.
pub spec fn changes_are_shown(events: [Event], snapshots: [Snapshot]) -> Bool {
  every index, event in events {
    if event.what is :changed(revision) {
      version_after(events[..index]) == revision.earlier
        and compares_its_versions(revision, event, snapshots)
    }
  }
}

pub spec fn version_after(events: [Event]) -> Version? {
  last = events.last() else return none
  match last.what {
    :first_seen(version) => version
    :changed(revision) => revision.later
    else => version_after(events[..events.size - 1])
  }
}

// The later copy is the event's own file, and the other is the one that the report names, in an
// earlier snapshot. The scan found each of them to hold its version, and their contents differ.
// Only an unfinished snapshot can excuse a shorter copy as a broken download.
spec fn compares_its_versions(revision: Revision, event: Event, snapshots: [Snapshot]) -> Bool {
  (earlier, later) = (revision.compared.earlier, revision.compared.later)
  earlier.at < event.at < snapshots.size
    and revision.earlier_copy == "{snapshots[earlier.at].name}/{earlier.path}"
    and revision.compared.later_copy == "{snapshots[event.at].name}/{event.path}"
    and shows_content(snapshots, earlier.at, earlier.path, revision.earlier.content)
    and shows_content(snapshots, event.at, event.path, later.content)
    and later.content != revision.earlier.content
    and if revision.change is :cut_short {
      revision.later == revision.earlier and snapshots[event.at].collection != :finished
    } else {
      revision.later.content == later.content
    }
}

pub spec fn changes_are_true(events: [Event], archive: Archive) -> Bool {
  every event in events {
    if event.what is :changed(revision) { is_true_of_files(revision, archive) }
  }
}

// A change's class is true of the bytes in those two files, if they still differ and have the sizes
// that the scan found.
spec fn is_true_of_files(revision: Revision, archive: Archive) -> Bool {
  every old_bytes: List<u8> {
    every new_bytes: List<u8> {
      if archive.holds(revision.earlier_copy, old_bytes)
          and archive.holds(revision.compared.later_copy, new_bytes)
          and old_bytes.size == revision.earlier.content.size
          and new_bytes.size == revision.compared.later.content.size
          and old_bytes != new_bytes {
        changes.is_true_of(revision.change, old_bytes, new_bytes)
      }
    }
  }
}

// Whether just the right events of the dataset with these stints are called unconfirmed.
pub spec fn labels_are_right(events: [Event], stints: [Stint], snapshots: [Snapshot]) -> Bool {
  every event in events {
    event.is_unconfirmed == match event.what {
      :changed(revision) => revision.change is :rewritten(_) | :returned
        and not (has_finished_copy(stints, revision.earlier.content, snapshots)
          and has_finished_copy(stints, revision.later.content, snapshots))
      :removed(_) => every content: Content { not has_finished_copy(stints, content, snapshots) }
      else => false
    }
  }
}

pub spec fn has_finished_copy(stints: [Stint], content: Content, snapshots: [Snapshot]) -> Bool {
  any stint in stints {
    any span in stint.spans {
      span.state is :held(held)
        and held.content == content
        and snapshots.get(span.from)?.collection == :finished
    }
  }
}
