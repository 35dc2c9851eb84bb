// Lists the files in one snapshot's folder, without opening any of them.
import file_details
import io
import system { FileTime, FsError }
import unix { Metadata }
import ./snapshots { Collection, Problem }

// Hard links to one file have the same Stamp. The size and the time are here so that a file that's
// written to during the survey, or an inode that's reused, doesn't pass for the old one.
pub data Stamp { device: Int, inode: Int, size: Int, modified: FileTime }

pub fn Stamp.of(metadata: Metadata) -> Stamp {
  Metadata { device, inode, size, modified, .. } = metadata
  Stamp { device, inode, size, modified }
}

pub data Entry { path: Text, stamp: Stamp, link_count: Int }

// How to tell that the collector finished a snapshot.
pub data Completion { marker: Text, is_assumed: Bool = false }

pub data Listing { collection: Collection, entries: List<Entry> = [], problems: List<Problem> = [] }

// Whatever can't be examined becomes one of the listing's problems.
pub fn list(archive: io.Folder, name: Str, completion: Completion) -> Listing {
  // The marker has to be there both before and after the walk. Otherwise the collector could finish
  // during it, and vouch for a listing that lacks its last files.
  var marker = look_for_marker(archive, name, completion.marker)
  var listing = Listing { collection: :unmarked }
  listing.walk(archive, name, completion.marker)
  if snapshots.is_named_unfinished(name) {
    listing.collection = :unfinished
  } else if completion.is_assumed {
    listing.collection = :finished
  } else {
    if marker is :present { marker = look_for_marker(archive, name, completion.marker) }
    match marker {
      :present => listing.collection = :finished
      :absent => {}

      // If the snapshot's own folder can't be read, that says it all.
      :unknown(reason) => if not listing.problems.any(found => found.path.is_empty()) {
        listing.problems.push(problem(completion.marker, reason))
      }
    }
  }

  listing
}

type Presence = present | absent | unknown(FsError)

fn look_for_marker(archive: io.Folder, name: Str, marker: Str) -> Presence {
  stat = archive.stat("{name}/{marker}") catch e { return :unknown(e.reason) }
  if stat?.kind == :file { :present } else { :absent }
}

// The library's walks pass over a name that vanishes. Here every name has to be accounted for,
// since one that's left out would look like a removal.
fn Listing.walk(edit self, archive: io.Folder, name: Str, marker: Str) {
  var pending: List<Text> = [""]
  while pending.pop() is some(parent) {
    {
      folder = archive.subfolder(join(name, parent))
      for child in folder.list_names() {
        path = join(parent, child)
        if child.starts_with(".") or path == marker { continue }
        @examine(folder, child, path, edit pending) catch e {
          @problems.push(problem(path, e.reason))
        }
      }
    } catch e {
      @problems.push(problem(parent, e.reason))
    }
  }
}

fn Listing.examine(edit self, folder: io.Folder, name: Str, path: Str, edit pending: List<Text>) {
  metadata = file_details.metadata_in(folder, name) else fail folder.error(name, :missing)
  match metadata.kind {
    :file => @entries.push(Entry { path, stamp: Stamp.of(metadata), link_count: metadata.links })
    :folder => pending.push(path)
    :link => fail folder.error(name, :link)
    :pipe | :socket | :char_device | :block_device | :unknown => fail folder.error(name, :not_file)
  }
}

fn join(parent: Str, child: Str) -> Text {
  if parent.is_empty() or child.is_empty() { parent + child } else { "{parent}/{child}" }
}

pub fn problem(path: Str, reason: FsError) -> Problem { Problem { path, reason: "{reason}" } }
