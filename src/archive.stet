// Reads the snapshots in an archive, and uses hard links to avoid reading a file again.
import cores
import file_details
import io
import system { FsError }
import ./contents { Candidates, Comparison, Content }
import ./listing { Completion, Entry, Listing, Stamp }
import ./snapshots { Problem, Snapshot }

// Listings are most of the work, so several are made side by side. This bounds their memory.
const snapshots_listed_at_once = 16

// One snapshot's copy of a dataset.
pub data Capture { content: Content, stamp: Stamp }

// A snapshot, and each of its files that could be read, by path.
pub type Scan { pub readonly snapshot: Snapshot, pub readonly captures: Map<Text, Capture> }
  // A file that was listed can't be dropped silently, or it would look like a removal.
  claim @snapshot.problems.size > 0 or every path in @snapshot.listed_paths { @captures.has(path) }
  claim identical(@snapshot.captures, @captures)

pub type Archive { folder: io.Folder }

pub fn open(path: Path) -> Archive { Archive { folder: io.Folder.open_to_read(path) } }

// A dated file, such as a log, isn't a snapshot. Anything else with a date is taken for one, so
// that it's reported if it can't be read.
fn Archive.snapshot_names(self) -> List<Text> {
  names = @folder.list_names().filter(name => {
    if snapshots.date_in(name) is none { return false }
    stat = @folder.stat(name) catch io.Error(_) { return true }
    stat?.kind != :file
  })

  snapshots.oldest_first(names)
}

// Visits each snapshot, oldest first. Fails only if the archive's own folder can't be listed.
pub fn Archive.scan(self, completion: Completion, visit: fn(Scan)) {
  var known = KnownFiles {}
  for names in @snapshot_names().chunks(snapshots_listed_at_once) {
    listings = cores.map(names, name => listing.list(@folder, name, completion))
    for at, name in names { visit(@read_snapshot(name, listings[at], edit known)) }
  }
}

fn Archive.read_snapshot(self, name: Str, listed: Listing, edit known: KnownFiles) -> Scan {
  claim result.snapshot.listed_paths == listed.entries.map(entry => entry.path)
  claim result.snapshot.collection == listed.collection
  claim result.snapshot.problems.size >= listed.problems.size

  var captures = Map<Text, Capture>(), unread = Map<Stamp, List<Entry>>()
  for at, entry in listed.entries {
    invariant every done in listed.entries[..at] {
      captures.has(done.path) or (unread.get(done.stamp) is some(links) and links.has(done))
    }

    if known.follow_link(entry.stamp) is some(content) {
      captures[entry.path] = Capture { content, stamp: entry.stamp }
    } else {
      unread.get_or_insert(entry.stamp, []).push(entry)
    }
  }

  files = unread.values()
  readings = cores.map(files, links => @read_file(name, links[0]))
  var problems = listed.problems
  for at, links in files {
    invariant problems.size > 0 or every entry in listed.entries {
      captures.has(entry.path) or any index in at..files.size { files[index].has(entry) }
    }

    match readings[at] {
      :content(content) => {
        known.remember(links[0].stamp, content, links[0].link_count - links.size)
        for link in links { captures[link.path] = Capture { content, stamp: link.stamp } }
      }
      :failed(reason) => for link in links {
        problems.push(Problem { ..listing.problem(link.path, reason), is_dataset: true })
      }
    }
  }

  problems.sort_by(problem => problem.path[..])
  date = snapshots.date_in(name) else panic("only dated names are scanned")
  snapshot = Snapshot {
    name,
    date,
    collection: listed.collection,
    file_count: captures.size,
    problems,
    listed_paths: proof_only(listed.entries.map(entry => entry.path)),
    captures: proof_only(captures),
  }

  Scan { snapshot, captures }
}

type Reading = content(Content) | failed(FsError)

fn Archive.read_file(self, snapshot: Str, entry: Entry) -> Reading {
  location = Location { path: "{snapshot}/{entry.path}", stamp: entry.stamp }
  content = @with_file(location, contents.of_file) catch e { return :failed(e.reason) }

  :content(content)
}

// Where to find a file that a scan has read. The path starts with its snapshot's name.
pub data Location { path: Text, stamp: Stamp }

// Whether every read of the file at this path, so far, has agreed with these bytes.
pub spec fn Archive.holds(self, path: Str, bytes: [u8]) -> Bool {
  io.holds(@folder.name_of(path), bytes)
}

pub fn Archive.compare(self, earlier: Location, later: Location) -> Comparison {
  claim every old_bytes: List<u8> {
    every new_bytes: List<u8> {
      if succeeds and @holds(earlier.path, old_bytes) and @holds(later.path, new_bytes) {
        contents.is_overlap(old_bytes, new_bytes, result.overlap.size)
      }
    }
  }

  @with_file(earlier, first => @with_file(later, second => contents.compare(first, second)))
}

pub fn Archive.beginnings_among(self, location: Location, candidates: Candidates) -> List<Content> {
  @with_file(location, file => contents.beginnings_among(file, candidates))
}

// Returns none if the file isn't text.
pub fn Archive.text_at(self, location: Location) -> List<u8>? {
  @with_file(location, contents.text_of)
}

// Fails unless what `use` has read is the very file that was listed, with nothing written since.
fn Archive.with_file<T: Owned>(
  self,
  location: Location,
  use: fn(io.File) -> T fails io.Error,
) -> T {
  file = @folder.open(location.path)
  answer = use(file)
  if Stamp.of(file_details.metadata_of(file)) != location.stamp { fail file.error(:changed) }
  answer
}

// The files that have been read, and have links that the survey hasn't met yet. Each is forgotten
// at its last link, so this stays about the size of one snapshot, however many days a link skips.
type KnownFiles { by_stamp: Map<Stamp, KnownFile> = Map() }
type KnownFile { content: Content, links_left: Int }

fn KnownFiles.remember(edit self, stamp: Stamp, content: Content, links_left: Int) {
  if links_left > 0 { @by_stamp[stamp] = KnownFile { content, links_left } }
}

fn KnownFiles.follow_link(edit self, stamp: Stamp) -> Content? {
  edit file = @by_stamp.get(stamp) else return none
  file.links_left -= 1
  content = file.content
  if file.links_left == 0 { _ = @by_stamp.swap_remove(stamp) }
  content
}
