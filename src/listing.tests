import system { FakeDisk }
import ./sketches { by_marker }

fn disk_with_snapshot() -> FakeDisk {
  var disk = FakeDisk.new()
  for path in [".complete", "a.csv", "roads/b.csv", "roads/.b.csv.Xy12", ".git/HEAD"] {
    disk.write_file("archive/day/{path}", "1\n")
  }

  disk
}

with Fs, Disk, FileInfo, FileControl = disk_with_snapshot()

fn listed(name: Str = "day", completion: Completion = by_marker) -> Listing {
  list(io.Folder.open_to_read("archive"), name, completion)
}

fn Listing.paths(self) -> List<Text> { @entries.map(entry => entry.path) }

test "files in subfolders are listed, and hidden ones aren't" {
  listing = listed()
  expect listing.paths() == ["a.csv", "roads/b.csv"]
  expect listing.collection == :finished and listing.problems.is_empty()
}

test "a snapshot is finished only if its marker or the user says so" {
  expect listed(completion: Completion { marker: "DONE" }).collection == :unmarked
  expect listed(completion: Completion { marker: "roads" }).collection == :unmarked
  expect listed(completion: Completion { marker: "DONE", is_assumed: true }).collection == :finished

  Fs.write_file("archive/day/DONE", "")
  listing = listed(completion: Completion { marker: "DONE" })
  expect listing.collection == :finished and listing.paths() == ["a.csv", "roads/b.csv"]
}

test "a name that says unfinished outweighs the marker and the user" {
  io.rename("archive/day", "archive/day.partial")
  expect listed("day.partial", Completion { ..by_marker, is_assumed: true }).collection
    == :unfinished
}

test "a folder that can't be read is a problem, and the rest is still listed" {
  file_details.chmod("archive/day/roads", 0)
  listing = listed()
  expect listing.paths() == ["a.csv"]
  expect listing.problems == [Problem { path: "roads", reason: "access is denied" }]

  file_details.chmod("archive/day", 0)
  expect listed().problems == [problem("", :denied)]
}

test "symbolic links and pipes are problems, and aren't followed" {
  file_details.make_symlink("roads", "archive/day/streets")
  file_details.make_pipe("archive/day/pipe", 0o600)
  listing = listed()
  expect listing.paths() == ["a.csv", "roads/b.csv"]
  expect listing.problems == [problem("pipe", :not_file), problem("streets", :link)]
}

test "two files share a stamp only if device, inode, size and time all agree" {
  file = file_details.metadata_of(io.open("archive/day/a.csv"))
  other = each(
    Metadata { ..file, device: file.device + 1 },
    Metadata { ..file, inode: file.inode + 1 },
    Metadata { ..file, size: file.size + 1 },
    Metadata { ..file, modified: FileTime { ..file.modified, seconds: 1 } },
  )

  expect Stamp.of(other) != Stamp.of(file)
  expect Stamp.of(Metadata { ..file, links: file.links + 1 }) == Stamp.of(file)
}

// A collector that's at work on the snapshot, and acts just after the walk has read its names.
type Collector = finishes | starts_again | removes_a_table

Collector is Fs {
  forward begin,
    read,
    write,
    list_with_stat,
    stat_path,
    prefetch,
    mkdir,
    mkdir_above,
    rename,
    remove

  fn list(self, at: system.At) -> Fs.list {
    names = Fs.list(at)
    @act() catch e { panic("{e}") }
    match names {
      :ok(found) => :ok(found)
      else => panic("the folder can be listed")
    }
  }
}

fn Collector.act(self) {
  match self {
    :finishes => for name in ["z.csv", ".complete"] { io.save("archive/day/{name}", "") }
    :starts_again => io.remove("archive/day/.complete")
    :removes_a_table => io.remove("archive/day/a.csv")
  }
}

test "a marker that's written during the walk doesn't vouch for the listing" {
  io.remove("archive/day/.complete")
  listing = with Fs = Collector.finishes { listed() }
  expect listing.collection == :unmarked and not listing.paths().has("z.csv")
  expect listed().collection == :finished and listed().paths().has("z.csv")
}

test "a marker that's taken away during the walk doesn't vouch for the listing" {
  with Fs = Collector.starts_again { expect listed().collection == :unmarked }
}

test "a name that vanishes during the walk is a problem, and not an absence" {
  with Fs = Collector.removes_a_table { expect listed().problems == [problem("a.csv", :missing)] }
}
