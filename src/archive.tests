import system { FakeDisk }
import ./sketches { by_marker }

with Fs, Disk, FileInfo, FileControl = FakeDisk.new()

fn write(path: Str, text: Str) { Fs.write_file("archive/{path}", text) }

fn link(from: Str, to: Str) {
  folder = io.Folder.open_to_edit("archive")
  folder.make_folders(to.cut_last('/').0)
  file_details.make_hard_link_in(folder, from, to)
}

fn scan_all() -> List<Scan> {
  var scans = List<Scan>()
  open("archive").scan(by_marker, scan => scans.push(scan))
  scans
}

test "only dated folders are snapshots, and they come oldest first" {
  for day in reverse 1..=20 { write("2027-01-{day.zero_pad(2)}/a", "{day}") }
  write("2027-01-02.log", "")
  write("scripts/fetch", "")
  expect scan_all().map(scan => Int(scan.snapshot.date.day)) == List.filled_by(20, at => at + 1)
}

test "a hard link isn't read again, even under another name or after a gap" {
  write("2027-01-01/a", "1\n")
  link("2027-01-01/a", "2027-01-01/twin")
  write("2027-01-02/other", "2\n")
  link("2027-01-01/a", "2027-01-03/b")
  link("2027-01-01/a", "2027-01-04/b")

  var scans = List<Scan>()
  open("archive").scan(by_marker, scan => {
    scans.push(scan)

    // A read would now fail.
    file_details.chmod("archive/2027-01-01/a", 0) catch e { panic("{e}") }
  })

  expect scans.all(scan => scan.snapshot.problems.is_empty())
  expect scans[0].captures.size == 2
  expect scans[3].captures.get("b") == scans[0].captures.get("a")
}

test "a fresh copy has the same content under another stamp" {
  write("2027-01-01/a", "1\n")
  write("2027-01-02/a", "1\n")
  captures = scan_all().flat_map(scan => scan.captures.values())
  expect captures[0].content == captures[1].content and captures[0].stamp != captures[1].stamp
}

test "a file that can't be read is a problem in each snapshot that links to it" {
  write("2027-01-01/a", "1\n")
  link("2027-01-01/a", "2027-01-02/a")
  file_details.chmod("archive/2027-01-01/a", 0)
  denied = Problem { ..listing.problem("a", :denied), is_dataset: true }
  expect scan_all().map(scan => scan.snapshot.problems) == [[denied], [denied]]
}

test "a file that has changed since it was listed isn't believed" {
  write("2027-01-01/a", "1\n")
  archive = open("archive")
  listed = listing.list(archive.folder, "2027-01-01", by_marker)
  io.append_lines("archive/2027-01-01/a", "2\n")
  expect archive.read_file("2027-01-01", listed.entries[0]) == :failed(:changed)
}
