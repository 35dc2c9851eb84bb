import system { FakeDisk }
import ./sketches

with Fs, Disk, FileInfo, FileControl = FakeDisk.new()

// Names each copy by its path and its day, counting from 1.
fn updates_in(days: [Text]) -> List<Text> {
  traced = sketches.survey_with_stints(days)
  traced.survey.datasets
    .flat_map(dataset => traced.updates_of(dataset))
    .map((Update { earlier, later }) => {
      "{earlier.path}{earlier.at + 1} {later.path}{later.at + 1}"
    })
}

test "an update is from the last copy of the old contents to the first of the new" {
  expect updates_in(["a=1;", "a<a", "a=1;", "a=2;", "a<a", "a=1;"]) == ["a3 a4", "a5 a6"]
}

test "whatever an unfinished snapshot holds is passed over" {
  between = each("?", "? a=h;", "? a=503", "? a=h;1;", "? a=h;2;", "@2027-01-02.partial a=503")
  expect updates_in(["a=h;1;", between, "a=h;2;"]) == ["a1 a3"]
  expect updates_in(["a=h;1;", between, "a=h;1;"]).is_empty()
  expect updates_in(["? a=h;1;", between, "a=h;3;", "? a=503"]).is_empty()
}

test "a copy counts if its snapshot is finished, though another file there can't be read" {
  expect updates_in(["a=1;", "a=2; b!", "a! b=", "a=3; b<b"]) == ["a1 a2", "a2 a4"]
}

test "updates cross renames and removals" {
  expect updates_in(["a=h;1; z=", "? b<a", "b=h;2; z=", "z=", "b=h;3; z="]) == ["a1 b3", "b3 b5"]
}
