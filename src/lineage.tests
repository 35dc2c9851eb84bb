import system { FakeDisk }
import ./model
import ./samples { Churn, Days, PlainDay, Sparse }
import ./sketches

with Fs, Disk, FileInfo, FileControl = FakeDisk.new()

// Returns the paths of each dataset's stints.
fn datasets(days: [Text]) -> List<Text> {
  tracker = sketches.track(days)
  chains = trace_datasets(tracker, sketches.open())
  chains.map(chain => chain.map(id => tracker.stints[id].path).join(" "))
}

test "a rename is followed by its hard link or by its contents" {
  expect datasets(["a=1", "b<a", "c=1", "a<c"]) == ["a b c a"]
}

test "among identical files, a link decides, then the file's name, and then the order" {
  expect datasets(["a=1 b=1 old/c=1 p=1 q=1", "e<b f<a g=1 h=1 new/c=1"])
    == ["a f", "b e", "old/c new/c", "p g", "q h"]
}

test "a link is traced to the latest of a path's fresh copies" {
  for mark in ["", "? "] {
    expect datasets(["a=0 b=0", "{mark}a=1 b=1", "{mark}a=1 b=1", "c<b d<a"]) == ["a d", "b c"]
  }
}

test "a link to the last finished snapshot is traced, though a failed one fetched the file again" {
  expect datasets(["a=", "? a=", "b<<a"]) == ["a b"]
  expect datasets(["a=1 b=1", "? a=1 b=1", "c<<b d<<a"]) == ["a d", "b c"]
}

type Fetch = by_link | afresh | not_at_all
data Attempt { fetch: Fetch, is_finished: Bool }
type Attempts = List<Attempt> where it.size <= 6

// The two tables are identical, so only their links can tell which is which.
test "a link to the last copy or the last finished one is traced, whatever has come between" (
  attempts: Attempts,
) {
  var days: List<Text> = ["a=1 b=1"], last = 0, last_finished = 0
  for attempt in attempts {
    link = "<".repeat(days.size - last)
    files = match attempt.fetch {
      :by_link => "a{link}a b{link}b"
      :afresh => "a=1 b=1"
      :not_at_all => ""
    }

    if attempt.fetch != :not_at_all {
      last = days.size
      if attempt.is_finished { last_finished = last }
    }

    days.push(if attempt.is_finished { files } else { "? {files}" })
  }

  for original in [last, last_finished] {
    link = "<".repeat(days.size - original)
    expect datasets(days + ["c{link}b d{link}a"]) == ["a d", "b c"]
  }
}

test "a path is continued once, though its finished copy and its broken one both turn up" {
  expect datasets(["a=12", "? a=1", "b=12 c=1"]) == ["a b", "c"]
}

test "a path that stays is the same dataset, wherever its old contents go" {
  expect datasets(["a=1 b=2", "a<b b<a", "a=3 b<b kept<a"]) == ["a", "b", "kept"]
}

test "a copy that appears beside its original is another dataset" {
  expect datasets(["a=1", "a<a b<a", "b<b"]) == ["a", "b"]
}

test "a copy isn't a rename just because its original wasn't collected that day" {
  expect datasets(["a=1", "? b<a", "a=2 b<b"]) == ["a", "b"]
}

test "a copy isn't a rename just because its original can't be read" {
  expect datasets(["a=1", "a! b<a"]) == ["a", "b"]
}

test "a rename in an incomplete snapshot is followed, though the file changes afterward" {
  expect datasets(["a=1", "? b<a", "b=2"]) == ["a b"]
}

test "a rename is followed past a broken download on each side" {
  expect datasets(["a=123", "? a=1", "? b=12", "b=123"]) == ["a b"]
}

test "a download that broke before a rename doesn't hide the table's latest version" {
  expect datasets(["a=h;1;", "? a=h;9;8;", "? a=h", "b=h;9;8;"]) == ["a b"]
  expect datasets(["? a=h;1;2;", "? a=h;1", "? a=h", "? b=h;1;2;"]) == ["a b"]
}

test "a file that matches a broken download continues the table only if nothing else does" {
  expect datasets(["a=h;1;2;", "? a=h;", "b=h; c=h;1;2;"]) == ["a c", "b"]
  expect datasets(["a=h;1;2;", "? a=h;", "b=h; c=h;1;2;3;"]) == ["a c", "b"]
  expect datasets(["a=h;1;2;", "? a=h;", "z=", "b=h; c=h;1;2;"]) == ["a c", "z", "b"]
  expect datasets(["a=h;1;2;", "? a=h;", "b=h;"]) == ["a b"]
}

test "a download that broke after a rename is made up for, even by an unfinished snapshot" {
  expect datasets(["a=h;1;2;", "? b=h", "? b=h;1;2;"]) == ["a b"]
  expect datasets(["a=h;1;2;", "? b=h", "? b=h;1;2;", "b=h;1;9;"]) == ["a b"]
}

test "a table that has grown goes by its longest match, though its first download broke" {
  expect datasets(["a=h;1;2;3; b=h;1;", "? c=h;1;2", "c=h;1;2;3;4; d=h;1;5;"]) == ["a c", "b d"]
}

test "a later return to old contents doesn't outweigh the contents that a path arrived with" {
  expect datasets(["a=h;1;", "? b=h;1;2;", "? c=h;1;2;3;", "c=h;1;"]) == ["a b c"]
  expect datasets(["a=h;1234;", "? b=h;1234;5;", "? b=h;6;", "? c=h;6;7;", "c=h;1234;"])
    == ["a b c"]
}

test "a new path's finished copy counts as much as the broken first copy that it completes" {
  expect datasets(["a=h;1;2;3; b=h;1;", "? c=h;1;2", "c=h;1;2;3;"]) == ["a c", "b"]
}

test "a new path's finished copy is a last resort only if it doesn't start with the first" {
  for (finished, is_replaced) in [("12", false), ("123", false), ("1", true), ("134", true)] {
    tracker = sketches.track(["", "? a=12", "a={finished}"])
    arrival = ends.of(tracker, sketches.open()).arrival(StintId(0))
    expect (arrival.replacement is not none) == is_replaced
  }
}

test "a rename is followed past a first copy that matches nothing" {
  expect datasets(["a=1", "? b=error", "b=1", "a=2 b<b"]) == ["a b", "a"]
  expect datasets(["a=h;1;", "? b=error", "b=h;1;2;"]) == ["a b"]
}

test "a new path that arrived with a table's rows comes before one that got them later" {
  expect datasets(["a=h;1;", "? b=error c=h;1;2;", "b=h;1;3; c<c"]) == ["a c", "b"]
}

test "a copy that was later replaced can still match the old path's last resort" {
  expect datasets(["a=h;", "? a=h;1;2;", "? a=h;1;", "? b=h;1;9;", "b=x"]) == ["a b"]
  expect datasets(["a=h;1;2;", "? a=h;1;", "? b=h;1;9;", "b=x"]) == ["a", "b"]
}

test "what a path holds after its first finished copy says nothing of where it came from" {
  expect datasets(["a=h;1;", "b=h", "b=h;1;"]) == ["a", "b"]
}

test "a removed dataset comes back by its path, or else by its contents" {
  expect datasets(["a=1 b=2 z=0", "z<z", "a=3 c=1 d=2 z<z"]) == ["a a", "b d", "z", "c"]
}

test "a removed path takes up its dataset ahead of every kind of rename" {
  (back, mark) = (each("a<x/a", "a=h;2;", "a=h;2;3;"), each("", "? "))
  expect datasets(["a=h;1;", "x/a=h;2;", mark + back]) == ["a a", "x/a"]
  expect datasets(["a=h;1;", "b=h;2;", "? b=h", "{mark}a=h"]) == ["a a", "b"]
}

test "two identical tables that take turns stay apart" {
  expect datasets(["a=1 b=1", "b<b", "a<b", "b<a", "a<b"]) == ["a a a", "b b"]
}

test "a table that reappears under another name can take its old one again" {
  (first, second) = (each("", "? "), each("", "? "))
  expect datasets(["a=1", "z=", "{first}b=1", "{second}a=1"]) == ["a b a", "z"]
  expect datasets(["a=1", "z=", "{first}b=1", "{second}a<b c=1"]) == ["a b a", "z", "c"]
  expect datasets(["a=1", "z=", "{first}b=1", "{second}c<b", "c=2", "a=2"]) == ["a b c a", "z"]
}

test "a dataset that has reappeared leaves its path free for another's rename" {
  expect datasets(["a=1", "x=2", each("", "? ") + "b=1 x<x", "a<x b<b"]) == ["a b", "x a"]
}

test "a path that's back, and isn't a rename, takes its dataset back from an earlier copy" {
  expect datasets(["a=1", "z=", "b=1", "a=2 b<b"]) == ["a a", "z", "b"]
}

test "old contents that turn up with a removed path, or after it, don't free it for a rename" {
  mark = each("", "? ")
  expect datasets(["a=1", "x=2", "{mark}a<x b=1"]) == ["a a", "x", "b"]
  expect datasets(["a=1", "x=2", "{mark}a<x", "a<a b=1"]) == ["a a", "x", "b"]
}

test "a copy that's older than a removal, or continues another table, doesn't free the path" {
  mark = each("", "? ")
  expect datasets(["a=1", "a<a b=1", "b<b x=2", "a<x b<b"]) == ["a a", "b", "x"]
  expect datasets(["a=1 b=1", "b<b x=2", "{mark}c=1 x<x", "a<x c<c"]) == ["a a", "b c", "x"]
  expect datasets(["a=1 b=1", "x=2", "{mark}c=1 x<x", "b<x c<c"]) == ["a c", "b b", "x"]
  expect datasets(["a=1 b=12", "x=2", "? c=1", "c=12 x=2", "b<x c<c"]) == ["a c", "b b", "x"]
}

test "of two paths that come back together, only one whose dataset has reappeared is a rename" {
  expect datasets(["a=1 b=2", "x=3", "c=1 x<x", "a<c b<x"]) == ["a c a", "b b", "x"]
  expect datasets(["a=1 b=2", "? b=1", "z=", "c=1", "a=3 b<c"]) == ["a a", "b c b", "z"]
}

test "whether a dataset has reappeared can depend on contents that it never had" {
  expect datasets(["a=1 b=12", "x=2", "? c=1", "? c=12", "b<<<x c<c"]) == ["a c", "b b", "x"]
  expect datasets(["a=1 b=1", "? a=2 b=1", "x=3", "c=2 d=1 x<x", "b<x c<c d<d"])
    == ["a c", "b d", "x b"]
}

test "once one of two identical removed tables is back, a new copy continues the other" {
  mark = each("", "? ")
  expect datasets(["a=1 b=1", "z=", "{mark}a=2", "{mark}a<a c=1", "a<a b<c"])
    == ["a a", "b c b", "z"]
  expect datasets(["a=1 b=1", "z=", "c=1", "a=2 c<c", "a<a b<c"]) == ["a a", "b c b", "z"]
}

test "a reappearance that freed a path stands, though a better match turns up later" {
  expect datasets(["a=12", "? a=1", "x=3", "b=1 x<x", "a<x b<b", "a<a b<b c=12"])
    == ["a b", "x a", "c"]
}

test "a name that a dataset has left by a rename is free for another dataset" {
  expect datasets(["a=1", "b<a", "a=2 b<b"]) == ["a b", "a"]
  expect datasets(["a=1", "b<a", "x=2", "a<x"]) == ["a b", "x a"]
}

test "empty files are related only by a link" {
  expect datasets(["a= b=", "c= d<b"]) == ["a", "b d", "c"]
}

test "a table that's renamed and grows on one day is followed, by its longest match" {
  expect datasets(["a=h;1; b=h;1;2;", "c=h;1;2;3; d=h;1;4;"]) == ["a d", "b c"]
  expect datasets(["a=h;1;", "?", "b=h;1;2;"]) == ["a b"]
}

test "sharing a heading, or the rows of a table that was removed earlier, isn't a rename" {
  expect datasets(["a=h; b=h;1;", "c=h;2;"]) == ["a", "b", "c"]
  expect datasets(["a=h;1;", "z=", "b=h;1;2;"]) == ["a", "z", "b"]
}

test "an error page in unfinished snapshots makes no rename or reappearance, even by a link" {
  expect datasets(["a=1", "? a=error", each("? b=error", "? b<a"), "b=2"]) == ["a", "b"]
  expect datasets(["a=1", "? a=error", "? b=error", "b=2 c=1"]) == ["a c", "b"]
  expect datasets(["a=1 b=2", "? a=error b=error", "? c=error d=error", "c<<<b d<<<a"])
    == ["a d", "b c"]
  expect datasets(["a=1", "? a=error", "z=", "? b=error", "b=2"]) == ["a", "z", "b"]
}

test "an error page that a removed path comes back with makes no rename" {
  expect datasets(["a=1", "z=", "? a=error", "? b=error", "b=2"]) == ["a a", "z", "b"]
}

test "a copy that doesn't start with its path's last finished one matches only a finished copy" {
  (changed, renamed) = each(("a=h;9;", "b=h;9;"), ("a=h;9;", "b=h;9;8;"), ("a=h;1;", "b=h;1;"))
  expect datasets(["a=h;1;2;", "? {changed}", "? {renamed}"]) == ["a", "b"]
  expect datasets(["a=h;1;2;", "? {changed}", "? {renamed}", "b=x"]) == ["a", "b"]
  expect datasets(["a=h;1;2;", "? {changed}", "? {renamed}", renamed]) == ["a b"]
}

test "a copy matches an unfinished one if it extends its path's finished copy, or there's none" {
  expect datasets([each("a=1", "? a=9"), "? a=12", "? b=12"]) == ["a b"]
}

test "a link or a file's name doesn't make a rename skip the names in between" {
  expect datasets(["a=1", "? b=1", "c<<a"]) == ["a b c"]
  expect datasets(["a=1", "? b=1", "new/a=1"]) == ["a b new/a"]
  expect datasets(["a=1", "? b=1", "? c<<a", "d<<b"]) == ["a b c d"]
}

test "identical tables that are each renamed twice still go by their links" {
  expect datasets(["a=1 b=1", "? c=1 d=1", "e<<b f<<a"]) == ["a c f", "b d e"]
}

test "a name that a rename skips is another table if it overlaps, or has other contents" {
  expect datasets(["a=1", "? b=1", "b<b c<<a"]) == ["a c", "b"]
  expect datasets(["a=1", "? b=1", "c<<a d<b"]) == ["a c", "b d"]
  expect datasets(["a=1", "? b=1", "? b=2", "c<<<a"]) == ["a c", "b"]
  expect datasets(["a=h;1;2;", "? b=h;1;", "c<<a"]) == ["a c", "b"]
}

test "a table that has left its other names continues at its old one, whatever it holds" {
  back = each("", "? ") + each("a=1", "a=9")
  expect datasets(["a=1", "z=", "b=1", back]) == ["a b a", "z"]
  expect datasets(["a=1", "z=", "b=1", "b=2", "c=2", "z=", "d=2", "d=3", "z=", back])
    == ["a b c d a", "z z z"]
}

test "an old name doesn't follow a table's other names if one is still held, or it's a rename" {
  expect datasets(["a=1", "z=", "b=1", "a=2 c=1"]) == ["a a", "z", "b c"]
  expect datasets(["a=1", "z=", "b=1", "z=", "c=1", "a=2 c<c"]) == ["a a", "z z", "b c"]
  expect datasets(["a=1", "z=", "b=1", "z=", "a=1 b=2"]) == ["a a", "z z", "b b"]
  expect datasets(["a=1", "x=2", "b=1 x<x", "x<x", "a<x"]) == ["a b", "x a"]
}

test "once a table is back at its old name, a file beside it at its other name is a new table" {
  expect datasets(["a=1", "z=", "b=1", "z=", each("", "? ") + "a=1", "a<a b=2"])
    == ["a b a", "z z", "b"]
}

test "an error page at a table's old name doesn't keep it from coming back at its other one" {
  expect datasets(["a=1", "z=", "b=1", "? a=error", "z=", "b=2"]) == ["a b a b", "z z"]
}

test "old names that are taken between two complete snapshots are all one table's" {
  expect datasets(["a=1", "z=", "b=1", "? a=1", "c<<b"]) == ["a b a c", "z"]
  expect datasets(["a=1", "z=", "b=1", "z=", "? a=1", "? b=1", "? c<<a", "d<<b"])
    == ["a b a b c d", "z z"]
}

fn expect_as_modeled(plain: [PlainDay]) {
  tracker = sketches.track(plain.map(day => day.sketch))
  chains = trace_datasets(tracker, sketches.open())
  traced = chains.map(chain => chain.map(id => tracker.stints[id]))
  expect traced.map(stints => stints.map(stint => "{stint.path}@{stint.start()}"))
    == model.datasets(plain).map(lives => lives.map(life => "{life.path}@{life.first}"))
}

test "each new path continues the one that a plain model chooses" (days: Days) {
  expect_as_modeled(samples.plain_days(days, may_rename: true))
}

test "each path that comes back continues the one that a plain model chooses" (churn: Churn) {
  expect_as_modeled(samples.churning_days(churn))
}

test "each old name that a table takes again continues the one that a plain model chooses" (
  sparse: Sparse,
) {
  expect_as_modeled(samples.sparse_days(sparse))
}
