// A slow, plain model of the survey, written from SPEC.md, README.md and NOTES.md. It works on the
// text of whole days, and shares no code with the program.
import ./samples { Name, PlainDay }

// A path, from the day on which it's first read until the day, if any, that shows it to be gone.
pub data Life { path: Text, first: Int, end: Int }

// In order of first day, and then of path.
fn lives(days: [PlainDay]) -> List<Life> {
  var found = List<Life>()
  for first, day in days {
    for path in Name.all.map(name => name.path) {
      if not day.files.has(path) { continue }
      if found.any(life => life.path == path and life.end > first) { continue }
      var end = first
      while end < days.size and (days[end].files.has(path) or not days[end].shows_absence()) {
        end += 1
      }

      found.push(Life { path, first, end })
    }
  }

  found
}

fn Life.days_where(self, days: [PlainDay], is_wanted: fn(PlainDay) -> Bool) -> List<Int> {
  List.filled_by(@end - @first, at => @first + at).filter(at => is_wanted(days[at]))
}

fn Life.last_seen(self, days: [PlainDay]) -> Int {
  @days_where(days, day => day.files.has(@path) or day.unreadable.has(@path)).last()
    else panic("it was seen on its first day")
}

data File { path: Text, text: Text, inode: Text }

fn Life.file_on(self, day: PlainDay) -> File {
  File { path: @path, text: day.files[@path], inode: day.inodes[@path] }
}

// The first copy, and the first that a finished snapshot holds. Until the `last_resort`, that has
// to start with the first.
fn Life.first_files(self, days: [PlainDay], last_resort: Bool) -> List<File> {
  first = @file_on(days[@first])
  finished = @days_where(days, day => day.files.has(@path) and day.is_finished)
  whole = finished.first_items(1).map(at => @file_on(days[at]))
  [first] + whole.filter(file => last_resort or file.text.starts_with(first.text))
}

// The last copy, and the last that a finished snapshot holds or that's unchanged since one did.
fn Life.last_files(self, days: [PlainDay]) -> List<File> {
  held = @days_where(days, day => day.files.has(@path))
  var whole = List<Int>()
  for at in held {
    is_unchanged = whole.has(at - 1) and days[at].files[@path] == days[at - 1].files[@path]
    if days[at].is_finished or is_unchanged { whole.push(at) }
  }

  (held.last_items(1) + whole.last_items(1)).map(at => @file_on(days[at]))
}

// NOTES.md lists these in this order. Only the last two apply after a removal.
type Evidence = link | name_and_contents | contents | beginning | last_path | last_contents

fn Evidence.relates(self, before: File, after: File) -> Bool {
  is_same = before.text == after.text and before.text != ""
  match self {
    :link => before.inode == after.inode
    :name_and_contents => is_same and before.path.split('/').last() == after.path.split('/').last()
    :contents | :last_contents => is_same
    :beginning => before.text.lines().size >= 2 and after.text.starts_with(before.text)
    :last_path => before.path == after.path
  }
}

// Of the lives that `later` could continue on this evidence, returns the one that it does.
fn Evidence.choose(
  self,
  later: Life,
  others: [Life],
  days: [PlainDay],
  last_resort: Bool,
) -> Life? {
  departed = others.filter(life => {
    life.last_seen(days) < later.first
      and (life.end >= later.first or self is :last_path | :last_contents)
  })

  for after in later.first_files(days, last_resort) {
    var matches = List<(Int, Life)>()
    for life in departed {
      for before in life.last_files(days).filter(before => @relates(before, after)) {
        matches.push((if self == :beginning { before.text.size } else { 0 }, life))
      }
    }

    best = matches.min_by(((shared_size, life)) => {
      (-shared_size, -life.last_seen(days), life.path[..])
    })

    if best is some((_, life)) { return life }
  }

  none
}

// Returns each dataset as its lives, oldest first.
pub fn datasets(days: [PlainDay]) -> List<List<Life>> {
  all = lives(days)
  var next = Map<Life, Life>()
  of_renames = [Evidence.link, :name_and_contents, :contents, :beginning]
  for (evidence, last_resort) in of_renames.map(one => (one, false))
      + Evidence.all.map(one => (one, true)) {
    for later in all {
      if next.values().has(later) { continue }
      unclaimed = all.filter(life => not next.has(life))
      if evidence.choose(later, unclaimed, days, last_resort) is some(earlier) {
        next[earlier] = later
      }
    }
  }

  all.filter(life => not next.values().has(life)).map(first => {
    var chain: List<Life> = [first]
    while next.get(chain[chain.size - 1]) is some(life) { chain.push(life) }
    chain
  })
}
