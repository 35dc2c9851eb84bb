// Generates small archives, and describes each in plain text for the models to work on.
import time { Date }

// There are few bodies, and some start others, so that every kind of change is common.
pub table Body | text: Str {
  empty        | ""
  heading      | "h;"
  broken       | "h;1"
  one_row      | "h;1;"
  longer_row   | "h;10;"
  two_rows     | "h;1;2;"
  altered      | "h;9;2;3;"
}

// These are in order of path. Two have the same file name.
pub table Name | path: Str {
  a            | "a"
  b            | "b"
  c            | "c"
  sub_b        | "sub/b"
}

// A file that's `kept` is a hard link to the snapshot before, if that has the name. One that's
// `linked` may also have another name there, or reach further back.
pub type Slot = kept | linked(Name, Reach) | absent | unreadable | fresh(Body)
pub type Reach = Int where 1 <= it <= 3

// A snapshot that's partial is named so, and is tried again on the same day unless `follows_gap`.
pub data Mishap { is_unmarked: Bool = false, is_partial: Bool = false, follows_gap: Bool = false }

// On a day with no mishap, an `unreadable` slot is absent. So complete snapshots are common too.
pub data Day { slots: [Slot; 4], mishap: Mishap? }
pub type Days = List<Day> where 1 <= it.size <= 9

// A value for --removed-after that's short enough for these archives to reach.
pub type Wait = Int where 2 <= it <= 4

// In Days, a path is seldom removed and then back. In these, paths come and go all the time, and
// most snapshots are complete.
pub type Churn = [ChurnDay; 7]
pub data ChurnDay { slots: [Slot; 4], is_present: [Bool; 4], mishap: Mishap?, is_spared: Bool }

pub fn churning_days(churn: Churn) -> List<PlainDay> {
  days = churn.map(day => {
    var slots = day.slots
    for at, is_present in day.is_present {
      if not is_present { slots[at] = :absent }
    }

    Day { slots, mishap: if day.is_spared { none } else { day.mishap } }
  })

  plain_days(days, may_rename: true)
}

// These have few files and only two contents, so a table often goes away and between its names.
pub type Sparse = [SparseDay; 10]
pub data SparseDay { first: Spot, second: Spot?, is_bare: Bool, is_unmarked: Bool }
pub data Spot { place: Place, is_altered: Bool }
pub type Place = Int where 1 <= it <= 3

pub fn sparse_days(sparse: Sparse) -> List<PlainDay> {
  days = sparse.map(day => {
    // The empty file keeps a bare day complete.
    var slots: [Slot; 4] = [:fresh(:empty), :absent, :absent, :absent]
    if day.is_bare { return Day { slots, mishap: none } }
    for spot in [day.first, day.second else day.first] {
      slots[spot.place] = :fresh(if spot.is_altered { :altered } else { :one_row })
    }

    Day { slots, mishap: Mishap { is_unmarked: day.is_unmarked } }
  })

  plain_days(days, may_rename: true)
}

pub data PlainDay {
  name: Text,
  date: Date,
  is_partial: Bool,
  is_finished: Bool,
  sketch: Text,
  files: Map<Text, Text> = Map(),
  inodes: Map<Text, Text> = Map(),  // Each is the place where the file was first written.
  unreadable: List<Text> = [],
}

pub fn PlainDay.shows_absence(self) -> Bool {
  @is_finished and @unreadable.is_empty() and not @files.is_empty()
}

// Unless `may_rename`, no two paths ever have the same rows or the same inode.
pub fn plain_days(days: [Day], may_rename: Bool) -> List<PlainDay> {
  var built = List<PlainDay>()
  for day in days {
    var plain = day_after(built.last(), day.mishap else Mishap {})
    for at, name in Name.all {
      path = name.path
      match day.slots[at] {
        :absent => {}
        :unreadable => if day.mishap is not none {
          plain.sketch.add(" {path}!")
          plain.unreadable.push(path)
        }
        :kept => plain.link(path, built, 1, path)
        :linked(other, reach) =>
          plain.link(path, built, reach, if may_rename { other.path } else { path })
        :fresh(body) => {
          text = body.text.replace("h", if may_rename { "h" } else { "{at}" })
          plain.sketch.add(" {path}={text}")
          plain.files[path] = text.replace(";", "\n")
          plain.inodes[path] = "{plain.name}/{path}"
        }
      }
    }

    built.push(plain)
  }

  built
}

// The archives start just before a month ends.
pub fn date_of(day_number: Int) -> Date {
  Date { year: 2027, month: 1, day: 29 }.plus_days(day_number) else panic("it's a few days on")
}

fn day_after(previous: read PlainDay?, mishap: Mishap) -> PlainDay {
  Mishap { is_unmarked, is_partial, follows_gap } = mishap
  var date = date_of(0)
  if previous is some(earlier) {
    step = if follows_gap { 3 } else if earlier.is_partial and not is_partial { 0 } else { 1 }
    date = earlier.date.plus_days(step) else panic("it's a few days on")
  }

  name = if is_partial { "{date}.partial" } else { "{date}" }
  PlainDay {
    name,
    date,
    is_partial,
    is_finished: not is_unmarked and not is_partial,
    sketch: if is_unmarked { "@{name} ?" } else { "@{name}" },
  }
}

fn PlainDay.link(edit self, path: Str, built: [PlainDay], reach: Reach, from: Str) {
  earlier = built.get(built.size - reach) else return
  text = earlier.files.get(from) else return
  @sketch.add(" {path}{"<".repeat(reach)}{from}")
  @files[path] = text
  @inodes[path] = earlier.inodes[from]
}
