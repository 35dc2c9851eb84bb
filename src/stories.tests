// Plays the part of a publisher, who knows which table each file really is, and expects the survey
// to tell that story. Unlike model.tests, this knows nothing of the rules for matching files.
import system { FakeDisk }
import ./history { Kind }
import ./sketches

with Fs, Disk, FileInfo, FileControl = FakeDisk.new()

type Edit =
  | leave
  | copy_afresh
  | append
  | rewrite
  | restore_first_version
  | withdraw
  | move(Destination, Method)

type Destination = new_name | new_folder

// A stub is a new table that has only the heading of the one that moves.
type Method = by_link | by_copy | with_a_new_row | beside_a_stub

type Fetch = missed | whole | cut_short

// On a day that fails, the collector fetches only some tables whole. The others wait to be edited,
// so no table is renamed and rewritten between two whole copies, which can't be recognized.
data Day { edits: [Edit; 3], fetched_before_failing: [Fetch; 3]? }
type Story = List<Day> where it.size <= 12

// These end a story in which a table still awaits a whole copy, or a finished one.
const last_days: List<Day> = [
  Day { edits: [:leave; 3], fetched_before_failing: [:whole; 3] },
  Day { edits: [:leave; 3], fetched_before_failing: none },
]

// Stubs aside, no two tables share a heading or a name.
type Table {
  heading: Text,
  path: Text,
  rows: Text = "0;",
  finished_rows: Text? = "0;",  // These are in the last finished copy at its path.
  last_collected: Int = 0,
  is_withdrawn: Bool = false,
  is_known_gone: Bool = false,
  awaits_whole_copy: Bool = false,     // It has moved, and every download since has broken.
  awaits_finished_copy: Bool = false,  // It has moved with rows that could be an error page.
  events: List<Text>,
  stubs: List<Text> = [],
}

fn Table.new(name: Str) -> Table {
  Table { heading: "{name};", path: name, events: ["0 first_seen {name}"] }
}

fn Table.tell(edit self, day: Int, kind: Kind) { @events.push("{day} {kind} {@path}") }

fn Table.fresh_copy(self) -> Text { "{@path}={@heading}{@rows}" }

fn Table.move_to(edit self, destination: Destination, day: Int) {
  file_name = @path.cut_last('/').1 else @path
  @path = if destination == :new_name { "{file_name}{day}" } else { "{day}/{file_name}" }
  @awaits_finished_copy = @finished_rows.take() is some(rows) and not @rows.starts_with(rows)
}

fn Table.note_finished_copy(edit self) { (@finished_rows, @awaits_finished_copy) = (@rows, false) }

// Makes the edit, and returns the sketch of the table's file, which is empty if there's none.
fn Table.publish(edit self, change: Edit, day: Int, is_complete: Bool) -> Text {
  is_waiting = replace(edit @awaits_whole_copy, false) or @awaits_finished_copy
  if is_waiting and change is not :append | :copy_afresh {
    return @publish(:copy_afresh, day, is_complete)
  }

  if change == :withdraw or (change == :leave and @is_withdrawn) {
    if is_complete and not @is_known_gone { @tell(day, :removed) }
    (@is_withdrawn, @is_known_gone) = (true, @is_known_gone or is_complete)
    return ""
  }

  (old_path, was_gone, link) = (@path, @is_known_gone, "<".repeat(day - @last_collected))
  (@is_withdrawn, @is_known_gone, @last_collected) = (false, false, day)
  if change is :move(destination, _) { @move_to(destination, day) }
  if was_gone { @tell(day, :reappeared) }
  if @path != old_path { @tell(day, :renamed) }
  match change {
    :leave | :move(_, :by_link) => return "{@path}{link}{old_path}"
    :move(_, :beside_a_stub) => @stubs.push("0/{@path}.stub={@heading}")

    // After a removal, only the last path or the last contents identify a table.
    :move(_, :with_a_new_row) if was_gone => {}
    :append | :move(_, :with_a_new_row) => {
      @rows.add("{day};")
      @tell(day, :added)
    }
    :rewrite => {
      @rows = "{day};"
      @tell(day, :rewritten)
    }

    // In a failed collection, this could look just like a broken download.
    :restore_first_version if is_complete and @rows != "0;" => {
      @rows = "0;"
      @tell(day, :returned)
    }
    else => {}
  }

  @fresh_copy()
}

// The download breaks just after the heading, so the only edit that shows is a move.
fn Table.cut_short(edit self, change: Edit, day: Int) -> Text {
  if @is_withdrawn { return "" }
  if change is :move(destination, _) and not @awaits_whole_copy and not @awaits_finished_copy {
    @move_to(destination, day)
    @tell(day, :renamed)
    @awaits_whole_copy = true
  }

  "{@path}={@heading}"
}

test "each table keeps its whole history, however it's moved, missed or withdrawn" (story: Story) {
  var tables = ["a", "b", "c"].map(name => Table.new(name))

  // The index keeps every snapshot from being empty.
  var days: List<Text> = ["index= " + tables.map(one => one.fresh_copy()).join(" ")]
  for number, day in story + last_days {
    is_waiting = tables.any(one => one.awaits_whole_copy or one.awaits_finished_copy)
    if number >= story.size and not is_waiting { break }
    is_complete = day.fetched_before_failing is none
    var sketch = if is_complete { "index=" } else { "? index=" }
    for at, change in day.edits {
      fetch: Fetch = if day.fetched_before_failing is some(fetches) { fetches[at] } else { :whole }
      file = match fetch {
        :missed => ""
        :whole => tables[at].publish(change, days.size, is_complete)
        :cut_short => tables[at].cut_short(change, days.size)
      }

      if is_complete and file != "" { tables[at].note_finished_copy() }
      sketch.add(" {file} {tables[at].stubs.join(" ")}")
    }

    days.push(sketch)
  }

  of_tables = sketches.survey_of(days).datasets
    .filter(dataset => dataset.path != "index" and not dataset.path.ends_with(".stub"))
  told = of_tables.map(dataset => {
    dataset.events
      .filter(event => event.what.kind() is not :missing | :cut_short)
      .map(event => "{event.at} {event.what.kind()} {event.path}")
  })

  expect told.sorted() == tables.map(one => one.events).sorted()
}
