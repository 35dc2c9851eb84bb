// A slow, plain model of the survey, written from SPEC.md, README.md and NOTES.md. It works on the
// text of whole days, and shares no code with the program.
import time { Date }
import ./samples { Name, PlainDay }

// A path, from the day on which it's first read until the day, if any, that shows it to be gone.
pub data Life { path: Text, first: Int, end: Int }

// In order of first day, and then of path.
fn lives(days: [PlainDay]) -> List<Life> {
  var found = List<Life>()
  for first, day in days {
    for path in Name.all.map(name => name.path) {
      if not day.files.has(path) { continue }
      if found.any(life => life.path == path and life.end > first) { continue }
      var end = first
      while end < days.size and (days[end].files.has(path) or not days[end].shows_absence()) {
        end += 1
      }

      found.push(Life { path, first, end })
    }
  }

  found
}

fn Life.days_where(self, days: [PlainDay], is_wanted: fn(PlainDay) -> Bool) -> List<Int> {
  List.filled_by(@end - @first, at => @first + at).filter(at => is_wanted(days[at]))
}

fn Life.last_seen(self, days: [PlainDay]) -> Int {
  @days_where(days, day => day.files.has(@path) or day.unreadable.has(@path)).last()
    else panic("it was seen on its first day")
}

data File { path: Text, text: Text, inode: Text, is_finished: Bool }

fn Life.file_on(self, day: PlainDay) -> File {
  File {
    path: @path,
    text: day.files[@path],
    inode: day.inodes[@path],
    is_finished: day.is_finished,
  }
}

// The first copy, and each that starts with all those before it, until a finished snapshot holds
// one. As a `last_resort`, that one counts whatever it starts with.
fn Life.first_files(self, days: [PlainDay], last_resort: Bool) -> List<File> {
  var files = List<File>()
  for at in @days_where(days, day => day.files.has(@path)) {
    file = @file_on(days[at])
    completes = files.all(earlier => file.text.starts_with(earlier.text))
    if completes or (last_resort and days[at].is_finished) { files.push(file) }
    if days[at].is_finished { break }
  }

  files
}

// The last copy that isn't cut short, and the last that a finished snapshot holds. As a
// `last_resort`, there's also the last of all.
fn Life.last_files(self, days: [PlainDay], last_resort: Bool) -> List<File> {
  held = @days_where(days, day => day.files.has(@path))
  finished = held.filter(at => days[at].is_finished)
  var current = @first
  for at in held {
    (version, text) = (days[current].files[@path], days[at].files[@path])
    if days[at].is_finished or text == version or not version.starts_with(text) { current = at }
  }

  ([current] + finished.last_items(1) + held.last_items(Int(last_resort))).map(
    at => @file_on(days[at])
  )
}

// A copy that doesn't start with its path's last finished one can match only a finished copy.
fn Life.may_match(self, before: File, after: File, days: [PlainDay]) -> Bool {
  day = days[..@end].last_where(day => day.is_finished and day.files.has(@path)) else return true
  after.is_finished or before.text.starts_with(day.files[@path])
}

// NOTES.md lists these in this order. Only the last applies after a removal.
type Evidence = link | name_and_contents | contents | beginning | last_contents

fn Evidence.relates(self, before: File, after: File) -> Bool {
  is_same = before.text == after.text and before.text != ""
  match self {
    :link => before.inode == after.inode
    :name_and_contents => is_same and before.path.split('/').last() == after.path.split('/').last()
    :contents | :last_contents => is_same
    :beginning => before.text.lines().size >= 2 and after.text.starts_with(before.text)
  }
}

// Of the lives that `later` could continue on this evidence, returns the one that it does.
fn Evidence.choose(
  self,
  later: Life,
  others: [Life],
  days: [PlainDay],
  last_resort: Bool,
) -> Life? {
  departed = others.filter(life => {
    if life.end >= later.first { return life.last_seen(days) < later.first }
    self == :last_contents
      and not days[life.end..later.first + 1].any(day => day.files.has(life.path))
  })

  fullest = later.first_files(days, last_resort: false).last_items(Int(self == :beginning))
  for after in fullest + later.first_files(days, last_resort) {
    var matches = List<(Int, Life)>()
    for life in departed {
      for before in life.last_files(days, last_resort).filter(before => @relates(before, after)) {
        if not life.may_match(before, after, days) { continue }
        matches.push((if self == :beginning { before.text.size } else { 0 }, life))
      }
    }

    best = matches.min_by(((shared_size, life)) => {
      (-shared_size, -life.last_seen(days), life.path[..])
    })

    if best is some((_, life)) { return life }
  }

  none
}

const of_renames: List<Evidence> = [:link, :name_and_contents, :contents, :beginning]

// Returns `next` with what these lives continue. Each kind of evidence is tried without the last
// resorts, and then each with them.
fn joined(
  take next: Map<Life, Life>,
  new: [Life],
  kinds: [Evidence],
  days: [PlainDay],
) -> Map<Life, Life> {
  all = lives(days)
  for (evidence, last_resort) in kinds.map(kind => (kind, false))
      + kinds.map(kind => (kind, true)) {
    for later in new {
      if next.values().has(later) { continue }
      unclaimed = all.filter(life => not next.has(life))
      if evidence.choose(later, unclaimed, days, last_resort) is some(earlier) {
        next[earlier] = later
      }
    }
  }

  next
}

fn chain_from(first: Life, next: Map<Life, Life>) -> List<Life> {
  var chain: List<Life> = [first]
  while next.get(chain[chain.size - 1]) is some(life) { chain.push(life) }
  chain
}

// Returns `next` with one chain in place of the two from these lives on. They must never overlap,
// and apart from `later`, a life can follow a new one only if it has its contents.
fn merged(
  take next: Map<Life, Life>,
  earlier: Life,
  later: Life,
  days: [PlainDay],
) -> Map<Life, Life>? {
  chain = (chain_from(earlier, next) + chain_from(later, next)).sorted_by(life => life.first)
  for at in 1..chain.size {
    (before, after) = (chain[at - 1], chain[at])
    if before.last_seen(days) >= after.first { return none }
    is_same = Evidence.contents.choose(after, [before], days, last_resort: false) is not none
    if not (is_same or after == later or next.get(before) == after) { return none }
    next[before] = after
  }

  next
}

// Returns `next` with these lives put inside the renames that skipped them.
fn with_skipped(take next: Map<Life, Life>, new: [Life], days: [PlainDay]) -> Map<Life, Life> {
  for later in new {
    if next.values().has(later) { continue }
    skipping = next.keys().filter(life => next[life].first > later.first)
    earlier = Evidence.contents.choose(later, skipping, days, last_resort: false) else continue
    next = merged(next, earlier, later, days) else next
  }

  next
}

// If the table has left every other name by the time its old path is back, there's one history.
// Otherwise the path takes it back, if it's still free to.
fn with_comeback(
  take next: Map<Life, Life>,
  removed: Life,
  later: Life,
  reappeared: Map<Life, Life>,
  days: [PlainDay],
) -> Map<Life, Life> {
  var supposed = copy next
  for before, after in reappeared {
    if not next.has(before) and not next.values().has(after) { supposed[before] = after }
  }

  names = chain_from(removed, supposed).filter(life => life.first < later.first)
  var followed = copy next
  for at in 1..names.size { followed[names[at - 1]] = names[at] }
  if merged(followed, removed, later, days) is some(as_one) { return as_one }
  if not next.has(removed) { next[removed] = later }
  next
}

// Returns each dataset as its lives, oldest first.
pub fn datasets(days: [PlainDay]) -> List<List<Life>> {
  all = lives(days)
  var next = Map<Life, Life>(), other_paths = List<Life>(), renamed = List<Life>()

  // The paths that arrive up to each complete day are judged together.
  for new in all.chunks_by(life => days[..life.first].count(day => day.shows_absence())) {
    var comebacks = List<(Life, Life)>()
    for later in new {
      before = all.last_where(life => life.path == later.path and life.first < later.first)
      if before is some(removed) and not renamed.has(removed) {
        comebacks.push((removed, later))
      } else {
        other_paths.push(later)
      }
    }

    // A dataset that hasn't reappeared under another name takes its path ahead of any rename.
    renames = joined(next, new.filter(life => other_paths.has(life)), of_renames, days)
    var reappeared = joined(renames, other_paths, [:last_contents], days)
    reappeared.retain((life, _) => not renames.has(life))
    reserved = comebacks
      .filter(((removed, _)) => not next.has(removed) and not reappeared.has(removed))
      .map(comeback => comeback.1)
    next = joined(next, new.filter(life => not reserved.has(life)), of_renames, days)
    for (removed, later) in comebacks {
      if next.values().has(later) and not next.has(removed) { next[removed] = reappeared[removed] }
    }

    next = with_skipped(next, new.filter(life => other_paths.has(life)), days)
    renamed.append(next.keys().filter(life => new.has(next[life]) and next[life].first <= life.end))
    comebacks.sort_by(((removed, later)) => (later.first, -removed.last_seen(days)))
    for (removed, later) in comebacks {
      if next.values().has(later) { continue }
      next = with_comeback(next, removed, later, reappeared, days)
      if not next.values().has(later) { other_paths.push(later) }
    }

    other_paths.sort_by(life => (life.first, life.path[..]))
  }

  next = joined(next, all, [:last_contents], days)
  all.filter(life => not next.values().has(life)).map(first => chain_from(first, next))
}

// `details` is what the reports print after the label and the path.
pub data Line {
  at: Int,
  through: Int,
  path: Text,
  label: Text,
  details: Text,
  lengthens_last_line: Bool = false,
}

fn Line.text(self, days: [PlainDay], shows_path: Bool) -> Text {
  path = if shows_path { "{@path}  " } else { "" }
  extent = if @through == @at { "" } else { " (through {days[@through].name})" }
  "  {days[@at].name}  {@label.pad_end(10)}  {path}{@details}{extent}\n"
}

// `versions` has each text with the name of the day that first held it. `finished_so_far` has the
// texts that a finished snapshot has held, and `ever_finished` adds those that a later one will.
type Teller {
  ever_finished: List<Text>,
  lines: List<Line> = [],
  versions: List<(Text, Text)> = [],
  finished_so_far: List<Text> = [],
  current: Text = "",
  last_copy: Text = "",
}

// Goes through a dataset's days one at a time.
fn timeline(dataset: [Life], days: [PlainDay], removed_after: Int) -> List<Line> {
  ever_finished = finished_copies(dataset, days).map(((at, path)) => days[at].files[path])
  var teller = Teller { ever_finished }, life = dataset[0], is_removed = false
  for at in life.first..days.size {
    if dataset[1..].first_where(next => next.first == at) is some(next) {
      if is_removed { teller.say(at, next.path, "reappeared", "at {next.path}") }
      if life.path != next.path {
        teller.say(at, next.path, "renamed", "from {life.path} to {next.path}")
      }

      (life, is_removed) = (next, false)
    }

    if is_removed { continue }
    if days[at].files.has(life.path) or not days[at].shows_absence() {
      teller.look(days, at, life.path)
    } else if absences_ending(days[..at + 1], life.path) < removed_after {
      teller.doubt(days, at, life.path, "absent", "not yet a removal")
    } else {
      mark = if ever_finished.is_empty() { " (unconfirmed)" } else { "" }
      teller.say(at, life.path, "removed", "the last copy is {teller.last_copy}{mark}")
      is_removed = true
    }
  }

  teller.lines
}

// The complete days since the last one that had this name.
fn absences_ending(days: [PlainDay], path: Str) -> Int {
  last_seen = days.find_last_where(day => day.files.has(path) or day.unreadable.has(path))
    else panic("it was seen on its first day")
  days[last_seen + 1..].count(day => day.shows_absence())
}

fn Teller.say(edit self, at: Int, path: Str, label: Str, details: Str) {
  @lines.push(Line { at, through: at, path, label, details })
}

// A doubt goes on for as long as the path is in just the same state.
fn Teller.doubt(edit self, days: [PlainDay], at: Int, path: Str, label: Str, details: Str) {
  edit last = @lines[@lines.size - 1]
  is_same_file = days[at].files.get(path) == days[at - 1].files.get(path)
  if last.label == label and last.through == at - 1 and is_same_file {
    last.through = at
  } else {
    @say(at, path, label, details)
  }
}

fn Teller.look(edit self, days: [PlainDay], at: Int, path: Str) {
  day = days[at]
  if day.unreadable.has(path) {
    return @doubt(days, at, path, "unreadable", "its contents are unknown")
  }

  text =
    day.files.get(path) else return @doubt(days, at, path, "missing", "the snapshot is incomplete")

  if @versions.is_empty() {
    @say(at, path, "first seen", "v1: {size_of(text)}")
  } else if text != @current {
    if @current.starts_with(text) and not day.is_finished {
      details = "the snapshot is unfinished, and has just the start of v{@number_of(@current)}"
      return @doubt(days, at, path, "cut short", details)
    }

    @say_change(at, path, text)
  }

  if @number_of(text) > @versions.size { @versions.push((text, day.name)) }
  if day.is_finished { @finished_so_far.push(text) }
  (@current, @last_copy) = (text, "{day.name}/{path}")
}

// A text that's new gets the next number.
fn Teller.number_of(self, text: Str) -> Int {
  1 + (@versions.find_where(version => version.0 == text) else @versions.size)
}

fn Teller.say_change(edit self, at: Int, path: Str, text: Str) {
  number = @number_of(text)
  mark = if @ever_finished.has(@current) and @ever_finished.has(text) {
    ""
  } else {
    " (unconfirmed)"
  }

  if @versions.get(number - 1) is some((_, day)) {
    @say(at, path, "returned", "to v{number} of {day}, in place of {@last_copy}{mark}")
  } else if text.strip_prefix(@current) is some(rest) {
    new_lines = text.lines().size - @current.lines().size
    var details = "v{number}: +{counted(new_lines, "line")}, +{counted(rest.size, "byte")}"
    is_mid_line = @current != "" and not @current.ends_with("\n") and not rest.starts_with("\n")
    lengthens_last_line = is_mid_line and @finished_so_far.has(@current)
    if lengthens_last_line { details.add(", lengthening the last line of {@last_copy}") }
    @lines.push(Line { at, through: at, path, label: "added", details, lengthens_last_line })
  } else {
    var shared = 0
    while text.get(shared) == @current.get(shared) { shared += 1 }
    line = 1 + text[..shared].count("\n")
    details = "v{number}: {size_of(text)}; differs from {@last_copy} at line {line}{mark}"
    @say(at, path, "rewritten", details)
  }
}

fn size_of(text: Str) -> Text {
  "{counted(text.lines().size, "line")}, {counted(text.size, "byte")}"
}

fn counted(number: Int, noun: Str) -> Text { number.with_noun(noun, "{noun}s") }

// Each dataset's latest name and its timeline, in order of name.
fn timelines(days: [PlainDay], removed_after: Int) -> List<(Text, List<Line>)> {
  datasets(days)
    .map(lives => (lives[lives.size - 1].path, timeline(lives, days, removed_after)))
    .sorted_by(named => named.0[..])
}

fn is_since(date: Date, since: Date?) -> Bool { date >= (since else date) }

pub fn timeline_text(days: [PlainDay], since: Date?, removed_after: Int) -> Text {
  var paragraphs = List<Text>()
  for (path, lines) in timelines(days, removed_after) {
    recent = lines.filter(line => is_since(days[line.through].date, since))
    if recent.is_empty() { continue }
    paragraphs.push("{path}\n" + recent.map(line => line.text(days, shows_path: false)).join(""))
  }

  paragraphs.join("\n")
}

pub data Failure { from: Text, through: Text, fault: Text, message: Text }

pub data Digest { altered: List<Line>, failed: List<Failure>, unaccounted: List<Line> }

pub fn digest(days: [PlainDay], since: Date?, removed_after: Int) -> Digest {
  var altered = List<Line>(), unaccounted = List<Line>()
  all = timelines(days, removed_after).flat_map(named => named.1)
  for at, day in days {
    if not is_since(day.date, since) { continue }
    for line in all.filter(line => line.at == at) {
      is_listed = line.label is "rewritten" | "returned" | "removed" | "reappeared"
      if is_listed or line.lengthens_last_line { altered.push(line) }
    }
  }

  for line in all.filter(line => line.through == days.size - 1) {
    if line.label is "absent" | "missing" | "unreadable" | "cut short" { unaccounted.push(line) }
  }

  for line in unidentified(days) {
    if not unaccounted.any(listed => listed.path == line.path) { unaccounted.push(line) }
  }

  unaccounted.sort_by(line => line.path[..])
  Digest { altered, failed: failures(days, since), unaccounted }
}

// The last day's unreadable files whose paths have no life then.
pub fn unidentified(days: [PlainDay]) -> List<Line> {
  through = days.size - 1
  living = lives(days).filter(life => life.end > through).map(life => life.path)
  days[through].unreadable.filter(path => not living.has(path)).map(path => {
    at = 1 + (days.find_last_where(day => not day.unreadable.has(path)) else -1)
    Line { at, through, path, label: "unreadable", details: "its contents are unknown" }
  })
}

// Walks the calendar, notes how each collection went, and then joins the runs that went alike.
fn failures(days: [PlainDay], since: Date?) -> List<Failure> {
  var collections = List<(Text, (Text, Text)?)>(), date = days[0].date
  while date <= days[days.size - 1].date {
    if is_since(date, since) {
      attempts = days.filter(day => day.date == date)
      if attempts.is_empty() {
        collections.push(("{date}", ("no_snapshot", "there's no snapshot")))
      }

      for day in attempts { collections.push((day.name, fault_of(day))) }
    }

    date = date.plus_days(1) else break
  }

  var found = List<Failure>()
  for run in collections.chunks_by(collection => collection.1) {
    (from, some((fault, message))) = run[0] else continue
    found.push(Failure { from, through: run[run.size - 1].0, fault, message })
  }

  found
}

fn fault_of(day: PlainDay) -> (Text, Text)? {
  if not day.unreadable.is_empty() { return ("unreadable", "the snapshot can't all be read") }
  if day.is_partial { return ("unfinished", "the snapshot is named as unfinished") }
  if not day.is_finished { return ("unmarked", "the snapshot has no marker") }
  if day.files.is_empty() { return ("empty", "the snapshot is empty") }
  none
}

pub fn Digest.text(self, days: [PlainDay]) -> Text {
  @text_with(
    section("Altered history", @altered.map(line => line.text(days, shows_path: true))),
    days,
  )
}

fn Digest.text_with(self, findings: Str, days: [PlainDay]) -> Text {
  extent = period(days[0].name, days[days.size - 1].name)
  "{counted(datasets(days).size, "dataset")} in {counted(days.size, "snapshot")}, {extent}\n"
    + findings
    + section("Failed collections", @failed.map(run => {
      "  {period(run.from, run.through)}  {run.message}\n"
    }))
    + section("Not yet accounted for", @unaccounted.map(line => line.text(days, shows_path: true)))
}

fn period(from: Str, through: Str) -> Text {
  if from == through { from } else { "{from} to {through}" }
}

fn section(title: Str, lines: [Text]) -> Text {
  "\n{title}\n" + if lines.is_empty() { "  none\n" } else { lines.join("") }
}

data Row { line: Int, text: Text }

fn rows_in(file: Str, ignored: [Text]) -> List<Row> {
  lines = file.trim_prefix("\u{feff}").replace("\r\n", "\n").split('\n').list()
  List
    .filled_by(lines.size, at => Row { line: at + 1, text: lines[at] })
    .filter(row => row.text != "" and not ignored.any(start => row.text.starts_with(start)))
}

// The occurrences of each row beyond as many as `others` has.
fn extra(rows: [Row], others: [Row]) -> List<Row> {
  rows.filter(row => {
    rows.count(same => same.text == row.text and same.line <= row.line)
      > others.count(same => same.text == row.text)
  })
}

fn Row.key(self) -> Text { @text.replace(";", ",").replace("\t", ",").cut(',').0 }

// An item's kind is changed, gone or new.
pub data Item { kind: Text, lines: List<Text> }

// Returns nothing unless a row was lost.
pub fn items(earlier: Str, later: Str, ignored: [Text]) -> List<Item> {
  (before, after) = (rows_in(earlier, ignored), rows_in(later, ignored))
  (lost, new) = (extra(before, after), extra(after, before))
  if lost.is_empty() { return [] }

  changed_keys = lost.map(row => row.key()).filter(key => {
    lost.count(row => row.key() == key) == 1 and new.count(row => row.key() == key) == 1
  })

  var found = List<Item>()
  for row in lost {
    if changed_keys.has(row.key()) {
      now = new.first_where(other => other.key() == row.key()) else panic("one has the key")
      found.push(Item {
        kind: "changed",
        lines: ["was {row.line}: {row.text}", "now {now.line}: {now.text}"],
      })
    } else {
      found.push(Item { kind: "gone", lines: ["gone {row.line}: {row.text}"] })
    }
  }

  for row in new.filter(row => not changed_keys.has(row.key())) {
    found.push(Item { kind: "new", lines: ["new {row.line}: {row.text}"] })
  }

  found
}

// Each day on which a finished snapshot holds the dataset, with its path then.
fn finished_copies(dataset: [Life], days: [PlainDay]) -> List<(Int, Text)> {
  dataset.flat_map(life => {
    life
      .days_where(days, day => day.is_finished and day.files.has(life.path))
      .map(at => (at, life.path))
  })
}

// What `rows` prints. The samples' files are text, and too small for anything to be cut.
pub fn rows_text(days: [PlainDay], since: Date?, removed_after: Int) -> Text {
  if not days.any(day => day.is_finished) { return "" }
  by_name = datasets(days).sorted_by(lives => lives[lives.size - 1].path[..])
  var entries = List<Text>(), without_loss = 0
  for at, day in days {
    if not is_since(day.date, since) { continue }
    for dataset in by_name {
      for line in timeline(dataset, days, removed_after) {
        if line.at == at and line.label is "removed" | "reappeared" {
          entries.push(line.text(days, shows_path: true))
        }
      }

      copies = finished_copies(dataset, days)
      (_, path) = copies.first_where(held => held.0 == at) else continue
      (before, old_path) = copies.last_where(held => held.0 < at) else continue
      (earlier, later) = (days[before].files[old_path], day.files[path])
      found = items(earlier, later, [])
      if found.is_empty() {
        without_loss += Int(earlier != later)
        continue
      }

      counts =
        ["changed", "gone", "new"].map(kind => "{found.count(item => item.kind == kind)} {kind}")
      entries.push(
        "  {day.name}  lost rows   {path}  {counts.join(", ")}; compared with {days[before].name}/{old_path}\n"
      )
      for line in found.flat_map(item => item.lines) { entries.push("    {line}\n") }
    }
  }

  findings = section("Lost rows", entries) + "\nChanges that lost no row: {without_loss}\n"
  digest(days, since, removed_after).text_with(findings, days)
}
