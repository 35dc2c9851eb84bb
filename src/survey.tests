// Checks whole surveys of generated archives against the spec's rules, worked out on plain text.
import system { FakeDisk }
import ./digest
import ./faults { fail_each_call }
import ./model
import ./reports
import ./samples { Churn, Days, Name, PlainDay, Sparse, Wait, churning_days, plain_days }
import ./sketches
import ./wording

with Fs, Disk, FileInfo, FileControl = FakeDisk.new()

fn survey_of(days: [PlainDay], removed_after: Patience = 1) -> Survey {
  sketches.survey_of(days.map(day => day.sketch), removed_after)
}

// What the spec says of one path, with what NOTES.md adds about returns and broken downloads.
fn plain_history(days: [PlainDay], name: Str) -> List<Text> {
  var events = List<Text>(), seen = List<Text>(), is_removed = false
  for at, day in days {
    text = day.files.get(name) else {
      if not seen.is_empty() and not is_removed and day.shows_absence() {
        events.push("{at} removed")
        is_removed = true
      }

      continue
    }

    if is_removed { events.push("{at} reappeared") }
    is_removed = false
    if seen.last() is some(current) {
      if text == current or (current.starts_with(text) and not day.is_finished) { continue }
      kind = if seen.has(text) {
        "returned"
      } else if text.starts_with(current) {
        "added"
      } else {
        "rewritten"
      }

      events.push("{at} {kind}")
    } else {
      events.push("{at} first_seen")
    }

    seen.push(text)
  }

  events
}

test "without renames, each history matches a plain model" (days: Days) {
  plain = plain_days(days, may_rename: false)
  surveyed = survey_of(plain)
  for path in Name.all.map(name => name.path) {
    events =
      surveyed.datasets.filter(dataset => dataset.path == path).flat_map(dataset => dataset.events)
    told = events.filter(event => event.what.kind() is not :missing | :unreadable | :cut_short)
    expect told.map(event => "{event.at} {event.what.kind()}") == plain_history(plain, path)
  }
}

// Replays a history against the archive, and returns the files that it accounts for.
fn replay(dataset: Dataset, days: [PlainDay]) -> List<Text> {
  var path = "", current = "", is_published = false, accounted = List<Text>()
  for at, day in days {
    var is_in_doubt = false
    for event in dataset.events.filter(event => event.at <= at <= event.through) {
      path = event.path
      found = day.files.get(path)
      match event.what {
        :renamed(_) | :reappeared => is_published = true
        :removed(_) => {
          expect found is none and day.shows_absence()
          is_published = false
        }
        :absent => {
          expect found is none and day.shows_absence()
          is_in_doubt = true
        }
        :missing | :unreadable => {
          expect found is none and not day.shows_absence()
          is_in_doubt = true
        }
        :first_seen(_) => (current, is_published) = (found else panic("{path} isn't there"), true)
        :changed(revision) => {
          text = found else panic("{path} isn't there")
          expect text != current
          match revision.change {
            :added(_) => expect text.starts_with(current)
            :rewritten(_) => expect not text.starts_with(current)
            :returned => expect days[revision.later.first_seen].files.values().has(text)
            :cut_short => expect current.starts_with(text) and not day.is_finished
          }

          if revision.change is :cut_short { is_in_doubt = true } else { current = text }
        }
      }
    }

    if not is_published { continue }
    if not is_in_doubt { expect day.files.get(path) == current }
    if day.files.has(path) { accounted.push("{at} {path}") }
  }

  accounted
}

test "with renames, the histories account for every file exactly once" (days: Days) {
  plain = plain_days(days, may_rename: true)
  var files = List<Text>()
  for at, day in plain {
    for path, _ in day.files { files.push("{at} {path}") }
  }

  expect survey_of(plain).datasets.flat_map(dataset => replay(dataset, plain)).sorted()
    == files.sorted()
}

// What finished snapshots hold of a dataset, under any of its names.
fn finished_texts(dataset: Dataset, days: [PlainDay]) -> List<Text> {
  own_files = replay(dataset, days)
  var texts = List<Text>()
  for at, day in days {
    for path, text in day.files {
      if day.is_finished and own_files.has("{at} {path}") { texts.push(text) }
    }
  }

  texts
}

test "an event is labeled exactly when it rests on what no finished snapshot holds" (days: Days) {
  plain = plain_days(days, may_rename: true)
  surveyed = survey_of(plain)
  for dataset in surveyed.datasets {
    published = finished_texts(dataset, plain)
    for event in dataset.events {
      var is_in_doubt = event.what is :removed(_) and published.is_empty()
      if event.what is :changed(revision) and revision.change is :rewritten(_) | :returned {
        (name, some(path)) = revision.earlier_copy.cut('/') else panic("it's inside a snapshot")
        before = plain.last_where(day => day.name == name) else panic("{name} is a snapshot")
        sides = [before.files[path], plain[event.at].files[event.path]]
        is_in_doubt = not sides.all(text => published.has(text))
      }

      expect wording.details(event, surveyed.snapshots).ends_with(" (unconfirmed)") == is_in_doubt
    }
  }
}

// The text of a dataset's latest version, or none if it has been removed since. This takes nothing
// from the events of failed collections, and `replay` checks the others.
fn published_text(dataset: Dataset, days: [PlainDay]) -> Text? {
  var text: Text? = none, is_removed = false
  for event in dataset.events {
    match event.what.kind() {
      :first_seen | :added | :rewritten | :returned => text = days[event.at].files.get(event.path)
      :removed => is_removed = true
      :reappeared => is_removed = false
      else => {}
    }
  }

  if is_removed { none } else { text }
}

// Says how the newest day fails to hold a dataset's text, and how long it has been just that way.
fn plain_doubt(dataset: Dataset, days: [PlainDay]) -> Text? {
  latest = try published_text(dataset, days)
  (path, newest) = (dataset.path, days.size - 1)
  (found, is_unreadable) = (days[newest].files.get(path), days[newest].unreadable.has(path))
  if found == latest { return none }

  var from = newest
  while days[from - 1].files.get(path) == found
      and days[from - 1].unreadable.has(path) == is_unreadable {
    from -= 1
  }

  kind = if is_unreadable { "unreadable" } else if found is none { "missing" } else { "cut_short" }
  "{from}-{newest} {kind} {path}"
}

test "a dataset is unaccounted for exactly when it's neither removed nor intact in the newest snapshot" (
  days: Days,
  may_rename: Bool,
) {
  plain = plain_days(days, may_rename)
  surveyed = survey_of(plain)
  doubts = surveyed.datasets.filter_map(dataset => plain_doubt(dataset, plain))
    + model.unidentified(plain).map(line => "{line.at}-{line.through} unreadable {line.path}")
  expected = doubts.sorted_by(doubt => doubt.cut_last(' ').1 else panic("it ends with its path"))
  for since in [none, samples.date_of(2), Date.of(9999, 12, 31)] {
    listed = digest.of(surveyed, since).unsettled
    expect listed.map(event => "{event.at}-{event.through} {event.what.kind()} {event.path}")
      == expected
  }
}

// This starts from the files, so it doesn't matter which datasets the survey has found.
test "each file that can't be read in the newest snapshot is unaccounted for, once" (days: Days) {
  plain = plain_days(days, may_rename: true)
  listed = digest.of(survey_of(plain), none).unsettled.filter(event => event.what is :unreadable)
  expect listed.map(event => event.path) == plain[plain.size - 1].unreadable
}

test "an absent table that's back but can't be read is unaccounted for, once" {
  surveyed = sketches.survey_of(["a=1; b=", "b=", "a! b= c!"], removed_after: 2)
  expect surveyed.datasets[0].events.map(event => event.what.kind())
    == [:first_seen, :absent, :unreadable]
  expect digest.of(surveyed, none).unsettled.map(event => event.path) == ["a", "c"]
}

// This looks at the files, and asks nothing about versions.
fn expect_no_bytes_to_vanish(plain: [PlainDay]) {
  surveyed = survey_of(plain)
  for at in 1..plain.size {
    (before, after) = (plain[at - 1], plain[at])
    if not before.shows_absence() or not after.shows_absence() { continue }
    listed = digest.of(surveyed, after.date).alterations.filter(event => event.at == at)
    for path, text in before.files {
      is_kept = if after.files.get(path) is some(later) {
        later.starts_with(text)
      } else {
        after.files.any(
          (new_path, later) => not before.files.has(new_path) and later.starts_with(text)
        )
      }

      // A table that takes an old name again may be rewritten as it does.
      renames = surveyed.datasets.flat_map(dataset => {
        dataset.events.filter(
          event => event.at == at and event.what is :renamed(from) and from == path
        )
      })

      expect is_kept or listed.any(event => event.path == (renames.first()?.path else path))
    }
  }
}

test "published bytes never vanish between two complete snapshots without the digest saying so" (
  days: Days,
  sparse: Sparse,
) {
  expect_no_bytes_to_vanish(plain_days(days, may_rename: true))
  expect_no_bytes_to_vanish(samples.sparse_days(sparse))
}

test "no dataset stays removed once its path is back" (churn: Churn) {
  plain = churning_days(churn)
  for dataset in survey_of(plain).datasets {
    for index, event in dataset.events {
      if event.what is not :removed(_) { continue }
      days_away = plain[event.at..].find_where(day => day.files.has(event.path)) else continue
      expect dataset.events.get(index + 1) is some(next)
        and next.what is :reappeared
        and (next.at < event.at + days_away or next.path == event.path)
    }
  }
}

// A volunteer reads the digest each day, so this surveys the archive as it grows.
test "the day that a removed table's path is back, the digest says so, and shows any rewrite" (
  churn: Churn,
) {
  plain = churning_days(churn)
  var last_texts = Map<Text, Text>()
  for at, day in plain {
    surveyed = survey_of(plain[..at + 1])
    listed = digest.of(surveyed, none).alterations.filter(event => event.at == at)
    for path, last_text in last_texts {
      text = day.files.get(path) else continue
      kinds = listed.filter(event => event.path == path).map(event => event.what.kind())
      expect kinds.has(:reappeared)
      may_be_broken = last_text.starts_with(text) and not day.is_finished
      if not text.starts_with(last_text) and not may_be_broken {
        expect kinds.has(:rewritten) or kinds.has(:returned)
      }
    }

    // What's made of an incomplete snapshot may be revised the next day.
    last_texts.clear()
    if not day.shows_absence() { continue }
    for dataset in surveyed.datasets {
      if dataset.events[dataset.events.size - 1].what is not :removed(_) { continue }
      before = Dataset { ..dataset, events: dataset.events[..dataset.events.size - 1] }
      last_texts[dataset.path] = published_text(before, plain) else panic("it was published")
    }
  }
}

// Leaves out what only says whether the dataset was there.
fn versions_and_names(dataset: Dataset) -> List<Text> {
  dataset.events
    .filter(event => event.what is :first_seen(_) | :changed(_) | :renamed(_))
    .map(event => "{event.at} {event.what.kind()} {event.path}")
}

test "waiting hides no change or lost row, and gives no file to another dataset" (
  churn: Churn,
  wait: Wait,
) {
  plain = churning_days(churn)
  at_once = sketches.survey_with_stints(plain.map(day => day.sketch))
  patient = sketches.survey_again(removed_after: wait)
  expect patient.survey.datasets.map(versions_and_names)
    == at_once.survey.datasets.map(versions_and_names)
  expect patient.survey.datasets.map(dataset => patient.updates_of(dataset))
    == at_once.survey.datasets.map(dataset => at_once.updates_of(dataset))
  expect patient.survey.datasets.map(dataset => replay(dataset, plain))
    == at_once.survey.datasets.map(dataset => replay(dataset, plain))
}

// Nobody is told of a removal too soon, and no table drops out of sight while the survey waits.
test "a table that's gone is either removed on enough evidence or else unaccounted for" (
  churn: Churn,
  wait: Wait,
) {
  plain = churning_days(churn)
  surveyed = survey_of(plain, removed_after: wait)
  digested = digest.of(surveyed, Date.of(9999, 12, 31))
  for dataset in surveyed.datasets {
    for removal in dataset.events.filter(event => event.what is :removed(_)) {
      evidence = plain[..removal.at + 1].filter(day => day.shows_absence()).last_items(wait)
      expect evidence.size == wait and not evidence.any(day => day.files.has(removal.path))
    }

    if published_text(dataset, plain) is some(text) {
      is_intact = plain[plain.size - 1].files.get(dataset.path) == text
      expect digested.unsettled.count(event => event.path == dataset.path) == Int(not is_intact)
    }
  }
}

test "whichever call of the disk fails, no removal or rewrite is made up" {
  sketches.build([
    "a=h;1; sub/b=h;2; sub/c=3;",
    "a=h;1;4; sub/b<sub/b sub/d<sub/c",
    "a=h;1;4; sub/e=h;2;5; sub/d<sub/d",
  ])

  // A survey may give no report at all.
  surveys = fail_each_call(() => sketches.survey_again().into_survey())
  expect surveys.size > 50
  for surveyed in surveys.filter_map(answer => answer) + [sketches.survey_again().into_survey()] {
    for dataset in surveyed.datasets {
      expect not dataset.events.any(event => event.what.kind() is :removed | :rewritten | :returned)
    }
  }
}

test "whichever call of the disk fails, the digest is the same or else says that a read failed" {
  days: List<Text> = ["a=h;1; b=h;2; c=3;", "? a=h;9; d=h;2;", "a=h;1; d=h;2;4;"]
  expected = digest.of(sketches.survey_of(days), none)
  expect expected.alterations.map(event => event.what.kind()) == [:rewritten, :returned, :removed]

  surveys = fail_each_call(() => sketches.survey_again().into_survey())
  expect surveys.size > 50
  for surveyed in surveys.filter_map(answer => answer) {
    found = digest.of(surveyed, none)
    expect surveyed.snapshots.size == 3
    if found.outages == expected.outages {
      expect reports.digest_text(found, surveyed) == reports.digest_text(expected, surveyed)
    } else {
      expect found.outages.any(outage => outage.fault == :unreadable)
    }
  }
}
