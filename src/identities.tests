// Draws archives in which it's known which table each file is, and checks the survey's datasets
// against that. These tests know nothing of the rules for matching files.
import system { FakeDisk }
import ./sketches
import ./survey { Dataset }

with Fs, Disk, FileInfo, FileControl = FakeDisk.new()

// An index is added, to keep every snapshot from being empty.
fn histories(days: [Text]) -> List<Dataset> {
  surveyed = sketches.survey_of(days.map(day => "{day} index="))
  surveyed.datasets.filter(dataset => dataset.path != "index")
}

// What the collector gets for a table. Only a day that fails has junk, which is the same for all.
type Answer = nothing | rows | junk | linked_junk
type Junk = error_page | heading
data Fetch { answer: Answer, moves: Bool }
data PortalDay { fetches: [Fetch; 3], has_failed: Bool }
data Portal { junk: Junk, is_there_at_first: [Bool; 3], days: [PortalDay; 5] }

// The tables are a, b and c, and each may move once, to a name with the same initial. A name goes
// only after a finished snapshot has held it, since until then nothing shows what's junk.
fn Portal.sketches(self) -> List<Text> {
  junk = if @junk == :error_page { "error;503;" } else { "h;" }
  var days: List<Text> = [""], last_junk: (Int, Text)? = none
  var paths: List<Text> = ["a", "b", "c"], known = Set<Text>(), seen = Set<Text>()
  for at, path in paths {
    if not @is_there_at_first[at] { continue }
    days[0].add(" {path}=h;{path};")
    known.add(path)
  }

  for day in @days {
    var sketch = if day.has_failed { "?" } else { "" }, todays_junk = last_junk
    for at, fetch in day.fetches {
      if fetch.moves and known.has(paths[at]) { paths[at] = "{paths[at][..1]}2" }
      path = paths[at]
      if fetch.answer == :nothing and (known.has(path) or not seen.has(path)) { continue }
      seen.add(path)
      if not day.has_failed { known.add(path) }
      if not day.has_failed or fetch.answer == :rows {
        sketch.add(" {path}=h;{path[..1]};")
      } else if fetch.answer == :linked_junk and last_junk is some((then, original)) {
        sketch.add(" {path}{"<".repeat(days.size - then)}{original}")
      } else {
        sketch.add(" {path}={junk}")
        todays_junk = (days.size, path)
      }
    }

    last_junk = todays_junk
    days.push(sketch)
  }

  days
}

test "what a failing portal serves for every table never joins two of them" (portal: Portal) {
  for dataset in histories(portal.sketches()) {
    for event in dataset.events { expect event.path[..1] == dataset.path[..1] }
  }
}

// This chooses among a table's earlier copies, counting back from the last and starting over.
type Pick = Int where 0 <= it <= 3
type Place = away | same_name | new_name | new_folder(file_name_of: Pick) | old_name(Pick)
data Step { place: Place, link_to: Pick? }
data RoamingDay { steps: [Step; 6], is_finished: Bool }
data Visit { day: Int, path: Text }

fn picked(visits: [Visit], pick: Pick) -> Visit { visits[visits.size - 1 - pick % visits.size] }

// Adds a table that never changes to the days' sketches, and returns where it was.
fn roam(number: Int, plan: [RoamingDay], edit days: List<Text>) -> List<Visit> {
  var visits: List<Visit> = [Visit { day: 0, path: "{number}-0" }]
  days[0].add(" {number}-0={number}")
  for day in 1..plan.size {
    step = plan[day].steps[number]
    path: Text = match step.place {
      :away => continue
      :same_name => picked(visits, 0).path
      :new_name => "{number}-{day}"
      :new_folder(pick) => "{number}.{day}/{picked(visits, pick).path}"
      :old_name(pick) => {
        // README.md's limit: until a complete snapshot has lacked a path, it may just be missing.
        earlier = picked(visits, pick).path
        last = visits.last_where(visit => visit.path == earlier) else panic("it was there")
        if not plan[last.day + 1..day].any(since => since.is_finished) { continue }
        earlier
      }
    }

    if step.link_to is some(pick) {
      original = picked(visits, pick)
      days[day].add(" {path}{"<".repeat(day - original.day)}{original.path}")
    } else {
      days[day].add(" {path}={number}")
    }

    visits.push(Visit { day, path })
  }

  visits
}

test "an unchanged table has one history, however it's renamed, linked or absent" (
  plan: [RoamingDay; 8],
) {
  var days: List<Text> = plan.map(day => if day.is_finished { "" } else { "?" })
  var expected = List<List<Visit>>()
  for number in 0..plan[0].steps.size {
    var visits = roam(number, plan, edit days)
    visits.dedup_by(visit => visit.path)
    expected.push(visits)
  }

  told = histories(days).map(dataset => {
    dataset.events
      .filter(event => event.what is :first_seen(_) | :renamed(_))
      .map(event => Visit { day: event.at, path: event.path })
  })

  expect told.size == expected.size
  expect told == expected
}

// A table is there for two days, and then away for one. Its versions are digits.
data Stay { name: Pick, versions: [Pick; 2] }

test "a table that goes between its names has each change classed against its latest version" (
  stays: [Stay; 6],
) {
  var days = List<Text>(), names = Set<Int>(), held = List<Int>(), expected = List<Text>()
  for stay in stays {
    for wanted in stay.versions {
      // Under a new name, only its contents can show which table it is.
      version = if names.add(stay.name) { held.last() else wanted } else { wanted }
      if held.last() is some(latest) and latest != version {
        expected.push("{days.size} {if held.has(version) { "returned" } else { "rewritten" }}")
      }

      held.push(version)
      days.push("{stay.name}={version}")
    }

    days.push("")
  }

  told = histories(days).map(dataset => {
    dataset.events
      .filter(event => event.what is :changed(_))
      .map(event => "{event.at} {event.what.kind()}")
  })

  expect told == [expected]
}
