// Compares the reports on generated archives with those of ../model.tests.
import json
import time { Date }
import server/scenarios { run_command }
import ../main { fields_in, with_archive }
import ../model
import ../samples { Churn, Days, Wait }

// Counts days from the first snapshot, so it can be before, inside or after the archive.
type Offset = Int where -1 <= it <= 14

fn since_option(since: Date?) -> Text {
  if since is some(date) { " --since {date}" } else { "" }
}

fn expect_events(exported: json.Doc, section: Str, lines: [model.Line], days: [samples.PlainDay]) {
  expect fields_in(exported, section, ["snapshot", "through", "path", "event"])
    == lines.map(line => {
      "{days[line.at].name} {days[line.through].name} {line.path} {line.label.replace(" ", "_")}"
    })

  expect exported.at(section).items().map(record => record.at("unconfirmed").as_bool())
    == lines.map(line => if line.details.ends_with(" (unconfirmed)") { true } else { none })
}

test "the timeline of a generated archive is what a plain model prints" (days: Days, offset: Offset)
    with scenarios {
  plain = samples.plain_days(days, may_rename: true)
  with_archive(plain.map(day => day.sketch), () => {
    for since in [none, samples.date_of(offset)] {
      expect run_command("timeline archive{since_option(since)}").stdout
        == model.timeline_text(plain, since, removed_after: 1)
    }
  })
}

test "the digest of a generated archive is what a plain model prints" (days: Days, offset: Offset)
    with scenarios {
  plain = samples.plain_days(days, may_rename: true)
  with_archive(plain.map(day => day.sketch), () => {
    for since in [none, samples.date_of(offset)] {
      expected = model.digest(plain, since, removed_after: 1)
      ran = run_command("digest archive{since_option(since)}")
      expect ran.stdout == expected.text(plain)
      expect ran.exit_code == if plain.all(day => day.unreadable.is_empty()) { 0 } else { 1 }

      exported = json.parse(run_command("digest archive --json{since_option(since)}").stdout)
      expect_events(exported, "altered_history", expected.altered, plain)
      expect_events(exported, "not_accounted_for", expected.unaccounted, plain)
      expect fields_in(exported, "failed_collections", ["from", "through", "fault"])
        == expected.failed.map(run => "{run.from} {run.through} {run.fault}")
    }
  })
}

test "the lost rows of a generated archive are what a plain model prints" (
  days: Days,
  churn: Churn,
  offset: Offset,
) with scenarios {
  for plain in [samples.plain_days(days, may_rename: true), samples.churning_days(churn)] {
    with_archive(plain.map(day => day.sketch), () => {
      for since in [none, samples.date_of(offset)] {
        expected = model.rows_text(plain, since, removed_after: 1)
        ran = run_command("rows archive{since_option(since)}")
        expect ran.stdout == expected
        expect ran.exit_code
          == if expected == "" { 2 } else { u8(plain.any(day => not day.unreadable.is_empty())) }
      }
    })
  }
}

test "with --removed-after, all three reports are what a plain model prints" (
  days: Days,
  churn: Churn,
  offset: Offset,
  wait: Wait,
) with scenarios {
  for plain in [samples.plain_days(days, may_rename: true), samples.churning_days(churn)] {
    with_archive(plain.map(day => day.sketch), () => {
      for since in [none, samples.date_of(offset)] {
        arguments = "archive --removed-after {wait}{since_option(since)}"
        expect run_command("timeline {arguments}").stdout == model.timeline_text(plain, since, wait)
        expect run_command("digest {arguments}").stdout
          == model.digest(plain, since, wait).text(plain)
        expect run_command("rows {arguments}").stdout == model.rows_text(plain, since, wait)
      }
    })
  }
}
