// Runs the real main on a simulated machine. sketches.tests explains the archives.
//
// This file has the helpers for that, and the tests of what can't be read or is refused. The other
// tests of whole commands are in commands/, with a file for each subject.
import json
import server/scenarios { CommandResult, main_host, run_command }
import ./sketches

pub fn with_archive(days: [Text], scene: fn()) {
  scenarios.run(main, autostart: false, () => {
    main_host().run_function(() => sketches.build(days) catch e { panic("{e}") })
    scene()
  })
}

pub fn printed(lines: Str) -> CommandResult { CommandResult { stdout: "{lines}\n" } }

// The report of `rows` on an archive in which no collection failed.
pub fn rows_printed(heading: Str, entries: Str, without_loss: Str) -> CommandResult {
  indented = entries.lines().map(line => "  {line}\n").join("")
  printed(
    "{heading}\n\nLost rows\n{indented}\nChanges that lost no row: {without_loss}\n\n"
      + "Failed collections\n  none\n\nNot yet accounted for\n  none"
  )
}

// The digest ends with this section, so this is all that it lists there.
pub fn unaccounted_for() -> Text {
  ran = run_command("digest archive")
  ran.stdout.cut_text("\nNot yet accounted for\n").1 else panic("the section is always printed")
}

// Returns some fields of each record in one section of a report's JSON.
pub fn fields_in(exported: json.Doc, section: Str, names: [Text]) -> List<Text> {
  exported.at(section)
    .items()
    .map(record => names.map(name => "{record.at(name).text()}").join(" "))
}

test "what can't be read is named, and the report goes on" with scenarios {
  with_archive(["a=1;", "a!"], () => {
    ran = run_command("timeline archive")
    expect ran.exit_code == 1 and ran.stderr == "lifeof: 2027-01-02/a: access is denied\n"
    expect ran.stdout.ends_with("  2027-01-02  unreadable  its contents are unknown\n")
  })
}

test "a marker that can't be examined is named, and isn't taken for none" with scenarios {
  with_archive(["a=1; b=2;", "a<a"], () => {
    main_host().edit_disk(disk => disk.denied.push("archive/2027-01-02/.complete"))
    ran = run_command("digest archive")
    expect ran.stderr == "lifeof: 2027-01-02/.complete: access is denied\n" and ran.exit_code == 1
    expect ran.stdout.contains("  2027-01-02  the snapshot can't all be read\n")
  })
}

test "a wrong command line or archive gives no report" with scenarios {
  with_archive([], () => {
    expect run_command("timeline nowhere")
      == CommandResult { exit_code: 2, stderr: "lifeof: nowhere: no such file or folder\n" }
    expect run_command("timeline archive") == CommandResult {
      exit_code: 2,
      stderr: "lifeof: the archive has no folders named like 2027-01-31\n",
    }

    refused = run_command("timeline archive --marker ../done")
    expect refused.exit_code == 2 and refused.stderr.contains("must be a file's name")
  })
}
