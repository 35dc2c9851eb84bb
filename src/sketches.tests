// Builds archives for tests on the fake disk, from a sketch of each day.
//
// A sketch is words with spaces between them. `a=1;2;` is the file a, with a line break for each
// semicolon. `b<a` is a hard link to the day before's a, and each further `<` goes back a day. `a!`
// is a file that can't be read. A day has its marker unless it has the word `?`. Days are named
// from 2027-01-01 on, unless a word such as `@2027-02-03.partial` gives the name.
import file_details
import io
import ./absences { Patience }
import ./archive { Archive }
import ./listing { Completion }
import ./stints { Tracker }
import ./survey { Survey, SurveyWithStints }

pub const by_marker = Completion { marker: ".complete" }

fn day_name(days: [Text], position: Int) -> Text {
  if days[position].words().first_where(word => word.starts_with("@")) is some(word) {
    return word[1..]
  }

  "2027-01-{(position + 1).zero_pad(2)}"
}

pub fn build(days: [Text]) {
  io.remove_tree("archive")
  top = io.Folder.open_or_create("archive")
  for position, sketch in days {
    top.make_folders(day_name(days, position), durable: false)
    if not sketch.words().has("?") { add_file(top, days, position, ".complete=") }
    for word in sketch.words() {
      if word != "?" and not word.starts_with("@") { add_file(top, days, position, word) }
    }
  }
}

fn add_file(top: io.Folder, days: [Text], position: Int, word: Str) {
  at = word.find_in(ascii_set("=<!")) else panic("{word} isn't a sketch of a file")
  (path, rest) = ("{day_name(days, position)}/{word[..at]}", word[at + 1..])
  top.make_folders(path.cut_last('/').0, durable: false)
  match word[at] {
    '<' => {
      original = "{day_name(days, position - word.count("<"))}/{rest.trim_chars("<")}"
      file_details.make_hard_link_in(top, original, path)
    }
    '!' => top.save(path, "", mode: 0o200, durable: false)
    else => top.save(path, rest.replace(";", "\n"), durable: false)
  }
}

// Opens the archive that was built last.
pub fn open() -> Archive { archive.open("archive") }

pub fn track(days: [Text]) -> Tracker {
  build(days)
  var tracker = Tracker.new()
  open().scan(by_marker, scan => tracker.add(scan))
  tracker
}

pub fn survey_of(days: [Text], removed_after: Patience = 1) -> Survey {
  survey_with_stints(days, removed_after).into_survey()
}

pub fn survey_with_stints(days: [Text], removed_after: Patience = 1) -> SurveyWithStints {
  build(days)
  survey_again(removed_after)
}

// Surveys the archive that was built last.
pub fn survey_again(removed_after: Patience = 1) -> SurveyWithStints {
  survey.run(open(), by_marker, [], removed_after)
}
