// Reads the copies on each side of an update again, to find the published rows that it lost.
import cores
import system
import time { Date }
import ./archive { Archive }
import ./history { Event }
import ./rows { Row }
import ./snapshots { Position, Snapshot }
import ./survey { Dataset, SurveyWithStints }
import ./updates { Update }

const max_items_in_excerpt = 10
const max_characters_in_excerpt = 1000

// How much of each loss to keep. Excerpts take little memory, however many rows were lost.
pub type Extent = excerpt | whole

// `ignored` has the starts of the lines that aren't rows.
pub data Request { since: Date?, ignored: List<List<u8>>, extent: Extent }

// A row that has been copied out of its file. Bytes that aren't UTF-8 are written as in names.
pub data Quote { line: Size, text: Text }

// The sides are those of a rows.Difference.
pub data Item { was: Quote?, now: Quote? }

// The counts include the items that an excerpt leaves out.
pub data Loss { changed: Size, gone: Size, new: Size, items: List<Item> }

pub type Finding = not_text | lost_rows(Loss)

// An update that lost rows, or whose rows can't be compared. The position and the path are the
// later copy's.
pub data FlaggedUpdate { at: Position, path: Text, earlier_copy: Text, finding: Finding }

// What `rows` lists. An event is a removal or a reappearance.
pub type Notice = event(Event) | update(FlaggedUpdate)

// The notices are in the digest's order.
pub data Losses { notices: List<Notice> = [], changes_without_loss: Size = 0 }

// Fails if a copy can't be read as the scan found it.
pub fn of(traced: SurveyWithStints, archive: Archive, request: Request) -> Losses {
  // A dataset's updates are taken in turn, so that a large table isn't in memory once for each
  // core.
  by_dataset =
    cores.map(traced.survey.datasets, dataset => of_dataset(dataset, traced, archive, request))

  var all = Losses {}
  for found in take by_dataset {
    all.changes_without_loss += found.changes_without_loss
    all.notices.append(take found.notices)
  }

  all.notices.sort_by_int(notice => notice.position())
  all
}

fn Notice.position(self) -> Position {
  match self {
    :event(event) => event.at
    :update(flagged) => flagged.at
  }
}

// Events come first, so that a reappearance is listed before the change that it brings.
fn of_dataset(
  dataset: Dataset,
  traced: SurveyWithStints,
  archive: Archive,
  request: Request,
) -> Losses {
  surveyed = traced.survey
  var found = Losses {}
  for event in dataset.events {
    if event.what is :removed(_) | :reappeared and surveyed.is_since(event.at, request.since) {
      found.notices.push(:event(event))
    }
  }

  for update in traced.updates_of(dataset) {
    if not surveyed.is_since(update.later.at, request.since) { continue }
    if examine(update, surveyed.snapshots, archive, request) is some(flagged) {
      found.notices.push(:update(flagged))
    } else {
      found.changes_without_loss += 1
    }
  }

  found
}

// Returns none if the update lost no row.
fn examine(
  update: Update,
  snapshots: [Snapshot],
  archive: Archive,
  request: Request,
) -> FlaggedUpdate? {
  (earlier, later) = (update.earlier.location(snapshots), update.later.location(snapshots))
  finding = try finding_of(archive.text_at(earlier), archive.text_at(later), request)
  FlaggedUpdate {
    at: update.later.at,
    path: update.later.path,
    earlier_copy: earlier.path,
    finding,
  }
}

fn finding_of(earlier: [u8]?, later: [u8]?, request: Request) -> Finding? {
  // A change is passed as harmless only if both copies are text, and the later has every row.
  claim if result is none {
    earlier is some(before) and later is some(after) and every text: List<u8> {
      rows.times(rows.of(before, request.ignored), text)
        <= rows.times(rows.of(after, request.ignored), text)
    }
  }

  (some(old_text), some(new_text)) = (earlier, later) else return :not_text
  differences =
    rows.differences(rows.of(old_text, request.ignored), rows.of(new_text, request.ignored))
  if differences.is_empty() { return none }

  extent = request.extent
  kept = if extent == :whole {
    differences[..]
  } else {
    differences.first_items(max_items_in_excerpt)
  }

  :lost_rows(Loss {
    changed: differences.count(found => found.was is not none and found.now is not none),
    gone: differences.count(found => found.now is none),
    new: differences.count(found => found.was is none),
    items: kept.map(found => Item {
      was: found.was.map(row => quote(row, extent)),
      now: found.now.map(row => quote(row, extent)),
    }),
  })
}

fn quote(row: Row, extent: Extent) -> Quote {
  kept = if extent == :whole {
    row.text
  } else {
    first_characters(row.text, max_characters_in_excerpt)
  }

  var text = system.decode_file_name(kept)
  if kept.size < row.text.size { text.add("...") }
  Quote { line: row.line, text }
}

// A byte that isn't UTF-8 counts as a character.
fn first_characters(bytes: [u8], count: Size) -> [u8] {
  var size = 0
  for _ in 0..count {
    if size == bytes.size { break }
    size += if bytes.decode_char(size) is some((_, width)) { width } else { 1 }
  }

  bytes[..size]
}
