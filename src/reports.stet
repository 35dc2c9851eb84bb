// Lays out the three reports for people to read. export.stet writes them as JSON.
import ./digest { Digest, Fault }
import ./losses { Item, Loss, Losses, Notice, Quote }
import ./snapshots { Snapshot }
import ./survey { Dataset, Survey }
import ./wording { count, details, heading, heading_of, line_of, printable }

// Returns a paragraph for each dataset.
pub fn timeline_text(datasets: [Dataset], snapshots: [Snapshot]) -> Text {
  var out = ""
  for dataset in datasets {
    if not out.is_empty() { out.add("\n") }
    out.add("{title(dataset.path)}\n")
    for event in dataset.events {
      line = "{heading(event, snapshots)}  {details(event, snapshots)}"
      out.add("  {printable(line)}\n")
    }
  }

  out
}

// A name that was indented would pass for an event.
fn title(path: Str) -> Text {
  name = printable(path)
  if name[0].is_space() { "\\x{name[0].hex(2)}{name[1..]}" } else { name }
}

pub fn digest_text(digested: Digest, surveyed: Survey) -> Text {
  lines = digested.alterations.map(event => line_of(event, surveyed.snapshots))
  summary(surveyed) + section("Altered history", lines) + doubts(digested, surveyed.snapshots)
}

// This is the digest, with lost rows in place of its altered history.
pub fn rows_text(lost: Losses, digested: Digest, surveyed: Survey) -> Text {
  lines = lost.notices.flat_map(notice => notice_lines(notice, surveyed.snapshots))
  summary(surveyed)
    + section("Lost rows", lines)
    + "\nChanges that lost no row: {lost.changes_without_loss.with_commas()}\n"
    + doubts(digested, surveyed.snapshots)
}

fn summary(surveyed: Survey) -> Text {
  snapshots = surveyed.snapshots
  dates = printable(period(snapshots[0].name, snapshots[snapshots.size - 1].name))
  "{count(surveyed.datasets.size, "dataset")} in {count(snapshots.size, "snapshot")}, {dates}\n"
}

// The last two sections, which say what the findings may have missed.
fn doubts(digested: Digest, snapshots: [Snapshot]) -> Text {
  outages = digested.outages.map(outage => {
    "{period(outage.from, outage.through)}  {explanation(outage.fault)}"
  })

  unsettled = digested.unsettled.map(event => line_of(event, snapshots))
  section("Failed collections", outages) + section("Not yet accounted for", unsettled)
}

table explanation(fault: Fault) -> Str {
  :no_snapshot => "there's no snapshot"
  :unfinished  => "the snapshot is named as unfinished"
  :unreadable  => "the snapshot can't all be read"
  :unmarked    => "the snapshot has no marker"
  :empty       => "the snapshot is empty"
}

fn period(from: Str, through: Str) -> Text {
  if from == through { from } else { "{from} to {through}" }
}

fn section(name: Str, lines: [Text]) -> Text {
  var out = "\n{name}\n"
  if lines.is_empty() { out.add("  none\n") }
  for line in lines { out.add("  {printable(line)}\n") }
  out
}

fn notice_lines(notice: Notice, snapshots: [Snapshot]) -> List<Text> {
  flagged = match notice {
    :event(event) => return [line_of(event, snapshots)]
    :update(flagged) => flagged
  }

  (snapshot, path, earlier) = (snapshots[flagged.at], flagged.path, flagged.earlier_copy)
  match flagged.finding {
    :not_text => ["{heading_of(snapshot, "not text")}  {path}  differs from {earlier}"]
    :lost_rows(loss) => {
      start = "{heading_of(snapshot, "lost rows")}  {path}"
      ["{start}  {counts_of(loss)}; compared with {earlier}"] + item_lines(loss)
    }
  }
}

fn counts_of(loss: Loss) -> Text {
  Loss { changed, gone, new, .. } = loss
  "{changed.with_commas()} changed, {gone.with_commas()} gone, {new.with_commas()} new"
}

pub fn item_lines(loss: Loss) -> List<Text> {
  var lines = List<Text>()
  for Item { was, now } in loss.items {
    if was is some(row) {
      lines.push(quote_line(if now is none { "gone" } else { "was" }, row))
    }

    if now is some(row) {
      lines.push(quote_line(if was is none { "new" } else { "now" }, row))
    }
  }

  left_out = loss.changed + loss.gone + loss.new - loss.items.size
  if left_out > 0 { lines.push("  and {left_out.with_commas()} more") }
  lines
}

fn quote_line(label: Str, quote: Quote) -> Text { "  {label} {quote.line}: {quote.text}" }
