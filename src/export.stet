// Writes the reports as JSON. These records and tables are the format, so no field or string in
// them may change.
import codec
import json { Json }
import ./changes { Version }
import ./digest { Digest, Fault, Outage }
import ./history { Event, Kind }
import ./losses { Finding, Item, Losses, Notice, Quote }
import ./snapshots { Snapshot }
import ./survey { Dataset }

data VersionRecord { number: Int, bytes: Int, lines: Int, sha256: Text }

data EventRecord {
  snapshot: Text,
  through: Text,
  path: Text,
  event: Text,
  version: VersionRecord? = none,
  previous_version: VersionRecord? = none,
  previous_copy: Text? = none,
  previous_path: Text? = none,
  first_changed_line: Int? = none,
  lengthens_last_line: Bool? = none,
  unconfirmed: Bool? = none,  // This is true or else left out, and has to be last.
}

data DatasetRecord { path: Text, events: List<EventRecord> }
data OutageRecord { from: Text, through: Text, fault: Text }
data TimelineRecord is Json { datasets: List<DatasetRecord> }

data DigestRecord is Json {
  altered_history: List<EventRecord>,
  failed_collections: List<OutageRecord>,
  not_accounted_for: List<EventRecord>,
}

data RowRecord { line: Int, text: Text }
data ItemRecord { was: RowRecord?, now: RowRecord? }

data LossRecord {
  snapshot: Text,
  through: Text,
  path: Text,
  event: Text,
  previous_copy: Text?,
  rows: List<ItemRecord>? = none,
  unconfirmed: Bool? = none,
}

data RowsRecord is Json {
  lost_rows: List<LossRecord>,
  changes_without_loss: Int,
  failed_collections: List<OutageRecord>,
  not_accounted_for: List<EventRecord>,
}

table event_name(kind: Kind) -> Str {
  :first_seen => "first_seen"
  :added      => "added"
  :rewritten  => "rewritten"
  :returned   => "returned"
  :cut_short  => "cut_short"
  :renamed    => "renamed"
  :removed    => "removed"
  :reappeared => "reappeared"
  :absent     => "absent"
  :missing    => "missing"
  :unreadable => "unreadable"
}

table finding_name(finding: Finding) -> Str {
  :not_text     => "not_text"
  :lost_rows(_) => "lost_rows"
}

table fault_name(fault: Fault) -> Str {
  :no_snapshot => "no_snapshot"
  :unfinished  => "unfinished"
  :unreadable  => "unreadable"
  :unmarked    => "unmarked"
  :empty       => "empty"
}

pub fn timeline_json(datasets: [Dataset], snapshots: [Snapshot]) -> Text {
  records = datasets.map(dataset => {
    DatasetRecord { path: dataset.path, events: event_records(dataset.events, snapshots) }
  })

  json.encode(TimelineRecord { datasets: records }) + "\n"
}

pub fn digest_json(found: Digest, snapshots: [Snapshot]) -> Text {
  record = DigestRecord {
    altered_history: event_records(found.alterations, snapshots),
    failed_collections: found.outages.map(outage_record),
    not_accounted_for: event_records(found.unsettled, snapshots),
  }

  json.encode(record) + "\n"
}

pub fn rows_json(lost: Losses, digested: Digest, snapshots: [Snapshot]) -> Text {
  record = RowsRecord {
    lost_rows: lost.notices.map(notice => loss_record(notice, snapshots)),
    changes_without_loss: lost.changes_without_loss,
    failed_collections: digested.outages.map(outage_record),
    not_accounted_for: event_records(digested.unsettled, snapshots),
  }

  json.encode(record) + "\n"
}

fn outage_record(outage: Outage) -> OutageRecord {
  OutageRecord { from: outage.from, through: outage.through, fault: fault_name(outage.fault) }
}

fn loss_record(notice: Notice, snapshots: [Snapshot]) -> LossRecord {
  match notice {
    :event(happened) => {
      EventRecord { snapshot, through, path, event, previous_copy, unconfirmed, .. } =
        event_record(happened, snapshots)
      LossRecord { snapshot, through, path, event, previous_copy, unconfirmed }
    }
    :update(flagged) => LossRecord {
      snapshot: snapshots[flagged.at].name,
      through: snapshots[flagged.at].name,
      path: flagged.path,
      event: finding_name(flagged.finding),
      previous_copy: flagged.earlier_copy,
      rows: if flagged.finding is :lost_rows(loss) { loss.items.map(item_record) } else { none },
    }
  }
}

fn item_record(item: Item) -> ItemRecord {
  ItemRecord { was: item.was.map(row_record), now: item.now.map(row_record) }
}

fn row_record(quote: Quote) -> RowRecord { RowRecord { line: quote.line, text: quote.text } }

fn event_records(events: [Event], snapshots: [Snapshot]) -> List<EventRecord> {
  events.map(event => event_record(event, snapshots))
}

fn event_record(event: Event, snapshots: [Snapshot]) -> EventRecord {
  var record = EventRecord {
    snapshot: snapshots[event.at].name,
    through: snapshots[event.through].name,
    path: event.path,
    event: event_name(event.what.kind()),
    unconfirmed: if event.is_unconfirmed { true } else { none },
  }

  match event.what {
    :first_seen(version) => record.version = version_record(version)
    :changed(revision) => {
      record.previous_version = version_record(revision.earlier)
      record.previous_copy = revision.earlier_copy
      if revision.change is not :cut_short { record.version = version_record(revision.later) }
      if revision.change is :added(lengthens) { record.lengthens_last_line = lengthens }
      if revision.change is :rewritten(line) { record.first_changed_line = line }
    }
    :renamed(from) => record.previous_path = from
    :removed(last_copy) => record.previous_copy = last_copy
    :reappeared | :absent | :missing | :unreadable => {}
  }

  record
}

fn version_record(version: Version) -> VersionRecord {
  content = version.content
  VersionRecord {
    number: version.number,
    bytes: content.size,
    lines: content.lines,
    sha256: codec.hex(content.sha256),
  }
}
