# Life of a Public File

`lifeof` surveys daily snapshots of published tables, and tells each dataset's history. It separates
added rows from quiet rewrites, removals and failed collections, and follows datasets through renames
and absences. It runs on Linux, and only reads.

    lifeof timeline ARCHIVE [PATH...]   all that happened to each dataset
    lifeof digest ARCHIVE [PATH...]     altered history and failed collections
    lifeof rows ARCHIVE [PATH...]       the digest, with lost rows in place of altered history

| Option | Meaning |
|-|-|
| `PATH` | Only the datasets that have ever been at or below this path in a snapshot |
| `--since DATE` | Leave out what happened before this day. Earlier versions are still recognized, and a dataset that's still in doubt is still listed in the digest |
| `--marker NAME` | The file that marks a finished snapshot, in place of `.complete` |
| `--assume-complete` | Trust snapshots that have no marker |
| `--removed-after N` | Call a dataset removed only when N complete snapshots in a row lack it, and absent until then. N is a whole number, 1 or more, and 1 by default |
| `--json` | Print JSON, with each version's SHA-256, or for `rows` every item uncut. src/export.stet has the fields |
| `--ignore TEXT` | For `rows` only: lines that start with this aren't rows. It can be repeated, but can't be empty |

The exit code is 0 for a report, 1 for a report on an archive that couldn't all be read (standard
error says which parts), and 2 if the survey couldn't be made, or `rows` finds no finished snapshot.

## Try it

Build it with `stet build -o tmp/lifeof`, and put tmp/lifeof on your PATH. Then, in an empty folder:

```sh
mkdir archive && cd archive
mkdir 2027-01-01 2027-01-02 2027-01-03 2027-01-04
touch 2027-01-01/.complete 2027-01-02/.complete 2027-01-04/.complete
printf 'north,4\n' > 2027-01-01/potholes.csv
printf 'north,4\nsouth,9\n' > 2027-01-02/potholes.csv
printf 'north,4\nsouth,2\n' > 2027-01-04/potholes.csv
printf 'mayor,310\n' > 2027-01-01/gifts.csv
ln 2027-01-01/gifts.csv 2027-01-02/hospitality.csv
lifeof timeline .
```
```text
hospitality.csv
  2027-01-01  first seen  v1: 1 line, 10 bytes
  2027-01-02  renamed     from gifts.csv to hospitality.csv
  2027-01-03  missing     the snapshot is incomplete
  2027-01-04  removed     the last copy is 2027-01-02/hospitality.csv

potholes.csv
  2027-01-01  first seen  v1: 1 line, 8 bytes
  2027-01-02  added       v2: +1 line, +8 bytes
  2027-01-03  missing     the snapshot is incomplete
  2027-01-04  rewritten   v3: 2 lines, 16 bytes; differs from 2027-01-02/potholes.csv at line 2
```
```sh
lifeof digest .
```
```text
2 datasets in 4 snapshots, 2027-01-01 to 2027-01-04

Altered history
  2027-01-04  removed     hospitality.csv  the last copy is 2027-01-02/hospitality.csv
  2027-01-04  rewritten   potholes.csv  v3: 2 lines, 16 bytes; differs from 2027-01-02/potholes.csv at line 2

Failed collections
  2027-01-03  the snapshot has no marker

Not yet accounted for
  none
```
```sh
lifeof rows .
```
```text
2 datasets in 4 snapshots, 2027-01-01 to 2027-01-04

Lost rows
  2027-01-04  removed     hospitality.csv  the last copy is 2027-01-02/hospitality.csv
  2027-01-04  lost rows   potholes.csv  1 changed, 0 gone, 0 new; compared with 2027-01-02/potholes.csv
    was 2: south,9
    now 2: south,2

Changes that lost no row: 1

Failed collections
  2027-01-03  the snapshot has no marker

Not yet accounted for
  none
```

## What the collector has to do

- **Name each snapshot's folder by its date,** as in `2027-01-04` or `2027-01-04T0600`. The names are
  compared as text, so pad any number with zeros, or `-10` comes before `-9`.
- **Write `.complete` in it last, and only if every fetch worked.** If a day starts as `cp -al` of the
  day before, remove the inherited marker first. Without markers, altered history leaves out
  removals, rows withdrawn from a file's end and lengthened last lines, unless you pass
  `--assume-complete`.
- **Replace a changed file, and never write into it.** That would change every day that's linked to
  it, and no survey could recover what those days held.

A snapshot is *finished* if it has its marker, and *complete* if it's also wholly readable and has at
least one dataset.

## What the events mean

| Event | Meaning |
|-|-|
| added | The old bytes are an exact prefix of the new. The digest lists it only if it lengthens the last line |
| rewritten | The contents are new, and don't start with the old bytes |
| returned | The contents are those of an earlier version |
| renamed | The path is gone, and a new one has its contents, perhaps with rows added |
| absent | A complete snapshot lacks the dataset, but fewer in a row have than `--removed-after` asks |
| removed, reappeared | That many complete snapshots in a row lack the dataset, or a later one has it again |
| missing, unreadable | The collection failed, so nothing is known about that day |
| cut short | An unfinished snapshot has only the start of the file, as after a broken download |

The digest lists a dataset as "not yet accounted for" exactly when it's absent, missing, unreadable or
cut short in the newest snapshot, and shows the latest such event. A readable copy there that isn't cut
short accounts for it, changed or not, even if that snapshot is unfinished. So does a removal. Coming
back unchanged isn't an event, so a timeline can end in "absent" or "missing" though the dataset is back.

A path whose dataset is absent or removed continues that dataset when it comes back, ahead of any
rename. If the dataset has turned up under another name meanwhile, and has left that too, there's still
one history, and any change is classed against its latest version. But once it has turned up, another
table's rename can take the path. A name that a table left by a plain rename has no hold on it.
NOTES.md has the finer rules.

## Unconfirmed events

A copy in an unfinished snapshot may be an error page or a broken download, and the snapshots can't show
whether it was really published. So its events are kept, and labeled:

- A rewrite or a return is *unconfirmed* if its old or its new version is one that no finished snapshot,
  earlier or later, holds for that dataset.
- A removal is *unconfirmed* if no finished snapshot, earlier or later, holds its dataset. That's what
  becomes of half a table that was downloaded under a dated name.

In every report, such an event's line ends with ` (unconfirmed)`. In JSON its last field is
`"unconfirmed":true`, which other events lack. `--since` doesn't affect the label, but a later finished
snapshot can lift it. Look at the copies before you take such an event for the publisher's doing.

## Waiting before a removal

Portals drop tables for a day or two during maintenance. With `--removed-after 3`, a table that goes
has this timeline:

```text
gifts.csv
  2027-01-01  first seen  v1: 1 line, 10 bytes
  2027-01-02  absent      not yet a removal (through 2027-01-03)
  2027-01-04  removed     the last copy is 2027-01-01/gifts.csv
```

The removal is dated to the third snapshot, also for `--since`. A table that's back sooner was neither
removed nor has it reappeared, but any rename, change or lost row that it comes back with is reported.
Absences aren't altered history, lost rows or failed collections.

It counts complete snapshots, and not days. An incomplete one that lacks the table shows it as missing,
and leaves the count as it was. Any snapshot that has the table starts the count afresh.

## Lost rows

Most rewrites are new rows on top, reshuffles or footers. `rows` lists only the changes that lose a
published row, along with removals and reappearances, and counts the other changes.

It compares each copy in a finished snapshot with its dataset's previous one, across renames, absences
and removals, and dates a change to the later copy. A row is a line that isn't empty or ignored,
without its LF or CRLF or the file's byte-order mark. Rows match byte for byte, in any order, and a
repeated row counts each time. A row's key is all before its first comma, semicolon or tab, or else
the whole row.

| Word | Meaning |
|-|-|
| was, now | A changed row: exactly one lost row and exactly one new row have this key |
| gone | Any other row that the later copy lacks, or has fewer times |
| new | Any other row that the earlier copy lacks, or has fewer times |
| not text | One of the two copies has a NUL byte, so their rows weren't compared |

The number before a row is its line in the file. An entry shows ten items at most, a changed row being
one, and cuts a row after 1,000 characters.

## Limits

- Keys are a guess. A changed row may pair two that are unrelated, and an edit to a key, or to several
  rows that share one, shows as gone and new. Either way the old row counts as lost.
- Quotes aren't parsed. A quoted comma ends a key, and a quoted line break ends a row. That can hide an
  edit: if two such rows swap what follows their breaks, no row is lost.
- A row seen only in unfinished snapshots is never reported, since those copies may be error pages.
- `rows` holds both copies in memory, for one table on each core. A million rows of 40 bytes take
  under a second and 170 to 330 MB. With `--json`, every item of the report is in memory too.
- Without markers, tables that are renamed daily are slow to follow. Fifty that grow for ten years take
  about a minute, against 8 seconds with `--assume-complete`.
- One unreadable name stops its whole snapshot from showing removals. So a collector must keep
  symbolic links out of its snapshots, or give them names that start with a dot.
- A misnamed snapshot, such as `2027-1-2`, is passed over with no warning. Any folder that does start
  with a date is a snapshot, even `2027-01-02-logs`.
- `2027-01-02.partial` always comes before `2027-01-02`. If it was the later run, it can show false returns.
- An empty snapshot shows no removal, so an archive's last table is only ever missing.
- Even a failed download restarts the count for `--removed-after`, so frequent ones can put off a removal.

On which files are one dataset:
- If a table is renamed, say to gifts.bak, and an edited copy later takes its old name, that copy is a new
  dataset, and the edit isn't shown.
- If a table was away and is back under a new name, a file that later appears beside it at the old name
  takes its history, even an unrelated one. That can backdate a removal, and call published rows lost.
- A real rename onto a removed table's path reads as that table's reappearance and the other's
  removal, even if the file is a hard link to the one that left.
- A snapshot that has both names breaks a rename, even if it's unfinished, as after `cp -al` and a crash.
  The new name is a new dataset, and the old one is removed when it goes.
- A table isn't followed to a new name if it's rewritten at the same time, or if it's back from an
  absence with more rows.
- Of two identical tables, the wrong one can be called removed when the other moves. Two tables that
  each hold just the same heading can be taken for one.
- A rename seen only in incomplete snapshots is withdrawn if the old path comes back before a
  complete snapshot has lacked it.
- A departed path's copy that doesn't start with that path's last finished copy may be an error page. So
  it matches only a copy in a finished snapshot, even by a hard link, and a real rename or reappearance
  that rests only on such copies in unfinished snapshots isn't followed. A path that has no finished
  copy can still be joined to another table by an error page.
- A download under a new name that breaks exactly at the contents of another departed table is
  matched with that table.

## What's proved, and what's tested

Proved:
- **Additions and rewrites.** A change is an addition only if the new file starts with the exact bytes
  of the earlier copy, and a rewrite only if it doesn't. That copy is from an earlier snapshot, and
  holds the timeline's previous version. The proof supposes that neither file changes during the survey.
- **Removals.** A removal is dated only to a complete snapshot that lacks the path. With
  `--removed-after N`, at least N complete snapshots, counting that one, have lacked the path since a
  copy was last read there.
- **Fresh copies.** A copy with the same size, line count and hashes as the current version is no change.
- **Cut short.** A copy is called cut short only in an unfinished snapshot. Not every bad download is
  called that: an error page is an unconfirmed rewrite or return in the timeline and the digest.
- **Unconfirmed events.** Given a dataset's files, a rewrite or a return is unconfirmed exactly when
  one of its versions isn't among the finished copies, and a removal exactly when there are no such
  copies. No other event is. Printing the label is only tested.
- **Altered history.** That section of the digest has exactly the timelines' rewrites, returns,
  removals, reappearances and lengthened last lines from `--since` on, each once, oldest first.
- **Lost rows.** When two copies' rows are compared, a row is lost exactly as many times as the later
  copy is short of it, so never for having moved. A change is said to lose no row only if the later
  copy has every row at least as often.
- **The copies that `rows` compares.** Both are in finished snapshots, and their contents differ.
- The program never writes to a file.

Checked at run time:
- A file that has been read still has the inode, size and time that it was listed with. If that fails
  on the first reading, the file is unreadable. On a later reading, the survey stops and says so.
- A dataset's names follow one another in time, and it isn't still called absent or removed once a copy
  has been read at its path again. The proofs about additions and removals rely on these checks.

Only tested:
- **Which files belong to one dataset,** through renames, absences and reappearances. A wrong match can
  hide a removal, invent one, or have `rows` compare unrelated tables.
- **That nothing is left out:** that every change and removal is reported, and no later than it's due.
- **Reading the archive:** listing files, finding markers, noticing what can't be read, hashing, not
  rereading hard links, and splitting files into rows. The proofs take what was read as given.
- **Which earlier copy is used:** that it's the dataset's own latest, or for `rows` its latest finished.
- **The finer points:** recognizing returns and lengthened lines, the `absent` events, starting their
  count afresh at an unreadable file, which occurrences of a row are lost, and new and changed rows.
- **Options and output:** reading the command line, choosing by `PATH`, the digest's other two sections,
  the warning about markers, and counting and printing, in text and JSON.

The tests:
- compare all three reports on generated archives with a plain model (src/model.tests), with and without
  `--since` and `--removed-after`, and do the same for the lost rows of generated files
- expect the same changes, lost rows and files for each dataset, whatever `--removed-after` is
- play a publisher who edits, moves and withdraws tables while downloads break, and expect each one's
  true history back (src/stories.tests)
- expect one history for an unchanged table however it's renamed, linked or absent, and that an error
  page doesn't join a path that has a finished copy to another table (src/identities.tests)
- survey generated archives day by day, and expect the digest to say when a removed table's path is
  back, and to show any rewrite
- fail each disk call in turn, and change a snapshot while it's being listed
- have the kernel count the bytes read from a year of real snapshots, and from a hard-linked table of
  a million rows that's reshuffled and then rewritten
- check that following thousands of renames or reappearances takes about as long as following as
  many edits
