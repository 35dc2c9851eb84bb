# Life of a Public File

`lifeof` is for volunteers who keep a daily snapshot of published tables, and want to know what the
publisher has changed. It tells each dataset's history, and separates added rows from quiet rewrites,
removals and failed collections. A *dataset* is one table, followed through renames and absences. The
program runs on Linux, and never changes your files.

## Which report to read

| To find out | Run |
|-|-|
| whether anything was rewritten or removed, and whether your collections worked. Read this one daily | `lifeof digest ARCHIVE` |
| which published rows were changed or lost, leaving out reshuffles and new rows | `lifeof rows ARCHIVE` |
| all that has happened to one table, including plain additions and renames | `lifeof timeline ARCHIVE PATH` |

## Try it

From this project's folder, build the program and put it on your PATH:

```sh
stet build -o tmp/lifeof
export PATH="$PWD/tmp:$PATH"
```

Then make an archive of four days. The collection of the third day failed, so it has no `.complete` file.

```sh
cd "$(mktemp -d)"
mkdir 2027-01-01 2027-01-02 2027-01-03 2027-01-04
touch 2027-01-01/.complete 2027-01-02/.complete 2027-01-04/.complete
printf 'north,4\n' > 2027-01-01/potholes.csv
printf 'north,4\nsouth,9\n' > 2027-01-02/potholes.csv
printf 'north,4\nsouth,2\n' > 2027-01-04/potholes.csv
printf 'mayor,310\n' > 2027-01-01/gifts.csv
ln 2027-01-01/gifts.csv 2027-01-02/hospitality.csv
lifeof digest .
```
```text
2 datasets in 4 snapshots, 2027-01-01 to 2027-01-04

Altered history
  2027-01-04  removed     hospitality.csv  the last copy is 2027-01-02/hospitality.csv
  2027-01-04  rewritten   potholes.csv  v3: 2 lines, 16 bytes; differs from 2027-01-02/potholes.csv at line 2

Failed collections
  2027-01-03  the snapshot has no marker

Not yet accounted for
  none
```

`rows` shows what that rewrite changed:

```sh
lifeof rows .
```
```text
2 datasets in 4 snapshots, 2027-01-01 to 2027-01-04

Lost rows
  2027-01-04  removed     hospitality.csv  the last copy is 2027-01-02/hospitality.csv
  2027-01-04  lost rows   potholes.csv  1 changed, 0 gone, 0 new; compared with 2027-01-02/potholes.csv
    was 2: south,9
    now 2: south,2

Changes that lost no row: 1

Failed collections
  2027-01-03  the snapshot has no marker

Not yet accounted for
  none
```

`timeline` finds the removed table by any name that it has had:

```sh
lifeof timeline . gifts.csv
```
```text
hospitality.csv
  2027-01-01  first seen  v1: 1 line, 10 bytes
  2027-01-02  renamed     from gifts.csv to hospitality.csv
  2027-01-03  missing     the snapshot is incomplete
  2027-01-04  removed     the last copy is 2027-01-02/hospitality.csv
```

## Keeping an archive

An archive is a folder with a folder in it for each snapshot. Your collector has to do three things.

- **Name each snapshot's folder by its date,** as in `2027-01-04` or `2027-01-04T0600`. The names are
  compared as text, so pad any number with zeros, or `-10` comes before `-9`.
- **Write the marker, a file named `.complete`, last, and only if every fetch worked.** Without it, a
  collection that died halfway would look just like a day of removals. If a day starts as `cp -al` of
  the day before, remove the inherited marker first.
- **Replace a changed file, and never write into it.** That would change every day that's hard linked
  to it, and no survey could recover what those days held.

A snapshot is *finished* if it has its marker, unless its name ends in `.partial`, `.incomplete`,
`.failed` or `.tmp`. A finished snapshot is *complete* if all of it can be read and it has at least one
dataset. Only a complete snapshot can show that a table is gone.

If your archive has no markers, pass `--assume-complete`. Otherwise the digest leaves out removals, rows
withdrawn from a file's end and lengthened last lines, and `rows` refuses to run.

## Options

All three reports take `ARCHIVE`, and then any of these.

| Option | Meaning |
|-|-|
| `PATH...` | Report only the datasets that have ever been at or below one of these paths in a snapshot |
| `--since DATE` | Leave out what happened before this day. Earlier versions are still recognized, and the digest still lists what isn't accounted for |
| `--marker NAME` | Look for this marker in place of `.complete` |
| `--assume-complete` | Treat every snapshot as if it had its marker |
| `--removed-after N` | Call a dataset removed only when N complete snapshots in a row lack it. N is a whole number, 1 or more, and 1 by default |
| `--json` | Print JSON, with each version's SHA-256, or for `rows` every item uncut. src/export.stet has the fields |
| `--ignore TEXT` | Don't take lines that start with this for rows. Only `rows` has this option. It can be repeated, but can't be empty |

The exit code is 0 for a report, and 1 for a report on an archive that couldn't all be read, when standard
error says which parts. It's 2 if the survey couldn't be made, or `rows` finds no finished snapshot.

## Reading the reports

### Events

| Event | Meaning |
|-|-|
| added | The old bytes are an exact prefix of the new. The digest lists this only if it lengthens the last line, as from `a,1` to `a,10` |
| rewritten | The contents are new, and don't start with the old bytes |
| returned | The contents are those of an earlier version |
| renamed | The path is gone, and a new one has its contents, perhaps with rows added |
| absent | A complete snapshot lacks the dataset, but fewer in a row have than `--removed-after` asks |
| removed | That many complete snapshots in a row lack the dataset |
| reappeared | A removed dataset is back, at its old path or with its last contents |
| missing, unreadable | The collection failed, so nothing is known about that day |
| cut short | An unfinished snapshot has only the start of the file, as after a broken download |

The digest lists a dataset as "not yet accounted for" exactly when it's absent, missing, unreadable or
cut short in the newest snapshot. Coming back unchanged isn't an event, so a timeline can end in "absent"
or "missing" though the dataset is back.

### Lost rows

Most rewrites are new rows on top, reshuffles or footers. `rows` lists only the changes that lose a
published row, along with removals and reappearances, and counts the other changes.

It compares each copy in a finished snapshot with its dataset's previous such copy. A row is a line that
isn't empty or ignored. Rows match byte for byte, in any order, and a repeated row counts each time.

A row's key is all before its first comma, semicolon or tab. If exactly one lost row and one new row share
a key, they're shown as `was` and `now`, and any others as `gone` or `new`, each with its line number. If
either copy has a NUL byte, the change is `not text`, and no rows are compared. An entry shows ten items
at most, and cuts a row after 1,000 characters.

### Unconfirmed events

A copy in an unfinished snapshot may be an error page or a broken download. So a rewrite or a return ends
with ` (unconfirmed)` unless finished snapshots hold both of its versions, and so does a removal unless
one holds its dataset. Look at the copies before you take such an event for the publisher's doing. A later
finished snapshot can lift the label.

### Waiting before a removal

Portals drop tables for a day or two during maintenance. With `--removed-after 3`, a table is only absent
until a third complete snapshot lacks it, which dates its removal. If it's back sooner, it was never removed,
but any rename or change that it comes back with is reported. An incomplete snapshot that lacks the table
leaves the count as it was, and any snapshot that has it starts the count afresh.

## Limits

### A snapshot is ignored, unexpected or out of order
- A misnamed snapshot, such as `2027-1-2`, is passed over with no warning. Any folder that does start
  with a date is a snapshot, even `2027-01-02-logs`.
- `2027-01-02.partial` always comes before `2027-01-02`, as do the other names for an unfinished snapshot.
  If it was the later run, it can show false returns.

### A removal is late, or never comes
- One unreadable name stops its whole snapshot from showing removals. So a collector must keep
  symbolic links out of its snapshots, or give them names that start with a dot.
- An empty snapshot shows no removal, so an archive's last table is only ever missing.
- Even a copy that's cut short or can't be read restarts the count for `--removed-after`, so frequent
  failed downloads can put off a removal.

### One table is shown as two
- A table isn't followed to a new name if it's rewritten at the same time, or if it's back from an
  absence with more rows. It shows as a removal and a new dataset.
- A snapshot that has both names breaks a rename, even if it's unfinished, as after `cp -al` and a crash.
  The new name is a new dataset, and the old one is removed when it goes.
- If a table is renamed, say to gifts.bak, and an edited copy later takes its old name, that copy is a new
  dataset, and the edit isn't shown.
- A rename seen only in incomplete snapshots is withdrawn if the old path comes back before a
  complete snapshot has lacked it.
- A departed path's copy that doesn't start with that path's last finished copy may be an error page. So
  it matches only a copy in a finished snapshot, even by a hard link, and a real rename or reappearance
  that rests only on such copies in unfinished snapshots isn't followed.

### Two tables are taken for one, or mixed up
- A path that comes back continues its absent or removed dataset, ahead of any rename. So a real rename
  onto that path reads as one table's reappearance and the other's removal, even if the file is a hard
  link to the one that left.
- If a table was away and is back under a new name, a file that later appears beside it at the old name
  takes its history, even an unrelated one. That can backdate a removal, and call published rows lost.
- Of two identical tables, the wrong one can be called removed when the other moves. Two tables that
  each hold just the same heading can be taken for one.
- A path that has no finished copy can be joined to another table by an error page.
- A download under a new name that breaks exactly at the contents of another departed table is
  matched with that table.

NOTES.md has the exact rules for which files are one dataset.

### `rows` pairs the wrong rows, or misses one
- Keys are a guess. A changed row may pair two that are unrelated, and an edit to a key, or to several
  rows that share one, shows as gone and new. Either way the old row counts as lost.
- Quotes aren't parsed. A quoted comma ends a key, and a quoted line break ends a row. That can hide an
  edit: if two such rows swap what follows their breaks, no row is lost.
- A row seen only in unfinished snapshots is never reported, since those copies may be error pages.

### A survey is slow, or takes much memory
- `rows` holds both copies in memory, for one table on each core. A million rows of 40 bytes take
  under a second and 170 to 330 MB. With `--json`, every item of the report is in memory too.
- Without markers, tables that are renamed daily are slow to follow. Fifty that grow for ten years take
  about a minute, against 8 seconds with `--assume-complete`.

## What's proved, and what's tested

`stet prove --thorough` checks the proofs, and `stet test --thorough --scripts` runs the tests.

### Proved
- **Additions and rewrites.** A change is an addition only if the new file starts with the exact bytes
  of the earlier copy, and a rewrite only if it doesn't. That copy is from an earlier snapshot, and
  holds the timeline's previous version. The proof supposes that neither file changes during the survey.
- **Removals.** A removal is dated only to a complete snapshot that lacks the path. With
  `--removed-after N`, at least N complete snapshots, counting that one, have lacked the path since a
  copy was last read there.
- **Fresh copies.** A copy with the same size, line count and hashes as the current version is no change.
- **Cut short.** A copy is called cut short only in an unfinished snapshot. Not every bad download is
  called that: an error page is an unconfirmed rewrite or return in the timeline and the digest.
- **Unconfirmed events.** Given a dataset's files, a rewrite or a return is unconfirmed exactly when
  one of its versions isn't among the finished copies, and a removal exactly when there are no such
  copies. No other event is. Printing the label is only tested.
- **Altered history.** That section of the digest has exactly the timelines' rewrites, returns,
  removals, reappearances and lengthened last lines from `--since` on, each once, oldest first.
- **Lost rows.** When two copies' rows are compared, a row is lost exactly as many times as the later
  copy is short of it, so never for having moved. A change is said to lose no row only if the later
  copy has every row at least as often.
- **The copies that are picked for `rows`.** Both are in finished snapshots, and their contents differ.
- **Your files.** The program never writes to one.

### Checked on every run
- A file that has been read still has the inode, size and time that it was listed with. If that fails
  on the first reading, the file is unreadable. On a later reading, the survey stops and says so.
- A dataset's names follow one another in time, and it isn't still called absent or removed once a copy
  has been read at its path again. The proofs about additions and removals rely on these checks.

### Only tested
- Which files belong to one dataset is only tested. A wrong match can hide a removal, invent one, or have
  `rows` compare unrelated tables.
- Only tests show that every change and removal is reported, and on time, and that a copy is compared
  with its dataset's latest, or for `rows` its latest finished one.
- The proofs take what was read as given. Tests cover listing files, finding markers, noticing what can't
  be read, hashing, not rereading hard links, and splitting files into rows.
- Tests alone cover recognizing returns and lengthened lines, `absent` events, restarting their count at an
  unreadable file, which occurrences of a row are lost, and new and changed rows.
- Reading the options, the digest's other two sections, the warnings, and printing are only tested.

The tests compare all three reports on generated archives with a plain model, play a publisher who edits,
moves and withdraws tables while downloads break, and fail each disk call in turn. The scripts in test/
measure the built program on large archives.
