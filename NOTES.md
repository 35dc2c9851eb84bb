# Notes

README.md defines *finished* and *complete*. A *finished copy* is one that a finished snapshot holds.

## Rules that must always hold
1. A change is called an addition only when the old bytes are an exact prefix of the new.
2. Absence from an incomplete or unreadable snapshot is never called a removal.
3. A fresh copy with identical contents is no change.
4. No rewrite, return or removal is left out of the digest. A rewrite or return goes unlabeled exactly
   when finished snapshots hold both of its versions for that dataset, and a removal exactly when one
   holds the dataset.
5. A dataset keeps its history through a rename or an absence, with two exceptions. It can't take a path
   that rule 9 gives to another. And if a departed path's copy doesn't start with that path's last
   finished copy, it matches only a finished copy, even by a hard link, in a rename or a reappearance.
   So a table whose copies are identical and not empty has one history, however it's renamed, linked or
   absent, if it's never under two names at once and no other table shares its contents or paths. Only
   README.md's limit on renames seen only in incomplete snapshots can split such a table.
6. A file isn't read again for the days that only hard link to it.
7. The survey never changes the archive.
8. A dataset whose fate is still unknown is always in "Not yet accounted for", even with `--since`. It's
   never there if the newest snapshot has a readable copy of it that isn't cut short.
9. When a removed table's path comes back while that table is still removed, the digest says that it
   reappeared, and shows any rewrite, whatever else left that day.
10. In `rows`, a row is shown or counted as lost exactly when one finished copy holds it more times than
    its dataset's next, so never for having moved. A change that's listed as not text is the exception.
11. A broken download or an error page in an unfinished snapshot is never one of the copies whose
    rows are compared.
12. `--removed-after` has no effect on which files belong to which dataset. So whatever it is, a table
    that slips away and comes back altered has its rewrite and its lost rows reported.

## Other rules

### Snapshots and files
- Anything in the archive whose name doesn't start with a date is ignored, and so is a dated file.
- Days with no snapshot, between the first and the last, are failed collections.
- Every regular file in a snapshot is a dataset, except the marker and whatever is hidden by a
  leading dot, so that's where a collector should keep its logs and temporary files.
- Symbolic links below the archive aren't followed. Like pipes and devices, they count as unreadable.
- "Not yet accounted for" shows a dataset's latest event. A removal accounts for a dataset.
- A regular file that can't be read in the newest snapshot is "not yet accounted for", even if its
  path is new or was removed. It's in no timeline, and isn't counted, until a copy has been read.

### Changes
- Contents are taken to be identical if their size and SHA-256 are. The sizes in `timeline` and `digest`
  count lines and not rows.
- Rows that were withdrawn and then put back are a return, and not an addition.
- A copy that's cut short becomes a rewrite or a return once a finished snapshot holds it.
- An addition is said to lengthen the last line only if a finished snapshot had held the shorter
  version by then. One that holds it later doesn't count, though it would lift the label in rule 4.
- `--since` doesn't affect that label. In JSON it's a last field, `"unconfirmed":true`, which other
  events lack.

### Absences
- Absences aren't altered history, lost rows or failed collections. `--since` goes by the removal's date.
- A dataset that's only absent becomes unreadable, in its timeline, if its path is back but can't be read.
- A missing or unreadable day splits a run of absences into two events. A day with no snapshot doesn't.
- The N of `--removed-after` is written in digits alone, and may be of any size.

### Which files are one dataset
In these rules, a dataset counts as removed from the first complete snapshot that lacks it, even while
it's reported as only absent.

- A path that stays is the same dataset, even if its old contents turn up under another name. So two
  files that swap names are two rewrites, and a copy that appears beside its original is a new dataset.
- A new path continues one that has gone by the first of these that applies: a hard link to it; the
  same file name and contents; the same contents; contents that start with all of its two or more
  lines, the longest first. Empty files match only by a link. A tie goes to the one that was seen
  last, and then by path. Among new paths with the same kind of match, the oldest chooses first, and
  then they go by path.
- If a rename skips a new path that came and went with the same contents, that path is one of the
  table's names, and so are its own later ones, unless the table would then be under two at once. Of
  several such renames, only the one whose old path was seen last is tried.
- Since a copy in an unfinished snapshot may be broken, a path is also recognized by its nearest finished
  copy. Until then, a new path is recognized by each copy that starts with its fullest one so far. If
  its finished copy doesn't, that counts only as a last resort, after all renames, or all
  reappearances, have been tried without it.
- A path that has gone is recognized by its latest version. A last copy that's cut short is a last
  resort too.
- In rule 5, a path's last finished copy may be from before a removal, and the finished copy that's
  matched has to be the new path's first.
- A removed dataset's last path comes before its last contents, even if the path is back later. A name
  that it left by a plain rename, with no absence between, is free for any table.
- A path that's back can be a rename only if its dataset had reappeared under another name in an
  earlier snapshot, even an incomplete one. If it is a rename, that reappearance stands. If it isn't,
  and the dataset has left its other names by then, the path continues it from the last of them, and any
  change is classed against its latest version. A name that's only missing counts as left, unless the
  table is then found there or renamed from there.
- If the dataset is still there under another name, the path takes it back, and the other name was a
  copy. But the moves that led a dataset back to an old name stand, so then the path is a new dataset.
  Of a dataset's paths that are back on one day, the one that it had last continues it.

### Rows
- `rows` compares copies across renames, absences and removals, and dates a change to the later one.
- `rows` compares the copies in a finished snapshot even if other files there can't be read. The last
  copy that it names for a removal may be in an unfinished snapshot.
- If the later copy has a row fewer times, its last occurrences in the earlier copy are the lost ones.
  If more times, its last occurrences in the later copy are the new ones.
- A row doesn't include its LF or CRLF, or the file's byte-order mark. Any other carriage return is part
  of it. A row with no comma, semicolon or tab is its own key.
- Line numbers count empty and ignored lines, and a NUL byte makes a copy not text even in an ignored line.
- `--ignore` takes the next argument even if it starts with a dash, and matches it byte for byte,
  after any byte-order mark.
- Changed and gone rows come in the earlier copy's order, and then the other new rows in the later's. A
  changed row is one item.
- An archive with no snapshots, or a PATH that no snapshot has, is refused before `rows` asks for a
  finished snapshot.

### Printing
- Reports escape control characters in names, other than tabs, and show a byte that isn't UTF-8 as
  `\x{e9}`. In JSON such a byte is the character U+10FE00 plus its value.
- In a timeline's heading, a space or a tab that starts the name is escaped, as in `\x20`.
- A row is cut before it's escaped as names are. A character is a Unicode code point, or a byte that
  isn't UTF-8.
