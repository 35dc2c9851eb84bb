# Reviews

Bugs 1 to 3 have since been fixed. Questions 2 and 9 led to the `unconfirmed` label, and the owner has
settled the others as built. README.md gives their limits.

## 2027-01-08, at 2424e3b

One bug was found.

### What was tried

All of it was run on the built program.
- 40,000 random archives with hard links, twins, renames, unreadable names and unfinished days. A
  separate script checked that each copy is in exactly one history, and checked additions, rewrites,
  removal dates, lost rows, what's unaccounted for, and that `--removed-after` alters no change. It
  didn't judge which files belong together. Nothing failed.
- Error pages and broken downloads that meet renames and removals, and the gaps that are listed below.
- Odd names, rows, dates, file times and option values; symbolic links and pipes as tables and
  snapshots; a linked archive and marker; a path of 6,000 bytes; and a full output disk.
- A table that's truncated, replaced or swapped for a pipe during a survey.
- A million rows, a line of 100 MB, and 30,000 identical or growing tables renamed at once. The
  slowest run took 6 s.

Denied permissions weren't tried, since the review ran as root.

### Bug 1: an error page in unfinished snapshots joins unrelated tables

This hides a removal, or reports the loss of rows that are still published. A portal that's down
serves the same page for every table, so it takes no coincidence of contents.

```sh
mkdir 2027-01-01 2027-01-02 2027-01-03 2027-01-04
touch 2027-01-01/.complete 2027-01-04/.complete
printf 'who,gift\nmayor,310\n' > 2027-01-01/gifts.csv
printf '<html>503</html>\n' > 2027-01-02/gifts.csv
printf '<html>503</html>\n' > 2027-01-03/potholes.csv
printf 'ward,holes\nnorth,4\n' > 2027-01-04/potholes.csv
lifeof digest .
```

**Right answer:** two datasets, with gifts.csv removed on the 4th. A complete snapshot lacks it, and
its rows are nowhere else. SPEC.md separates removals from failed collections, and NOTES.md's rule 4
says that no removal is left out.

**What it did:** it found "1 dataset", with two rewrites and no removal, and exited with 0.

Three more forms, with the same contents:

| Input | Right answer | What it did |
|-|-|-|
| As above, and the 4th also has hospitality.csv, an exact copy of the 1st's gifts.csv | Renamed to hospitality.csv, with no row lost (rule 5) | gifts.csv is renamed to potholes.csv, hospitality.csv is new, and `rows` says `gone 2: mayor,310` |
| The 1st has gifts.csv and potholes.csv. The unfinished 2nd has the page at both, and the unfinished 3rd at register.csv and highways.csv. On the 4th those are hard links to the 1st's gifts.csv and potholes.csv, in that order | Two renames, with no row lost (rule 5) | The histories are swapped, and `rows` calls every row of both tables gone |
| gifts.csv is the page on the unfinished 2nd, and is removed on the 3rd. A new potholes.csv is the page on an unfinished 4 March, and whole on the 5th. Another table is there throughout | gifts.csv stays removed, and potholes.csv is new | gifts.csv has "reappeared" at potholes.csv, and `rows` compares the two |

NOTES.md's finer rules on recognizing a path permit these matches, but rules 4 and 5 don't. The limit
that the owner accepted is a download that breaks at a departed table's own contents, and no finished
snapshot ever held this page.

### For the owner to decide

Each of these was seen, follows the written rules, and could hurt a user. The worst come first.

1. **Should a rewrite show if the table spent a day under another name?** Three complete days have
   gifts.csv with `mayor,310`; then only gifts.bak with those bytes; then gifts.bak, and gifts.csv with
   `mayor,10`. `digest` and `rows` say "none" in every section, since the second gifts.csv is a new
   dataset. That suits a name that's reused, but a reader of rule 14 would expect the rewrite.
   README.md doesn't give this limit.
2. **Should an error page in an unfinished snapshot be altered history?** A table, then the page, then
   the table with a row added gives two rewrites in the digest, though the publisher only added a row.
   `rows` gets it right. If the table is removed next, the page is named as its last copy.
3. **Should `rows` warn of quoted line breaks?** With `north,"x⏎y",900` and `south,"x⏎y",100`, swapping
   the figures is a change that "lost no row". README.md says that such a break ends a row, but not
   that this can hide an edit.
4. **Should an unfinished day that has both names break a rename?** A collector that starts with
   `cp -al` and dies can leave that. With gifts.csv, then both it and h.csv, then h.csv alone, all one
   inode, gifts.csv is "removed".
5. **Should a table be followed if it's back from an absence both renamed and longer?** With
   `--removed-after 3` it's a new dataset, and the old name stays absent. One that's renamed and
   rewritten at once is a removal, and its changed row isn't shown.
6. **Should a misnamed snapshot get a warning?** A newest folder named `2027-1-2` is passed over in
   silence, along with the rewrite in it.
7. **Should a failed download restart the count?** With `--removed-after 3`, an empty file in an
   unfinished snapshot every third day keeps a table "absent", though seven complete snapshots lack it.
8. **Should an archive's last table ever be removed?** Marked, empty snapshots leave it "missing".

README.md's other limits on renames, links, the order of names and rows seen only in unfinished
snapshots behave as it says, and the owner has settled them. As it warns, writing into a hard-linked
file erases a rewrite unnoticed. NOTES.md's open question on incomplete snapshots still stands.

## 2027-01-08, second review, at 0a5b1db

Two more bugs were found. Each calls a table removed while it's still published. The code hasn't
changed since the first review, so bug 1 is still open.

### What was tried

All of it was run on the built program, and goes where the first review didn't.
- Which files belong together: all 9,360 lives of one unchanged table over up to five days and three
  names, with absences and unfinished days, copied or linked. Each should be one dataset. The shortest
  that aren't come down to bugs 2 and 3, and README.md's limit on renames seen only in incomplete snapshots.
- 10,000 random archives of 15 to 50 days, looking only for a panic or a refusal. There was none.
- Denied permissions on a table, a folder, a snapshot, a marker and the archive, and too few file
  descriptors. None gave a false removal, and whatever couldn't be read got a warning.
- Twins, tables with only a heading, an archive inside a snapshot, a file that becomes a folder, dated
  folders that aren't snapshots, UTF-16, lone carriage returns, and real characters from U+10FE00 on.
- 20,000 snapshots, 200,000 files in a folder, 5,000 PATHs, three copies of 5 GB (27 s), and 30 million
  rows (22 s and 4.8 GB). Only question 15's case was slow.

### Bug 2: a table that's away before it takes its old name again is split in two

```sh
for d in 1 2 3 4 5 6; do
  mkdir 2027-01-0$d; touch 2027-01-0$d/.complete; echo x > 2027-01-0$d/other.csv
done
for f in 1/gifts 3/register 5/gifts 6/gifts; do printf 'who,gift\nmayor,310\n' > 2027-01-0$f.csv; done
lifeof digest . --removed-after 2
```

**Right answer:** two datasets, and no altered history. No two snapshots in a row lack the table, and
TICKET.md says that one that's back sooner "was neither removed nor has it reappeared". NOTES.md's
rule 5 keeps its history, and rule 10 doesn't apply, since no other table ever had gifts.csv.

**What it did:** it found "3 datasets", printed this, and exited with 0.

```text
  2027-01-03  removed     gifts.csv  the last copy is 2027-01-01/gifts.csv
  2027-01-05  reappeared  gifts.csv  at gifts.csv
  2027-01-05  removed     register.csv  the last copy is 2027-01-03/register.csv
```

The first removal is dated to a day that holds the table, and the second never ends. If the table comes
back on the 5th under a third name, the answer is right.

It needs no option, and it affects `rows`. In these two forms, the six days have gifts.csv, nothing,
register.csv, register.csv changed, nothing, and gifts.csv.

| The change on the 4th | Right answer | What it did |
|-|-|-|
| `clerk,900` is added, and the 6th has the 1st's bytes again | A return on the 6th, with that row gone (rules 4, 11 and 14) | It shows no return and no lost row. register.csv is "removed", or only "absent" with `--removed-after 3` |
| `mayor,310` becomes `mayor,10`, and stays so | One changed row, on the 4th | It reports that edit again on the 6th |

NOTES.md's finer rule that "the path takes its dataset back" permits this. But the owner's ticket "Mend
two ways that altered history goes untold" gave a path that right only if its dataset "hasn't reappeared
since". It also asked for one history for a table "that's removed, reappears under another name, and
then takes its old name again".

### Bug 3: a table that's renamed twice, first in an unfinished snapshot, is called removed

This fits a publisher who dates the file's name, and a collector that links files only when it finishes.

```sh
mkdir 2027-01-01 2027-01-02 2027-01-03
touch 2027-01-01/.complete 2027-01-03/.complete
printf 'who,gift\nmayor,310\n' > 2027-01-01/gifts-0101.csv
cp 2027-01-01/gifts-0101.csv 2027-01-02/gifts-0102.csv
ln 2027-01-01/gifts-0101.csv 2027-01-03/gifts-0103.csv
lifeof digest .
```

**Right answer:** one dataset, renamed twice, and no altered history (rule 5). Every snapshot holds it
whole, and SPEC.md says that a fresh copy with identical contents is no change. The program gives that
answer if the `ln` is a `cp`. No old path comes back, so README.md's limit on such renames doesn't apply.

**What it did:** it found "2 datasets", printed `2027-01-03  removed     gifts-0102.csv`, and exited with 0.

It does the same with no links, if the three names are gifts.csv, register.csv and new/gifts.csv. If
that archive has no markers, register.csv stays "not yet accounted for", against rule 8.

### For the owner to decide

Each of these was seen, follows the written rules, and could hurt a user. The numbers go on from the
first review's, and the worst come first.

9. **Should a name that only a broken download ever had be "removed"?** Take bug 3's days, with no link
   and the 2nd's copy cut short. The table is followed from the 1st to the 3rd, yet `digest` and `rows`
   call gifts-0102.csv removed. With dated names, each such download accuses the publisher.
10. **Should a reused name undo an earlier reappearance?** gifts.csv is away for a day, and is back for
    good as register.csv. `rows --removed-after 3` says "none". Once an unrelated gifts.csv appears, it
    shows a backdated removal, and calls every row gone, though register.csv still has them all.
    README.md doesn't give this limit.
11. **Should the file's name break a tie between twins?** old/a.csv and old/b.csv are identical. a.csv
    is withdrawn as b.csv moves to new/b.csv. If all are one inode, or b.csv gains a row as it moves,
    the digest says that b.csv was removed, and nothing of a.csv. With fresh copies it names a.csv.
12. **Should a heading alone join two tables?** One is emptied to its heading and withdrawn. Two days
    later another starts with just that heading. The first has "reappeared", and with
    `--removed-after 3` it's never removed.
13. **Should a dated folder of logs be a snapshot?** With `2027-01-01-logs` beside each day, the log is
    "removed" and "rewritten", and every table is "not yet accounted for".
14. **Should `2027-01-02.partial` always come before `2027-01-02`?** If it's a later run that failed, one
    row added in between puts two returns in the digest.
15. **Is a minute too long without markers?** With 50 growing tables that have a new name each day,
    `digest` took 1 s for a year, 18 s for five and 68 s for ten. Ten took 8 s with `--assume-complete`.
