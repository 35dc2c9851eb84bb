# Reviews

## 2027-01-08, at 2424e3b

One bug was found.

### What was tried

All of it was run on the built program.
- 40,000 random archives with hard links, twins, renames, unreadable names and unfinished days. A
  separate script checked that each copy is in exactly one history, and checked additions, rewrites,
  removal dates, lost rows, what's unaccounted for, and that `--removed-after` alters no change. It
  didn't judge which files belong together. Nothing failed.
- Error pages and broken downloads that meet renames and removals, and the gaps that are listed below.
- Odd names, rows, dates, file times and option values; symbolic links and pipes as tables and
  snapshots; a linked archive and marker; a path of 6,000 bytes; and a full output disk.
- A table that's truncated, replaced or swapped for a pipe during a survey.
- A million rows, a line of 100 MB, and 30,000 identical or growing tables renamed at once. The
  slowest run took 6 s.

Denied permissions weren't tried, since the review ran as root.

### Bug 1: an error page in unfinished snapshots joins unrelated tables

This hides a removal, or reports the loss of rows that are still published. A portal that's down
serves the same page for every table, so it takes no coincidence of contents.

```sh
mkdir 2027-01-01 2027-01-02 2027-01-03 2027-01-04
touch 2027-01-01/.complete 2027-01-04/.complete
printf 'who,gift\nmayor,310\n' > 2027-01-01/gifts.csv
printf '<html>503</html>\n' > 2027-01-02/gifts.csv
printf '<html>503</html>\n' > 2027-01-03/potholes.csv
printf 'ward,holes\nnorth,4\n' > 2027-01-04/potholes.csv
lifeof digest .
```

**Right answer:** two datasets, with gifts.csv removed on the 4th. A complete snapshot lacks it, and
its rows are nowhere else. SPEC.md separates removals from failed collections, and NOTES.md's rule 4
says that no removal is left out.

**What it did:** it found "1 dataset", with two rewrites and no removal, and exited with 0.

Three more forms, with the same contents:

| Input | Right answer | What it did |
|-|-|-|
| As above, and the 4th also has hospitality.csv, an exact copy of the 1st's gifts.csv | Renamed to hospitality.csv, with no row lost (rule 5) | gifts.csv is renamed to potholes.csv, hospitality.csv is new, and `rows` says `gone 2: mayor,310` |
| The 1st has gifts.csv and potholes.csv. The unfinished 2nd has the page at both, and the unfinished 3rd at register.csv and highways.csv. On the 4th those are hard links to the 1st's gifts.csv and potholes.csv, in that order | Two renames, with no row lost (rule 5) | The histories are swapped, and `rows` calls every row of both tables gone |
| gifts.csv is the page on the unfinished 2nd, and is removed on the 3rd. A new potholes.csv is the page on an unfinished 4 March, and whole on the 5th. Another table is there throughout | gifts.csv stays removed, and potholes.csv is new | gifts.csv has "reappeared" at potholes.csv, and `rows` compares the two |

NOTES.md's finer rules on recognizing a path permit these matches, but rules 4 and 5 don't. The limit
that the owner accepted is a download that breaks at a departed table's own contents, and no finished
snapshot ever held this page.

### For the owner to decide

Each of these was seen, follows the written rules, and could hurt a user. The worst come first.

1. **Should a rewrite show if the table spent a day under another name?** Three complete days have
   gifts.csv with `mayor,310`; then only gifts.bak with those bytes; then gifts.bak, and gifts.csv with
   `mayor,10`. `digest` and `rows` say "none" in every section, since the second gifts.csv is a new
   dataset. That suits a name that's reused, but a reader of rule 14 would expect the rewrite.
   README.md doesn't give this limit.
2. **Should an error page in an unfinished snapshot be altered history?** A table, then the page, then
   the table with a row added gives two rewrites in the digest, though the publisher only added a row.
   `rows` gets it right. If the table is removed next, the page is named as its last copy.
3. **Should `rows` warn of quoted line breaks?** With `north,"x⏎y",900` and `south,"x⏎y",100`, swapping
   the figures is a change that "lost no row". README.md says that such a break ends a row, but not
   that this can hide an edit.
4. **Should an unfinished day that has both names break a rename?** A collector that starts with
   `cp -al` and dies can leave that. With gifts.csv, then both it and h.csv, then h.csv alone, all one
   inode, gifts.csv is "removed".
5. **Should a table be followed if it's back from an absence both renamed and longer?** With
   `--removed-after 3` it's a new dataset, and the old name stays absent. One that's renamed and
   rewritten at once is a removal, and its changed row isn't shown.
6. **Should a misnamed snapshot get a warning?** A newest folder named `2027-1-2` is passed over in
   silence, along with the rewrite in it.
7. **Should a failed download restart the count?** With `--removed-after 3`, an empty file in an
   unfinished snapshot every third day keeps a table "absent", though seven complete snapshots lack it.
8. **Should an archive's last table ever be removed?** Marked, empty snapshots leave it "missing".

README.md's other limits on renames, links, the order of names and rows seen only in unfinished
snapshots behave as it says, and the owner has settled them. As it warns, writing into a hard-linked
file erases a rewrite unnoticed. NOTES.md's open question on incomplete snapshots still stands.
