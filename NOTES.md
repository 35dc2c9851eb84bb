# Notes

## Open questions
- **How does a snapshot show that it's complete?** The spec doesn't say, and a collector that died
  halfway leaves a folder that looks just like a day of removals. So a snapshot has to hold a marker
  file, `.complete`, before anything is called removed. `--marker` names another file, and
  `--assume-complete` is for archives that have none. If the volunteers' collector keeps a manifest
  of what it tried to fetch, that would be better evidence.
- **Is a change that's both an addition and a return one or the other?** Rows that were withdrawn
  and then put back are called a return, since that says more.
- **Is it an addition if the new bytes lengthen the last row,** as from `a,1` to `a,10`? By the
  spec's rule it is, so it's called one. But it changes a published figure, so the digest lists it.

## Rules that must always hold
1. A change is called an addition only when the old bytes are an exact prefix of the new.
2. Absence from an incomplete or unreadable snapshot is never called a removal.
3. A fresh copy with identical contents is no change.
4. No rewrite, return or removal is left out of the digest.
5. A dataset keeps its history through a rename or an absence.
6. A file isn't read again for the days that only hard link to it.
7. The survey never changes the archive.
