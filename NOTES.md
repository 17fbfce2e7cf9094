# Notes

## Open questions
None.

## Rules that must always hold
The tree is all the folders that a run is given. Every rule holds across them.

1. Every name reads the same bytes after a run as before it. Files are joined only if all their
   bytes match.
2. No file's owner, group, mode or extended attributes change. Files are joined only if those match.
3. No name is ever missing, even for a moment, and even if the run is killed or the power fails.
4. Space is counted as freed only if a copy's last link is gone, and only once. A copy that still has
   a link anywhere, inside the tree or outside it, is never counted.
5. When the file system refuses more links, the other copies are still joined, in a new group.
6. Nothing outside the tree is replaced or removed, and a dry run changes nothing, except that
   reading may move access times.
7. A file that's left out, or that has any excluded name, gains no name and loses none. That goes for
   every file in an excluded folder, whether the scan met that folder or it was given as a FOLDER.
8. A refusal exits with 2, says why on standard error, prints no report and changes nothing.
9. With one folder and none of `--exclude`, `--min-size` and `--older-than`, nothing under "What a
   run covers" changes any answer.
10. A dry run takes no lock, however many folders it has. It's never refused because another run
    holds a folder, and it never turns a real run away.
11. `--summary` changes only what's printed. The same names are joined to the same survivors, and the
    total is the same.
12. No name is joined to a file that has no real name in the tree.
13. A folder is blamed only for what it really refused.
14. A run that isn't stopped early syncs all its changes, on every disk and in every FOLDER, before it
    prints the total, or reports that it couldn't.

## Other rules
- A copy that has a link outside the tree is preferred as the survivor. If there are several, the
  names that the others have inside the tree are joined too, and count for nothing.
- Empty files are never joined. They count as examined, unless they're left out.
- Only the limit on links starts a new group. If a link is refused between two project quotas, the
  other project's copies are reported, and a run on its own folder joins them.
- A joined name takes on the survivor's timestamps, and its folder's modification time moves.
- The scan enters other file systems that are mounted in the tree, but files are only joined within
  one mount. A folder that's mounted twice is scanned once.
- A file that is open for writing, or that has changed since the scan, is left and reported. A new
  link counts as a change once the file's comparison has begun.
- A file with an attribute whose name isn't UTF-8 is left and reported, since Stet can't read that
  attribute's value.
- If the survivor can't be read, synced or linked to, it's reported and the next best takes over.
- Names of the form `.samefile-<16 hex digits>.spare` belong to this program. A later run removes
  one that a kill left behind, unless it's its file's only name, in which case it's reported.
- A file whose only names in the tree are temporary ones never survives, but is examined or left out
  like any other. If it has a link outside the tree, those names are just removed, and no report lists
  it. Otherwise it's joined to an identical real file, listed as a `link` and removed. If there's none,
  it keeps one name, and a real run reports it.
- Once a temporary name can't be removed, as in an append-only folder or beside another user's file in a
  sticky one, that owner's other copies in the folder are left and reported. That takes a removal that
  was tried and failed. A name that stays for another reason is reported, and the other copies are
  still tried. A leftover that another run removes first is no problem.
- A rerun also syncs the links that an earlier run made. If a whole disk can't be synced, that's one
  problem, under the name of the first folder that the scan met there. A folder that was moved during
  the run is synced with its whole disk, or is reported where that can't be done, as on FUSE.
- A real run is refused if another holds one of the very folders that it's given.
- The report leaves out a group that gained no name. Its paths are relative to the folder, or with
  several start with their folder as typed, less trailing slashes. They show control characters and
  invalid bytes as U+FFFD.
- A run that a signal stops while it's joining prints any summary of what it had done and its totals,
  and then ends by that signal.
- A closed pipe stops a run as a signal does, once the run writes to it. With `--summary`, that's only
  after the joining. If the report can't be written for another reason, such as a full disk, the run
  goes on and exits with 101.

## What a summary shows
- In place of the groups, `--summary` prints a line for each FOLDER in the order given, even if it's
  the only one, is excluded or had nothing joined.
- A line counts the names in its FOLDER that the full report lists as `link`, and the space of each
  copy that was freed by losing one of them. A survivor counts for nothing. So the lines add up to
  the total.
- A copy with names in several FOLDERs gives its space to the last of them in the order given.
- A FOLDER is shown as typed, less trailing slashes, and the root as `/`. Odd characters show as they
  do in the report's paths.

## What a run covers
- Folders are scanned in the order given, which settles a tie between survivors. One that's given
  twice or lies inside another is refused as an overlap, even if an `--exclude` would part them.
- `--exclude` leaves out each name that matches, and an excluded folder is never entered. An empty
  pattern is refused.
- A FOLDER whose own name is excluded counts as one excluded name, and still counts as given. It's
  opened, checked for overlaps and held like the others, and their paths keep their prefix. If every
  FOLDER is excluded, the run prints the "left out" line and a total of nothing, and exits with 0.
- A pattern with a slash is refused if it matches nothing that the scan meets, even if every FOLDER is
  excluded. So is one that only matches inside an excluded folder. A name that two patterns match
  counts once, and meets both.
- Once a run has excluded anything, it leaves out every file with more links than it found names for.
- Any run with `--exclude`, even one that has excluded nothing, leaves and reports a file whose status
  changes at all between the scan and its turn, since it may have gained an excluded name. The same
  goes for one whose status changed during the scan, if it has links that the scan didn't find.
- What a bind mount also shows under an excluded name is left out.
- `--min-size` leaves out files shorter than SIZE bytes. `--older-than` leaves out those modified less
  than DAYS times 24 hours before the run began, so even 0 leaves out a file that's dated after that.
- A value is only digits, and for a size a capital K, M or G. It overflows if its bytes or seconds
  come to 2^63 or more. If either option is repeated, the last value counts, but each has
  to be well formed.
- A file that's left out is never read, keeps even a leftover temporary name, isn't examined, and is
  no problem for the exit code. It's counted once: as too small, else too new, else linked elsewhere.
- The "left out" line is printed if any of the three options is given, even if all its counts are 0.
