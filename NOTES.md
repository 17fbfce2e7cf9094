# Notes

## Rules that must always hold
The tree is all the folders that a run is given, and every rule holds across them. A run can only go
by what the system tells it, so the limits in README.md bound these rules. In particular, it can miss
what another program does to a file after the run's last look at it.

1. Every name reads the same bytes after a run as before it. Files are joined only if all their
   bytes match.
2. No file's owner, group, mode or extended attributes change. Files are joined only if those match,
   as far as the system lists the attributes.
3. No name is ever missing, even for a moment, and even if the run is killed or the power fails.
4. Space is counted as freed only if a copy's last link is gone, and only once. A copy that was last
   seen with another link, inside the tree or outside it, is never counted.
5. When the file system refuses more links, the other copies are still joined, in a new group.
6. Nothing outside the tree is replaced or removed.
7. A dry run changes nothing, except that reading may move access times. It takes no lock, so it's
   never refused because another run holds a folder, and it never turns a real run away.
8. A file that's left out, or that has any excluded name when the scan begins, gains no name and loses
   none, not even a leftover temporary one. That goes for every file in an excluded folder, whether
   the scan met that folder or it was given as a FOLDER. A file that gains an excluded name later is
   protected only as "What a run covers" says below.
9. A refusal exits with 2, says why on standard error, prints no report and changes nothing.
10. `--summary` changes only what's printed. The same names are joined to the same survivors, and the
    total is the same.
11. No name is joined to a file whose only names in the tree are temporary ones, though such a file is
    examined or left out like any other. If it has a link outside the tree, those names are just
    removed, and no report lists it. Otherwise it's joined to an identical real file, listed as a
    `link` and removed. If there's none, it keeps one name, and a real run reports it.
12. A folder is blamed only for what it really refused. Once the removal of a temporary name has been
    tried there and has failed, that owner's other copies in the folder are left and reported. A name
    that stays for another reason is reported, and the other copies are still tried. A leftover that
    another run removes first is no problem.
13. A real run that isn't stopped early syncs its own changes and an earlier run's, on every disk and
    in every FOLDER, before it prints the total, or reports that it couldn't. A whole disk that can't
    be synced is one problem, under the name of the first folder that the scan met there. A folder
    that was moved during the run is synced with its whole disk, or is reported where that can't be
    done, as on FUSE.

## Other rules
### Joining
- If several copies have a link outside the tree, one survives. The names that the others have inside
  the tree are joined to it too, and count for nothing.
- Folders are scanned in the order given, which settles a tie between survivors.
- If the survivor can't be read, synced or linked to, it's reported and the next best takes over.
- Empty files are never joined. They count as examined, unless they're left out.
- Only the limit on links starts a new group. If a link is refused between two project quotas, the
  other project's copies are reported, and a run on its own folder joins them.
- Joining a name moves its folder's modification time.
- The scan enters other file systems that are mounted in the tree, but files are only joined within
  one mount. A folder that's mounted twice is scanned once.
- A file is left and reported if the run sees that it's open for writing, or that it has changed since
  the scan. A new link counts as a change once the file's comparison has begun.
- A file with an attribute whose name isn't UTF-8 is left and reported, since Stet can't read that
  attribute's value.
- Only names of the form `.samefile-<16 hex digits>.spare` are temporary ones, and they all belong to
  this program. A later run removes one that a kill left behind, if its file has another name.

### What a run covers
- A FOLDER that's given twice or lies inside another is an overlap, even if an `--exclude` would part
  them. Another run only holds the very folders that it was given, and not those inside them.
- A FOLDER whose own name is excluded counts as one excluded name, and still counts as given. It's
  opened, checked for overlaps and held like the others, and their paths keep their prefix. If every
  FOLDER is excluded, the run prints the "left out" line and a total of nothing, and exits with 0.
- An empty pattern is refused. A pattern with a slash has to match something that the scan meets, so
  it's refused if it only matches inside an excluded folder, or if every FOLDER is excluded. A name
  that two patterns match counts once, and meets both.
- Any run with `--exclude`, even one that has excluded nothing, watches its files for new excluded
  names. It leaves and reports a file whose status changes at all between the scan and its turn, and
  one whose status changed during the scan, if it has links that the scan didn't find. The watch ends
  once the run begins to move a copy's names, or opens the file as a survivor. A file with both a real
  name and a leftover temporary one isn't watched at all, so it's joined even if it gains an excluded
  name.
- What the scan sees a bind mount also show under an excluded name is left out.
- Even `--older-than 0` leaves out a file that's dated after the run began.
- A value is only digits, and for a size a capital K, M or G. It overflows if its bytes or seconds
  come to 2^63 or more. If either option is repeated, the last value counts, but each has to be well
  formed.
- A file that's left out isn't examined, and is no problem for the exit code. It's counted once: as
  too small, else too new, else linked elsewhere.

### The report
- The report leaves out a group that gained no name.
- Its paths are relative to the FOLDER, or with several start with their FOLDER as typed, less
  trailing slashes. A summary shows a FOLDER in the same way, and the root as `/`. Control characters
  and invalid bytes show as U+FFFD.
- A summary's lines are in the order given, and a FOLDER has one even if it's the only one or is
  excluded. A line counts just the names that the full report lists as `link`.
- The "left out" line is printed even if all its counts are 0.
- A run that a signal stops while it's joining prints its totals, and then ends by that signal.
- A closed pipe stops a run as a signal does, once the run writes to it. With `--summary`, that's only
  after the joining.
