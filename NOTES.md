# Notes

## Open questions
- **Should a copy that has a link outside the tree be joined at all?** The spec only says that it
  isn't counted as freed. Such a file is preferred as the survivor. If there are several, the names
  that the others have inside the tree are joined too, and count for nothing.
- **Do extended attributes have to match?** The spec names bytes, owners and modes. But an access
  list or a capability is an attribute, and joining would change who may do what. So they have to.
- **Should empty files be joined?** They aren't. It would free no data blocks, and they're often
  locks or logs that are about to be written.
- **What about blocks that a snapshot or a reflink shares,** as on Btrfs, XFS or ZFS? They're counted
  as freed once the copy's last link is gone. Telling needs an ioctl, which Stet can't make itself.
- **Does a moved access time break rule 6?** Linux may move one whenever a file is read, even in a
  dry run, and Stet can't open a file with O_NOATIME. Mounting with `noatime` avoids it.
- **Should a folder's growth come off the savings?** It doesn't, so a small run can say "freed 4,096
  bytes" while the disk loses as much. The total could show it, but a dry run couldn't foresee it.
- **Should a disk that can't swap names, such as NFS, be refused?** It's joined, by a check and a
  rename. A save in the instant between those is lost, and the run still exits with 0.
- **Do inode flags have to match?** They don't, since reading them needs an ioctl. So a name can take
  on the survivor's `nodump` flag (`chattr +d`), and drop out of a backup that honors it.
- **Should a link that's refused between two project quotas start a new group?** Only the limit on
  links does. The other project's copies are reported, and a run on its own folder joins them.
  Retrying would compare each copy once for every project.

## Rules that must always hold
1. Every name reads the same bytes after a run as before it. Files are joined only if all their
   bytes match.
2. No file's owner, group, mode or extended attributes change. Files are joined only if those match.
3. No name is ever missing, even for a moment, and even if the run is killed or the power fails.
4. Space is counted as freed only if a copy's last link is gone. A copy that still has a link outside
   the tree is never counted.
5. When the file system refuses more links, the other copies are still joined, in a new group.
6. Nothing outside the tree is replaced or removed, and a dry run changes nothing at all.

## Other rules
- A joined name takes on the survivor's timestamps, and its folder's modification time moves.
- The scan enters other file systems that are mounted in the tree, but files are only joined within
  one mount. A folder that's mounted twice is scanned once.
- A file that is open for writing, or that has changed since the scan, is left and reported. A new
  link counts as a change once the file's comparison has begun.
- A file with an attribute whose name isn't UTF-8 is left and reported, since Stet can't read that
  attribute's value.
- If the survivor can't be read, synced or linked to, it's reported and the next best takes over.
- Names of the form `.samefile-<16 hex digits>.spare` belong to this program. A later run removes
  one that a kill left behind, unless it's its file's only name, in which case it's reported.
- Once such a name can't be removed, as in an append-only folder or beside another user's file in a
  sticky one, that owner's other copies in the folder are left and reported.
- A run that isn't stopped early syncs its changes before it prints the total.
- A second run on the same folder exits with 2. Dry runs take no lock.
- The report leaves out a group that gained no name. Its paths are relative to the folder, and show
  control characters and invalid bytes as U+FFFD.
- A run that a signal stops while it's joining prints its totals, and then ends by that signal.
- A closed pipe stops a run as a signal does. If the report can't be written for another reason, such
  as a full disk, the run goes on and exits with 101.
